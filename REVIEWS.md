# Reviews

## 2027-01-08, of cf90364

I drove the page in Chromium, and printed it to PDF. I tried new drafts that cut, split, move, repeat and rewrite scenes, with scenes crossed off and flashbacks placed. I also tried odd text, damaged copies, full storage, the same draft twice, and replacing the work and then undoing that.

The proved rules held. On 120 random breakdowns, "Still to film", the conditions, the stretches and the spares all matched a separate model. A new draft of 200 scenes took under 2 s.

Below, ⏎ is a line break and a blank line. **The shoot** is this screenplay, with the coat highlighted as a costume and marked torn for good on "rips". Its filming order is as written.

`1 INT. HUT - DAY⏎Ana buttons her coat.⏎2 EXT. LAKE - DAY⏎Ana walks on the ice.⏎She stops to listen.⏎3 EXT. ROAD - DAY⏎Ben waits by a gate.⏎4 EXT. WOODS - DAY⏎A branch rips the coat.⏎5 INT. CAFE - NIGHT⏎Ana meets Ben.`

### Bugs, worst first

**1. No spare is called for, though the tear is crossed off and a scene still to film needs the coat intact.**

- **Input:** In the shoot, cross off 1, 2, 3 and 4. Then take a draft that puts `1A EXT. YARD - DAY⏎Snow settles on the coat.` above scene 2.
- **Right:** Scene 1A gets a spare. SPEC.md calls for one "whenever filming needs a state earlier than a permanent change already filmed". README.md's advice on filming out of turn doesn't apply, since nothing was.
- **Seen:** 1A goes second in the filming order, ahead of three filmed scenes. The page says "No spares needed" and "Nothing is ruined before you've finished with it." 1A's sheet says "Coat intact", with no spare and no warning.
- **The order buttons do it too.** In the shoot, move 4 to the top and cross it off, which rightly gives scene 1 a spare. Press "As the story goes", and it's "No spares needed". "By location" also put a scene that was still to film ahead of filmed ones, and then called for a spare in one of those.

**2. A scene that was never filmed is crossed off when its twin is cut.**

- **Input:** Paste `1 INT. HUT - DAY⏎Ana wakes.⏎2 EXT. HOUSE - NIGHT⏎Establishing.⏎3 INT. HALL - NIGHT⏎Ben waits.⏎4 EXT. HOUSE - NIGHT⏎Establishing.⏎5 INT. ATTIC - NIGHT⏎Ana hides.` Cross off 2. Take a draft that cuts 2 and 3, and changes nothing else.
- **Right:** Nothing is crossed off. Scene 4 has the number, heading and words that it had, and still stands before 5. The ticket says that a scene is crossed off "only if I crossed it off, or the scene that it comes from".
- **Seen:** Scene 4 is crossed off, which takes it out of "Still to film", with no warning. If 4 is crossed off in place of 2, the same draft clears its box.

**3. Moving scenes in a draft scrambles the story, once two flashbacks have been placed before one scene.**

- **Input:** Paste `1 INT. HUT - DAY⏎Ana buttons her coat.⏎2 FLASHBACK - INT. SHOP - DAY⏎Ana tries on the coat.⏎3 FLASHBACK - EXT. STREET - DAY⏎She shows the coat to Ben.⏎4 EXT. WOODS - DAY⏎A branch rips the coat.` Highlight the coat, mark it torn on "rips", and place the flashbacks so that the story is 2, 3, 1, 4. Take a draft that has the same scenes in the order 1, 4, 2, 3.
- **Right:** The story is still 2, 3, 1, 4, so the coat is intact in 1, 2 and 3, and the flashbacks get the spare. README.md says that placed scenes keep their places, and with one flashback they do. The owner has accepted that two scenes moved back past one count as that one moved forward, but README.md says that's not so where a heading says FLASHBACK.
- **Seen:** The story is 4, 2, 3, 1. Sheets 1, 2 and 3 say "torn", and scene 4 gets the spare. The page asks for scene 2 to be placed, but doesn't say that 1 and 4 have swapped.
- **It can be silent.** A draft in the order 4, 1, 2, 3 also gives the story 4, 2, 3, 1, where it should be 2, 3, 4, 1. Both flashbacks say "torn", and it's "No spares needed", with no notice at all.

**4. A scene that's split around a cutaway loses one half's ticks and its Filmed box.**

- **Input:** In the shoot, tick the coat in scene 2, and cross 2 off. Take a draft that puts `2A INT. BARN - DAY⏎A dog barks.⏎2B EXT. LAKE - DAY` above "She stops".
- **Right:** 2B has the coat and is crossed off, and 2A has neither. README.md says that putting a heading into a scene "loses no mark or tick", and that both halves stay crossed off. Its limit is for halves that are rewritten, and no word of these has changed.
- **Seen:** 2B's sheet has no coat, and 2B isn't crossed off. Nothing is reported.

**5. "Add it to every scene that has…" leaves no tick where the scene names the item.**

- **Input:** In the shoot, highlight Ana, and add the coat to every scene that has her. Take a draft that changes "buttons her coat" to "buttons up".
- **Right:** The coat is still on sheet 1. README.md says that the button "ticks those scenes", and that ticks follow their scenes.
- **Seen:** The coat is on sheets 2 and 5, but has gone from sheet 1, with no warning.

**6. The printed spares sheet cuts off its chart.**

- **Input:** Paste 30 scenes that each name the coat, and mark it torn in 25. Film 27 before 2, and print on Letter paper.
- **Right:** The chart of which copy plays each scene has all 30.
- **Seen:** It has the first 17, and a printed scroll bar. The count and the reasons below it are whole.

### For the owner to decide

README.md gives each of these as a rule or a limit. I saw each one, and the page warns only where I say so.

1. **Should a new scene with a new number take a filmed scene's box, just because it has the same heading?** In the shoot, cross off 3. In one draft, change its line to "Ben paces and smokes.", and add `6 EXT. ROAD - DAY⏎A bus leaves.` Scene 6 is crossed off and leaves "Still to film", so it might never be shot. Scene 3 is no longer crossed off. Cutting 3 and adding `6 EXT. ROAD - DAY⏎Trucks roll past.` crosses off 6 too. Pairing by words was settled before there were Filmed boxes, and scenes often share a heading.
2. **Should a filmed scene that's run together with an unfilmed one stay crossed off?** In the shoot, cross off 2, and delete scene 3's heading. Ben at the gate is then on no sheet that's still to film.
3. **Should crossing off a scene out of turn call for a spare?** In the shoot, cross off just 4. It's "No spares needed" until its strip is dragged up, though scene 1 needs the coat intact. Only README.md says to drag it.
4. **Should the page remember damage that was filmed in a scene that's then cut?** Film the shoot in the order 2, 3, 4, 1, 5, cross off the first three, and cut 4. The mark is reported lost and scene 1's spare goes, but the real coat is still torn.
5. **Should a draft name the ticks and Filmed boxes that it drops,** as it does marks and stretches? In the shoot, tick the coat in 2 and cross 2 off. Put a heading above "She stops to listen.", and add "hard" to that sentence. The second half loses the coat and the box. A scene with no number likewise lost its tick when its DAY became DUSK and one of its two sentences was rewritten.
6. **Should `FLASHBACK TO:` or `MONTAGE` bring a notice?** Neither starts a scene, so a flashback's needs go on the sheet before it, in that scene's condition. The other way round, a speech that wraps onto a line beginning "ext. 204" does start one.
