# Reviews

## 2027-01-08, of 297d48f

The code is the same as in the review below, so its bugs and questions still stand. I drove the built page in Chromium, and looked where that review didn't. ⏎ and **the shoot** mean what they do there, and ↵ is a line break with no blank line.

These were fine:

- **Saving:** several tabs at once, a frozen tab, the Back button, a killed browser, and copies from versions 1, 2 and 3.
- **Text:** 336 ways of writing a heading that README.md allows, and drafts of the sample that only rewrap it, number it, star it or add page breaks.
- **Controls:** touch at a phone's size, dragging a strip up a long list, the chart's search and sort, and printing in dark mode. About 10,000 random clicks, keys and drafts raised no error.
- **Size:** with 40,000 words and 150 items, the slowest step took 12 s.

### Bugs, worst first

**1. Someone who gains a speech stays off the sheet, if her name was called out in that scene.**

- **Input:** Paste `1 INT. HUT - DAY⏎Ana buttons her coat.⏎2 EXT. LAKE - DAY⏎Ben searches the shore.⏎BEN↵Ana!` Highlight Ana, Ben and the coat, and have Ana wear it from 1 to the end. Untick Ana in scene 2, where she's only called for. Take a draft that adds `⏎She steps out of the reeds.⏎ANA↵Over here.`
- **Right:** The untick is lifted and named, and sheet 2 has Ana and her coat. She now speaks there, and README.md lifts an untick when the scene names the item in a sentence that it didn't have. It also says that sentences with the same words read the same, but no owner would take Ben's shout for the name above her speech.
- **Seen:** Sheet 2 has only BEN, with no warning. With `ANA (smiling)` above the speech, all is right.

**2. A new scene beside a flash forward happens at the wrong time.**

- **Input:** Paste `1 INT. HUT - DAY⏎Ana buttons her coat.⏎2 FLASH FORWARD - EXT. DUMP - DAY⏎Years on, a fire destroys the coat.⏎3 EXT. WOODS - DAY⏎A branch rips the coat.` Highlight the coat, mark it destroyed on "destroys" and torn on "rips", and move 2 to the end of the story. Take a draft that puts `1A EXT. YARD - DAY⏎Snow settles on the coat.` above scene 2.
- **Right:** The story is 1, 1A, 3, 2, and the coat is intact in 1A. README.md puts a new scene "in the present" where the story parts its neighbors. Its limit is for two scenes moved back past one, and this is one moved forward past one.
- **Seen:** The story is 1, 3, 1A, 2, and 1A's sheet says "Coat torn", with no warning. A new scene written between 2 and 3 also lands after 3.
- **A new last scene goes wrong too.** Add `4 INT. CAFE - DAY⏎Ana hangs up the coat.` in place of 1A. It happens after the flash forward, and its sheet says "destroyed" and "Bring what's left of it."

**3. The notice sticks on a flashback that's been placed, and so never names one that hasn't.**

- **Input:** Paste `1 INT. HUT - DAY⏎A nail rips the coat.⏎2 FLASHBACK - INT. SHOP - DAY⏎Ana shops.⏎3 EXT. STREET - CONTINUOUS⏎She runs.⏎4 FLASHBACK - EXT. PARK - DAY⏎She sits.⏎5 INT. CAFE - DAY⏎Ben waits.⏎6 FLASHBACK - INT. SCHOOL - DAY⏎Ana hangs up the coat.` Highlight the coat, and mark it torn on "rips". Scenes 2 to 4 are one flashback, so make the story 2, 3, 4, 1, 5, 6.
- **Right:** The notice names scene 6. README.md points out each flashback "until it's before the scene that it goes back from", and 4 is now before every scene in the present.
- **Seen:** It says "Scene 4 is a flashback. Say when it happens", and can't be dismissed. Scene 6 isn't named, and its sheet says "Coat torn". The notice stays after 6 is placed too.

**4. Some night scenes are taken for day, and "By location" can then call for a needless spare.**

- **Input:** Paste `1 INT. HUT - NIGHT⏎A nail rips the coat.⏎2 INT. HUT - CONTINUOUS⏎Ana drops the coat.` Highlight the coat, mark it torn on "rips", and press "By location".
- **Right:** Scene 2 is the same night in the same room, so the order stays 1, 2, with no spare.
- **Seen:** Scene 2's strip has the color for "Inside, day". It's moved ahead of 1, and it's "1 spare needed".
- **A heading that says NIGHT does it too.** `INT. HUT. NIGHT.`, as British scripts write it, gets a day strip. "By location" also takes it and `INT. HUT. DAY.` for two places, and leaves `EXT. LAKE. DAY.` between them.

**5. A long list of lost marks runs off the window, and can't be scrolled.**

- **Input:** In a window of 1366 by 768, have 40 scenes that each read "Rain soaks the yellow raincoat.", with a mark on each "soaks". Take a draft that changes that word to "wets".
- **Right:** All 40 can be read. README.md says that the page names each mark that it takes off, and this is the only list of them.
- **Seen:** It's cut off at the 36th, and the wheel scrolls the script behind it. A draft's other warnings stand above this one, so it's then cut off sooner.

**6. A character who's typed in small letters needs no capital.**

- **Input:** Paste `1 INT. HUT - DAY⏎Will waits.⏎2 EXT. LAKE - DAY⏎The ice will crack.` In "Or type a name", add `will` as Cast.
- **Right:** He's on sheet 1 alone. README.md says that "a character called Will or Rose needs a capital".
- **Seen:** WILL is on both sheets. Typing `Will` gives the same label, and just sheet 1.

### For the owner to decide

README.md gives or allows each of these. I saw each one, and the page warns only where I say so.

1. **Should a draft name a stretch that loses scenes because its end has moved?** In the shoot, have Ana wear the coat from 1 to the end. Take a draft that moves scene 1 to just above 4. Ana is on the ice in scene 2 with no coat on her sheet.
2. **Should a new name lift an untick?** Untick the coat in a scene that only says "Where is your coat?" Take a draft that adds "Ana pulls on the parka.", and highlight "parka" as another name for the coat. The coat stays off that sheet. Highlighting the parka as an item and then joining the two puts it on.
3. **Should a PDF's page breaks be left out?** With `(CONTINUED)↵2.↵1 CONTINUED: 1↵ANA↵Hello.` in a scene, "1 CONTINUED: 1" is offered as a speaking part, and ANA isn't. "Add them to the cast" puts it on the sheet.
4. **Should a speaker be able to start a scene?** `INTERIOR DESIGNER↵It all has to go.` does, and takes the rest of its scene with it.
5. **Should "Ana'd" name Ana,** as "Ana's" does? A scene that only says "Ana'd rather swim." doesn't call her.
6. **Should a text file that isn't UTF-8 open?** One saved as Windows-1252 with a curly apostrophe, or as UTF-16, is refused with "That file isn't plain text."

## 2027-01-08, of cf90364

I drove the page in Chromium, and printed it to PDF. I tried new drafts that cut, split, move, repeat and rewrite scenes, with scenes crossed off and flashbacks placed. I also tried odd text, damaged copies, full storage, the same draft twice, and replacing the work and then undoing that.

The proved rules held. On 120 random breakdowns, "Still to film", the conditions, the stretches and the spares all matched a separate model. A new draft of 200 scenes took under 2 s.

Below, ⏎ is a line break and a blank line. **The shoot** is this screenplay, with the coat highlighted as a costume and marked torn for good on "rips". Its filming order is as written.

`1 INT. HUT - DAY⏎Ana buttons her coat.⏎2 EXT. LAKE - DAY⏎Ana walks on the ice.⏎She stops to listen.⏎3 EXT. ROAD - DAY⏎Ben waits by a gate.⏎4 EXT. WOODS - DAY⏎A branch rips the coat.⏎5 INT. CAFE - NIGHT⏎Ana meets Ben.`

### Bugs, worst first

**1. No spare is called for, though the tear is crossed off and a scene still to film needs the coat intact.**

- **Input:** In the shoot, cross off 1, 2, 3 and 4. Then take a draft that puts `1A EXT. YARD - DAY⏎Snow settles on the coat.` above scene 2.
- **Right:** Scene 1A gets a spare. SPEC.md calls for one "whenever filming needs a state earlier than a permanent change already filmed". README.md's advice on filming out of turn doesn't apply, since nothing was.
- **Seen:** 1A goes second in the filming order, ahead of three filmed scenes. The page says "No spares needed" and "Nothing is ruined before you've finished with it." 1A's sheet says "Coat intact", with no spare and no warning.
- **The order buttons do it too.** In the shoot, move 4 to the top and cross it off, which rightly gives scene 1 a spare. Press "As the story goes", and it's "No spares needed". "By location" also put a scene that was still to film ahead of filmed ones, and then called for a spare in one of those.

**2. A scene that was never filmed is crossed off when its twin is cut.**

- **Input:** Paste `1 INT. HUT - DAY⏎Ana wakes.⏎2 EXT. HOUSE - NIGHT⏎Establishing.⏎3 INT. HALL - NIGHT⏎Ben waits.⏎4 EXT. HOUSE - NIGHT⏎Establishing.⏎5 INT. ATTIC - NIGHT⏎Ana hides.` Cross off 2. Take a draft that cuts 2 and 3, and changes nothing else.
- **Right:** Nothing is crossed off. Scene 4 has the number, heading and words that it had, and still stands before 5. The ticket says that a scene is crossed off "only if I crossed it off, or the scene that it comes from".
- **Seen:** Scene 4 is crossed off, which takes it out of "Still to film", with no warning. If 4 is crossed off in place of 2, the same draft clears its box.

**3. Moving scenes in a draft scrambles the story, once two flashbacks have been placed before one scene.**

- **Input:** Paste `1 INT. HUT - DAY⏎Ana buttons her coat.⏎2 FLASHBACK - INT. SHOP - DAY⏎Ana tries on the coat.⏎3 FLASHBACK - EXT. STREET - DAY⏎She shows the coat to Ben.⏎4 EXT. WOODS - DAY⏎A branch rips the coat.` Highlight the coat, mark it torn on "rips", and place the flashbacks so that the story is 2, 3, 1, 4. Take a draft that has the same scenes in the order 1, 4, 2, 3.
- **Right:** The story is still 2, 3, 1, 4, so the coat is intact in 1, 2 and 3, and the flashbacks get the spare. README.md says that placed scenes keep their places, and with one flashback they do. The owner has accepted that two scenes moved back past one count as that one moved forward, but README.md says that's not so where a heading says FLASHBACK.
- **Seen:** The story is 4, 2, 3, 1. Sheets 1, 2 and 3 say "torn", and scene 4 gets the spare. The page asks for scene 2 to be placed, but doesn't say that 1 and 4 have swapped.
- **It can be silent.** A draft in the order 4, 1, 2, 3 also gives the story 4, 2, 3, 1, where it should be 2, 3, 4, 1. Both flashbacks say "torn", and it's "No spares needed", with no notice at all.

**4. A scene that's split around a cutaway loses one half's ticks and its Filmed box.**

- **Input:** In the shoot, tick the coat in scene 2, and cross 2 off. Take a draft that puts `2A INT. BARN - DAY⏎A dog barks.⏎2B EXT. LAKE - DAY` above "She stops".
- **Right:** 2B has the coat and is crossed off, and 2A has neither. README.md says that putting a heading into a scene "loses no mark or tick", and that both halves stay crossed off. Its limit is for halves that are rewritten, and no word of these has changed.
- **Seen:** 2B's sheet has no coat, and 2B isn't crossed off. Nothing is reported.

**5. "Add it to every scene that has…" leaves no tick where the scene names the item.**

- **Input:** In the shoot, highlight Ana, and add the coat to every scene that has her. Take a draft that changes "buttons her coat" to "buttons up".
- **Right:** The coat is still on sheet 1. README.md says that the button "ticks those scenes", and that ticks follow their scenes.
- **Seen:** The coat is on sheets 2 and 5, but has gone from sheet 1, with no warning.

**6. The printed spares sheet cuts off its chart.**

- **Input:** Paste 30 scenes that each name the coat, and mark it torn in 25. Film 27 before 2, and print on Letter paper.
- **Right:** The chart of which copy plays each scene has all 30.
- **Seen:** It has the first 17, and a printed scroll bar. The count and the reasons below it are whole.

### For the owner to decide

README.md gives each of these as a rule or a limit. I saw each one, and the page warns only where I say so.

1. **Should a new scene with a new number take a filmed scene's box, just because it has the same heading?** In the shoot, cross off 3. In one draft, change its line to "Ben paces and smokes.", and add `6 EXT. ROAD - DAY⏎A bus leaves.` Scene 6 is crossed off and leaves "Still to film", so it might never be shot. Scene 3 is no longer crossed off. Cutting 3 and adding `6 EXT. ROAD - DAY⏎Trucks roll past.` crosses off 6 too. Pairing by words was settled before there were Filmed boxes, and scenes often share a heading.
2. **Should a filmed scene that's run together with an unfilmed one stay crossed off?** In the shoot, cross off 2, and delete scene 3's heading. Ben at the gate is then on no sheet that's still to film.
3. **Should crossing off a scene out of turn call for a spare?** In the shoot, cross off just 4. It's "No spares needed" until its strip is dragged up, though scene 1 needs the coat intact. Only README.md says to drag it.
4. **Should the page remember damage that was filmed in a scene that's then cut?** Film the shoot in the order 2, 3, 4, 1, 5, cross off the first three, and cut 4. The mark is reported lost and scene 1's spare goes, but the real coat is still torn.
5. **Should a draft name the ticks and Filmed boxes that it drops,** as it does marks and stretches? In the shoot, tick the coat in 2 and cross 2 off. Put a heading above "She stops to listen.", and add "hard" to that sentence. The second half loses the coat and the box. A scene with no number likewise lost its tick when its DAY became DUSK and one of its two sentences was rewritten.
6. **Should `FLASHBACK TO:` or `MONTAGE` bring a notice?** Neither starts a scene, so a flashback's needs go on the sheet before it, in that scene's condition. The other way round, a speech that wraps onto a line beginning "ext. 204" does start one.
