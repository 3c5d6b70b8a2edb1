# Screenplay Breakdown Marker

Highlight the cast, props, costumes and effects in a short screenplay, and get scene sheets that follow each item's condition through the story. If you'll film the coat torn before you film it whole, the page tells you to order a spare.

It runs in the browser with no server, and keeps your work there. It's written in Stet, whose pages are experimental, and it has been tried only in Chromium.

    stet run --watch    # serves it at http://127.0.0.1:8080
    stet test           # runs the tests, which need Node 22.15 and Chromium
    stet prove          # proves the claims
    stet release        # writes the site to site/dist

## Using it

The page opens on a marked-up sample. Choose **Paste your screenplay** to start your own.

1. **Script.** Click a word, or drag across several, and highlight it as an item or as another name for one. The same box marks the moment when something is torn, soaked, destroyed or dried off. Click an item in the list to rename it, join it with another, choose its scenes, or say who wears or carries it.
2. **Continuity** charts each item's condition in each scene. **Place flashbacks** moves a scene to when it happens.
3. **Filming.** Drag the strips into filming order, and see which spares that takes, and why. Cross each scene off once it's filmed.
4. **Sheets** prints a page for each scene, or for those still to film, and one for the spares. On paper, an item's chart of copies is cut off after about 17 scenes, though the count and the reasons are whole.

To pick a word by keyboard, press Enter on a scene's number or on a highlight, and use the arrow keys. Ctrl+Z or ⌘Z undoes a change. The **Screenplay** menu carries your marks over to a new draft, and saves or opens a copy.

## Where the brief left a choice

- **Filming the aftermath counts as filming the change.** If you film the broken lantern before the scene where it breaks, that scene gets a spare. Retakes aren't counted.
- **Story order** is the script's order, until you move a flashback.
- **You say whether a change is permanent,** except that destruction always is. A change that isn't permanent lasts until you mark the item dry and clean, or for a soaking dried off, and never calls for a spare.
- **"Dried off" ends only a soaking that isn't permanent,** so blood and mud stay. "Dries" and "dried" suggest it. It's never permanent itself, and doesn't change which copy plays a scene. Like any mark, it puts its item on the sheet, so one in a scene that didn't need the item counts as ticking that scene.
- **A condition says how long its damage lasts, where that's unusual.** "Torn", "burnt" and "broken" are permanent unless they read "for now". "Soaked", "muddied" and "bloodied" aren't, unless they read "for good".
- **Changes in one scene** happen in the order of their first words. On the same word, a drying or a cleaning comes after damage.
- **A join** counts two marks of one kind as one change if they share a word. It's permanent if either was, and a long mark gives way to two short ones inside it, unless only the long one is permanent.
- **Marking again corrects a mark.** A new one replaces that item's marks of the same kind that share a word with it, even two of them, and even permanent ones.
- **Any mention puts an item on the sheet,** even in dialogue, until you untick that scene. It's safer to bring too much. An item that's needed after it's destroyed is listed as destroyed, with a note.
- **Names match whole words,** so a plural is another name. A name inside a longer one doesn't count. A hyphen counts as a space, even at the end of a line. Case doesn't matter, except that a character called Will or Rose needs a capital. That only holds if the name that you highlighted or typed has one: a character typed as "will" is called by "The ice will crack."
- **A prop can't share a character's name,** and one of the cast such as GUY needs a capital, so "the guy" doesn't call him. The way round both is a longer name: highlight "red rose" as the prop beside ROSE, and add "the guy" as another name for GUY.

## Who wears or carries it

A costume or a prop can have several **stretches**. Each names one of the cast, a first scene, and a last scene or "the end", as in "Worn by ANA from scene 1 to 5". Add, change and remove them above the item's list of scenes. Each of those takes one Undo.

- **A stretch covers** its two ends and the scenes between them in story order, whichever end comes first. "To the end" runs to the story's last scene.
- **It brings the item** to each of those scenes whose sheet has that person, and keeps up with names, ticks, marks, the story order and the text. Such a scene counts like any other on the sheets, the chart, the strips and the spares. The filming order plays no part, and nor does a change that's marked on the person.
- **No stretch brings an item after the scene that destroys it,** in story order. Mentions, ticks and marks still bring it, inside a stretch or outside.
- **Unticking the item in a scene beats a stretch,** whichever you did first, and ticking it again brings it back. Taking back a tick of your own is an untick too. If nothing else brought the item there at the time, a name that you add later still can.
- **The sheet says "Worn by ANA."** for a costume, or "Carried by ANA." for a prop, wherever a stretch brings the item, named there or not. So does the item's list of scenes. A handover reads "Carried by ANA and BEN.", with each person once, in the order of the sheet's cast. A mark overrides an untick, so the sheet says it there too.
- **In a new draft,** a stretch's ends follow their scenes, as ticks do, and it covers both halves of an end that's split. An end in a scene that's joined goes to the joined scene. An end that's cut moves inward, to the nearest surviving scene that the stretch covered. If none survives, the stretch goes. The page names one that moves by the new draft's scene numbers, and one that goes by the old draft's.
- **Joined items keep the stretches of both,** and are needed wherever either was, unless a destruction now stops a stretch. Joined people keep theirs too, so what they wear can gain scenes.
- **A stretch goes, and the page says so,** if deleting a person, a join or a change of category leaves it without one of the cast, or on something that's neither a costume nor a prop. Erasing a person's last name can delete them. An item that has a stretch outlasts its last name.
- **"Add it to every scene that has…" is a one-off.** It ticks those scenes, even inside a stretch, and the ticks outlast the stretch. But it leaves no tick in a scene that names the item, so a draft that cuts the name there takes the item off that sheet, with no warning.
- **Stretches are kept** in the browser and in saved copies. Older work opens with none, and with the same sheets. The page from before stretches opens newer work too, but drops them, so reload any tab that still has it.

## Crossing scenes off

Each strip on the Filming screen has a **Filmed** box, for the mouse or the keyboard. Crossing a scene off takes one Undo, and so does clearing its box.

- **A filmed scene's strip is dimmed,** and the screen counts them, as in "2 of 5 filmed". There's no count while there are none.
- **Crossing off moves no strip, and changes no condition.**
- **For spares, scenes that are crossed off count as filmed before all the others,** on every screen and sheet. Within each group the strips give the order, so to keep the record of which copy played a filmed scene, leave the filmed strips in the order that you filmed them.
- **"Still to film"** is "All scenes" without the filmed scenes' sheets, so its spares sheet still counts the whole shoot. With every scene crossed off it has no sheet at all, and says "Everything is filmed."
- **The Sheets screen opens on "Still to film"** once any scene is crossed off, and otherwise on "All scenes".
- **A sheet's corner** gives its place in the whole filming order, as in "3 of 5", or "3 of 5 · Filmed" once it's crossed off.
- **In a new draft,** a scene stays crossed off if the page takes it for the same scene, however it's been rewritten. Both halves of a split one do, and a scene that's taken for a new one isn't crossed off. Scenes that are joined stay crossed off only if all of them were. If just some were, the page names the joined scene. "What a new draft keeps" says which scenes count as the same.
- **The page names each scene that stays crossed off though its words have changed,** by its new number, for you to check. A reworded heading or a moved sentence counts as a change, and so does one in the other half of a split scene. Case, punctuation, a new number and a heading that's put in or taken out don't.
- **What's crossed off is kept** in the browser and in saved copies. Older work, the sample and a new screenplay open with nothing crossed off. The page from before this box opens newer work too, but drops what's crossed off, so reload any tab that still has it.

## How a screenplay is read

These are simple rules, and won't guess every screenplay right. Where one is wrong, use **Revise the text**.

- **A heading** starts with INT., EXT., INT./EXT., I/E or the like. If it's all in capitals, it may also be written `INT HUT`, `INTERIOR HUT`, `INT—HUT` or `EXT—HUT`, with an en or em dash, or `EST. TOWN`, which is an exterior. EST. needs a letter after it, so `EST. 1920` is no heading. A period in front makes a heading of any other line, as in `.A DREAM`.
- **Its number** may be written `3 INT. HALL`, `3. INT. HALL`, `3) INT. HALL`, `SCENE 3 - INT. HALL`, `SCENE 3: INT. HALL`, `3 INT. HALL 3` or `INT. HALL #3#`. In front of a heading, `3a` is the same number as `3A`. Any of these goes with a lead-in such as FLASHBACK, and with a margin star.
- **FLASHBACK, FLASH FORWARD, DREAM or DREAM SEQUENCE,** and then a dash or a colon, may come before a heading. It keeps those words, and takes its location and strip color from the rest. Other wordings, such as `FLASHBACK TO:`, `FLASH-FORWARD` or `MONTAGE`, start no scene.
- **Only flashbacks are pointed out as scenes to place,** one at a time, each until it's before the last scene above it that doesn't say FLASHBACK. So if a scene in the middle of a flashback doesn't say so, the notice can stick on one that you've placed, and never name a later one. Write FLASHBACK in each of its headings.
- **A strip is a night one** if a word such as NIGHT or DUSK comes after a dash in its heading, or ends it. `- CONTINUOUS` after a night scene counts as day, and so does `INT. HUT. NIGHT.`, which is also a different place from `INT. HUT. DAY.` "By location" goes by these, so it can call for a needless spare.
- **A star that ends a line,** after a space or a tab or on its own, is a margin mark, and never changes a sheet. The line is read as if it weren't there, so a lone star is a blank line, and so is `* * *`. Other stars stay, even a margin's if it touches the last word, and **Revise the text** shows them all.
- **A scene keeps the number that the screenplay gives it.** If a number is given twice, the later scene counts as unnumbered. An unnumbered scene takes the digits of the last numbered scene before it, and the first letter that makes a number no other scene has: 2A, or else 2B, with 2AA after 2Z. Before the first numbered scene, the letter goes in front: A1, B1. A screenplay with no numbers counts 1, 2, 3. The letters are worked out again for each draft, so to keep one, write it into the heading.
- **A speaker's name** is a line in capitals with another right below it. It has no small letters outside its brackets, and doesn't end in a period, a comma, ! or ?, so `McCOY` and `BEN JR.` are missed. A bracket that isn't closed runs to the end of its line, so an entrance that wraps inside its bracket is still taken for a name. Action right below a speech, with no blank line, is set as more speech, though its items are still found.
- **Names above a speech that are joined by &, / or AND** are offered separately, each unless all of it is highlighted already. So `MARA'S MOTHER` is offered beside Mara, and so is `MARA'S VOICE`, which you can join with her. A comma doesn't part them, and nor does anything in brackets. `BAR AND GRILL OWNER` is offered as two people.
- **A line that begins with INSERT, CLOSE ON, ANGLE ON or BACK TO,** in capitals, is action. So is a shouted `BACK TO WORK!`, and the rest of that speech. Other shots, such as `WIDE ON`, may be taken for a speaker.

## What a new draft keeps

- **A scene is the same one** if it has the same heading, or half of their words are in both. The heading's words count too, and the most alike are paired first. Ticks follow their scenes.
- **Scenes that read the same, or have the same heading but under half their words in common,** are told apart by where they stand among the others, and then by the screenplay's own numbers. It's still a guess: if you cut a scene and add another with its heading, the new one is taken for the old.
- **An old scene and a new one that are both left over** are the same if the screenplay itself gives them the same number. A number that the page made up doesn't count, and nor does the second use of one. Words come first, so two short scenes that swap headings can swap their ticks and places too, even if they're numbered.
- **Putting a heading into a scene splits it,** and loses no mark or tick if the halves stay side by side. Each half has the scene's ticks and unticks, and the second directly follows the first in both orders. A mark whose words are now in two paragraphs keeps those in the first. An untick is lifted only in a half whose new heading names the item. Several headings can go in at once.
- **A split with a new scene between its halves,** such as a cutaway, isn't seen as one. One half is taken for a new scene, which has no ticks and isn't crossed off. The page reports its marks lost, but doesn't name its ticks. Put the heading in first, and add the cutaway in the next draft.
- **Where the halves are also rewritten,** a new scene that's still left over is a half of the scene right before or after it, if it has a whole sentence of action or speech that the other has lost. So a half with every sentence changed counts as a new scene, with no ticks and with its marks reported lost. So do both, if the rules above pair neither with the old scene. And a half that takes the heading of a scene that's been cut or rewritten may be paired with that scene instead. To be sure, put the heading in first, and rewrite in the next draft.
- **Taking a heading out joins its scene to the one above,** if no other word of the two changes. The joined scene has the marks and ticks of both, and each one's unticks unless the other needed that item. It takes the first one's place in both orders. The same goes for three or more. What the lost heading alone named leaves the sheet, and a mark on that heading is reported lost. Taking out a heading that has nothing below it counts as cutting that scene, unless it's in the middle of those that are joined.
- **Where joined scenes are also rewritten,** or have a heading put in, the result is taken for just one of them, or for a new scene. The others count as cut, so their ticks go and their marks are reported lost. To be sure, take the heading out first, and rewrite in the next draft.
- **A mark stays** if all its words are still in its scene, in order and in one paragraph. New words may come between them. Otherwise it's taken off, and the page names it. It moves with its sentence inside the scene. But it can be taken off if one draft both rewords that sentence and changes its place among the others, and it is if the sentence goes to another scene.
- **In its scene, a mark doesn't stray from or to a sentence that still reads as it did.**
- **A mark whose sentence has changed is named, for you to check.** It stays if its own words do, so a tear that's marked on "coat" outlasts a change from "rips the coat" to "folds the coat". These are named by the new draft's scene numbers, and lost marks by the old one's.
- **An untick is lifted** if its scene now names the item in a sentence that it didn't have. The page names the item and the new scene number, for you to check. Other unticks stay, except in a join.
- **A name above a speech** counts as a new sentence, unless that name already stood above a speech in the scene. What's in its brackets makes no difference, except that it's new if it had only been V.O., O.S., O.C. or OFF, and now isn't.
- **A sentence** ends with its paragraph, or at a period, ! or ?, but not at the period of Mr., Mrs., Ms. or Dr. It reads as it did if it has the same words, whatever their case or punctuation.
- **The filming order** stays, with new scenes at the end. Until you've changed it, it follows the script.
- **The story order** follows the new draft, except for the scenes that you've placed. Each of those stays after the scene that it followed, or stays first.
- **The placed scenes** are taken to be the flashbacks that are out of order, however many stand together, and then the fewest others that explain the old story. Scenes that were moved back along with a flashback count as part of it. If they outnumber those that it passed, and don't say FLASHBACK themselves, they follow the draft's order inside it.
- **A flash forward that's written right before a flashback** makes the scenes after the two count as part of that flashback, so a draft may not move them in the story. Say that scenes 1 to 6 have the story 1, 3, 4, 5, 6, 2, with 2 the flash forward and 3 the flashback. A draft that puts 5 first gives 1, 3, 5, 4, 6, 2, with no warning.
- **A new scene happens between those that it's written between,** or if the story parts those, in the present. Unless a heading says FLASHBACK, two scenes moved back past one count as that one moved forward, so check the order if you add a scene just there. Check it beside a flash forward too. One that's been moved past a single scene counts as that scene moved back, so a new scene next to it happens too late. A new last scene happens after a flash forward that ends the story. The page warns of neither.
- **A long warning runs off the window,** and can't be scrolled. At 1366 by 768, about 35 lost marks fit, or fewer below other warnings. Undo brings them all back, so take such a draft in parts.

## Breakdowns saved in version 1 or 2

One still opens, from the browser or a file, with its orders and ticks, and with each marked change on its words. Its text is read again by the rules above.

- **A heading that had been missed,** such as a flashback or `SCENE 2 - EXT. RIVER`, becomes a scene. In both orders it follows the scene that it was part of, and it's ticked as that was. One that was above the first heading goes first.
- **A mark** whose words are now in two paragraphs keeps those in the first. One that was on a scene's number moves to a word of its heading.
- **"Dry and clean" stays as it is,** even on "dries". To keep the blood, unmark it and mark "dried off".
- **Items stay,** so delete a "NADIA & WILL" yourself, and the two will be offered. A name that version 1 highlighted across a star is also found without it.
- **A line such as `EXT *`,** which only its star made a heading in version 1, gains a period so that it stays one.

A saved mark counts scenes, paragraphs and words. So changing how those are found takes a new version of `Breakdown`, with an upgrade like that in version_2.stet.

## The rules that it keeps

The rules are in site/src/rules, which has no state or views. Those in the tables are **proved**, for every call that returns. A *tick* or an *untick* is your choice that a scene does or doesn't need an item, and a *mark* is a change that you've marked on some words.

The proofs share these limits:

- **They stop short of the screen.** What each button does, and all that the page draws, prints and saves, is only tested.
- **They start from the names that were found.** Finding an item's names in the text is only tested.
- **Which old scene a new draft's scene comes from is a guess,** and is only tested. The proofs follow that guess, right or wrong, and a scene counts as cut if nothing is taken to come from it. So a new scene that's taken for a filmed one is crossed off, and is named unless it reads the same. An old scene that's taken for a new one loses its ticks and its Filmed box, and isn't named.

### Sheets, conditions and spares

| Rule | What the proof leaves out | File |
|-|-|-|
| However often a scene names an item, it's on that scene's sheet once. It's there if it's named and not unticked, is ticked, changes there, or is brought by a stretch, and is never there without a reason. | | report, items |
| On every sheet, an item's condition comes from its changes and the story order, and never from the filming order or from what's crossed off. | | report, thread, continuity |
| Damage never shows before it happens. Permanent damage never goes away, and other damage stays until a cleaning, or for a soaking, a drying. A drying ends nothing else, and is never permanent. Changes in one scene count, and are listed, in the order of their words. | The sentence that lists them. | condition, items |
| A condition names just the kinds of damage that show, permanent or not, and counts the permanent ones. It's rated as severe as the worst. It says "intact" only with no damage, and just "destroyed" once that's so. | That its words tell any two states apart. | condition |
| A sheet calls for a spare exactly when its scene needs the item as it was before a permanent change, and a scene that's filmed earlier has that change or its aftermath. Those that are crossed off count as filmed first. It gets the first copy that hasn't been ruined for it. | | report, thread, continuity, spares |
| A scene that's still to film gets a spare whenever it needs an item as it was before a permanent change that's crossed off, wherever the strips stand. | | report |
| The spares to order are just those that the sheets call for, with each item counted once. | | report, thread |
| No other way of sharing out an item's copies takes fewer, in the same filming order. | That this carries over from one item's list of scenes to the sheets. | spares |
| The scene that's blamed for a spare is filmed earlier, and does ruin the copy before it. | That the sheet's note names that scene, and the condition that it gives. | continuity |
| "Still to film" has every scene that isn't crossed off, once, and no other, so it's empty only when all are. "All scenes" and a single scene's choice leave none out for being filmed. | Its order, the spares sheet, and the choice that Sheets opens on. | printout |

### Stretches, and changes that you make

| Rule | What the proof leaves out | File |
|-|-|-|
| Through a stretch, until the item is destroyed, it's on every sheet that its person is on, unless it's unticked there. A stretch puts it on no other sheet, and the filming order plays no part. Its line lists just the people on that sheet who have it, in the sheet's order. | The wording, such as "Worn by ANA." | report, stretches |
| When stretches are checked after a change, one goes only if its person is no longer in the cast, or its item is no longer a costume or a prop. Every such stretch goes, and is reported. Erasing an item's name takes off none of that item's stretches. | That they're checked after every change. | stretches, items |
| Two joined items keep all their names, marks and stretches, and are needed in just the scenes that needed either. A change that both had counts once, and is permanent if either was. No other item changes, except that a joined person's stretches pass to the one who's kept. | Which scenes name the joined item, and which its stretches reach. A new category can alter the first, since only the cast's Will needs a capital, and a destruction the second. Also that stretches go if they don't suit the new category, and that two tears stay two under one long mark. | items |
| Marking a change makes up no other, and replaces only that item's marks of the same kind that share a word with it. Adding an item or erasing a name loses no mark. | | items |
| Ticking or unticking an item in one scene doesn't alter whether it's needed in another. An untick beats a stretch, even a later one. | | items |
| Crossing a scene off, or clearing its Filmed box, changes no other box, and no order, mark or tick. | That other changes leave the boxes alone. | progress |

### New drafts

| Rule | What the proof leaves out | File |
|-|-|-|
| Each mark either stays, with its kind and permanence, on words that read the same, or is reported lost. In a scene that's been split or joined, it may keep just its first words, up to the end of a paragraph. None is made up. The words are **checked on every call,** and a mark that fails is reported. | That they're the right occurrence of those words, in the right scene and in order. Also that marks aren't lost needlessly, that reworded ones are named, and that moving a sentence, or putting a heading in or taking one out, loses none. | revision |
| When an item is carried over, each scene has the ticks of those that it comes from, and their unticks, apart from those that are lifted. | That the draft saves those, and which unticks are lifted, by a new sentence or by a join, and which are named. | revision |
| When a stretch is carried over, it goes only if every scene that it covered is cut. Otherwise it keeps its person, and covers every piece of each end that's left. Each that goes or loses an end is reported. | That the draft saves those, and where a cut end moves to. | stretch_ends |
| A scene is crossed off just if all those that it comes from were. One that comes from none isn't. If only some were, it's named. | That no other scene is named for that. | revision |
| However scenes are paired, one that's left crossed off is named, unless each word of its action and speech was in a scene that you had crossed off. | That it's named for any change, even to words that another filmed scene has, and that it's named for nothing else. | revision, rewording |
| The story order and the filming order each have every scene once. | Where each scene goes, and so that flashbacks keep their places. | revision |

### Reading a screenplay, and older work

| Rule | What the proof leaves out | File |
|-|-|-|
| Splitting a screenplay into scenes loses, repeats and moves no line, and starts a scene at every heading and nowhere else. | Cutting the text into lines, and telling which are headings. | script |
| No two scenes share a number, and the first scene to be given a number keeps it. | Reading a number, and choosing an unnumbered scene's letter. | scenes |
| Upgrading a breakdown from version 1 or 2 never panics, and leaves every scene in each order once. | That it's accepted, and keeps its orders, its ticks and its marks' words. | version_1, version_2 |

### Checked or tested

That each order has every scene exactly once, that each mark is in a scene, that only scenes of the screenplay are crossed off, and that each stretch is on a costume or a prop and has its scenes and one of the cast, is also **checked on every change,** and when a saved breakdown is opened.

The rest is **only tested.** Besides what's named above, that's leaving out margin stars, telling action from speech, offering the speaking parts, that no name belongs to two items, and that making the sheets or a new draft never panics. The tests that do most are these:

- plain_sheets.tests works out generated breakdowns as a crew would by hand. Both the sheets and the page have to match it, line for line.
- generated_drafts.tests rewrites generated screenplays, for revision.tests to follow each mark through.
- split_scenes.tests and joined_scenes.tests put headings in and take them out anywhere, and follow each mark, tick and order, and what's crossed off.
- pairing.tests cuts, adds and rewrites scenes that share a heading, and follows each one's Filmed box.
- stretch_ends.tests cuts, splits, adds and moves scenes under a stretch, and joined_items.tests joins items that have stretches and unticks.
- mentions.tests compares the names that are found with a plain search.
- breakdown.tests and version_1.tests pin how the saved versions count words or paragraphs.

## Stet's parts

The page uses the look, data_table, sortable, undo, uploads, icons, dialog, toasts, tabs, menus, tooltips, shortcuts, floating and combobox. It leaves out these:

- **code_view** marks whole lines of code, and the screenplay needs words that can be picked.
- **panes:** a screenplay has a set width and scrolls with the page, so there's nothing to resize.
- **diff_view:** a new draft replaces the old, and the page names the marks that were lost.
