# Screenplay Breakdown Marker

This page helps an assistant director work out what each scene of a short film needs. You highlight the cast, props, costumes and effects in the screenplay, and mark the moments when something is torn, soaked or destroyed. The page then prints a sheet for each scene, with every item in the condition that the story gives it there. If you'll film a coat torn before you film it whole, it tells you to order a spare.

It runs in the browser with no server, and keeps your work there. It's written in Stet, whose pages are experimental, and it has been tried only in Chromium.

## Try it

Run `stet run --watch`, which needs Node 22.15 or later, and open http://127.0.0.1:8080. The page opens on a marked-up sample.

1. Choose **Paste your screenplay**, paste this, and press **Split into scenes**.

   ```
   INT. HUT - DAY

   Ana buttons her coat.

   EXT. WOODS - DAY

   A branch rips the coat.

   INT. CAFE - NIGHT

   Ana hangs up the coat.
   ```

2. Click "Ana" in scene 1, and choose **Cast**. Click "coat", and choose **Costume**. Both are now highlighted in every scene that names them.
3. Click "rips". The box that opens has guessed that the coat gets torn, and that this is permanent, so press **Mark it**.
4. Open **Filming**, and drag scene 2's strip above scene 1's. The page says "1 spare needed".
5. Open **Sheets**.

Scene 1's sheet calls for a spare, because the coat will be torn by the time that you film it. It lists ANA under Cast, and this under Costumes:

> Coat intact Spare 1
>
> Original is already torn, from scene 2.

Scene 2's sheet has "Coat intact → torn Original", and scene 3's has "Coat torn Original". The last sheet says "SPARES TO ORDER: 1".

## What is proved, and what is only tested

`stet prove` proves these things for every breakdown, in every call that returns:

- A sheet lists each item that its scene needs, just once, and lists nothing without a reason.
- An item's condition follows the story order, whatever the filming order.
- A sheet calls for a spare exactly when filming needs an item as it was before a permanent change that's already been filmed. The spares to order are just those that the sheets call for.
- In a new draft, each marked change either stays on its words or is reported lost, because the words are checked on every call. A scene is only crossed off if all that it comes from was.

The proofs stop in three places:

- They stop short of the screen. What each button does, and all that the page draws, prints and saves, is only tested.
- They start from the names that were found. Finding an item's names in the text is only tested.
- They follow the page's guess at which old scene each scene of a new draft comes from, right or wrong. That guess is only tested.

Below, a note that begins with *Proved* says how much of a rule is proved, and in which files of site/src/rules. Every other rule is only tested, unless it's said to be checked. So is the rule that making the sheets or a new draft never panics.

## Finding your way around

- **Script** is where you click a word, or drag across several, to highlight an item, give it another name or mark a change. By keyboard, press Enter on a scene's number or on a highlight, and use the arrow keys. Click an item in the list to rename it, join it with another item, choose its scenes, or say who wears or carries it.
- **Continuity** charts each item's condition in each scene. **Place flashbacks** moves a scene to when it happens.
- **Filming** has a strip for each scene, and shows which spares their order takes, and why.
- **Sheets** prints a page for each scene, and one for the spares.
- The **Screenplay** menu starts a new screenplay, takes a new draft by **Revise the text**, and saves or opens a copy.

Ctrl+Z or ⌘Z undoes a change. Adding, changing or removing a stretch takes one Undo, and so does ticking or clearing a Filmed box.

The rules use these words:

- A **mark** is a change that you've marked on some words.
- A **tick** or an **untick** is your choice that a scene does or doesn't need an item.
- A **stretch** says who wears or carries an item from one scene to another, as in "Worn by ANA from scene 1 to 5".
- **Joined items** are two that you've made one. **Joined scenes** are those that a new draft has run together, by taking out a heading.

## Items and their sheets

- **An item is on a scene's sheet** if it's ticked or marked there. It's also there if the scene names it, even in dialogue, or a stretch brings it, unless it's unticked. It's safer to bring too much. An item that's needed after it's destroyed is listed as destroyed, with a note. *Proved in report and items: it's there once for these reasons, and never without one.*
- **An untick beats a stretch,** whichever you did first, and ticking the scene again brings the item back. Taking back a tick of your own is an untick too, but if nothing else brought the item there at the time, a name that you add later still can. *Proved in items: an untick beats even a later stretch, and no tick or untick alters another scene.*
- **"Add it to every scene that has…" is a one-off.** It ticks those scenes, even inside a stretch, and the ticks outlast the stretch. But it leaves no tick in a scene that names the item, so a draft that cuts the name there takes the item off that sheet, with no warning.
- **Names match whole words,** so a plural is another name, and a name inside a longer one doesn't count. A hyphen counts as a space, even at the end of a line.
- **Case doesn't matter,** except that a character with a name such as Will, Rose or Guy needs a capital. So "the guy" doesn't call GUY, unless you add it as another name for him. That only holds if the name that you highlighted or typed has a capital: a character typed as "will" is called by "The ice will crack."
- **No name belongs to two items.** For a prop beside ROSE, highlight a longer name, such as "red rose".
- **Joined items** keep the names, marks and stretches of both, and are needed in just the scenes that needed either, unless a destruction now stops a stretch. Two marks of one kind that share a word become one change, which is permanent if either was. A long mark gives way to two short ones inside it, unless only the long one is permanent. No other item changes, except that a joined person's stretches pass to the one who's kept, so what they wear can gain scenes. *Proved in items, apart from the rule for a long mark. Which scenes name the joined item and which its stretches reach are only tested. A new category can alter the first, since only the cast need capitals.*

## Conditions

- **An item's condition** comes from its marks and the story order, and never from the filming order or from what's crossed off. The story order is the script's, until you move a flashback. *Proved in report, thread and continuity, for every sheet.*
- **You say whether a change is permanent,** except that destruction always is. Damage never shows before it happens, and permanent damage never goes away. Other damage never calls for a spare, and lasts until you mark the item "dry and clean", or a soaking "dried off". *Proved in condition and report.*
- **"Dried off" ends only a soaking that isn't permanent,** so blood and mud stay. It's never permanent itself. *Proved in condition.* "Dries" and "dried" suggest it. It doesn't change which copy plays a scene, except that like any mark it puts its item on that scene's sheet.
- **Changes in one scene** count, and are listed, in the order of their first words. On the same word, a drying or a cleaning comes after damage. *Proved in condition and items, apart from the sentence that lists them.*
- **A condition names** just the kinds of damage that show, counts the permanent ones, and is rated as severe as the worst. It says "intact" only with no damage, and just "destroyed" once that's so. *Proved in condition. That its words tell any two states apart is only tested.*
- **A condition says how long its damage lasts, where that's unusual.** "Torn", "burnt" and "broken" are permanent unless they read "for now". "Soaked", "muddied" and "bloodied" aren't, unless they read "for good".
- **Marking again corrects a mark.** A new one replaces only that item's marks of the same kind that share a word with it, even two of them, and even permanent ones. It makes up no other. Adding an item or erasing a name loses no mark. *Proved in items.*

## Spares

- **A scene gets a spare** exactly when it needs an item as it was before a permanent change, and a scene that's filmed earlier has that change or its aftermath. So if you film the broken lantern before the scene where it breaks, that scene gets a spare. It gets the first copy that hasn't been ruined for it. *Proved in report, thread, continuity and spares.* Retakes aren't counted.
- **Scenes that are crossed off count as filmed before all the others,** on every screen and sheet. So a permanent change that's crossed off leaves a spare for each scene still to film that needs the item as it was, wherever the strips stand. *Proved in report, for the sheets.* Within each group the strips give the order. To keep the record of which copy played a filmed scene, leave the filmed strips in the order that you filmed them.
- **The spares to order** count each item once, and no other way of sharing out its copies takes fewer in the same filming order. *Proved in report, thread and spares. That they're the fewest is proved for one item's list of scenes, and only tested for the sheets.*
- **The scene that's blamed for a spare** is filmed earlier, and does ruin the copy before it. *Proved in continuity. The sheet's note, with that scene's number and condition, is only tested.*
- **On paper, an item's chart of copies is cut off** after about 17 scenes, though the count and the reasons are whole.

## Stretches

A costume or a prop can have several stretches. Add, change and remove them above the item's list of scenes.

- **A stretch covers** its two ends and the scenes between them in story order, whichever end comes first. "To the end" runs to the story's last scene. It brings the item to just those of its scenes whose sheet has that person, and to none after the scene that destroys the item. Mentions, ticks and marks still bring it. The filming order plays no part. *Proved in report and stretches.*
- **It keeps up** with names, ticks, marks, the story order and the text, but a change that's marked on the person neither ends the stretch nor passes to the item. A scene that it brings counts like any other on the sheets, the chart, the strips and the spares.
- **The sheet says "Worn by ANA."** for a costume, or "Carried by ANA." for a prop, wherever a stretch brings the item. So does the item's list of scenes. That holds whether or not the scene names the item, and also where a mark overrides an untick. A handover reads "Carried by ANA and BEN.", with each person once, in the order of the sheet's cast. *Proved in report: who is listed, and in what order.*
- **A stretch goes, and the page says so,** if it's left without one of the cast, or on something that's neither a costume nor a prop. Deleting a person, joining items or changing a category can do that. Erasing a person's last name can delete them, but an item keeps its stretches when its last name is erased. *Proved in stretches and items: when stretches are checked, just those go, and each is reported. That they're checked after every change, such as joining items, is only tested.*

## Crossing scenes off

Each strip on the Filming screen has a **Filmed** box, for the mouse or the keyboard.

- **Ticking or clearing a box** changes no other box, and no order, mark or tick. *Proved in progress. That other changes leave the boxes alone is only tested.*
- **A filmed scene's strip is dimmed,** and the screen counts them, as in "2 of 5 filmed". There's no count while there are none.
- **"Still to film"** has the sheet of every scene that isn't crossed off, once, and no other. "All scenes" and a single scene's choice leave none out for being filmed. *Proved in printout.* It keeps the filming order, and its spares sheet counts the whole shoot. With every scene crossed off it has no sheet at all, and says "Everything is filmed."
- **The Sheets screen opens on "Still to film"** once any scene is crossed off, and otherwise on "All scenes".
- **A sheet's corner** gives its place in the whole filming order, as in "3 of 5", or "3 of 5 · Filmed" once it's crossed off.

## How a screenplay is read

These are simple rules, and won't guess every screenplay right. Where one is wrong, use **Revise the text**.

- **A scene starts at every heading, and nowhere else.** No line is lost, repeated or moved. *Proved in script. Cutting the text into lines and telling which are headings are only tested.*
- **A heading** starts with INT., EXT., INT./EXT., I/E or the like. If it's all in capitals, it may also be written `INT HUT`, `INTERIOR HUT`, `INT—HUT` or `EXT—HUT`, with an en or em dash, or `EST. TOWN`, which is an exterior. EST. needs a letter after it, so `EST. 1920` is no heading. A period in front makes a heading of any other line, as in `.A DREAM`.
- **Its number** may be written `3 INT. HALL`, `3. INT. HALL`, `3) INT. HALL`, `SCENE 3 - INT. HALL`, `SCENE 3: INT. HALL`, `3 INT. HALL 3` or `INT. HALL #3#`. In front of a heading, `3a` is the same number as `3A`. Any of these goes with a lead-in such as FLASHBACK, and with a margin star.
- **No two scenes share a number,** and the first to be given one keeps it. *Proved in scenes.* A later scene with that number counts as unnumbered.
- **An unnumbered scene** takes the digits of the last numbered scene before it, and the first letter that makes a number no other scene has: 2A, or else 2B, with 2AA after 2Z. Before the first numbered scene, the letter goes in front: A1, B1. A screenplay with no numbers counts 1, 2, 3. The letters are worked out again for each draft, so to keep one, write it into the heading.
- **FLASHBACK, FLASH FORWARD, DREAM or DREAM SEQUENCE,** and then a dash or a colon, may come before a heading. It keeps those words, and takes its location and strip color from the rest. Other wordings, such as `FLASHBACK TO:`, `FLASH-FORWARD` or `MONTAGE`, start no scene.
- **Only flashbacks are pointed out as scenes to place,** one at a time, each until it's before the last scene above it that doesn't say FLASHBACK. So if a scene in the middle of a flashback doesn't say so, the notice can stick on one that you've placed, and never name a later one. Write FLASHBACK in each of its headings.
- **A strip is a night one** if a word such as NIGHT or DUSK comes after a dash in its heading, or ends it. `- CONTINUOUS` after a night scene counts as day, and so does `INT. HUT. NIGHT.`, which is also a different place from `INT. HUT. DAY.` "By location" goes by these, so it can call for a needless spare.
- **A star that ends a line,** after a space or a tab or on its own, is a margin star, and never changes a sheet. The line is read as if it weren't there, so a lone star is a blank line, and so is `* * *`. Other stars stay, even a margin's if it touches the last word, and **Revise the text** shows them all.
- **A speaker's name** is a line in capitals with another right below it. It has no small letters outside its brackets, and doesn't end in a period, a comma, ! or ?, so `McCOY` and `BEN JR.` are missed. A bracket that isn't closed runs to the end of its line, so an entrance that wraps inside its bracket is still taken for a name. Action right below a speech, with no blank line, is set as more speech, though its items are still found.
- **Names above a speech with &, / or AND between them** are offered separately, each unless all of it is highlighted already. So `MARA'S MOTHER` is offered beside Mara, and so is `MARA'S VOICE`, whose item you can join with hers. A comma doesn't part them, and nor does anything in brackets. `BAR AND GRILL OWNER` is offered as two people.
- **A line that begins with INSERT, CLOSE ON, ANGLE ON or BACK TO,** in capitals, is action. So is a shouted `BACK TO WORK!`, and the rest of that speech. Other shots, such as `WIDE ON`, may be taken for a speaker.

## What a new draft does

The page works out which old scene each new one comes from, and carries your work over. Then it names what's been lost, by the old draft's scene numbers, and what you should check, by the new draft's. Its files are in site/src/rules/new_draft.

Two sentences **read the same** if they have the same words, whatever their case or punctuation. A sentence ends with its paragraph, or at a period, ! or ?, but not at the period of Mr., Mrs., Ms. or Dr.

A long warning runs off the window, and can't be scrolled. At 1366 by 768, about 35 lost marks fit, or fewer below other warnings. Undo brings them all back, so take such a draft in parts.

### Which scene is which

Each step pairs only the scenes that those before it have left over.

1. **Scenes are the same if half of their words are in both,** counting the heading's. The most alike are paired first, starting with those that keep their heading and words, or have only been split or joined. The same heading counts for as much as half of the words. Two short scenes that swap headings can swap their ticks and places, even if they're numbered.
2. **Scenes are the same if they have the same heading.** So if you cut a scene and add another with its heading, the new one is taken for the old.
3. **Scenes that lost out to a heading in step 1** are paired by their words after all.
4. **Scenes are the same if the screenplay gives them the same number.** A number that the page made up doesn't count, and nor does the second use of one.
5. **A new scene is a rewritten half** of the scene right before or after it, if it has a whole sentence of action or speech that the other has lost.

Scenes that read the same, and all those in step 2, are told apart by where they stand among the others, and then by the screenplay's own numbers.

A scene that's left over in the new draft is **new**, so it has no ticks and isn't crossed off. One that's left over in the old draft is **cut**. Its marks are reported lost, but its ticks and its Filmed box go without being named.

### Split scenes and joined scenes

- **Putting a heading into a scene splits it,** and loses no mark or tick if the halves stay side by side. Both halves come from that scene, and the second directly follows the first in both orders. Several headings can go in at once.
- **A split with a new scene between its halves,** such as a cutaway, isn't seen as one. One half is taken for a new scene, and its marks are reported lost. Put the heading in first, and add the cutaway in the next draft.
- **Taking a heading out joins its scene to the one above,** if no other word of the two changes. The same goes for three or more. The joined scene comes from all of them, has their marks, and takes the first one's place in both orders. What the lost heading alone named leaves the sheet, and a mark on that heading is reported lost. Taking out a heading that has nothing below it counts as cutting that scene, unless it's in the middle of those that are joined.
- **Rewriting in the same draft can hide a split or a join of scenes.** A half with every sentence changed counts as new, and so do both if steps 1 to 4 pair neither with the old scene. A half that takes the heading of a scene that's been cut or rewritten may be paired with that scene instead. Joined scenes that are also rewritten, or have a heading put in, are taken for just one of them or for a new scene, and the others count as cut. To be sure, change the headings first, and rewrite in the next draft.

### Marks

- **A mark stays** if all its words are still in its scene, in order and in one paragraph. New words may come between them. Where splitting or joining scenes puts its words in two paragraphs, it keeps those in the first. Otherwise it's taken off and named. *Proved in revision and marks: each mark is reported lost, or keeps its kind and permanence on words that read the same, or on the first of them in a split or joined scene. None is made up. The words are checked on every call, and a mark that fails is reported. That they're the right occurrence, in the right scene and in order, and that no mark is lost needlessly, are only tested.*
- **It moves with its sentence inside the scene,** and doesn't stray from or to a sentence that reads as it did. But it can be taken off if one draft both rewords that sentence and changes its place among the others, and it is if the sentence goes to another scene.
- **A mark that stays in a sentence that has changed is named.** For example, a tear that's marked on "coat" outlasts a change from "rips the coat" to "folds the coat".

### Ticks and unticks

- **A scene has the ticks and unticks of those that it comes from,** apart from the unticks that are lifted. *Proved in ticks, for one item. That the draft saves those is only tested.*
- **An untick is lifted, and named,** if its scene now names the item in a sentence that it didn't have. In a scene that's only been split, that's just in a half whose new heading names it. If the untick only took back a tick and the item has no stretch, the new sentence brings the item with no warning.
- **A name above a speech** counts as a new sentence, unless that name already stood above a speech in the scene. What's in its brackets makes no difference, except that it's new if it had only been V.O., O.S., O.C. or OFF, and now isn't.
- **In joined scenes,** one part's untick is lifted if another part needed that item.

### Stretch ends

- **A stretch's ends follow their scenes.** It keeps its person, covers both halves of an end that's split, and ends in the joined scene if an end is joined to another. An end that's cut moves inward, to the nearest surviving scene that the stretch covered, and if none survives, the stretch goes. The page names each that goes or has an end cut. *Proved in revision and stretch_ends. Where a cut end moves to, and that the draft saves the stretches, are only tested.*

### Filmed boxes

- **A scene is crossed off** just if all those that it comes from were, however it's been rewritten. If only some of a joined scene was, the page names it. *Proved in revision and boxes. That no other scene is named for that is only tested.*
- **A scene that stays crossed off is named if its words have changed.** A reworded heading or a moved sentence counts as a change, and so does one in the other half of a split scene. Case, punctuation, a new number and a heading that's put in or taken out don't. So a new scene that's mistaken for a filmed one is crossed off, and is named unless it reads the same. *Proved in revision and boxes: however scenes are paired, it's named unless each word of its action and speech was in a scene that you had crossed off. That it's named for any change, and for nothing else, is only tested.*

### The two orders

- **Each order has every scene once.** *Proved in orders. Where each scene goes is only tested.*
- **The filming order** stays, with new scenes at the end. Until you've changed it, it follows the script.
- **The story order** follows the new draft, except for the scenes that you've placed. Each of those stays after the scene that it followed, or stays first.
- **The placed scenes** are taken to be the flashbacks that are out of order, however many stand together, and then the fewest others that explain the old story. Scenes that were moved back along with a flashback count as part of it. If they outnumber those that it passed, and don't say FLASHBACK themselves, they follow the draft's order inside it.
- **A new scene happens between those that it's written between,** or if the story parts those, in the present.

The page can misjudge which scenes you placed, and warns of none of these:

- Unless a heading says FLASHBACK, two scenes moved back past one count as that one moved forward. Check the order if you add a scene just there.
- A flash forward that's been moved past a single scene counts as that scene moved back, so a new scene next to it happens too late.
- A new last scene happens after a flash forward that ends the story.
- If a flash forward is written right before a flashback, the scenes after the two count as part of that flashback. Say that scenes 1 to 6 have the story 1, 3, 4, 5, 6, 2, with 2 the flash forward and 3 the flashback. A draft that puts 5 first gives 1, 3, 5, 4, 6, 2.

## Saved work

The browser and a saved copy both keep all your work. The sample and a new screenplay start with nothing crossed off. Work from before there were stretches or Filmed boxes opens with none. A page from before them opens newer work too, but drops them, so reload any tab that still has it.

Four things are **checked on every change,** and when saved work is opened. Each order has every scene exactly once, and each mark is in a scene. Only scenes of the screenplay are crossed off. Each stretch is on a costume or a prop, and has its scenes and one of the cast.

A breakdown that was saved in version 1 or 2 opens with its orders and ticks, and with each mark on its words. Its text is read again by today's rules. *Proved in version_1 and version_2: the upgrade never panics, and leaves every scene in each order once. That it's accepted, and what it keeps, are only tested.*

- **A heading that had been missed,** such as a flashback or `SCENE 2 - EXT. RIVER`, becomes a scene. In both orders it follows the scene that it was part of, and it's ticked as that was. One that was above the first heading goes first.
- **A mark** whose words are now in two paragraphs keeps those in the first. One that was on a scene's number moves to a word of its heading.
- **"Dry and clean" on "dries" doesn't become "dried off".** To keep the blood, unmark it and mark it again.
- **Items aren't read again,** so delete a "NADIA & WILL" yourself, and the two will be offered.
- **A name that version 1 highlighted across a star** is also found without it.
- **A line such as `EXT *`,** which only its star made a heading in version 1, gains a period so that it stays one.

## Working on the code

    stet test       # runs the tests, which need Chromium
    stet prove      # proves the claims
    stet release    # writes the site to site/dist

The rules are in site/src/rules, which has no state or views. For a new draft, start at `revise` in its new_draft/revision.stet. The page's tests of new drafts are in site/src/new_draft, and steps.tests has what all the page's tests share.

A saved mark counts scenes, paragraphs and words. So changing how those are found takes a new version of `Breakdown`, with an upgrade like that in version_2.stet. breakdown.tests and version_1.tests pin how the saved versions count.

These tests of the rules do the most:

- plain_sheets.tests works out generated breakdowns as a crew would by hand. Both the sheets and the page have to match it, line for line.
- mentions.tests compares the names that are found with a plain search.
- joined_items.tests joins items that have stretches and unticks.
- marks.tests follows each mark through the rewrites that generated_drafts.tests makes.
- split_scenes.tests and joined_scenes.tests put headings in and take them out anywhere, and follow each mark, tick, order and Filmed box.
- pairing.tests cuts, adds and rewrites scenes that share a heading, and follows each one's Filmed box.
- stretch_ends.tests cuts, splits, adds and moves scenes under a stretch.

Of Stet's parts, the page uses the look, data_table, sortable, undo, uploads, icons, dialog, toasts, tabs, menus, tooltips, shortcuts, floating and combobox. It leaves out these:

- **code_view** marks whole lines of code, and the screenplay needs words that can be picked.
- **panes** would have nothing to resize, since a screenplay has a set width and scrolls with the page.
- **diff_view** would have nothing to show, since a new draft replaces the old, and the page names the marks that were lost.
