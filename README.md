# Screenplay Breakdown Marker

Highlight the cast, props, costumes and effects in a short screenplay, and get scene sheets that follow each item's condition through the story. If you'll film the coat torn before you film it whole, the page tells you to order a spare.

It runs in the browser with no server, and keeps your work there. It's written in Stet, whose pages are experimental, and it has been tried only in Chromium.

    stet run --watch    # serves it at http://127.0.0.1:8080
    stet test           # runs the tests, which need Node 22.15 and Chromium
    stet prove          # proves the claims
    stet release        # writes the site to site/dist

## Using it

The page opens on a marked-up sample. Choose **Paste your screenplay** to start your own.

1. **Script.** Click a word, or drag across several, and highlight it as an item or as another name for one. The same box marks the moment when something is torn, soaked, destroyed or dried off. Click an item in the list to rename it, join it with another, or choose its scenes.
2. **Continuity** charts each item's condition in each scene. **Place flashbacks** moves a scene to when it happens.
3. **Filming.** Drag the strips into filming order, and see which spares that takes, and why.
4. **Sheets** prints a page for each scene, and one for the spares.

Ctrl+Z or ⌘Z undoes a change. The **Screenplay** menu carries your marks over to a new draft, and saves or opens a copy.

## Where the brief left a choice

- **Filming the aftermath counts as filming the change.** If you film the broken lantern before the scene where it breaks, that scene gets a spare. Retakes aren't counted.
- **Story order** is the script's order, until you move a flashback.
- **You say whether a change is permanent,** except that destruction always is. A change that isn't permanent lasts until you mark the item dry and clean, and never calls for a spare.
- **Any mention puts an item on the sheet,** even in dialogue, until you untick that scene. It's safer to bring too much. An item that's needed after it's destroyed is listed as destroyed, with a note.
- **Names match whole words,** so a plural is another name. A name inside a longer one doesn't count. Case doesn't matter, except that a character called Will or Rose needs a capital.

## How a screenplay is read

These are simple rules, and won't guess every screenplay right. Where one is wrong, use **Revise the text**.

- **A heading** starts with INT., EXT. or the like, and may have a scene number. A period in front makes a heading of any other line, as in `.A DREAM`.
- **FLASHBACK, FLASH FORWARD, DREAM or DREAM SEQUENCE,** and then a dash or a colon, may come before a heading. It keeps those words, and takes its location and strip color from the rest. Other wordings, such as `FLASHBACK TO:`, `FLASH-FORWARD` or `MONTAGE`, start no scene. Only flashbacks are pointed out as scenes to place.
- **A star that ends a line,** after a space or a tab or on its own, is a margin mark, and never changes a sheet. The line is read as if it weren't there, so a lone star is a blank line, and so is `* * *`. Other stars stay, even a margin's if it touches the last word, and **Revise the text** shows them all.
- **A scene keeps the number that the screenplay gives it.** If a number is given twice, the later scene counts as unnumbered. An unnumbered scene takes the digits of the last numbered scene before it, and the first letter that makes a number no other scene has: 2A, or else 2B, with 2AA after 2Z. Before the first numbered scene, the letter goes in front: A1, B1. A screenplay with no numbers counts 1, 2, 3. The letters are worked out again for each draft, so to keep one, write it into the heading.
- **A speaker's name** is a line in capitals with another right below it. It has no small letters outside its brackets, and doesn't end in a period, a comma, ! or ?, so `McCOY` and `BEN JR.` are missed. A bracket that isn't closed runs to the end of its line, so an entrance that wraps inside its bracket is still taken for a name. Action right below a speech, with no blank line, is set as more speech, though its items are still found.
- **Names above a speech that are joined by &, / or AND** are offered separately, each unless its first word is highlighted already. A comma doesn't part them, and nor does anything in brackets. `BAR AND GRILL OWNER` is offered as two people.
- **A line that begins with INSERT, CLOSE ON, ANGLE ON or BACK TO,** in capitals, is action. So is a shouted `BACK TO WORK!`, and the rest of that speech. Other shots, such as `WIDE ON`, may be taken for a speaker.

## Breakdowns saved in version 1

One still opens, from the browser or a file, with its orders and with each marked change on its words. Its text is read again by the rules above.

- **A flashback or dream that had been missed** becomes a scene. In both orders it follows the scene that it was part of, and it's ticked as that was. One that was above the first heading goes first.
- **A mark** whose words are now in two paragraphs keeps those in the first. One that was on a scene's number moves to a word of its heading.
- **Items stay,** so delete a "NADIA & WILL" yourself, and the two will be offered. A name that was highlighted across a star is also found without it.
- **A line such as `EXT *`,** which only its star made a heading, gains a period so that it stays one.

A saved mark counts scenes, paragraphs and words. So changing how those are found takes a new version of `Breakdown`, with an upgrade like that in version_1.stet.

## The rules that it keeps

The rules are in site/src/rules, which has no state or views. These are **proved**, for every call that returns:

| Rule | File |
|-|-|
| An item's condition in a scene depends on its changes and the story order, and never on the filming order. | continuity |
| Damage never shows before it happens. Permanent damage never goes away, and other damage stays until a cleaning. | condition |
| A spare is called for exactly when a scene needs a state earlier than a permanent change that's already been filmed. | continuity, spares |
| No scene is handed a copy that's already been ruined for it, and no other way of sharing out the copies takes fewer. | continuity, spares |
| However often a scene names an item, it's on that scene's list once. It's there if it's named and not left out, or changes there, and is never there without a reason. | items |
| Two joined items keep all their names, and are needed in just the scenes that needed either. | items |
| Splitting loses, repeats and moves no line, and starts a scene at every heading and nowhere else. | script |
| No two scenes share a number, and the first scene to be given a number keeps it. | scenes |
| Upgrading a breakdown from version 1 never panics, and leaves every scene in each order once. | version_1 |

That each order has every scene exactly once is **checked on every change,** and when a saved breakdown is opened.

The rest is **only tested**: telling which lines are headings and reading their numbers, choosing an unnumbered scene's letter, leaving out margin stars, telling action from speech, offering the speaking parts, finding names in the text, the order of changes within a scene, putting a condition into words, keeping both items' changes in a join, carrying marks to a new draft, and that a breakdown from version 1 is accepted, and keeps its orders and its marks' words. So is report.stet, which feeds the proved rules and gathers their answers into sheets, and so is all that the page draws, prints and saves.

## Stet's parts

The page uses the look, data_table, sortable, undo, uploads, icons, dialog, toasts, tabs, menus, tooltips, shortcuts, floating and combobox. It leaves out these:

- **code_view** marks whole lines of code, and the screenplay needs words that can be picked.
- **panes:** a screenplay has a set width and scrolls with the page, so there's nothing to resize.
- **diff_view:** a new draft replaces the old, and the page names the marks that were lost.
