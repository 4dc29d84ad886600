# Opening With One Pull

A workshop for pop-up cards. Glue box pleats and V-folds across a card's spine, and across the creases that they make in turn. Then pull it open, and see whether a castle rises or the paper jams. A design that works gives a pattern to print, cut out and glue.

It's a web page of HTML and SVG, written in Stet. Stet's pages are experimental, and this one has been tried only in Chromium.

    stet run --watch    # serves it at http://127.0.0.1:8080, and needs Node 22.15 or later

## Using it

- Pick a card along the top: a finished castle, six challenges or two blank cards. Or open one from **My cards**.
- Add a **box pleat** or a **V-fold**, and choose its crease. Size it by its handles or its sliders. Drag the table to look around, and scroll or pinch to zoom.
- **Mirror** adds a twin of a piece on the other foot of the piece that it stands on, along with twins of all that stands on it.
- Press **Pull**, or drag the cover by its gold grip. A collision freezes the card and turns the panels that met red. Panels that stick out of the closed card are orange.
- The checks say how far pieces stick out, which is the farthest past any one edge, rounded up to whole mm. They also say whether anything stands up. Neither needs a pull.
- When a pull succeeds, open the **pattern**. It carries the card's name and size, and prints at full size on A4 or Letter. A card up to 116 mm wide and 190 long prints in one piece. A larger one has a sheet for each page, and those are glued inside a folded blank.
- **Show me** and **Start over** ask before they replace your own design, which is one that has a piece and is neither the card's first design nor its answer. If another tab changes that card meanwhile, the question goes and nothing is replaced.

Designs are saved in the browser. Each card keeps its undo history until the page is reloaded, or another tab changes that card. Press `?` for the guide and the keys.

If a card's saved design can't be read or glued, that card alone starts over, and says so until you change it. Until then the damaged design stays stored. If the saved text is broken as a whole, each design that's still intact after its card's name is kept, and every other card says that it has started over, since any of them may have had one. The broken text is then kept in the field `wreck` of what's saved. A design under a name that no card has is kept, and never shown.

### Mirror

- Mirror is disabled for a piece on the spine or on an inside fold.
- A twin has its original's cut, paper and settings, but Base side and Cover side change places. A box pleat's twin is also flipped, and a V-fold's points the same way as its original.
- What stands on the piece, at any depth, gets a twin on the twin of what it stands on. The two feet change places, and an inside fold stays an inside fold.
- The twins are glued last, in their originals' order, and take the first free letters. The first is then selected. They're ordinary pieces, with no link to their originals.
- Mirror adds all of the twins or none, and never changes a piece that's already there. It's one step to undo, is saved at once, and needs a new pull.
- If the twins would make more than 16 pieces, none is added, and the page says so.

### My cards

- **My cards** lists them, oldest first. **New card** adds an empty one, and **Copy to my cards** adds one that's like the open card, without its rings. The page then says briefly that you're working on a copy.
- A name is trimmed, and then has 1 to 40 characters. Two cards may share one.
- A card opens to 90° or 180°. It's 60 to 150 whole mm wide, from spine to edge, and 80 to 210 long. A size that's out of range, or would leave a piece unglued, is refused whole. A change of size or opening leaves the pieces as they are, is one step to undo, and needs a new pull.
- **Start over** removes only the pieces. **Delete** always asks, and can't be undone. Any tab that shows a deleted card goes to Castle.
- **Save as file** downloads any card, and **Open a file** adds that as a new card of yours. A file that can't be read, breaks a limit or can't be glued adds nothing.
- A saved card that can't be read or glued is listed as "Unreadable card", and stays stored until you delete it.
- Adding, changing, deleting or damaging one card never changes another, whichever tab does it.

## The rules, and how far they're checked

The proofs cover every size of card that's allowed. They share these gaps:

- They're about what's worked out, and not what's shown. That the page passes in the card and the numbers that you see, and draws and words the answers rightly, is only tested.
- They take the shapes as given. Each piece's outline, where its tabs and tip are, and whether one shape covers or overlaps another are only tested.
- They don't rule out the page stopping with an error in place of an answer.

| Rule | Proved | Only tested |
|-|-|-|
| Panels stay rigid. | It's checked on every call that no panel is stretched or skewed. It's proved that a panel that passes keeps all its distances to 0.04 mm, within 500 mm of the card's corner. | That no design fails the check. |
| Glued edges stay joined at every angle shown. | It's checked on every call that both ends of every glue line and ridge meet within 0.001 mm. It's proved that a piece passes at any angle if it's cut accurately and lies within 500 mm of the card's corner, apart from the ridge of a piece on an inside fold. A pleat is proved to be cut accurately, if its crease is laid out accurately. | That V-folds and creases are accurate, and that the ridge of a piece on an inside fold passes. That an outline's corners are on its glue line and ridge. These are tried on random designs, and V-folds at every combination of their angles on the spine. |
| Every piece holds on to something. | A piece's crease was there before it. It's glued exactly when it straddles that crease, and both tabs are found to lie wholly on earlier paper, clear of the other tabs on that face. Nothing is glued to the outside of the card. | What counts as straddling. |
| "There's no room" is said only when no piece of that kind can be glued on that crease. | A tab is found to have room by the very rule that gluing uses. Adding a piece puts it last and changes no other. | That no room is overlooked. Every position, side and direction is tried, but only at the least width, whose tabs lie within any wider piece's. That a refusal changes nothing. |
| What's judged is what was designed. | The card that's pulled has the design's pieces and no others, in their order and each on its own crease. It has the size, opening and rings that were given. | Just the gaps above. |
| A collision freezes the motion. | A pull looks for a collision at every quarter of a degree, and on the way to each. It freezes in the first quarter where it finds one, at an angle where it found one, and stops early for nothing else. | That collisions are found at all, and that those found are real. Dots on the paper are followed through random pulls, to see that none gets through a panel. The proofs would still hold if none were ever found. |
| A design fails if anything sticks out of the closed card, or nothing stands up in the open one. | A design succeeds exactly when no collision is found, every corner is inside the closed card, some corner of a piece stands more than 1 mm off the planes of both open pages, and each ring has a tip within 5 mm. Each limit allows a millionth of a millimeter for rounding. How far pieces stick out is rounded up to whole mm, and is 0 just when nothing does. | Measuring how far a corner sticks out. Which reason the banner gives, and that the checks are all green only for a success. |
| Every numbered tab has exactly one matching place. | Only a success has a pattern. Each piece has two tabs, numbered from 1, and each number is on exactly one place. That place is on the earlier part that the tab is glued to, just where the tab lies in the closed card. It's marked as on the back exactly when it's inside a piece. The count of sheets leaves no part out, and the two pages share a sheet exactly when the card is at most 116 by 190 mm. | That parts are at full size and the right way up, so that a place faces its tab. That they fit their sheets without overlapping. Which lines are cuts and which are folds, and that every number can be read. Nothing tests the page breaks between sheets. |
| Show me and Start over never replace your own design unless you agree. | A whole design is replaced only after a design was found not to be your own, or a question was answered yes. Otherwise a card is saved only when it's added or renamed, or by the tools for one piece, Mirror, Undo, Redo, or a change of size or opening. | Which designs are your own, and that the question is about the one on the card. That a yes does replace it, and what other tabs do meanwhile. |
| Damage to one card's saved design never costs another's. | On the nine cards that come with the page, a card gets its design exactly when that was read and can be glued. Putting a design on one card changes nothing that's held for another, readable or not. | Reading the designs out of damaged text, and writing them back. That's tried with a slip at every byte of a design, and with the text cut short at every byte. |
| Mirror adds all of the twins or none, and never changes a piece that's already there. | Mirror keeps the old pieces as they were. It adds one twin for the piece and one for each that stands on it at any depth, in order, and no others. Each has exactly the settings, crease and letter given above, and the whole design is found to glue. It's refused only off a foot, past 16 pieces, or when the twins are found not to glue. | That it's saved as one step to undo, selects the first twin and needs a new pull. Which twin a refusal names. That twins' tips are mirror images of their originals', on a symmetrical piece across the spine. |
| A size is taken or refused whole. | A size is taken exactly when it's in range and the design is found to glue at it. The pieces and the opening are then unchanged. The nine cards that come with the page are 110 by 160 mm. | That it's one step to undo, and needs a new pull. Which piece a refusal names. |
| One of my cards never changes another. | Each card is stored apart from every other, and from the nine cards' designs. Saving or deleting one writes to no other. A card is deleted only after a question was answered yes. | That a new card never takes an old one's place, and that the question was about the card that's deleted. What two tabs see, and that an unreadable card stays stored. |
| A card that's saved as a file opens as exactly that card. | The text that's written for any card that can be glued reads back as that card. A text is opened only if it describes a card that's within every limit and is found to glue. | Downloading, choosing and reading the file, and adding its card to the list. |

## What I decided

- The nine cards that come with the page are 110 by 160 mm. Any card holds up to 16 pieces, and opens to either 90° or 180°.
- A pull that fails gives the first reason that applies: a jam, an empty card, sticking out, nothing standing up, or a missed ring.
- Every piece has one marked tip, and any tip may take any ring.
- Paper has no thickness, so panels may touch or lie flat on each other. But a panel has to stay on one side of what it lies on, and paper can't get through it at a crease. That's worked out for two panels at a time, so a stack of three that has no possible order could pass. No pattern has been tried in real paper.
- Between two steps, a pull looks closer wherever two panels seem to have changed places, down to a thousandth of a degree. It would miss a corner that clips an edge for less than that, or a graze that turns back within the step and leaves the panels as they stood. On 180,000 random designs of two to four pieces, it missed none that steps of a hundredth of a degree found.
- Panels that meet face to face jam the card as soon as they'd change sides. They don't if they come level side by side, or if the card is fully open just as they touch.
- While you work, the card is laid fully open, even if it couldn't get there. A jam on the way shows only when you pull.
- A new piece is the largest of a few usual sizes that hides and seems to hit nothing, or else the largest of them that can be glued, even if that jams. If none of them can be glued, or the one that's picked would meet a panel face to face, pieces of the least width and height are tried wherever they fit. One that hides and hits nothing is preferred, but only 200 are tried, so a rare one can be missed.
- A change that would take a tab off its paper, or onto another tab, stops short and says why.
- When a change to a piece is refused or stops short, the page scrolls to the reason if that's out of sight. While a slider or a handle is held, it waits until that's let go.
- If any twin can't be glued with exactly its settings, Mirror adds none, and says whose twin it was and why. Too many pieces is said first. Twins that can be glued are added even if they jam or stick out, as any piece is.
- Brief notices appear in the top left corner of the stage, where they cover no button, slider, field, angle or reason. If the stage has been scrolled away, it's brought back for one. A small stage shows only the newest, and none shows over the guide or My cards. A browser without CSS anchor positioning shows them in the window's bottom right corner.
- A name's characters are counted as a reader would, so a flag or a letter with its accents is one. Renaming isn't a step to undo, and needs no new pull. A file whose name field isn't trimmed is refused.
- An empty card fails "Stands up".
- Each of my cards has its own key in the browser's storage, which holds some 1,500 full cards. If that's full, work goes on, and the card says that it isn't saved.
- The question before Delete goes if another tab changes that card. If a tab finds, as it saves, that another has changed or deleted the card unheard, it drops its own change and shows the other's. A tab whose card becomes unreadable goes to Castle.
- After a reload, a tab that showed one of my cards shows it again. Any other tab shows the card that was opened last.
- The table zooms out for a large card, and doesn't zoom in for a small one.
- A card that's shut or flat is drawn 0.05° from that, so that its layers have an order.

## Limits

- The table is no obstacle. A piece can hang below it, past the card's end, and the card still rises.
- Trim can read more than is cut, since it always leaves 4 mm of the half that it's cut from.
- A name can be invisible, such as a zero-width space alone.
- Another tab's work on any of the nine cards can close the pattern of one of them, which then needs a new pull.
- A slider's drag can take two Undos.
- On a phone, a notice can lie over a handle or the grip until it goes or is dismissed.

## The code

It's in site/src.

- **paper/** has the rules and their claims, with no page in them. Start at piece.stet and linkage.stet. Every point is kept where it lies in the closed card, so that opening it only ever turns a panel about its glue line.
- **paper/collision.stet** finds the panels that cut each other, and seam.stet and tangle.stet find those that cross at a crease. press.stet finds those that go through each other face to face.
- **paper/joints/** has only the proof that edges stay joined, and none of it runs on the page. It goes from the formula (linkage), through one hinge and one ridge (hinge, joint), to how a piece is cut (piece) and a whole pose (pose).
- **paper/fitting.stet** picks a new piece's settings, from the room that room.stet finds and what forecast.stet expects of each.
- **paper/mirror.stet** works out a piece's twins.
- **portfolio.stet** reads and writes the nine cards' saved designs.
- **named_card.stet** is one of my cards, as it's stored or in a file, and state/card_store.stet stores them.
- **drawing/** turns a pose into SVG paths, from back to front.
- **state/** has the vars, and **views/** has the markup.

Of Stet's own parts, it uses the look, icons, tabs, dialog, toasts, shortcuts, tree_view, gestures, undo and uploads' file button. It leaves extra/zoomable, since the stage orbits a camera and doesn't pan a picture, and the pattern's sheets have to print at an exact size. It leaves extra/data_table, since the checks and the gluing steps are short lists in a fixed order, and My cards is a list of buttons, always oldest first, in which an unreadable card has no columns. It leaves storage.records, where the later of two saves wins, since a tab that hadn't heard of a deletion could then bring a card back.

    stet prove --thorough
    stet test --thorough --scripts    # the page tests need Chromium
