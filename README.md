# Opening With One Pull

A workshop for pop-up cards. Glue box pleats and V-folds across a card's spine, and across the creases that they make in turn. Then pull it open, and see whether a castle rises or the paper jams. A design that works gives a pattern to print, cut out and glue.

It's a web page of HTML and SVG, written in Stet. Stet's pages are experimental, and this one has been tried only in Chromium.

    stet run --watch    # serves it at http://127.0.0.1:8080, and needs Node 22.15 or later

## Using it

- Pick a card along the top: a finished castle, six challenges or two blank cards. Or open one from **My cards**.
- Add a **box pleat** or a **V-fold**, and choose its crease. Size it by its handles or its sliders. Drag the table to look around, and scroll or pinch to zoom.
- **Mirror** adds a twin of a piece on the other foot of the piece that it stands on, along with twins of all that stands on it.
- Press **Pull**, or drag the cover by its gold grip. A collision freezes the card and turns the panels that met red. Panels that stick out of the closed card are orange.
- The checks say how far pieces stick out, which is the farthest past any one edge, rounded up to whole mm. They also say whether anything stands up. Neither needs a pull.
- When a pull succeeds, open the **pattern**. It carries the card's name and size, and prints at full size on A4 or Letter. A card up to 116 mm wide and 190 long prints in one piece. A larger one has a sheet for each page, and those are glued inside a folded blank.
- **Show me** and **Start over** ask before they replace your own design, which is one that has a piece and is neither the card's first design nor its answer. If another tab changes that card meanwhile, the question goes and nothing is replaced.

Designs are saved in the browser. Each card keeps its undo history until the page is reloaded, or another tab changes that card. Press `?` for the guide and the keys.

If a card's saved design can't be read or glued, that card alone starts over, and says so until you change it. Until then the damaged design stays stored. If the saved text is broken as a whole, each design that's still intact after its card's name is kept, and every other card says that it has started over, since any of them may have had one. The broken text is then kept in the field `wreck` of what's saved. A design under a name that no card has is kept, and never shown.

### Mirror

- Mirror is disabled for a piece on the spine or on an inside fold.
- A twin has its original's cut, paper and settings, but Base side and Cover side change places. A box pleat's twin is also flipped, and a V-fold's points the same way as its original.
- What stands on the piece, at any depth, gets a twin on the twin of what it stands on. The two feet change places, and an inside fold stays an inside fold.
- The twins are glued last, in their originals' order, and take the first free letters. The first is then selected. They're ordinary pieces, with no link to their originals.
- Mirror adds all of the twins or none, and never changes a piece that's already there. It's one step to undo, is saved at once, and needs a new pull.
- If the twins would make more than 16 pieces, none is added, and the page says so.

### My cards

- **My cards** lists them, oldest first. **New card** adds an empty one, and **Copy to my cards** adds one that's like the open card, without its rings. The page then says briefly that you're working on a copy.
- A name is trimmed, and then has 1 to 40 characters. Two cards may share one.
- A card opens to 90° or 180°. It's 60 to 150 whole mm wide, from spine to edge, and 80 to 210 long. A size that's out of range, or would leave a piece unglued, is refused whole. A change of size or opening leaves the pieces as they are, is one step to undo, and needs a new pull.
- **Start over** removes only the pieces. **Delete** always asks, and can't be undone. Any tab that shows a deleted card goes to Castle.
- **Save as file** downloads any card, and **Open a file** adds that as a new card of yours. A file that can't be read, breaks a limit or can't be glued adds nothing.
- A saved card that can't be read or glued is listed as "Unreadable card", and stays stored until you delete it.
- Adding, changing, deleting or damaging one card never changes another, whichever tab does it.

## The rules, and how far they're checked

The rules about paper are proved for a card of any size.

| Rule | Proved | Only tested |
|-|-|-|
| Panels stay rigid. | A panel is one flat outline, placed by axes that are checked on every call to be square and of unit length. For any two points within 500 mm of the closed card's corner, such axes keep the square of their distance to 0.001 mm², and so the distance to 0.04 mm. | That the page draws each panel by its axes. |
| Glued edges stay joined at every angle shown. | Checked on every call: no pose is returned unless the ends of every glue line and ridge meet within 0.001 mm. It's also proved without that check, at any angle and for both kinds of support, that a *well cut* piece's frames keep its glue lines that close, and its ridge too unless it's on an inside fold. Well cut means that it's within 500 mm of the card's corner, and its glue lines and ridge lie at the angles and distances that its linkage supposes. A pleat within that distance is proved well cut, if its crease's axes are square. | That V-folds are well cut, which is tried for every combination of their three angles on the spine, and on random designs of up to 16 pieces. Those designs are also all that shows that creases' axes are square, that a ridge on an inside fold passes the check, that an outline's corners are on its glue line and ridge, and that no other check on a pose ever fails. |
| Every piece holds on to something. | A piece's crease was there before it. A support is glued exactly when it straddles its crease, and both tabs are found to lie wholly on earlier paper and clear of the other tabs on that face. Nothing is glued to the outside of the card. | The polygon clipping that finds this, what counts as straddling, and that a tab is where its glue line is. |
| What's judged is what was designed. | A model has its design's pieces, in their order, and no others, on pages of the size that it was given. Each is cut from its support for the crease that it names. A trial judges the model and the goal that it was given. | The shape that's cut, and that the page passes the design and the card that it shows. |
| A collision freezes the motion. | The card is tried at every quarter of a degree, and the way to each step is searched. A pull stops at the first step where either finds a collision, never passes one, and stops for nothing else. It freezes at an angle where a collision is found, and none is found at any step before that. | Finding the collisions at one angle, so the proofs would still hold if none were ever found. Panels that cut each other are compared with a plainer method, and pleats that only touch with the same pleats eased apart. That the search between two steps misses none, which is compared with finer steps. Coloring the panels. |
| A design fails if anything sticks out of the closed card, or nothing stands up in the open one. | A design succeeds exactly when it has a piece, no collision is found at any step or on the way to one, every corner of every panel is inside all four edges of the card, some corner of a piece is more than 1 mm from the plane of each page when the card is fully open, and each ring has a tip within 5 mm. The last three allow a millionth of a millimeter for rounding. The distance that the check gives is the first whole number of millimeters that takes in every corner, and is 0 just when nothing sticks out. | Where the corners, the tips and the pages' planes are. Which reason the banner gives. Whether a distance takes in a corner, which is compared with a plainer method. That the checks are all green only for a success, and that the picture shows every piece. |
| Every numbered tab has exactly one matching place. | Only a success has a pattern. It has two tabs for each piece, numbered from 1, and each number is on exactly one place. That place is on the part that the tab is glued to, which is an earlier one. Its outline is the tab's own in the closed card, laid out as that part is, and it's marked as on the back exactly when it's inside a piece. The count of sheets leaves no part off the end. The two pages are laid out on one sheet exactly when the card is at most 116 by 190 mm. | That parts are laid out at full size and the right way up, so that a place faces its tab. That they fit their sheets without overlapping, which lines are cuts and which folds, that every fold is long enough to show as dashed, that no number covers another, and that the sheets show them all. |
| Show me and Start over never replace your own design unless you agree. | The function that replaces a whole design is only called after a design was found not to be your own, or a question was answered yes. The function that saves a design is reached only through that one, Undo, Redo, Mirror, the four tools that change one piece, and the two that change the size and the opening. | Which designs are your own, that the one that's looked at is the one on the card, that a yes does replace it, what the dialog says, and what its keys and other tabs do. |
| Damage to one card's saved design never costs another's. | Once the saved text has been read, a card gets its design exactly when that was readable and can be glued. Putting a design on one card changes nothing that's held for another, readable or not. | Reading and writing the text, which is tried with a slip at every byte of a design, and cut short at every byte. That the card shows its notice. |
| Mirror adds all of the twins or none, and never changes a piece that's already there. | The design that Mirror gives has the old pieces as they were, and then one twin for the piece and for each that stands on it at any depth, in their order, and no others. Each twin has exactly the settings, crease and letter given above, and the whole design is found to glue. It's refused only if the piece isn't on a foot, the twins would make more than 16 pieces, or the design with them is found not to glue. | That the page saves that design, as one step to undo, selects the first twin and needs a new pull. Which twin a refusal names. That the free letters never run out below 16 pieces. That twins on an even piece across the spine open as mirror images of their originals, which is tried for their tips on random designs. |
| A size is taken or refused whole. | A size is taken exactly when it's in range and the design is found to glue at it. The pieces and the opening are then unchanged. The nine cards that come with the page are 110 by 160 mm. | That the page passes what was typed, and which piece a refusal names. That it's one step to undo, and needs a new pull. That the whole card is in view, which is tried at every size. |
| One of my cards never changes another. | Saving or deleting a card writes only to that card's key. No two ids have the same key, and none has that of the nine cards' designs. A card is deleted only after a question was answered yes. | That the page passes the right id, and that a new id is free. What two tabs see, which is compared with a plain list. That the question was about that card, and that an unreadable card stays stored. |
| A card that's saved as a file opens as exactly that card. | The text that's written for any card that can be glued reads back as that card. A text gives a card only if it spells that card, within every limit, and the card is found to glue. | Downloading, choosing and reading the file, and adding its card to the list. |

The proofs are about calls that return, and none says what a view draws. Page tests cover the controls, saving, undo and printing. They read back the figures and drawings, including half-open cards, the crease that's picked out, the 50 mm bar, and the places on a piece's back with their dotted edges. Nothing tests the page breaks between sheets.

## What I decided

- The nine cards that come with the page are 110 by 160 mm. Any card holds up to 16 pieces, and opens to either 90° or 180°.
- A pull that fails gives the first reason that applies: a jam, an empty card, sticking out, nothing standing up, or a missed ring.
- Every piece has one marked tip, and any tip may take any ring.
- Paper has no thickness, so panels may touch or lie flat on each other. But a panel has to stay on one side of what it lies on, and paper can't get through it at a crease. That's worked out for two panels at a time, so a stack of three that has no possible order could pass. No pattern has been tried in real paper.
- Between two steps, a pull looks closer wherever two panels seem to have changed places, down to a thousandth of a degree. It would miss a briefer collision, or a graze that turns back within the step and leaves the panels as they stood. On 180,000 random designs of two to four pieces, it missed none that steps of a hundredth of a degree found.
- While you work, the card is laid fully open, even if it couldn't get there. A jam on the way shows only when you pull.
- A change that would take a tab off its paper, or onto another tab, stops short and says why.
- If any twin can't be glued with exactly its settings, Mirror adds none, and says whose twin it was and why, scrolling to that if it's out of sight. Too many pieces is said first. Twins that can be glued are added even if they jam or stick out, as any piece is.
- A name's characters are counted as a reader would, so a flag or a letter with its accents is one. Renaming isn't a step to undo, and needs no new pull. A file whose name field isn't trimmed is refused.
- An empty card fails "Stands up".
- Each of my cards has its own key in the browser's storage, which holds some 1,500 full cards. If that's full, work goes on, and the card says that it isn't saved.
- The question before Delete goes if another tab changes that card. If a tab finds, as it saves, that another has changed or deleted the card unheard, it drops its own change and shows the other's. A tab whose card becomes unreadable goes to Castle.
- After a reload, a tab that showed one of my cards shows it again. Any other tab shows the card that was opened last.
- The table zooms out for a large card, and doesn't zoom in for a small one.
- A card that's shut or flat is drawn 0.05° from that, so that its layers have an order.

## The code

It's in site/src.

- **paper/** has the rules and their claims, with no page in them. Start at piece.stet and linkage.stet. Every point is kept where it lies in the closed card, so that opening it only ever turns a panel about its glue line.
- **paper/collision.stet** finds the panels that cut each other, and seam.stet and tangle.stet find those that cross at a crease.
- **paper/joints/** has only the proof that edges stay joined, and none of it runs on the page. It goes from the formula (linkage), through one hinge and one ridge (hinge, joint), to how a piece is cut (piece) and a whole pose (pose).
- **paper/mirror.stet** works out a piece's twins.
- **portfolio.stet** reads and writes the nine cards' saved designs.
- **named_card.stet** is one of my cards, as it's stored or in a file, and state/card_store.stet stores them.
- **drawing/** turns a pose into SVG paths, from back to front.
- **state/** has the vars, and **views/** has the markup.

Of Stet's own parts, it uses the look, icons, tabs, dialog, toasts, shortcuts, tree_view, gestures, undo and uploads' file button. It leaves extra/zoomable, since the stage orbits a camera and doesn't pan a picture, and the pattern's sheets have to print at an exact size. It leaves extra/data_table, since the checks and the gluing steps are short lists in a fixed order, and My cards is a list of buttons, always oldest first, in which an unreadable card has no columns. It leaves storage.records, where the later of two saves wins, since a tab that hadn't heard of a deletion could then bring a card back.

    stet prove --thorough
    stet test --thorough --scripts    # the page tests need Chromium
