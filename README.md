# Opening With One Pull

This page is a workshop for pop-up cards. You glue folded pieces of paper into a card on the screen, and pull it open to see whether a castle rises or the paper jams. A design that works gives you a pattern to print, cut out and glue.

## Starting it

You need Stet, and Node 22.15 or later. Run this in the project's folder, and open http://127.0.0.1:8080.

    stet run --watch

Stet's pages are experimental, and this one has been tried only in Chromium.

## Making a first card

A card has two pages, the **base** and the **cover**, which meet at the **spine**. Each **piece** is glued across a crease by two tabs. A **box pleat** makes a step, and a **V-fold** stands up from a point. The pages and the two halves of each piece are called **panels**. A piece adds three creases to build on: a **foot** where each half is glued, and its **inside fold**.

These steps make a wall with a house on each side.

1. Choose **Blank 180°** along the top.
2. Press **+ V-fold**. A wall, piece A, stands across the spine.
3. Press **+ Box pleat**, and choose **A's base-side foot** from the list. That adds piece B.
4. Press **House**, and move the **Trim** slider to 12 mm to raise its gable.
5. Press **Mirror**. A second house, C, appears on the wall's other foot.
6. Press **Pull**. The card shuts and opens again, and the page says "It rises!"
7. Press **Get the pattern**, and then **Print**. Print on card stock at 100%.

You get two sheets with six numbered tabs, and instructions for cutting, folding and gluing them.

You can also size a piece by its handles, and open the card by its gold grip. Drag the table to look around, and scroll or pinch to zoom. Press `?` for the guide and the keys.

## What's proved, and what's only tested

A **proved** rule holds for every design and size of card. A **tested** one has held on the examples that were tried, many of them random.

The proofs cover whether a piece can be glued, when a pull stops, whether a design succeeds, and that each tab has exactly one place. They also cover that saving one card doesn't change another. That panels stay rigid and joined is checked on every call, which means whenever the card moves. Finding the collisions is only tested, and no pattern has been tried in real paper.

Each subject below says just what's proved about it, and **the rest is left to tests.** All the proofs share three gaps.

- They're about what's worked out, and not what's shown. That the page uses the card and the numbers that you see, and draws and words the answers rightly, is only tested.
- They take the shapes as given. Each piece's outline, where its tabs and tip are, and whether one shape covers or overlaps another are only tested.
- They don't rule out the page stopping with an error in place of an answer.

## The rules

### Adding and changing a piece

- A piece straddles a crease that was there before it. Both its tabs lie wholly on earlier paper, clear of the other tabs on that face, and never on the outside of the card.
- A card holds up to 16 pieces.
- A new piece is the largest of a few usual sizes that hides in the closed card and seems to hit nothing. Failing that, it's the largest of them that can be glued, even if that jams.
- If none of them can be glued, or the one that's picked would meet a panel face to face, pieces of the least width and height are tried wherever they fit. One that hides and hits nothing is preferred, but only 200 are tried, so a rare one can be missed.
- "There's no room" is said only when no piece of that kind can be glued on that crease, and nothing then changes.
- A change that would take a tab off its paper, or onto another tab, stops short and says why.
- The page scrolls to the reason for any refused or shortened change to a piece, if that's out of sight. It waits until a slider or a handle is let go.

**Limits.** Trim can read more than is cut, since it always leaves 4 mm of the half that it's cut from. A slider's drag can take two Undos.

**Proved.** A piece is glued exactly when it meets the first rule, though what counts as straddling is only tested. Adding one puts it last and changes no other. The search for room judges a tab just as gluing does. That it overlooks no room is only tested.

### Mirror

- Mirror adds a twin of a piece on the other foot of the piece that it stands on. It's disabled for a piece on the spine or on an inside fold.
- A twin has its original's cut, paper and settings, but Base side and Cover side change places. A box pleat's twin is also flipped, and a V-fold's points the same way as its original.
- What stands on the piece, at any depth, gets a twin on the twin of what it stands on. The two feet change places, and an inside fold stays an inside fold.
- The twins are glued last, in their originals' order, and take the first free letters.
- Mirror adds all of the twins or none, and never changes a piece that's already there. It adds none if they would make more than 16 pieces, or if one can't be glued with exactly its settings. It does add twins that jam or stick out.
- A refusal says that there would be too many pieces, or else whose twin couldn't be glued and why.
- Mirror selects the first twin, is one step to undo, and needs a new pull. Twins are ordinary pieces, with no link to their originals.

**Proved.** The first five rules are proved, apart from the button being disabled. That twins look like mirror images, on a symmetrical piece across the spine, is only tested.

### Opening the card

- A card opens to 90° or 180°. Its panels stay rigid, and its glued edges stay joined, at every angle shown.
- While you work, the card is laid fully open, even if it couldn't get there. A jam on the way shows only when you pull.
- A card that's shut or flat is drawn 0.05° from that, so that its layers have an order.

**Checked on every call.** No panel is stretched or skewed, and both ends of every foot and inside fold meet within 0.001 mm.

**Proved.** These hold within 500 mm of the card's corner. A panel that passes the check keeps all its distances to 0.04 mm. A piece that's cut accurately stays joined at any angle, apart from the inside fold of one that stands in another's. A box pleat is cut accurately if its crease is laid out accurately. It's only tested that V-folds and creases are accurate, that outlines end on their folds, and that no design fails the check.

### Collisions

- A collision freezes the card, and turns the panels that met red.
- Paper has no thickness, so panels may touch or lie flat on each other. But a panel has to stay on one side of what it lies on, and paper can't get through it at a crease.
- Panels that meet face to face jam the card as soon as they'd change sides. They don't if they come level side by side, or if the card is fully open just as they touch.
- A pull looks at every quarter of a degree. In between, it looks closer wherever two panels seem to have changed places, down to a thousandth of a degree.

**Limits.** A pull would miss a corner that clips an edge for less than that, or a graze that turns back within the quarter and leaves the panels as they stood. Layers are compared two at a time, so a stack of three that has no possible order could pass. The table is no obstacle, so a piece can hang below it, past the card's end, and the card still rises.

**Proved.** A pull skips no quarter. It freezes in the first quarter where it finds a collision, at an angle where it found one, and stops early for nothing else. That would still hold if none were ever found. That they're found, and are real, is only tested.

### Success

- A design succeeds when no collision is found, every corner is inside the closed card, some corner of a piece stands more than 1 mm off the planes of both open pages, and each of the card's rings has a tip within 5 mm. Each limit allows a millionth of a millimeter for rounding.
- A challenge has rings to aim for. Every piece has one marked tip, and any tip may take any ring.
- A pull that fails gives the first reason that applies: a jam, an empty card, sticking out, nothing standing up, or a missed ring. After a pull, the checks beside the card are all green only for a success.
- Panels that stick out of the closed card are orange. The checks give the farthest that they go past any one edge, rounded up to whole mm, and say whether anything stands up. Neither needs a pull, and an empty card fails "Stands up".

**Proved.** The card that's judged has just the design's pieces, in their order and on their own creases, with the size, opening and rings that were given. It succeeds exactly as the first rule says. How far pieces stick out is rounded up, and is 0 just when nothing does, though measuring it is only tested.

### The pattern

- Only a design that succeeds has a pattern.
- Each piece has two tabs, numbered from 1, and each number is on exactly one place. That place is on the earlier part that the tab is glued to, just where the tab lies in the closed card. It's marked as on the back exactly when it's inside a piece.
- A card up to 116 mm wide and 190 long prints in one piece. A larger one has a sheet for each page, and those are glued inside a folded blank.
- The pattern carries the card's name and size, and prints at full size on A4 or Letter. Its parts fit their sheets without overlapping, each place faces its tab, and every number can be read.

**Proved.** The first two rules are proved. So is which cards have both pages on one sheet, and that the count of sheets leaves no part out. Nothing tests the page breaks between sheets.

### The nine cards

- The page comes with a finished castle, six challenges and two blank cards. All are 110 by 160 mm.
- If a card's saved design can't be read or glued, that card alone starts over, and says so until you change it. Until then the damaged design stays stored.
- If the saved text is broken as a whole, each design that's still intact after its card's name is kept. Every other card says that it has started over. The broken text is kept in the field `wreck` of what's saved.
- A design under a name that no card has is kept, and never shown.

**Limit.** Another browser tab's work on any of the nine can close the pattern of one of them, which then needs a new pull.

**Proved.** The cards have that size. Each gets its design exactly when that was read and can be glued. Putting a design on one changes nothing that's held for another, readable or not. Reading damaged text and writing it back are only tested.

### My cards

- **My cards** lists your own, oldest first. **New card** adds an empty one. **Copy to my cards** adds one that's like the open card, without its rings, and says briefly that you're working on a copy.
- A name is trimmed, and then has 1 to 40 characters, where a flag or a letter with its accents is one. Two cards may share a name. Renaming isn't a step to undo, and needs no new pull.
- A card is 60 to 150 whole mm wide, from spine to edge, and 80 to 210 long. A size that's out of range, or would leave a piece unglued, is refused whole. A change of size or opening leaves the pieces as they are, is one step to undo, and needs a new pull.
- **Delete** always asks, and can't be undone. The question goes if another browser tab changes that card.
- **Save as file** downloads any card, and **Open a file** adds that as a new card of yours. A file adds nothing if it can't be read or glued, breaks a limit, or has a name that isn't trimmed.
- A saved card that can't be read or glued is listed as "Unreadable card", and stays stored until you delete it. A browser tab whose card is deleted or becomes unreadable goes to Castle.
- Adding, changing, deleting or damaging one card never changes another, whichever browser tab does it. If a tab finds, as it saves, that another has changed or deleted the card unheard, it drops its own change and shows the other's.
- Each card has its own key in the browser's storage, which holds some 1,500 full cards. If that's full, work goes on, and the card says that it isn't saved.

**Limit.** A name can be invisible, such as a zero-width space alone.

**Proved.** A size is taken exactly when the rule above allows it, and leaves the pieces and the opening unchanged. Each card is stored apart from every other and from the nine, and saving or deleting one writes to no other. A card is deleted only after a yes, though it's only tested that the question was about that card. The file for any card that can be glued reads back as that card, and a file is opened only if its card is within every limit and can be glued.

### Saving, undoing and starting over

- Every change is saved at once, in the browser. Each card keeps its undo history until the page is reloaded, or another browser tab changes that card.
- After a reload, a browser tab that showed one of your own cards shows it again. Any other shows the card that was opened last.
- **Show me** puts a challenge's answer on the card, and **Start over** puts its first design back. On one of your own cards, it removes only the pieces.
- Both ask before they replace your own design, which is one that has a piece and is neither the card's first design nor its answer. If another browser tab changes that card meanwhile, the question goes and nothing is replaced.

**Proved.** A whole design is replaced only after a design was found not to be your own, or a question was answered yes. Otherwise a card is saved only when it's added or renamed, or by the tools for one piece, Mirror, Undo, Redo, or a change of size or opening. Telling which designs are your own, and that the question is about the one on the card, are only tested.

### The stage and its notices

- The stage, where the card is drawn, zooms out for a large card, and doesn't zoom in for a small one.
- Brief notices appear in its top left corner, where they cover no button, slider, field, angle or reason. If the stage has been scrolled away, it's brought back for one.
- A small stage shows only the newest notice, and none shows over the guide or My cards. A browser without CSS anchor positioning shows them in the window's bottom right corner.

**Limit.** On a phone, a notice can lie over a handle or the grip until it goes or is dismissed.

## The code

The code is in site/src. It calls a piece's settings a *support*.

- **paper/** has the rules and their claims, with no page in them. Start at piece.stet, panels.stet and linkage.stet.
- **paper/collision.stet** says what collides at an angle, using the modules in paper/collision/. sweep.stet looks between two angles, and trial.stet makes a whole pull.
- **paper/suggestion.stet** picks a new piece's settings, turning.stet changes one setting, and mirror.stet works out twins.
- **paper/joints/** has only the proof that edges stay joined. Read it in the order linkage, hinge, joint, piece, pose.
- **portfolio.stet** reads and writes the nine cards' designs. named_card.stet is one of your own cards, and state/card_store.stet stores those.
- **drawing/** turns an opened card into SVG paths, **state/** has the vars, and **views/** has the markup.

Tests sit beside their code, and share paper/samples.tests and views/helpers.tests. Run both of these before you commit.

    stet prove --thorough
    stet test --thorough --scripts    # the page tests need Chromium

Of Stet's own parts, the page uses the look, icons, tabs, dialog, toasts, shortcuts, tree_view, gestures, undo and uploads' file button. It leaves these three.

- extra/zoomable pans a picture, but the stage orbits a camera, and the sheets have to print at an exact size.
- extra/data_table isn't needed for short lists in a fixed order.
- storage.records lets the later of two saves win, so a browser tab that hadn't heard of a deletion could bring a card back.
