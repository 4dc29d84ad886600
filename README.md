# Opening With One Pull

A workshop for pop-up cards. Glue box pleats and V-folds across a card's spine, and across the creases that they make in turn. Then pull it open, and see whether a castle rises or the paper jams. A design that works gives a pattern to print, cut out and glue.

It's a web page of HTML and SVG, written in Stet. Stet's pages are experimental, and this one has been tried only in Chromium.

    stet run --watch    # serves it at http://127.0.0.1:8080, and needs Node 22.15 or later

## Using it

- Pick a card along the top: a finished castle, six challenges or two blank cards.
- Add a **box pleat** or a **V-fold**, and choose its crease. Size it by its handles or its sliders. Drag the table to look around, and scroll or pinch to zoom.
- Press **Pull**, or drag the cover by its gold grip. A collision freezes the card and turns the panels that met red. Panels that stick out of the closed card are orange.
- When a pull succeeds, open the **pattern**. It prints at full size on A4 or Letter.

Designs are saved in the browser. Press `?` for the guide and the keys.

## The rules, and how far they're checked

| Rule | Proved | Only tested |
|-|-|-|
| Panels stay rigid. | A panel is one flat outline, placed by axes that are checked on every call to be square and of unit length. Such axes keep the distance between any two points that are within 500 mm of the closed card's corner. | That the page draws each panel by its axes. |
| Glued edges stay joined at every angle shown. | Checked on every call: no pose is returned unless the ends of every glue line and ridge meet within 0.001 mm. For a box pleat, it's also proved that the formula that lifts one half leaves the other half just the right length, at any angle. | That this check never fails, which for V-folds rests on random designs of up to 16 pieces. |
| Every piece holds on to something. | A piece's crease was there before it. A piece is glued only if both tabs are found to lie wholly on earlier paper, and clear of the other tabs on that face. | The polygon clipping that finds this, and that a tab is where its glue line is. |
| A collision freezes the motion. | The card is tried at every quarter of a degree. A pull stops at the first step where a collision is found, never passes one, and stops for nothing else. | Finding the collisions, which is compared with a plainer method, and coloring the panels. |
| A design fails if anything sticks out of the closed card. | A design succeeds exactly when it has a piece, no collision is found at any step, every corner of every panel is inside the closed card, and each ring has a tip within 5 mm. | Where the corners and the tips are. |
| Every numbered tab has exactly one matching place. | Only a success has a pattern. It has two tabs for each piece, numbered from 1, and each number is on exactly one place, on one of the pattern's parts. | That a place has its tab's shape and faces it, that parts fit their sheets without overlapping, and that the sheets show them all. |

The proofs are about calls that return. Page tests cover the controls, saving, undo and printing, and read back the figures and drawings.

## What I decided

- The card's pages are 110 by 160 mm, and it holds up to 16 pieces. Each card opens to either 90° or 180°.
- Every piece has one marked tip, and any tip may take any ring.
- Paper has no thickness, so panels may touch or lie flat on each other. A collision that begins and ends within a quarter of a degree would be missed. No pattern has been tried in real paper.
- While you work, the card is laid fully open, even if it couldn't get there. A jam on the way shows only when you pull.
- A change that would take a tab off its paper, or onto another tab, stops short and says why.
- A card that's shut or flat is drawn 0.05° from that, so that its layers have an order.

## The code

It's in site/src.

- **paper/** has the rules and their claims, with no page in them. Start at piece.stet and linkage.stet. Every point is kept where it lies in the closed card, so that opening it only ever turns a panel about its glue line.
- **drawing/** turns a pose into SVG paths, from back to front.
- **state/** has the vars, and **views/** has the markup.

Of Stet's own parts, it uses the look, icons, tabs, dialog, toasts, shortcuts, tree_view, gestures and undo. It leaves extra/zoomable, since the stage orbits a camera and doesn't pan a picture, and the pattern's sheets have to print at an exact size. It leaves extra/data_table, since the checks and the gluing steps are short lists in a fixed order.

    stet prove --thorough
    stet test --thorough --scripts    # the page tests need Chromium
