# Reviews

## 2027-01-09, of c64b1d2

I found one bug. Settings are in the sliders' order: Position, Base side, Cover side, Slack or Lean, Width, and Trim or Height.

### Bug: one pleat passes right through another, and the page says "It rises!"

**Input.** On Blank 180°, add these three, none flipped, and press Pull.

| Piece | Crease | Settings |
|-|-|-|
| A, a wall | the spine | 120, 70, 70, 0, 65, 25 |
| B, a block | A's base-side foot | 15, 80, 15, 0, 30 |
| C, a block | the spine | 75, 70, 15, 0, 30 |

**The right answer** is a jam at about 138°, with B and C red and no pattern, since SPEC.md says that collisions freeze the motion. C crosses over B like a bridge, and both roofs stay level. As the card opens, C's roof comes down onto B's at 138.2°, over a patch of about 30 by 32 mm. A paper card could open no further.

**What it did.** The card opens to 180° and says "It rises!". "Opens freely" is green, and the pattern is offered. The page's own drawing shows the fault: set Opening to 130° and C lies over B, and at 146° B lies over C. With 1 mm of Slack on B, the page does say "Jammed at 138°. C hits B."

It also happens with gables, and on a card that opens to 90°. Take a wall on the spine at 120, 70, 70, 0, 70, 85, a flipped house on its base-side foot at 40, 20, 75, 0, 30, 30, and a flipped house on the spine at 30, 70, 15, 0, 20, 30. The two houses pass through each other at 46°, and it "rises".

In 240,000 random tries at a wall and two such houses with no slack, I found 1,224 such passes in designs that succeed. As many tries with mixed pieces gave none. README.md allowed for missing a collision that's briefer than a thousandth of a degree, but here the pieces end up on the wrong sides of each other.

### For the owner to decide

- **A notice covers Undo just when it's wanted.** In a window of 1400 by 900, remove A from Castle. "Peeled off A and 4 pieces on it." covers Undo, and a click there does nothing. With the pointer resting on it, it was still there after nine seconds. "You're now working on a copy." covers Undo and Start over too. Ctrl+Z works, and a notice can be dismissed.
- **A name can be invisible.** A zero-width space alone is taken as a name, so the card's title looks empty.

### What else I tried, and found right

- **Paper,** by calling the rules from a program of my own. 12,000 designs of up to 16 pieces, on three sizes and both openings, with twins and with round numbers that make panels line up: no panic, no slow pull, and no cut line off its sheet. In the two searches above, no design jammed at just one angle with nothing wrong on either side. I looked among lined-up pleats for README.md's stack of three with no possible order, and found none.
- **Printing,** to PDF from Chromium. Castle on A4 and Letter, and 16 pieces on Letter, give a page for each sheet and one for the instructions.
- **Saved work,** in the built page in Chromium. Two tabs, going Back to a page after another tab changed its card, storage that's full or cleared, and saved text that's cut short.
- **Files.** The same one twice, and ones that are reformatted, cut short, doubled, nested, empty, 50 MB long, or have a byte order mark or a huge number.
- **Controls.** A double click on Mirror, Mirror at a phone's width, Undo after Remove, keys behind the pattern's dialog, refused sizes and names, and a name with markup in it.

I tried no real paper, printer or touch screen, and no browser but Chromium.
