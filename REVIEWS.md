# Reviews

## 2027-01-09, of c64b1d2

I found one bug. Settings are in the sliders' order: Position, Base side, Cover side, Slack or Lean, Width, and Trim or Height.

### Bug: one pleat passes right through another, and the page says "It rises!"

**Input.** On Blank 180°, add these three, none flipped, and press Pull.

| Piece | Crease | Settings |
|-|-|-|
| A, a wall | the spine | 120, 70, 70, 0, 65, 25 |
| B, a block | A's base-side foot | 15, 80, 15, 0, 30 |
| C, a block | the spine | 75, 70, 15, 0, 30 |

**The right answer** is a jam at about 138°, with B and C red and no pattern, since SPEC.md says that collisions freeze the motion. C crosses over B like a bridge, and both roofs stay level. As the card opens, C's roof comes down onto B's at 138.2°, over a patch of about 30 by 32 mm. A paper card could open no further.

**What it did.** The card opens to 180° and says "It rises!". "Opens freely" is green, and the pattern is offered. The page's own drawing shows the fault: set Opening to 130° and C lies over B, and at 146° B lies over C. With 1 mm of Slack on B, the page does say "Jammed at 138°. C hits B."

It also happens with gables, and on a card that opens to 90°. Take a wall on the spine at 120, 70, 70, 0, 70, 85, a flipped house on its base-side foot at 40, 20, 75, 0, 30, 30, and a flipped house on the spine at 30, 70, 15, 0, 20, 30. The two houses pass through each other at 46°, and it "rises".

In 240,000 random tries at a wall and two such houses with no slack, I found 1,224 such passes in designs that succeed. As many tries with mixed pieces gave none. README.md allowed for missing a collision that's briefer than a thousandth of a degree, but here the pieces end up on the wrong sides of each other.

### For the owner to decide

- **A notice covers Undo just when it's wanted.** In a window of 1400 by 900, remove A from Castle. "Peeled off A and 4 pieces on it." covers Undo, and a click there does nothing. With the pointer resting on it, it was still there after nine seconds. "You're now working on a copy." covers Undo and Start over too. Ctrl+Z works, and a notice can be dismissed.
- **A name can be invisible.** A zero-width space alone is taken as a name, so the card's title looks empty.

### What else I tried, and found right

- **Paper,** by calling the rules from a program of my own. 12,000 designs of up to 16 pieces, on three sizes and both openings, with twins and with round numbers that make panels line up: no panic, no slow pull, and no cut line off its sheet. In the two searches above, no design jammed at just one angle with nothing wrong on either side. I looked among lined-up pleats for README.md's stack of three with no possible order, and found none.
- **Printing,** to PDF from Chromium. Castle on A4 and Letter, and 16 pieces on Letter, give a page for each sheet and one for the instructions.
- **Saved work,** in the built page in Chromium. Two tabs, going Back to a page after another tab changed its card, storage that's full or cleared, and saved text that's cut short.
- **Files.** The same one twice, and ones that are reformatted, cut short, doubled, nested, empty, 50 MB long, or have a byte order mark or a huge number.
- **Controls.** A double click on Mirror, Mirror at a phone's width, Undo after Remove, keys behind the pattern's dialog, refused sizes and names, and a name with markup in it.

I tried no real paper, printer or touch screen, and no browser but Chromium.

## 2027-01-09, of 6667597

This looked where the review above didn't: adding pieces, dragging, touch, and false jams. I found one more bug, a smaller one. The one above is still open, since no code has changed. Settings are in the same order as above.

### Bug: "There's no room to glue one there" is said of creases that have room

**Input.** On Blank 90°, add a box pleat and set it to 80, 20, 10, 0, 150, 5, which is a low step along the spine. Press + Box pleat, and choose the spine.

**The right answer** is a second pleat, since nearly all of both pages is bare. One at 80, 40, 40, 0, 44, 5 glues there, over the step, and the card rises. The page itself shows that: narrow A to 44, add B and size it so, and widen A to 150 again.

**What it did.** It said "There's no room to glue one there. Try another crease.", and added nothing. A piece has no sliders until it's added, so there's no way to ask for another size. Neither SPEC.md nor README.md has such a limit.

It's common on Castle, the first card that anyone sees. Of its 56 choices of a crease and a kind of piece, the page refuses 26 in those words. For 14 of them I found a piece that glues, and with which the castle still rises. Here are two, neither flipped. The page refuses to add either kind there, but says "It rises!" when one is put into the saved design.

| Piece | Crease | Settings |
|-|-|-|
| A block | B's base-side foot | 15, 18, 18, 0, 24 |
| A wall | G's base-side foot | 1, 25, 40, 0, 14, 16 |

The other twelve are a box pleat on C's cover-side foot or inside B, C or G, and a V-fold inside C, on the base-side foot of C, E or H, or on the cover-side foot of B, D, G or H.

### For the owner to decide

- **A piece can go through the table, and the card still rises.** On Blank 180°, take a flipped tower on the spine at 20, 60, 70, -40, 30, 90, and a wall on its inside fold at 40, 20, 20, 40, 20, 40. The wall ends up past the card's end, 9 mm below the pages. That would open in the hand, but wouldn't lie "flat on the table", as the card's own text says. It's rare: 13 of 142,137 random successes.
- **Trim can show a size that isn't cut.** On the step above, set Base side to 8. Trim then reads anything up to 30 mm, but the trim stays at 4 mm, and nothing says so.
- **On a phone, a refused Flip seems to do nothing.** At 390 by 800, with Flip scrolled just into view, flip Castle's A. The reason is given some 300 pixels below the screen. Mirror scrolls to its refusal, and Flip doesn't.
- **Work on another card closes the pattern.** Open Castle's pattern, and add a piece to Doorstep in a second tab. The pattern closes, and Castle needs a new pull, though it hasn't changed.
- **One drag can take two Undos.** On Doorstep, add a pleat and click its Position slider. Then press the middle of Width's track, and drag. Width goes from 44 to 105, and one Undo leaves it at 81. Nothing is lost.

### What else I tried, and found right

- **False jams,** by calling the rules from a program of my own. Of 150,000 designs of up to four pieces, half with round numbers, three jammed only in the last thousandth of a degree. In each, paper really does cut paper.
- **Patterns.** In 1,214 of up to 16 pieces, no number was shrunk below 3.7 mm. In dark mode, and with the dialog scrolled, Castle's still prints dark on light, on four pages.
- **Dragging,** in the built page in Chromium. Some 3,800 random actions on cards of up to 16 pieces, with handles, sliders, the grip and the camera, and with keys pressed in mid-drag, gave no error and no stall. Undo and Redo were exact after every drag of a handle that no key interrupted.
- **Touch and small screens,** emulated. A handle follows a finger, a pinch that starts on one changes no piece, and nothing scrolls sideways at 320, 768, 844 or 1000 wide.
- **Storage that's full or blocked.** Unsaved work on one card outlasts Show me and Copy on others. With none at all, each challenge's answer still rises and is ticked.
- **Typing.** The shortcuts' keys are plain text in a name, and a name or a size that's typed without Enter goes to the right card.

I tried no real paper, printer or touch screen, and no browser but Chromium.
