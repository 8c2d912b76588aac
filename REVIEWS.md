# Reviews

## 2027-01-09, at 91e9e2f

Two bugs: one loses progress but needs rare damage, and one is small. Both were seen in the release
build, in Chromium. A slab is given as column,row, counting slabs from 0 at the top left.

### Bugs

**1. One kind of damaged character stops every floor from being saved again.**

- Input: a save that holds half of a UTF-16 surrogate pair. In the browser's console, run
  `localStorage.journal = '{"entries":{"pond":{"best":\ud800},"atrium":{"best":3}}}'`, and open
  `?site=doorstep`. Mark the upright mirror on column 13 and the level mirror on row 8, and lift
  0,0 0,1 2,0, for three stars. Reload.
- Right: The Doorstep is still restored, and the notice of damage is gone. README.md says that a
  damaged save "costs only the floors whose entries can't be read", which here is The Fishpond. With
  other damage, including "é" and a whole emoji, later moves are saved.
- Seen: The Doorstep is untouched again, at 5, 20% and 0, and the notice is back. The damaged text is
  never replaced, whether the player moves or presses OK, so the same happens on every visit. The page
  does say "Your changes couldn't be saved on this device.", though there's room. Nothing is saved
  either if that character is in an unknown field of a save that can be read.

**2. A hint's outline blots out a mark's number.**

- Input: The Long Corridor. Mark the level mirror on row 8, and a repeat from column 7, row 4 to
  column 15, row 4. Press Hint, which outlines the slab at column 6, row 1.
- Right: the 2 can still be read, as it could before the hint. README.md has the rule that "the
  marks' numbers can be seen", and Look names a color's marks by them.
- Seen: the gold outline runs down the middle of the disc, and none of the digit shows. It stays
  while the hint does.

### For the owner to decide

- **Damage that can still be read loses progress with no notice.** README.md says so, but the loss can
  be large. With `"best"` changed to `"besr"`, a floor's three stars were gone. `"marcs"` lost its
  marks, and `"doorstap"` the whole floor. The old text is kept under `journal.replaced`, but the player
  isn't told.
- **Damage that turns one id into another's costs the sound floor too.** README.md says this as well.
  With `lot-13` (three stars) changed to `lot-12`, Lot 12 lost its slab and took those stars.
- **On a phone, a short swipe on the board lifts a slab.** At 360 by 740 on The Doorstep, a swipe of 50
  pixels up slab 0,2 didn't scroll the page, and spent a slab. Dig is the tool that a floor opens with.
- **On a phone, "Next clash" doesn't move the trace after a tap with Look.** The card goes on to the next
  clash, and the board still rings the tapped cell. In a tangle, that leaves only the card's words.
- **A hidden theory's clashes stay on the board.** On The Doorstep, the two mirrors and a half turn on
  column 8½, row 4½ leave 144 discs and flags, with their threads. README.md chose that for SPEC.md's
  sake, but it isn't the bare pavement that the ticket asks for.
- **The Atrium's story says that upright and level mirrors "won't be enough".** Those two win, for two
  stars, with 0,0 1,0 2,0 0,1 1,1 0,2 1,2. They only can't make par.

### Tried, with nothing wrong

- 51 random games, of 1,526 steps, on rooms and lots, by real clicks and keys, against a separate
  model. They mixed marks, slabs, switches, removals, undo, redo, hiding, tests, hints, Look and reloads,
  and compared the figures, the counts without each mark, the sources, the save and some of the boards'
  pixels. Only one game ended in a win.
- Two tabs at one floor, with one hidden. Leaving the page and coming back. Starting over a restored
  floor, and holding Enter on "Start over". Full storage, and then room again.
- Saves with huge numbers, 50,000 nested brackets, `null`, emoji and a repeat of no length. Odd addresses.
- Six screens from 320 by 568 to 1060 by 700. The button and the board fit on one screen in each,
  though a phone on its side has to scroll to them.
- With 100 marks and 875 clashes, no move took half a second. A hint after each slab of a wasteful dig,
  on all 10,009 floors, took at most 25 ms as native code.
- Hints don't look for wins by false marks. None of The Doorstep's 175 dead ends with no slabs left is
  won by adding one false mark to its two mirrors.

Not tried: other browsers, a real phone, a screen reader, or two tabs that move within milliseconds.

### What README.md called proved

Five slips were made together in a scratch copy, and `stet prove` still passed. The tests weren't run on
them. README.md now lists these jobs as only tested.

- Hiding the theory erases the marks.
- The "Hide my theory" button also does an Undo, and so saves.
- A switch changes every mark that was made at the same cell.
- A repeat that's marked from its other end gets a second row.
- A new trench's tally is given the tiles from before it was dug.
