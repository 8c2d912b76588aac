# Reviews

## 2027-01-09, at 91e9e2f

Two bugs: one loses progress but needs rare damage, and one is small. Both were seen in the release
build, in Chromium. A slab is given as column,row, counting slabs from 0 at the top left.

### Bugs

**1. One kind of damaged character stops every floor from being saved again.**

- Input: a save that holds half of a UTF-16 surrogate pair. In the browser's console, run
  `localStorage.journal = '{"entries":{"pond":{"best":\ud800},"atrium":{"best":3}}}'`, and open
  `?site=doorstep`. Mark the upright mirror on column 13 and the level mirror on row 8, and lift
  0,0 0,1 2,0, for three stars. Reload.
- Right: The Doorstep is still restored, and the notice of damage is gone. README.md says that a
  damaged save "costs only the floors whose entries can't be read", which here is The Fishpond. With
  other damage, including "é" and a whole emoji, later moves are saved.
- Seen: The Doorstep is untouched again, at 5, 20% and 0, and the notice is back. The damaged text is
  never replaced, whether the player moves or presses OK, so the same happens on every visit. The page
  does say "Your changes couldn't be saved on this device.", though there's room. Nothing is saved
  either if that character is in an unknown field of a save that can be read.

**2. A hint's outline blots out a mark's number.**

- Input: The Long Corridor. Mark the level mirror on row 8, and a repeat from column 7, row 4 to
  column 15, row 4. Press Hint, which outlines the slab at column 6, row 1.
- Right: the 2 can still be read, as it could before the hint. README.md has the rule that "the
  marks' numbers can be seen", and Look names a color's marks by them.
- Seen: the gold outline runs down the middle of the disc, and none of the digit shows. It stays
  while the hint does.

### For the owner to decide

- **Damage that can still be read loses progress with no notice.** README.md says so, but the loss can
  be large. With `"best"` changed to `"besr"`, a floor's three stars were gone. `"marcs"` lost its
  marks, and `"doorstap"` the whole floor. The old text is kept under `journal.replaced`, but the player
  isn't told.
- **Damage that turns one id into another's costs the sound floor too.** README.md says this as well.
  With `lot-13` (three stars) changed to `lot-12`, Lot 12 lost its slab and took those stars.
- **On a phone, a short swipe on the board lifts a slab.** At 360 by 740 on The Doorstep, a swipe of 50
  pixels up slab 0,2 didn't scroll the page, and spent a slab. Dig is the tool that a floor opens with.
- **On a phone, "Next clash" doesn't move the trace after a tap with Look.** The card goes on to the next
  clash, and the board still rings the tapped cell. In a tangle, that leaves only the card's words.
- **A hidden theory's clashes stay on the board.** On The Doorstep, the two mirrors and a half turn on
  column 8½, row 4½ leave 144 discs and flags, with their threads. README.md chose that for SPEC.md's
  sake, but it isn't the bare pavement that the ticket asks for.
- **The Atrium's story says that upright and level mirrors "won't be enough".** Those two win, for two
  stars, with 0,0 1,0 2,0 0,1 1,1 0,2 1,2. They only can't make par.

### Tried, with nothing wrong

- 51 random games, of 1,526 steps, on rooms and lots, by real clicks and keys, against a separate
  model. They mixed marks, slabs, switches, removals, undo, redo, hiding, tests, hints, Look and reloads,
  and compared the figures, the counts without each mark, the sources, the save and some of the boards'
  pixels. Only one game ended in a win.
- Two tabs at one floor, with one hidden. Leaving the page and coming back. Starting over a restored
  floor, and holding Enter on "Start over". Full storage, and then room again.
- Saves with huge numbers, 50,000 nested brackets, `null`, emoji and a repeat of no length. Odd addresses.
- Six screens from 320 by 568 to 1060 by 700. The button and the board fit on one screen in each,
  though a phone on its side has to scroll to them.
- With 100 marks and 875 clashes, no move took half a second. A hint after each slab of a wasteful dig,
  on all 10,009 floors, took at most 25 ms as native code.
- Hints don't look for wins by false marks. None of The Doorstep's 175 dead ends with no slabs left is
  won by adding one false mark to its two mirrors.

Not tried: other browsers, a real phone, a screen reader, or two tabs that move within milliseconds.

### What README.md called proved

Five slips were made together in a scratch copy, and `stet prove` still passed. The tests weren't run on
them. README.md now lists these jobs as only tested.

- Hiding the theory erases the marks.
- The "Hide my theory" button also does an Undo, and so saves.
- A switch changes every mark that was made at the same cell.
- A repeat that's marked from its other end gets a second row.
- A new trench's tally is given the tiles from before it was dug.

## 2027-01-09, a second look, at 0d59274

The code is the same as above, so those two bugs still stand. This review looked at what a player can
see and is told, at wins, and at trouble in the browser. It found four more bugs, and none of them loses
a save. Each was seen in the release build, in Chromium, whose touch emulation stood in for a phone.

### Bugs

**1. On a phone, Repeat asks for a tile's twin, and then ignores the answer.**

- Input: The Long Corridor, which teaches repeats, at 360 by 740. Lift 3,1, and pick Repeat. A start dot
  appears where the slab was tapped, and the caption says "A repeat from column 18, row 8. Which tile is
  its twin?" Tap its twin, at column 10, row 8.
- Right: either that marks a repeat 8 left, as the page offered, or the page doesn't ask for a twin until
  a first tile has been chosen.
- Seen: nothing is marked, and the caption becomes "A repeat from column 10, row 8. Which tile is its
  twin?" The next tap then marks a repeat from there: on column 11, it's "Repeat 1 right", with 210
  clashes. A tap with Look sets it up too. By keyboard, the caption is also the same before and after the
  Enter that begins a repeat.

**2. A hint costs its star, and its answer is out of sight.**

- Input: The Dining Hall, in a window of 1366 by 650 or on a phone of 360 by 740. Mark the upright mirror
  on column 13, the level mirror on row 13, the falling mirror from column 1, row 1, and the upright mirror
  on column 21. Lift 2,1 1,1 4,2. Scroll just far enough to reach "Hint (−1 ★)", and press it.
- Right: the player sees what they paid for, "Mark 4 isn't true of the whole floor. Take it away." A
  test's result, which is free, is kept in sight.
- Seen: the star is charged and the button's label becomes "Hint". Nothing else on the screen changes, so
  the button seems broken. The sentence is wholly above the part of the notebook that shows, and nothing
  says to scroll up. Rows 3 and 4 still look equally suspect. At 1280 by 720 it takes a fifth mark.

**3. The board stays blank after the browser's graphics restart.**

- Input: open The Doorstep or The Dining Hall, and send the DevTools command `Browser.crashGpuProcess`.
  That stands in for a reset of the graphics driver. Both canvases get `contextlost`, and then
  `contextrestored`.
- Right: the board is painted again, since the dig is intact and the browser has given the canvas back.
- Seen: the whole board vanishes, with no message. Pointing at it brings back the marks, the letters and
  the trenches' edges, but no stones, predictions, pavement or cars. Dig still works, so a click on the
  empty space spends a slab unseen. Lifting a slab or pressing H repaints it.

**4. The ring round the traced clash blots out a mark's number.**

- Input: The Doorstep. Mark a repeat from column 7, row 4 to column 9, row 4, and move the pointer off
  the board.
- Right: the 1 can be read. README.md has the rule that "the marks' numbers can be seen", and excepts only
  a hint's outline. The clash's card names its source "by mark 1".
- Seen: the pink ring round column 7, row 4 runs through the middle of the disc, and the digit can't be
  read. It's like the first review's second bug, but needs no hint.

### For the owner to decide

- **Look's caption can lose its last line in a narrow window.** Take the dig in bug 2, with the level
  mirror on row 9 too. At 1024 by 700, 12 of 81 cells that were tried had part of their sources cut off, as
  at column 5, row 4. All had three colors or more, and none was cut at 1280 wide.
- **Two tabs can lose a move even at different floors.** README.md gives this limit as "a few
  milliseconds". Moves up to 16 ms apart lost one in 9 of 10 tries, and none of 10 did from 17 ms up. It
  took a script to do that.
- **A phone that's zoomed in on the board can't be panned with one finger.** The drag counts as a press of
  the tool, as the first review's swipe did. README.md offers that zoom in place of the game's own.
- **H does nothing on a Russian keyboard layout.** The button is still there.

### Tried, with nothing wrong

- 80 digs by following the hints, on all ten rooms and 60 lots, most of them after slabs lifted at random.
  69 were won and 11 were told to start over. The stars in the result and the save fitted the par each
  time, and a reload brought back the same figures. From a fresh start, each room was won within par. No
  hint took a tenth of a second.
- The ten rooms' stories, against each floor's mirrors and turns as a separate model found them.
- Double clicks and double taps where the page changes under the pointer, on five screens: a switch,
  removal or hint that wins, "Next floor", Test, the gallery and both of Start over's answers. None cost a
  slab, a mark or a star. On a desktop, the second click on a winning hint lands on "Start over", but
  opened no question.
- Enter held on "Next floor" and on a removal. Shortcuts while a dialog is open, on a switch, and with Caps
  Lock. A pinch with one finger off the board.
- Storage that the browser blocks: the page says so, and a floor can be won, left and come back to.
- A save of 8,999 lots, or 3.4 MB. A move took 0.4 s, and the gallery listed them all in 0.7 s.
- `slow/sites_in_javascript.sh` passes.

Not tried: other browsers, a real phone or a screen reader. As its issue asked, this review didn't check
what README.md calls proved.
