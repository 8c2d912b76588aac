# Mosaic Under the Parking Lot

This is a puzzle game for people who love patterns, and it runs in a web page. There's a Roman floor
under the pavement, and your permit lets you lift only a few slabs. You mark the mirrors, turns and
repeats that you suspect, and the game spreads the tiles that you've seen across the lot. When
you've drawn the whole floor correctly, the pavement melts away.

Ten rooms teach the game, and 9,999 generated lots follow them. Your browser keeps your progress.

## Run it, and restore your first floor

You need Stet, and Node 22.15 or later. Run this in the project's folder:

    stet run --watch

Then open <http://127.0.0.1:8080/?site=doorstep>. Columns and rows are numbered on the curb. The
notebook beside the board shows 5 slabs left, 20% drawn and 0 clashes.

1. Pick **Upright mirror**, and click the middle of the black tile at column 13, row 8. Now 33% is
   drawn.
2. Pick **Level mirror**, and click the middle of the same tile. Now 46% is drawn.
3. Pick **Dig**, and click the top left slab. Now 73% is drawn.
4. Click the slab below that one. Now 86% is drawn.
5. Click the middle slab of the top row. The caption says "The Doorstep sees daylight again.", and
   you have all three stars.

## How to play

- **Dig** lifts a slab, to fill a gap or check a prediction. A slab can't be put back.
- **A mirror or a turn** follows the pointer, and a click marks it. Predictions are small squares.
- **A repeat** is dragged from a tile to its twin, or made by choosing each in turn.
- **Look** traces a cell's color back to its trench.
- **A clash** is a cell that's predicted in several colors, so one of your marks is wrong.
- **Each mark has a row** in the notebook, where you can test it, switch it off or remove it. Marks
  are free, and can be undone.
- **Hide my theory** shows the stones without your marks, and **Hint** helps when you're stuck.
- **Floors** opens the gallery, where you choose another room or a new lot.
- The keys 1 to 9 pick a tool, the arrows move it, and Enter uses it. H hides your theory.

## What is proved, and what is only tested

Stet's prover has checked the core of the game's reasoning, for every input. That covers where tiles
are spread, what clashes, who wins, which slabs can be lifted, what suspects and tests find, and
that a hint never calls a true mark false.

The page around that reasoning is only tested. That's which rule a button or a key calls, what it
hands to that rule, and all the words, painting, gestures and storage. Tests play the game in
Chromium, and read back its text and pixels. The proofs don't rule out a panic.

    stet prove           # proves the claims
    stet test --scripts  # runs the tests, which need Chromium
    stet release         # does both, apart from the scripts, and writes the site to site/dist

## The rules

A rule that's marked **Proved** holds for the code that works it out. Every other rule is only
tested, and one that's marked † is checked after every event of every page test.

### Digging and winning

- **Proved.** A dig never exceeds its permit, lifts a slab twice or lifts one of the two under a
  car. Any other slab on the site can be lifted while the permit lasts, and that changes nothing
  else.
- **Proved.** The excavated tiles are the floor's own, in just the cells that the open slabs cover.
  No prediction overwrites one.
- **Proved.** A dig is won exactly when each cell is dug up, or is predicted in its true color and
  no other. So a buried clash blocks a win, and a clash among excavated tiles doesn't.
- **Proved.** Any symmetries that are true of the floor predict no wrong color, and win once they
  reach every cell.
- **Proved.** A win earns three stars, less one for going over par and one for a hint. There are
  none without a win, and a floor keeps its best.
- The page declares a win just when its picture is the floor.† A restored floor takes no move but
  starting over.
- Starting over begins a new dig, with a fresh permit and no hint counted.
- The pavement melts at once in a browser that asks for reduced motion.

### Marks and predictions

- **Proved.** Every symmetry moves whole cells exactly onto other cells, one to one.
- **Proved.** A cell is predicted in a color exactly when a chain of marks leads to it from an
  excavated tile of that color. A chain stays on the floor, and may follow each mark in either
  direction. So near an edge, a quarter turn may need its half turn marked too.
- **Proved.** A color's source is the excavated tile that's fewest steps away. The marks that are
  named for it make up that chain, and each of them is used. Their numbers are only tested.
- **Proved.** A mark that's off leaves the same predictions, sources, win and stars as if it had
  been removed. Switching changes only which marks are on, and switching back gives the same marks.
- **Proved.** Marking the very same symmetry again switches its row on, and adds no row. A mark is
  refused as a duplicate only if one that's on pairs the same cells.
- A repeat from its other end counts as the same mark.
- A switch acts on its own mark alone, and is a move. A mark that's off keeps its row, number and
  evidence, and is drawn faintly until the floor is restored.
- Every mirror and turn through a floor can be marked, by the pointer or the keys. The tool snaps to
  the nearest one.
- Before a mark is made, the board previews what it would draw, or crosses the cells that it doesn't
  fit.†

### Clashes, figures and the board

- **Proved.** A cell is a clash exactly when it's predicted in two colors or more, and it lists each
  color once, with its source. The list of clashes has each such cell once, and no other.
- **Proved.** The counts of drawn, blank and clashing cells agree with the predictions, and count
  each cell once. The share that's drawn is 100% only if every cell is.
- **Proved.** A slab's tally has a mistake exactly when a prediction differs from the tile that it's
  checked against. That a new trench is checked against its own tiles, and the tally's two numbers,
  are only tested.
- **Proved.** The cells that are lit in green are just the blank ones when there are 25 or fewer,
  and otherwise none. That a preview lights its own blank cells is only tested.
- A buried clash always has a pink disc, and an excavated one a pink flag, even on a restored floor.
  Threads lead to its sources. With more than 16 clashes the threads are faint, and Look and the
  notebook still name the sources of each.
- A trench's letter is painted over every mark, and under every clash.
- A mark's number hides no other number. A later mark's gives way, and stays on or beside its own
  sign while there's room.
- After the browser's graphics restart, the board and the gallery's pictures are painted again as
  they were, as soon as it gives their canvases back.

### Suspects and tests

- **Proved.** While there are clashes, each mark that's on says how many would be left without it.
  The suspects are those that would leave none. If just one mark that's on is false, it's among
  them.
- **Proved.** A test of a mark picks out in blue the buried cells that would lose a predicted color
  without it. It outlines the slab that has most of them, of those that can be lifted, and ties go
  to the top row and then to the left. It has no slab only if none that can be lifted has any.
- **Proved.** Suspects and tests give away no buried tile. They're the same for any two digs with
  the same size, trenches, excavated tiles, cars, permit and marks.
- Neither costs a star, and a test's painting hides no color or clash.
- A test scrolls the board into view, and is never out of date.† It ends with a move, a hint,
  Escape, its own button, a change of floor or hiding the theory. A refused slab or a duplicate mark
  isn't a move.
- A test takes the place of a hint and its outline, which come back if it ends without a move.
- A test of one cell reads "1 cell rests on mark 1", and then "would test it" or "has it".

### Hints

- **Proved.** While a false mark is on, a hint names one, and it never calls any other mark false.
- **Proved.** A symmetry that it offers is either the mosaicist's and not yet on, or true of the
  floor. A slab that it offers can be lifted. That the mosaicist's symmetries are true is only
  tested.
- **Proved.** It says to start over only if no true marks from its list could win with the slabs
  that are left. It doesn't look for wins by false marks. That its list has just what the tools can
  mark, however few tiles that pairs, is only tested.
- It goes by the mosaicist's symmetries while those can win, and then by any other true one.
- Following the hints from the start wins, on all ten rooms and all 9,999 lots. In random late digs,
  they win if any true marks and slabs would.
- A hint's sentence is scrolled onto the screen, and so is the board if the hint outlines a slab or
  makes a mark. In a short window the sentence rides up over the figures and the caption. If the two
  still don't fit, the sentence comes first.
- A hint whose mark restores the floor is still announced, above the result.

### Hiding the theory

- **Proved.** The code that hides the theory, and brings it back, never reads or writes the save.
- Hiding takes the predicted colors, the marks, their numbers and the lit cells off the board, and
  unfades the cars. A hint's outline and all the words and figures stay. So do clashes and their
  threads, since the brief says that a clash is always marked with both sources.
- It isn't a move, so it changes no mark, figure or star, and Undo passes over it.
- It swaps a mirror, turn or repeat for Look. The theory is never hidden with such a tool, a test or
  a restored floor,† which has no button for it.
- The theory comes back as it was on its button or H, a mirror, turn or repeat, Test, Hint, starting
  over, a change of floor or a reload. Other moves leave it hidden, and so does whatever another tab
  does, unless that restores the floor.

### Presses

- With Dig, a finger lifts a slab only by tapping it. A tap may wobble, as long as it ends on the
  slab where it began. A finger lifts nothing if it strays over 15 of the screen's pixels, even if
  it comes back, or if the page moves under it. A swipe scrolls or pans the page.
- With any other tool, a finger slides that tool. A pinch uses no tool.
- A double click or tap on Hint takes one hint and does nothing else, and one on a dialog doesn't
  reach the board. That covers any second press within half a second and 24 pixels, except a mouse's
  on Hint that the browser counts as a new click.
- **Proved.** Repeat treats no tile as its start but the one that's been chosen, and takes any other
  tile of the floor as that one's twin. Which presses and keys choose a tile, or drop it, is only
  tested.
- Until a tile is chosen, Repeat asks for one, and frames the tile under the mouse or the keys. Only
  then does it show a start dot and ask for the twin.

### Floors and saves

- Each floor has its own address, which always leads to the same floor. An address that names none
  leads to the first room that hasn't been restored, or else to The Doorstep.
- Every floor can be restored within par. It's checked for gaps and clashes each time that it's
  laid.
- **Proved.** The list of begun lots has every lot that's in the save, and no other. A new lot is
  drawn from a list that never has the open one, and has no begun one while another remains. That
  the gallery shows the newest first is only tested.
- **Proved.** A dig that's put in the journal is resumed with the same slabs, marks, switches and
  hint, and no other floor's entry changes. That leaves out marks with numbers over 1,000, which no
  tool makes. The journal's text, including the first release's, is only tested.
- Every move is saved,† whatever the old save holds, as long as the browser allows it and has room.
  Saved slabs are lifted again by the rules each time that a dig is resumed.
- A tab catches up with the others before it moves, and leaves a floor alone if they've restored it.
- A damaged save costs only the floors whose entries can't be read, and those begin afresh. The page
  says so until the player dismisses that or makes a move, and then it saves.
- A copy of the old text is kept only if the move fits too. A damaged one goes under
  `journal.unread`, with U+FFFD for any half of a surrogate pair.

## Limits

- A hint's outline or a traced clash's ring can cover a mark's number.
- On a phone, "Next clash" doesn't move the trace after a tap with Look.
- Damage that can still be read, such as a changed digit or a misspelled id, brings no notice. It
  can turn one floor's id into another's. If a damaged save has two entries for a floor, the one
  with more stars is kept, or else the one with more moves.
- Two tabs that move within about 16 milliseconds can lose a move, even at different floors, since a
  browser has no lock on this storage.
- Look's caption can need scrolling in a narrow window.
- H does nothing on a Russian keyboard layout.
- A hint's sentence can cover "Hide my theory" in a short window.
- A click before the browser gives a lost canvas back can spend a slab.

Stet's pages are experimental, and the game has only been tried in Chromium.

## The code

The code is in site/src, with each file's tests beside it and the longer lemmas in proofs/.

| Part | Files |
|-|-|
| The rules | grid, color, symmetry, spread, reading, floor, site, dig, survey, doubt, quick_count, tool, journal, salvage |
| Floors and help | villa, rescue, ornament, sites, planner, hint, advice, words |
| The page's state | game, saving, address, looking, hand, presses, keys, motion |
| The views | app, board, toolbar, theory_button, notebook, hint_button, mark_list, clash_card, verdict, gallery, help |
| The canvas | paint/, which reads the colors that it shares from site/style.css |
| What the tests share | helpers.tests, sample_digs.tests |

A lot comes from its number alone, so a change to rescue.stet, ornament.stet or planner.stet could
change the floors behind shared addresses and saved digs. sites.tests compares every floor with the
first release's fingerprints in golden/, and new floors need new addresses. Those tests run as
native code, and `slow/sites_in_javascript.sh` runs them in JavaScript, as players get them.

The scripts in test/ drive Chromium themselves, for what a page test can't do: a page that stays
zoomed in, half a surrogate pair in the save, and a graphics restart.

The page uses Stet's look, icons, dialogs, tooltips, shortcuts and undo, and a toast for a damaged
save. The news of a move isn't a toast, since it belongs in the caption that previewed it. It leaves
extra/zoomable, which pans on a drag, since a drag here places a mark, and a phone's own pinch zoom
is left on instead. It also leaves tabs, since the tools have no panels, and extra/data_table, since
the gallery's lots have no columns.
