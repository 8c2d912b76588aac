# Mosaic Under the Parking Lot

A puzzle game on a canvas. There's a Roman floor under the pavement, and your permit lets you lift
only a few slabs. Mark the mirrors, turns and repeats that you suspect, and the tiles that you've
seen are spread across the lot. Draw the whole floor correctly, and the pavement melts away.

There are ten floors drawn by hand, which teach the game, and 9,999 generated ones. Each has its own
address to share. Progress is kept in the browser.

    stet run --watch    # serves it at http://127.0.0.1:8080
    stet test --scripts # needs Node 22.15 or later, and Chromium
    stet prove
    stet release        # writes the site to site/dist

It's written in Stet, whose pages are experimental. It has only been tried in Chromium.

## What a player can rely on

- **Stars** are for one dig. Starting over begins a new one, with a fresh permit and no hint counted.
- **A finger lifts a slab only by tapping it.** With Dig, one that strays over 15 of the screen's pixels
  lifts nothing, even if it comes back, and a swipe scrolls or pans the page. Nor does one lift a slab
  if the page moves under it, as when it stops a coasting page. A tap may wobble, as long as it ends on
  the slab where it began. With any other tool, a finger slides that tool.
- **Repeat asks for a twin** only once a first tile has been chosen with it, and takes the next other
  tile that's chosen as that twin. Until then it asks for the first tile, and has no start dot. The
  tile under the mouse or the keys has a thin frame.
- **A clash** always has its disc or flag. When there are more than 16, their threads are faint, and
  Look and the notebook give both sources of any of them.
- **A chain of marks** stays on the floor, and may follow each mark in either direction. So near an
  edge, a quarter turn may need its half turn marked too.
- **A mark that's off** keeps its row, number and evidence, and is drawn faintly until the floor is
  restored. Every cell, figure, hint and win is as if it had been removed, and switching it on brings
  back exactly what was there. Switching is a move, and so is marking it again, which switches it on.
- **A suspect** is a mark that's on, and without which there would be no clashes. When there are
  clashes and just one mark that's on is false, it's among the suspects.
- **A test** of a mark picks out the buried cells that would lose a predicted color without it, and
  outlines the slab that has most of them, of those that can be lifted. Ties go to the top row, and
  then to the left. It ends with a move, a hint, Escape, its own button, a change of floor or hiding
  the theory.
- **Suspects and tests** never give away a buried tile, and cost no star. They'd be the same on any
  floor with the same open trenches, cars, permit and marks.
- **The last blank cells** stand out, once there are 25 or fewer, unless the theory is hidden.
- **A mark's number** hides no other's. A later mark's gives way, and stays on or beside its own sign
  while there's room.
- **Hiding the theory** takes the predicted colors, the marks, their numbers and the lit blank cells
  off the board, and unfades the cars. Clashes stay, as do a hint's outline and all the words and
  figures. It ends a test, and swaps a mirror, turn or repeat for Look. It isn't a move: it changes no
  mark, figure, star or save, and Undo passes over it.
- **A hidden theory comes back** as if it had never been hidden. That's on its button or H, a mirror,
  turn or repeat, Test, Hint, starting over, a change of floor or a reload. Other moves leave it
  hidden, unless they restore the floor, which then has no such button.
- **A hint** never marks a false symmetry. It goes by the mosaicist's symmetries while those can win,
  and then by any other mirror, turn or repeat that can be marked and is true of the whole floor,
  however few tiles it pairs. It says to start over only if none of those could win with the slabs
  that are left. Hints don't look for wins by false marks.
- **A hint's sentence** is scrolled onto the screen, and so is the board if the hint outlines a slab or
  makes a mark. In a short window the sentence rides up over the figures and the caption, to be seen
  with the board. If the two still don't fit, the sentence comes first.
- **A double click or tap on Hint** takes one hint and does nothing else. That covers any second press
  within half a second and 24 pixels, except a mouse's on Hint that the browser counts as a new click.
- **A damaged save** costs only the floors whose entries can't be read, and those begin afresh. The
  page says so until the player dismisses that or makes a move. It then saves, and keeps the damaged
  text under `journal.unread` if there's still room, with U+FFFD for any half of a surrogate pair. If
  damage turns one floor's id into another's, there's no telling which entry is which, and the one
  with more stars is kept, or else more moves. Damage that can still be read, such as a changed digit
  or a misspelled id, brings no notice.
- **After the browser's graphics restart,** the board and the gallery's pictures are painted again as
  they were, as soon as the browser gives their canvases back.
- **The next move is saved** whatever the old save holds, as long as the browser allows it and has room.
  A copy of the old text is kept only if the move fits too.
- **The gallery** lists every lot that's been begun, newest first. "Dig a new lot" never picks the lot
  that's open, and picks one that's been begun only when no other remains.
- **A trench's letter** is painted over every mark, and under every clash.
- **Two tabs** that move within a few milliseconds may lose one move, since a browser has no lock on
  this storage.

## Limits

- A hint's outline or a traced clash's ring can cover a mark's number.
- On a phone, "Next clash" doesn't move the trace after a tap with Look.

## How to play

- **Dig** lifts a slab, to fill a gap or test a prediction. That can't be undone, and cars are in the way.
- **A mirror or a turn** follows the pointer, and a click marks it. Until then, the board previews
  what it would draw, or crosses the cells that it doesn't fit.
- **A repeat** is dragged from a tile to its twin, or made by choosing each in turn.
- **Look** traces a cell's color back to its trench. A pink disc is a cell that's predicted in several
  colors, and a pink corner is an excavated tile that's contradicted.
- **A mark's row** has a switch, a Test button and, while there are clashes, how many would be left
  without it. A test's cells are blue and its slab is dashed. The last blank cells are green.
- **Hide my theory**, under the board, shows the stones without the marks and their predictions.
- Marks are free, and can be switched off, removed or undone. The stars are for restoring the floor,
  keeping to par, and taking no hint.
- The keys 1 to 9 pick a tool, the arrows move it, and Enter uses it. Escape ends a test, and H
  hides the theory or brings it back.

## The rules, and how they're checked

The proofs are about the code that works out each rule, and don't rule out a panic. The page around
that code is only tested: which rule a button or key calls, what it hands to that rule, and what the
canvas and the notebook make of the answer. Page tests read back text and pixels, and what's marked †
is checked after every event of every one. The known faults are under Limits, and REVIEWS.md has what each
review found at the time.

| Rule | Proved | Only tested |
|-|-|-|
| Symmetries map whole cells onto cells. | Every symmetry that can be written down moves a cell's square exactly onto another's, one to one. | Snapping the pointer to the nearest one, and that every mirror and turn through a floor can be marked, by the pointer or the keys. |
| Excavated tiles are never overwritten. | The excavated tiles are the floor's own, in just the cells that the open slabs cover. Such a cell's color is the one that was dug up, whatever is predicted. | Painting them. |
| A cell predicted in two colors is marked with both sources. | A cell lists a color, once, exactly when a chain of marks leads to it from an excavated tile of that color. It's a clash exactly when there are two or more, and the list of clashes has each such cell once and no other. | The discs, flags and threads, that no mark, letter or restored floor hides a disc or a flag, and the order of the list. |
| A color's source is the tile that's fewest steps away. | A chain of marks runs from the source to the cell, and no excavated tile of that color has a shorter one. The marks that are named make up that chain, and each of them is used. | The words that name the source, its trench and the marks. That no mark or tool paints over a trench's letter. |
| Any symmetries that restore the right floor win. | A dig is won exactly when each cell is dug up, or is predicted in its true color and no other. Symmetries that are true of the floor never predict a wrong color, and restore it once they reach every cell. A mark counts as a duplicate only if one that's on pairs the same cells. | That the page takes each mark and shows the win. That it declares a win just when its picture is the floor.† |
| A mark that's off counts for nothing. | A dig has the same predictions, sources, win and stars as it would with those marks removed. Switching changes only which marks are on, and switching back gives the same marks. Marking the very same symmetry again switches its row on, and adds no row. | That a switch acts on its own mark and no other. That a repeat from its other end counts as the same mark. The previews, the advice, the row numbers in a source, undo and redo, and the faint painting. |
| The suspects are right. | While there are clashes, each mark that's on has a count, and no other does. It's the number of clashes that there would be with that mark alone switched off. The suspects are the rows whose count is 0, in order. If just one mark that's on is false, it's among them. | The words, and that a suspect's row stands out. |
| A test finds what rests on a mark. | Its cells are just the buried ones that would lose a predicted color without that mark. Its slab can be lifted, and has the most of them, with ties going to the top and then the left. It has no slab only if none that can be lifted has any. | The words, that its painting hides no color or clash, and what ends it. That a test on show is never out of date.† |
| Suspects and tests give away no buried tile. | They're worked out from a record of what the player can see. That's the same for any two digs with the same size, trenches, excavated tiles, cars, permit and marks. | That the page shows nothing else with them. |
| The last blank cells and the marks' numbers can be seen. | The cells to light are just the blank ones when there are 25 or fewer, and otherwise none. Nothing is proved of the numbers. | Painting them. That the numbers are apart, on the board and off the letters, in 200 random sets of up to 30 marks. A hint's outline or a traced clash's ring can still cover one. |
| Hiding the theory is only a way of looking. | The code that hides it and brings it back never reads or writes the save. | That it changes no mark, figure or star, and that Undo passes over it. What's painted, what brings the theory back, and the layout on a phone. That a player who keeps hiding it has the same notebook, save and board as one who never does, in three games of ten shuffled moves. That it's never hidden with a test, a mark's tool or a restored floor.† |
| Only a few slabs may be lifted. | A dig never exceeds its permit, lifts a slab twice or lifts one of the two under a car. Any other slab on the site can be lifted while the permit lasts, and that changes nothing else. | The gestures, and the reason that's given for a refusal. That a pinch lifts nothing, and nor does a double click on a dialog, or a swipe in any direction, zoomed in or not. |
| Repeat takes the twin that it asks for. | Given the tile that's been chosen, if any, the tool aims at no other as a repeat's start. At any other tile of the floor, it aims at the repeat from the chosen tile to that one. | Which presses and keys choose a tile or drop it, the caption and the dot. That's in three games of shuffled taps, clicks and keys. |
| Stars are earned, and kept. | There are none without a win. A win has three, less one for going over par and one for a hint. Saving keeps the better of those and the floor's best so far. | That the page records a hint, and shows the stars. |
| A saved dig comes back as it was left. | A dig that's put in the journal is resumed with the same slabs, marks, switches and hint, and no other floor's entry changes. That leaves out marks with numbers over 1,000, which a tool can't make on the floor. | The journal's text, including the first release's, and the browser's storage. That a hint's marks are kept. That every move is saved.† That a tab catches up with the others before it moves, and leaves a floor alone if they've restored it. |
| Damage to one floor's save costs no other floor anything. | Nothing. | A slip at each byte of a save of three floors, longer damage that's drawn at random, and the text cut off at each length. The notice, and the text that's kept aside. That the next move is saved over half a surrogate pair or another odd unit, in each part of a save, and with no room to spare. |
| The board outlasts a graphics restart. | Nothing. | Each canvas's pixels, before and after Chromium's graphics process is crashed, in seven states of the page. |
| The figures are true. | The counts of drawn, blank and clashing cells agree with the predictions, and count each cell once. The share that's drawn is 100% only if every cell is. A slab's tally of predictions has a mistake exactly when one of them differs from the tile that it's checked against. | That a new trench is tallied against its own tiles, and the two numbers in that tally. A mark's evidence, and how many of a slab's cells are blank. The crosses on cells that a trial doesn't fit, and that a trial is always previewed or crossed.† |
| A hint is sound. | While a false mark is on, it names one, and it never calls any other mark false. A symmetry that it offers is either the mosaicist's and not yet on, or true of the floor. A slab that it offers can be lifted. It says to start over only if no true marks from its list could win with the slabs that are left. | That its list has just what the tools can mark. That the mosaicist's symmetries are true, and that following the hints from the start wins, on all ten floors and all 9,999 lots. That in random late digs at the ten floors and 24 lots, hints win if any true marks and slabs would, and otherwise say to start over. |
| A hint's answer can be seen. | Nothing. | Each kind of hint, in five windows. That a double click or tap shows and saves just what one press does, for three kinds. |
| No lot that's been begun is lost. | The list of begun lots has every lot that's in the journal, and no other. A new lot is drawn from a list that never has the open one, and has no begun one while another remains. | The order of the list, the gallery's links, and its layout on a phone. |
| An address always leads to the same floor. | Nothing. | The tiles, trenches, cars, permit and par of all ten floors and all 9,999 lots are compared with fingerprints of the first release. |
| Every floor can be restored within par. | Nothing. | All ten floors, and all 9,999 lots. |

A floor is also checked for gaps and clashes each time that it's laid from its motif, and saved slabs
are lifted again by the rules each time that a dig is resumed.

The tests of all the lots run as native code. `slow/sites_in_javascript.sh` checks their fingerprints
in JavaScript, as players get them, and the gate reads just one lot back from the page.

## Where the brief was silent

- If several excavated tiles predict the same color in a cell, the one that's fewest steps away is
  named as its source.
- A buried cell with a clash has no color, so it blocks a win even if one of its colors is right.
- A floor can be won with a clash among tiles that are all dug up. Their flags stay on the restored
  floor.
- A hint whose mark restores the floor is still announced, above the result.
- A test hides a hint and its outline, and they come back if the test ends without a move. A refused
  slab or a duplicate mark isn't a move, so it leaves a test standing.
- A test of one cell reads "1 cell rests on mark 1", and then "would test it" or "has it".
- Pressing Test scrolls the board into view, which matters on a phone.
- While a trial is previewed, the blank cells that are lit are the preview's.
- A hidden theory's clashes keep their discs, flags and threads, so the pavement isn't bare there. The
  brief says that a cell predicted in two colors is always marked with both sources.
- Hiding belongs to one tab. Another tab's moves leave the theory hidden, even if it starts over,
  unless they restore the floor.
- A generated floor comes from its number alone. So a change to rescue.stet, ornament.stet or
  planner.stet could change the floors behind shared addresses and saved digs, and sites.tests fails
  if it does. New floors need new addresses.

## The code

It's all in site/src, with each file's tests beside it, the first release's fingerprints and saved
text in golden/, and the longer lemmas in proofs/. The scripts in test/ drive Chromium themselves, for
what a page test can't do: a page that stays zoomed in, half a surrogate pair in the save, and a
graphics restart.

| | |
|-|-|
| Rules | grid, color, symmetry, spread, reading, floor, site, dig, survey, doubt, quick_count, tool, journal, salvage |
| Floors and help | villa, rescue, ornament, sites, planner, hint, advice, words |
| State | game, hand, keys, landing, motion |
| Views | app, board, toolbar, theory_button, notebook, hint_button, mark_list, clash_card, verdict, gallery, help |
| The canvas | paint/ |

It uses Stet's look, icons, dialogs, tooltips, shortcuts and undo, and a toast for a damaged save. The
news of a move isn't a toast, since it belongs in the caption that previewed it. It leaves
extra/zoomable, which pans on a drag, since a drag here places a mark. A phone's own pinch zoom is
left on instead. It also leaves tabs, since the tools have no panels, and extra/data_table, since the
lots in the gallery are only links, with no columns.
