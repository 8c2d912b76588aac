# Mosaic Under the Parking Lot

A puzzle game on a canvas. There's a Roman floor under the pavement, and your permit lets you lift
only a few slabs. Mark the mirrors, turns and repeats that you suspect, and the tiles that you've
seen are spread across the lot. Draw the whole floor correctly, and the pavement melts away.

There are ten floors drawn by hand, which teach the game, and 9,999 generated ones. Each has its own
address to share. Progress is kept in the browser.

    stet run --watch    # serves it at http://127.0.0.1:8080
    stet test           # needs Node 22.15 or later, and Chromium
    stet prove
    stet release        # writes the site to site/dist

It's written in Stet, whose pages are experimental. It has only been tried in Chromium.

## How to play

- **Dig** lifts a slab, to fill a gap or test a prediction. That can't be undone, and cars are in the way.
- **A mirror or a turn** follows the pointer, and a click marks it. Until then, the board previews
  what it would draw, or crosses the cells that it doesn't fit.
- **A repeat** is dragged from a tile to its twin.
- **Look** traces a cell's color back to its trench. A pink disc is a cell that's predicted in several
  colors, and a pink corner is an excavated tile that's contradicted.
- Marks are free, and can be removed or undone. The stars are for restoring the floor, keeping to
  par, and taking no hint.
- The keys 1 to 9 pick a tool, the arrows move it, and Enter uses it.

## The rules, and how they're checked

The proofs are about the rules' code, for calls that return. What the canvas and the notebook make
of their answers is only tested, by page tests that read back text and pixels.

| Rule | Proved | Only tested |
|-|-|-|
| Symmetries map whole cells onto cells. | Every symmetry that can be written down moves a cell's square exactly onto another's, one to one. | Snapping the pointer to the nearest one. |
| Excavated tiles are never overwritten. | The excavated tiles are the floor's own, under just the open slabs. Such a cell's color is the one that was dug up, whatever is predicted. | Which cells a slab covers, and painting them. |
| A cell predicted in two colors is marked with both sources. | No prediction is missed or made up. A cell lists every color that reaches it, each with an excavated tile of that color as its source. It's a clash exactly when there are two or more, and the list of clashes leaves none out. | The discs, flags and threads, and the words that name the sources. |
| Any symmetries that restore the right floor win. | A floor counts as restored exactly when each cell is dug up, or is predicted in its true color and no other. Symmetries that are true of the floor never predict a wrong color, and restore it once they reach every cell. | That the page asks this after each move, and shows the win. |
| Only a few slabs may be lifted. | A dig never exceeds its permit, lifts a slab twice or lifts one under a car. Any other slab on the site can be lifted. | Which slabs a car stands on, and the gestures. |

It's also proved that saving a dig never lowers its best stars. These are only tested: the figures,
the hints, the rest of saving, that each of the ten floors can be restored within par, and that
generated floors can be restored within their permits. The tests try 41 of those, and all 9,999 were
tried once by hand.

## Where the brief was silent

- Predictions follow any chain of marks, in either direction, as long as each step stays on the floor.
- If several excavated tiles predict the same color in a cell, the one that's fewest steps away is
  named as its source.
- A buried cell with a clash has no color, so it blocks a win even if one of its colors is right.
- A generated floor comes from its number alone. So a change to rescue.stet, ornament.stet or
  planner.stet changes the floors behind shared addresses and saved digs.

## The code

It's all in site/src, with each file's tests beside it.

| | |
|-|-|
| Rules | grid, color, symmetry, spread, reading, floor, site, dig, survey, tool, journal |
| Floors and help | villa, rescue, ornament, sites, planner, hint, advice, words |
| State | game, hand, keys, motion |
| Views | app, board, toolbar, notebook, mark_list, clash_card, verdict, gallery, help |
| The canvas | paint/ |

It uses Stet's look, icons, dialogs, tooltips, shortcuts and undo. It leaves extra/zoomable, which
pans on a drag, since a drag here places a mark. A phone's own pinch zoom is left on instead. It also
leaves toasts, since the news of a move belongs in the caption that previewed it, and tabs, since the
tools have no panels.
