// Carries the excavated tiles across the floor, by every chain of the marked symmetries. This file
// is given only what has been dug up, so a prediction can't give away a buried tile.
import ./color { Color }
import ./grid { Cell, Grid }
import ./symmetry { Symmetry }

pub data Tile { cell: Cell, color: Color }

// How a tile was predicted: from which excavated cell, in how many steps, and from which cell the
// last of those was taken. An excavated tile is its own source, in no steps.
pub data Lead { source: Cell, steps: Size, previous: Cell }

// Each color spreads by itself, so a cell may be predicted in several, and none can hide another.
pub type Spread {
  pub readonly grid: Grid,
  pub readonly dug: Map<Cell, Color>,
  pub readonly symmetries: List<Symmetry>,
  pub readonly leads: Map<Tile, Lead>,
}
  // No prediction is missed.
  claim every cell, color in @dug { @leads.has(Tile { cell, color }) }
  claim every tile, _ in @leads { is_passed_on(tile, @leads, @symmetries, @grid) }
  // None is made up.
  claim every tile, lead in @leads { is_founded(tile, lead, @leads, @symmetries, @grid, @dug) }

// Wherever a symmetry takes the tile on the floor, forward or back, its color is predicted too.
spec fn is_passed_on(
  tile: Tile,
  leads: Map<Tile, Lead>,
  symmetries: [Symmetry],
  grid: Grid,
) -> Bool {
  every symmetry in symmetries {
    (not grid.has(symmetry.image(tile.cell))
        or leads.has(Tile { cell: symmetry.image(tile.cell), color: tile.color }))
      and (not grid.has(symmetry.preimage(tile.cell))
        or leads.has(Tile { cell: symmetry.preimage(tile.cell), color: tile.color }))
  }
}

// The source was dug up in this color, and the lead is one marked symmetry further from it than
// another lead is.
spec fn is_founded(
  tile: Tile,
  lead: Lead,
  leads: Map<Tile, Lead>,
  symmetries: [Symmetry],
  grid: Grid,
  dug: Map<Cell, Color>,
) -> Bool {
  if dug.get(lead.source) != tile.color { return false }
  if lead.steps == 0 { return lead.source == tile.cell }
  earlier = leads.get(Tile { cell: lead.previous, color: tile.color }) else return false
  grid.has(tile.cell)
    and earlier.source == lead.source
    and earlier.steps == lead.steps - 1
    and symmetries.any(symmetry => symmetry.links(lead.previous, tile.cell))
}

pub fn Spread.new(grid: Grid, dug: Map<Cell, Color>, symmetries: [Symmetry]) -> Spread {
  claim result.grid == grid and result.dug == dug and result.symmetries == symmetries

  var leads = Map<Tile, Lead>()
  for cell, color in dug {
    invariant every tile, lead in leads {
      dug.get(tile.cell) == tile.color and lead.source == tile.cell and lead.steps == 0
    }

    leads[Tile { cell, color }] = Lead { source: cell, steps: 0, previous: cell }
  }

  // A map keeps its order, so it serves as the queue, and each lead is a shortest one.
  var done = 0
  while done < leads.size {
    invariant every i in 0..done { is_passed_on(leads.key_at(i), leads, symmetries, grid) }
    invariant every tile, lead in leads { is_founded(tile, lead, leads, symmetries, grid, dug) }

    pass_on(edit leads, copy leads.key_at(done), symmetries, grid)
    done += 1
  }

  Spread { grid, dug, symmetries, leads }
}

fn pass_on(edit leads: Map<Tile, Lead>, tile: Tile, symmetries: [Symmetry], grid: Grid) {
  require leads.has(tile)
  claim is_passed_on(tile, leads, symmetries, grid)
  claim leads.size >= old leads.size
  claim every i in 0..old leads.size { leads.key_at(i) == (old leads).key_at(i) }
  claim every earlier, lead in old leads { leads.get(earlier) == lead }
  claim every next, lead in leads {
    (old leads).has(next)
      or (next.color == tile.color
        and grid.has(next.cell)
        and lead.source == leads[tile].source
        and lead.steps == leads[tile].steps + 1
        and lead.previous == tile.cell
        and symmetries.any(symmetry => symmetry.links(tile.cell, next.cell)))
  }

  lead = copy leads[tile]
  onward = Lead { source: lead.source, steps: lead.steps + 1, previous: tile.cell }
  for symmetry in symmetries {
    for cell in [symmetry.image(tile.cell), symmetry.preimage(tile.cell)] {
      next = Tile { cell, color: tile.color }
      if grid.has(cell) and not leads.has(next) { leads[next] = onward }
    }
  }
}

// Which of the symmetries carried a prediction from its source, by their places in the list.
pub fn Spread.carriers(self, tile: Tile) -> List<Int> {
  require @leads.has(tile)

  var carriers = List<Int>(), cell = tile.cell
  for _ in 0..@leads[tile].steps {
    previous = @leads[Tile { cell, color: tile.color }].previous
    carrier = @symmetries.find_where(symmetry => symmetry.links(previous, cell))
      else panic("every lead is founded on a symmetry")
    if not carriers.has(carrier) { carriers.push(carrier) }
    cell = previous
  }

  carriers.sorted()
}

// A theory that's true of the floor never predicts a wrong color, so it never clashes either.
pub proof fn true_symmetries_predict_truly(spread: Spread, floor: Map<Cell, Color>, tile: Tile) {
  require every cell: Cell { floor.has(cell) == spread.grid.has(cell) }
  require every cell, color in spread.dug { floor.get(cell) == color }
  require every symmetry in spread.symmetries {
    every from, color in floor {
      every to, other in floor { not symmetry.links(from, to) or color == other }
    }
  }

  require spread.leads.has(tile)
  decreases spread.leads[tile].steps
  claim floor.get(tile.cell) == tile.color

  lead = spread.leads[tile]
  if lead.steps > 0 {
    true_symmetries_predict_truly(spread, floor, Tile { cell: lead.previous, color: tile.color })
  }
}
