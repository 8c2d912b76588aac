// Carries the excavated tiles across the floor, by every chain of the marked symmetries. This file
// is given only what has been dug up, so a prediction can't give away a buried tile.
import ./color { Color }
import ./grid { Cell, Grid }
import ./symmetry { Symmetry }

pub data Tile { cell: Cell, color: Color }

// How a tile was predicted: from which excavated cell, in how many steps, and from which cell the
// last of those was taken. An excavated tile is its own source, in no steps.
pub data Lead { source: Cell, steps: Size, previous: Cell }

// Each color spreads by itself, so a cell may be predicted in several, and none can hide another.
pub type Spread {
  pub readonly grid: Grid,
  pub readonly dug: Map<Cell, Color>,
  pub readonly symmetries: List<Symmetry>,
  pub readonly leads: Map<Tile, Lead>,
}
  // No prediction is missed.
  claim every cell, color in @dug { @leads.has(Tile { cell, color }) }
  claim every tile, _ in @leads { is_passed_on(tile, @leads, @symmetries, @grid) }
  // None is made up.
  claim every tile, lead in @leads { is_founded(tile, lead, @leads, @symmetries, @grid, @dug) }
  // None goes the long way round.
  claim every tile, lead in @leads { lead.steps == 0 or @dug.get(tile.cell) != tile.color }
  claim has_no_detour(@leads, @symmetries)

// Wherever a symmetry takes the tile on the floor, forward or back, its color is predicted too.
spec fn is_passed_on(
  tile: Tile,
  leads: Map<Tile, Lead>,
  symmetries: [Symmetry],
  grid: Grid,
) -> Bool {
  every symmetry in symmetries {
    every cell: Cell {
      if grid.has(cell) and symmetry.ties(tile.cell, cell) {
        leads.has(Tile { cell, color: tile.color })
      }
    }
  }
}

// The source was dug up in this color, and the lead is one marked symmetry further from it than
// another lead is.
spec fn is_founded(
  tile: Tile,
  lead: Lead,
  leads: Map<Tile, Lead>,
  symmetries: [Symmetry],
  grid: Grid,
  dug: Map<Cell, Color>,
) -> Bool {
  if dug.get(lead.source) != tile.color { return false }
  if lead.steps == 0 { return lead.source == tile.cell }
  earlier = leads.get(Tile { cell: lead.previous, color: tile.color }) else return false
  grid.has(tile.cell)
    and earlier.source == lead.source
    and earlier.steps == lead.steps - 1
    and symmetries.any(symmetry => symmetry.ties(lead.previous, tile.cell))
}

// Where a symmetry links two predictions of one color, neither is two steps further than the other.
spec fn has_no_detour(leads: Map<Tile, Lead>, symmetries: [Symmetry]) -> Bool {
  every from, near in leads {
    every to, far in leads {
      every symmetry in symmetries {
        if from.color == to.color and symmetry.ties(from.cell, to.cell) {
          far.steps <= near.steps + 1
        }
      }
    }
  }
}

pub fn Spread.new(grid: Grid, dug: Map<Cell, Color>, symmetries: [Symmetry]) -> Spread {
  claim result.grid == grid and result.dug == dug and result.symmetries == symmetries

  var leads = Map<Tile, Lead>()
  for cell, color in dug {
    invariant every tile, lead in leads {
      dug.get(tile.cell) == tile.color and lead.source == tile.cell and lead.steps == 0
    }

    leads[Tile { cell, color }] = Lead { source: cell, steps: 0, previous: cell }
  }

  // A map keeps its order, so it serves as the queue, and each lead is a shortest one.
  var done = 0
  while done < leads.size {
    invariant every i in 0..done { is_passed_on(leads.key_at(i), leads, symmetries, grid) }
    invariant every tile, lead in leads { is_founded(tile, lead, leads, symmetries, grid, dug) }

    // No lead so far could be shortened, and no later one will change that.
    invariant has_no_detour(leads, symmetries)

    // The queue is in order of steps, and nothing in it is more than one beyond its head.
    invariant every j in 0..leads.size {
      every i in 0..j { steps_at(leads, i) <= steps_at(leads, j) }
    }

    invariant every i in done..leads.size {
      every _, lead in leads { lead.steps <= steps_at(leads, i) + 1 }
    }

    spec before = leads
    spec head = steps_at(leads, done)

    // So whatever is nearer than the head has had its turn.
    prove every tile, lead in leads {
      lead.steps >= head or is_passed_on(tile, leads, symmetries, grid)
    }

    pass_on(edit leads, copy leads.key_at(done), symmetries, grid)
    proof adds_no_detour(before, leads, head, symmetries, grid)
    done += 1
  }

  Spread { grid, dug, symmetries, leads }
}

// A lead that's nearer than the head of the queue has been passed on, so no new one is linked to
// it.
proof fn adds_no_detour(
  before: Map<Tile, Lead>,
  after: Map<Tile, Lead>,
  head: Int,
  symmetries: [Symmetry],
  grid: Grid,
) {
  require has_no_detour(before, symmetries)
  require every tile, lead in before {
    after.get(tile) == lead
      and lead.steps <= head + 1
      and (lead.steps >= head or is_passed_on(tile, before, symmetries, grid))
  }

  require every tile, lead in after {
    before.has(tile) or (grid.has(tile.cell) and lead.steps == head + 1)
  }

  claim has_no_detour(after, symmetries)
}

spec fn steps_at(leads: Map<Tile, Lead>, place: Int) -> Int {
  require 0 <= place < leads.size

  leads[leads.key_at(place)].steps
}

fn pass_on(edit leads: Map<Tile, Lead>, tile: Tile, symmetries: [Symmetry], grid: Grid) {
  require leads.has(tile)
  claim is_passed_on(tile, leads, symmetries, grid)
  claim leads.size >= old leads.size
  claim every i in 0..old leads.size { leads.key_at(i) == (old leads).key_at(i) }
  claim every earlier, lead in old leads { leads.get(earlier) == lead }
  claim every next, lead in leads {
    (old leads).has(next)
      or (next.color == tile.color
        and grid.has(next.cell)
        and lead.source == leads[tile].source
        and lead.steps == leads[tile].steps + 1
        and lead.previous == tile.cell
        and symmetries.any(symmetry => symmetry.ties(tile.cell, next.cell)))
  }

  lead = copy leads[tile]
  onward = Lead { source: lead.source, steps: lead.steps + 1, previous: tile.cell }
  for symmetry in symmetries {
    for cell in [symmetry.image(tile.cell), symmetry.preimage(tile.cell)] {
      next = Tile { cell, color: tile.color }
      if grid.has(cell) and not leads.has(next) { leads[next] = onward }
    }
  }
}

// The type's claims leave only one set of predictions for a spread of these tiles by these marks.
pub spec fn Spread.is_of(self, grid: Grid, dug: Map<Cell, Color>, symmetries: [Symmetry]) -> Bool {
  @grid == grid and @dug == dug and @symmetries == symmetries
}

pub spec fn Spread.is_disputed(self, cell: Cell) -> Bool {
  any one: Color {
    any other: Color {
      one != other
        and @leads.has(Tile { cell, color: one })
        and @leads.has(Tile { cell, color: other })
    }
  }
}

// How many cells are predicted in two colors or more.
pub spec fn Spread.disputed_cells(self) -> Int { @grid.cells().count(cell => @is_disputed(cell)) }

// Whether these cells start at one that was dug up in the tile's color, and get to the tile by one
// marked symmetry at a time without leaving the floor. This is what it means to predict a tile.
pub spec fn Spread.is_chain_to(self, tile: Tile, cells: [Cell]) -> Bool {
  cells.size > 0
    and @dug.get(cells[0]) == tile.color
    and cells[cells.size - 1] == tile.cell
    and every i in 1..cells.size {
      @grid.has(cells[i]) and @symmetries.any(symmetry => symmetry.ties(cells[i - 1], cells[i]))
    }
}

// The cells that a prediction passed through, from its source.
pub spec fn Spread.trail(self, tile: Tile) -> [Cell] {
  require @leads.has(tile)
  decreases @leads[tile].steps
  claim @is_chain_to(tile, result)
  claim result.size == @leads[tile].steps + 1 and result[0] == @leads[tile].source

  lead = @leads[tile]
  if lead.steps == 0 { return [tile.cell] }
  @trail(Tile { cell: lead.previous, color: tile.color }) + [tile.cell]
}

// Whatever a chain reaches is predicted, in no more steps than that chain takes.
pub proof fn no_chain_is_shorter(spread: Spread, tile: Tile, cells: [Cell]) {
  require spread.is_chain_to(tile, cells)
  decreases cells.size
  claim spread.leads.has(tile) and spread.leads[tile].steps <= cells.size - 1

  if cells.size > 1 {
    no_chain_is_shorter(
      spread,
      Tile { cell: cells[cells.size - 2], color: tile.color },
      cells[..cells.size - 1],
    )
  }
}

// Which of the symmetries carried a prediction from its source, by their places in the list.
pub fn Spread.carriers(self, tile: Tile) -> List<Int> {
  require @leads.has(tile)
  spec trail = @trail(tile)
  claim every place in result { 0 <= place < @symmetries.size }

  // They're enough for each step of the trail, and each of them takes one.
  claim every i in 1..trail.size {
    result.any(place => @symmetries[place].ties(trail[i - 1], trail[i]))
  }

  claim every place in result {
    any i in 1..trail.size { @symmetries[place].ties(trail[i - 1], trail[i]) }
  }

  var carriers = List<Int>(), cell = tile.cell
  for back in 0..@leads[tile].steps {
    invariant @leads.has(Tile { cell, color: tile.color })
    invariant @trail(Tile { cell, color: tile.color }) == trail[..trail.size - back]
    invariant every place in carriers { 0 <= place < @symmetries.size }
    invariant every i in trail.size - back..trail.size {
      carriers.any(place => @symmetries[place].ties(trail[i - 1], trail[i]))
    }

    invariant every place in carriers {
      any i in 1..trail.size { @symmetries[place].ties(trail[i - 1], trail[i]) }
    }

    previous = @leads[Tile { cell, color: tile.color }].previous
    carrier = @symmetries.find_where(symmetry => symmetry.links(previous, cell))
      else panic("every lead is founded on a symmetry")
    if not carriers.has(carrier) { carriers.push(carrier) }
    cell = previous
  }

  carriers.sorted()
}

// A theory that's true of the floor never predicts a wrong color, so it never clashes either.
pub proof fn true_symmetries_predict_truly(spread: Spread, floor: Map<Cell, Color>, tile: Tile) {
  require every cell: Cell { floor.has(cell) == spread.grid.has(cell) }
  require every cell, color in spread.dug { floor.get(cell) == color }
  require every symmetry in spread.symmetries {
    every from, color in floor {
      every to, other in floor { not symmetry.ties(from, to) or color == other }
    }
  }

  require spread.leads.has(tile)
  decreases spread.leads[tile].steps
  claim floor.get(tile.cell) == tile.color

  lead = spread.leads[tile]
  if lead.steps > 0 {
    true_symmetries_predict_truly(spread, floor, Tile { cell: lead.previous, color: tile.color })
  }
}
