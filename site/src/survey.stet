// The figures by which a player judges a theory. None of them looks under a slab.
import ./color { Color }
import ./grid { Cell, Slab }
import ./reading { Reading, read }
import ./spread { Spread, Tile }
import ./symmetry { Symmetry }

// A spread, and what it shows in every cell.
pub type Survey { pub readonly spread: Spread, pub readonly readings: List<Reading> }
  // There's one reading for each cell of the floor, and no other.
  claim @readings.map(reading => reading.cell) == @spread.grid.cells()
  claim every reading in @readings { reading == read(@spread, reading.cell) }

// How many checks came out each way.
pub data Tally { right: Int = 0, wrong: Int = 0 }

pub fn Survey.new(take spread: Spread) -> Survey {
  claim identical(result.spread, old spread)
  claim every cell: Cell {
    not result.spread.grid.has(cell) or result.readings.has(read(result.spread, cell))
  }

  readings = spread.grid.cells().map(cell => read(spread, cell))
  Survey { spread, readings }
}

pub fn Survey.drawn(self) -> Int {
  claim result == @readings.count(it => it.dug is not none or it.predictions.size == 1)

  @readings.count(reading => reading.color() is not none)
}

// It's rounded down, so that 100 means every cell.
pub fn Survey.percent_drawn(self) -> Int {
  spec cells = @spread.grid.width() * @spread.grid.height()
  claim result * cells <= 100 * @drawn() < (result + 1) * cells
  claim (result == 100) == (every reading in @readings { reading.color() is not none })

  100 * @drawn() / @readings.size
}

pub fn Survey.gaps(self) -> Int {
  // Each cell is drawn, blank, or buried and in dispute.
  claim result + @drawn() + @readings.count(it => it.dug is none and it.is_clash())
    == @readings.size

  @readings.count(reading => reading.predictions.is_empty())
}

// The blank cells, once they're few enough to be hard to find.
pub fn Survey.last_gaps(self) -> List<Cell> {
  claim result.size == if @gaps() <= 25 { @gaps() } else { 0 }
  claim if @gaps() <= 25 {
    every cell: Cell {
      result.has(cell) == (@spread.grid.has(cell) and read(@spread, cell).predictions.is_empty())
    }
  }

  if @gaps() > 25 { return [] }
  @readings.filter(reading => reading.predictions.is_empty()).map(reading => reading.cell)
}

pub fn Survey.clash_count(self) -> Int {
  claim result == @clashes().size
  claim result == @spread.disputed_cells()

  @readings.count(reading => reading.is_clash())
}

// Those with the shortest explanations come first.
pub fn Survey.clashes(self) -> List<Reading> {
  claim every reading in @readings { result.has(reading) == reading.is_clash() }
  claim is_permutation(result, @readings.filter(reading => reading.is_clash()))
  claim every cell: Cell {
    if @spread.grid.has(cell) and read(@spread, cell).is_clash() { result.has(read(@spread, cell)) }
  }

  clashes = @readings.filter(reading => reading.is_clash())
  clashes.sorted_by(clash => clash.predictions.sum(prediction => prediction.steps))
}

// The drawn cells that a symmetry would pair with a cell that's drawn in another color.
pub fn Survey.misfits(self, symmetry: Symmetry) -> List<Cell> {
  var misfits = Set<Cell>()
  for reading in @readings {
    color = reading.color() else continue
    twin = symmetry.image(reading.cell)
    if (read(@spread, twin).color() else color) != color {
      misfits.add(reading.cell)
      misfits.add(twin)
    }
  }

  @spread.grid.cells().filter(cell => misfits.has(cell))
}

pub fn Survey.gaps_under(self, slab: Slab) -> Int {
  slab.cells().count(cell => read(@spread, cell).predictions.is_empty())
}

// How the predicted cells of a slab fared, given the tiles that have now been dug up. One with a
// clash was given a wrong color, whatever is found there.
pub fn Survey.check(self, slab: Slab, dug: Map<Cell, Color>) -> Tally {
  // Every cell that wasn't blank is counted.
  claim result.right >= 0 and result.right + result.wrong + @gaps_under(slab) == slab.cells().size

  // The player is told of a mistake exactly when a wrong color was predicted there.
  claim (result.wrong == 0) == (every tile, _ in @spread.leads {
    tile.cell.slab() != slab or dug.get(tile.cell) == tile.color
  })

  wrong = slab.cells().count(cell => @is_disproved(cell, dug))
  Tally { right: slab.cells().size - @gaps_under(slab) - wrong, wrong }
}

fn Survey.is_disproved(self, cell: Cell, dug: Map<Cell, Color>) -> Bool {
  claim result
    == (any tile, _ in @spread.leads { tile.cell == cell and dug.get(cell) != tile.color })

  Color.all.any(color => @spread.leads.has(Tile { cell, color }) and dug.get(cell) != color)
}

// Of the pairs of excavated tiles that a symmetry lays on each other, how many match.
pub fn evidence(symmetry: Symmetry, dug: Map<Cell, Color>) -> Tally {
  var tally = Tally {}
  for cell, color in dug {
    twin = symmetry.image(cell)
    twin_color = dug.get(twin) else continue

    // A cell is no evidence for itself, and two that swap places count once.
    if symmetry.image(twin) == cell and (twin.y, twin.x) <= (cell.y, cell.x) { continue }
    tally.add(twin_color == color)
  }

  tally
}

fn Tally.add(edit self, is_right: Bool) {
  if is_right { @right += 1 } else { @wrong += 1 }
}
