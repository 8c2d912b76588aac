// What would change if one mark were switched off. It's all worked out from a Sight, which has no
// floor in it, so none of it can give away a buried tile.
import ./color { Color }
import ./dig { Dig, Mark, symmetries_on }
import ./grid { Cell, Grid, Slab, is_in_reading_order }
import ./quick_count { count_clashes }
import ./spread { Spread, Tile, true_symmetries_predict_truly }
import ./survey { Survey }
import ./symmetry { Symmetry }

part proofs/doubt

// What the player can see of a dig.
pub type Sight { grid: Grid, dug: Map<Cell, Color>, marks: List<Mark>, liftable: List<Slab> }
  claim every cell, _ in @dug { @grid.has(cell) }

pub fn Sight.new(dig: Dig) -> Sight {
  claim result.grid == dig.site.floor.grid and identical(result.dug, dig.excavated())
  claim result.marks == dig.marks
  claim every slab: Slab { result.liftable.has(slab) == (dig.refusal(slab) is none) }

  Sight {
    grid: dig.site.floor.grid,
    dug: dig.excavated(),
    marks: dig.marks,
    liftable: dig.liftable_slabs(),
  }
}

fn Sight.symmetries_without(self, row: Int) -> List<Symmetry> {
  require 0 <= row < @marks.size
  claim result == symmetries_on(switched_off(@marks, row))

  var marks = copy @marks
  marks[row].is_on = false
  symmetries_on(marks)
}

// For each row, how many clashes would be left with its mark alone switched off. It's none for a
// mark that's off, and for all of them while nothing clashes.
pub fn Sight.clashes_without_each(self) -> List<Int?> {
  claim result.size == @marks.size
  claim every whole: Spread {
    if @spreads_to(whole, @marks) {
      every row, mark in @marks {
        (result[row] is not none) == (mark.is_on and whole.disputed_cells() > 0)
      }
    }
  }

  claim every row, count in result {
    every rest: Spread {
      if count is not none and @spreads_to(rest, switched_off(@marks, row)) {
        count == rest.disputed_cells()
      }
    }
  }

  has_clashes = count_clashes(@grid, @dug, symmetries_on(@marks)) > 0
  List.filled_by(@marks.size, row => if has_clashes and @marks[row].is_on {
    count_clashes(@grid, @dug, @symmetries_without(row))
  } else {
    none
  })
}

// The rows without which there would be no clashes, in order.
pub fn suspects(clashes_without: [Int?]) -> List<Int> {
  claim every row: Int {
    result.has(row) == (0 <= row < clashes_without.size and clashes_without[row] == 0)
  }

  claim every i in 1..result.size { result[i - 1] < result[i] }

  var rows = List<Int>()
  for row, clashes in clashes_without {
    if clashes == 0 { rows.push(row) }
  }

  rows
}

// A test of one row's mark: the cells that rest on it, and the slab to lift for most of them.
pub data MarkTest { row: Int, cells: List<Cell>, slab: Slab? }

pub fn Sight.test_mark(self, row: Int) -> MarkTest {
  require 0 <= row < @marks.size
  claim result.row == row and is_in_reading_order(result.cells)

  whole = Spread(@grid, @dug, symmetries_on(@marks))
  rest = Spread(@grid, @dug, @symmetries_without(row))
  cells = @grid.cells().filter(cell => not @dug.has(cell) and loses_a_color(cell, whole, rest))
  MarkTest { row, cells, slab: best_slab(cells, @liftable) }
}

fn loses_a_color(cell: Cell, whole: Spread, rest: Spread) -> Bool {
  claim result == (any color: Color {
    whole.leads.has(Tile { cell, color }) and not rest.leads.has(Tile { cell, color })
  })

  Color.all.any(
    color => whole.leads.has(Tile { cell, color }) and not rest.leads.has(Tile { cell, color })
  )
}

pub fn count_under(slab: Slab, cells: [Cell]) -> Int { cells.count(cell => cell.slab() == slab) }

// Ties go to the top row, and then to the left.
fn best_slab(cells: [Cell], choices: [Slab]) -> Slab? {
  best = try choices.min_by(slab => (-count_under(slab, cells), slab.row, slab.column))
  if count_under(best, cells) > 0 { best } else { none }
}
