// What would change if one mark were switched off. It's all worked out from a Sight, which has no
// floor in it, so none of it can give away a buried tile.
import ./color { Color }
import ./dig { Dig, Mark, symmetries_on }
import ./grid { Cell, Grid, Slab, is_in_reading_order }
import ./quick_count { count_clashes }
import ./spread { Spread, Tile }
import ./survey { Survey }
import ./symmetry { Symmetry }

// What the player can see of a dig.
pub type Sight { grid: Grid, dug: Map<Cell, Color>, marks: List<Mark>, liftable: List<Slab> }
  claim every cell, _ in @dug { @grid.has(cell) }

pub fn Sight.new(dig: Dig) -> Sight {
  grid = dig.site.floor.grid
  liftable = grid.slabs().filter(slab => dig.refusal(slab) is none)
  Sight { grid, dug: dig.excavated(), marks: dig.marks, liftable }
}

fn Sight.symmetries_without(self, row: Int) -> List<Symmetry> {
  var marks = copy @marks
  marks[row].is_on = false
  symmetries_on(marks)
}

// For each row, how many clashes would be left with its mark alone switched off. It's none for a
// mark that's off, and for all of them while nothing clashes.
pub fn Sight.clashes_without_each(self) -> List<Int?> {
  has_clashes = count_clashes(@grid, @dug, symmetries_on(@marks)) > 0
  List.filled_by(@marks.size, row => if has_clashes and @marks[row].is_on {
    count_clashes(@grid, @dug, @symmetries_without(row))
  } else {
    none
  })
}

// The rows without which there would be no clashes, in order.
pub fn suspects(clashes_without: [Int?]) -> List<Int> {
  claim every row: Int {
    result.has(row) == (0 <= row < clashes_without.size and clashes_without[row] == 0)
  }

  claim every i in 1..result.size { result[i - 1] < result[i] }

  var rows = List<Int>()
  for row, clashes in clashes_without {
    if clashes == 0 { rows.push(row) }
  }

  rows
}

// A test of one row's mark: the cells that rest on it, and the slab to lift for most of them.
pub data Probe { row: Int, cells: List<Cell>, slab: Slab? }

pub fn Sight.probe(self, row: Int) -> Probe {
  whole = Spread(@grid, @dug, symmetries_on(@marks))
  rest = Spread(@grid, @dug, @symmetries_without(row))
  cells = @grid.cells().filter(cell => not @dug.has(cell) and loses_a_color(cell, whole, rest))
  Probe { row, cells, slab: best_slab(cells, @liftable) }
}

fn loses_a_color(cell: Cell, whole: Spread, rest: Spread) -> Bool {
  Color.all.any(
    color => whole.leads.has(Tile { cell, color }) and not rest.leads.has(Tile { cell, color })
  )
}

pub fn count_under(slab: Slab, cells: [Cell]) -> Int { cells.count(cell => cell.slab() == slab) }

// Ties go to the top row, and then to the left.
fn best_slab(cells: [Cell], choices: [Slab]) -> Slab? {
  best = try choices.min_by(slab => (-count_under(slab, cells), slab.row, slab.column))
  if count_under(best, cells) > 0 { best } else { none }
}

// `later` is the dig with just this row's mark switched off.
spec fn is_without(later: Dig, dig: Dig, row: Int) -> Bool {
  identical(later.site, dig.site)
    and later.lifted == dig.lifted
    and later.marks.size == dig.marks.size
    and every i, mark in dig.marks {
      later.marks[i] == if i == row { Mark { ..mark, is_on: false } } else { mark }
    }
}

// A row's count is the one that the notebook would show once its mark was switched off.
pub proof fn a_count_comes_true(dig: Dig, row: Int, later: Dig) {
  require 0 <= row < dig.marks.size and is_without(later, dig, row)
  claim Sight(dig).clashes_without_each().size == dig.marks.size
  claim if dig.marks[row].is_on and Survey(dig.spread()).clash_count() > 0 {
    Sight(dig).clashes_without_each()[row] == Survey(later.spread()).clash_count()
  } else {
    Sight(dig).clashes_without_each()[row] is none
  }
}

// When there are clashes and just one mark that's on is false, it's among the suspects.
pub proof fn a_lone_false_mark_is_a_suspect(dig: Dig, row: Int) {
  require 0 <= row < dig.marks.size and dig.marks[row].is_on
  require every i, mark in dig.marks {
    i == row or not mark.is_on or dig.site.floor.obeys(mark.symmetry)
  }

  require Survey(dig.spread()).clash_count() > 0
  claim suspects(Sight(dig).clashes_without_each()).has(row)
}

// A test picks out just the buried cells that would lose a predicted color without the mark.
pub proof fn a_test_finds_what_rests_on_a_mark(dig: Dig, row: Int, later: Dig, cell: Cell) {
  require 0 <= row < dig.marks.size and is_without(later, dig, row)
  claim Sight(dig).probe(row).row == row and is_in_reading_order(Sight(dig).probe(row).cells)
  claim Sight(dig).probe(row).cells.has(cell)
    == (dig.site.floor.grid.has(cell) and not dig.is_open(cell.slab()) and any color: Color {
      dig.spread().leads.has(Tile { cell, color })
        and not later.spread().leads.has(Tile { cell, color })
    })
}

// Its slab can be lifted and has some of those cells. No other that can be lifted has more, nor as
// many and comes first. There's no slab only if none that can be lifted has any.
pub proof fn a_test_outlines_the_best_slab(dig: Dig, row: Int, probe: Probe, other: Slab) {
  require 0 <= row < dig.marks.size and probe == Sight(dig).probe(row)
  claim if probe.slab is some(slab) {
    dig.refusal(slab) is none and probe.cells.any(cell => cell.slab() == slab)
  }

  claim if dig.refusal(other) is none {
    theirs = probe.cells.count(cell => cell.slab() == other)
    if probe.slab is some(slab) {
      ours = probe.cells.count(cell => cell.slab() == slab)
      theirs < ours or (theirs == ours and (slab.row, slab.column) <= (other.row, other.column))
    } else {
      theirs == 0
    }
  }
}

// Whatever is still buried, two digs that look alike have the same counts, suspects and tests.
pub proof fn nothing_is_given_away(one: Dig, other: Dig, row: Int) {
  require one.site.floor.grid == other.site.floor.grid and one.excavated() == other.excavated()
  require one.site.opened == other.site.opened and one.lifted == other.lifted
  require one.site.cars == other.site.cars and one.site.permit == other.site.permit
  require one.marks == other.marks
  claim Sight(one).clashes_without_each() == Sight(other).clashes_without_each()
  claim if 0 <= row < one.marks.size { Sight(one).probe(row) == Sight(other).probe(row) }
}
