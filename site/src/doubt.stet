// What would change if one mark were switched off. It's all worked out from a Sight, which has no
// floor in it, so none of it can give away a buried tile.
import ./color { Color }
import ./dig { Dig, Mark, symmetries_on }
import ./grid { Cell, Grid }
import ./quick_count { count_clashes }
import ./survey { Survey }
import ./symmetry { Symmetry }

// What the player can see of a dig.
pub type Sight { grid: Grid, dug: Map<Cell, Color>, marks: List<Mark> }
  claim every cell, _ in @dug { @grid.has(cell) }

pub fn Sight.new(dig: Dig) -> Sight {
  Sight { grid: dig.site.floor.grid, dug: dig.excavated(), marks: dig.marks }
}

fn Sight.symmetries_without(self, row: Int) -> List<Symmetry> {
  var marks = copy @marks
  marks[row].is_on = false
  symmetries_on(marks)
}

// For each row, how many clashes would be left with its mark alone switched off. It's none for a
// mark that's off, and for all of them while nothing clashes.
pub fn Sight.clashes_without_each(self) -> List<Int?> {
  has_clashes = count_clashes(@grid, @dug, symmetries_on(@marks)) > 0
  List.filled_by(@marks.size, row => if has_clashes and @marks[row].is_on {
    count_clashes(@grid, @dug, @symmetries_without(row))
  } else {
    none
  })
}

// The rows without which there would be no clashes, in order.
pub fn suspects(clashes_without: [Int?]) -> List<Int> {
  claim every row: Int {
    result.has(row) == (0 <= row < clashes_without.size and clashes_without[row] == 0)
  }

  claim every i in 1..result.size { result[i - 1] < result[i] }

  var rows = List<Int>()
  for row, clashes in clashes_without {
    if clashes == 0 { rows.push(row) }
  }

  rows
}

// `later` is the dig with just this row's mark switched off.
spec fn is_without(later: Dig, dig: Dig, row: Int) -> Bool {
  identical(later.site, dig.site)
    and later.lifted == dig.lifted
    and later.marks.size == dig.marks.size
    and every i, mark in dig.marks {
      later.marks[i] == if i == row { Mark { ..mark, is_on: false } } else { mark }
    }
}

// A row's count is the one that the notebook would show once its mark was switched off.
pub proof fn a_count_comes_true(dig: Dig, row: Int, later: Dig) {
  require 0 <= row < dig.marks.size and is_without(later, dig, row)
  claim Sight(dig).clashes_without_each().size == dig.marks.size
  claim if dig.marks[row].is_on and Survey(dig.spread()).clash_count() > 0 {
    Sight(dig).clashes_without_each()[row] == Survey(later.spread()).clash_count()
  } else {
    Sight(dig).clashes_without_each()[row] is none
  }
}

// When there are clashes and just one mark that's on is false, it's among the suspects.
pub proof fn a_lone_false_mark_is_a_suspect(dig: Dig, row: Int) {
  require 0 <= row < dig.marks.size and dig.marks[row].is_on
  require every i, mark in dig.marks {
    i == row or not mark.is_on or dig.site.floor.obeys(mark.symmetry)
  }

  require Survey(dig.spread()).clash_count() > 0
  claim suspects(Sight(dig).clashes_without_each()).has(row)
}
