// What the counts, the suspects and the tests say about the dig that a Sight was taken of.
part of doubt

spec fn switched_off(marks: [Mark], row: Int) -> [Mark] {
  require 0 <= row < marks.size

  marks.with_item_at(row, Mark { ..marks[row], is_on: false })
}

spec fn Sight.spreads_to(self, spread: Spread, marks: [Mark]) -> Bool {
  spread.is_of(@grid, @dug, symmetries_on(marks))
}

// `later` is the dig with just this row's mark switched off.
spec fn is_without(later: Dig, dig: Dig, row: Int) -> Bool {
  0 <= row < dig.marks.size
    and identical(later.site, dig.site)
    and later.lifted == dig.lifted
    and later.marks == switched_off(dig.marks, row)
}

// While there are clashes, each mark that's on has a count. It's the figure that the notebook would
// show once that mark was switched off.
pub proof fn a_count_comes_true(
  dig: Dig,
  row: Int,
  later: Dig,
  counts: List<Int?>,
  now: Survey,
  then: Survey,
) {
  require is_without(later, dig, row) and counts == Sight(dig).clashes_without_each()
  require identical(now.spread, dig.spread()) and identical(then.spread, later.spread())
  claim if dig.marks[row].is_on and now.clash_count() > 0 {
    counts[row] == then.clash_count()
  } else {
    counts[row] is none
  }

  prove Sight(dig).spreads_to(now.spread, dig.marks)
  prove Sight(dig).spreads_to(then.spread, switched_off(dig.marks, row))
}

// When there are clashes and just one mark that's on is false, it's among the suspects.
pub proof fn a_lone_false_mark_is_a_suspect(
  dig: Dig,
  row: Int,
  later: Dig,
  counts: List<Int?>,
  now: Survey,
  then: Survey,
) {
  require is_without(later, dig, row) and counts == Sight(dig).clashes_without_each()
  require identical(now.spread, dig.spread()) and identical(then.spread, later.spread())
  require now.clash_count() > 0 and dig.marks[row].is_on
  require every i, mark in dig.marks {
    i == row or not mark.is_on or dig.site.floor.obeys(mark.symmetry)
  }

  claim suspects(counts).has(row)

  a_count_comes_true(dig, row, later, counts, now, then)
  prove every mark in later.marks { not mark.is_on or dig.site.floor.obeys(mark.symmetry) }
  prove every symmetry in then.spread.symmetries { dig.site.floor.obeys(symmetry) }
  prove every tile, _ in then.spread.leads {
    dig.site.floor.tiles.get(tile.cell) == tile.color
  } by {
    true_symmetries_predict_truly(then.spread, dig.site.floor.tiles, tile)
  }

  prove then.spread.disputed_cells() == 0
}

// A test picks out just the buried cells that would lose a predicted color without the mark.
pub proof fn a_test_finds_what_rests_on_a_mark(
  dig: Dig,
  row: Int,
  later: Dig,
  mark_test: MarkTest,
  now: Spread,
  then: Spread,
  cell: Cell,
) {
  require is_without(later, dig, row) and mark_test == Sight(dig).test_mark(row)
  require identical(now, dig.spread()) and identical(then, later.spread())
  claim mark_test.cells.has(cell)
    == (dig.site.floor.grid.has(cell) and not dig.is_open(cell.slab()) and any color: Color {
      now.leads.has(Tile { cell, color }) and not then.leads.has(Tile { cell, color })
    })

  spec sight = Sight(dig)
  prove identical(now, Spread(sight.grid, sight.dug, symmetries_on(sight.marks)))
  prove identical(then, Spread(sight.grid, sight.dug, sight.symmetries_without(row)))
  prove mark_test.cells.has(cell)
    == (sight.grid.has(cell) and not sight.dug.has(cell) and loses_a_color(cell, now, then))
}

// Its slab can be lifted and has some of those cells. No other that can be lifted has more, nor as
// many and comes first. There's no slab only if none that can be lifted has any.
pub proof fn a_test_outlines_the_best_slab(dig: Dig, row: Int, mark_test: MarkTest, other: Slab) {
  require 0 <= row < dig.marks.size and mark_test == Sight(dig).test_mark(row)
  claim if mark_test.slab is some(slab) {
    dig.refusal(slab) is none and mark_test.cells.any(cell => cell.slab() == slab)
  }

  claim if dig.refusal(other) is none {
    theirs = mark_test.cells.count(cell => cell.slab() == other)
    if mark_test.slab is some(slab) {
      ours = mark_test.cells.count(cell => cell.slab() == slab)
      theirs < ours or (theirs == ours and (slab.row, slab.column) <= (other.row, other.column))
    } else {
      theirs == 0
    }
  }
}

// Whatever is still buried, two digs that look alike give the same Sight, and so the same counts,
// suspects and tests.
pub proof fn nothing_is_given_away(one: Dig, other: Dig) {
  require one.site.floor.grid == other.site.floor.grid
    and identical(one.excavated(), other.excavated())
  require one.site.opened == other.site.opened and one.lifted == other.lifted
  require one.site.cars == other.site.cars and one.site.permit == other.site.permit
  require one.marks == other.marks
  claim if Sight(one) returns sight { identical(Sight(other), sight) }
}
