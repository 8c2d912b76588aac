import ./floor { read_motif }
import ./grid { Grid }
import ./symmetry { Pivot }

fn tiles(picture: Str) -> Map<Cell, Color> { read_motif(picture, Cell { x: 0, y: 0 }) }

test "each pair of excavated tiles counts once as evidence" {
  expect evidence(:mirror(:upright(5)), tiles("rb.gr")) == Tally { right: 1, wrong: 1 }
  expect evidence(:repeat(-2, 0), tiles("rbrbb")) == Tally { right: 2, wrong: 1 }
  expect evidence(:repeat(9, 0), tiles("rbrbb")) == Tally {}
  turn = Symmetry.quarter_turn(Pivot { x: 2, y: 2 })
  expect evidence(turn, tiles("rr\nrb")) == Tally { right: 2, wrong: 2 }
}

test "a disputed cell is neither drawn nor a gap" {
  // The top row comes to "r?  r?  r?", where each ? is both blue and gold.
  survey = Survey(Spread(Grid { columns: 2, rows: 1 }, tiles("rb   g"), [:repeat(4, 0)]))
  expect survey.drawn() == 5 and survey.percent_drawn() == 10 and survey.gaps() == 44
  expect survey.clashes().map(reading => reading.cell.x) == [1, 5, 9]
  expect survey.gaps_under(Slab { column: 1, row: 0 }) == 22
}

test "one blank cell keeps the largest floor from being 100% drawn" {
  grid = Grid { columns: 8, rows: 8 }
  survey = Survey(Spread(grid, Map.of(grid.cells()[1..], cell => (cell, Color.red)), []))
  expect survey.readings.size == 1600 and survey.gaps() == 1 and survey.percent_drawn() == 99
}

test "a misfit is either cell of a pair that's drawn in two colors" {
  survey = Survey(Spread(Grid { columns: 2, rows: 1 }, tiles("rbg"), [:mirror(:upright(10))]))
  expect survey.misfits(:repeat(7, 0)).map(cell => cell.x) == [0, 2, 7, 9]
}

test "a new trench is checked against what was drawn on it" {
  survey = Survey(Spread(Grid { columns: 2, rows: 1 }, tiles("rbg"), [:mirror(:upright(10))]))
  expect survey.check(Slab { column: 1, row: 0 }, tiles("rbg..vvvbr"))
    == Tally { right: 2, wrong: 1 }
}

test "25 blank cells are the last gaps, but 26 aren't" {
  grid = Grid { columns: 2, rows: 1 }
  (blank, expected) = each((0, 0), (1, 1), (25, 25), (26, 0))
  survey = Survey(Spread(grid, Map.of(grid.cells()[blank..], cell => (cell, Color.red)), []))
  expect survey.last_gaps() == grid.cells()[..expected]
}
