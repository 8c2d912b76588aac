// Counts a theory's clashes without tracing their sources. The notebook needs a count for each mark
// at every move, and with 30 marks that many spreads would take over a second.
import ./color { Color }
import ./grid { Cell, Grid }
import ./spread { Spread }
import ./survey { Survey }
import ./symmetry { Symmetry }

pub fn count_clashes(grid: Grid, dug: Map<Cell, Color>, symmetries: [Symmetry]) -> Int {
  require every cell, _ in dug { grid.has(cell) }
  claim result == Survey(Spread(grid, dug, symmetries)).clash_count()

  // Every cell of a family is predicted in all the colors that were dug up in it.
  families = number_families(grid, symmetries)
  var first_colors = Map<Int, Color>(), disputed = Set<Int>()
  for cell, color in dug {
    family = families[place_of(cell)]
    if first_colors.get_or_insert(family, color) != color { disputed.add(family) }
  }

  grid.cells().count(cell => disputed.has(families[place_of(cell)]))
}

// No floor is wider than this.
const row_size = 40

fn place_of(cell: Cell) -> Int { cell.y * row_size + cell.x }

// A number for each cell's place, which it shares with just the cells that a chain ties it to.
fn number_families(grid: Grid, symmetries: [Symmetry]) -> List<Int> {
  var families = List.filled_by(grid.height() * row_size, place => place)
  cells = grid.cells()
  for symmetry in symmetries {
    for cell in cells {
      twin = symmetry.image(cell)
      if grid.has(twin) { join(edit families, place_of(cell), place_of(twin)) }
    }
  }

  families
}

fn join(edit families: List<Int>, one: Int, other: Int) {
  (kept, merged) = (copy families[one], copy families[other])
  if kept == merged { return }
  for place in 0..families.size {
    if families[place] == merged { families[place] = kept }
  }
}
