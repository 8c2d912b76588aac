// Counts a theory's clashes without tracing their sources. The notebook needs a count for each mark
// at every move, and with 30 marks that many spreads would take over a second.
import ./color { Color }
import ./grid { Cell, Grid }
import ./spread { Spread, Tile }
import ./symmetry { Symmetry }

part proofs/quick_count

pub fn count_clashes(grid: Grid, dug: Map<Cell, Color>, symmetries: [Symmetry]) -> Int {
  require every cell, _ in dug { grid.has(cell) }
  claim result >= 0
  claim every spread: Spread {
    if spread.is_of(grid, dug, symmetries) { result == spread.disputed_cells() }
  }

  // Every cell of a family is predicted in all the colors that were dug up in it.
  families = number_families(grid, symmetries)
  disputed = mixed_families(families, grid, dug)
  count = grid.cells().count(cell => disputed.has(families[place_of(cell)]))
  prove every spread: Spread {
    if spread.is_of(grid, dug, symmetries) { count == spread.disputed_cells() }
  } by {
    if spread.is_of(grid, dug, symmetries) { mixed_families_clash(spread, dug, families, disputed) }
  }

  count
}

// No floor is wider than this.
const row_size = 40

fn place_of(cell: Cell) -> Int { cell.y * row_size + cell.x }

// A number for each cell's place, which it shares with just the cells that a chain ties it to.
fn number_families(grid: Grid, symmetries: [Symmetry]) -> List<Int> {
  claim result.size == grid.height() * row_size
  claim every symmetry in symmetries { joins_all(result, grid, symmetry) }
  claim every spread: Spread {
    if spread.grid == grid and spread.symmetries == symmetries { joins_only_alike(result, spread) }
  }

  var families = List.filled_by(grid.height() * row_size, place => place)
  cells = grid.cells()
  for done, symmetry in symmetries {
    for at, cell in cells {
      invariant every earlier in symmetries[..done] { joins_all(families, grid, earlier) }
      invariant every from in cells[..at] {
        every to: Cell {
          if grid.has(to) and symmetry.carries(from, to) {
            families[place_of(from)] == families[place_of(to)]
          }
        }
      }

      invariant every spread: Spread {
        if spread.grid == grid and spread.symmetries == symmetries {
          joins_only_alike(families, spread)
        }
      }

      twin = symmetry.image(cell)
      if not grid.has(twin) { continue }
      spec before = families
      join(edit families, place_of(cell), place_of(twin))
      prove every spread: Spread {
        if spread.grid == grid and spread.symmetries == symmetries {
          joins_only_alike(families, spread)
        }
      } by {
        if spread.grid == grid and spread.symmetries == symmetries {
          twins_are_alike(spread, before, families, cell, twin, symmetry)
        }
      }
    }
  }

  families
}

fn join(edit families: List<Int>, one: Int, other: Int) {
  require 0 <= one < families.size and 0 <= other < families.size
  claim families.size == old families.size
  claim every place, before in old families {
    families[place] == if before == (old families)[other] { (old families)[one] } else { before }
  }

  (kept, merged) = (copy families[one], copy families[other])
  if kept == merged { return }
  for place in 0..families.size {
    if families[place] == merged { families[place] = kept }
  }
}

// The families in which tiles of two colors have been dug up.
fn mixed_families(families: [Int], grid: Grid, dug: Map<Cell, Color>) -> Set<Int> {
  require families.size == grid.height() * row_size and every cell, _ in dug { grid.has(cell) }
  claim every family: Int { result.has(family) == is_mixed(family, families, dug) }

  var first_colors = Map<Int, Color>(), mixed = Set<Int>()
  for cell, color in dug {
    invariant every family, first in first_colors { was_found(first, family, families, dug) }
    invariant every family in mixed { is_mixed(family, families, dug) }
    invariant every seen, its_color in dug {
      _rest.has(seen)
        or mixed.has(families[place_of(seen)])
        or first_colors.get(families[place_of(seen)]) == its_color
    }

    family = families[place_of(cell)]
    if first_colors.get_or_insert(family, color) != color { mixed.add(family) }
  }

  mixed
}
