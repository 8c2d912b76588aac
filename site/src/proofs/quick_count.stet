// Why the cells that clash are those of the families that have two colors dug up.
part of quick_count

// Any two cells that the symmetry ties are in one family.
spec fn joins_all(families: [Int], grid: Grid, symmetry: Symmetry) -> Bool {
  every from: Cell {
    every to: Cell {
      if grid.has(from) and grid.has(to) and symmetry.carries(from, to) {
        families.get(place_of(from)) == families.get(place_of(to))
      }
    }
  }
}

// The cells of a family are all predicted in the same colors.
spec fn joins_only_alike(families: [Int], spread: Spread) -> Bool {
  every tile, _ in spread.leads {
    every cell: Cell {
      if spread.grid.has(tile.cell)
          and spread.grid.has(cell)
          and families.get(place_of(tile.cell)) == families.get(place_of(cell)) {
        spread.leads.has(Tile { cell, color: tile.color })
      }
    }
  }
}

// So are those of two families that a mark ties together.
proof fn twins_are_alike(
  spread: Spread,
  before: [Int],
  after: [Int],
  cell: Cell,
  twin: Cell,
  symmetry: Symmetry,
) {
  require spread.grid.has(cell) and spread.grid.has(twin)
  require spread.symmetries.has(symmetry) and symmetry.carries(cell, twin)
  require before.size == spread.grid.height() * row_size and joins_only_alike(before, spread)
  require after.size == before.size and every place, family in before {
    after[place] == if family == before[place_of(twin)] { before[place_of(cell)] } else { family }
  }

  claim joins_only_alike(after, spread)

  prove every color: Color {
    spread.leads.has(Tile { cell, color }) == spread.leads.has(Tile { cell: twin, color })
  }
}

spec fn was_found(color: Color, family: Int, families: [Int], dug: Map<Cell, Color>) -> Bool {
  any cell, found in dug {
    found == color and families.get(cell.y * row_size + cell.x) == family
  }
}

spec fn is_mixed(family: Int, families: [Int], dug: Map<Cell, Color>) -> Bool {
  any one: Color {
    any other: Color {
      one != other
        and was_found(one, family, families, dug)
        and was_found(other, family, families, dug)
    }
  }
}

proof fn mixed_families_clash(
  spread: Spread,
  dug: Map<Cell, Color>,
  families: [Int],
  mixed: Set<Int>,
) {
  require families.size == spread.grid.height() * row_size and joins_only_alike(families, spread)
  require every symmetry in spread.symmetries { joins_all(families, spread.grid, symmetry) }
  require spread.dug == dug and every cell, _ in dug { spread.grid.has(cell) }
  require every family: Int { mixed.has(family) == is_mixed(family, families, dug) }
  claim spread.disputed_cells()
    == spread.grid.cells().count(cell => mixed.has(families[place_of(cell)]))

  prove every cell: Cell {
    every color: Color {
      if spread.grid.has(cell) {
        spread.leads.has(Tile { cell, color })
          == was_found(color, families[place_of(cell)], families, dug)
      }
    }
  } by {
    if spread.leads.has(Tile { cell, color }) {
      a_source_is_kin(spread, families, Tile { cell, color })
    }
  }

  prove every cell in spread.grid.cells() {
    spread.is_disputed(cell) == mixed.has(families[place_of(cell)])
  }
}

proof fn a_source_is_kin(spread: Spread, families: [Int], tile: Tile) {
  require every symmetry in spread.symmetries { joins_all(families, spread.grid, symmetry) }
  require every cell, _ in spread.dug { spread.grid.has(cell) }
  require spread.leads.has(tile)
  decreases spread.leads[tile].steps
  claim spread.grid.has(tile.cell)
  claim families.get(place_of(spread.leads[tile].source)) == families.get(place_of(tile.cell))

  lead = spread.leads[tile]
  if lead.steps > 0 {
    a_source_is_kin(spread, families, Tile { cell: lead.previous, color: tile.color })
  }
}
