// Why a dig is lost if no plan uncovers every family.
part of hint

proof fn a_hopeless_plan_loses(
  dig: Dig,
  symmetries: [Symmetry],
  tied: [List<Cell>],
  choices: [Slab],
) {
  require every family in tied { is_closed(family, dig.site.floor.grid, symmetries) }
  require every slab: Slab { choices.has(slab) or dig.refusal(slab) is not none }
  claim if is_hopeless(tied, dig.site.opened + dig.lifted, choices, dig.slabs_left()) {
    is_lost_with(dig, symmetries)
  }

  if not is_hopeless(tied, dig.site.opened + dig.lifted, choices, dig.slabs_left()) { return }
  prove every later: Dig {
    if goes_on_from(later, dig) and later.symmetries().all(it => symmetries.has(it)) {
      not later.is_won()
    }
  } by {
    spec rest = later.lifted[dig.lifted.size..]

    // Any slab that's lifted later is one of the choices that the plan had.
    prove every i in dig.lifted.size..later.lifted.size { dig.refusal(later.lifted[i]) is none }
    prove every family in tied {
      if stays_buried(family, dig.site.opened + dig.lifted, rest) { not later.is_won() }
    } by {
      a_buried_family_loses(later, family, symmetries)
    }
  }
}

proof fn a_buried_family_loses(dig: Dig, family: [Cell], symmetries: [Symmetry]) {
  require is_closed(family, dig.site.floor.grid, symmetries)
  require every symmetry in dig.symmetries() { symmetries.has(symmetry) }
  require stays_buried(family, dig.site.opened, dig.lifted)
  claim not dig.is_won()

  cell = family[0]
  nothing_reaches(dig.spread(), family, symmetries, Tile {
    cell,
    color: dig.site.floor.tiles[cell],
  })
}

proof fn nothing_reaches(spread: Spread, family: [Cell], symmetries: [Symmetry], tile: Tile) {
  require is_closed(family, spread.grid, symmetries)
  require every symmetry in spread.symmetries { symmetries.has(symmetry) }
  require every cell, _ in spread.dug { spread.grid.has(cell) and not family.has(cell) }
  decreases spread.leads.get(tile)?.steps else 0
  claim not (spread.leads.has(tile) and family.has(tile.cell))

  if spread.leads.get(tile) is some(lead) and lead.steps > 0 {
    nothing_reaches(spread, family, symmetries, Tile { cell: lead.previous, color: tile.color })
  }
}
