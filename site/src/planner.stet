// Where to dig, for someone who already knows a floor's symmetries.
import ./color { Color }
import ./grid { Cell, Grid, Slab }
import ./spread { Spread }
import ./symmetry { Symmetry }

// A family is the cells that the symmetries tie together. One tile from each gives the whole floor.
pub fn families(grid: Grid, symmetries: [Symmetry]) -> List<List<Cell>> {
  claim every family in result { is_closed(family, grid, symmetries) }

  var families = List<List<Cell>>(), placed = Set<Cell>()
  for cell in grid.cells() {
    invariant every family in families { is_closed(family, grid, symmetries) }

    if placed.has(cell) { continue }
    spread = Spread(grid, Map.of_pairs([(cell, Color.white)]), symmetries)
    family = spread.leads.map((tile, _) => tile.cell)
    prove every tile, _ in spread.leads { grid.has(tile.cell) and family.has(tile.cell) }
    for member in family { placed.add(member) }
    families.push(family)
  }

  families
}

// These are cells of the floor, and no symmetry ties one of them to a cell outside the family.
pub spec fn is_closed(family: [Cell], grid: Grid, symmetries: [Symmetry]) -> Bool {
  family.size > 0 and every cell in family {
    grid.has(cell) and every symmetry in symmetries {
      every other: Cell {
        if grid.has(other) and symmetry.ties(cell, other) { family.has(other) }
      }
    }
  }
}

pub spec fn stays_buried(family: [Cell], open: [Slab], lifted: [Slab]) -> Bool {
  every cell in family { not open.has(cell.slab()) and not lifted.has(cell.slab()) }
}

// Slabs from `choices` that, with the `open` ones, uncover every family. It takes the most useful
// one each time, which isn't always the shortest plan. It's none if a family is out of reach.
pub fn plan(families: [List<Cell>], open: [Slab], choices: [Slab]) -> List<Slab>? {
  claim if result is some(slabs) {
    every slab in slabs { choices.has(slab) }
  } else {
    any family in families { stays_buried(family, open, choices) }
  }

  var unseen = families.map(family => Set.of(family.map(cell => cell.slab())))
  unseen.retain(covers => not open.any(slab => covers.has(slab)))
  var slabs = List<Slab>()
  while not unseen.is_empty() {
    invariant every slab in slabs { choices.has(slab) }
    invariant every covers in unseen {
      not open.any(slab => covers.has(slab)) and any family in families {
        every cell in family { covers.has(cell.slab()) }
      }
    }

    best = try choices.max_by(slab => unseen.count(covers => covers.has(slab)))
    if not unseen.any(covers => covers.has(best)) {
      prove every slab in choices { unseen.count(covers => covers.has(slab)) == 0 }
      prove every slab in choices { not unseen[0].has(slab) }
      return none
    }

    unseen.retain(covers => not covers.has(best))
    slabs.push(best)
  }

  slabs
}

// Whichever slabs are lifted, some family is never seen.
pub spec fn is_hopeless(families: [List<Cell>], open: [Slab], choices: [Slab], limit: Int) -> Bool {
  every slabs: List<Slab> {
    if slabs.size <= limit and slabs.all(slab => choices.has(slab)) {
      any family in families { stays_buried(family, open, slabs) }
    }
  }
}

// A plan of at most `limit` slabs. It's none only if there's no such plan.
pub fn plan_within(
  families: [List<Cell>],
  open: [Slab],
  choices: [Slab],
  limit: Int,
) -> List<Slab>? {
  require limit >= 0
  decreases limit
  claim if result is some(slabs) {
    slabs.size <= limit and every slab in slabs { choices.has(slab) }
  } else {
    is_hopeless(families, open, choices, limit)
  }

  quick = try plan(families, open, choices)
  if quick.size <= limit { return quick }
  if limit == 0 { return none }

  // Some slab has to uncover the smallest family that's unseen, so each of those is tried.
  unseen = families.filter(family => not family.any(cell => open.has(cell.slab())))
  smallest = unseen.min_by(family => family.size) else panic("the quick plan has work to do")
  for tried, slab in choices {
    invariant every earlier in choices[..tried] {
      stays_buried(smallest, [], [earlier]) or is_hopeless(unseen, [earlier], choices, limit - 1)
    }

    if not smallest.any(cell => cell.slab() == slab) { continue }
    if plan_within(unseen, [slab], choices, limit - 1) is some(rest) { return [slab] + rest }
  }

  prove every slabs: List<Slab> {
    if slabs.size <= limit and slabs.all(slab => choices.has(slab)) {
      any family in unseen { stays_buried(family, [], slabs) }
    }
  } by {
    one_slab_goes_first(unseen, smallest, choices, limit, slabs)
  }

  none
}

// A plan that uncovers the family could begin with the slab that does.
proof fn one_slab_goes_first(
  families: [List<Cell>],
  family: List<Cell>,
  choices: [Slab],
  limit: Int,
  slabs: List<Slab>,
) {
  require families.has(family) and slabs.size <= limit and slabs.all(slab => choices.has(slab))
  require every first in choices {
    stays_buried(family, [], [first]) or is_hopeless(families, [first], choices, limit - 1)
  }

  claim any missed in families { stays_buried(missed, [], slabs) }

  if family.first_where(cell => slabs.has(cell.slab())) is some(cell) {
    first = cell.slab()
    rest = slabs.filter(slab => slab != first)
    prove rest.size <= limit - 1 and rest.all(slab => choices.has(slab))
    prove any missed in families { stays_buried(missed, [first], rest) }
  }
}
