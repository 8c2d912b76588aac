// Where to dig, for someone who already knows a floor's symmetries.
import ./color { Color }
import ./grid { Cell, Grid, Slab }
import ./spread { Spread }
import ./symmetry { Symmetry }

// A family is the cells that the symmetries tie together. One tile from each gives the whole floor.
pub fn families(grid: Grid, symmetries: [Symmetry]) -> List<List<Cell>> {
  var families = List<List<Cell>>(), placed = Set<Cell>()
  for cell in grid.cells() {
    if placed.has(cell) { continue }
    spread = Spread(grid, Map.of_pairs([(cell, Color.white)]), symmetries)
    family = spread.leads.map((tile, _) => tile.cell)
    for member in family { placed.add(member) }
    families.push(family)
  }

  families
}

// Slabs from `choices` that, with the `open` ones, uncover every family. It takes the most useful
// one each time, which isn't always the shortest plan. It's none if a family is out of reach.
pub fn plan(families: [List<Cell>], open: [Slab], choices: [Slab]) -> List<Slab>? {
  claim if result is some(slabs) {
    every slab in slabs { choices.has(slab) }
  }

  var unseen = families.map(family => Set.of(family.map(cell => cell.slab())))
  unseen.retain(covers => not open.any(slab => covers.has(slab)))
  var slabs = List<Slab>()
  while not unseen.is_empty() {
    best = try choices.max_by(slab => unseen.count(covers => covers.has(slab)))
    if not unseen.any(covers => covers.has(best)) { return none }
    unseen.retain(covers => not covers.has(best))
    slabs.push(best)
  }

  slabs
}

// A plan of at most `limit` slabs. It's none only if there's no such plan.
pub fn plan_within(
  families: [List<Cell>],
  open: [Slab],
  choices: [Slab],
  limit: Int,
) -> List<Slab>? {
  require limit >= 0
  decreases limit
  claim if result is some(slabs) {
    slabs.size <= limit and every slab in slabs { choices.has(slab) }
  }

  quick = try plan(families, open, choices)
  if quick.size <= limit { return quick }
  if limit == 0 { return none }

  // Some slab has to uncover the smallest family that's unseen, so each of those is tried.
  unseen = families.filter(family => not family.any(cell => open.has(cell.slab())))
  smallest = unseen.min_by(family => family.size) else panic("the quick plan has work to do")
  for slab in choices {
    if not smallest.any(cell => cell.slab() == slab) { continue }
    if plan_within(unseen, [slab], choices, limit - 1) is some(rest) { return [slab] + rest }
  }

  none
}
