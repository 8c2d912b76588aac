// Help from someone who has seen the whole floor.
import ./dig { Dig }
import ./grid { Cell, Slab }
import ./planner { families, is_closed, plan_within, stays_buried }
import ./spread { Spread, Tile }
import ./survey { Survey }
import ./symmetry { Symmetry, markable_on }

pub type Hint =
  | false_mark(index: Int)
  | symmetry(Symmetry)   // It's one of the mosaicist's.
  | also_true(Symmetry)  // It isn't, but the dig can't be won with those alone.
  | slab(Slab)
  | dead_end  // No true marks can win, though false ones might.

pub fn hint_for(dig: Dig) -> Hint {
  // A true mark is never called false, and no other hint is given while there's a false one.
  claim if result is :false_mark(index) {
    0 <= index < dig.marks.size and not dig.site.floor.obeys(dig.marks[index].symmetry)
  } else {
    every mark in dig.marks { dig.site.floor.obeys(mark.symmetry) }
  }

  claim if result is :symmetry(symmetry) {
    dig.site.symmetries.has(symmetry) and not dig.is_marked(symmetry)
  }

  claim if result is :also_true(symmetry) { dig.site.floor.obeys(symmetry) }
  claim if result is :slab(slab) { dig.refusal(slab) is none }

  // The player is never told to give up a dig that true marks could win.
  claim if result is :dead_end {
    every later: Dig { not (could_become(dig, later) and later.is_won()) }
  }

  if dig.marks.find_where(mark => not dig.site.floor.obeys(mark.symmetry)) is some(index) {
    return :false_mark(index)
  }

  if useful_symmetry(dig) is some(symmetry) { return :symmetry(symmetry) }

  if plan_with(dig, dig.site.symmetries) is some(slabs) {
    return :slab(slabs.first() else panic("a restored floor takes no hints"))
  }

  floor = dig.site.floor
  truths = markable_on(floor.grid).filter(symmetry => floor.obeys(symmetry))
  slabs = plan_with(dig, truths) else {
    prove every later: Dig {
      if could_become(dig, later) { is_continued_with(dig, later, dig.symmetries() + truths) }
    }

    return :dead_end
  }

  :also_true(best_bridge(dig, slabs, truths))
}

// The player has lifted any more slabs that the rules allow, and made or removed any true marks.
spec fn could_become(dig: Dig, later: Dig) -> Bool {
  identical(later.site, dig.site)
    and later.lifted.starts_with(dig.lifted)
    and every mark in later.marks {
      dig.site.floor.obeys(mark.symmetry) and markable_on(dig.site.floor.grid).has(mark.symmetry)
    }
}

spec fn is_continued_with(dig: Dig, later: Dig, symmetries: [Symmetry]) -> Bool {
  identical(later.site, dig.site)
    and later.lifted.starts_with(dig.lifted)
    and every mark in later.marks { symmetries.has(mark.symmetry) }
}

// Slabs that the permit allows, and that would restore the floor with these symmetries marked too.
fn plan_with(dig: Dig, more: [Symmetry]) -> List<Slab>? {
  claim if result is none {
    every later: Dig {
      if is_continued_with(dig, later, dig.symmetries() + more) { not later.is_won() }
    }
  }

  grid = dig.site.floor.grid
  choices = grid.slabs().filter(slab => dig.refusal(slab) is none)
  symmetries = dig.symmetries() + more
  tied = families(grid, symmetries)
  slabs = plan_within(tied, dig.trenches(), choices, dig.slabs_left())
  prove every later: Dig {
    if slabs is none and is_continued_with(dig, later, symmetries) { not later.is_won() }
  } by {
    spec rest = later.lifted[dig.lifted.size..]
    prove rest.size <= dig.slabs_left()
    prove every i in dig.lifted.size..later.lifted.size { dig.refusal(later.lifted[i]) is none }
    prove rest.all(slab => choices.has(slab))
    prove any family in tied { stays_buried(family, dig.trenches(), rest) }
    prove every family in tied {
      if stays_buried(family, dig.trenches(), rest) { not later.is_won() }
    } by {
      a_buried_family_loses(later, family, symmetries)
    }
  }

  slabs
}

proof fn a_buried_family_loses(dig: Dig, family: [Cell], symmetries: [Symmetry]) {
  require is_closed(family, dig.site.floor.grid, symmetries)
  require every mark in dig.marks { symmetries.has(mark.symmetry) }
  require stays_buried(family, dig.site.opened, dig.lifted)
  claim not dig.is_won()

  cell = family[0]
  nothing_reaches(dig.spread(), family, symmetries, Tile {
    cell,
    color: dig.site.floor.tiles[cell],
  })
}

proof fn nothing_reaches(spread: Spread, family: [Cell], symmetries: [Symmetry], tile: Tile) {
  require is_closed(family, spread.grid, symmetries)
  require every symmetry in spread.symmetries { symmetries.has(symmetry) }
  require every cell, _ in spread.dug { spread.grid.has(cell) and not family.has(cell) }
  decreases spread.leads.get(tile)?.steps else 0
  claim not (spread.leads.has(tile) and family.has(tile.cell))

  if spread.leads.get(tile) is some(lead) and lead.steps > 0 {
    nothing_reaches(spread, family, symmetries, Tile { cell: lead.previous, color: tile.color })
  }
}

// Even with these slabs up, the marks and the mosaicist's symmetries would leave gaps. This is the
// one of `truths` that ties the most of those to a cell that would be drawn.
fn best_bridge(dig: Dig, slabs: [Slab], truths: [Symmetry]) -> Symmetry {
  (grid, open) = (dig.site.floor.grid, dig.trenches() + slabs)
  var drawn = Set<Cell>(), gaps = List<Cell>()
  for family in families(grid, dig.symmetries() + dig.site.symmetries) {
    if family.any(cell => open.has(cell.slab())) {
      for cell in family { drawn.add(cell) }
    } else {
      gaps.extend(family)
    }
  }

  truths.max_by(it => gaps.count(gap => drawn.has(it.image(gap)) or drawn.has(it.preimage(gap))))
    else panic("the slabs were planned by these symmetries")
}

// The mosaicist's symmetry that fills the most gaps. It's none if all of them together fill none.
fn useful_symmetry(dig: Dig) -> Symmetry? {
  missing = dig.site.symmetries.filter(symmetry => not dig.is_marked(symmetry))
  if gaps_with(dig, missing) == gaps_with(dig, []) { return none }
  missing.min_by(symmetry => gaps_with(dig, [symmetry]))
}

fn gaps_with(dig: Dig, more: [Symmetry]) -> Int {
  Survey(Spread(dig.site.floor.grid, dig.excavated(), dig.symmetries() + more)).gaps()
}
