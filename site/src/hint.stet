// Help from someone who has seen the whole floor.
import ./dig { Dig }
import ./grid { Cell, Slab }
import ./planner { families, is_closed, is_hopeless, plan_within, stays_buried }
import ./spread { Spread, Tile }
import ./survey { Survey }
import ./symmetry { Symmetry, markable_on }

part proofs/hint

pub type Hint =
  | false_mark(row: Int)
  | symmetry(Symmetry)   // It's one of the mosaicist's.
  | also_true(Symmetry)  // It isn't, but the dig can't be won with those alone.
  | slab(Slab)
  | dead_end

// Whether it makes a mark or outlines a slab.
pub fn Hint.is_on_the_board(self) -> Bool { self is :symmetry(_) | :also_true(_) | :slab(_) }

pub fn hint_for(dig: Dig) -> Hint {
  // Only a false mark that's on is called false, and no other hint is given while there's one.
  claim if result is :false_mark(row) {
    0 <= row < dig.marks.size
      and dig.marks[row].is_on
      and not dig.site.floor.obeys(dig.marks[row].symmetry)
  } else {
    every mark in dig.marks { not mark.is_on or dig.site.floor.obeys(mark.symmetry) }
  }

  claim if result is :symmetry(symmetry) {
    dig.site.symmetries.has(symmetry) and not dig.is_marked(symmetry)
  }

  claim if result is :also_true(symmetry) { dig.site.floor.obeys(symmetry) }
  claim if result is :slab(slab) { dig.refusal(slab) is none }

  // The player is never told to give up a dig that true marks could win.
  claim if result is :dead_end {
    is_lost_with(dig, markable_on(dig.site.floor.grid).filter(it => dig.site.floor.obeys(it)))
  }

  if dig.marks.find_where(mark => mark.is_on and not dig.site.floor.obeys(mark.symmetry))
      is some(row) {
    return :false_mark(row)
  }

  if useful_symmetry(dig) is some(symmetry) { return :symmetry(symmetry) }

  if plan_with(dig, dig.site.symmetries) is some(slabs) {
    return :slab(slabs.first() else panic("a restored floor takes no hints"))
  }

  floor = dig.site.floor
  truths = markable_on(floor.grid).filter(symmetry => floor.obeys(symmetry))
  slabs = plan_with(dig, truths) else return :dead_end
  :also_true(best_bridge(dig, slabs, truths))
}

// Whichever other slabs the player lifts, no choice of these symmetries wins.
spec fn is_lost_with(dig: Dig, symmetries: [Symmetry]) -> Bool {
  every later: Dig {
    if goes_on_from(later, dig) and later.symmetries().all(it => symmetries.has(it)) {
      not later.is_won()
    }
  }
}

spec fn goes_on_from(later: Dig, dig: Dig) -> Bool {
  identical(later.site, dig.site) and later.lifted.starts_with(dig.lifted)
}

// Slabs that the permit allows, and that would restore the floor with these symmetries marked too.
fn plan_with(dig: Dig, more: [Symmetry]) -> List<Slab>? {
  claim if result is none { is_lost_with(dig, more) }

  choices = dig.liftable_slabs()
  symmetries = dig.symmetries() + more
  tied = families(dig.site.floor.grid, symmetries)
  proof a_hopeless_plan_loses(dig, symmetries, tied, choices)
  plan_within(tied, dig.trenches(), choices, dig.slabs_left())
}

// Even with these slabs up, the marks and the mosaicist's symmetries would leave gaps. This is the
// one of `truths` that ties the most of those to a cell that would be drawn.
fn best_bridge(dig: Dig, slabs: [Slab], truths: [Symmetry]) -> Symmetry {
  (grid, open) = (dig.site.floor.grid, dig.trenches() + slabs)
  var drawn = Set<Cell>(), gaps = List<Cell>()
  for family in families(grid, dig.symmetries() + dig.site.symmetries) {
    if family.any(cell => open.has(cell.slab())) {
      for cell in family { drawn.add(cell) }
    } else {
      gaps.extend(family)
    }
  }

  truths.max_by(it => gaps.count(gap => drawn.has(it.image(gap)) or drawn.has(it.preimage(gap))))
    else panic("the slabs were planned by these symmetries")
}

// The mosaicist's symmetry that fills the most gaps. It's none if all of them together fill none.
fn useful_symmetry(dig: Dig) -> Symmetry? {
  missing = dig.site.symmetries.filter(symmetry => not dig.is_marked(symmetry))
  if gaps_with(dig, missing) == gaps_with(dig, []) { return none }
  missing.min_by(symmetry => gaps_with(dig, [symmetry]))
}

fn gaps_with(dig: Dig, more: [Symmetry]) -> Int {
  Survey(Spread(dig.site.floor.grid, dig.excavated(), dig.symmetries() + more)).gaps()
}
