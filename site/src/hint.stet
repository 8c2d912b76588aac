// Help from someone who has seen the whole floor.
import ./dig { Dig }
import ./grid { Cell, Slab }
import ./planner { families, plan_within }
import ./spread { Spread }
import ./survey { Survey }
import ./symmetry { Symmetry, markable_on }

pub type Hint =
  | false_mark(index: Int)
  | symmetry(Symmetry)   // It's one of the mosaicist's.
  | also_true(Symmetry)  // It isn't, but the dig can't be won with those alone.
  | slab(Slab)
  | dead_end  // No true marks can win, though false ones might.

pub fn hint_for(dig: Dig) -> Hint {
  // A true mark is never called false, and no other hint is given while there's a false one.
  claim if result is :false_mark(index) {
    0 <= index < dig.marks.size and not dig.site.floor.obeys(dig.marks[index].symmetry)
  } else {
    every mark in dig.marks { dig.site.floor.obeys(mark.symmetry) }
  }

  claim if result is :symmetry(symmetry) {
    dig.site.symmetries.has(symmetry) and not dig.is_marked(symmetry)
  }

  claim if result is :also_true(symmetry) { dig.site.floor.obeys(symmetry) }
  claim if result is :slab(slab) { dig.refusal(slab) is none }

  if dig.marks.find_where(mark => not dig.site.floor.obeys(mark.symmetry)) is some(index) {
    return :false_mark(index)
  }

  if useful_symmetry(dig) is some(symmetry) { return :symmetry(symmetry) }

  if plan_with(dig, dig.site.symmetries) is some(slabs) {
    return :slab(slabs.first() else panic("a restored floor takes no hints"))
  }

  floor = dig.site.floor
  truths = markable_on(floor.grid).filter(symmetry => floor.obeys(symmetry))
  slabs = plan_with(dig, truths) else return :dead_end
  :also_true(best_bridge(dig, slabs, truths))
}

// Slabs that the permit allows, and that would restore the floor with these symmetries marked too.
fn plan_with(dig: Dig, more: [Symmetry]) -> List<Slab>? {
  grid = dig.site.floor.grid
  choices = grid.slabs().filter(slab => dig.refusal(slab) is none)
  plan_within(families(grid, dig.symmetries() + more), dig.trenches(), choices, dig.slabs_left())
}

// Even with these slabs up, the marks and the mosaicist's symmetries would leave gaps. This is the
// one of `truths` that ties the most of those to a cell that would be drawn.
fn best_bridge(dig: Dig, slabs: [Slab], truths: [Symmetry]) -> Symmetry {
  (grid, open) = (dig.site.floor.grid, dig.trenches() + slabs)
  var drawn = Set<Cell>(), gaps = List<Cell>()
  for family in families(grid, dig.symmetries() + dig.site.symmetries) {
    if family.any(cell => open.has(cell.slab())) {
      for cell in family { drawn.add(cell) }
    } else {
      gaps.extend(family)
    }
  }

  truths.max_by(it => gaps.count(gap => drawn.has(it.image(gap)) or drawn.has(it.preimage(gap))))
    else panic("the slabs were planned by these symmetries")
}

// The mosaicist's symmetry that fills the most gaps. It's none if all of them together fill none.
fn useful_symmetry(dig: Dig) -> Symmetry? {
  missing = dig.site.symmetries.filter(symmetry => not dig.is_marked(symmetry))
  if gaps_with(dig, missing) == gaps_with(dig, []) { return none }
  missing.min_by(symmetry => gaps_with(dig, [symmetry]))
}

fn gaps_with(dig: Dig, more: [Symmetry]) -> Int {
  Survey(Spread(dig.site.floor.grid, dig.excavated(), dig.symmetries() + more)).gaps()
}
