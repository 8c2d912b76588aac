// Help from someone who has seen the whole floor.
import ./dig { Dig }
import ./grid { Slab }
import ./planner { families, plan_within }
import ./spread { Spread }
import ./survey { Survey }
import ./symmetry { Symmetry }

// A dead end is one by the mosaicist's symmetries and the player's marks. Some other mark might
// still win.
pub type Hint = false_mark(index: Int) | symmetry(Symmetry) | slab(Slab) | dead_end

pub fn hint_for(dig: Dig) -> Hint {
  // A true mark is never called false, and no other hint is given while there's a false one.
  claim if result is :false_mark(index) {
    0 <= index < dig.marks.size and not dig.site.floor.obeys(dig.marks[index].symmetry)
  } else {
    every mark in dig.marks { dig.site.floor.obeys(mark.symmetry) }
  }

  claim if result is :symmetry(symmetry) {
    dig.site.symmetries.has(symmetry) and not dig.is_marked(symmetry)
  }

  claim if result is :slab(slab) { dig.refusal(slab) is none }

  if dig.marks.find_where(mark => not dig.site.floor.obeys(mark.symmetry)) is some(index) {
    return :false_mark(index)
  }

  if useful_symmetry(dig) is some(symmetry) { return :symmetry(symmetry) }

  grid = dig.site.floor.grid
  choices = grid.slabs().filter(slab => dig.refusal(slab) is none)
  tied = families(grid, dig.symmetries() + dig.site.symmetries)
  slabs = plan_within(tied, dig.trenches(), choices, dig.slabs_left()) else return :dead_end
  :slab(slabs.first() else return :dead_end)
}

// The mosaicist's symmetry that fills the most gaps. It's none if all of them together fill none.
fn useful_symmetry(dig: Dig) -> Symmetry? {
  missing = dig.site.symmetries.filter(symmetry => not dig.is_marked(symmetry))
  if gaps_with(dig, missing) == gaps_with(dig, []) { return none }
  missing.min_by(symmetry => gaps_with(dig, [symmetry]))
}

fn gaps_with(dig: Dig, more: [Symmetry]) -> Int {
  Survey(Spread(dig.site.floor.grid, dig.excavated(), dig.symmetries() + more)).gaps()
}
