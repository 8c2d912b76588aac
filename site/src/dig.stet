// A game in progress: the slabs that have been lifted at a site, and the symmetries marked on it.
import json { Json }
import ./color { Color }
import ./grid { Cell, Grid, Slab }
import ./site { Site }
import ./spread { Spread, Tile }
import ./symmetry { Symmetry }

pub type Refusal = off_site | already_open | under_car | permit_spent

pub type Stars = Int where 0 <= it <= 3

// A symmetry that the player has marked. `at` is the cell where it was made, which a repeat's arrow
// is drawn from. One that's off keeps its row in the notebook, and counts for nothing.
pub data Mark { symmetry: Symmetry, at: Cell, is_on: Bool = true }
Mark is Json { omits_defaults = true }

// Marks a symmetry with no pointer to say where, so a repeat's arrow is centered on the floor.
pub fn Mark.centered(symmetry: Symmetry, grid: Grid) -> Mark {
  (right, down) = if symmetry is :repeat(right, down) { (right, down) } else { (0, 0) }
  Mark { symmetry, at: Cell { x: (grid.width() - right) / 2, y: (grid.height() - down) / 2 } }
}

// No tool makes a number anywhere near this large, and a huge one would overflow.
pub fn Mark.is_near_the_floor(self) -> Bool {
  (first, second) = match @symmetry {
    :mirror(:upright(n) | :level(n) | :falling(n) | :rising(n)) => (n, 0)
    :half_turn(center) => (center.x, center.y)
    :quarter_turn(pivot) => (pivot.x, pivot.y)
    :repeat(right, down) => (right, down)
  }

  [first, second, @at.x, @at.y].all(number => -1000 <= number <= 1000)
}

// The symmetries that count, in the order of their rows.
pub fn symmetries_on(marks: [Mark]) -> List<Symmetry> {
  marks.filter(mark => mark.is_on).map(mark => mark.symmetry)
}

// Which row each of those is in, counted from 0.
pub fn rows_on(marks: [Mark]) -> List<Int> {
  claim result.size == symmetries_on(marks).size
  claim every place, row in result {
    0 <= row < marks.size
      and marks[row].is_on
      and marks[row].symmetry == symmetries_on(marks)[place]
  }

  var rows = List<Int>()
  for row, mark in marks {
    if mark.is_on { rows.push(row) }
  }

  rows
}

// Whether it's the same mark, which may have been switched since.
pub fn Mark.is_same_as(self, other: Mark) -> Bool {
  @symmetry == other.symmetry and @at == other.at
}

pub fn switch_mark(edit marks: List<Mark>, mark: Mark, is_on: Bool) {
  claim marks == switched(old marks, mark, is_on)

  for edit other in marks {
    if other.is_same_as(mark) { other.is_on = is_on }
  }
}

spec fn switched(marks: [Mark], mark: Mark, is_on: Bool) -> [Mark] {
  marks.map(other => if other.is_same_as(mark) { Mark { ..other, is_on } } else { other })
}

// A symmetry that has a row is switched on there, and any other gets a new row.
pub fn put_mark(edit marks: List<Mark>, mark: Mark) {
  claim if (old marks).any(it => it.symmetry.says_the_same_as(mark.symmetry)) {
    marks.size == old marks.size
      and marks.any(it => it.is_on and it.symmetry.says_the_same_as(mark.symmetry))
  } else {
    marks == old marks + [mark]
  }

  claim every row, before in old marks {
    marks[row] == before
      or (before.symmetry.says_the_same_as(mark.symmetry)
        and marks[row] == Mark { ..before, is_on: true })
  }

  match marks.find_where(it => it.symmetry.says_the_same_as(mark.symmetry)) {
    some(row) => marks[row].is_on = true
    none => marks.push(mark)
  }
}

pub type Dig {
  pub readonly site: Site,
  pub readonly lifted: List<Slab>,
  // Any theory may be tried, so there's no rule on these.
  pub marks: List<Mark>,
  pub had_hint: Bool = false,
}
  claim @lifted.size <= @site.permit
  claim every slab in @lifted {
    @site.floor.grid.has_slab(slab) and not @site.has_car_on(slab)
  }
  // The permit is never spent on a slab that was already up.
  claim every i, slab in @lifted { not @site.opened.has(slab) and not @lifted[..i].has(slab) }

pub fn Dig.new(take site: Site) -> Dig { Dig { site, lifted: [], marks: [] } }

// Every opening, in the order that they were made.
pub fn Dig.trenches(self) -> List<Slab> { @site.opened + @lifted }

pub fn Dig.is_open(self, slab: Slab) -> Bool {
  claim result == @trenches().has(slab)

  @site.opened.has(slab) or @lifted.has(slab)
}

pub fn Dig.slabs_left(self) -> Int {
  claim result >= 0 and result + @lifted.size == @site.permit

  @site.permit - @lifted.size
}

// Why this slab can't be lifted, or none if it can.
pub fn Dig.refusal(self, slab: Slab) -> Refusal? {
  if not @site.floor.grid.has_slab(slab) { return :off_site }
  if @is_open(slab) { return :already_open }
  if @site.has_car_on(slab) { return :under_car }
  if @slabs_left() == 0 { return :permit_spent }
  none
}

pub fn Dig.liftable_slabs(self) -> List<Slab> {
  claim every slab: Slab { result.has(slab) == (@refusal(slab) is none) }

  @site.floor.grid.slabs().filter(slab => @refusal(slab) is none)
}

pub fn Dig.lift(edit self, slab: Slab) {
  claim succeeds
    == (old @site.floor.grid.has_slab(slab)
      and not old @is_open(slab)
      and not old @site.has_car_on(slab)
      and old @lifted.size < old @site.permit)
  claim if fails { identical(self, old self) } else { @lifted == old @lifted + [slab] }
  claim identical(@site, old @site) and @marks == old @marks and @had_hint == old @had_hint

  if @refusal(slab) is some(refusal) { fail refusal }
  @lifted.push(slab)
}

// The floor's own tiles under the open slabs, and no others.
pub fn Dig.excavated(self) -> Map<Cell, Color> {
  claim every cell, color in result {
    @is_open(cell.slab()) and @site.floor.tiles.get(cell) == color
  }

  claim every cell, _ in @site.floor.tiles { result.has(cell) or not @is_open(cell.slab()) }

  @site.floor.tiles.filter((cell, _) => @is_open(cell.slab()))
}

pub fn Dig.symmetries(self) -> List<Symmetry> { symmetries_on(@marks) }

// A mark that's off doesn't count.
pub fn Dig.is_marked(self, symmetry: Symmetry) -> Bool {
  claim if @symmetries().has(symmetry) { result }
  claim if result {
    any mark in @marks {
      mark.is_on and every a: Cell {
        every b: Cell { mark.symmetry.ties(a, b) == symmetry.ties(a, b) }
      }
    }
  }

  @marks.any(mark => mark.is_on and mark.symmetry.says_the_same_as(symmetry))
}

pub fn Dig.spread(self) -> Spread {
  claim result.grid == @site.floor.grid and result.dug == @excavated()
  claim result.symmetries == @marks.filter(mark => mark.is_on).map(mark => mark.symmetry)

  Spread(@site.floor.grid, @excavated(), @symmetries())
}

// Only the picture counts: each cell is dug up, or is predicted in its true color and in no other.
pub fn Dig.is_won(self) -> Bool {
  claim result == (every cell, color in @site.floor.tiles {
    @is_open(cell.slab()) or every other: Color {
      @spread().leads.has(Tile { cell, color: other }) == (other == color)
    }
  })

  @site.floor.is_restored_by(@spread())
}

pub fn Dig.is_within_par(self) -> Bool { @lifted.size <= @site.par }

// One for restoring the floor, one more for keeping to par, and another for taking no hint.
pub fn Dig.stars(self) -> Stars {
  claim (result == 0) == not @is_won()
  claim if @is_won() {
    result == 3 - (if @lifted.size > @site.par { 1 } else { 0 }) - (if @had_hint { 1 } else { 0 })
  }

  if not @is_won() { return 0 }
  1 + [@is_within_par(), not @had_hint].count(is_earned => is_earned)
}

// A dig is spread, and so drawn and counted, as if the marks that are off had been removed. It's
// won and scored that way too.
pub proof fn off_is_as_good_as_gone(dig: Dig, without: Dig) {
  require identical(without.site, dig.site) and without.lifted == dig.lifted
  require without.had_hint == dig.had_hint and without.marks == dig.marks.filter(it => it.is_on)
  claim if dig.spread() returns spread { identical(without.spread(), spread) }
  claim without.is_won() == dig.is_won() and without.stars() == dig.stars()
}

// Switching a mark off and on again brings back exactly the marks that were there.
pub proof fn switching_back_loses_nothing(marks: List<Mark>, mark: Mark) {
  require every other in marks { other.is_on or not other.is_same_as(mark) }
  claim switched(switched(marks, mark, false), mark, true) == marks
}
