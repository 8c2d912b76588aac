// A game in progress: the slabs that have been lifted at a site, and the symmetries marked on it.
import json { Json }
import ./color { Color }
import ./grid { Cell, Grid, Slab }
import ./site { Site }
import ./spread { Spread, Tile }
import ./symmetry { Symmetry }

pub type Refusal = off_site | already_open | under_car | permit_spent

pub type Stars = Int where 0 <= it <= 3

// A symmetry that the player suspects. `at` only says where a repeat's arrow is drawn from.
pub data Mark { symmetry: Symmetry, at: Cell }
Mark is Json

// Marks a symmetry with no pointer to say where, so a repeat's arrow is centered on the floor.
pub fn Mark.centered(symmetry: Symmetry, grid: Grid) -> Mark {
  (right, down) = if symmetry is :repeat(right, down) { (right, down) } else { (0, 0) }
  Mark { symmetry, at: Cell { x: (grid.width() - right) / 2, y: (grid.height() - down) / 2 } }
}

// No tool makes a number anywhere near this large, and a huge one would overflow.
pub fn Mark.is_near_the_floor(self) -> Bool {
  (first, second) = match @symmetry {
    :mirror(:upright(n) | :level(n) | :falling(n) | :rising(n)) => (n, 0)
    :half_turn(center) => (center.x, center.y)
    :quarter_turn(pivot) => (pivot.x, pivot.y)
    :repeat(right, down) => (right, down)
  }

  [first, second, @at.x, @at.y].all(number => -1000 <= number <= 1000)
}

pub type Dig {
  pub readonly site: Site,
  pub readonly lifted: List<Slab>,
  // Any theory may be tried, so there's no rule on these.
  pub marks: List<Mark>,
  pub had_hint: Bool = false,
}
  claim @lifted.size <= @site.permit
  claim every slab in @lifted {
    @site.floor.grid.has_slab(slab) and not @site.has_car_on(slab)
  }
  // The permit is never spent on a slab that was already up.
  claim every i, slab in @lifted { not @site.opened.has(slab) and not @lifted[..i].has(slab) }

pub fn Dig.new(take site: Site) -> Dig { Dig { site, lifted: [], marks: [] } }

// Every opening, in the order that they were made.
pub fn Dig.trenches(self) -> List<Slab> { @site.opened + @lifted }

pub fn Dig.is_open(self, slab: Slab) -> Bool {
  claim result == @trenches().has(slab)

  @site.opened.has(slab) or @lifted.has(slab)
}

pub fn Dig.slabs_left(self) -> Int {
  claim result >= 0 and result + @lifted.size == @site.permit

  @site.permit - @lifted.size
}

// Why this slab can't be lifted, or none if it can.
pub fn Dig.refusal(self, slab: Slab) -> Refusal? {
  if not @site.floor.grid.has_slab(slab) { return :off_site }
  if @is_open(slab) { return :already_open }
  if @site.has_car_on(slab) { return :under_car }
  if @slabs_left() == 0 { return :permit_spent }
  none
}

pub fn Dig.lift(edit self, slab: Slab) {
  claim succeeds
    == (old @site.floor.grid.has_slab(slab)
      and not old @is_open(slab)
      and not old @site.has_car_on(slab)
      and old @lifted.size < old @site.permit)
  claim if fails { identical(self, old self) } else { @lifted == old @lifted + [slab] }
  claim identical(@site, old @site) and @marks == old @marks and @had_hint == old @had_hint

  if @refusal(slab) is some(refusal) { fail refusal }
  @lifted.push(slab)
}

// The floor's own tiles under the open slabs, and no others.
pub fn Dig.excavated(self) -> Map<Cell, Color> {
  claim every cell, color in result {
    @is_open(cell.slab()) and @site.floor.tiles.get(cell) == color
  }

  claim every cell, _ in @site.floor.tiles { result.has(cell) or not @is_open(cell.slab()) }

  @site.floor.tiles.filter((cell, _) => @is_open(cell.slab()))
}

pub fn Dig.symmetries(self) -> List<Symmetry> { @marks.map(mark => mark.symmetry) }

pub fn Dig.is_marked(self, symmetry: Symmetry) -> Bool {
  claim if @symmetries().has(symmetry) { result }
  claim if result {
    any mark in @marks {
      every a: Cell {
        every b: Cell { mark.symmetry.ties(a, b) == symmetry.ties(a, b) }
      }
    }
  }

  @marks.any(mark => mark.symmetry.says_the_same_as(symmetry))
}

pub fn Dig.spread(self) -> Spread {
  claim result.grid == @site.floor.grid and result.dug == @excavated()
  claim result.symmetries == @marks.map(mark => mark.symmetry)

  Spread(@site.floor.grid, @excavated(), @symmetries())
}

// Only the picture counts: each cell is dug up, or is predicted in its true color and in no other.
pub fn Dig.is_won(self) -> Bool {
  claim result == (every cell, color in @site.floor.tiles {
    @is_open(cell.slab()) or every other: Color {
      @spread().leads.has(Tile { cell, color: other }) == (other == color)
    }
  })

  @site.floor.is_restored_by(@spread())
}

pub fn Dig.is_within_par(self) -> Bool { @lifted.size <= @site.par }

// One for restoring the floor, one more for keeping to par, and another for taking no hint.
pub fn Dig.stars(self) -> Stars {
  claim (result == 0) == not @is_won()
  claim if @is_won() {
    result == 3 - (if @lifted.size > @site.par { 1 } else { 0 }) - (if @had_hint { 1 } else { 0 })
  }

  if not @is_won() { return 0 }
  1 + [@is_within_par(), not @had_hint].count(is_earned => is_earned)
}
