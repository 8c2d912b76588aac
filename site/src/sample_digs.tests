// Digs that the tests share, and a player who only ever follows the hints.
import ./dig { Dig, Mark, put_mark }
import ./floor { Floor }
import ./grid { Point, Slab }
import ./hint { hint_for }
import ./site { Site }
import ./sites
import ./symmetry { Pivot, Symmetry }

// A dig at this site, with these slabs lifted and these symmetries marked.
pub fn dig_at(id: Str, slabs: [(Int, Int)], symmetries: [Symmetry]) -> Dig {
  var dig = Dig(sites.find(id) else panic("{id} is a site"))
  for (column, row) in slabs { dig.lift(Slab { column, row }) }
  dig.marks = symmetries.map(symmetry => Mark.centered(symmetry, dig.site.floor.grid))
  dig
}

// The two that the mosaicist used, through the black tile in the middle.
pub const doorstep_mirrors: List<Symmetry> = [:mirror(:upright(25)), :mirror(:level(15))]

pub fn doorstep_with_mirrors(slabs: [(Int, Int)]) -> Dig {
  dig_at("doorstep", slabs, doorstep_mirrors)
}

pub fn doorstep_restored() -> Dig { doorstep_with_mirrors([(0, 0), (0, 1), (2, 0)]) }

// One slab is left, and that's too few.
pub fn doorstep_at_a_dead_end() -> Dig { doorstep_with_mirrors([(3, 0), (3, 1), (3, 2), (1, 2)]) }

// The last mark is false, though it fits all that's dug up in the first few trenches.
pub fn hall_with_four_marks(slabs: [(Int, Int)]) -> Dig {
  marks: List<Symmetry> = [
    :mirror(:upright(25)), :mirror(:level(25)), :mirror(:falling(0)), :mirror(:upright(41)),
  ]
  dig_at("hall", slabs, marks)
}

pub fn hall_with_clashes() -> Dig { hall_with_four_marks([(2, 1), (1, 1), (4, 2)]) }

// All four corners are dug up, so a false turn in one of them contradicts nothing that's buried.
pub fn atrium_won_with_clashes() -> Dig {
  dig_at(
    "atrium",
    [(0, 0), (0, 1), (0, 2), (1, 1), (4, 0), (0, 4), (4, 4)],
    [
      :half_turn(Point { x: 3, y: 3 }),
      :mirror(:upright(25)),
      :mirror(:level(25)),
      :mirror(:falling(0)),
    ],
  )
}

// Both lots are laid by a quarter turn and two repeats, and happen to have mirrors as well.
pub fn lot_125_with_no_slabs_left() -> Dig {
  dig_at(
    "lot-125",
    [(2, 4), (2, 1), (1, 2), (4, 2), (1, 4), (0, 4), (0, 3), (3, 1), (1, 1)],
    [:quarter_turn(Pivot { x: 35, y: 27 }), :repeat(16, 0), :repeat(0, 16)],
  )
}

pub fn lot_45_with_one_slab_left() -> Dig {
  dig_at(
    "lot-45",
    [(3, 3), (1, 2), (6, 0), (5, 1), (6, 3), (0, 3), (1, 4)],
    [:quarter_turn(Pivot { x: 29, y: 23 }), :repeat(14, 0), :repeat(0, 14)],
  )
}

// Whether doing as each hint says restores the floor, with new, true marks that a reload would
// keep.
pub fn is_won_by_hints(site: Site) -> Bool { is_finished_by_hints(Dig(site)) }

pub fn is_finished_by_hints(take dig: Dig) -> Bool {
  while not dig.is_won() {
    match hint_for(dig) {
      :symmetry(symmetry) | :also_true(symmetry) => {
        if dig.is_marked(symmetry) or not is_true_of(dig.site.floor, symmetry) { return false }
        put_mark(edit dig.marks, Mark.centered(symmetry, dig.site.floor.grid))
      }
      :slab(slab) => dig.lift(slab)
      :false_mark(_) | :dead_end => return false
    }
  }

  dig.marks.all(mark => mark.is_near_the_floor())
}

// A slow model of Floor.obeys.
pub fn is_true_of(floor: Floor, symmetry: Symmetry) -> Bool {
  floor.tiles.all((cell, color) => (floor.tiles.get(symmetry.image(cell)) else color) == color)
}
