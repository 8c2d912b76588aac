// Rescue digs: 9,999 lots, each made from its number alone so that it can be shared. sites.tests
// holds each number to the site that it has always made.
import random { Rng }
import ./floor { Floor }
import ./grid { Grid, Point, Slab }
import ./ornament
import ./planner { families, plan }
import ./site { Car, Site }
import ./symmetry { Pivot, Symmetry }

pub const lot_count = 9_999

pub type LotNumber = Int where 1 <= it <= lot_count

const lot_grid = Grid { columns: 7, rows: 5 }

// The slabs that are allowed beyond a plan that's made with the symmetries known.
const spare_for_par = 1
const spare_for_permit = 5
const largest_permit = 12

// Eight of the seventeen wallpaper groups, under the crystallographers' names.
table Pattern | clue: Str {
  p2          | "half turns, in slanting rows"
  cm          | "upright mirrors, in staggered rows"
  pmm         | "upright and level mirrors, in plain rows"
  pmg         | "upright mirrors, with half turns between them"
  cmm         | "upright and level mirrors, in staggered rows"
  p4          | "quarter turns"
  p4m         | "mirrors that run four ways"
  p4g         | "quarter turns, with mirrors between them"
}

// `a` and `b` set the size of the pattern, across and down.
fn Pattern.symmetries(self, center: Point, a: Int, b: Int) -> List<Symmetry> {
  Point { x, y } = center
  upright = Symmetry.mirror(:upright(x))
  level = Symmetry.mirror(:level(y))
  half = Symmetry.half_turn(center)
  quarter = Symmetry.quarter_turn(Pivot { x, y })
  match self {
    :p2 => [half, :repeat(a + 4, 0), :repeat(b - 4, b + 3)]
    :cm => [upright, :repeat(a, b), :repeat(-a, b)]
    :pmm => [upright, level, :repeat(2 * a, 0), :repeat(0, 2 * b)]
    :pmg => [
      upright,
      :half_turn(Point { x: x + a + 2, y }),
      :repeat(2 * a + 4, 0),
      :repeat(0, b + 4),
    ]
    :cmm => [upright, level, :repeat(a + 3, b + 1), :repeat(-a - 3, b + 1)]
    :p4 => [quarter] + square(2 * a)
    :p4m => [upright, level, :mirror(:falling((y - x) / 2))] + square(2 * a + 2)
    :p4g => {
      [quarter, :mirror(:upright(x + a + 4)), :mirror(:level(y - a - 4))] + square(2 * a + 8)
    }
  }
}

fn square(side: Int) -> List<Symmetry> { [:repeat(side, 0), :repeat(0, side)] }

pub fn id_of(number: LotNumber) -> Text { "lot-{number}" }

pub fn number_in(id: Str) -> LotNumber? { LotNumber.of(try (try id.strip_prefix("lot-")).to_int()) }

pub fn site(number: LotNumber) -> Site {
  var rng = random.new(number)
  pattern = Pattern.all[number % Pattern.all.size]
  center = Point { x: 2 * (14 + rng.below(7)) + 1, y: 2 * (11 + rng.below(3)) + 1 }
  symmetries = pattern.symmetries(center, 7 + rng.below(3), 7 + rng.below(2))
  tied = families(lot_grid, symmetries)
  motif = ornament.design(tied, center, edit rng)

  // The first trench is over the pattern's center, which gives the player a foothold.
  opened = [center.cell().slab()]
  needed = plan(tied, opened, lot_grid.slabs()) else panic("every family is under some slab")
  Site {
    id: id_of(number),
    name: "Lot {number}",
    story: "Another building site, and another floor. A note in the archives speaks of {pattern.clue}.",
    floor: Floor.lay(lot_grid, motif, symmetries) else panic("each family has one color"),
    symmetries,
    opened,
    cars: park_cars(needed + opened, edit rng),
    permit: min(needed.size + spare_for_permit, largest_permit),
    par: needed.size + spare_for_par,
  }
}

// The cars keep off the slabs of one winning plan, so they never make a site impossible.
fn park_cars(kept_clear: [Slab], edit rng: Rng) -> List<Car> {
  bays = lot_grid.slabs().filter(slab => slab.row % 3 == 0).map(front => Car { front })
  free = bays.filter(car => not kept_clear.any(slab => car.stands_on(slab)))
  rng.sample(free, min(3, free.size))
}
