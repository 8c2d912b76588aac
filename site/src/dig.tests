import ./floor { Floor, read_motif }
import ./grid { Point }
import ./site { Car }

// Five slabs in a row over stripes that run red, white, blue, white, with a car on the last slab.
fn striped_dig() -> Dig {
  symmetries: List<Symmetry> = [:repeat(4, 0), :repeat(0, 1)]
  motif = read_motif("r.b.", Cell { x: 0, y: 0 })
  floor = Floor.lay(Grid { columns: 5, rows: 1 }, motif, symmetries) else panic("it's a pattern")
  Dig(Site {
    id: "stripes",
    name: "Stripes",
    story: "",
    floor,
    symmetries,
    opened: [slab(0)],
    cars: [Car { front: slab(4) }],
    permit: 2,
    par: 0,
  })
}

fn slab(column: Int) -> Slab { Slab { column, row: 0 } }

fn wins_with(symmetries: List<Symmetry>) -> Bool {
  var dig = striped_dig()
  dig.marks = symmetries.map(symmetry => Mark.centered(symmetry, dig.site.floor.grid))
  dig.is_won()
}

test "only a bare slab can be lifted, and only while the permit lasts" {
  var dig = striped_dig()
  expect dig.lift(slab(0)) fails Refusal.already_open
  expect dig.lift(slab(4)) fails Refusal.under_car
  expect dig.lift(slab(5)) fails Refusal.off_site
  dig.lift(slab(2))
  expect dig.lift(slab(2)) fails Refusal.already_open
  dig.lift(slab(1))
  expect dig.lift(slab(3)) fails Refusal.permit_spent
  expect dig.trenches() == [slab(0), slab(2), slab(1)] and dig.excavated().size == 75
}

test "symmetries that the mosaicist never used win too" {
  expect wins_with([:repeat(4, 0)])
  expect wins_with([:mirror(:upright(9)), :mirror(:upright(17)), :mirror(:upright(33))])
  expect wins_with([:half_turn(Point { x: 9, y: 5 }), :repeat(8, 0)])
}

test "a floor with a gap, a clash or a wrong color doesn't win" {
  expect not wins_with([])
  expect not wins_with([:repeat(8, 0)])
  expect not wins_with([:repeat(4, 0), :repeat(5, 0)])
  expect not wins_with([:repeat(5, 0)])
}

test "a motif that leaves a gap or clashes lays no floor" {
  grid = Grid { columns: 1, rows: 1 }
  motif = read_motif("r.b", Cell { x: 0, y: 0 })
  expect Floor.lay(grid, motif, [:repeat(3, 0)]) is none
  expect Floor.lay(grid, motif, [:repeat(2, 0), :repeat(0, 1)]) is none
  expect Floor.lay(grid, motif, [:repeat(3, 0), :repeat(0, 1)]) is not none
}

test "a win doesn't depend on how many marks there are, or on one that does nothing" {
  expect wins_with(List.filled_by(40, i => Symmetry.repeat(4 * (i % 8), i / 8)))
  expect wins_with([:repeat(4, 0), :repeat(0, 0), :repeat(25, 0), :repeat(4, 0)])
}

test "a false mark doesn't spoil a win if it only contradicts tiles that are dug up" {
  var dig = striped_dig()
  for column in [1, 2] { dig.lift(slab(column)) }

  // The first mirror fills in the buried columns. The second lays the red one on its white
  // neighbor.
  symmetries: List<Symmetry> = [:mirror(:upright(29)), :mirror(:upright(2))]
  dig.marks = symmetries.map(symmetry => Mark.centered(symmetry, dig.site.floor.grid))
  expect not dig.site.floor.obeys(symmetries[1]) and dig.is_won()
}

test "the stars are for the win, for par and for taking no hint" {
  (is_marked, lifts, had_hint, stars) = each(
    (false, 0, false, 0),
    (true, 0, false, 3),
    (true, 1, false, 2),
    (true, 0, true, 2),
    (true, 2, true, 1),
  )
  var dig = striped_dig()
  if is_marked {
    dig.marks = [Mark.centered(:repeat(4, 0), dig.site.floor.grid)]
  }

  for column in 1..=lifts { dig.lift(slab(column)) }
  dig.had_hint = had_hint
  expect dig.stars() == stars
}
