import ./dig { Dig, Mark }
import ./sample_digs { is_won_by_hints }

// The lots are tried a hundred to a run, so that the runs are short and go side by side.
fn hundred_numbers(hundreds: Int) -> List<LotNumber> {
  List.filled_by(100, i => 100 * hundreds + i).filter_map(number => LotNumber.of(number))
}

test "a rescue dig obeys its symmetries, and can be won within its permit" {
  set_time_limit(5m)
  for number in hundred_numbers(each(0..100)) {
    lot = site(number)
    expect lot.symmetries.all(symmetry => lot.floor.obeys(symmetry))
    expect is_won_by_hints(lot) and lot.permit <= 12
  }
}

test "a rescue dig can be restored within its par, but not without digging" {
  set_time_limit(5m)
  for number in hundred_numbers(each(0..100)) {
    var dig = Dig(site(number))
    dig.marks = dig.site.symmetries.map(symmetry => Mark.centered(symmetry, lot_grid))
    expect not dig.is_won() and not dig.site.has_car_on(dig.site.opened[0])

    needed = plan(families(lot_grid, dig.site.symmetries), dig.site.opened, lot_grid.slabs())
    for slab in needed else [] { dig.lift(slab) }
    expect dig.stars() == 3 and dig.site.par <= dig.site.permit <= 12
  }
}

test "the lot that needs the most digging still gets only a few slabs, and enough" {
  lot = site(66)
  expect lot.par == 9 and lot.permit == 12 and is_won_by_hints(lot)
}

test "the first forty lots include every pattern" {
  expect Set.of(List.filled_by(40, i => site(i + 1).story)).size == Pattern.all.size
}

expect number_in("lot-42") == 42
expect number_in("lot-0") is none and number_in("lot-") is none and number_in("42") is none
