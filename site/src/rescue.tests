import ./hint { is_won_by_hints }

test "a rescue dig obeys its symmetries, and can be won within its permit" {
  lot = site(each(1..=40))
  expect lot.symmetries.all(symmetry => lot.floor.obeys(symmetry))
  expect is_won_by_hints(lot) and lot.permit <= 12
}

test "the lot that needs the most digging still gets only a few slabs, and enough" {
  lot = site(66)
  expect lot.par == 9 and lot.permit == 12 and is_won_by_hints(lot)
}

test "the first forty lots include every pattern" {
  expect Set.of(List.filled_by(40, i => site(i + 1).story)).size == Pattern.all.size
}

expect number_in("lot-42") == 42
expect number_in("lot-0") is none and number_in("lot-") is none and number_in("42") is none
