fn at(x: Int, y: Int) -> Cell { Cell { x, y } }

test "a mirror may run between two columns or down the middle of one" {
  expect Symmetry.mirror(:upright(6)).image(at(2, 9)) == at(3, 9)
  expect Symmetry.mirror(:upright(7)).image(at(3, 9)) == at(3, 9)
  expect Symmetry.mirror(:level(7)).image(at(9, 1)) == at(9, 5)
}

test "a diagonal mirror leaves the cells along it in place" {
  expect Symmetry.mirror(:falling(2)).image(at(1, 3)) == at(1, 3)
  expect Symmetry.mirror(:falling(2)).image(at(4, 3)) == at(1, 6)
  expect Symmetry.mirror(:rising(5)).image(at(1, 3)) == at(1, 3)
  expect Symmetry.mirror(:rising(5)).image(at(0, 1)) == at(3, 4)
}

test "turns and repeats" {
  expect Symmetry.half_turn(Point { x: 4, y: 5 }).image(at(0, 0)) == at(3, 4)
  expect Symmetry.quarter_turn(Pivot { x: 5, y: 5 }).image(at(2, 0)) == at(4, 2)
  expect Symmetry.quarter_turn(Pivot { x: 8, y: 2 }).image(at(3, 0)) == at(4, 0)
  expect Symmetry.repeat(3, -1).image(at(2, 2)) == at(5, 1)
}

test "four quarter turns bring a cell home" (x: i8, y: i8, is_on_corner: Bool) {
  odd = if is_on_corner { 0 } else { 1 }
  turn = Symmetry.quarter_turn(Pivot { x: 6 + odd, y: -4 + odd })
  expect turn.image(turn.image(turn.image(at(x, y)))) == turn.preimage(at(x, y))
}
