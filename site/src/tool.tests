const lot = Grid { columns: 5, rows: 3 }

fn aimed(tool: Tool, x: F64, y: F64, repeat_start: Cell? = none) -> Symmetry? {
  :mark(mark) = try tool.aim(Spot { x, y }, lot, repeat_start) else return none
  mark.symmetry
}

test "a mirror snaps to the nearest line that fits the grid" {
  expect aimed(:upright, 12.4, 3.0) == Symmetry.mirror(:upright(25))
  expect aimed(:upright, 12.2, 3.0) == Symmetry.mirror(:upright(24))
  expect aimed(:level, 1.0, 7.6) == Symmetry.mirror(:level(15))
  expect aimed(:falling, 9.6, 2.4) == Symmetry.mirror(:falling(-7))
  expect aimed(:rising, 9.6, 2.3) == Symmetry.mirror(:rising(12))
}

test "a half turn may sit on an edge, but a quarter turn moves to a middle or a corner" {
  expect aimed(:half_turn, 3.1, 2.5) == Symmetry.half_turn(Point { x: 6, y: 5 })
  expect aimed(:quarter_turn, 3.1, 2.5) == Symmetry.quarter_turn(Pivot { x: 7, y: 5 })
  expect aimed(:quarter_turn, 3.1, 2.2) == Symmetry.quarter_turn(Pivot { x: 6, y: 4 })
}

test "every mirror and turn through the floor can be marked, by pointing at or just beside it" {
  slip = each(-0.1, 0.0, 0.1)
  for x in 1..50 {
    for y in 1..30 {
      (right, down) = (F64(x) / 2.0 + slip, F64(y) / 2.0 + slip)
      expect aimed(:upright, right, down) == Symmetry.mirror(:upright(x))
      expect aimed(:level, right, down) == Symmetry.mirror(:level(y))
      expect aimed(:half_turn, right, down) == Symmetry.half_turn(Point { x, y })
      if x % 2 != y % 2 { continue }
      expect aimed(:falling, right, down) == Symmetry.mirror(:falling((y - x) / 2))
      expect aimed(:rising, right, down) == Symmetry.mirror(:rising((x + y) / 2))
      expect aimed(:quarter_turn, right, down) == Symmetry.quarter_turn(Pivot { x, y })
    }
  }
}

fn press_arrow(tool: Tool, from: Spot, right: Int, down: Int, times: Int) -> Spot {
  var spot = from
  for _ in 0..times { spot = tool.step(spot, right, down, false, lot) }
  spot
}

// What an aim would do, leaving out the cell that a mark was aimed from.
fn effect(tool: Tool, spot: Spot) -> Aim? {
  aim = try tool.aim(spot, lot, Cell { x: 0, y: 0 })
  :mark(mark) = aim else return aim
  :mark(Mark.centered(mark.symmetry, lot))
}

test "from wherever a tool is, the arrows reach all that the pointer does nearby" {
  tool = each(Tool.all)

  // These are in quarters of a tile, on both sides of the diagonal, and too far in for an edge to
  // shift a mirror or a turn.
  for x in 26..34 {
    for y in 26..34 {
      start = Spot { x: F64(x) / 4.0, y: F64(y) / 4.0 }
      corner = press_arrow(tool, start, -1, -1, 4)
      var by_keys = List<Aim?>()
      for right in 0..=8 {
        top = press_arrow(tool, corner, 1, 0, right)
        for down in 0..=8 {
          by_keys.push(effect(tool, press_arrow(tool, top, 0, 1, down)))
        }
      }

      for right in -4..=4 {
        for down in -4..=4 {
          near = Spot { x: F64(x + right) / 4.0, y: F64(y + down) / 4.0 }
          expect by_keys.has(effect(tool, near))
        }
      }
    }
  }
}

test "a repeat needs two different cells" {
  expect aimed(:repeat, 3.5, 2.5) is none
  expect aimed(:repeat, 3.5, 2.5, repeat_start: Cell { x: 3, y: 2 }) is none
  expect aimed(:repeat, 3.5, 2.5, repeat_start: Cell { x: 9, y: 1 }) == Symmetry.repeat(-6, 1)
}

test "a tool aims at something exactly when it's over the floor" (tool: Tool, x: i8, y: i8) {
  spot = Spot { x: F64(x) / 4.0, y: F64(y) / 4.0 }
  expect (tool.aim(spot, lot, none) is not none) == (0 <= x < 100 and 0 <= y < 60)
  if aimed(tool, spot.x, spot.y) is some(symmetry) { expect Tool.for_symmetry(symmetry) == tool }
}
