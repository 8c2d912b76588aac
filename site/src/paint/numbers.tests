import random
import ../grid { Cell }
import ../tool { Tool }

const doorstep = Grid { columns: 5, rows: 3 }

// Each tool is used within a tile or two of one place, which is often a corner or an edge.
fn crowd(seed: Int, size: Int) -> List<Mark> {
  var rng = random.new(seed), marks = List<Mark>()
  (left, top) = ([0, 9, 23][rng.below(3)], [0, 4, 13][rng.below(3)])
  tools = rng.sample(Tool.all[2..], rng.between(1, 7))
  for _ in 0..size {
    spot = Spot { x: F64(left) + 2.0 * rng.float(), y: F64(top) + 2.0 * rng.float() }
    aim = tools[rng.below(tools.size)].aim(spot, doorstep, Cell { x: left, y: top })
    if aim is some(:mark(mark)) { marks.push(mark) }
  }

  marks
}

test "however 30 marks are crowded, their numbers are apart, on the board and off the letters" {
  set_time_limit(120s)
  marks = crowd(each(0..200), 30)
  spots = place_numbers(marks, doorstep)
  expect spots.size == marks.size
  for i, spot in spots {
    expect spots[..i].all(other => (spot.x - other.x).hypot(spot.y - other.y) > 0.91)
    expect -1.04 <= spot.x <= 26.04 and -1.04 <= spot.y <= 16.04
    expect doorstep.slabs().all(slab => {
      (x, y) = (F64(slab.corner().x) + 0.15, F64(slab.corner().y) + 0.15)
      max((spot.x - x).abs(), (spot.y - y).abs()) > 0.7
    })
  }
}

test "no number moves when a mark is switched, or another is added" {
  var marks = crowd(each(0..20), 12)
  spots = place_numbers(marks, doorstep)
  marks[0].is_on = false
  marks.push(marks[1])
  expect place_numbers(marks, doorstep).starts_with(spots)
}

test "a number that has to move stays on its own mirror or arrow" {
  at = Cell { x: 3, y: 3 }
  mirrors = [25, 26].map(x => Mark { symmetry: :mirror(:upright(x)), at })
  expect place_numbers(mirrors, doorstep) == [Spot { x: 12.5, y: 15.7 }, Spot { x: 13.0, y: -0.7 }]
  arrows = [Mark.centered(:repeat(9, 9), doorstep), Mark.centered(:repeat(-9, 9), doorstep)]
  expect place_numbers(arrows, doorstep) == [Spot { x: 13.0, y: 8.0 }, Spot { x: 14.0, y: 7.0 }]
}
