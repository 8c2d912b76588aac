// The tools, and what each one would do at a place on the floor. A pointer can be anywhere, so this
// is where it's snapped to the nearest symmetry that fits the grid.
import ./dig { Mark }
import ./grid { Cell, Grid, Point, Slab, slab_side }
import ./symmetry { Pivot, Symmetry }

// `stride` is how many tiles an arrow key moves the tool.
pub table Tool | label: Str       | stride: F64 {
  dig          | "Dig"            | 5.0
  look         | "Look"           | 1.0
  upright      | "Upright mirror" | 0.5
  level        | "Level mirror"   | 0.5
  falling      | "Falling mirror" | 1.0
  rising       | "Rising mirror"  | 1.0
  half_turn    | "Half turn"      | 0.5
  quarter_turn | "Quarter turn"   | 0.5
  repeat       | "Repeat"         | 1.0
}

// A place in tiles from the floor's top left corner.
pub data Spot { x: F64, y: F64 }

pub type Aim =
  | slab(Slab)
  | cell(Cell)
  | possible_start(Cell)  // No tile has been chosen to start a repeat, and this one could be.
  | repeat_start(Cell)    // This is the one that's been chosen.
  | mark(Mark)

// Whether it's a mirror, a turn or a repeat.
pub fn Tool.makes_marks(self) -> Bool { self is not :dig | :look }

pub fn Spot.cell(self) -> Cell { Cell { x: floored(@x), y: floored(@y) } }

pub fn Spot.middle_of(grid: Grid) -> Spot {
  Spot { x: F64(grid.width() / 2) + 0.5, y: F64(grid.height() / 2) + 0.5 }
}

// Where an arrow key takes the tool. It stays on the floor, and its short steps can reach each of
// the tool's positions.
pub fn Tool.step(self, from: Spot, right: Int, down: Int, is_far: Bool, grid: Grid) -> Spot {
  stride = if is_far { F64(slab_side) } else { @stride }
  Spot {
    x: (from.x + stride * F64(right)).clamp(0.5, F64(grid.width()) - 0.5),
    y: (from.y + stride * F64(down)).clamp(0.5, F64(grid.height()) - 0.5),
  }
}

// `repeat_start` is the tile that's been chosen to start a repeat, if any. Nothing is aimed at from
// off the floor.
pub fn Tool.aim(self, spot: Spot, grid: Grid, repeat_start: Cell?) -> Aim? {
  // Only such marks are read back from a saved dig.
  claim if result is some(:mark(mark)) and grid.has(repeat_start else spot.cell()) {
    mark.is_near_the_floor()
  }

  // A tile is shown as a repeat's start only once it's been chosen, and any other is then its twin.
  claim if result is some(:repeat_start(start)) { repeat_start == start }
  claim if self == :repeat
      and repeat_start is some(start)
      and grid.has(spot.cell())
      and spot.cell() != start {
    result is some(:mark(mark))
      and mark.at == start
      and mark.symmetry is :repeat(_, _)
      and mark.symmetry.carries(start, spot.cell())
  }

  cell = spot.cell()
  if not grid.has(cell) { return none }
  (x, y) = (spot.x, spot.y)
  symmetry: Symmetry = match self {
    :dig => return :slab(cell.slab())
    :look => return :cell(cell)
    :repeat => return aim_repeat(repeat_start, cell)
    :upright => :mirror(:upright(whole(2.0 * x)))
    :level => :mirror(:level(whole(2.0 * y)))
    :falling => :mirror(:falling(whole(y - x)))
    :rising => :mirror(:rising(whole(x + y)))
    :half_turn => :half_turn(Point { x: whole(2.0 * x), y: whole(2.0 * y) })
    :quarter_turn => :quarter_turn(nearest_pivot(spot))
  }

  :mark(Mark { symmetry, at: cell })
}

fn aim_repeat(repeat_start: Cell?, to: Cell) -> Aim {
  from = repeat_start else return :possible_start(to)
  if from == to { return :repeat_start(from) }
  :mark(Mark { symmetry: :repeat(to.x - from.x, to.y - from.y), at: from })
}

// The cells' middles and corners are where the diagonals cross, so this rounds along those.
fn nearest_pivot(spot: Spot) -> Pivot {
  claim if 0.0 <= spot.x <= 41.0 and 0.0 <= spot.y <= 41.0 {
    -200 <= result.x <= 200 and -200 <= result.y <= 200
  }

  (sum, drop) = (whole(spot.x + spot.y), whole(spot.y - spot.x))
  Pivot { x: sum - drop, y: sum + drop }
}

// The limits are far beyond the edge of any floor.
fn floored(number: F64) -> Int { number.floor().to_int_clamped(-1000, 1000) }

// Halves all go up, so that steps of one leave out no number, not even 0.
fn whole(number: F64) -> Int {
  claim if -99.0 <= number <= 99.0 { -100 <= result <= 100 }

  floored(number + 0.5)
}

// The tool that marks a symmetry.
pub table Tool.for_symmetry(symmetry: Symmetry) -> Tool {
  :mirror(:upright(_)) => :upright
  :mirror(:level(_))   => :level
  :mirror(:falling(_)) => :falling
  :mirror(:rising(_))  => :rising
  :half_turn(_)        => :half_turn
  :quarter_turn(_)     => :quarter_turn
  :repeat(_, _)        => :repeat
}
