// The mirrors, turns and repeats that can be marked on a floor. One that would lay a tile across
// two cells can't be written down: there's no such value of these types.
import json { Json }
import ./grid { Cell, Grid, Point }

// Only a cell's middle or its corner will do as the center of a quarter turn.
pub data Pivot { x: Int, y: Int } where x.floor_mod(2) == y.floor_mod(2)
Pivot is Json

pub type Mirror =
  | upright(x: Int)     // The line is x half tiles from the left edge.
  | level(y: Int)       // The line is y half tiles from the top edge.
  | falling(drop: Int)  // The line is y = x + drop, in whole tiles.
  | rising(sum: Int)    // The line is x + y = sum, in whole tiles.

Mirror is Json

pub type Symmetry =
  | mirror(Mirror)
  | half_turn(Point)
  | quarter_turn(Pivot)
  | repeat(right: Int, down: Int)

Symmetry is Json

fn Mirror.reflect(self, cell: Cell) -> Cell {
  match self {
    :upright(x) => Cell { x: x - 1 - cell.x, y: cell.y }
    :level(y) => Cell { x: cell.x, y: y - 1 - cell.y }
    :falling(drop) => Cell { x: cell.y - drop, y: cell.x + drop }
    :rising(sum) => Cell { x: sum - 1 - cell.y, y: sum - 1 - cell.x }
  }
}

// Where the symmetry carries a cell. A quarter turn goes clockwise.
pub fn Symmetry.image(self, cell: Cell) -> Cell {
  claim every other: Cell { @carries(cell, other) == (other == result) }

  match self {
    :mirror(mirror) => mirror.reflect(cell)
    :half_turn(center) => Cell { x: center.x - 1 - cell.x, y: center.y - 1 - cell.y }
    :quarter_turn(pivot) => {
      Cell { x: (pivot.x + pivot.y) / 2 - 1 - cell.y, y: (pivot.y - pivot.x) / 2 + cell.x }
    }
    :repeat(right, down) => Cell { x: cell.x + right, y: cell.y + down }
  }
}

// The cell that the symmetry carries onto this one.
pub fn Symmetry.preimage(self, cell: Cell) -> Cell {
  claim every other: Cell { @carries(other, cell) == (other == result) }

  match self {
    :mirror(_) | :half_turn(_) => @image(cell)
    :quarter_turn(pivot) => {
      Cell { x: cell.y - (pivot.y - pivot.x) / 2, y: (pivot.x + pivot.y) / 2 - 1 - cell.x }
    }
    :repeat(right, down) => Cell { x: cell.x - right, y: cell.y - down }
  }
}

// Whether the symmetry says that two cells have the same color.
pub fn Symmetry.links(self, from: Cell, to: Cell) -> Bool {
  claim result == @ties(from, to)

  @image(from) == to or @preimage(from) == to
}

// A repeat runs both ways, so it says the same as its opposite.
pub fn Symmetry.says_the_same_as(self, other: Symmetry) -> Bool {
  // So a mark that's turned away as a duplicate could have added nothing.
  claim if result {
    every a: Cell {
      every b: Cell { @ties(a, b) == other.ties(a, b) }
    }
  }

  self == other or (self is :repeat(right, down) and other == :repeat(-right, -down))
}

// Every mirror and turn that touches a floor, and every repeat from one of its cells to another.
// These are the ones that the tools can mark.
pub fn markable_on(grid: Grid) -> List<Symmetry> {
  (width, height) = (grid.width(), grid.height())
  var all = List<Symmetry>()
  for x in 0..=2 * width { all.push(:mirror(:upright(x))) }
  for y in 0..=2 * height { all.push(:mirror(:level(y))) }
  for drop in -width..=height { all.push(:mirror(:falling(drop))) }
  for sum in 0..=width + height { all.push(:mirror(:rising(sum))) }
  for y in 0..=2 * height {
    for x in 0..=2 * width {
      all.push(:half_turn(Point { x, y }))
      if x % 2 == y % 2 { all.push(:quarter_turn(Pivot { x, y })) }
    }
  }

  for down in reverse 1 - height..height {
    for right in reverse 1 - width..width {
      if down != 0 or right != 0 { all.push(:repeat(right, down)) }
    }
  }

  all
}

// What a symmetry does to any point of the plane, in half tiles, as a geometry book would put it.
spec fn moved(symmetry: Symmetry, x: Int, y: Int) -> (Int, Int) {
  match symmetry {
    :mirror(:upright(line)) => (line - (x - line), y)
    :mirror(:level(line)) => (x, line - (y - line))
    :mirror(:falling(drop)) => (y - 2 * drop, x + 2 * drop)
    :mirror(:rising(sum)) => (2 * sum - y, 2 * sum - x)
    :half_turn(center) => (center.x - (x - center.x), center.y - (y - center.y))
    :quarter_turn(pivot) => (pivot.x - (y - pivot.y), pivot.y + (x - pivot.x))
    :repeat(right, down) => (x + 2 * right, y + 2 * down)
  }
}

// The symmetry moves the middle of the first cell onto the middle of the second.
pub spec fn Symmetry.carries(self, from: Cell, to: Cell) -> Bool {
  opaque
  moved(self, 2 * from.x + 1, 2 * from.y + 1) == (2 * to.x + 1, 2 * to.y + 1)
}

pub spec fn Symmetry.ties(self, a: Cell, b: Cell) -> Bool { @carries(a, b) or @carries(b, a) }

spec fn covers(cell: Cell, point: (Int, Int)) -> Bool {
  2 * cell.x <= point.0 <= 2 * cell.x + 2 and 2 * cell.y <= point.1 <= 2 * cell.y + 2
}

// A point is in a cell's square, edges and corners included, exactly when the symmetry moves it
// into the square of the cell's image.
pub proof fn maps_whole_cells(symmetry: Symmetry, cell: Cell, x: Int, y: Int) {
  claim covers(cell, (x, y)) == covers(symmetry.image(cell), moved(symmetry, x, y))
}

// No two cells land on the same one, and none is left out.
pub proof fn is_one_to_one(symmetry: Symmetry, cell: Cell) {
  claim symmetry.preimage(symmetry.image(cell)) == cell
  claim symmetry.image(symmetry.preimage(cell)) == cell
}

// The cells from the top left to `last` land in the rectangle between those two corners' images.
pub proof fn keeps_rectangles(symmetry: Symmetry, last: Cell, a: Cell, b: Cell) {
  require symmetry.carries(Cell { x: 0, y: 0 }, a) and symmetry.carries(last, b)
  claim every from: Cell {
    every to: Cell {
      if symmetry.carries(from, to) and 0 <= from.x <= last.x and 0 <= from.y <= last.y {
        min(a.x, b.x) <= to.x <= max(a.x, b.x) and min(a.y, b.y) <= to.y <= max(a.y, b.y)
      }
    }
  }
}
