// Where a mark lies on the board. Its sign is painted along this, and its number is kept near it.
import ../dig { Mark }
import ../grid { Cell, Grid }
import ../symmetry { Mirror }
import ../tool { Spot }

// How far a mirror runs onto the curb, to make room for its number.
pub const overhang = 0.7

// The ends of a mirror's line or a repeat's arrow. A turn has both at its center.
pub data Span { from: Spot, to: Spot }

pub fn span_of(mark: Mark, grid: Grid) -> Span {
  match mark.symmetry {
    :mirror(mirror) => mirror_span(mirror, grid)
    :half_turn(center) => turn_span(center.x, center.y)
    :quarter_turn(pivot) => turn_span(pivot.x, pivot.y)
    :repeat(right, down) => {
      twin = Cell { x: mark.at.x + right, y: mark.at.y + down }
      Span { from: middle(mark.at), to: middle(twin) }
    }
  }
}

pub fn middle(cell: Cell) -> Spot { Spot { x: F64(cell.x) + 0.5, y: F64(cell.y) + 0.5 } }

// Where a mirror meets the curb. The second end overhangs it.
fn mirror_span(mirror: Mirror, grid: Grid) -> Span {
  width = F64(grid.width())
  (right, bottom) = (width + overhang, F64(grid.height()) + overhang)
  match mirror {
    :upright(x) => line(F64(x) / 2.0, 0.0, F64(x) / 2.0, bottom)
    :level(y) => line(0.0, F64(y) / 2.0, right, F64(y) / 2.0)
    :falling(drop) => {
      (from, to) = (max(0.0, -F64(drop)), min(right, bottom - F64(drop)))
      line(from, from + F64(drop), to, to + F64(drop))
    }
    :rising(sum) => {
      (from, to) = (min(width, F64(sum)), max(-overhang, F64(sum) - bottom))
      line(from, F64(sum) - from, to, F64(sum) - to)
    }
  }
}

fn line(x1: F64, y1: F64, x2: F64, y2: F64) -> Span {
  Span { from: Spot { x: x1, y: y1 }, to: Spot { x: x2, y: y2 } }
}

// A turn's center is given in half tiles.
fn turn_span(x: Int, y: Int) -> Span {
  center = Spot { x: F64(x) / 2.0, y: F64(y) / 2.0 }
  Span { from: center, to: center }
}
