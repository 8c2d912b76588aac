// Where the marks' numbers go: on the curb or where four cells meet, so that none hides a cell's
// color and no clash hides one, and clear of each other.
import ../dig { Mark }
import ../grid { Grid, slab_side }
import ../tool { Spot }
import ./span { Span, overhang, span_of }

// A number's disc is this wide, with its edge.
const disc_width = 0.92

// One for each mark, whether it's on or off. A later mark gives way to an earlier one, so no number
// moves when a mark is added or switched.
pub fn place_numbers(marks: [Mark], grid: Grid) -> List<Spot> {
  var spots = List<Spot>()
  for mark in marks {
    usual = usual_spots(mark, grid)
    spot = usual.first_where(it => is_clear(it, spots))
      else joints(grid)
        .filter(it => is_clear(it, spots))
        .min_by(it => distance(it, usual[0]) + 3.0 * distance_from_sign(it, mark, grid))
      else usual[0]
    spots.push(spot)
  }

  spots
}

fn is_clear(spot: Spot, taken: [Spot]) -> Bool {
  taken.all(other => distance(spot, other) >= disc_width)
}

// The best comes first. A mirror's number can go at either end.
fn usual_spots(mark: Mark, grid: Grid) -> List<Spot> {
  Span { from, to } = span_of(mark, grid)
  match mark.symmetry {
    :mirror(mirror) => {
      (right, down) = match mirror {
        :upright(_) => (0.0, -overhang)
        :level(_) => (-overhang, 0.0)
        :falling(_) => (-overhang, -overhang)
        :rising(_) => (overhang, -overhang)
      }

      [to, Spot { x: from.x + right, y: from.y + down }]
    }
    :half_turn(_) | :quarter_turn(_) => [off_corner(from.x.ceil() + 1.0, from.y.ceil() - 1.0)]
    :repeat(_, _) => [off_corner(((from.x + to.x) / 2.0).floor(), ((from.y + to.y) / 2.0).floor())]
  }
}

// A number belongs on its line or arrow, or just outside the sign of its turn.
fn distance_from_sign(spot: Spot, mark: Mark, grid: Grid) -> F64 {
  Span { from, to } = span_of(mark, grid)
  if from == to { return (distance(spot, from) - 1.4).abs() }
  (right, down) = (to.x - from.x, to.y - from.y)
  along = ((spot.x - from.x) * right + (spot.y - from.y) * down) / (right * right + down * down)
  share = along.clamp(0.0, 1.0)
  distance(spot, Spot { x: from.x + share * right, y: from.y + share * down })
}

fn joints(grid: Grid) -> List<Spot> {
  var all = List<Spot>()
  for y in 0..=grid.height() {
    for x in 0..=grid.width() { all.push(off_corner(F64(x), F64(y))) }
  }

  all
}

// A slab's corner is kept for a trench's letter, which would hide the number.
fn off_corner(x: F64, y: F64) -> Spot {
  is_corner = [x, y].all(it => it % F64(slab_side) == 0.0)
  Spot { x: if is_corner { x + 1.0 } else { x }, y }
}

fn distance(a: Spot, b: Spot) -> F64 { (a.x - b.x).hypot(a.y - b.y) }
