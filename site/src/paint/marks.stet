// The signs for the marked symmetries: a line, a lens or a diamond, and an arrow.
import browser
import ../dig { Mark }
import ../grid { Grid }
import ../symmetry { Mirror }
import ../tool { Spot }
import ./palette { ink, mirror_color, repeat_color, turn_color }
import ./pen { Pen, circle, stroke_edged, write }

// How far a mirror runs onto the curb, to make room for its number.
pub const overhang = 0.7

// A mirror that's only being tried out is dashed, and any mark that's off is faint.
pub fn paint_mark(pen: Pen, mark: Mark, grid: Grid, is_trial: Bool = false) {
  pen.global_alpha = if mark.is_on { 1.0 } else { 0.35 }
  match mark.symmetry {
    :mirror(mirror) => paint_mirror(pen, mirror, grid, is_trial)
    :half_turn(center) => paint_turn(pen, F64(center.x) / 2.0, F64(center.y) / 2.0, 2)
    :quarter_turn(pivot) => paint_turn(pen, F64(pivot.x) / 2.0, F64(pivot.y) / 2.0, 4)
    :repeat(right, down) => {
      paint_arrow(pen, F64(mark.at.x) + 0.5, F64(mark.at.y) + 0.5, F64(right), F64(down))
    }
  }

  pen.global_alpha = 1
}

fn paint_mirror(pen: Pen, mirror: Mirror, grid: Grid, is_trial: Bool) {
  (x1, y1, x2, y2) = mirror_ends(mirror, grid)
  pen.begin_path()
  pen.move_to(x1, y1)
  pen.line_to(x2, y2)
  if is_trial { pen.set_line_dash([0.5, 0.35]) }
  stroke_edged(pen, mirror_color, 0.1)
  pen.set_line_dash(List<F64>())
}

// Where a mirror meets the curb. The second end overhangs it.
pub fn mirror_ends(mirror: Mirror, grid: Grid) -> (F64, F64, F64, F64) {
  width = F64(grid.width())
  (right, bottom) = (width + overhang, F64(grid.height()) + overhang)
  match mirror {
    :upright(x) => (F64(x) / 2.0, 0.0, F64(x) / 2.0, bottom)
    :level(y) => (0.0, F64(y) / 2.0, right, F64(y) / 2.0)
    :falling(drop) => {
      (from, to) = (max(0.0, -F64(drop)), min(right, bottom - F64(drop)))
      (from, from + F64(drop), to, to + F64(drop))
    }
    :rising(sum) => {
      (from, to) = (min(width, F64(sum)), max(-overhang, F64(sum) - bottom))
      (from, F64(sum) - from, to, F64(sum) - to)
    }
  }
}

fn paint_turn(pen: Pen, x: F64, y: F64, turns: Int) {
  pen.begin_path()
  pen.move_to(x, y - 0.8)
  if turns == 2 {
    pen.quadratic_curve_to(x + 0.85, y, x, y + 0.8)
    pen.quadratic_curve_to(x - 0.85, y, x, y - 0.8)
  } else {
    for (right, down) in [(0.8, 0.0), (0.0, 0.8), (-0.8, 0.0)] { pen.line_to(x + right, y + down) }
  }

  pen.close_path()
  stroke_edged(pen, turn_color, 0.12)
  paint_dot(pen, x, y, turn_color)
}

fn paint_arrow(pen: Pen, x: F64, y: F64, right: F64, down: F64) {
  length = right.hypot(down)
  pen.save()
  pen.translate(x, y)
  pen.rotate(down.atan2(right))
  pen.begin_path()
  pen.move_to(0, 0)
  pen.line_to(length, 0)
  pen.move_to(length - 0.5, -0.32)
  pen.line_to(length, 0)
  pen.line_to(length - 0.5, 0.32)
  stroke_edged(pen, repeat_color, 0.12)
  pen.restore()
  paint_repeat_start(pen, x, y)
}

pub fn paint_repeat_start(pen: Pen, x: F64, y: F64) { paint_dot(pen, x, y, repeat_color) }

fn paint_dot(pen: Pen, x: F64, y: F64, color: Str) {
  circle(pen, x, y, 0.07)
  stroke_edged(pen, color, 0.14)
}

// A mark that's off has a dull disc, on which its number can still be read.
pub fn paint_number(pen: Pen, mark: Mark, number: Str, spot: Spot) {
  circle(pen, spot.x, spot.y, 0.38)
  stroke_edged(pen, ink, 0.04)
  pen.fill_style = ink
  pen.fill()
  pen.global_alpha = if mark.is_on { 1.0 } else { 0.55 }
  circle(pen, spot.x, spot.y, 0.4)
  pen.fill_style = match mark.symmetry {
    :mirror(_) => mirror_color
    :half_turn(_) | :quarter_turn(_) => turn_color
    :repeat(_, _) => repeat_color
  }

  pen.fill()
  pen.global_alpha = 1
  write(pen, number, spot.x, spot.y, 0.52, ink)
}
