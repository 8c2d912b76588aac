// The signs for the marked symmetries: a line, a lens or a diamond, and an arrow.
import browser
import ../dig { Mark }
import ../grid { Grid }
import ../tool { Spot }
import ./palette { ink, mirror_color, repeat_color, turn_color }
import ./pen { Pen, circle, stroke_edged, write }
import ./span { Span, span_of }

// A mirror that's only being tried out is dashed, and any mark that's off is faint.
pub fn paint_mark(pen: Pen, mark: Mark, grid: Grid, is_trial: Bool = false) {
  pen.global_alpha = if mark.is_on { 1.0 } else { 0.35 }
  Span { from, to } = span_of(mark, grid)
  match mark.symmetry {
    :mirror(_) => paint_mirror(pen, from, to, is_trial)
    :half_turn(_) => paint_turn(pen, from, 2)
    :quarter_turn(_) => paint_turn(pen, from, 4)
    :repeat(_, _) => paint_arrow(pen, from, to)
  }

  pen.global_alpha = 1
}

fn paint_mirror(pen: Pen, from: Spot, to: Spot, is_trial: Bool) {
  pen.begin_path()
  pen.move_to(from.x, from.y)
  pen.line_to(to.x, to.y)
  if is_trial { pen.set_line_dash([0.5, 0.35]) }
  stroke_edged(pen, mirror_color, 0.1)
  pen.set_line_dash(List<F64>())
}

fn paint_turn(pen: Pen, center: Spot, turns: Int) {
  Spot { x, y } = center
  pen.begin_path()
  pen.move_to(x, y - 0.8)
  if turns == 2 {
    pen.quadratic_curve_to(x + 0.85, y, x, y + 0.8)
    pen.quadratic_curve_to(x - 0.85, y, x, y - 0.8)
  } else {
    for (right, down) in [(0.8, 0.0), (0.0, 0.8), (-0.8, 0.0)] { pen.line_to(x + right, y + down) }
  }

  pen.close_path()
  stroke_edged(pen, turn_color, 0.12)
  paint_dot(pen, center, turn_color)
}

fn paint_arrow(pen: Pen, from: Spot, to: Spot) {
  (right, down) = (to.x - from.x, to.y - from.y)
  length = right.hypot(down)
  pen.save()
  pen.translate(from.x, from.y)
  pen.rotate(down.atan2(right))
  pen.begin_path()
  pen.move_to(0, 0)
  pen.line_to(length, 0)
  pen.move_to(length - 0.5, -0.32)
  pen.line_to(length, 0)
  pen.line_to(length - 0.5, 0.32)
  stroke_edged(pen, repeat_color, 0.12)
  pen.restore()
  paint_repeat_start(pen, from)
}

pub fn paint_repeat_start(pen: Pen, start: Spot) { paint_dot(pen, start, repeat_color) }

fn paint_dot(pen: Pen, spot: Spot, color: Str) {
  circle(pen, spot.x, spot.y, 0.07)
  stroke_edged(pen, color, 0.14)
}

// A mark that's off has a dull disc, on which its number can still be read.
pub fn paint_number(pen: Pen, mark: Mark, number: Str, spot: Spot) {
  circle(pen, spot.x, spot.y, 0.38)
  stroke_edged(pen, ink, 0.04)
  pen.fill_style = ink
  pen.fill()
  pen.global_alpha = if mark.is_on { 1.0 } else { 0.55 }
  circle(pen, spot.x, spot.y, 0.4)
  pen.fill_style = match mark.symmetry {
    :mirror(_) => mirror_color
    :half_turn(_) | :quarter_turn(_) => turn_color
    :repeat(_, _) => repeat_color
  }

  pen.fill()
  pen.global_alpha = 1
  write(pen, number, spot.x, spot.y, 0.52, ink)
}
