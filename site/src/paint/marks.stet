// The signs for the marked symmetries: a line, a lens or a diamond, and an arrow.
import browser
import ../dig { Mark }
import ../grid { Grid, slab_side }
import ../symmetry { Mirror }
import ./pen { Pen, circle, ink, stroke_edged, write }

// These are the colors that style.css gives the tools.
const mirror_color = "#7fe3f0"
const turn_color = "#d3b1ff"
const repeat_color = "#c8f56e"

// `label` is empty for a mark that's only being tried out. It goes on the curb or where four cells
// meet, so that it hides no cell's color, and no clash hides it.
pub fn paint_mark(pen: Pen, mark: Mark, label: Str, grid: Grid) {
  match mark.symmetry {
    :mirror(mirror) => paint_mirror(pen, mirror, label, grid)
    :half_turn(center) => paint_turn(pen, F64(center.x) / 2.0, F64(center.y) / 2.0, label, 2)
    :quarter_turn(pivot) => paint_turn(pen, F64(pivot.x) / 2.0, F64(pivot.y) / 2.0, label, 4)
    :repeat(right, down) => {
      (x, y) = (F64(mark.at.x) + 0.5, F64(mark.at.y) + 0.5)
      paint_arrow(pen, x, y, F64(right), F64(down))
      (middle_x, middle_y) = (x + F64(right) / 2.0, y + F64(down) / 2.0)
      paint_label_at_joint(pen, label, middle_x.floor(), middle_y.floor(), repeat_color)
    }
  }
}

fn paint_mirror(pen: Pen, mirror: Mirror, label: Str, grid: Grid) {
  (x1, y1, x2, y2) = ends(mirror, F64(grid.width()), F64(grid.height()))
  pen.begin_path()
  pen.move_to(x1, y1)
  pen.line_to(x2, y2)
  if label.is_empty() { pen.set_line_dash([0.5, 0.35]) }
  stroke_edged(pen, mirror_color, 0.1)
  pen.set_line_dash(List<F64>())
  paint_label(pen, label, x2, y2, mirror_color)
}

// Where a mirror meets the curb. The second end is a little way onto it, to make room for a label.
fn ends(mirror: Mirror, width: F64, height: F64) -> (F64, F64, F64, F64) {
  (right, bottom) = (width + 0.7, height + 0.7)
  match mirror {
    :upright(x) => (F64(x) / 2.0, 0.0, F64(x) / 2.0, bottom)
    :level(y) => (0.0, F64(y) / 2.0, right, F64(y) / 2.0)
    :falling(drop) => {
      (from, to) = (max(0.0, -F64(drop)), min(right, bottom - F64(drop)))
      (from, from + F64(drop), to, to + F64(drop))
    }
    :rising(sum) => {
      (from, to) = (min(width, F64(sum)), max(-0.7, F64(sum) - bottom))
      (from, F64(sum) - from, to, F64(sum) - to)
    }
  }
}

fn paint_turn(pen: Pen, x: F64, y: F64, label: Str, turns: Int) {
  pen.begin_path()
  pen.move_to(x, y - 0.8)
  if turns == 2 {
    pen.quadratic_curve_to(x + 0.85, y, x, y + 0.8)
    pen.quadratic_curve_to(x - 0.85, y, x, y - 0.8)
  } else {
    for (right, down) in [(0.8, 0.0), (0.0, 0.8), (-0.8, 0.0)] { pen.line_to(x + right, y + down) }
  }

  pen.close_path()
  stroke_edged(pen, turn_color, 0.12)
  paint_dot(pen, x, y, turn_color)
  paint_label_at_joint(pen, label, x.ceil() + 1.0, y.ceil() - 1.0, turn_color)
}

fn paint_arrow(pen: Pen, x: F64, y: F64, right: F64, down: F64) {
  length = right.hypot(down)
  pen.save()
  pen.translate(x, y)
  pen.rotate(down.atan2(right))
  pen.begin_path()
  pen.move_to(0, 0)
  pen.line_to(length, 0)
  pen.move_to(length - 0.5, -0.32)
  pen.line_to(length, 0)
  pen.line_to(length - 0.5, 0.32)
  stroke_edged(pen, repeat_color, 0.12)
  pen.restore()
  paint_repeat_start(pen, x, y)
}

pub fn paint_repeat_start(pen: Pen, x: F64, y: F64) { paint_dot(pen, x, y, repeat_color) }

fn paint_dot(pen: Pen, x: F64, y: F64, color: Str) {
  circle(pen, x, y, 0.07)
  stroke_edged(pen, color, 0.14)
}

// A slab's corner is kept for a trench's letter, which would hide the label.
fn paint_label_at_joint(pen: Pen, label: Str, x: F64, y: F64, color: Str) {
  is_taken = [x, y].all(it => it % F64(slab_side) == 0.0)
  paint_label(pen, label, if is_taken { x + 1.0 } else { x }, y, color)
}

fn paint_label(pen: Pen, label: Str, x: F64, y: F64, color: Str) {
  if label.is_empty() { return }
  circle(pen, x, y, 0.38)
  stroke_edged(pen, color, 0.04)
  pen.fill_style = color
  pen.fill()
  write(pen, label, x, y, 0.52, ink)
}
