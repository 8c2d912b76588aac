// Cells that are predicted in more than one color, and the threads back to their sources.
import browser
import math { tau }
import ../grid { Cell }
import ../reading { Reading }
import ../tool { Spot }
import ./palette { chalk, clash_color }
import ./pen { Pen, circle, css_color, stroke_edged }
import ./span { middle }

// More clashes than this make a tangle of threads.
pub const most_untangled = 16

// Every clash is tied by a thread to the source of each of its colors. The more there are, the
// fainter they get.
pub fn paint_threads(pen: Pen, clashes: [Reading]) {
  pen.global_alpha = (F64(most_untangled) / F64(clashes.size)).clamp(0.08, 0.9)
  pen.line_width = 0.06
  for clash in clashes {
    for prediction in clash.predictions {
      pen.stroke_style = css_color(prediction.color)
      trace_thread(pen, prediction.source, clash.cell)
      pen.stroke()
    }
  }

  pen.global_alpha = 1
}

pub fn paint_clash(pen: Pen, clash: Reading) {
  Spot { x, y } = middle(clash.cell)
  if clash.dug is none { paint_slices(pen, x, y, clash) } else { paint_flag(pen, x, y) }
}

// A buried cell becomes a disc with a slice of each color.
fn paint_slices(pen: Pen, x: F64, y: F64, clash: Reading) {
  circle(pen, x, y, 0.41)
  pen.fill_style = clash_color
  pen.fill()
  slice = tau / F64(clash.predictions.size)
  for i, prediction in clash.predictions {
    start = tau / 4.0 + F64(i) * slice
    pen.begin_path()
    pen.move_to(x, y)
    pen.arc(x, y, 0.33, start, start + slice)
    pen.fill_style = css_color(prediction.color)
    pen.fill()
  }
}

// An excavated tile keeps its own stone, and is only flagged in one corner.
fn paint_flag(pen: Pen, x: F64, y: F64) {
  pen.begin_path()
  for (right, down) in [(0.45, -0.45), (0.45, 0.0), (0.0, -0.45)] {
    pen.line_to(x + right, y + down)
  }

  pen.fill_style = clash_color
  pen.fill()
}

// A cross on a cell that the symmetry under the pointer would pair with another color.
pub fn paint_misfit(pen: Pen, cell: Cell) {
  Spot { x, y } = middle(cell)
  pen.begin_path()
  for lean in [-0.11, 0.11] {
    pen.move_to(x - lean, y - 0.11)
    pen.line_to(x + lean, y + 0.11)
  }

  pen.line_cap = :round
  pen.line_width = 0.09
  pen.stroke_style = clash_color
  pen.stroke()
}

// Picks out one cell, with a bold thread to the source of each of its colors.
pub fn paint_sources(pen: Pen, reading: Reading) {
  for prediction in reading.predictions {
    trace_thread(pen, prediction.source, reading.cell)
    pen.line_cap = :round
    pen.stroke_style = chalk
    pen.line_width = 0.2
    pen.stroke()
    pen.stroke_style = css_color(prediction.color)
    pen.line_width = 0.11
    pen.stroke()
  }

  for prediction in reading.predictions {
    ring(pen, prediction.source, 0.42)
    pen.fill_style = css_color(prediction.color)
    pen.fill()
    stroke_edged(pen, chalk, 0.1)
  }

  ring(pen, reading.cell, 0.72)
  stroke_edged(pen, if reading.is_clash() { clash_color } else { chalk }, 0.13)
}

// A thread bows to one side, so that those along one row don't hide each other. It stops short of
// its cell, to leave that cell's colors clear.
fn trace_thread(pen: Pen, source: Cell, cell: Cell) {
  pen.begin_path()
  if source == cell { return }
  (from, to) = (middle(source), middle(cell))
  (right, down) = (to.x - from.x, to.y - from.y)
  length = right.hypot(down)
  (bow, short) = (min(0.2, 2.0 / length), 0.6 / length)
  pen.move_to(from.x, from.y)
  pen.quadratic_curve_to(
    from.x + right / 2.0 + bow * down,
    from.y + down / 2.0 - bow * right,
    to.x - short * right,
    to.y - short * down,
  )
}

fn ring(pen: Pen, cell: Cell, radius: F64) {
  Spot { x, y } = middle(cell)
  circle(pen, x, y, radius)
}
