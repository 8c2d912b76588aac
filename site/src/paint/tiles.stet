// The mosaic's stones, and the trenches that they're seen in.
import browser
import ../color { Color }
import ../floor { Floor }
import ../grid { Cell, Grid, Slab, slab_side }
import ./palette { chalk, ink, test_color }
import ./pen { Pen, board_size, css_color, fill_rounded, margin, wobble, write }

const side = F64(slab_side)

// A stone was cut by hand, so no two have quite the same shape or shade.
pub fn paint_stone(pen: Pen, cell: Cell, color: Color) {
  (x, y) = (F64(cell.x), F64(cell.y))
  pen.fill_style = "#5a4c3d"
  pen.fill_rect(x - 0.02, y - 0.02, 1.04, 1.04)
  pen.begin_path()
  for i, (right, down) in [(0.06, 0.06), (0.94, 0.06), (0.94, 0.94), (0.06, 0.94)] {
    pen.line_to(
      x + right + 0.035 * wobble(cell.x, cell.y, i),
      y + down + 0.035 * wobble(cell.x, cell.y, i + 4),
    )
  }

  pen.fill_style =
    css_color(color, shade: (10.0 * wobble(cell.x, cell.y, 8)).to_int_clamped(-10, 10))
  pen.fill()
}

// The whole floor, spreading out from its middle behind a band of light as `unveiled` goes to 1.
pub fn paint_floor(pen: Pen, floor: Floor, unveiled: F64) {
  band = 4.0
  (middle_x, middle_y) = (F64(floor.grid.width()) / 2.0, F64(floor.grid.height()) / 2.0)
  reach = unveiled * (middle_x.hypot(middle_y) + band)
  for cell, color in floor.tiles {
    behind = reach - (F64(cell.x) + 0.5 - middle_x).hypot(F64(cell.y) + 0.5 - middle_y)
    if behind <= 0.0 { continue }
    paint_stone(pen, cell, color)
    if behind < band {
      pen.fill_style = "rgb(255 240 200 / {0.85 * (1.0 - behind / band)})"
      pen.fill_rect(cell.x, cell.y, 1, 1)
    }
  }
}

// A prediction is a smaller square, dabbed on the pavement, so that it's never taken for a stone.
pub fn paint_prediction(pen: Pen, cell: Cell, color: Color) {
  pen.fill_style = css_color(color)
  fill_rounded(pen, F64(cell.x) + 0.16, F64(cell.y) + 0.16, 0.68, 0.68, 0.16)
}

// A cell that a test picks out has this under its prediction or its disc, and showing round it.
pub fn paint_test_cell(pen: Pen, cell: Cell) {
  pen.fill_style = test_color
  pen.fill_rect(F64(cell.x) + 0.04, F64(cell.y) + 0.04, 0.92, 0.92)
}

// Blank cells are lit up in a green that no stone has, and glow so as to be seen on a phone.
pub fn paint_gaps(pen: Pen, cells: [Cell]) {
  pen.begin_path()
  for cell in cells {
    pen.round_rect(F64(cell.x) - 0.3, F64(cell.y) - 0.3, 1.6, 1.6, 0.4)
  }

  pen.fill_style = "rgb(0 255 120 / 0.5)"
  pen.fill()
  for cell in cells {
    (x, y) = (F64(cell.x), F64(cell.y))
    pen.fill_style = ink
    fill_rounded(pen, x - 0.08, y - 0.08, 1.16, 1.16, 0.2)
    pen.fill_style = "#00ff78"
    fill_rounded(pen, x + 0.04, y + 0.04, 0.92, 0.92, 0.1)
    write(pen, "?", x + 0.5, y + 0.5, 0.75, ink)
  }
}

// The shadow that the pavement casts into a trench, and the string that's pegged round it.
pub fn paint_trench_edge(pen: Pen, slab: Slab, trenches: [Slab]) {
  (x, y) = (F64(slab.corner().x), F64(slab.corner().y))
  pen.fill_style = "rgb(15 10 5 / 0.4)"
  if not trenches.has(Slab { ..slab, row: slab.row - 1 }) { pen.fill_rect(x, y, side, 0.2) }
  if not trenches.has(Slab { ..slab, column: slab.column - 1 }) { pen.fill_rect(x, y, 0.16, side) }
  pen.stroke_style = chalk
  pen.line_width = 0.04
  pen.stroke_rect(x, y, side, side)
}

pub fn paint_trench_tag(pen: Pen, slab: Slab, letter: Str) {
  pen.begin_path()
  trace_tag(pen, slab)
  pen.fill_style = ink
  pen.fill()
  write(pen, letter, F64(slab.corner().x) + 0.15, F64(slab.corner().y) + 0.15, 0.45, chalk)
}

// Until the pen is restored, it paints everywhere but on these trenches' tags.
pub fn keep_off_tags(pen: Pen, trenches: [Slab], grid: Grid) {
  (width, height) = board_size(grid)
  pen.begin_path()
  pen.rect(-margin, -margin, width, height)
  for slab in trenches { trace_tag(pen, slab) }
  pen.clip(:evenodd)
}

fn trace_tag(pen: Pen, slab: Slab) {
  pen.round_rect(F64(slab.corner().x) - 0.14, F64(slab.corner().y) - 0.14, 0.58, 0.58, 0.1)
}
