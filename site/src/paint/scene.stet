// Paints the whole board, from the ground up.
import browser
import ../dig { Dig }
import ../grid { Cell, Grid, Slab, slab_side }
import ../reading { Reading }
import ../survey { Survey }
import ../tool { Aim }
import ../words
import ./clashes
import ./lot
import ./marks
import ./pen { Pen, chalk, margin, stroke_edged }
import ./tiles

pub data Scene {
  dig: Dig,
  survey: Survey,
  aim: Aim?,
  misfits: List<Cell>,
  traced: Reading?,
  suggested: Slab?,
  // A slab on its way up, and how far it has got.
  rising: (Slab, F64)?,
  // How much of the real floor shows, which is 0 until the game is won.
  unveiled: F64,
  shows_workings: Bool,
}

pub fn paint(canvas: HTMLCanvasElement, scene: Scene) {
  pen = fitted_pen(canvas, scene.dig.site.floor.grid) else return
  paint_pavement(pen, scene.dig)
  paint_findings(pen, scene.dig, scene.survey)
  for cell in scene.misfits { clashes.paint_misfit(pen, cell) }
  if scene.unveiled > 0.0 { tiles.paint_floor(pen, scene.dig.site.floor, scene.unveiled) }
  if scene.unveiled == 0.0 or scene.shows_workings { paint_workings(pen, scene.dig) }
  if scene.traced is some(reading) { clashes.paint_sources(pen, reading) }
  if scene.suggested is some(slab) { paint_frame(pen, slab, "#ffc94d", 0.26) }
  if scene.aim is some(aim) { paint_aim(pen, aim, scene.dig) }
  if scene.rising is some((slab, risen)) { lot.paint_rising_slab(pen, slab, risen) }
}

// Gives the canvas a pixel for each of the screen's, which wipes it, and scales its pen to tiles.
fn fitted_pen(canvas: HTMLCanvasElement, grid: Grid) -> Pen? {
  pen = try canvas.get_context("2d")
  (width, height) = (F64(grid.width()) + 2.0 * margin, F64(grid.height()) + 2.0 * margin)
  pixels = F64(canvas.client_width) * window.device_pixel_ratio
  canvas.width = pixels.round()
  canvas.height = (pixels * height / width).round()
  pen.scale(F64(canvas.width) / width, F64(canvas.height) / height)
  pen.translate(margin, margin)
  pen
}

fn paint_findings(pen: Pen, dig: Dig, survey: Survey) {
  // A few threads can lie over the tiles, but a tangle would hide them, so that goes underneath.
  disputed = survey.clashes()
  is_tangle = disputed.size > 16
  if is_tangle { clashes.paint_threads(pen, disputed) }
  paint_predictions(pen, survey)
  for cell, color in survey.spread.dug { tiles.paint_stone(pen, cell, color) }
  if not is_tangle { clashes.paint_threads(pen, disputed) }
  for clash in disputed { clashes.paint_clash(pen, clash) }
}

fn paint_pavement(pen: Pen, dig: Dig) {
  grid = dig.site.floor.grid
  lot.paint_curb(pen, grid)
  for slab in grid.slabs() { lot.paint_slab(pen, slab) }
  lot.paint_bays(pen, grid)
  for number, car in dig.site.cars { lot.paint_car(pen, car, number) }
}

fn paint_predictions(pen: Pen, survey: Survey) {
  for reading in survey.readings {
    if reading.dug is none and reading.color() is some(color) {
      tiles.paint_prediction(pen, reading.cell, color)
    }
  }
}

fn paint_workings(pen: Pen, dig: Dig) {
  trenches = dig.trenches()
  for slab in trenches { tiles.paint_trench_edge(pen, slab, trenches) }
  for i, slab in trenches { tiles.paint_trench_tag(pen, slab, words.trench_letter(i)) }
  for i, mark in dig.marks { marks.paint_mark(pen, mark, "{i + 1}", dig.site.floor.grid) }
}

fn paint_aim(pen: Pen, aim: Aim, dig: Dig) {
  match aim {
    :slab(slab) if dig.refusal(slab) is none => paint_frame(pen, slab, chalk, 0.13)
    :slab(slab) => paint_frame(pen, slab, "#8d857a", 0.05)
    :cell(_) => {}
    :repeat_start(cell) => marks.paint_repeat_start(pen, F64(cell.x) + 0.5, F64(cell.y) + 0.5)
    :mark(mark) => marks.paint_mark(pen, mark, "", dig.site.floor.grid)
  }
}

fn paint_frame(pen: Pen, slab: Slab, color: Str, width: F64) {
  pen.begin_path()
  pen.round_rect(slab.corner().x, slab.corner().y, slab_side, slab_side, 0.15)
  stroke_edged(pen, color, width)
}
