// The board as it's seen: the ground, and over that whatever follows the pointer or moves.
import browser
import ../dig { Dig, Mark }
import ../grid { Cell, Slab, slab_side }
import ../reading { Reading }
import ../tool { Aim, Spot }
import ../words
import ./clashes
import ./lot
import ./marks
import ./palette { chalk, dust, ink }
import ./pen { Pen, board_size, fitted_pen, margin, stroke_edged }
import ./span { middle }
import ./tiles

pub data Scene {
  dig: Dig,
  is_won: Bool,
  // Where each mark's number goes.
  numbers: List<Spot>,
  aim: Aim?,
  clashes: List<Reading>,
  last_gaps: List<Cell>,
  misfits: List<Cell>,
  traced: Reading?,
  // The slabs that a hint and a test have chosen.
  hint_slab: Slab?,
  test_slab: Slab?,
  // A slab on its way up, and how far it has got.
  rising: (Slab, F64)?,
  // How much of the real floor shows, which is 0 until the game is won.
  unveiled: F64,
  shows_workings: Bool,
  hides_theory: Bool,
}

pub fn paint_scene(canvas: HTMLCanvasElement, ground: HTMLCanvasElement, scene: Scene) {
  grid = scene.dig.site.floor.grid
  pen = fitted_pen(canvas, F64(ground.width), grid) else return
  (width, height) = board_size(grid)
  pen.draw_image(ground, -margin, -margin, width, height)
  if scene.unveiled > 0.0 { tiles.paint_floor(pen, scene.dig.site.floor, scene.unveiled) }
  shows_workings = scene.unveiled == 0.0 or scene.shows_workings
  if shows_workings { paint_workings(pen, scene) }
  if scene.traced is some(reading) { clashes.paint_sources(pen, reading) }
  if scene.hint_slab is some(slab) { paint_slab_frame(pen, slab, "#ffc94d", 0.26) }

  // The notebook names a source by its trench, so a letter goes over everything but a clash.
  lettered = if shows_workings { scene.dig.trenches() } else { [] }
  for i, slab in lettered { tiles.paint_trench_tag(pen, slab, words.trench_letter(i)) }

  // A clash is always marked, so nothing that stays on the board is painted after it.
  for clash in scene.clashes { clashes.paint_clash(pen, clash) }
  for cell in scene.misfits { clashes.paint_misfit(pen, cell) }
  if scene.aim is some(aim) {
    pen.save()
    tiles.keep_off_tags(pen, lettered, grid)
    paint_aim(pen, aim, scene.dig)
    pen.restore()
  }

  if scene.rising is some((slab, risen)) { lot.paint_rising_slab(pen, slab, risen) }
}

fn paint_workings(pen: Pen, scene: Scene) {
  trenches = scene.dig.trenches()
  for slab in trenches { tiles.paint_trench_edge(pen, slab, trenches) }
  if scene.hides_theory { return }
  for mark in scene.dig.marks {
    if scene.shows(mark) { marks.paint_mark(pen, mark, scene.dig.site.floor.grid) }
  }

  tiles.paint_gaps(pen, scene.last_gaps)
  if scene.test_slab is some(slab) { paint_test_frame(pen, slab) }

  // The numbers go over all the marks, so that no mark's line strikes one out.
  for row, mark in scene.dig.marks {
    if scene.shows(mark) {
      marks.paint_number(pen, mark, words.mark_number(row), scene.numbers[row])
    }
  }
}

fn Scene.shows(self, mark: Mark) -> Bool { mark.is_on or not @is_won }

fn paint_aim(pen: Pen, aim: Aim, dig: Dig) {
  match aim {
    :slab(slab) if dig.refusal(slab) is none => paint_slab_frame(pen, slab, chalk, 0.13)
    :slab(slab) => paint_slab_frame(pen, slab, dust, 0.05)
    :cell(_) => {}
    :possible_start(cell) => paint_frame(pen, cell, 1, chalk, 0.08)
    :repeat_start(cell) => marks.paint_repeat_start(pen, middle(cell))
    :mark(mark) => marks.paint_mark(pen, mark, dig.site.floor.grid, is_trial: true)
  }
}

// A hint's frame is solid gold. This one is dashed, and stays in the joints to hide no prediction.
fn paint_test_frame(pen: Pen, slab: Slab) {
  paint_slab_frame(pen, slab, ink, 0.2)
  pen.set_line_dash([0.5, 0.5])
  paint_slab_frame(pen, slab, "#ffffff", 0.2)
  pen.set_line_dash(List<F64>())
}

fn paint_slab_frame(pen: Pen, slab: Slab, color: Str, width: F64) {
  paint_frame(pen, slab.corner(), slab_side, color, width)
}

fn paint_frame(pen: Pen, corner: Cell, side: Int, color: Str, width: F64) {
  pen.begin_path()
  pen.round_rect(corner.x, corner.y, side, side, 0.15)
  stroke_edged(pen, color, width)
}
