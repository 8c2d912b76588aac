// Paints the whole board, from the ground up.
import browser
import ../dig { Dig }
import ../grid { Slab, slab_side }
import ../words
import ./lot
import ./pen { Pen, chalk, margin, stroke_edged }
import ./tiles

pub data Scene { dig: Dig, aimed_slab: Slab? }

pub fn paint(canvas: HTMLCanvasElement, scene: Scene) {
  grid = scene.dig.site.floor.grid
  pen = canvas.get_context("2d") else return
  (width, height) = (F64(grid.width()) + 2.0 * margin, F64(grid.height()) + 2.0 * margin)
  pixels = F64(canvas.client_width) * window.device_pixel_ratio

  // Setting the size wipes the canvas too.
  canvas.width = pixels.round()
  canvas.height = (pixels * height / width).round()
  pen.scale(F64(canvas.width) / width, F64(canvas.height) / height)
  pen.translate(margin, margin)

  paint_pavement(pen, scene.dig)
  paint_trenches(pen, scene.dig)
  if scene.aimed_slab is some(slab) { paint_aimed_slab(pen, slab, scene.dig.refusal(slab) is none) }
}

fn paint_pavement(pen: Pen, dig: Dig) {
  grid = dig.site.floor.grid
  lot.paint_curb(pen, grid)
  for slab in grid.slabs() { lot.paint_slab(pen, slab) }
  lot.paint_bays(pen, grid)
  for number, car in dig.site.cars { lot.paint_car(pen, car, number) }
}

fn paint_trenches(pen: Pen, dig: Dig) {
  for cell, color in dig.excavated() { tiles.paint_stone(pen, cell, color) }
  trenches = dig.trenches()
  for slab in trenches { tiles.paint_trench_edge(pen, slab, trenches) }
  for i, slab in trenches { tiles.paint_trench_tag(pen, slab, words.trench_letter(i)) }
}

fn paint_aimed_slab(pen: Pen, slab: Slab, can_lift: Bool) {
  if not can_lift { return }
  pen.begin_path()
  pen.round_rect(slab.corner().x, slab.corner().y, slab_side, slab_side, 0.15)
  pen.fill_style = "rgb(255 248 231 / 0.16)"
  pen.fill()
  stroke_edged(pen, chalk, 0.14)
}
