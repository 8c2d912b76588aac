// Small helpers for drawing. Everything on the board is measured in tiles.
import browser
import math { tau }
import ../color { Color }
import ../grid { Grid }

pub type Pen = CanvasRenderingContext2D

// The curb round the lot, which carries the row and column numbers.
pub const margin = 1.5

pub fn board_size(grid: Grid) -> (F64, F64) {
  (F64(grid.width()) + 2.0 * margin, F64(grid.height()) + 2.0 * margin)
}

// Makes the canvas `pixels` wide, which wipes it, and scales its pen to tiles.
pub fn fitted_pen(canvas: HTMLCanvasElement, pixels: F64, grid: Grid) -> Pen? {
  pen = try canvas.get_context("2d")
  (width, height) = board_size(grid)

  // A browser refuses to copy from a canvas that has no pixels.
  canvas.width = max(1.0, pixels.round())
  canvas.height = max(1.0, (F64(canvas.width) * height / width).round())
  pen.scale(F64(canvas.width) / width, F64(canvas.height) / height)
  pen.translate(margin, margin)
  pen
}

// After its graphics restart, the browser gives each canvas back blank. That event doesn't bubble,
// so it's heard on its way in. Call this as the canvas is mounted, and it lasts as long.
pub fn when_given_back(canvas: HTMLCanvasElement, repaint: later nonblocking fn()) {
  document.on_contextrestored(
    event => if canvas.is_same_node(event.target_element) { repaint() },
    capture: true,
  )
}

// `shade` lightens the color, or darkens it if it's negative.
pub fn css_color(color: Color, shade: Int = 0) -> Text {
  "rgb({color.r + shade} {color.g + shade} {color.b + shade})"
}

// A number from -1 to 1 that looks random, but is the same at every repaint.
pub fn wobble(x: Int, y: Int, salt: Int) -> F64 {
  wave = (F64(x) * 127.1 + F64(y) * 311.7 + F64(salt) * 74.7).sin() * 43758.5453
  (wave - wave.floor()) * 2.0 - 1.0
}

pub fn circle(pen: Pen, x: F64, y: F64, radius: F64) {
  pen.begin_path()
  pen.arc(x, y, radius, 0, tau)
}

pub fn fill_rounded(pen: Pen, x: F64, y: F64, width: F64, height: F64, radius: F64) {
  pen.begin_path()
  pen.round_rect(x, y, width, height, radius)
  pen.fill()
}

// Strokes the current path with a dark edge, so that it shows over stones of any color.
pub fn stroke_edged(pen: Pen, color: Str, width: F64) {
  pen.line_cap = :round
  pen.line_join = :round
  pen.stroke_style = "rgb(20 16 14 / 0.75)"
  pen.line_width = width + 0.12
  pen.stroke()
  pen.stroke_style = color
  pen.line_width = width
  pen.stroke()
}

// Browsers lay out tiny fonts badly, so the text is set large and scaled down.
pub fn write(pen: Pen, text: Str, x: F64, y: F64, size: F64, color: Str) {
  pen.save()
  pen.translate(x, y)
  pen.scale(size / 20.0, size / 20.0)
  pen.font = "600 20px system-ui, sans-serif"
  pen.text_align = :center
  pen.text_baseline = :middle
  pen.fill_style = color
  pen.fill_text(text, 0, 1)
  pen.restore()
}
