// The parking lot: its curb, its slabs and its cars.
import browser
import ../grid { Grid, Slab, slab_side }
import ../site { Car }
import ./pen { Pen, fill_rounded, margin, wobble, write }

const side = F64(slab_side)
const car_colors: List<Text> = ["#4f7d8c", "#a8825a", "#7d5a78"]

pub fn paint_curb(pen: Pen, grid: Grid) {
  (width, height) = (F64(grid.width()), F64(grid.height()))
  pen.fill_style = "#35312e"
  fill_rounded(pen, -margin, -margin, width + 2.0 * margin, height + 2.0 * margin, 0.6)
  pen.fill_style = "#4a4642"
  pen.fill_rect(0, 0, width, height)
  for x in 0..grid.width() { paint_tick(pen, x + 1, F64(x) + 0.5, -margin / 2.0) }
  for y in 0..grid.height() { paint_tick(pen, y + 1, -margin / 2.0, F64(y) + 0.5) }
}

fn paint_tick(pen: Pen, number: Int, x: F64, y: F64) {
  if number == 1 or number % slab_side == 0 {
    write(pen, "{number}", x, y, 0.52, "#b3a998")
  } else {
    pen.fill_style = "#6f675e"
    pen.fill_rect(x - 0.05, y - 0.05, 0.1, 0.1)
  }
}

pub fn paint_slab(pen: Pen, slab: Slab) {
  (x, y) = (F64(slab.corner().x), F64(slab.corner().y))
  gray = 122.0 + 5.0 * wobble(slab.column, slab.row, 0)
  pen.fill_style = "rgb({gray + 4.0} {gray + 1.0} {gray - 3.0})"
  fill_rounded(pen, x + 0.05, y + 0.05, side - 0.1, side - 0.1, 0.15)

  // Grit gives the concrete some texture.
  for grain in 0..36 {
    pen.fill_style = if grain % 2 == 0 { "rgb(0 0 0 / 0.12)" } else { "rgb(255 255 255 / 0.12)" }
    across = side / 2.0 + 2.3 * wobble(slab.column, slab.row, 2 * grain + 1)
    down = side / 2.0 + 2.3 * wobble(slab.column, slab.row, 2 * grain + 2)
    pen.fill_rect(x + across, y + down, 0.08, 0.08)
  }
}

// The slab comes toward the viewer, tilts and fades, as `risen` goes from 0 to 1.
pub fn paint_rising_slab(pen: Pen, slab: Slab, risen: F64) {
  (x, y) = (F64(slab.corner().x) + side / 2.0, F64(slab.corner().y) + side / 2.0)
  pen.save()
  pen.global_alpha = 1.0 - risen * risen
  pen.translate(x + 1.5 * risen, y - 2.5 * risen)
  pen.rotate(0.2 * risen)
  pen.scale(1.0 + 0.25 * risen, 1.0 + 0.25 * risen)
  pen.translate(-x, -y)
  paint_slab(pen, slab)
  pen.restore()
}

// The worn lines of the bays, which are two slabs deep and leave a lane between the rows.
pub fn paint_bays(pen: Pen, grid: Grid) {
  pen.fill_style = "rgb(245 240 225 / 0.3)"
  for row in 0..grid.rows - 1 by 3 {
    for column in 1..grid.columns {
      pen.fill_rect(F64(column) * side - 0.2, F64(row) * side + 0.4, 0.4, 2.0 * side - 0.8)
    }
  }
}

pub fn paint_car(pen: Pen, car: Car, number: Int) {
  pen.save()
  pen.translate(F64(car.front.corner().x), F64(car.front.corner().y))
  pen.fill_style = "rgb(0 0 0 / 0.3)"
  fill_rounded(pen, 0.75, 0.9, 3.9, 8.7, 1.3)
  pen.fill_style = car_colors[number % car_colors.size]
  fill_rounded(pen, 0.6, 0.6, 3.8, 8.7, 1.2)
  fill_rounded(pen, 0.2, 3.2, 4.6, 0.35, 0.17)
  pen.fill_style = "#252c33"
  fill_rounded(pen, 0.9, 2.7, 3.2, 5.3, 0.8)
  pen.fill_style = car_colors[number % car_colors.size]
  fill_rounded(pen, 1.15, 4.0, 2.7, 3.1, 0.4)
  pen.fill_style = "rgb(255 255 255 / 0.14)"
  fill_rounded(pen, 1.15, 4.0, 2.7, 3.1, 0.4)
  for x in [1.05, 3.2] {
    pen.fill_style = "#f3ecd0"
    fill_rounded(pen, x, 0.8, 0.75, 0.3, 0.15)
    pen.fill_style = "#8f2f25"
    fill_rounded(pen, x, 8.9, 0.75, 0.22, 0.1)
  }

  pen.restore()
}
