// The board's lower layer: the pavement, and all that's been dug up or predicted. It's slow to
// paint and seldom changes, so it's kept on a canvas of its own.
import browser
import ../grid { Cell }
import ../site { Site }
import ../survey { Survey }
import ./clashes
import ./lot
import ./pen { Pen, fitted_pen }
import ./tiles

// `test_cells` are the cells that a test picks out. A clash keeps its threads even while the theory
// is hidden, since it's always marked with its sources.
pub fn paint_ground(
  canvas: HTMLCanvasElement,
  pixels: F64,
  site: Site,
  survey: Survey,
  test_cells: [Cell],
  hides_theory: Bool,
) {
  pen = fitted_pen(canvas, pixels, site.floor.grid) else return
  lot.paint_curb(pen, site.floor.grid)
  for slab in site.floor.grid.slabs() { lot.paint_slab(pen, slab) }
  lot.paint_bays(pen, site.floor.grid)
  paint_cars(pen, site, survey, hides_theory)
  for cell in test_cells { tiles.paint_test_cell(pen, cell) }

  // A few threads can lie over the tiles, but a tangle would hide them, so that goes underneath.
  disputed = survey.clashes()
  is_tangle = disputed.size > clashes.most_untangled
  if is_tangle { clashes.paint_threads(pen, disputed) }
  paint_tiles(pen, survey, hides_theory)
  if not is_tangle { clashes.paint_threads(pen, disputed) }
}

// A car fades once there are predictions on it, whose colors would be lost against its paint.
fn paint_cars(pen: Pen, site: Site, survey: Survey, hides_theory: Bool) {
  for number, car in site.cars {
    is_drawn_on = survey.readings.any(
      reading => car.stands_on(reading.cell.slab()) and not reading.predictions.is_empty()
    )
    pen.global_alpha = if is_drawn_on and not hides_theory { 0.4 } else { 1.0 }
    lot.paint_car(pen, car, number)
  }

  pen.global_alpha = 1
}

fn paint_tiles(pen: Pen, survey: Survey, hides_theory: Bool) {
  for reading in survey.readings {
    color = reading.color() else continue
    if reading.dug is not none {
      tiles.paint_stone(pen, reading.cell, color)
    } else if not hides_theory {
      tiles.paint_prediction(pen, reading.cell, color)
    }
  }
}
