// Where and when a press landed, by which the second half of a double click or tap is known.
import browser

// Two presses that are this close in time and place are a double click or a double tap.
const double_press_time = 500ms
const double_press_pixels = 24.0

pub type Landing { x: F64, y: F64, time: MonotonicTime }

// A page that's zoomed in may be panned between the two, so it's measured from the part that shows.
pub fn Landing.new(client_x: F64, client_y: F64) -> Landing {
  (left, top) = window.visual_viewport.map(it => (it.offset_left, it.offset_top)) else (0.0, 0.0)
  Landing { x: client_x - left, y: client_y - top, time: Clock.monotonic() }
}

pub fn Landing.repeats(self, first: Landing) -> Bool {
  @time - first.time < double_press_time
    and (@x - first.x).hypot(@y - first.y) < double_press_pixels
}
