// Tells presses apart: a tap from a swipe, one finger from a pinch, and a new press from the second
// half of a double one. What a press then does with the tool is in hand.stet.
import browser

// A finger that goes farther than this is swiping and not tapping. These are the screen's pixels,
// so it's as far on a page that's zoomed in.
const tap_pixels = 15.0

// Two presses that are this close in time and place are a double click or a double tap. These are
// the page's pixels, which grow with its controls as it's zoomed in.
const double_press_time = 500ms
const double_press_pixels = 24.0

// Where a pointer is, and when. A page that's zoomed in can be panned, so x and y are measured from
// the part that shows, and `scrolled` is where that part is on the page.
data Position { x: F64, y: F64, scrolled: (F64, F64), zoom: F64, time: MonotonicTime }

fn Position.new(client_x: F64, client_y: F64) -> Position {
  time = Clock.monotonic()
  shown = window.visual_viewport
    else return Position { x: client_x, y: client_y, scrolled: (0.0, 0.0), zoom: 1.0, time }

  Position {
    x: client_x - shown.offset_left,
    y: client_y - shown.offset_top,
    scrolled: (shown.page_left, shown.page_top),
    zoom: shown.scale,
    time,
  }
}

fn Position.distance_from(self, first: Position) -> F64 { (@x - first.x).hypot(@y - first.y) }

// A browser cancels most swipes as it begins to scroll, but not all, and not a finger that stops a
// coasting page.
fn Position.has_swiped_from(self, first: Position) -> Bool {
  @distance_from(first) * @zoom > tap_pixels or @scrolled != first.scrolled
}

fn Position.doubles(self, first: Position) -> Bool {
  @time - first.time < double_press_time and @distance_from(first) < double_press_pixels
}

// The page calls this once. A press in a dialog doesn't bubble out of it, and a hint's second half
// has to be stopped before it lands, so all are heard on their way in.
pub fn watch_the_page() {
  document.on_pointerdown(event => note_if_off_the_board(event), capture: true)
  document.on_mousedown(event => drop_if_it_doubles_a_hint(event), capture: true)
  document.on_click(event => drop_if_it_doubles_a_hint(event), capture: true)
}

// Presses on the board

pub type BoardPress = single | pinch | ignored

// The fingers and other pointers that are down on the board.
var pointers = Set<Int>()

// Where the latest finger landed on the board, and where the latest press anywhere else did.
var finger_landing: Position? = none
var press_off_the_board: Position? = none

fn note_if_off_the_board(event: browser.PointerEvent) {
  if event.target_element?.id != "board" {
    @press_off_the_board = Position(event.client_x, event.client_y)
  }
}

pub fn begin_on_board(event: PointerEvent) -> BoardPress {
  landing = Position(event.client_x, event.client_y)
  if event.touch { @finger_landing = landing }
  if event.button != 0 { return :ignored }

  // The first half of a double press may close a dialog, which leaves the board under the second.
  if @press_off_the_board is some(first) and landing.doubles(first) { return :ignored }
  @pointers.add(event.id)
  if @pointers.size > 1 { :pinch } else { :single }
}

// A mouse never swipes.
pub fn is_swiping(event: PointerEvent) -> Bool {
  event.touch
    and @finger_landing is some(first)
    and Position(event.client_x, event.client_y).has_swiped_from(first)
}

pub fn is_down_on_board(event: PointerEvent) -> Bool { @pointers.has(event.id) }

pub fn end_on_board(event: PointerEvent) { @pointers.retain(other => other != event.id) }

// Presses on buttons

pub fn is_by_key(click: PointerEvent) -> Bool { click.click_count == 0 }

// The second half of a double click, as the browser counts them.
pub fn is_second_click(click: PointerEvent) -> Bool { click.click_count >= 2 }

data HintPress { landing: Position, is_touch: Bool }

// The press that took a hint, until there's another which isn't its second half.
var hint_press: HintPress? = none

// A hint moves the page, so the second half of a double press may land on anything. Stet drops one
// on another control, but not one that selects text or taps Hint again.
pub fn note_hint_press(click: PointerEvent) {
  landing = Position(click.client_x, click.client_y)
  @hint_press = HintPress { landing, is_touch: click.touch }
}

fn drop_if_it_doubles_a_hint(event: browser.MouseEvent) {
  first = @hint_press else return

  // A mouse that's still on the button may ask again, as soon as the browser counts a new click.
  asks_again = not first.is_touch and event.target_element?.closest("#hint") is not none
  is_close = Position(event.client_x, event.client_y).doubles(first.landing)
  if event.detail >= 2 or (event.detail == 1 and is_close and not asks_again) {
    event.prevent_default()
    event.stop_propagation()
  } else {
    @hint_press = none
  }
}
