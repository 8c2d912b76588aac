// The button that takes a hint, and brings its answer onto the screen.
import browser
import icons { Icon }
import ./game
import ./landing { Landing }
import ./looking

data Press { landing: Landing, is_touch: Bool }

// The press that took a hint, until there's another which isn't its second half.
var hint_press: Press? = none

pub view HintButton() {
  <button id="hint" class="small" on.click={if event.click_count < 2 { take_hint(event) }}>
    <Icon name={icons.lightbulb}/>
    if game.dig.had_hint { "Hint" } else { "Hint (−1 ★)" }
  </button>
}

fn take_hint(event: PointerEvent) {
  looking.show_theory()
  game.take_hint()
  @hint_press = Press { landing: Landing(event.client_x, event.client_y), is_touch: event.touch }
  if game.hint is some(given) { show_answer(given.is_on_the_board()) }
}

// The sentence is scrolled to last, so it's the one that shows if the two don't fit together.
action show_answer(with_board: Bool) {
  restart if running

  await next_draw()
  sentence: HTMLElement = document.element("p.advice")
  if with_board {
    board: HTMLElement = document.element("canvas#board")
    board.scroll_into_view(block: :nearest)

    // A notebook that's beside the board scrolls by itself, and so leaves the board where it is.
    // The two pixels cover the sentence's scroll margin, and rounding.
    notebook: HTMLElement = document.element("aside")
    notebook.scroll_by(top: min(0.0, sentence.get_bounding_client_rect().top - 2.0))
  }

  sentence.scroll_into_view(block: :nearest)
}

// A hint moves the page, so the second half of a double press may land on anything. Stet drops one
// on another control, but not one that selects text or taps Hint again. A hint may take the button
// away, so this is called by something that lasts.
pub fn ignore_double_presses() {
  document.on_mousedown(event => ignore_if_second_half(event), capture: true)
  document.on_click(event => ignore_if_second_half(event), capture: true)
}

fn ignore_if_second_half(event: browser.MouseEvent) {
  first = @hint_press else return

  // A mouse that's still on the button may ask again, as soon as the browser counts a new click.
  asks_again = not first.is_touch and event.target_element?.closest("#hint") is not none
  is_close = Landing(event.client_x, event.client_y).repeats(first.landing)
  if event.detail >= 2 or (event.detail == 1 and is_close and not asks_again) {
    event.prevent_default()
    event.stop_propagation()
  } else {
    @hint_press = none
  }
}
