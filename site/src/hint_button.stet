// The button that takes a hint, and brings its answer onto the screen.
import browser
import icons { Icon }
import ./game
import ./looking
import ./presses

pub view HintButton() {
  <button id="hint" class="small" on.click={take_hint(event)}>
    <Icon name={icons.lightbulb}/>
    if game.dig.had_hint { "Hint" } else { "Hint (−1 ★)" }
  </button>
}

fn take_hint(event: PointerEvent) {
  if presses.is_second_click(event) { return }
  looking.show_theory()
  game.take_hint()
  presses.note_hint_press(event)
  if game.hint is some(given) { show_answer(given.is_on_the_board()) }
}

// The sentence is scrolled to last, so it's the one that shows if the two don't fit together.
action show_answer(with_board: Bool) {
  restart if running

  await next_draw()
  sentence: HTMLElement = document.element("p.advice")
  if with_board {
    board: HTMLElement = document.element("canvas#board")
    board.scroll_into_view(block: :nearest)

    // A notebook that's beside the board scrolls by itself, and so leaves the board where it is.
    // The two pixels cover the sentence's scroll margin, and rounding.
    notebook: HTMLElement = document.element("aside")
    notebook.scroll_by(top: min(0.0, sentence.get_bounding_client_rect().top - 2.0))
  }

  sentence.scroll_into_view(block: :nearest)
}
