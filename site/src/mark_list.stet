// The notebook's list of marks, each with the evidence for it.
import icons { Icon }
import ./dig { Mark }
import ./game
import ./looking
import ./presses
import ./survey { evidence }
import ./tool { Tool }
import ./toolbar { ToolIcon }
import ./words

pub view MarkList() {
  <section class="marks" aria-label="Marks" tabindex="-1">
    <header>
      <h3>"Your theory"</h3>
      <button
        class="ghost icon small"
        aria-label="Undo"
        data-tip="Undo a change to the marks"
        disabled={not game.history.can_undo()}
        on.click={game.undo()}
      >
        <Icon name={icons.undo_2}/>
      </button>
      <button
        class="ghost icon small"
        aria-label="Redo"
        data-tip="Redo"
        disabled={not game.history.can_redo()}
        on.click={game.redo()}
      >
        <Icon name={icons.redo_2}/>
      </button>
    </header>
    if game.dig.marks.is_empty() {
      <p class="muted">
        "Nothing is marked yet. Marks are free, and you can always take one back."
      </p>
    }
    <ul>
      for row, mark in game.dig.marks key row {
        <MarkRow row={row} mark={mark} clashes_without={game.clashes_without[row]}/>
      }
    </ul>
  </section>
}

fn toggle_test(row: Int) {
  looking.toggle_test(row)

  // On a phone the rows are below the board, which may have scrolled out of sight.
  if looking.mark_test is not none { Window.scroll_into_view("board") }
}

view MarkRow(row: Int, mark: Mark, clashes_without: Int?) {
  live number = words.mark_number(row)
  live pairs = evidence(mark.symmetry, game.survey.spread.dug)

  <li class.off={not mark.is_on} class.suspect={clashes_without == 0}>
    <b>"{@number}"</b>
    <ToolIcon tool={Tool.for_symmetry(mark.symmetry)}/>
    <div>
      <span>{words.name(mark.symmetry)}</span>
      <small class.alarm={@pairs.wrong > 0}>{words.evidence(@pairs)}</small>
      if clashes_without is some(clashes) {
        <small class="without">{words.without(clashes)}</small>
      }
    </div>
    if mark.is_on {
      <button
        class="small test"
        aria-label="Test mark {@number}"
        aria-pressed={looking.mark_test?.row == row}
        on.click={toggle_test(row)}
      >
        "Test"
      </button>
    }
    <input
      type="checkbox"
      role="switch"
      aria-label="Switch mark {@number}"
      checked={mark.is_on}
      on.change={game.switch(mark, checked)}
    />
    <button
      class="ghost icon small"
      aria-label="Remove mark {@number}"
      // The next row slides under the pointer, so the second half of a double click is ignored.
      on.click={if not presses.is_second_click(event) { game.remove_mark(mark) }}
    >
      <Icon name={icons.x}/>
    </button>
  </li>
}
