// The dialog that explains the game.
import icons { Icon }
import widgets/dialog
import widgets/shortcuts
import ./keys
import ./tool { Tool }
import ./toolbar { ToolIcon }

pub view Help(on.close) {
  <dialog.Dialog class="help" aria-label="How to play" on.close={on.close()}>
    <header>
      <h2>"How to play"</h2>
      <button class="ghost icon" aria-label="Close" on.click={on.close()}>
        <Icon name={icons.x}/>
      </button>
    </header>
    <p>
      "There's a mosaic under the pavement, and you may lift only a few slabs. Work out how its "
      "pattern copies itself, and the tiles that you've seen will draw the rest. Any marks that draw "
      "the right floor win."
    </p>
    <ul>
      <Lesson tool={:dig} title="Dig">
        "to fill a gap, or to test what you've predicted. A slab can't be put back."
      </Lesson>
      <Lesson tool={:upright} title="A mirror">
        "has the same tiles on both sides. It may run along a joint or through a row of tiles."
      </Lesson>
      <Lesson tool={:quarter_turn} title="A turn">
        "is a point round which the floor can be spun, by a half or a quarter, and look the same."
      </Lesson>
      <Lesson tool={:repeat} title="A repeat">
        "slides the pattern onto itself. Drag from any tile to its twin."
      </Lesson>
      <Lesson tool={:look} title="Look">
        "at a cell to see where its color comes from. Small squares are predictions. A pink disc is a "
        "cell that's predicted in several colors, and a pink corner is a dug tile that's contradicted. "
        "The last 25 blank cells are lit in green."
      </Lesson>
    </ul>
    <section class="theory">
      <h3>"Put a theory to the test, at no cost in stars"</h3>
      <p>
        <b>"Switch a mark off "</b>
        "to see the floor without it. It keeps its row and is drawn faintly, but counts for nothing."
      </p>
      <p>
        <b>"The suspects "</b>
        "are the rows that stand out. While there are clashes, each mark says how many would be left "
        "without it, and a suspect would leave none. If just one mark is false, it's a suspect."
      </p>
      <p>
        <b>"Test a mark "</b>
        "to pick out in blue the buried cells that would lose a color without it. A dashed line goes "
        "round the slab that you can lift to check most of them. A move, a hint, Escape, a second "
        "press or hiding your theory ends the test."
      </p>
    </section>
    <p>
      <b>"Hide my theory"</b>
      ", or the key H, gives you a fresh look at the stones. It takes your marks, their predictions "
      "and the lit blank cells off the board, though clashes stay. It isn't a move, and you can still "
      "Dig and Look. Press it again to bring your theory back, or pick a mirror, a turn, a repeat, "
      "Test or Hint."
    </p>
    <p>
      "Marks work together, carrying a tile from one to the next, but a chain of marks stays on the "
      "floor. So near an edge, a quarter turn may need its half turn marked too."
    </p>
    <details>
      <summary>"Playing by keyboard"</summary>
      <p>
        "On the board, the arrows move the tool, Shift moves it a whole slab, and Enter uses it. "
        "Tab reaches each mark's Test and switch, and Space presses them."
      </p>
      <shortcuts.Sheet commands={keys.commands}/>
    </details>
  </dialog.Dialog>
}

view Lesson(tool: Tool, title: Str, children: view()) {
  <li><ToolIcon tool={tool}/><p><b>"{title} "</b>children()</p></li>
}
