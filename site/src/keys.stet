// The keyboard: shortcuts that work anywhere, and the arrows that steer the tool on the board.
import widgets/shortcuts { Command }
import ./game
import ./hand
import ./looking
import ./tool { Tool }

pub type Shortcut = pick(Tool) | toggle_theory | undo | redo | cancel

pub const commands: List<Command<Shortcut>> = Tool.all.map(tool => Command {
  id: Shortcut.pick(tool),
  label: tool.label,
  keys: key_for(tool),
})
  + [
    Command { id: Shortcut.toggle_theory, label: "Hide my theory, or bring it back", keys: "h" },
    Command { id: Shortcut.undo, label: "Undo", keys: "mod+z" },
    Command { id: Shortcut.redo, label: "Redo", keys: "mod+shift+z" },
    Command {
      id: Shortcut.cancel,
      label: "End a test, or drop a half-made repeat",
      keys: "escape",
    },
  ]

var listener = shortcuts.Listener()

pub fn key_for(tool: Tool) -> Text { "{Int(tool) + 1}" }

pub fn press_anywhere(event: KeyEvent) {
  if game.is_won { return }
  match @listener.press(event, commands) else return {
    :pick(tool) => {
      hand.pick(tool)
      Window.focus("board")
    }
    // A key that's held down would make the board flicker.
    :toggle_theory => if not event.repeat { hand.toggle_theory() }
    :undo => game.undo()
    :redo => game.redo()
    :cancel => {
      hand.cancel()
      looking.end_test()
    }
  }
}

pub fn press_on_board(event: KeyEvent) {
  if event.ctrl or event.meta or event.alt { return }
  match event.key {
    "ArrowLeft" => hand.nudge(-1, 0, event.shift)
    "ArrowRight" => hand.nudge(1, 0, event.shift)
    "ArrowUp" => hand.nudge(0, -1, event.shift)
    "ArrowDown" => hand.nudge(0, 1, event.shift)
    "Enter" | " " => if not event.repeat { hand.use_tool() }
    else => return
  }

  event.prevent_default()
}
