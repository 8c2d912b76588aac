// The row of tools above the board.
import icons { Icon }
import ./game
import ./hand
import ./keys
import ./presses
import ./tool { Tool }

pub view Toolbar() {
  <div class="toolbar">
    <Group name="Survey" tools={[:dig, :look]}/>
    <Group name="Mirror" tools={[:upright, :level, :falling, :rising]}/>
    <Group name="Turn" tools={[:half_turn, :quarter_turn]}/>
    <Group name="Slide" tools={[:repeat]}/>
  </div>
}

view Group(name: Str, tools: [Tool]) {
  <div role="group" aria-label={name}>
    for tool in tools {
      <button
        class="plain tool"
        aria-label={tool.label}
        aria-pressed={hand.tool == tool}
        data-tip={tool.label}
        data-tip-keys={keys.key_for(tool)}
        disabled={game.is_won}
        on.click={hand.pick(tool, by_pointer: not presses.is_by_key(event))}
      >
        <ToolIcon tool={tool}/>
        <span>{tool.label}</span>
      </button>
    }
  </div>
}

// The symmetries' icons match the signs that are drawn for them on the board.
pub view ToolIcon(tool: Tool) {
  match tool {
    :dig => <Icon name={icons.shovel}/>
    :look => <Icon name={icons.search}/>
    :upright => <Sign class="mirror" path="M12 2V22M3 8L8 12L3 16ZM21 8L16 12L21 16Z"/>
    :level => <Sign class="mirror" path="M2 12H22M8 3L12 8L16 3ZM8 21L12 16L16 21Z"/>
    :falling => <Sign class="mirror" path="M4 4L20 20M15 3V9H21ZM3 15H9V21Z"/>
    :rising => <Sign class="mirror" path="M20 4L4 20M9 3V9H3ZM21 15H15V21Z"/>
    :half_turn => <Sign class="turn" path="M12 2Q22 12 12 22Q2 12 12 2ZM12 12h.01"/>
    :quarter_turn => <Sign class="turn" path="M12 2L22 12L12 22L2 12ZM12 12h.01"/>
    :repeat => <Sign class="repeat" path="M3 12H21M15 6L21 12L15 18M3 8V16"/>
  }
}

view Sign(path: Literal, ...svg) {
  <svg viewBox="0 0 24 24" aria-hidden="true" ...><path d={path}/></svg>
}
