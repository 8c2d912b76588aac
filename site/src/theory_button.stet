// The button under the board, which hides the theory and brings it back.
import icons { Icon }
import ./game
import ./hand
import ./looking

pub view TheoryButton() {
  if game.is_won { return }

  <button
    class="hide-theory"
    aria-pressed={looking.hides_theory}
    data-tip="See the stones without your marks"
    data-tip-keys="H"
    on.click={hand.toggle_theory()}
  >
    <Icon name={icons.eye_off}/>
    "Hide my theory"
  </button>
}
