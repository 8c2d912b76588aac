// Ways of looking at the dig. None of them is a move, so none is saved or undone.
import ./doubt { MarkTest }
import ./game
import ./grid { Cell }
import ./hint { Hint }
import ./motion
import ./reading { Reading }

// The test of a mark that's on show.
pub var mark_test: MarkTest? = none

// A test is never left over from another state of the dig.
tested claim if @mark_test is some(shown) { shown == game.sight.test_mark(shown.row) }

// A second press ends the test.
pub fn toggle_test(row: Int) {
  show_theory()
  @mark_test = if @mark_test?.row == row { none } else { game.sight.test_mark(row) }
}

pub fn end_test() { @mark_test = none }

task end_test_at_each_move {
  restart on game.revision

  end_test()
}

// What the notebook's sentence and the board's outline are about.
pub type Guide = mark_test(MarkTest) | hint(Hint) | advice

// A test takes the place of a hint, which comes back if the test ends without a move.
pub live guide: Guide = match (@mark_test, game.hint) {
  (some(shown), _) => :mark_test(shown)
  (none, some(given)) => :hint(given)
  (none, none) => :advice
}

// One clash at a time is traced in full, and the player can step through them.
var clash_steps = 0
pub live clash_index = @clash_steps.floor_mod(max(1, game.clashes.size))
pub live featured_clash: Reading? = game.clashes.get(@clash_index)

pub fn step_clash(by: Int) { @clash_steps = @clash_index + by }

pub fn feature_clash_at(cell: Cell) {
  @clash_steps = game.clashes.find_where(clash => clash.cell == cell) else return
}

// Whether the board leaves off the marks and what they predict.
pub var hides_theory = false

// A test and a restored floor are never seen with the theory hidden.
tested claim if @hides_theory { @mark_test is none and not game.is_won }

pub fn hide_theory() {
  end_test()
  @hides_theory = true
}

pub fn show_theory() { @hides_theory = false }

task show_theory_at_a_win_or_a_new_floor {
  restart on game.is_won, game.dig.site.id

  show_theory()
}

// The pavement melts away from a restored floor, and is back for any other.
task unveil_if_restored {
  restart on game.is_won, game.dig.site.id

  motion.veil()
  if game.is_won { motion.unveil() }
}

// Whether a restored floor has the trenches and marks drawn over it.
pub var shows_workings = false

pub fn show_workings(is_shown: Bool) { @shows_workings = is_shown }
