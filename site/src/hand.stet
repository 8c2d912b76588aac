// The tool that the player holds, where it's pointing, and the gesture that's under way.
import ./game
import ./grid { Cell }
import ./looking
import ./reading { Reading, read }
import ./spread { Spread }
import ./survey { Survey }
import ./symmetry { Symmetry }
import ./tool { Aim, Spot, Tool }
import ./words

// A press acts when it's let go, so that a finger can slide a mirror into place first.
data Gesture { first_aim: Aim?, began_repeat: Bool }

pub var tool = Tool.dig
var spot: Spot? = none
var repeat_start: Cell? = none
var gesture: Gesture? = none

// A restored floor is left in peace.
pub live aim: Aim? = match @spot {
  some(spot) if not game.is_won => @tool.aim(spot, game.grid, @repeat_start)
  else => none
}

// The symmetry that a click would add.
live trial: Symmetry? = match @aim {
  some(:mark(mark)) if not game.dig.is_marked(mark.symmetry) => mark.symmetry
  else => none
}

// The floor as it would be with that symmetry marked.
live tried: Survey = match @trial {
  some(symmetry) => {
    Survey(Spread(game.grid, game.dig.excavated(), game.dig.symmetries() + [symmetry]))
  }
  none => game.survey
}

// Most places that a mirror slides past are wrong, and their clashes would bury the pattern that
// the player is aiming by. So the board previews only a trial that fits, and crosses the misfits of
// any other.
live does_trial_fit = @tried.clash_count() == game.clashes.size
pub live shown: Survey = if @does_trial_fit { @tried } else { game.survey }

live direct_misfits: List<Cell> = @trial.map(symmetry => game.survey.misfits(symmetry)) else []

// A trial may pair up no two colors by itself, and still clash further along a chain.
pub live misfits: List<Cell> = if @direct_misfits.is_empty() {
  cells = @tried.clashes().map(clash => clash.cell)
  cells.filter(cell => not read(game.survey.spread, cell).is_clash())
} else {
  @direct_misfits
}

// A trial is never passed over in silence: it's either previewed or crossed.
tested claim @shown == @tried or not @misfits.is_empty()

// The cell whose colors are traced back to their sources. The one that was just clicked to make a
// mark wasn't chosen for that, so it waits until the news of the mark has gone.
pub live traced: Reading? = match @aim {
  some(:cell(cell)) if game.news.is_empty() => read(game.survey.spread, cell)
  some(:mark(_)) => none
  else => looking.featured_clash
}

pub live caption: Text = if game.is_won {
  "{game.dig.site.name} sees daylight again."
} else if not game.news.is_empty() {
  game.news
} else if @aim is some(aim) {
  words.prospect(aim, game.dig, @tried)
} else if @repeat_start is some(start) {
  words.ask_for_twin(start)
} else {
  words.how_to_use(@tool)
}

// Nothing that was half done at one site carries over to the next.
task begin_site {
  restart on game.dig.site.id

  pick(:dig)
  leave()
}

pub fn pick(tool: Tool, by_pointer: Bool = false) {
  @tool = tool
  if tool.makes_marks() { looking.show_theory() }
  game.clear_news()
  cancel()

  // The tile that a finger last tapped stays in view, and could be taken for the repeat's start.
  if tool == :repeat and by_pointer { leave() }
}

pub fn toggle_theory() {
  // This isn't a move.
  claim never uses Storage

  if looking.hides_theory { return looking.show_theory() }
  if @tool.makes_marks() { pick(:look) }
  looking.hide_theory()
}

// Nothing is tried or marked out of sight.
tested claim if looking.hides_theory { not @tool.makes_marks() and @aim is not some(:mark(_)) }

pub fn cancel() {
  @gesture = none
  @repeat_start = none
}

// The news of a move stays up until the pointer has gone on to something else.
pub fn move_to(spot: Spot) {
  before = @aim
  @spot = spot
  if @aim != before { game.clear_news() }
}

pub fn leave() { @spot = none }

pub fn press_at(spot: Spot) {
  move_to(spot)
  began_repeat = @aim is some(:possible_start(_))
  if began_repeat { use_tool() }
  @gesture = Gesture { first_aim: @aim, began_repeat }
}

pub fn release_at(spot: Spot) {
  ended = @gesture.take() else return
  move_to(spot)
  match @aim {
    none => cancel()
    // A slab can't be put back, so a press that slides off it lifts nothing.
    some(:slab(_)) if @aim != ended.first_aim => {}
    // A click on one tile waits for a second click on its twin.
    some(:repeat_start(_)) if ended.began_repeat => {}
    some(_) => use_tool()
  }
}

// The first key only brings the tool onto the board, so that nothing is dug unseen.
pub fn nudge(right: Int, down: Int, is_far: Bool) {
  from = @spot else return move_to(Spot.middle_of(game.grid))
  move_to(@tool.step(from, right, down, is_far, game.grid))
}

pub fn use_tool() {
  if @spot is none { return move_to(Spot.middle_of(game.grid)) }
  match @aim else return {
    :slab(slab) => game.lift(slab)
    :cell(cell) => {
      game.clear_news()
      looking.feature_clash_at(cell)
    }
    :possible_start(cell) => {
      game.clear_news()
      @repeat_start = cell
    }
    :repeat_start(_) => {
      game.clear_news()
      @repeat_start = none
    }
    :mark(mark) => {
      // Otherwise the next preview would cover up what this mark has done.
      pick(:look)
      game.add_mark(mark)
    }
  }
}
