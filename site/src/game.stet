// The dig that's being played, and the moves that change it.
import router
import extra/undo { History }
import ./dig { Dig, Mark, put_mark, switch_mark }
import ./doubt { MarkTest, Sight }
import ./grid { Cell, Slab }
import ./hint { Hint, hint_for }
import ./motion
import ./reading { Reading }
import ./rescue
import ./saving
import ./sites
import ./survey { Survey }
import ./words

live saved = saving.saved_journal(on.outside_change: catch_up())
pub live journal = @saved.journal

pub var dig = @journal.resume(sites.find_or_next(router.query("site"), @journal))

// No move is left unsaved, so a reload would bring back this very dig.
tested claim @journal.resume(@dig.site) == @dig

// Only the marks can be undone, since a player can't unsee what was under a slab.
pub var history = History<List<Mark>>.new()

// What came of the latest move.
pub var news = ""

// The latest hint, which stands until the next move.
pub var hint: Hint? = none

// The test of a mark that's on show, which stands until the next move too.
pub var mark_test: MarkTest? = none

pub live grid = @dig.site.floor.grid
pub live survey = Survey(@dig.spread())
pub live is_won = @dig.is_won()
pub live clashes = @survey.clashes()
live sight = Sight(@dig)
pub live clashes_without = @sight.clashes_without_each()
pub live suspects = doubt.suspects(@clashes_without)

// A test is never left over from another state of the dig.
tested claim if @mark_test is some(shown) { shown == @sight.test_mark(shown.row) }

// The page declares a win exactly when the picture that it draws is the floor.
tested claim @is_won
  == @survey.readings.all(reading => reading.color() == @dig.site.floor.tiles.get(reading.cell))

// One clash at a time is traced in full, and the player can step through them.
var clash_steps = 0
pub live clash_index = @clash_steps.floor_mod(max(1, @clashes.size))
pub live featured_clash: Reading? = @clashes.get(@clash_index)

pub fn step_clash(by: Int) { @clash_steps = @clash_index + by }

pub fn feature_clash_at(cell: Cell) {
  @clash_steps = @clashes.find_where(clash => clash.cell == cell) else return
}

// Whether a restored floor has the trenches and marks drawn over it.
pub var shows_workings = false

pub fn show_workings(is_shown: Bool) { @shows_workings = is_shown }

// Whether the board leaves off the marks and what they predict. It's only a way of looking.
pub var hides_theory = false

// A test and a restored floor are never seen with the theory hidden.
tested claim if @hides_theory { @mark_test is none and not @is_won }

pub fn hide_theory() {
  end_test()
  @hides_theory = true
}

pub fn show_theory() { @hides_theory = false }

// A new floor and a restored one are both seen whole.
task celebrate {
  restart on @is_won, @dig.site.id

  show_theory()
  motion.veil()
  if @is_won { motion.unveil() }
}

// The address always names the site, so that a reload, Back and a shared link all come to it.
task follow_address {
  restart on router.query("site")

  id = router.query("site")
  if id != @dig.site.id { take_up(@journal.resume(sites.find_or_next(id, @journal))) }
  if id != @dig.site.id { router.replace("?site={@dig.site.id}") }
}

// Another tab has saved a move, which may have been at this same site.
fn catch_up() {
  latest = @journal.resume(@dig.site)
  if latest != @dig { take_up(latest) }
}

fn take_up(take dig: Dig) {
  @dig = dig
  @hint = none
  end_test()
  @history.clear()
  clear_news()
}

// Every move begins with this. A tab can miss another's save, as it does while it's frozen, and
// would otherwise write its stale dig over that one, or hear of it halfway through and drop the
// move. Returns false if the floor is restored, perhaps by that save, and so takes no more moves.
fn begin_move() -> Bool {
  @saved.read_again()
  not @is_won
}

// Every move ends with this.
fn save() {
  @hint = none
  end_test()
  @saved.record(@dig)
}

pub fn start_over() {
  // This alone is allowed on a restored floor.
  _ = begin_move()
  take_up(Dig(@dig.site))
  show_theory()
  save()
}

pub fn clear_news() { @news = "" }

pub fn lift(slab: Slab) {
  if not begin_move() { return }
  before = @survey
  @dig.lift(slab) catch refusal {
    @news = words.refusal(refusal)
    return
  }

  save()
  motion.raise(slab)
  @news = words.lifted(@dig.trenches().size - 1, before.check(slab, @dig.excavated()))
}

pub fn add_mark(mark: Mark) {
  if not begin_move() { return }
  if @dig.is_marked(mark.symmetry) {
    @news = "That's already marked."
    return
  }

  @history.change(edit @dig.marks, marks => put_mark(edit marks, mark))
  save()
  @news = "Marked. That leaves {words.progress(@survey)}."
}

pub fn remove_mark(mark: Mark) {
  if not begin_move() { return }
  @history.change(edit @dig.marks, marks => marks.retain(other => not other.is_same_as(mark)))
  save_quietly()
}

pub fn switch(mark: Mark, is_on: Bool) {
  if not begin_move() { return }
  @history.change(edit @dig.marks, marks => switch_mark(edit marks, mark, is_on))
  save_quietly()
}

pub fn undo() {
  if not begin_move() { return }
  if @history.undo(edit @dig.marks) { save_quietly() }
}

pub fn redo() {
  if not begin_move() { return }
  if @history.redo(edit @dig.marks) { save_quietly() }
}

fn save_quietly() {
  save()
  clear_news()
}

pub fn take_hint() {
  if not begin_move() { return }
  show_theory()
  given = hint_for(@dig)
  @dig.had_hint = true
  if given is :symmetry(symmetry) | :also_true(symmetry) {
    add_mark(Mark.centered(symmetry, @grid))
  } else {
    save_quietly()
  }

  @hint = given
}

// A second press ends the test.
pub fn toggle_test(row: Int) {
  show_theory()
  @mark_test = if @mark_test?.row == row { none } else { @sight.test_mark(row) }
}

pub fn end_test() { @mark_test = none }

pub fn go_to_random_lot() {
  // Another tab may have begun a lot, unheard.
  @saved.read_again()
  lots = sites.new_lots(@journal, @dig.site.id)
  router.push("?site={rescue.id_of(lots[Random.below(lots.size)])}")
}
