// The dig that's being played, and the moves that change it.
import extra/undo { History }
import ./address
import ./dig { Dig, Mark, put_mark, switch_mark }
import ./doubt { Sight }
import ./grid { Slab }
import ./hint { Hint, hint_for }
import ./motion
import ./saving
import ./site { Site }
import ./survey { Survey }
import ./words

live saved = saving.saved_journal(on.outside_change: catch_up())
pub live journal = @saved.journal

pub var dig = @journal.resume(address.site_to_open(@journal))

// No move is left unsaved, so a reload would bring back this very dig.
tested claim @journal.resume(@dig.site) == @dig

// Goes up with each move, and whenever another dig is taken up.
pub var revision = 0

// Only the marks can be undone, since a player can't unsee what was under a slab.
pub var history = History<List<Mark>>.new()

// What came of the latest move.
pub var news = ""

// The latest hint, which stands until the next move.
pub var hint: Hint? = none

pub live grid = @dig.site.floor.grid
pub live survey = Survey(@dig.spread())
pub live is_won = @dig.is_won()
pub live clashes = @survey.clashes()
pub live sight = Sight(@dig)
pub live clashes_without = @sight.clashes_without_each()
pub live suspects = doubt.suspects(@clashes_without)

// The page declares a win exactly when the picture that it draws is the floor.
tested claim @is_won
  == @survey.readings.all(reading => reading.color() == @dig.site.floor.tiles.get(reading.cell))

pub fn open(take site: Site) { take_up(@journal.resume(site)) }

// Catches up with any save of another tab's that this one has missed.
pub fn read_save_again() { @saved.read_again() }

// Another tab has saved a move, which may have been at this same site.
fn catch_up() {
  latest = @journal.resume(@dig.site)
  if latest != @dig { take_up(latest) }
}

fn take_up(take dig: Dig) {
  @dig = dig
  @history.clear()
  begin_revision()
}

// What was said of the dig as it stood no longer holds.
fn begin_revision() {
  @revision += 1
  @hint = none
  clear_news()
}

pub fn clear_news() { @news = "" }

// Every move begins with this. A tab that had missed another's save would otherwise write its stale
// dig over that one, or hear of it halfway through and drop the move. Returns false if the floor is
// restored, perhaps by that save, and so takes no more moves.
fn begin_move() -> Bool {
  read_save_again()
  not @is_won
}

// Every move ends with this, and then gives its own news or hint, if it has any.
fn end_move() {
  begin_revision()
  @saved.record(@dig)
}

pub fn start_over() {
  // This alone is allowed on a restored floor.
  _ = begin_move()
  take_up(Dig(@dig.site))
  end_move()
}

pub fn lift(slab: Slab) {
  if not begin_move() { return }
  before = @survey
  @dig.lift(slab) catch refusal {
    @news = words.refusal(refusal)
    return
  }

  end_move()
  motion.raise(slab)
  @news = words.lifted(@dig.trenches().size - 1, before.check(slab, @dig.excavated()))
}

pub fn add_mark(mark: Mark) {
  if not begin_move() { return }
  if @dig.is_marked(mark.symmetry) {
    @news = "That's already marked."
    return
  }

  @history.change(edit @dig.marks, marks => put_mark(edit marks, mark))
  end_move()
  @news = "Marked. That leaves {words.progress(@survey)}."
}

pub fn remove_mark(mark: Mark) {
  if not begin_move() { return }
  @history.change(edit @dig.marks, marks => marks.retain(other => not other.is_same_as(mark)))
  end_move()
}

pub fn switch(mark: Mark, is_on: Bool) {
  if not begin_move() { return }
  @history.change(edit @dig.marks, marks => switch_mark(edit marks, mark, is_on))
  end_move()
}

pub fn undo() {
  if not begin_move() { return }
  if @history.undo(edit @dig.marks) { end_move() }
}

pub fn redo() {
  if not begin_move() { return }
  if @history.redo(edit @dig.marks) { end_move() }
}

pub fn take_hint() {
  if not begin_move() { return }
  given = hint_for(@dig)
  @dig.had_hint = true
  if given is :symmetry(symmetry) | :also_true(symmetry) {
    add_mark(Mark.centered(symmetry, @grid))
  } else {
    end_move()
  }

  @hint = given
}
