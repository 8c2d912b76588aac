// The dig that's being played, and the moves that change it.
import extra/undo { History }
import ./dig { Dig, Mark }
import ./grid { Cell, Slab }
import ./motion
import ./reading { Reading }
import ./survey { Survey }
import ./villa
import ./words

pub var dig = Dig(villa.rooms[0].site())

// Only the marks can be undone, since a player can't unsee what was under a slab.
pub var history = History<List<Mark>>.new()

// What came of the latest move.
pub var news = ""

pub live grid = @dig.site.floor.grid
pub live survey = Survey(@dig.spread())
pub live is_won = @dig.is_won()
pub live clashes = @survey.clashes()

// One clash at a time is traced in full, and the player can step through them.
var clash_steps = 0
pub live clash_index = @clash_steps.floor_mod(max(1, @clashes.size))
pub live featured_clash: Reading? = @clashes.get(@clash_index)

pub fn step_clash(by: Int) { @clash_steps = @clash_index + by }

pub fn feature_clash_at(cell: Cell) {
  @clash_steps = @clashes.find_where(clash => clash.cell == cell) else return
}

// Whether a restored floor has the trenches and marks drawn over it.
pub var shows_workings = false

pub fn show_workings(is_shown: Bool) { @shows_workings = is_shown }

task celebrate {
  restart on @is_won

  if @is_won { motion.unveil() } else { motion.veil() }
}

pub fn start_over() {
  @dig = Dig(@dig.site)
  @history.clear()
  clear_news()
}

pub fn clear_news() { @news = "" }

pub fn lift(slab: Slab) {
  before = @survey
  @dig.lift(slab) catch refusal {
    @news = words.refusal(refusal)
    return
  }

  motion.raise(slab)
  @news = words.lifted(@dig.trenches().size - 1, before.check(slab, @dig.excavated()))
}

pub fn add_mark(mark: Mark) {
  if @dig.is_marked(mark.symmetry) {
    @news = "That's already marked."
    return
  }

  @history.change(edit @dig.marks, marks => marks.push(mark))
  @news = "Marked. That leaves {words.progress(@survey)}."
}

pub fn remove_mark(mark: Mark) {
  @history.change(edit @dig.marks, marks => marks.retain(other => other != mark))
  clear_news()
}

pub fn undo() {
  if @history.undo(edit @dig.marks) { clear_news() }
}

pub fn redo() {
  if @history.redo(edit @dig.marks) { clear_news() }
}
