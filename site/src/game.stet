// The dig that's being played, and the moves that change it.
import ./dig { Dig, Mark }
import ./grid { Slab }
import ./survey { Survey, evidence }
import ./villa
import ./words

pub var dig = Dig(villa.rooms[0].site())

// What came of the latest move.
pub var news = ""

pub live grid = @dig.site.floor.grid
pub live survey = Survey(@dig.spread())

pub fn clear_news() { @news = "" }

pub fn lift(slab: Slab) {
  before = @survey
  @dig.lift(slab) catch refusal {
    @news = words.refusal(refusal)
    return
  }

  @news = words.lifted(@dig.trenches().size - 1, before.check(slab, @dig.excavated()))
}

pub fn add_mark(mark: Mark) {
  if @dig.is_marked(mark.symmetry) {
    @news = "That's already marked."
    return
  }

  @dig.marks.push(mark)
  @news = "Marked. {words.evidence(evidence(mark.symmetry, @dig.excavated()))}."
}
