// The dig that's being played, and the moves that change it.
import ./dig { Dig }
import ./grid { Slab }
import ./villa
import ./words

pub var dig = Dig(villa.rooms[0].site())

// What came of the latest move.
pub var news = ""

pub live grid = @dig.site.floor.grid

pub fn lift(slab: Slab) {
  @dig.lift(slab) catch refusal {
    @news = words.refusal(refusal)
    return
  }

  @news = "Trench {words.trench_letter(@dig.trenches().size - 1)} is open."
}
