// What the browser keeps between visits: the moves made at each site, and its best result.
import json { Json }
import ./dig { Dig, Mark, Stars }
import ./grid { Slab }
import ./site { Site }

pub data Entry {
  lifted: List<Slab> = [],
  marks: List<Mark> = [],
  had_hint: Bool = false,
  best: Stars = 0,
}

Entry is Json

pub data Journal { entries: Map<Text, Entry> = Map() }
Journal is Json

pub fn Journal.entry(self, id: Str) -> Entry { @entries.get(id) else Entry {} }

// Starting a floor over, or doing worse at it, never costs a star.
pub fn Journal.record(edit self, dig: Dig, stars: Stars) {
  claim @entry(dig.site.id).best == max(stars, old @entry(dig.site.id).best)
  claim every id, entry in old @entries { id == dig.site.id or @entries.get(id) == entry }

  best = max(stars, @entry(dig.site.id).best)
  @entries[dig.site.id] = Entry {
    lifted: dig.lifted,
    marks: dig.marks,
    had_hint: dig.had_hint,
    best,
  }
}

// Saved text can be edited by hand, so the moves are played again, and any that break the rules are
// left out.
pub fn Journal.resume(self, take site: Site) -> Dig {
  entry = @entry(site.id)
  var dig = Dig(site)
  for slab in entry.lifted {
    dig.lift(slab) catch _ { continue }
  }

  dig.marks = entry.marks.filter(is_near_the_floor)
  dig.had_hint = entry.had_hint
  dig
}

// No tool makes a number anywhere near this large, and a huge one would overflow.
fn is_near_the_floor(mark: Mark) -> Bool {
  (first, second) = match mark.symmetry {
    :mirror(:upright(n) | :level(n) | :falling(n) | :rising(n)) => (n, 0)
    :half_turn(center) => (center.x, center.y)
    :quarter_turn(pivot) => (pivot.x, pivot.y)
    :repeat(right, down) => (right, down)
  }

  [first, second, mark.at.x, mark.at.y].all(number => -1000 <= number <= 1000)
}
