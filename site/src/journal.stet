// What the browser keeps between visits: the moves made at each site, and its best result.
import json { Json }
import ./dig { Dig, Mark, Stars }
import ./grid { Slab }
import ./site { Site }

pub data Entry {
  lifted: List<Slab> = [],
  marks: List<Mark> = [],
  had_hint: Bool = false,
  best: Stars = 0,
}

Entry is Json

pub data Journal {
  entries: Map<Text, Entry> = Map(),
  // The text that the entries were rescued from, if it couldn't all be read.
  damaged_text: Text? = none,
}

Journal is Json { skip damaged_text }

pub fn Journal.entry(self, id: Str) -> Entry { @entries.get(id) else Entry {} }

// Starting a floor over, or doing worse at it, never costs a star.
pub fn Journal.record(edit self, dig: Dig) {
  claim @entry(dig.site.id).best == max(dig.stars(), old @entry(dig.site.id).best)
  claim every id, entry in old @entries { id == dig.site.id or @entries.get(id) == entry }
  claim every id, _ in @entries { id == dig.site.id or (old @entries).has(id) }

  // The dig comes back as it was left, as long as a tool could have made its marks.
  claim if dig.marks.all(mark => mark.is_near_the_floor()) { identical(@resume(dig.site), dig) }

  best = max(dig.stars(), @entry(dig.site.id).best)
  @entries[dig.site.id] = Entry {
    lifted: dig.lifted,
    marks: dig.marks,
    had_hint: dig.had_hint,
    best,
  }
}

// Saved text can be edited by hand, so the moves are played again, and any that break the rules are
// left out.
pub fn Journal.resume(self, take site: Site) -> Dig {
  spec saved = @entry((old site).id)
  claim identical(result.site, old site) and result.had_hint == saved.had_hint
  claim result.marks == saved.marks.filter(mark => mark.is_near_the_floor())
  claim every slab in result.lifted { saved.lifted.has(slab) }
  claim if could_be_lifted(saved.lifted, old site) { result.lifted == saved.lifted }

  entry = @entry(site.id)
  var dig = Dig(site)
  for slab in entry.lifted {
    dig.lift(slab) catch _ { continue }
  }

  dig.marks = entry.marks.filter(mark => mark.is_near_the_floor())
  dig.had_hint = entry.had_hint
  dig
}

spec fn could_be_lifted(slabs: [Slab], site: Site) -> Bool {
  slabs.size <= site.permit and every i, slab in slabs {
    site.floor.grid.has_slab(slab)
      and not site.has_car_on(slab)
      and not site.opened.has(slab)
      and not slabs[..i].has(slab)
  }
}
