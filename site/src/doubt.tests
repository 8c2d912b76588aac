import random
import ./helpers { dig_at }
import ./symmetry { markable_on }
import ./villa { rooms }

// A dig at one of the rooms, with a few slabs up. It has most of the mosaicist's symmetries and up
// to three others, in any order, and some of them are off.
fn drawn_dig(seed: Int) -> Dig {
  var rng = random.new(seed)
  room = rooms[rng.below(rooms.size)]
  var symmetries = rng.sample(markable_on(room.grid), rng.below(4)) + room.symmetries
  rng.shuffle(edit symmetries)
  var dig = dig_at(room.id, [], symmetries)
  for edit mark in dig.marks { mark.is_on = rng.below(5) > 0 }
  for slab in rng.sample(room.grid.slabs(), rng.below(room.permit + 3)) {
    dig.lift(slab) catch _ { continue }
  }

  dig
}

// A slow model: the board as it would be if this row and those that are off were taken away.
fn survey_without(dig: Dig, row: Int) -> Survey {
  var rest = dig
  _ = rest.marks.remove(row)
  rest.marks.retain(mark => mark.is_on)
  Survey(rest.spread())
}

test "each count is what removing that mark would leave, and a lone false mark is a suspect" {
  set_time_limit(120s)
  dig = drawn_dig(each(0..150))
  has_clashes = Survey(dig.spread()).clash_count() > 0
  counts = Sight(dig).clashes_without_each()
  expect counts.size == dig.marks.size
  for row, mark in dig.marks {
    if has_clashes and mark.is_on {
      expect counts[row] == survey_without(dig, row).clash_count()
    } else {
      expect counts[row] is none
    }
  }

  false_marks = dig.marks.filter(mark => mark.is_on and not dig.site.floor.obeys(mark.symmetry))
  if has_clashes and false_marks is [only] {
    expect suspects(counts).any(row => dig.marks[row] == only)
  }
}
