import random
import ./floor { Floor }
import ./reading { read }
import ./sample_digs { dig_at }
import ./site { Site }
import ./symmetry { markable_on }
import ./villa { rooms }

// A dig at one of the rooms, with a few slabs up. It has most of the mosaicist's symmetries and up
// to three others, in any order, and some of them are off.
fn drawn_dig(seed: Int) -> Dig {
  var rng = random.new(seed)
  room = rooms[rng.below(rooms.size)]
  var symmetries = rng.sample(markable_on(room.grid), rng.below(4)) + room.symmetries
  rng.shuffle(edit symmetries)
  var dig = dig_at(room.id, [], symmetries)
  for edit mark in dig.marks { mark.is_on = rng.below(5) > 0 }
  for slab in rng.sample(room.grid.slabs(), rng.below(room.permit + 3)) {
    dig.lift(slab) catch _ { continue }
  }

  dig
}

// A slow model: the board as it would be if this row and those that are off were taken away.
fn survey_without(dig: Dig, row: Int) -> Survey {
  var rest = dig
  _ = rest.marks.remove(row)
  rest.marks.retain(mark => mark.is_on)
  Survey(rest.spread())
}

test "each count is what removing that mark would leave, and a lone false mark is a suspect" {
  set_time_limit(120s)
  dig = drawn_dig(each(0..150))
  has_clashes = Survey(dig.spread()).clash_count() > 0
  counts = Sight(dig).clashes_without_each()
  expect counts.size == dig.marks.size
  for row, mark in dig.marks {
    if has_clashes and mark.is_on {
      expect counts[row] == survey_without(dig, row).clash_count()
    } else {
      expect counts[row] is none
    }
  }

  false_marks = dig.marks.filter(mark => mark.is_on and not dig.site.floor.obeys(mark.symmetry))
  if has_clashes and false_marks is [only] {
    expect suspects(counts).any(row => dig.marks[row] == only)
  }
}

test "a test finds the buried cells that would lose a color, and the first slab with most of them" {
  set_time_limit(120s)
  dig = drawn_dig(each(0..150))
  for row, mark in dig.marks {
    if not mark.is_on { continue }
    rest = survey_without(dig, row).spread
    losers = Survey(dig.spread()).readings
      .filter(it => it.dug is none and read(rest, it.cell).predictions.size < it.predictions.size)

    var slab: Slab? = none, most = 0
    for down in 0..8 {
      for right in 0..8 {
        found = losers.count(it => it.cell.x / 5 == right and it.cell.y / 5 == down)
        if found > most and dig.refusal(Slab { column: right, row: down }) is none {
          slab = Slab { column: right, row: down }
          most = found
        }
      }
    }

    expect Sight(dig).test_mark(row) == MarkTest { row, cells: losers.map(it => it.cell), slab }
  }
}

test "a floor whose buried tiles are all different has the same counts and tests" {
  set_time_limit(120s)
  dig = drawn_dig(each(0..50))
  tiles = Map.of(dig.site.floor.grid.cells(), cell => {
    shift = if dig.is_open(cell.slab()) { 0 } else { 1 + (cell.x * cell.y) % 5 }
    (cell, Color.all[(Int(dig.site.floor.tiles[cell]) + shift) % 6])
  })

  floor = Floor.lay(dig.site.floor.grid, tiles, []) else panic("every cell has a tile")
  var other = Dig(Site { ..dig.site, floor, symmetries: [] })
  for slab in dig.lifted { other.lift(slab) }
  other.marks = dig.marks
  expect Sight(other).clashes_without_each() == Sight(dig).clashes_without_each()
  for row in 0..dig.marks.size {
    expect Sight(other).test_mark(row) == Sight(dig).test_mark(row)
  }
}
