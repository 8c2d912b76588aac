import random
import ./dig
import ./floor { Floor }
import ./grid { Cell, Grid }
import ./sample_digs {
  dig_at, doorstep_with_mirrors, is_finished_by_hints, is_true_of, is_won_by_hints,
  lot_125_with_no_slabs_left, lot_45_with_one_slab_left,
}
import ./symmetry
import ./tool { Spot, Tool }
import ./villa { rooms }

test "the hints alone restore every room" { expect is_won_by_hints(rooms[each(0..10)].site()) }

test "a false mark is pointed out, even if nothing that's dug up clashes with it" {
  expect hint_for(dig_at("doorstep", [], [:mirror(:level(15)), :repeat(20, 0)])) == :false_mark(1)
}

test "the hints restore a room whose true marks and a false one are all off" {
  room = rooms[each(0..10)]
  var dig = dig_at(room.id, [], [Symmetry.repeat(1, 0)] + room.symmetries)
  for edit mark in dig.marks { mark.is_on = false }
  expect is_finished_by_hints(dig)
}

test "a wasted permit is called a dead end" {
  dig = doorstep_with_mirrors([(3, 0), (3, 1), (3, 2), (1, 2), (0, 0)])
  expect hint_for(dig) == :dead_end
}

test "the hints don't waste the last two slabs, when two will do" {
  slabs = [(1, 3), (6, 2), (5, 1), (4, 4), (5, 3), (1, 0)]
  expect is_finished_by_hints(dig_at("baths", slabs, rooms[5].symmetries))
}

// Whatever a tool marks when it's aimed at some quarter of a tile, or dragged from a corner.
fn markable(grid: Grid) -> Set<Symmetry> {
  corners = grid.cells()
    .filter(cell => [0, grid.width() - 1].has(cell.x) and [0, grid.height() - 1].has(cell.y))

  var marks = Set<Symmetry>()
  for x in 0..4 * grid.width() {
    for y in 0..4 * grid.height() {
      spot = Spot { x: F64(x) / 4.0, y: F64(y) / 4.0 }
      for repeat_start in corners {
        for tool in Tool.all {
          if tool.aim(spot, grid, repeat_start) is some(:mark(mark)) { marks.add(mark.symmetry) }
        }
      }
    }
  }

  marks
}

test "the hints consider just the marks that the tools can make" {
  grid =
    each(Grid { columns: 5, rows: 3 }, Grid { columns: 5, rows: 5 }, Grid { columns: 7, rows: 5 })
  expect Set.of(markable_on(grid)) == markable(grid)
}

fn true_marks(floor: Floor) -> List<Symmetry> {
  var marks = List<Symmetry>()
  for symmetry in markable(floor.grid) {
    if is_true_of(floor, symmetry) { marks.push(symmetry) }
  }

  marks
}

// A slow model: whether some choice of the slabs that are left uncovers a cell of every family.
fn can_be_finished(dig: Dig, tied: [List<Cell>]) -> Bool {
  gaps = tied.filter(family => not family.any(cell => dig.is_open(cell.slab())))
  choices = dig.site.floor.grid.slabs().filter(slab => dig.refusal(slab) is none)
  can_fill(gaps.map(family => family.map(cell => cell.slab())), choices, dig.slabs_left())
}

// Each gap is given as the slabs that would fill it.
fn can_fill(gaps: [List<Slab>], choices: [Slab], slabs_left: Int) -> Bool {
  if gaps.is_empty() or slabs_left == 0 { return gaps.is_empty() }
  for i, slab in choices {
    if can_fill(gaps.filter(gap => not gap.has(slab)), choices[i + 1..], slabs_left - 1) {
      return true
    }
  }

  false
}

// Draws digs that have up to three slabs left, and the mosaicist's symmetries marked.
fn expect_hints_to_match_the_model(id: Str, digs: Int) {
  site = dig_at(id, [], []).site
  fresh = dig_at(id, [], site.symmetries)
  tied = families(site.floor.grid, true_marks(site.floor))
  choices = site.floor.grid.slabs().filter(slab => fresh.refusal(slab) is none)
  var rng = random.new(1)
  for _ in 0..digs {
    var dig = fresh
    for slab in rng.sample(choices, site.permit - rng.between(0, 3)) { dig.lift(slab) }
    if can_be_finished(dig, tied) {
      expect is_finished_by_hints(dig)
    } else {
      expect hint_for(dig) == :dead_end
    }
  }
}

test "late in a room's dig, the hints win if any true marks and slabs would, or call a dead end" {
  set_time_limit(5m)
  expect_hints_to_match_the_model(rooms[each(0..10)].id, 400)
}

test "late in a lot's dig, the hints win if any true marks and slabs would, or call a dead end" {
  set_time_limit(5m)

  // These have each of the eight patterns three times.
  expect_hints_to_match_the_model("lot-{each(1..=24)}", 60)
}

test "the hints finish a dig that needs a symmetry which the mosaicist didn't use" {
  expect is_finished_by_hints(each(lot_125_with_no_slabs_left(), lot_45_with_one_slab_left()))
}
