import json
import ./grid { Cell, Point }
import ./salvage { read_journal }
import ./symmetry { Pivot, Symmetry }
import ./tool { Spot, Tool }
import ./villa { rooms }

test "whatever was saved, the dig that's resumed keeps the rules and can be played" (entry: Entry) {
  dig = Journal { entries: Map.of_pairs([("doorstep", entry)]) }.resume(rooms[0].site())
  expect dig.lifted.size <= 5 and dig.stars() >= 0
}

test "saved moves that break the rules are left out" {
  slabs = [(0, 0), (0, 0), (2, 1), (9, 9), (0, 2), (1, 2), (2, 2), (3, 2), (4, 2)]
  entry = Entry {
    lifted: slabs.map(((column, row)) => Slab { column, row }),
    marks: [Mark { symmetry: :repeat(Int.max_value(), 0), at: Cell { x: 0, y: 0 } }],
  }

  dig = Journal { entries: Map.of_pairs([("doorstep", entry)]) }.resume(rooms[0].site())
  expect dig.lifted.map(slab => slab.column) == [0, 0, 1, 2, 3] and dig.marks.is_empty()
}

// The Doorstep is 25 tiles by 15, and these count in quarters of a tile.
type Across = Int where 0 <= it < 100
type Down = Int where 0 <= it < 60
data Use { tool: Tool, x: Across, y: Down, is_on: Bool }

test "a dig that's played with the tools comes back from its saved text" (
  uses: List<Use>,
  had_hint: Bool,
) {
  var dig = Dig(rooms[0].site())
  dig.had_hint = had_hint
  for Use { tool, x, y, is_on } in uses {
    match tool.aim(Spot { x: F64(x) / 4.0, y: F64(y) / 4.0 }, rooms[0].grid, Cell { x: 9, y: 9 }) {
      some(:slab(slab)) => dig.lift(slab) catch _ { continue }
      some(:mark(mark)) => dig.marks.push(Mark { ..mark, is_on })
      else => {}
    }
  }

  var journal = Journal {}
  journal.record(dig)
  expect json.decode<Journal>(json.encode(journal)).resume(rooms[0].site()) == dig
}

// Players' browsers hold text like this, so it has to go on meaning the same.
const first_release_text: [u8] = embed "golden/journal.json"

test "the text that the first release saved is still read" {
  journal = read_journal(first_release_text.utf8_lossy()) else Journal {}
  expect journal.damaged_text is none
  dig = journal.resume(rooms[0].site())
  expect dig.lifted == [Slab { column: 0, row: 2 }, Slab { column: 3, row: 1 }]
  expect dig.had_hint and journal.entry("doorstep").best == 2
  expect dig.marks[6].at == Cell { x: 9, y: 2 }
  expect dig.symmetries() == [
    Symmetry.mirror(:upright(25)),
    :mirror(:level(15)),
    :mirror(:falling(-4)),
    :mirror(:rising(9)),
    :half_turn(Point { x: 9, y: 4 }),
    :quarter_turn(Pivot { x: 41, y: 25 }),
    :repeat(-7, 4),
  ]
}
