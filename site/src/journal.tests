import ./grid { Cell }
import ./villa { rooms }

test "whatever was saved, the dig that's resumed keeps the rules and can be played" (entry: Entry) {
  dig = Journal { entries: Map.of_pairs([("doorstep", entry)]) }.resume(rooms[0].site())
  expect dig.lifted.size <= 5 and dig.stars() >= 0
}

test "saved moves that break the rules are left out" {
  slabs = [(0, 0), (0, 0), (2, 1), (9, 9), (0, 2), (1, 2), (2, 2), (3, 2), (4, 2)]
  entry = Entry {
    lifted: slabs.map(((column, row)) => Slab { column, row }),
    marks: [Mark { symmetry: :repeat(Int.max_value(), 0), at: Cell { x: 0, y: 0 } }],
  }

  dig = Journal { entries: Map.of_pairs([("doorstep", entry)]) }.resume(rooms[0].site())
  expect dig.lifted.map(slab => slab.column) == [0, 0, 1, 2, 3] and dig.marks.is_empty()
}
