expect without(1) == "Without it, 1 clash"

test "a test speaks of one cell in the singular" {
  cells = [Cell { x: 7, y: 1 }]
  expect mark_test(MarkTest { row: 0, cells, slab: none })
    == "1 cell rests on mark 1, but no slab that you can lift has it."
  expect mark_test(MarkTest { row: 0, cells, slab: cells[0].slab() })
    == "1 cell rests on mark 1. The outlined slab, whose top left is at column 6, row 1, would test it."
}
