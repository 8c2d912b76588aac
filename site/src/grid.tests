test "the slabs cover each cell of the floor once" (grid: Grid) {
  covered = grid.slabs().flat_map(slab => slab.cells())
  expect covered.size == grid.cells().size
  expect Set.of(covered) == Set.of(grid.cells())
  expect grid.slabs().all(slab => slab.cells().all(cell => cell.slab() == slab))
}

expect Cell { x: 4, y: 5 }.slab() == Slab { column: 0, row: 1 }
expect Cell { x: -1, y: 0 }.slab() == Slab { column: -1, row: 0 }
expect Cell { x: 3, y: 7 }.middle().cell() == Cell { x: 3, y: 7 }
