import ./dig { Dig, Mark }

// For each room, the fewest slabs that will do, as found by trying every choice.
const solutions: List<List<(Int, Int)>> = [
  [(0, 0), (0, 1), (2, 0)],
  [(0, 0), (0, 1), (0, 2), (1, 1)],
  [(0, 2), (0, 4), (1, 1), (1, 2), (1, 4)],
  [(1, 0), (1, 1)],
  [(1, 0), (1, 1), (1, 2)],
  [(0, 1), (0, 3), (2, 2)],
  [(0, 0), (0, 1), (0, 2), (1, 1), (1, 2)],
  [(0, 0), (0, 1), (0, 2), (1, 0)],
  [(0, 4), (2, 0), (3, 1), (3, 2)],
  [(2, 2), (2, 3)],
]

test "each room can be restored within its par, but not without digging" {
  for i, room in rooms {
    var dig = Dig(room.site())
    expect room.symmetries.all(symmetry => dig.site.floor.obeys(symmetry))
    dig.marks = room.symmetries.map(symmetry => Mark.centered(symmetry, room.grid))
    for (column, row) in solutions[i] {
      expect not dig.is_won()
      dig.lift(slab(column, row))
    }

    expect dig.is_won() and dig.lifted.size <= room.par < room.permit
  }
}

test "no car stands over a trench or off the site" {
  for room in rooms {
    site = room.site()
    expect not room.opened.any(opened => site.has_car_on(opened))
    expect room.grid.slabs().count(it => site.has_car_on(it)) == 2 * room.cars.size
  }
}

expect Set.of(rooms.map(room => room.id)).size == 10
