// The mosaic itself, which has a tile in every cell.
import ./color { Color }
import ./grid { Cell, Grid }
import ./reading { read }
import ./spread { Spread, Tile, true_symmetries_predict_truly }
import ./symmetry { Symmetry, keeps_rectangles }

pub type Floor { pub readonly grid: Grid, pub readonly tiles: Map<Cell, Color> }
  claim every cell: Cell { @tiles.has(cell) == @grid.has(cell) }

// Lays a floor as the mosaicist did, by copying a motif. It's none if that leaves a gap or a clash.
pub fn Floor.lay(grid: Grid, motif: Map<Cell, Color>, symmetries: [Symmetry]) -> Floor? {
  spread = Spread(grid, motif, symmetries)
  var tiles = Map<Cell, Color>()
  for cell in grid.cells() {
    reading = read(spread, cell)
    if reading.is_clash() { return none }
    tiles[cell] = try reading.color()
  }

  Floor { grid, tiles }
}

// Reads a picture that's written in the colors' letters. Any other character leaves its cell out.
pub fn read_motif(picture: Str, corner: Cell) -> Map<Cell, Color> {
  var motif = Map<Cell, Color>()
  for down, line in picture.lines() {
    for right, letter in line.bytes {
      color = Color.all.first_where(color => color.letter == Char(letter)) else continue
      motif[Cell { x: corner.x + right, y: corner.y + down }] = color
    }
  }

  motif
}

// Whether every two cells that the symmetry links have the same color.
pub fn Floor.obeys(self, symmetry: Symmetry) -> Bool {
  claim result == (every from, color in @tiles {
    every to, other in @tiles { not symmetry.ties(from, to) or color == other }
  })

  // A hint asks this of thousands, so it looks only where the floor overlaps its own image.
  last = Cell { x: @grid.width() - 1, y: @grid.height() - 1 }
  (a, b) = (symmetry.image(Cell { x: 0, y: 0 }), symmetry.image(last))
  (left, right) = (max(0, min(a.x, b.x)), min(last.x, max(a.x, b.x)))
  (top, bottom) = (max(0, min(a.y, b.y)), min(last.y, max(a.y, b.y)))
  proof keeps_rectangles(symmetry, last, a, b)

  for y in top..bottom + 1 {
    invariant every from, color in @tiles {
      every to, other in @tiles {
        not symmetry.carries(from, to) or to.y >= y or color == other
      }
    }

    for x in left..right + 1 {
      invariant every from, color in @tiles {
        every to, other in @tiles {
          not symmetry.carries(from, to) or to.y != y or to.x >= x or color == other
        }
      }

      cell = Cell { x, y }
      if @tiles[cell] != @tiles[symmetry.preimage(cell)] { return false }
    }
  }

  true
}

// Whether the spread draws this very floor. Only the picture counts, so it doesn't matter which
// symmetries drew it.
pub fn Floor.is_restored_by(self, spread: Spread) -> Bool {
  claim result == (every cell, color in @tiles { is_drawn_in(spread, cell, color) })

  @tiles.all((cell, color) => read(spread, cell).color() == color)
}

// A player whose symmetries are all true of the floor, and reach every cell, is never denied the
// win.
pub proof fn a_true_theory_wins(floor: Floor, spread: Spread) {
  require spread.grid == floor.grid
  require every cell, color in spread.dug { floor.tiles.get(cell) == color }
  require every symmetry in spread.symmetries {
    every from, color in floor.tiles {
      every to, other in floor.tiles { not symmetry.ties(from, to) or color == other }
    }
  }

  require every cell, _ in floor.tiles {
    any color: Color { spread.leads.has(Tile { cell, color }) }
  }

  claim floor.is_restored_by(spread)

  prove every tile, _ in spread.leads { floor.tiles.get(tile.cell) == tile.color } by {
    true_symmetries_predict_truly(spread, floor.tiles, tile)
  }
}

// The cell was dug up in this color, or else it's predicted in this color and in no other.
spec fn is_drawn_in(spread: Spread, cell: Cell, color: Color) -> Bool {
  if spread.dug.has(cell) { return spread.dug.get(cell) == color }
  every other: Color {
    spread.leads.has(Tile { cell, color: other }) == (other == color)
  }
}
