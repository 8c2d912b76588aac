// The mosaic itself, which has a tile in every cell.
import ./color { Color }
import ./grid { Cell, Grid }
import ./reading { read }
import ./spread { Spread, Tile }
import ./symmetry { Symmetry }

pub type Floor { pub readonly grid: Grid, pub readonly tiles: Map<Cell, Color> }
  claim every cell: Cell { @tiles.has(cell) == @grid.has(cell) }

// Lays a floor as the mosaicist did, by copying a motif. It's none if that leaves a gap or a clash.
pub fn Floor.lay(grid: Grid, motif: Map<Cell, Color>, symmetries: [Symmetry]) -> Floor? {
  spread = Spread(grid, motif, symmetries)
  var tiles = Map<Cell, Color>()
  for cell in grid.cells() {
    reading = read(spread, cell)
    if reading.is_clash() { return none }
    tiles[cell] = try reading.color()
  }

  Floor { grid, tiles }
}

// Reads a picture that's written in the colors' letters. Any other character leaves its cell out.
pub fn read_motif(picture: Str, corner: Cell) -> Map<Cell, Color> {
  var motif = Map<Cell, Color>()
  for down, line in picture.lines() {
    for right, letter in line.bytes {
      color = Color.all.first_where(color => color.letter == Char(letter)) else continue
      motif[Cell { x: corner.x + right, y: corner.y + down }] = color
    }
  }

  motif
}

// Whether every two cells that the symmetry links have the same color.
pub fn Floor.obeys(self, symmetry: Symmetry) -> Bool {
  @tiles.all((cell, color) => (@tiles.get(symmetry.image(cell)) else color) == color)
}

// Whether the spread draws this very floor. Only the picture counts, so it doesn't matter which
// symmetries drew it.
pub fn Floor.is_restored_by(self, spread: Spread) -> Bool {
  claim result == (every cell, color in @tiles { is_drawn_in(spread, cell, color) })

  @tiles.all((cell, color) => read(spread, cell).color() == color)
}

// The cell was dug up in this color, or else it's predicted in this color and in no other.
spec fn is_drawn_in(spread: Spread, cell: Cell, color: Color) -> Bool {
  if spread.dug.has(cell) { return spread.dug.get(cell) == color }
  every other: Color {
    spread.leads.has(Tile { cell, color: other }) == (other == color)
  }
}
