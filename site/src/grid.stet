// Places on a floor: its cells, the points between them, and the paving slabs that cover them.
import json { Json }

// A slab covers this many cells each way.
pub const slab_side = 5

// The place of one tile, counted from 0 at the top left. It may be off the floor.
pub data Cell { x: Int, y: Int }
Cell is Json

// A place measured in half tiles, so that it can be a cell's middle, its corner or the middle of
// one of its edges.
pub data Point { x: Int, y: Int }
Point is Json

pub data Slab { column: Int, row: Int }
Slab is Json

// A floor's size, in slabs.
pub data Grid { columns: Int, rows: Int } where 1 <= columns <= 8 and 1 <= rows <= 8

pub fn Cell.middle(self) -> Point { Point { x: 2 * @x + 1, y: 2 * @y + 1 } }

// The cell that a point is in. A point on an edge belongs to the cell to its right or below it.
pub fn Point.cell(self) -> Cell { Cell { x: @x.floor_div(2), y: @y.floor_div(2) } }

pub fn Cell.slab(self) -> Slab {
  claim result.column * slab_side <= @x < (result.column + 1) * slab_side
  claim result.row * slab_side <= @y < (result.row + 1) * slab_side

  Slab { column: @x.floor_div(slab_side), row: @y.floor_div(slab_side) }
}

pub fn Slab.corner(self) -> Cell { Cell { x: @column * slab_side, y: @row * slab_side } }

pub fn Slab.cells(self) -> List<Cell> {
  claim every cell: Cell { result.has(cell) == (cell.slab() == self) }
  claim result.size == slab_side * slab_side

  block(@corner(), slab_side, slab_side)
}

pub fn Grid.width(self) -> Int { @columns * slab_side }

pub fn Grid.height(self) -> Int { @rows * slab_side }

pub fn Grid.has(self, cell: Cell) -> Bool { 0 <= cell.x < @width() and 0 <= cell.y < @height() }

pub fn Grid.has_slab(self, slab: Slab) -> Bool {
  0 <= slab.column < @columns and 0 <= slab.row < @rows
}

// The slabs cover the floor, and nothing else.
pub proof fn slabs_cover_the_floor(grid: Grid, cell: Cell) {
  claim grid.has(cell) == grid.has_slab(cell.slab())
}

// Every cell, in reading order.
pub fn Grid.cells(self) -> List<Cell> {
  claim every cell: Cell { result.has(cell) == @has(cell) }
  claim result.size == @width() * @height() and is_in_reading_order(result)

  block(Cell { x: 0, y: 0 }, @width(), @height())
}

pub fn Grid.slabs(self) -> List<Slab> {
  claim every slab: Slab { result.has(slab) == @has_slab(slab) }

  places = block(Cell { x: 0, y: 0 }, @columns, @rows)
  prove every slab: Slab {
    places.has(Cell { x: slab.column, y: slab.row }) == @has_slab(slab)
  }

  places.map(place => Slab { column: place.x, row: place.y })
}

// No cell of such a list is there twice.
pub spec fn is_in_reading_order(cells: [Cell]) -> Bool {
  every j in 0..cells.size {
    every i in 0..j {
      cells[i].y < cells[j].y or (cells[i].y == cells[j].y and cells[i].x < cells[j].x)
    }
  }
}

fn block(corner: Cell, width: Int, height: Int) -> List<Cell> {
  claim is_in_reading_order(result)
  claim if width >= 0 and height >= 0 { result.size == width * height }
  claim every cell: Cell {
    result.has(cell)
      == (corner.x <= cell.x < corner.x + width and corner.y <= cell.y < corner.y + height)
  }

  var cells = List<Cell>()
  for y in corner.y..corner.y + height {
    for x in corner.x..corner.x + width { cells.push(Cell { x, y }) }
  }

  cells
}
