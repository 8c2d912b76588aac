// What the page shows in one cell, once the excavated tiles have been spread.
import ./color { Color }
import ./grid { Cell }
import ./spread { Spread, Tile }

pub data Prediction { color: Color, source: Cell, steps: Size }

// An excavated tile counts among its own cell's predictions, with itself as the source.
pub data Reading { cell: Cell, dug: Color?, predictions: List<Prediction> }

pub fn read(spread: Spread, cell: Cell) -> Reading {
  claim result.cell == cell and result.dug == spread.dug.get(cell)

  // Every color that's predicted here is listed, with an excavated tile of that color as its
  // source.
  claim every color: Color {
    spread.leads.has(Tile { cell, color }) == result.predictions.any(it => it.color == color)
  }

  claim every it in result.predictions { spread.dug.get(it.source) == it.color }
  claim result.is_clash() == (any one: Color {
    any other: Color {
      one != other
        and spread.leads.has(Tile { cell, color: one })
        and spread.leads.has(Tile { cell, color: other })
    }
  })

  // An excavated tile is shown as it was found, whatever is predicted.
  claim if spread.dug.has(cell) { result.color() == spread.dug.get(cell) }

  var predictions = List<Prediction>()
  for color in Color.all {
    if spread.leads.get(Tile { cell, color }) is some(lead) {
      predictions.push(Prediction { color, source: lead.source, steps: lead.steps })
    }
  }

  Reading { cell, dug: spread.dug.get(cell), predictions }
}

pub fn Reading.is_clash(self) -> Bool { @predictions.size >= 2 }

// The one color that's drawn in the cell. A buried cell has none while its predictions disagree.
pub fn Reading.color(self) -> Color? {
  if @dug is some(color) { return color }
  [only] = @predictions else return none
  only.color
}
