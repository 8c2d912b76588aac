// What the page shows in one cell, once the excavated tiles have been spread.
import ./color { Color }
import ./grid { Cell }
import ./spread { Spread, Tile, no_chain_is_shorter }

pub data Prediction { color: Color, source: Cell, steps: Size }

// An excavated tile counts among its own cell's predictions, with itself as the source.
pub data Reading { cell: Cell, dug: Color?, predictions: List<Prediction> }

pub fn read(spread: Spread, cell: Cell) -> Reading {
  claim result.cell == cell and result.dug == spread.dug.get(cell)

  // Every color that's predicted here is listed, with an excavated tile of that color as its
  // source.
  claim every color: Color {
    spread.leads.has(Tile { cell, color }) == result.predictions.any(it => it.color == color)
  }

  claim every it in result.predictions { spread.dug.get(it.source) == it.color }
  claim every j in 0..result.predictions.size {
    every i in 0..j { result.predictions[i].color != result.predictions[j].color }
  }

  // A chain of marks runs from that source to this cell in just that many steps, and no chain from
  // a tile of that color is shorter.
  claim every it in result.predictions {
    tile = Tile { cell, color: it.color }
    trail = spread.trail(tile)
    spread.is_chain_to(tile, trail) and trail[0] == it.source and trail.size - 1 == it.steps
  }

  claim every color: Color {
    every chain: List<Cell> {
      if spread.is_chain_to(Tile { cell, color }, chain) {
        result.predictions.any(it => it.color == color and it.steps <= chain.size - 1)
      }
    }
  }

  claim result.is_clash() == (any one: Color {
    any other: Color {
      one != other
        and spread.leads.has(Tile { cell, color: one })
        and spread.leads.has(Tile { cell, color: other })
    }
  })

  // An excavated tile is shown as it was found, whatever is predicted.
  claim if spread.dug.has(cell) { result.color() == spread.dug.get(cell) }

  var predictions = List<Prediction>()
  for color in Color.all {
    if spread.leads.get(Tile { cell, color }) is some(lead) {
      predictions.push(Prediction { color, source: lead.source, steps: lead.steps })
    }
  }

  prove every color: Color {
    every chain: List<Cell> {
      if spread.is_chain_to(Tile { cell, color }, chain) {
        spread.leads.has(Tile { cell, color })
          and spread.leads[Tile { cell, color }].steps <= chain.size - 1
      }
    }
  } by {
    no_chain_is_shorter(spread, Tile { cell, color }, chain)
  }

  Reading { cell, dug: spread.dug.get(cell), predictions }
}

pub fn Reading.is_clash(self) -> Bool { @predictions.size >= 2 }

// The one color that's drawn in the cell. A buried cell has none while its predictions disagree.
pub fn Reading.color(self) -> Color? {
  if @dug is some(color) { return color }
  [only] = @predictions else return none
  only.color
}
