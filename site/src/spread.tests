import ./grid { Point }
import ./symmetry { Pivot }
import ./reading { read }

const yard = Grid { columns: 2, rows: 1 }

type Near = Int where 0 <= it <= 9
type Kind = upright | level | falling | rising | half_turn | quarter_turn | repeat

fn at(x: Int, y: Int) -> Cell { Cell { x, y } }

fn symmetry_in_yard(kind: Kind, a: Int, b: Int) -> Symmetry {
  match kind {
    :upright => :mirror(:upright(a + b))
    :level => :mirror(:level(a))
    :falling => :mirror(:falling(a - b))
    :rising => :mirror(:rising(a))
    :half_turn => :half_turn(Point { x: a + 5, y: b })
    :quarter_turn => :quarter_turn(Pivot { x: 2 * a + b % 2, y: b })
    :repeat => :repeat(a - 4, b - 4)
  }
}

// A slow model: the cells that are tied to one cell, found by going over the floor until no more
// turn up.
fn tied_to(start: Cell, symmetries: [Symmetry]) -> Set<Cell> {
  var tied = Set.of([start])
  loop {
    before = tied.size
    for from in yard.cells() {
      for to in symmetries.map(symmetry => symmetry.image(from)) {
        if yard.has(to) and (tied.has(from) or tied.has(to)) {
          tied.add(from)
          tied.add(to)
        }
      }
    }

    if tied.size == before { return tied }
  }
}

test "a cell is predicted in the colors of the tiles that it's tied to" (
  finds: List<(Near, Near, Color)>,
  marks: List<(Kind, Near, Near)>,
  x: Near,
  y: Near,
) {
  dug = Map.of(finds, find => (at(find.0, find.1 / 2), find.2))
  symmetries = marks.map(mark => symmetry_in_yard(mark.0, mark.1, mark.2))
  cell = at(x, y / 2)
  tied = tied_to(cell, symmetries)

  spread = Spread(yard, dug, symmetries)
  predictions = read(spread, cell).predictions
  expected = dug.filter((source, _) => tied.has(source)).values()
  expect Set.of(predictions.map(it => it.color)) == Set.of(expected)
  expect predictions.all(it => tied.has(it.source))
}

// A slow model: how many steps it takes to get from any of these cells to another.
fn steps_between(starts: [Cell], end: Cell, symmetries: [Symmetry]) -> Int? {
  var reached = Set.of(starts)
  for steps in 0..yard.cells().size {
    if reached.has(end) { return steps }
    nearer = copy reached
    for from in yard.cells() {
      for to in symmetries.map(symmetry => symmetry.image(from)) {
        if yard.has(to) and nearer.has(from) { reached.add(to) }
        if yard.has(to) and nearer.has(to) { reached.add(from) }
      }
    }
  }

  none
}

test "a source is the nearest one, and the marks that are named are enough to carry it" (
  finds: List<(Near, Near, Color)>,
  marks: List<(Kind, Near, Near)>,
  x: Near,
  y: Near,
) {
  dug = Map.of(finds, find => (at(find.0, find.1 / 2), find.2))
  symmetries = marks.map(mark => symmetry_in_yard(mark.0, mark.1, mark.2))
  cell = at(x, y / 2)
  spread = Spread(yard, dug, symmetries)
  for it in read(spread, cell).predictions {
    sources = dug.filter((_, color) => color == it.color).keys()
    expect steps_between(sources, cell, symmetries) == it.steps
    named = spread.carriers(Tile { cell, color: it.color }).map(place => symmetries[place])
    expect steps_between([it.source], cell, named) == it.steps and named.size <= it.steps
  }
}

test "the nearer of two tiles is the source, whichever was dug first" {
  dug = Map.of_pairs([(at(0, 0), Color.red), (at(9, 0), Color.red)])
  spread = Spread(yard, dug, [:repeat(1, 0)])
  expect [4, 5].map(x => read(spread, at(x, 0)).predictions[0].source.x) == [0, 9]
}

test "a repeat carries a tile both ways, as far as the walls" {
  spread = Spread(yard, Map.of_pairs([(at(4, 1), Color.red)]), [:repeat(3, 0)])
  expect Set.of(spread.leads.keys().map(tile => tile.cell))
    == Set.of([at(1, 1), at(4, 1), at(7, 1)])
}

test "a prediction knows which symmetries carried it" {
  symmetries: List<Symmetry> = [:mirror(:upright(10)), :repeat(0, 1), :mirror(:level(5))]
  spread = Spread(yard, Map.of_pairs([(at(1, 0), Color.red)]), symmetries)
  expect spread.carriers(Tile { cell: at(8, 4), color: :red }) == [0, 2]
  expect spread.carriers(Tile { cell: at(1, 2), color: :red }) == [1]
  expect spread.carriers(Tile { cell: at(1, 0), color: :red }).is_empty()
}

test "a clash names both sources, and leaves the excavated tiles as they are" {
  dug = Map.of_pairs([(at(0, 0), Color.red), (at(8, 0), Color.blue)])
  spread = Spread(yard, dug, [:repeat(4, 0)])
  both = [(Color.red, at(0, 0)), (Color.blue, at(8, 0))]

  between = read(spread, at(4, 0))
  expect between.is_clash() and between.color() is none
  expect between.predictions.map(it => (it.color, it.source)) == both

  excavated = read(spread, at(8, 0))
  expect excavated.is_clash() and excavated.color() == Color.blue
  expect excavated.predictions.map(it => (it.color, it.source)) == both
}
