// Invents a mosaic for a set of symmetries. Banded discs and lozenges are dropped on the floor, and
// each family of cells takes its color from its member that's nearest to one. So the copies of a
// shape run together into outlines, as a mosaicist's rows of stones do.
import random { Rng }
import ./color { Color }
import ./grid { Cell, Point }

// `bands` goes from the rim inward, a tile at a time, and its last color fills the rest.
data Shape { center: Point, radius: F64, is_round: Bool, stretch: F64, bands: List<Color> }

// Designs are drawn until one has enough variety to be read from a few small trenches.
pub fn design(families: [List<Cell>], center: Point, edit rng: Rng) -> Map<Cell, Color> {
  loop {
    colors = color_families(families, center, edit rng)
    counts = Color.all.map(color => colors.count(it => it == color))
    if counts.count(n => n >= 3) >= 4 and counts.all(n => 5 * n <= 2 * colors.size) {
      return Map.of_pairs(List.filled_by(families.size, i => (families[i][0], colors[i])))
    }
  }
}

fn color_families(families: [List<Cell>], center: Point, edit rng: Rng) -> List<Color> {
  is_light = rng.chance(0.65)
  ground: Color = if is_light { :white } else { :black }
  outline: Color = if is_light { :black } else { :white }
  var accents: List<Color> = [:red, :gold, :blue, :green]
  rng.shuffle(edit accents)
  (first, second, third, fourth) = (accents[0], accents[1], accents[2], accents[3])

  panel =
    random_shape(near(center, edit rng), 4.6, [outline, first, first, ground, second], edit rng)
  stud = random_shape(near(center, edit rng), 2.6, [ground, third], edit rng)
  medallion = random_shape(center, 3.4, [ground, second, fourth, outline], edit rng)
  families.map(
    family => medallion.color_of(family)
      else stud.color_of(family)
      else panel.color_of(family)
      else ground
  )
}

fn near(center: Point, edit rng: Rng) -> Point {
  Point { x: center.x + 2 * rng.between(-9, 9), y: center.y + 2 * rng.between(-9, 9) }
}

fn random_shape(center: Point, radius: F64, bands: [Color], edit rng: Rng) -> Shape {
  is_round = rng.chance(0.5)
  stretch = [0.7, 1.0, 1.0, 1.4][rng.below(4)]
  Shape { center, radius: radius + rng.float(), is_round, stretch, bands }
}

fn Shape.color_of(self, family: [Cell]) -> Color? {
  depth = @radius - try family.map(cell => @distance_to(cell)).min()
  if depth < 0.0 { return none }
  @bands[depth.to_int_clamped(0, @bands.size - 1)]
}

fn Shape.distance_to(self, cell: Cell) -> F64 {
  across = F64(cell.middle().x - @center.x).abs() / 2.0 / @stretch
  down = F64(cell.middle().y - @center.y).abs() / 2.0
  if @is_round { (across * across + down * down).sqrt() } else { across + down }
}
