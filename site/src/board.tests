import json
import test_tabs { TestColor, wait }
import ./grid { Cell, Grid, Point, Slab }
import ./helpers { Player }
import ./journal { Journal }
import ./sample_digs { atrium_won_with_clashes, dig_at, lot_45_with_one_slab_left }
import ./survey { Survey }
import ./symmetry { Pivot }
import ./tool { Spot, Tool }

with test_tabs

test "each mirror and turn is drawn through the place where it was marked" {
  // A tool, and a point that its sign passes through if it's marked at (3.5, 11.5).
  (tool, x, y) = each(
    (Tool.upright, 3.5, 2.5),
    (Tool.level, 17.5, 11.5),
    (Tool.falling, 6.5, 14.5),
    (Tool.rising, 13.5, 1.5),
    (Tool.half_turn, 3.92, 11.5),
    (Tool.quarter_turn, 3.1, 11.9),
  )
  player = Player()
  expect not player.has_mark_at(x, y)
  player.mark(tool.label, 3.5, 11.5)
  player.tab.hover("Dig")
  wait(200ms)
  expect player.has_mark_at(x, y)
}

test "a repeat's arrow runs from the first tile to its twin" {
  player = Player()
  player.mark("Repeat", 1.5, 13.5)
  player.click(21.5, 11.5)
  wait(200ms)
  expect player.has_mark_at(6.5, 13.0) and player.has_mark_at(20.5, 11.6)
  expect not player.has_mark_at(23.5, 11.3)
}

test "a stone fills its cell, and a prediction leaves the pavement showing round it" {
  player = Player()
  player.mark("Upright mirror", 12.5, 1.0)
  wait(200ms)
  expect player.paint_at(7.8, 6.8) == "b" and player.paint_at(7.87, 6.87) == "b"
  expect player.paint_at(17.5, 6.5) == "b" and player.paint_at(17.87, 6.87) == "_"
}

test "every clash shows its pink, whatever else is drawn on the board" {
  set_time_limit(120s)

  // Between them, these lay every sign, a traced clash's rings and a restored floor over clashes.
  dig = each(
    dig_at("doorstep", [], [:repeat(4, 0), :half_turn(Point { x: 5, y: 15 })]),
    dig_at("doorstep", [], [:quarter_turn(Pivot { x: 19, y: 19 }), :repeat(-2, 2)]),
    dig_at("doorstep", [], [:mirror(:upright(19)), :mirror(:level(13)), :mirror(:rising(14))]),
    dig_at("doorstep", [(0, 1)], [:mirror(:falling(-3)), :repeat(0, 2)]),
    atrium_won_with_clashes(),
  )
  player = Player.resume(dig)
  clashes = Survey(dig.spread()).clashes()
  unmarked = clashes.filter(clash => {
    (right, down) = if clash.dug is none { (0.5, 0.87) } else { (0.87, 0.13) }
    player.paint_at(F64(clash.cell.x) + right, F64(clash.cell.y) + down) != "!"
  })

  expect clashes.size > 0 and unmarked.map(clash => (clash.cell.x, clash.cell.y)) == []
}

fn letters_of(player: Player, trenches: [Slab]) -> List<List<TestColor>> {
  wait(700ms)
  trenches.map(trench => player.letter_of(trench))
}

test "a falling mirror through two trenches' corners leaves their letters as they were" {
  dig = dig_at("hall", [(1, 1)], [])
  player = Player.resume(dig)
  plain = letters_of(player, dig.trenches())
  expect plain[0] != plain[1] and plain.all(letter => letter.any(seen => seen.b > 180))

  player.mark("Falling mirror", 0.5, 0.5)
  expect player.text(".marks li span") == "Falling mirror from column 1, row 1"
  expect letters_of(player, dig.trenches()) == plain
}

test "no tool changes a letter, whether it's being tried there or has been used" {
  set_time_limit(120s)

  // Trench A's letter is at (10, 5). Between them, these lay each sign's line, dot and number on
  // it, and a slab's frame and a source's ring.
  (tool, x, y) = each(
    (Tool.upright, 10.0, 8.0),
    (Tool.level, 12.0, 5.0),
    (Tool.falling, 12.5, 7.5),
    (Tool.rising, 12.5, 2.5),
    (Tool.half_turn, 10.0, 5.0),
    (Tool.half_turn, 9.0, 6.0),
    (Tool.quarter_turn, 10.5, 5.5),
    (Tool.quarter_turn, 9.0, 6.0),
    (Tool.repeat, 12.5, 7.5),
    (Tool.dig, 12.5, 2.5),
    (Tool.look, 10.5, 5.5),
  )
  trench = Slab { column: 2, row: 1 }
  player = Player()
  plain = letters_of(player, [trench])
  player.tab.click(tool.label)
  if tool == :repeat { player.click(8.5, 3.5) }
  player.point(x, y)
  expect letters_of(player, [trench]) == plain
  player.click(x, y)
  expect letters_of(player, [trench]) == plain
}

test "a mark's number moves over, rather than lie under a letter" {
  player = Player()
  player.mark("Half turn", 9.0, 6.0)
  wait(200ms)
  expect player.has_mark_at(11.0, 4.7) and not player.has_mark_at(10.0, 4.7)
}

test "a clash keeps its flag beside a letter, where the two overlap" {
  player = Player.resume(dig_at("doorstep", [], [:repeat(4, 0)]))
  expect player.paint_at(9.89, 5.13) == "!" and player.paint_at(10.87, 5.13) == "!"
}

// What's painted at 25 places across a mark's number.
fn number_at(player: Player, spot: Spot) -> List<TestColor> {
  wait(200ms)
  List.filled_by(
    25,
    i => player.color_at(spot.x + 0.1 * F64(i % 5 - 2), spot.y + 0.1 * F64(i / 5 - 2)),
  )
}

test "after three hints on Lot 4321, each number is on the board as it was first painted" {
  set_time_limit(120s)
  player = Player("/?site=lot-4321", 35)
  var seen = List<(Spot, List<TestColor>)>()
  for button in ["Hint (−1 ★)", "Hint", "Hint"] {
    player.tab.click(button)
    journal = json.decode<Journal>(player.tab.stored(:local, "journal") else "")
    spot = place_numbers(journal.entry("lot-4321").marks, Grid { columns: 7, rows: 5 })[seen.size]
    seen.push((spot, number_at(player, spot)))
  }

  for (spot, number) in seen {
    expect number_at(player, spot) == number and player.has_mark_at(spot.x + 0.3, spot.y)
    expect number.any(it => it.g < 90)
  }
}

test "the last four blank cells are lit up, and leave their neighbors' colors as they were" {
  set_time_limit(120s)
  dig = lot_45_with_one_slab_left()
  player = Player.resume(dig)
  player.mark("Level mirror", 1.0, 11.5)
  player.tab.hover("Dig")
  wait(200ms)
  expect player.text(".advice").starts_with("4 cells are still blank.")
  for (x, y) in [(7, 4), (21, 4), (7, 18), (21, 18)] {
    expect player.is_lit(x, y) and not player.is_lit(x + 1, y)
    expect player.paint_at(F64(x) + 1.5, F64(y) + 0.5)
      == "{dig.site.floor.tiles[Cell { x: x + 1, y }].letter}"
  }
}

test "blank cells aren't lit up while there are many" {
  player = Player()
  wait(200ms)
  expect not player.is_lit(0, 0) and not player.is_lit(17, 12)
}

test "Repeat frames the one tile under the pointer, and Dig its whole slab" {
  (tool, on_frame, off_frame) = each(("Repeat", 3.0, 5.0), ("Dig", 5.0, 3.0))
  player = Player()
  player.tab.click(tool)
  player.point(2.5, 12.5)
  wait(200ms)
  expect player.is_tinted_at(on_frame, 12.5, :white)
  expect not player.is_tinted_at(off_frame, 12.5, :white)
}

test "a preview lights just the cells that it would leave blank, until the pointer leaves" {
  dig = lot_45_with_one_slab_left()
  blank = Survey(dig.spread()).last_gaps().map(cell => (cell.x, cell.y))
  player = Player.resume(dig)
  player.tab.click("Level mirror")
  player.point(1.0, 11.5)
  wait(200ms)
  expect blank.filter(((x, y)) => player.is_lit(x, y)) == [(7, 4), (21, 4), (7, 18), (21, 18)]
  player.tab.hover("Dig")
  wait(200ms)
  expect blank.size > 4 and blank.all(((x, y)) => player.is_lit(x, y))
}
