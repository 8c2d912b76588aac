import test_tabs { css, wait }
import ./dig { Dig }
import ./helpers { Player, dig_at }
import ./symmetry { Mirror, Symmetry }

with test_tabs

test "each kind of mark is listed with where it is" {
  player = Player()
  player.mark("Upright mirror", 3.0, 1.0)
  player.mark("Level mirror", 1.0, 7.5)
  player.mark("Falling mirror", 6.5, 2.5)
  player.mark("Rising mirror", 6.5, 2.5)
  player.mark("Half turn", 4.5, 2.0)
  player.mark("Quarter turn", 20.5, 12.5)
  player.mark("Repeat", 9.5, 2.5)
  player.click(2.5, 6.5)
  expect player.text(".marks li span").split('|').list() == [
    "Upright mirror on column 3½",
    "Level mirror on row 8",
    "Falling mirror from column 5, row 1",
    "Rising mirror where column + row = 10",
    "Half turn on column 5, row 2½",
    "Quarter turn on column 21, row 13",
    "Repeat 7 left, 4 down",
  ]
}

test "a mark's evidence follows the digging" {
  player = Player()
  player.mark("Repeat", 0.5, 0.5)
  player.click(0.5, 10.5)
  expect player.text(".marks small") == "It pairs up no dug tiles yet"

  // The top of the floor is the bottom upside down, so the middle row of each slab still matches,
  // as do six other cells.
  player.dig(1, 2)
  expect player.text(".marks small.alarm") == "It fails on 14 of 25 pairs of dug tiles"
}

test "undo and redo change the marks, and never put a slab back" {
  player = Player()
  expect player.tab.is_disabled("Undo")
  player.mark("Upright mirror", 12.5, 1.0)
  player.dig(0, 0)
  expect player.figures() == "4|46%|0"
  player.tab.click("Undo")
  expect player.figures() == "4|26%|0" and player.tab.is_disabled("Undo")
  player.tab.click("Redo")
  player.tab.click("Remove mark 1")
  expect player.figures() == "4|26%|0"
  player.tab.click("Undo")
  expect player.figures() == "4|46%|0"
}

test "a double click removes one mark" {
  player = Player()
  player.mark("Upright mirror", 12.5, 1.0)
  player.mark("Level mirror", 1.0, 7.5)
  player.tab.double_click("Remove mark 1")
  expect player.text(".marks li span") == "Level mirror on row 8"
}

test "a repeat isn't marked again from its other end" {
  player = Player()
  player.mark("Repeat", 0.5, 0.5)
  player.click(20.5, 0.5)
  player.mark("Repeat", 22.5, 3.5)
  player.click(2.5, 3.5)
  expect player.text(".marks li span") == "Repeat 20 right"
  expect player.text(".caption") == "That's already marked."
}

fn switches(player: Player) -> List<Bool> {
  List.filled_by(
    player.tab.count(css(".marks li")),
    row => player.tab.is_checked("Switch mark {row + 1}"),
  )
}

test "a mark that's off counts for nothing, and sources and hints go by the rows' numbers" {
  player = Player()
  player.mark("Upright mirror", 7.5, 1.0)
  player.mark("Level mirror", 1.0, 7.5)
  evidence = player.text(".marks li:first-child span + small")
  player.tab.click("Switch mark 1")
  expect player.figures() == "5|26%|0" and switches(player) == [false, true]
  expect player.text(".marks li:first-child span + small") == evidence
  player.click(7.5, 12.5)
  expect player.text(".caption")
    == "At column 8, row 13: white, from trench C (column 8, row 3) by mark 2."

  player.tab.click("Hint (−1 ★)")
  expect player.text(".marks li:nth-child(3) span") == "Upright mirror on column 13"
  player.mark("Upright mirror", 2.5, 1.0)
  player.tab.click("Hint")
  expect player.text(".advice") == "Mark 4 isn't true of the whole floor. Take it away."
}

test "switching is a move, and a tool or a hint switches a mark on instead of adding a row" {
  player = Player()
  player.mark("Upright mirror", 12.5, 1.0)
  player.tab.click("Switch mark 1")
  expect player.figures() == "5|20%|0" and player.text(".advice").starts_with("Trench A is the")
  player.tab.click("Upright mirror")
  player.point(12.5, 9.0)
  expect player.text(".caption").ends_with("leaves 33% drawn with 0 clashes.")
  player.click(12.5, 9.0)
  expect player.figures() == "5|33%|0" and switches(player) == [true]

  for (button, is_on) in [("Undo", false), ("Undo", true), ("Redo", false)] {
    player.tab.click(button)
    expect switches(player) == [is_on]
  }

  player.tab.reload()
  expect player.figures() == "5|20%|0" and switches(player) == [false]
  player.tab.click("Hint (−1 ★)")
  expect player.text(".advice")
    == "The mosaicist used this one, so it's now marked: Upright mirror on column 13."
  expect switches(player) == [true]
}

test "a repeat that's off is switched on from its other end" {
  player = Player.resume(dig_at("doorstep", [], [:repeat(20, 0)]))
  player.tab.click("Switch mark 1")
  player.mark("Repeat", 22.5, 3.5)
  player.click(2.5, 3.5)
  expect player.text(".marks li span") == "Repeat 20 right" and switches(player) == [true]
}

test "a dig that was saved before there were switches opens with its marks on, and no notice" {
  mark = `{"symmetry":{"mirror":{"upright":25}},"at":{"x":12,"y":1}}`
  text = `{"entries":{"doorstep":{"lifted":[],"marks":[` + mark + `],"had_hint":false,"best":0}}}`
  player = Player.with_save(text)
  expect switches(player) == [true] and player.figures() == "5|33%|0"
  expect player.tab.count(css(".toast")) == 0

  player.tab.click("Switch mark 1")
  expect player.tab.stored(:local, "journal") == text.replace(`"y":1}`, `"y":1},"is_on":false`)
  player.tab.click("Switch mark 1")
  expect player.tab.stored(:local, "journal") == text
}

// The third mark is false, and the other two would restore the floor.
pub fn doorstep_with_a_false_mark() -> Dig {
  dig_at(
    "doorstep",
    [(0, 0), (0, 1), (2, 0)],
    [:mirror(:upright(25)), :mirror(:level(15)), :mirror(:upright(5))],
  )
}

test "a switch can restore the floor, which then shows only the marks that are on" {
  player = Player.resume(doorstep_with_a_false_mark())
  expect player.figures() == "2|86%|72" and counts(player) == "36 clashes|44 clashes|no clashes"
  player.tab.click("Switch mark 3")
  expect player.tab.is_visible("Floor restored") and player.tab.count(css(".earned")) == 3
  player.tab.reload()
  expect player.tab.is_visible("Floor restored") and player.tab.count(css(".earned")) == 3

  wait(3s)
  bare = [player.color_at(2.5, 12.5), player.color_at(2.5, 16.0)]
  player.tab.click("Show my trenches and marks")
  wait(200ms)
  expect [player.color_at(2.5, 12.5), player.color_at(2.5, 16.0)] == bare
  expect player.has_mark_at(12.5, 12.5)
}

test "a mark that's off is drawn faintly, with its number" {
  (x, y) = each((2.5, 12.5), (2.5, 16.0))
  player = Player()
  wait(200ms)
  bare = player.color_at(x, y)
  player.mark("Upright mirror", 2.5, 1.0)
  wait(200ms)
  bright = player.color_at(x, y)
  player.tab.click("Switch mark 1")
  wait(200ms)
  expect bare.b + 15 < player.color_at(x, y).b < bright.b - 40
}

// The last mark is false, though it fits all that's dug up in the first few trenches.
pub fn hall_with_four_marks(slabs: [(Int, Int)]) -> Dig {
  mirrors: List<Mirror> = [:upright(25), :level(25), :falling(0), :upright(41)]
  dig_at("hall", slabs, mirrors.map(mirror => Symmetry.mirror(mirror)))
}

fn counts(player: Player) -> Text { player.text(".without").replace("Without it, ", "") }

test "while there are clashes, each row says what would be left without it, and suspects stand out" {
  player = Player.resume(hall_with_four_marks([(2, 1), (1, 1)]))
  expect player.figures() == "7|86%|0" and counts(player) == ""
  player.dig(4, 2)
  expect player.figures() == "6|71%|190"
  expect player.text(".without")
    == "Without it, 190 clashes|Without it, 190 clashes|Without it, no clashes|Without it, no clashes"
  expect player.text(".suspect b") == "3|4"
  expect player.text(".advice") == "Switching off mark 3 or 4 would end the clashes."

  player.tab.click("Switch mark 4")
  expect player.figures() == "6|37%|0" and switches(player) == [true, true, true, false]
  expect counts(player) == "" and player.text(".suspect b") == ""
}

test "with two false marks there's no suspect, until one of them is switched off" {
  player = Player.resume(hall_with_four_marks([(2, 1), (1, 1), (4, 2)]))
  player.mark("Level mirror", 1.0, 8.5)
  expect player.figures() == "6|13%|855" and player.text(".suspect b") == ""
  expect counts(player) == "855 clashes|855 clashes|354 clashes|609 clashes|190 clashes"
  expect player.text(".advice") == "No one mark explains every clash, so at least two are wrong."

  player.tab.click("Switch mark 5")
  expect player.figures() == "6|71%|190"
  expect player.text(".advice") == "Switching off mark 3 or 4 would end the clashes."
  expect player.text(".marks li:last-child small") == "It fails on 13 of 20 pairs of dug tiles"
}
