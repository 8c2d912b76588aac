import test_tabs { css, wait }
import ./dig { Dig }
import ./helpers { Player }
import ./sample_digs {
  dig_at, doorstep_mirrors, doorstep_with_mirrors, hall_with_clashes, hall_with_four_marks,
}
import ./symmetry { Symmetry }

with test_tabs

test "each kind of mark is listed with where it is" {
  player = Player()
  player.mark("Upright mirror", 3.0, 1.0)
  player.mark("Level mirror", 1.0, 7.5)
  player.mark("Falling mirror", 6.5, 2.5)
  player.mark("Rising mirror", 6.5, 2.5)
  player.mark("Half turn", 4.5, 2.0)
  player.mark("Quarter turn", 20.5, 12.5)
  player.mark("Repeat", 9.5, 2.5)
  player.click(2.5, 6.5)
  expect player.text(".marks li span").split('|').list() == [
    "Upright mirror on column 3½",
    "Level mirror on row 8",
    "Falling mirror from column 5, row 1",
    "Rising mirror where column + row = 10",
    "Half turn on column 5, row 2½",
    "Quarter turn on column 21, row 13",
    "Repeat 7 left, 4 down",
  ]
}

test "a mark's evidence follows the digging" {
  player = Player()
  player.mark("Repeat", 0.5, 0.5)
  player.click(0.5, 10.5)
  expect player.text(".marks small") == "It pairs up no dug tiles yet"

  // The top of the floor is the bottom upside down, so the middle row of each slab still matches,
  // as do six other cells.
  player.dig(1, 2)
  expect player.text(".marks small.alarm") == "It fails on 14 of 25 pairs of dug tiles"
}

test "undo and redo change the marks, and never put a slab back" {
  player = Player()
  expect player.tab.is_disabled("Undo")
  player.mark("Upright mirror", 12.5, 1.0)
  player.dig(0, 0)
  expect player.figures() == "4|46%|0"
  player.tab.click("Undo")
  expect player.figures() == "4|26%|0" and player.tab.is_disabled("Undo")
  player.tab.click("Redo")
  player.tab.click("Remove mark 1")
  expect player.figures() == "4|26%|0"
  player.tab.click("Undo")
  expect player.figures() == "4|46%|0"
}

test "a double click removes one mark" {
  player = Player()
  player.mark("Upright mirror", 12.5, 1.0)
  player.mark("Level mirror", 1.0, 7.5)
  player.tab.double_click("Remove mark 1")
  expect player.text(".marks li span") == "Level mirror on row 8"
}

test "a repeat isn't marked again from its other end" {
  player = Player()
  player.mark("Repeat", 0.5, 0.5)
  player.click(20.5, 0.5)
  player.mark("Repeat", 22.5, 3.5)
  player.click(2.5, 3.5)
  expect player.text(".marks li span") == "Repeat 20 right"
  expect player.text(".caption") == "That's already marked."
}

fn switches(player: Player) -> List<Bool> {
  List.filled_by(
    player.tab.count(css(".marks li")),
    row => player.tab.is_checked("Switch mark {row + 1}"),
  )
}

test "a mark that's off counts for nothing, and sources and hints go by the rows' numbers" {
  player = Player()
  player.mark("Upright mirror", 7.5, 1.0)
  player.mark("Level mirror", 1.0, 7.5)
  evidence = player.text(".marks li:first-child span + small")
  player.tab.click("Switch mark 1")
  expect player.figures() == "5|26%|0" and switches(player) == [false, true]
  expect player.text(".marks li:first-child span + small") == evidence
  player.click(7.5, 12.5)
  expect player.text(".caption")
    == "At column 8, row 13: white, from trench C (column 8, row 3) by mark 2."

  player.tab.click("Hint (−1 ★)")
  expect player.text(".marks li:nth-child(3) span") == "Upright mirror on column 13"
  player.mark("Upright mirror", 2.5, 1.0)
  player.tab.click("Hint")
  expect player.text(".advice") == "Mark 4 isn't true of the whole floor. Take it away."
}

test "switching is a move, and a tool or a hint switches a mark on instead of adding a row" {
  player = Player()
  player.mark("Upright mirror", 12.5, 1.0)
  player.tab.click("Switch mark 1")
  expect player.figures() == "5|20%|0" and player.text(".advice").starts_with("Trench A is the")
  player.tab.click("Upright mirror")
  player.point(12.5, 9.0)
  expect player.text(".caption").ends_with("leaves 33% drawn with 0 clashes.")
  player.click(12.5, 9.0)
  expect player.figures() == "5|33%|0" and switches(player) == [true]

  for (button, is_on) in [("Undo", false), ("Undo", true), ("Redo", false)] {
    player.tab.click(button)
    expect switches(player) == [is_on]
  }

  player.tab.reload()
  expect player.figures() == "5|20%|0" and switches(player) == [false]
  player.tab.click("Hint (−1 ★)")
  expect player.text(".advice")
    == "The mosaicist used this one, so it's now marked: Upright mirror on column 13."
  expect switches(player) == [true]
}

test "a repeat that's off is switched on from its other end" {
  player = Player.resume(dig_at("doorstep", [], [:repeat(20, 0)]))
  player.tab.click("Switch mark 1")
  player.mark("Repeat", 22.5, 3.5)
  player.click(2.5, 3.5)
  expect player.text(".marks li span") == "Repeat 20 right" and switches(player) == [true]
}

test "a dig that was saved before there were switches opens with its marks on, and no notice" {
  mark = `{"symmetry":{"mirror":{"upright":25}},"at":{"x":12,"y":1}}`
  text = `{"entries":{"doorstep":{"lifted":[],"marks":[` + mark + `],"had_hint":false,"best":0}}}`
  player = Player("/?site=doorstep", save: text)
  expect switches(player) == [true] and player.figures() == "5|33%|0"
  expect player.tab.count(css(".toast")) == 0

  player.tab.click("Switch mark 1")
  expect player.tab.stored(:local, "journal") == text.replace(`"y":1}`, `"y":1},"is_on":false`)
  player.tab.click("Switch mark 1")
  expect player.tab.stored(:local, "journal") == text
}

// The third mark is false, and the other two would restore the floor.
fn doorstep_with_a_false_mark() -> Dig {
  dig_at("doorstep", [(0, 0), (0, 1), (2, 0)], doorstep_mirrors + [:mirror(:upright(5))])
}

test "a switch can restore the floor, which then shows only the marks that are on" {
  player = Player.resume(doorstep_with_a_false_mark())
  expect player.figures() == "2|86%|72" and counts(player) == "36 clashes|44 clashes|no clashes"
  player.tab.click("Switch mark 3")
  expect player.tab.is_visible("Floor restored") and player.tab.count(css(".earned")) == 3
  player.tab.reload()
  expect player.tab.is_visible("Floor restored") and player.tab.count(css(".earned")) == 3

  wait(3s)
  bare = [player.color_at(2.5, 12.5), player.color_at(2.5, 16.0)]
  player.tab.click("Show my trenches and marks")
  wait(200ms)
  expect [player.color_at(2.5, 12.5), player.color_at(2.5, 16.0)] == bare
  expect player.has_mark_at(12.5, 12.5)
}

test "a mark that's off is drawn faintly, with its number" {
  (x, y) = each((2.5, 12.5), (2.5, 16.0))
  player = Player()
  wait(200ms)
  bare = player.color_at(x, y)
  player.mark("Upright mirror", 2.5, 1.0)
  wait(200ms)
  bright = player.color_at(x, y)
  player.tab.click("Switch mark 1")
  wait(200ms)
  expect bare.b + 15 < player.color_at(x, y).b < bright.b - 40
}

fn counts(player: Player) -> Text { player.text(".without").replace("Without it, ", "") }

test "while there are clashes, each row says what would be left without it, and suspects stand out" {
  player = Player.resume(hall_with_four_marks([(2, 1), (1, 1)]))
  expect player.figures() == "7|86%|0" and counts(player) == ""
  player.dig(4, 2)
  expect player.figures() == "6|71%|190"
  expect player.text(".without")
    == "Without it, 190 clashes|Without it, 190 clashes|Without it, no clashes|Without it, no clashes"
  expect player.text(".suspect b") == "3|4"
  expect player.text(".advice") == "Switching off mark 3 or 4 would end the clashes."

  player.tab.click("Switch mark 4")
  expect player.figures() == "6|37%|0" and switches(player) == [true, true, true, false]
  expect counts(player) == "" and player.text(".suspect b") == ""
  expect player.tab.is_visible("Test mark 3") and not player.tab.is_visible("Test mark 4")
}

test "with two false marks there's no suspect, until one of them is switched off" {
  player = Player.resume(hall_with_clashes())
  player.mark("Level mirror", 1.0, 8.5)
  expect player.figures() == "6|13%|855" and player.text(".suspect b") == ""
  expect counts(player) == "855 clashes|855 clashes|354 clashes|609 clashes|190 clashes"
  expect player.text(".advice") == "No one mark explains every clash, so at least two are wrong."

  player.tab.click("Switch mark 5")
  expect player.figures() == "6|71%|190"
  expect player.text(".advice") == "Switching off mark 3 or 4 would end the clashes."
  expect player.text(".marks li:last-child small") == "It fails on 13 of 20 pairs of dug tiles"
}

test "a test picks out what rests on a mark, and stays until its slab is lifted" {
  player = Player.resume(hall_with_four_marks([(2, 1), (1, 1)]))
  saved = player.tab.stored(:local, "journal")
  player.tab.click("Test mark 1")
  expect player.text(".advice") == "No cell rests on mark 1 alone."
  expect not player.is_picked_out(27, 7) and not player.is_outlined(0, 0)

  player.tab.click("Test mark 4")
  found = "534 cells rest on mark 4. The outlined slab, whose top left is at column 26, row 6, "
    + "would test 25 of them."
  for tool in ["Half turn", "Look", "Dig"] {
    player.tab.click(tool)
    player.point(2.5, 22.5)
    expect player.text(".advice") == found
      and player.tab.count(css(".test[aria-pressed=true]")) == 1
    expect player.is_picked_out(27, 7) and not player.is_picked_out(17, 17)
    expect player.is_outlined(5, 1) and not player.is_outlined(5, 2)
  }

  expect player.figures() == "7|86%|0" and player.tab.stored(:local, "journal") == saved
  player.dig(5, 1)
  expect player.figures() == "6|57%|300"
  expect player.text(".advice") == "Switching off mark 4 would end the clashes."
  expect not player.is_picked_out(32, 22) and not player.is_outlined(5, 1)
}

test "a test hides no color and no clash" {
  set_time_limit(120s)
  player = Player.resume(hall_with_clashes())
  rims = List.filled_by(35, x => player.paint_at(F64(x) + 0.5, 0.13) == "!")
  colors = List.filled_by(35, x => player.paint_at(F64(x) + 0.3, 0.4))
  player.tab.click("Test mark 3")
  expect player.text(".advice")
    == "404 cells rest on mark 3. The outlined slab, whose top left is at column 11, row 1, would test 25 of them."
  expect player.is_picked_out(7, 0) and player.is_outlined(2, 0) and rims.has(true)
  expect List.filled_by(35, x => player.paint_at(F64(x) + 0.5, 0.13) == "!") == rims
  expect List.filled_by(35, x => player.paint_at(F64(x) + 0.3, 0.4)) == colors
}

test "a test says so when no slab can be lifted for it, and Escape brings the advice back" {
  slabs = [(3, 0), (3, 1), (3, 2), (1, 2), (4, 2)]
  player = Player.resume(doorstep_with_mirrors(slabs))
  advice = player.text(".advice")
  player.tab.click("Test mark 1")
  expect player.text(".advice")
    == "50 cells rest on mark 1, but no slab that you can lift has any of them."
  expect player.is_picked_out(2, 2) and not player.is_outlined(0, 0)
  player.tab.press("escape")
  expect player.text(".advice") == advice and not player.is_picked_out(2, 2)
}

test "a test ends with any move, a hint, its own button, a reload or a change of floor" {
  set_time_limit(120s)
  player = Player.resume(doorstep_with_a_false_mark())
  player.tab.click("Test mark 3")
  expect player.text(".advice")
    == "50 cells rest on mark 3. The outlined slab, whose top left is at column 1, row 11, would test 14 of them."

  // Neither a slab that's refused nor a duplicate mark is a move.
  player.dig(4, 1)
  player.mark("Upright mirror", 12.5, 1.0)
  expect player.text(".caption") == "That's already marked."
  expect player.text(".advice").starts_with("50 cells rest on mark 3.")
  player.tab.click("Test mark 3")
  expect player.text(".advice") == "Switching off mark 3 would end the clashes."

  endings = "Switch mark 2,Undo,Redo,Remove mark 2,Half turn,Hint (−1 ★),reload,Floors,Start over"
  for ending in endings.split(',') {
    player.tab.click("Test mark 1")
    expect player.text(".advice").contains(" on mark 1")
    if ending == "reload" { player.tab.reload() } else { player.tab.click(ending) }
    match ending {
      "Half turn" => {
        wait(1s)
        player.click(3.0, 0.1)
      }
      "Floors" => {
        player.tab.click(css("a", showing: "The Atrium"))
        player.tab.back()
      }
      "Start over" => player.tab.click("Put the slabs back")
      else => {}
    }

    expect not player.text(".advice").contains(" on mark 1")
  }
}

test "a test ends when another tab moves" {
  player = Player.resume(doorstep_with_a_false_mark())
  player.tab.click("Test mark 3")
  Player().tab.click("Remove mark 1")
  wait(1s)
  expect player.text(".advice").starts_with("Switching off mark 2")
}

test "a test takes the place of a hint and its outline, which come back afterward" {
  player = Player.resume(doorstep_with_mirrors([(0, 0), (0, 1)]))
  player.tab.click("Hint (−1 ★)")
  hint = player.text(".advice")
  player.tab.click("Test mark 1")
  expect player.is_outlined(3, 0) and not player.is_tinted_at(10.0, 2.0, :gold)
  player.tab.click("Test mark 1")
  expect not player.is_outlined(3, 0) and player.is_tinted_at(10.0, 2.0, :gold)
  expect player.text(".advice") == hint and not player.is_outlined(2, 0)
}

test "a hint ends a test even if it's the same hint again, and so changes nothing in the dig" {
  player = Player.resume(doorstep_with_a_false_mark())
  player.tab.click("Hint (−1 ★)")
  wait(1s)
  player.tab.click("Test mark 1")
  expect player.text(".advice").contains(" on mark 1")
  player.tab.click("Hint")
  expect player.text(".advice") == "Mark 3 isn't true of the whole floor. Take it away."
}

test "a mark can be tested and switched by keyboard, and its switch leaves the shortcuts working" {
  player = Player.resume(hall_with_clashes())
  player.tab.press_in("Test mark 3", "enter")
  expect player.text(".advice").starts_with("404 cells rest on mark 3.")
  player.tab.press("tab")
  player.tab.press("escape")
  expect player.text(".advice").starts_with("Switching off")
  player.tab.press("space")
  expect switches(player) == [true, true, false, true] and player.tab.is_focused("Switch mark 3")
  player.tab.press("ctrl+z")
  expect switches(player) == [true, true, true, true]
  player.tab.press("2")
  expect player.text(".tool[aria-pressed=true]") == "Look"
}

test "with 30 marks, on a phone or not, a test of the last shows the board and its result" {
  set_time_limit(120s)
  (width, height) = each((360, 740), (1280, 720))
  var player =
    Player.resume(dig_at("doorstep", [], List.filled_by(30, i => Symmetry.repeat(i - 9, 9))))
  player.resize(width, height)
  player.tab.tap("Test mark 30")
  wait(1s)
  expect player.text(".advice").contains(" on mark 30") and player.text("#slabs-left") == "5"
  expect not player.tab.overflows_horizontally(css("html"))
  expect player.is_on_screen(css("#board")) and player.is_on_screen(css(".advice"))
}
