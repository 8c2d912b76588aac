import test_tabs { css, wait }
import ./helpers { Player, player_with_clashes }
import ./sample_digs { atrium_won_with_clashes, dig_at }

with test_tabs

test "a buried cell that's predicted in two colors shows both, and names both sources" {
  player = player_with_clashes()
  expect player.text(".figures .alarm") == "15"
  expect player.paint_at(23.35, 7.5) == "r" and player.paint_at(23.65, 7.5) == "b"
  expect player.paint_at(23.5, 7.87) == "!"

  player.click(23.5, 7.5)
  red = "red, from trench A (column 15, row 8) by mark 1"
  blue = "blue, from trench B (column 6, row 8) by mark 1"
  expect player.text(".caption") == "A clash at column 24, row 8: {red}; {blue}."
  expect player.text(".clash-card li") == "{red}|{blue}"

  // Its two sources are ringed, and the tile beside one of them isn't.
  wait(200ms)
  expect player.is_tinted_at(14.08, 7.5, :white) and player.is_tinted_at(5.92, 7.5, :white)
  expect not player.is_tinted_at(6.8, 7.5, :white)
}

test "Look names a prediction's trench and the marks that carried it, and no other mark" {
  player = Player()
  player.mark("Upright mirror", 12.5, 1.0)
  player.mark("Half turn", 3.0, 0.1)
  player.mark("Level mirror", 1.0, 7.5)
  player.click(19.5, 11.5)
  expect player.text(".caption")
    == "At column 20, row 12: red, from trench C (column 6, row 4) by marks 1, 3."
}

test "a clash has a thread to each source even when it isn't picked out" {
  player = player_with_clashes()

  // These are the tops of the arcs that reach column 24 from columns 15 and 6, in row 8.
  expect player.is_tinted_at(18.85, 6.6, :red) and player.is_tinted_at(14.35, 6.5, :blue)
  expect not player.is_tinted_at(18.6, 6.35, :red)
}

test "an excavated tile keeps its color when it's contradicted, and is flagged" {
  player = player_with_clashes()
  expect player.paint_at(5.25, 9.75) == "." and player.paint_at(5.87, 9.13) == "!"
  expect player.paint_at(14.75, 9.8) == "g" and player.paint_at(14.87, 9.13) == "!"
  expect player.paint_at(12.87, 9.13) != "!"
}

// A repeat of 4 sorts row 8 into four classes. The one of columns 4, 8 and 12 is all white, and the
// one of columns 6, 10 and 14 is blue, gold and white. The other two have two colors each.
const tangling_repeat = 4

test "in a tangle, each clash is still marked, and each excavated tile keeps its color" {
  set_time_limit(120s)
  player = Player()
  player.mark_repeat(tangling_repeat)
  var flags = "", stones = ""
  for column in 0..25 {
    (x, is_dug) = (F64(column), 5 <= column < 15)
    flag = if is_dug { player.paint_at(x + 0.87, 7.13) } else { player.paint_at(x + 0.5, 7.87) }
    flags += if flag == "!" { "!" } else { "-" }
    if is_dug { stones += player.paint_at(x + 0.3, 7.7) }
  }

  expect flags == "!!!-!!!-!!!-!!!-!!!-!!!-!" and stones == "bb.ggr.#.r"
}

test "in a tangle, the threads are still there under the tiles" {
  set_time_limit(120s)
  player = Player()

  // The thread from column 9 to column 1 of row 10 sags across this bare pavement.
  depths = List.filled_by(12, i => 10.1 + 0.03 * F64(i))
  bare = depths.map(y => player.color_at(4.6, y))
  player.mark_repeat(tangling_repeat)
  expect depths.map(y => player.color_at(4.6, y)) != bare
  expect player.color_at(4.6, 10.1) == bare[0]
}

test "a cell that's predicted in three colors shows all three, and names each source" {
  player = Player()
  player.mark_repeat(tangling_repeat)
  slices = [(17.33, 7.6), (17.5, 7.3), (17.67, 7.6)].map(((x, y)) => player.paint_at(x, y))
  expect slices.join("") == ".gb"

  player.click(17.5, 7.5)
  sources = [
    "white, from trench A (column 14, row 8) by mark 1",
    "gold, from trench B (column 10, row 8) by mark 1",
    "blue, from trench B (column 6, row 8) by mark 1",
  ]

  expect player.text(".caption") == "A clash at column 18, row 8: {sources.join("; ")}."
  expect player.text(".clash-card li") == sources.join("|")
}

test "a mark's number doesn't hide the clash that it stands on" {
  player = Player()
  player.mark("Repeat", 16.5, 7.5)
  player.click(20.5, 7.5)
  player.tab.hover(css("h1"))
  wait(200ms)
  expect player.paint_at(18.35, 7.3) == "r" and player.paint_at(18.65, 7.3) == "b"
  expect player.paint_at(18.5, 7.87) == "!"
}

test "a floor that's won with a clash among its excavated tiles still flags them" {
  player = Player.resume(atrium_won_with_clashes())
  expect player.tab.is_visible("Floor restored") and player.text(".figures .alarm") == "24"
  expect player.paint_at(24.87, 24.13) == "!" and player.paint_at(24.3, 24.7) == "#"
}

test "the clashes can be stepped through in either direction, and round the end" {
  player = player_with_clashes()
  expect player.text(".clash-card h3") == "Clash 1 of 15"
  expect player.text(".clash-card li")
    == "white, dug up here|gold, from trench A (column 15, row 6) by mark 1"
  player.tab.click("Previous clash")
  expect player.text(".clash-card h3") == "Clash 15 of 15"
  player.tab.click("Next clash")
  player.tab.click("Next clash")
  expect player.text(".clash-card p")
    == "The cell at column 15, row 6 can't be more than one of these."
}

test "a trial that doesn't fit crosses its misfits, and spreads nothing" {
  player = Player()
  player.tab.click("Upright mirror")
  player.point(12.0, 1.0)
  wait(100ms)
  expect player.paint_at(10.5, 7.5) == "!" and player.paint_at(5.5, 7.5) == "b"
  expect player.paint_at(18.5, 7.5) == "_"
}

test "a trial that only clashes by way of another mark crosses the cells where it would" {
  player = Player.resume(dig_at("doorstep", [], [:mirror(:upright(25))]))
  player.mark("Repeat", 0.5, 10.5)
  player.point(19.5, 13.5)
  wait(200ms)
  expect player.text(".caption").starts_with("Repeat 19 right, 3 down. It pairs up no dug tiles")

  // Column 1 is tied to the tiles of column 6 that are three rows up and three rows down.
  expect player.paint_at(0.5, 4.5) == "!" and player.paint_at(0.5, 3.5) == "_"
}
