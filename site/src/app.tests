import test_tabs { css }
import ./helpers { Player }
import ./sample_digs { dig_at }
import ./symmetry { Symmetry }

with test_tabs

test "the example in README.md restores The Doorstep, with the figures that it gives" {
  player = Player("/?site=doorstep")
  expect player.figures() == "5|20%|0"
  for (tool, figures) in [("Upright mirror", "5|33%|0"), ("Level mirror", "5|46%|0")] {
    player.mark(tool, 12.5, 7.5)
    expect player.figures() == figures
  }

  player.tab.click("Dig")
  for (x, y, figures) in [(2.5, 2.5, "4|73%|0"), (2.5, 7.5, "3|86%|0"), (12.5, 2.5, "2|100%|0")] {
    player.click(x, y)
    expect player.figures() == figures
  }

  expect player.text(".caption") == "The Doorstep sees daylight again."
  expect player.tab.count(css(".earned")) == 3
}

test "lifting a slab shows the tiles under it, and no others" {
  player = Player()
  expect player.row(3, 0, 15) == "_____r..#b_____"
  player.dig(0, 0)
  expect player.row(3, 0, 15) == "#.rrrr..#b_____"
  expect player.text("#slabs-left") == "4"
}

test "a slab that's clicked twice is paid for once" {
  player = Player()
  player.dig(0, 0)
  player.dig(0, 0)
  expect player.text("#slabs-left") == "4"
  expect player.text(".caption") == "That trench is already open."
}

test "a slab under a car stays down" {
  player = Player()
  player.dig(4, 1)
  expect player.text("#slabs-left") == "5"
    and player.text(".caption").starts_with("A car is parked")
}

test "no slab comes up once the permit is spent" {
  player = Player()
  for column in 0..5 { player.dig(column, 2) }
  player.dig(0, 0)
  expect player.text("#slabs-left") == "0" and player.row(3, 0, 5) == "_____"
  expect player.text(".caption") == "The permit allows no more slabs."
}

test "the page fits a phone, with the tools, the board and the figures on one screen" {
  var player = Player("/?site=hall", 35)
  player.resize(360, 740)
  expect not player.tab.overflows_horizontally(css("html"))
  expect player.tab.bounding_boxes(css(".tool")).all(tool => tool.y < 120.0)
  expect player.is_on_screen(css(".figures"))
}

test "the help says that a chain of marks stays on the floor, and what that means for a turn" {
  player = Player()
  player.tab.click("How to play")
  expect player.text(".help > p").ends_with(
    "a chain of marks stays on the floor. So near an edge, a quarter turn may need its half turn marked too."
  )
}

test "the help explains switches, suspects and tests" {
  player = Player()
  player.tab.click("How to play")
  expect player.text(".help .theory b") == "Switch a mark off|The suspects|Test a mark"
}

test "random use never panics" { Player().tab.run_random_steps(60) }

test "random use never panics among marks that clash" {
  set_time_limit(120s)
  marks: List<Symmetry> = [:mirror(:upright(25)), :mirror(:upright(5)), :repeat(20, 0)]
  Player.resume(dig_at("doorstep", [(0, 0)], marks)).tab.run_random_steps(60)
}
