import test_tabs
import ./helpers { Player }

with test_tabs

test "each kind of mark is listed with where it is" {
  player = Player()
  player.mark("Upright mirror", 3.0, 1.0)
  player.mark("Level mirror", 1.0, 7.5)
  player.mark("Falling mirror", 6.5, 2.5)
  player.mark("Rising mirror", 6.5, 2.5)
  player.mark("Half turn", 4.5, 2.0)
  player.mark("Quarter turn", 20.5, 12.5)
  player.mark("Repeat", 9.5, 2.5)
  player.click(2.5, 6.5)
  expect player.text(".marks li span").split('|').list() == [
    "Upright mirror on column 3½",
    "Level mirror on row 8",
    "Falling mirror from column 5, row 1",
    "Rising mirror where column + row = 10",
    "Half turn on column 5, row 2½",
    "Quarter turn on column 21, row 13",
    "Repeat 7 left, 4 down",
  ]
}

test "a mark's evidence follows the digging" {
  player = Player()
  player.mark("Repeat", 0.5, 0.5)
  player.click(0.5, 10.5)
  expect player.text(".marks small") == "It pairs up no dug tiles yet"

  // The top of the floor is the bottom upside down, so the middle row of each slab still matches,
  // as do six other cells.
  player.dig(1, 2)
  expect player.text(".marks small.alarm") == "It fails on 14 of 25 pairs of dug tiles"
}

test "undo and redo change the marks, and never put a slab back" {
  player = Player()
  expect player.tab.is_disabled("Undo")
  player.mark("Upright mirror", 12.5, 1.0)
  player.dig(0, 0)
  expect player.figures() == "4|46%|0"
  player.tab.click("Undo")
  expect player.figures() == "4|26%|0" and player.tab.is_disabled("Undo")
  player.tab.click("Redo")
  player.tab.click("Remove mark 1")
  expect player.figures() == "4|26%|0"
  player.tab.click("Undo")
  expect player.figures() == "4|46%|0"
}

test "a double click removes one mark" {
  player = Player()
  player.mark("Upright mirror", 12.5, 1.0)
  player.mark("Level mirror", 1.0, 7.5)
  player.tab.double_click("Remove mark 1")
  expect player.text(".marks li span") == "Level mirror on row 8"
}

test "a repeat isn't marked again from its other end" {
  player = Player()
  player.mark("Repeat", 0.5, 0.5)
  player.click(20.5, 0.5)
  player.mark("Repeat", 22.5, 3.5)
  player.click(2.5, 3.5)
  expect player.text(".marks li span") == "Repeat 20 right"
  expect player.text(".caption") == "That's already marked."
}
