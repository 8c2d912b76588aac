import test_tabs { css, open_blank_tab, wait }
import ./helpers { Player }

with test_tabs

test "a mirror is previewed under the pointer, and marked by a click" {
  player = Player()
  player.tab.click("Upright mirror")
  player.point(12.5, 1.0)
  wait(100ms)
  expect player.text(".caption")
    == "Upright mirror on column 13. It fits 10 pairs of dug tiles, and leaves 33% drawn with 0 clashes."
  expect player.paint_at(19.5, 3.5) == "r" and player.figures() == "5|20%|0"
  expect player.row(3, 15, 21) == "______"

  player.click(12.5, 1.0)
  expect player.row(3, 15, 21) == "b#..r_" and player.figures() == "5|33%|0"
}

test "a repeat is made by a drag, or by two clicks" {
  is_dragged = each(true, false)
  player = Player()
  player.tab.click("Repeat")
  player.point(5.5, 0.5)
  player.tab.pointer_down()
  if not is_dragged { player.tab.pointer_up() }
  player.point(20.5, 1.5)
  if not is_dragged { player.tab.pointer_down() }
  player.tab.pointer_up()
  expect player.row(4, 19, 25) == "_r..#b"
}

test "a half-made repeat is dropped with its tool, by a second click, or off the floor" {
  player = Player()
  player.mark("Repeat", 5.5, 0.5)
  player.tab.click("Dig")
  player.mark("Repeat", 7.5, 0.5)
  player.click(7.5, 0.5)
  player.click(9.5, 0.5)
  player.click(-1.0, 0.5)
  player.click(11.5, 0.5)
  expect player.text(".caption") == "A repeat from column 12, row 1. Which tile is its twin?"
  expect player.figures() == "5|20%|0"
}

test "a press that slides to another slab lifts neither" {
  player = Player()
  player.point(2.5, 2.5)
  player.tab.pointer_down()
  player.point(2.5, 7.5)
  player.tab.pointer_up()
  expect player.figures() == "5|20%|0"
}

test "a tap lifts a slab, but a pinch or a canceled touch doesn't" {
  tab = open_blank_tab()
  tab.add_touch_screen()
  tab.visit("/")
  board = css("#board")
  tab.finger_down(board, 90.0, 90.0)
  tab.cancel_touch()
  tab.finger_down(board, 90.0, 90.0)
  tab.finger_down(board, 100.0, 100.0, finger: 2)
  tab.finger_up()
  tab.finger_up(finger: 2)
  expect tab.texts(css("#slabs-left")) == ["5"]
  tab.finger_down(board, 90.0, 90.0)
  tab.finger_up()
  expect tab.texts(css("#slabs-left")) == ["4"]
}

test "a tap with three fingers lifts no slab" {
  player = Player()
  for finger in 1..=3 {
    player.tab.finger_down(css("#board"), 90.0, 90.0, finger: finger)
  }

  for finger in 1..=3 { player.tab.finger_up(finger: finger) }
  expect player.text("#slabs-left") == "5"
}

test "a double click on starting over doesn't lift the slab behind the question" {
  player = Player("/?site=hall", 35)
  player.tab.click("Start over")
  player.tab.double_click("Put the slabs back")
  expect player.text("#slabs-left") == "9"
}

test "a trench says what it would test, and then how that went" {
  player = Player()
  player.mark("Upright mirror", 12.5, 1.0)
  player.tab.click("Dig")
  player.point(17.5, 2.5)
  expect player.text(".caption")
    == "Lifting this slab would fill 0 blank cells and test 25 predicted cells."
  player.dig(3, 0)
  expect player.text(".caption") == "Trench D is open. It confirms 25 predictions."
}
