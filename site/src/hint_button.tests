import test_tabs { css, wait }
import ./dig { Dig, Mark }
import ./helpers { Player, saved_text }
import ./sample_digs {
  dig_at, doorstep_at_a_dead_end, doorstep_with_mirrors, hall_with_clashes,
  lot_125_with_no_slabs_left, lot_45_with_one_slab_left,
}

with test_tabs

test "a hint names a false mark, then marks a true one, and costs a star even after a reload" {
  player = Player()
  player.mark("Upright mirror", 20.0, 1.0)
  player.tab.click("Hint (−1 ★)")
  expect player.text(".advice") == "Mark 1 isn't true of the whole floor. Take it away."
  player.tab.click("Remove mark 1")
  expect player.text(".advice").starts_with("Trench A is the same")
  player.tab.double_click("Hint")
  expect player.text(".marks li span") == "Upright mirror on column 13"

  player.tab.reload()
  player.restore_doorstep()
  expect player.text(".verdict li:not(.earned)").contains("Take no hints")
  player.tab.click("Floors")
  expect player.text(".stars") == "★★☆"
}

test "a hint isn't counted against the dig that's begun by starting over" {
  player = Player()
  player.tab.click("Hint (−1 ★)")
  wait(1s)
  player.tab.click("Start over")
  player.tab.click("Put the slabs back")
  wait(1s)
  player.restore_doorstep()
  expect player.tab.count(css(".earned")) == 3
}

test "a slab that a hint suggests is outlined, and the workings can be shown over a restored floor" {
  player = Player()
  player.mark("Upright mirror", 12.5, 1.0)
  player.mark("Level mirror", 1.0, 7.5)
  player.dig(0, 0)
  player.dig(0, 1)
  player.tab.click("Hint (−1 ★)")
  wait(1s)
  expect player.text(".advice").ends_with("whose top left is at column 11, row 1.")
  expect player.is_tinted_at(15.0, 2.0, :gold) and not player.is_tinted_at(15.0, 12.0, :gold)

  player.dig(2, 0)
  wait(3s)
  expect player.paint_at(12.5, 0.5) == "#"
  player.tab.click("Show my trenches and marks")
  wait(1s)
  expect player.paint_at(12.5, 0.5) == "_"
}

test "a hint says when its symmetry is the mosaicist's" {
  player = Player()
  player.tab.click("Hint (−1 ★)")
  expect player.text(".advice")
    == "The mosaicist used this one, so it's now marked: Upright mirror on column 13."
}

test "with no slabs left, a hint marks a mirror that the mosaicist didn't use, and that wins" {
  player = Player.resume(lot_125_with_no_slabs_left())
  expect player.figures() == "0|98%|0"
  player.tab.click("Hint (−1 ★)")
  expect player.text(".advice")
    == "This one is true of the floor too, so it's now marked: Upright mirror on column 18."
  expect player.tab.is_visible("Floor restored") and player.tab.count(css(".earned")) == 1
}

test "the hints save a dig that needs both another symmetry and its last slab" {
  player = Player.resume(lot_45_with_one_slab_left())
  expect player.figures() == "1|97%|0"
  player.tab.click("Hint (−1 ★)")
  expect player.text(".advice").starts_with("This one is true of the floor too, so it's now marked")
  player.tab.click("Hint")
  expect player.text(".advice").ends_with("whose top left is at column 6, row 1.")
  player.dig(1, 0)
  expect player.tab.is_visible("Floor restored")
}

test "a real dead end is called one, and nothing is marked" {
  player = Player.resume(doorstep_at_a_dead_end())
  player.tab.click("Hint (−1 ★)")
  expect player.text(".advice")
    == "No true symmetry can finish this floor, on this permit. Best start over."
  expect player.tab.count(css(".marks li")) == 2
}

fn player_in_window(dig: Dig, width: Int, height: Int, has_touch_screen: Bool) -> Player {
  var player = Player.resume(dig, has_touch_screen: has_touch_screen)
  player.resize(width, height)
  player
}

// Scrolls just far enough to reach Hint, and presses it. Returns where that was in the window.
fn press_hint(player: Player) -> (F64, F64) {
  tab = player.tab
  wait(1s)
  tab.hover(css(".advice"))
  far = tab.bounding_box(css("#hint"))
  tab.scroll_by(css(".advice"), 0.0, max(0.0, far.y + far.height + 20.0 - F64(player.height)))
  box = tab.bounding_box(css("#hint"))
  if player.has_touch_screen { tab.tap(css("#hint")) } else { tab.click(css("#hint")) }
  (box.x + box.width / 2.0, box.y + box.height / 2.0)
}

test "a hint that's asked for from below four marks and a clash has its sentence on the screen" {
  (width, height, is_touch) = each((1366, 650, false), (360, 740, true))
  player = player_in_window(hall_with_clashes(), width, height, is_touch)
  expect player.figures() == "6|71%|190"
  _ = press_hint(player)
  expect player.text(".advice") == "Mark 4 isn't true of the whole floor. Take it away."
  expect player.is_on_screen(css(".advice"))
}

test "on a phone, a hint that makes a mark or outlines a slab has the board on the screen too" {
  player = Player.on_phone(hall_with_clashes())
  player.tab.tap("Remove mark 4")
  _ = press_hint(player)
  expect player.text(".advice").ends_with("now marked: Upright mirror on column 22.")
  expect player.figures() == "6|73%|0"
    and player.is_on_screen(css(".advice"))
    and player.is_on_screen(css("#board"))

  _ = press_hint(player)
  expect player.text(".advice")
    == "Lift the slab that's outlined in gold, whose top left is at column 6, row 1."
  expect player.is_on_screen(css(".advice")) and player.is_on_screen(css("#board"))
}

// A dig for each kind of hint, and whether that hint is on the board. The fourth restores the
// floor.
fn digs_to_hint() -> List<(Dig, Bool)> {
  [
    (hall_with_clashes(), false),
    (dig_at("hall", [], []), true),
    (doorstep_with_mirrors([]), true),
    (lot_125_with_no_slabs_left(), true),
    (doorstep_at_a_dead_end(), false),
  ]
}

test "every hint's answer is on the screen, in any window and below a long list of marks" {
  set_time_limit(120s)
  (width, height) = each((320, 568), (800, 600), (1366, 650), (915, 412), (640, 360))
  (short, is_on_board) = digs_to_hint()[each(0..5)]
  var dig = copy short
  for right in 0..12 {
    dig.marks.push(Mark { ..Mark.centered(:repeat(right, 9), dig.site.floor.grid), is_on: false })
  }

  player = player_in_window(dig, width, height, false)
  player.tab.click(css("#hint"))
  expect player.is_on_screen(css(".advice"))
  if is_on_board {
    (board, sentence) =
      (player.tab.bounding_box(css("#board")), player.tab.bounding_box(css(".advice")))
    expect player.is_on_screen(css("#board")) and not sentence.overlaps(board)
  }
}

// This holds --reach in style.css to the heights that it's the sum of.
test "in a window that's too short, a hint's sentence rides up until its rim meets the board" {
  player = player_in_window(dig_at("doorstep", [], []), 500, 400, false)
  player.tab.click(css("#hint"))
  player.tab.hover(css("h1"))
  wait(1s)
  (board, sentence) =
    (player.tab.bounding_box(css("#board")), player.tab.bounding_box(css(".advice")))
  rim = 6.4
  expect (sentence.y - rim - (board.y + board.height)).abs() < 1.0
}

// All that a press could change.
fn state_of(player: Player) -> (Text, Text?, Int) {
  tab = player.tab
  (tab.screen(), tab.stored(:local, "journal"), tab.count(css(":checked")))
}

test "the second half of a double tap on Hint does nothing, whatever has come under it" {
  set_time_limit(120s)
  (width, height) = each((360, 740), (740, 360), (1024, 768))
  player = player_in_window(digs_to_hint()[each(0, 1, 3)].0, width, height, true)
  (x, y) = press_hint(player)
  after_one = state_of(player)
  wait(450ms)

  (tab, whole) = (player.tab, css(".game"))
  box = tab.bounding_box(whole)
  tab.finger_down(whole, x - box.x, y - box.y)
  tab.finger_up()
  expect state_of(player) == after_one and player.is_on_screen(css(".advice"))
}

test "a double click on Hint does just what one click does" {
  set_time_limit(120s)
  (width, height) = each((360, 740), (1366, 650))
  dig = digs_to_hint()[each(0, 1, 3)].0
  player = player_in_window(dig, width, height, false)
  player.tab.click(css("#hint"))
  after_one = state_of(player)

  player.miss_save(saved_text(dig))
  player.tab.reload()
  player.tab.double_click(css("#hint"))
  expect state_of(player) == after_one and player.is_on_screen(css(".advice"))
}
