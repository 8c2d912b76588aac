import test_tabs { css, wait }
import ./dig { Dig, Mark }
import ./helpers { Player, saved_text }
import ./sample_digs {
  dig_at, doorstep_at_a_dead_end, doorstep_with_mirrors, hall_with_clashes,
  lot_125_with_no_slabs_left, lot_45_with_one_slab_left,
}

with test_tabs

test "doing as the advice says restores the first floor" {
  player = Player()
  expect player.text(".advice").contains("Pick the upright mirror, slide it over the black tile")
  player.mark("Upright mirror", 12.5, 7.5)
  expect player.text(".advice").contains("try the level mirror on the same black tile")
  player.mark("Level mirror", 12.5, 7.5)
  expect player.text(".advice").contains("Pick Dig and lift one")
  player.dig(4, 2)
  player.dig(0, 1)
  expect player.text(".advice").starts_with("50 cells are still blank.")
  expect not player.tab.is_visible("Floor restored")

  player.dig(2, 2)
  expect player.tab.is_visible("Floor restored") and player.figures() == "2|100%|0"
  expect player.text(".verdict p") == "You drew all 375 tiles, and 9 of the 15 slabs never moved."
  expect player.text(".earned").contains("(you lifted 3)")
  wait(2500ms)
  expect player.row(12, 0, 25) == "#.rr.r...#bb.bb#...r.rr.#"
}

test "symmetries other than the mosaicist's win too, and going over par misses a star" {
  player = Player()
  for (column, row) in [(0, 0), (4, 2), (0, 1), (2, 0)] { player.dig(column, row) }
  player.mark("Half turn", 12.5, 7.5)
  player.mark("Level mirror", 1.0, 7.5)
  expect player.tab.is_visible("Floor restored")
  expect player.text(".verdict li:not(.earned)").contains("Lift at most 3 slabs (you lifted 4)")
}

test "a floor that's fully drawn with no clash, but is wrong, doesn't win" {
  player = Player()
  for (column, row) in [(0, 0), (0, 1), (2, 0)] { player.dig(column, row) }
  player.mark("Level mirror", 1.0, 7.5)
  player.mark("Repeat", 0.5, 0.5)
  player.click(15.5, 0.5)
  expect player.figures() == "2|100%|0" and not player.tab.is_visible("Floor restored")
  expect player.text(".advice").contains("yet this isn't the real floor")
}

test "a restored floor takes no more digging, until it's started over" {
  player = Player()
  player.restore_doorstep()
  player.click(22.5, 12.5)
  expect player.figures() == "2|100%|0"

  player.tab.click("Start over")
  player.tab.press("escape")
  expect player.tab.is_visible("Floor restored")
  player.tab.click("Start over")
  player.tab.click("Put the slabs back")
  expect player.figures() == "5|20%|0" and player.tab.is_disabled("Undo")
  expect player.row(3, 0, 15) == "_____r..#b_____"
}

test "a hint names a false mark, then marks a true one, and costs a star even after a reload" {
  player = Player()
  player.mark("Upright mirror", 20.0, 1.0)
  player.tab.click("Hint (−1 ★)")
  expect player.text(".advice") == "Mark 1 isn't true of the whole floor. Take it away."
  player.tab.click("Remove mark 1")
  expect player.text(".advice").starts_with("Trench A is the same")
  player.tab.double_click("Hint")
  expect player.text(".marks li span") == "Upright mirror on column 13"

  player.tab.reload()
  player.restore_doorstep()
  expect player.text(".verdict li:not(.earned)").contains("Take no hints")
  player.tab.click("Floors")
  expect player.text(".stars") == "★★☆"
}

test "a slab that a hint suggests is outlined, and the workings can be shown over a restored floor" {
  player = Player()
  player.mark("Upright mirror", 12.5, 1.0)
  player.mark("Level mirror", 1.0, 7.5)
  player.dig(0, 0)
  player.dig(0, 1)
  player.tab.click("Hint (−1 ★)")
  wait(1s)
  expect player.text(".advice").ends_with("whose top left is at column 11, row 1.")
  expect player.is_tinted_at(15.0, 2.0, :gold) and not player.is_tinted_at(15.0, 12.0, :gold)

  player.dig(2, 0)
  wait(3s)
  expect player.paint_at(12.5, 0.5) == "#"
  player.tab.click("Show my trenches and marks")
  wait(1s)
  expect player.paint_at(12.5, 0.5) == "_"
}

test "a hint says when its symmetry is the mosaicist's" {
  player = Player()
  player.tab.click("Hint (−1 ★)")
  expect player.text(".advice")
    == "The mosaicist used this one, so it's now marked: Upright mirror on column 13."
}

test "with no slabs left, a hint marks a mirror that the mosaicist didn't use, and that wins" {
  player = Player.resume(lot_125_with_no_slabs_left())
  expect player.figures() == "0|98%|0"
  player.tab.click("Hint (−1 ★)")
  expect player.text(".advice")
    == "This one is true of the floor too, so it's now marked: Upright mirror on column 18."
  expect player.tab.is_visible("Floor restored") and player.tab.count(css(".earned")) == 1
}

test "the hints save a dig that needs both another symmetry and its last slab" {
  player = Player.resume(lot_45_with_one_slab_left())
  expect player.figures() == "1|97%|0"
  player.tab.click("Hint (−1 ★)")
  expect player.text(".advice").starts_with("This one is true of the floor too, so it's now marked")
  player.tab.click("Hint")
  expect player.text(".advice").ends_with("whose top left is at column 6, row 1.")
  player.dig(1, 0)
  expect player.tab.is_visible("Floor restored")
}

test "a real dead end is called one, and nothing is marked" {
  player = Player.resume(doorstep_at_a_dead_end())
  player.tab.click("Hint (−1 ★)")
  expect player.text(".advice")
    == "No true symmetry can finish this floor, on this permit. Best start over."
  expect player.tab.count(css(".marks li")) == 2
}

// A player, and how they press things in a window of this size.
data Seat { player: Player, height: F64, is_touch: Bool }

fn Seat.new(dig: Dig, width: Int, height: Int, is_touch: Bool) -> Seat {
  player = if is_touch { Player.on_phone(dig) } else { Player.resume(dig) }
  player.tab.resize(width, height)
  Seat { player, height: F64(height), is_touch }
}

fn Seat.shows(self, selector: Str) -> Bool {
  box = @player.tab.bounding_box(css(selector))
  box.y >= 0.0 and box.y + box.height <= @height
}

// Scrolls just far enough to reach Hint, and presses it. Returns where that was in the window.
fn Seat.press_hint(self) -> (F64, F64) {
  tab = @player.tab
  wait(1s)
  tab.hover(css(".advice"))
  far = tab.bounding_box(css("#hint"))
  tab.scroll_by(css(".advice"), 0.0, max(0.0, far.y + far.height + 20.0 - @height))
  box = tab.bounding_box(css("#hint"))
  if @is_touch { tab.tap(css("#hint")) } else { tab.click(css("#hint")) }
  (box.x + box.width / 2.0, box.y + box.height / 2.0)
}

test "a hint that's asked for from below four marks and a clash has its sentence on the screen" {
  (width, height, is_touch) = each((1366, 650, false), (360, 740, true))
  seat = Seat(hall_with_clashes(), width, height, is_touch)
  expect seat.player.figures() == "6|71%|190"
  _ = seat.press_hint()
  expect seat.player.text(".advice") == "Mark 4 isn't true of the whole floor. Take it away."
  expect seat.shows(".advice")
}

test "on a phone, a hint that makes a mark or outlines a slab has the board on the screen too" {
  seat = Seat(hall_with_clashes(), 360, 740, true)
  seat.player.tab.tap("Remove mark 4")
  _ = seat.press_hint()
  expect seat.player.text(".advice").ends_with("now marked: Upright mirror on column 22.")
  expect seat.player.figures() == "6|73%|0" and seat.shows(".advice") and seat.shows("#board")

  _ = seat.press_hint()
  expect seat.player.text(".advice")
    == "Lift the slab that's outlined in gold, whose top left is at column 6, row 1."
  expect seat.shows(".advice") and seat.shows("#board")
}

// A dig for each kind of hint, and whether that hint is on the board. The fourth restores the
// floor.
fn digs_to_hint() -> List<(Dig, Bool)> {
  [
    (hall_with_clashes(), false),
    (dig_at("hall", [], []), true),
    (doorstep_with_mirrors([]), true),
    (lot_125_with_no_slabs_left(), true),
    (doorstep_at_a_dead_end(), false),
  ]
}

test "every hint's answer is on the screen, in any window and below a long list of marks" {
  set_time_limit(120s)
  (width, height) = each((320, 568), (800, 600), (1366, 650), (915, 412), (640, 360))
  (short, is_on_board) = digs_to_hint()[each(0..5)]
  var dig = copy short
  for right in 0..12 {
    dig.marks.push(Mark { ..Mark.centered(:repeat(right, 9), dig.site.floor.grid), is_on: false })
  }

  seat = Seat(dig, width, height, false)
  seat.player.tab.click(css("#hint"))
  expect seat.shows(".advice")
  if is_on_board {
    (board, sentence) =
      (seat.player.tab.bounding_box(css("#board")), seat.player.tab.bounding_box(css(".advice")))
    expect seat.shows("#board") and not sentence.overlaps(board)
  }
}

// All that a press could change.
fn Seat.state(self) -> (Text, Text?, Int) {
  tab = @player.tab
  (tab.screen(), tab.stored(:local, "journal"), tab.count(css(":checked")))
}

test "the second half of a double tap on Hint does nothing, whatever has come under it" {
  set_time_limit(120s)
  (width, height) = each((360, 740), (740, 360), (1024, 768))
  seat = Seat(digs_to_hint()[each(0, 1, 3)].0, width, height, true)
  (x, y) = seat.press_hint()
  after_one = seat.state()
  wait(450ms)

  (tab, whole) = (seat.player.tab, css(".game"))
  box = tab.bounding_box(whole)
  tab.finger_down(whole, x - box.x, y - box.y)
  tab.finger_up()
  expect seat.state() == after_one and seat.shows(".advice")
}

test "a double click on Hint does just what one click does" {
  set_time_limit(120s)
  (width, height) = each((360, 740), (1366, 650))
  dig = digs_to_hint()[each(0, 1, 3)].0
  seat = Seat(dig, width, height, false)
  seat.player.tab.click(css("#hint"))
  after_one = seat.state()

  seat.player.tab.store(:local, "journal", saved_text(dig), is_heard: false)
  seat.player.tab.reload()
  seat.player.tab.double_click(css("#hint"))
  expect seat.state() == after_one and seat.shows(".advice")
}

test "a first mark changes The Atrium's advice, and it's being dug though no slab is lifted" {
  player = Player("/?site=atrium")
  expect player.figures() == "7|8%|0" and player.text("aside > footer small") == "Par: 4 slabs"
  expect player.text(".advice")
    == "Look for a symmetry in the open trenches, or lift a slab to see more of the pattern."

  player.mark("Upright mirror", 12.5, 1.0)
  expect player.text(".caption") == "Marked. That leaves 8% drawn with 0 clashes."
  expect player.text(".advice")
    == "575 cells are still blank. Look for another symmetry, or dig in a gap."
  player.tab.click("Floors")
  expect player.text(".gallery li:nth-child(-n + 2) :is(.name, small)")
    == "The Doorstep|Buried|The Atrium|Being dug"
}
