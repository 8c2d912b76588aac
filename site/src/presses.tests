import math { tau }
import random
import test_tabs { css, open_blank_tab, wait }
import ./helpers { Player }
import ./sample_digs { dig_at }

with test_tabs

test "a tap lifts a slab, but a pinch or a canceled touch doesn't" {
  tab = open_blank_tab()
  tab.add_touch_screen()
  tab.visit("/")
  board = css("#board")
  tab.finger_down(board, 90.0, 90.0)
  tab.cancel_touch()
  tab.finger_down(board, 90.0, 90.0)
  tab.finger_down(board, 100.0, 100.0, finger: 2)
  tab.finger_up()
  tab.finger_up(finger: 2)
  expect tab.texts(css("#slabs-left")) == ["5"]
  tab.finger_down(board, 90.0, 90.0)
  tab.finger_up()
  expect tab.texts(css("#slabs-left")) == ["4"]
}

test "a tap with three fingers lifts no slab" {
  player = Player()
  for finger in 1..=3 {
    player.tab.finger_down(css("#board"), 90.0, 90.0, finger: finger)
  }

  for finger in 1..=3 { player.tab.finger_up(finger: finger) }
  expect player.text("#slabs-left") == "5"
}

test "a touch uses the tool only if its finger is alone from start to end" {
  set_time_limit(120s)
  lifts_oldest = each(true, false)
  player = Player()

  // These are all the ways for up to four fingers to overlap. + puts one down, and - lifts one.
  for gesture in "++-- +++--- ++-+-- ++++---- +++-+--- +++--+-- ++-++--- ++-+-+-- +-".split(' ') {
    var down = List<Int>()
    for i, change in gesture.bytes {
      if change == '+' {
        player.tab.finger_down(css("#board"), 80.0 + 5.0 * F64(i), 90.0, finger: i + 1)
        down.push(i + 1)
      } else {
        player.tab.finger_up(finger: down.remove(if lifts_oldest { 0 } else { down.size - 1 }))
      }
    }

    expect player.text("#slabs-left") == if gesture == "+-" { "4" } else { "5" }
  }
}

test "a double click on starting over doesn't lift the slab behind the question" {
  player = Player("/?site=hall", 35)
  player.tab.click("Start over")
  player.tab.double_click("Put the slabs back")
  expect player.text("#slabs-left") == "9"
}

// Opens a dialog, and presses one of its controls, which closes it. That's followed by a press on
// the same point of the board, `pause` later.
fn press_twice(player: Player, opener: Str, control: Str, is_touch: Bool, pause: Duration) {
  player.tab.click(opener)
  button = player.tab.bounding_box(control)
  if is_touch { player.tab.tap(control) } else { player.tab.click(control) }
  wait(pause)

  board = player.tab.bounding_box(css("#board"))
  (x, y) = (button.x + button.width / 2.0 - board.x, button.y + button.height / 2.0 - board.y)
  if is_touch {
    player.tab.finger_down(css("#board"), x, y)
    player.tab.finger_up()
  } else {
    player.tab.point_at(css("#board"), x, y)
    player.tab.pointer_down()
    player.tab.pointer_up()
  }
}

test "a dialog's double press never reaches the board, but a later press there does" {
  set_time_limit(120s)
  is_touch = each(true, false)
  (opener, control) = each(
    ("Start over", "Put the slabs back"),
    ("Start over", "Cancel"),
    ("Floors", css("a", showing: "The Flower Court")),
  )
  player = Player("/?site=court", 35)
  press_twice(player, opener, control, is_touch, 200ms)
  expect player.text("#slabs-left") == "9"
  wait(1s)
  press_twice(player, opener, control, is_touch, 1s)
  expect player.text("#slabs-left") == "8"
}

fn board_top(player: Player) -> F64 { player.tab.bounding_box(css("#board")).y }

test "with Dig, a swipe up the board scrolls the page and lifts nothing" {
  player = Player.on_phone(dig_at("doorstep", [], []))
  player.tab.store(:local, "journal", none)
  top = board_top(player)
  player.touch(2.5, 14.7, [(0.0, -50.0)])
  expect player.figures() == "5|20%|0" and player.tab.stored(:local, "journal") is none
  expect board_top(player) < top - 20.0
}

test "a finger that strays and comes back lifts nothing, but a tap that wobbles does" {
  (stops, figures) =
    each(([(0.0, -30.0), (0.0, 0.0)], "5|20%|0"), ([(0.0, -5.0), (3.0, -4.0)], "4|26%|0"))
  player = Player.on_phone(dig_at("doorstep", [], []))
  player.touch(2.5, 14.7, stops)
  expect player.figures() == figures
}

test "a finger slides a mirror into place, and the page stays still" {
  player = Player.on_phone(dig_at("doorstep", [], []))
  player.tab.tap("Upright mirror")
  (top, tile) = (board_top(player), player.tab.bounding_box(css("#board")).width / 28.0)
  player.touch(8.5, 11.5, [(4.0 * tile, -4.0 * tile)])
  expect player.text(".marks li span") == "Upright mirror on column 13"
  expect player.figures() == "5|33%|0" and board_top(player) == top
}

test "whatever path a finger takes with Dig, it lifts a slab only if it was a tap" {
  set_time_limit(120s)

  // The second window is too tall to scroll.
  (width, height) = each((360, 740), (800, 1400))
  var player = Player.on_phone(dig_at("doorstep", [], []))
  player.resize(width, height)

  var rng = random.new(height), taps = 0
  for reach in [20.0, 5.0, 20.0, 24.0, 3.0, 45.0, 20.0, 5.0] {
    // One stop is `reach` from where the finger landed, and the others are nearer.
    var distances = [reach, reach * rng.float(), 0.0]
    rng.shuffle(edit distances)
    stops = distances.map(distance => {
      angle = tau * rng.float()
      (distance * angle.cos(), distance * angle.sin())
    })

    player.touch(5.0 * F64(taps) + 7.5, 12.5, stops)
    if reach <= 5.0 { taps += 1 }
    expect player.text("#slabs-left") == "{5 - taps}"
  }
}
