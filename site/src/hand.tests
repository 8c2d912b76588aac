import math { tau }
import random
import test_tabs { css, open_blank_tab, wait }
import ./helpers { Player }
import ./sample_digs { dig_at }

with test_tabs

test "a mirror is previewed under the pointer, and marked by a click" {
  player = Player()
  player.tab.click("Upright mirror")
  player.point(12.5, 1.0)
  wait(100ms)
  expect player.text(".caption")
    == "Upright mirror on column 13. It fits 10 pairs of dug tiles, and leaves 33% drawn with 0 clashes."
  expect player.paint_at(19.5, 3.5) == "r" and player.figures() == "5|20%|0"
  expect player.row(3, 15, 21) == "______"

  player.click(12.5, 1.0)
  expect player.row(3, 15, 21) == "b#..r_" and player.figures() == "5|33%|0"
}

test "a repeat is made by a drag, or by two clicks" {
  is_dragged = each(true, false)
  player = Player()
  player.tab.click("Repeat")
  player.point(5.5, 0.5)
  player.tab.pointer_down()
  if not is_dragged { player.tab.pointer_up() }
  player.point(20.5, 1.5)
  if not is_dragged { player.tab.pointer_down() }
  player.tab.pointer_up()
  expect player.row(4, 19, 25) == "_r..#b"
}

test "a half-made repeat is dropped with its tool, by a second click, or off the floor" {
  player = Player()
  player.mark("Repeat", 5.5, 0.5)
  player.tab.click("Dig")
  player.mark("Repeat", 7.5, 0.5)
  player.click(7.5, 0.5)
  player.click(9.5, 0.5)
  player.click(-1.0, 0.5)
  player.click(11.5, 0.5)
  expect player.text(".caption") == "A repeat from column 12, row 1. Which tile is its twin?"
  expect player.figures() == "5|20%|0"
}

test "a press that slides to another slab lifts neither" {
  player = Player()
  player.point(2.5, 2.5)
  player.tab.pointer_down()
  player.point(2.5, 7.5)
  player.tab.pointer_up()
  expect player.figures() == "5|20%|0"
}

test "a tap lifts a slab, but a pinch or a canceled touch doesn't" {
  tab = open_blank_tab()
  tab.add_touch_screen()
  tab.visit("/")
  board = css("#board")
  tab.finger_down(board, 90.0, 90.0)
  tab.cancel_touch()
  tab.finger_down(board, 90.0, 90.0)
  tab.finger_down(board, 100.0, 100.0, finger: 2)
  tab.finger_up()
  tab.finger_up(finger: 2)
  expect tab.texts(css("#slabs-left")) == ["5"]
  tab.finger_down(board, 90.0, 90.0)
  tab.finger_up()
  expect tab.texts(css("#slabs-left")) == ["4"]
}

test "a tap with three fingers lifts no slab" {
  player = Player()
  for finger in 1..=3 {
    player.tab.finger_down(css("#board"), 90.0, 90.0, finger: finger)
  }

  for finger in 1..=3 { player.tab.finger_up(finger: finger) }
  expect player.text("#slabs-left") == "5"
}

test "a double click on starting over doesn't lift the slab behind the question" {
  player = Player("/?site=hall", 35)
  player.tab.click("Start over")
  player.tab.double_click("Put the slabs back")
  expect player.text("#slabs-left") == "9"
}

test "a trench says what it would test, and then how that went" {
  player = Player()
  player.mark("Upright mirror", 12.5, 1.0)
  player.tab.click("Dig")
  player.point(17.5, 2.5)
  expect player.text(".caption")
    == "Lifting this slab would fill 0 blank cells and test 25 predicted cells."
  player.dig(3, 0)
  expect player.text(".caption") == "Trench D is open. It confirms 25 predictions."
}

test "a trench that's dug under clashes doesn't say that it confirms the theory" {
  player = Player.resume(dig_at("doorstep", [], [:repeat(2, 0)]))
  player.point(17.5, 2.5)
  expect player.text(".caption").ends_with("and test 25 predicted cells.")
  player.dig(3, 0)
  expect player.text(".caption") == "Trench D is open. It disproves 13 of 25 predictions."
}

test "a touch uses the tool only if its finger is alone from start to end" {
  set_time_limit(120s)
  lifts_oldest = each(true, false)
  player = Player()

  // These are all the ways for up to four fingers to overlap. + puts one down, and - lifts one.
  for gesture in "++-- +++--- ++-+-- ++++---- +++-+--- +++--+-- ++-++--- ++-+-+-- +-".split(' ') {
    var down = List<Int>()
    for i, change in gesture.bytes {
      if change == '+' {
        player.tab.finger_down(css("#board"), 80.0 + 5.0 * F64(i), 90.0, finger: i + 1)
        down.push(i + 1)
      } else {
        player.tab.finger_up(finger: down.remove(if lifts_oldest { 0 } else { down.size - 1 }))
      }
    }

    expect player.text("#slabs-left") == if gesture == "+-" { "4" } else { "5" }
  }
}

// Opens a dialog, and presses one of its controls, which closes it. That's followed by a press on
// the same point of the board, `pause` later.
fn press_twice(player: Player, opener: Str, control: Str, is_touch: Bool, pause: Duration) {
  player.tab.click(opener)
  button = player.tab.bounding_box(control)
  if is_touch { player.tab.tap(control) } else { player.tab.click(control) }
  wait(pause)

  board = player.tab.bounding_box(css("#board"))
  (x, y) = (button.x + button.width / 2.0 - board.x, button.y + button.height / 2.0 - board.y)
  if is_touch {
    player.tab.finger_down(css("#board"), x, y)
    player.tab.finger_up()
  } else {
    player.tab.point_at(css("#board"), x, y)
    player.tab.pointer_down()
    player.tab.pointer_up()
  }
}

test "a dialog's double press never reaches the board, but a later press there does" {
  set_time_limit(120s)
  is_touch = each(true, false)
  (opener, control) = each(
    ("Start over", "Put the slabs back"),
    ("Start over", "Cancel"),
    ("Floors", css("a", showing: "The Flower Court")),
  )
  player = Player("/?site=court", 35)
  press_twice(player, opener, control, is_touch, 200ms)
  expect player.text("#slabs-left") == "9"
  wait(1s)
  press_twice(player, opener, control, is_touch, 1s)
  expect player.text("#slabs-left") == "8"
}

fn board_top(player: Player) -> F64 { player.tab.bounding_box(css("#board")).y }

test "with Dig, a swipe up the board scrolls the page and lifts nothing" {
  player = Player.on_phone(dig_at("doorstep", [], []))
  player.tab.store(:local, "journal", none)
  top = board_top(player)
  player.touch(2.5, 14.7, [(0.0, -50.0)])
  expect player.figures() == "5|20%|0" and player.tab.stored(:local, "journal") is none
  expect board_top(player) < top - 20.0
}

test "a finger that strays and comes back lifts nothing, but a tap that wobbles does" {
  (stops, figures) =
    each(([(0.0, -30.0), (0.0, 0.0)], "5|20%|0"), ([(0.0, -5.0), (3.0, -4.0)], "4|26%|0"))
  player = Player.on_phone(dig_at("doorstep", [], []))
  player.touch(2.5, 14.7, stops)
  expect player.figures() == figures
}

test "a finger slides a mirror into place, and the page stays still" {
  player = Player.on_phone(dig_at("doorstep", [], []))
  player.tab.tap("Upright mirror")
  (top, tile) = (board_top(player), player.tab.bounding_box(css("#board")).width / 28.0)
  player.touch(8.5, 11.5, [(4.0 * tile, -4.0 * tile)])
  expect player.text(".marks li span") == "Upright mirror on column 13"
  expect player.figures() == "5|33%|0" and board_top(player) == top
}

test "whatever path a finger takes with Dig, it lifts a slab only if it was a tap" {
  set_time_limit(120s)

  // The second window is too tall to scroll.
  (width, height) = each((360, 740), (800, 1400))
  var player = Player.on_phone(dig_at("doorstep", [], []))
  player.resize(width, height)

  var rng = random.new(height), taps = 0
  for reach in [20.0, 5.0, 20.0, 24.0, 3.0, 45.0, 20.0, 5.0] {
    // One stop is `reach` from where the finger landed, and the others are nearer.
    var distances = [reach, reach * rng.float(), 0.0]
    rng.shuffle(edit distances)
    stops = distances.map(distance => {
      angle = tau * rng.float()
      (distance * angle.cos(), distance * angle.sin())
    })

    player.touch(5.0 * F64(taps) + 7.5, 12.5, stops)
    if reach <= 5.0 { taps += 1 }
    expect player.text("#slabs-left") == "{5 - taps}"
  }
}

const twin_question = "Which tile is its twin?"

test "after a tap with another tool, Repeat asks for a first tile, and then takes its twin" {
  player = Player.on_phone(dig_at("corridor", [], []))
  player.touch(17.5, 7.5)
  if each(false, true) {
    player.tab.tap("Look")
    player.touch(17.5, 7.5)
  }

  player.tab.tap("Repeat")
  wait(1s)
  expect not player.text(".caption").contains(twin_question) and not player.has_mark_at(17.5, 7.5)
  expect player.text(".caption").starts_with("Choose a first tile, and drag")

  player.touch(17.5, 7.5)
  wait(200ms)
  expect player.text(".caption") == "A repeat from column 18, row 8. {twin_question}"
  expect player.has_mark_at(17.5, 7.5)
  player.touch(9.5, 7.5)
  expect player.text(".marks li span") == "Repeat 8 left" and player.figures() == "5|53%|0"
}

type Step = tap | click | enter | point | leave | escape | pick_repeat | pick_look | hint

test "by finger, mouse and keys in any order, the page asks for just the tile that it will take" {
  set_time_limit(120s)
  var rng = random.new(each(1, 2, 3))
  player = Player("/?site=corridor", 35)
  player.tab.click("Repeat")

  var steps: List<Step> = Step.all[..] + Step.all[..5] + Step.all[..5] + [:pick_repeat]
  rng.shuffle(edit steps)
  var is_repeat = true, first: Int? = none
  for step in steps {
    column = 10 + rng.below(3)
    x = F64(column) - 0.5
    wait(600ms)
    match step {
      :tap => player.touch(x, 7.5)
      :click => player.click(x, 7.5)
      :enter => {
        player.point(x, 7.5)
        player.tab.press_in(css("#board"), "enter")
      }
      :point => player.point(x, 7.5)
      :leave => {
        player.point(x, 7.5)
        player.tab.hover(css("h1"))
      }
      :escape => player.tab.press("escape")
      :pick_repeat => player.tab.tap("Repeat")
      :pick_look => player.tab.tap("Look")
      :hint => player.tab.press_in(css("#hint"), "enter")
    }

    if step is :pick_repeat | :pick_look { is_repeat = step == :pick_repeat }
    if step is :escape | :pick_repeat | :pick_look { first = none }
    if step is :tap | :click | :enter and is_repeat {
      if first is some(from) and from != column {
        name = "Repeat {(column - from).abs()} {if column > from { "right" } else { "left" }}"
        expect player.tab.texts(css(".marks li span")).last() == name
        player.tab.press("ctrl+z")
        player.tab.tap("Repeat")
      }

      first = if first is none { column } else { none }
    }

    // The news of a hint, or the preview of a twin, may stand in for the question.
    said = player.text(".caption")
    if said.starts_with("Marked.") or said.contains("% drawn with") {
      expect step is :hint | :point | :leave | :escape
    } else if first is some(from) {
      expect said == "A repeat from column {from}, row 8. {twin_question}"
    } else {
      expect said.starts_with("Choose a first tile") == is_repeat
      expect not said.contains(twin_question)
    }
  }
}

test "with the pointer off the board, the caption says how to use the tool" {
  player = Player()
  for (tool, caption) in [
    ("Dig", "Choose a slab to lift. It can't be put back."),
    ("Look", "Point at any cell to see where its color comes from."),
    ("Rising mirror", "Slide the mirror over the floor, and click to mark it."),
    ("Quarter turn", "Find the point that the pattern turns on, and click to mark it."),
  ] {
    player.tab.click(tool)
    expect player.text(".caption") == caption
  }
}

test "Look says when nothing reaches a cell, and when it was dug up" {
  player = Player()
  player.tab.click("Look")
  player.point(0.5, 0.5)
  expect player.text(".caption") == "Nothing reaches column 1, row 1 yet."
  player.point(12.5, 7.5)
  expect player.text(".caption") == "At column 13, row 8: black, dug up here."
}
