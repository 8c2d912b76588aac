import random
import test_tabs { css, wait }
import ./helpers { Player }
import ./sample_digs { dig_at }

with test_tabs

test "a mirror is previewed under the pointer, and marked by a click" {
  player = Player()
  player.tab.click("Upright mirror")
  player.point(12.5, 1.0)
  wait(100ms)
  expect player.text(".caption")
    == "Upright mirror on column 13. It fits 10 pairs of dug tiles, and leaves 33% drawn with 0 clashes."
  expect player.paint_at(19.5, 3.5) == "r" and player.figures() == "5|20%|0"
  expect player.row(3, 15, 21) == "______"

  player.click(12.5, 1.0)
  expect player.row(3, 15, 21) == "b#..r_" and player.figures() == "5|33%|0"
}

test "a repeat is made by a drag, or by two clicks" {
  is_dragged = each(true, false)
  player = Player()
  player.tab.click("Repeat")
  player.point(5.5, 0.5)
  player.tab.pointer_down()
  if not is_dragged { player.tab.pointer_up() }
  player.point(20.5, 1.5)
  if not is_dragged { player.tab.pointer_down() }
  player.tab.pointer_up()
  expect player.row(4, 19, 25) == "_r..#b"
}

test "a half-made repeat is dropped with its tool, by a second click, or off the floor" {
  player = Player()
  player.mark("Repeat", 5.5, 0.5)
  player.tab.click("Dig")
  player.mark("Repeat", 7.5, 0.5)
  player.click(7.5, 0.5)
  player.click(9.5, 0.5)
  player.click(-1.0, 0.5)
  player.click(11.5, 0.5)
  expect player.text(".caption") == "A repeat from column 12, row 1. Which tile is its twin?"
  expect player.figures() == "5|20%|0"
}

test "a press that slides to another slab lifts neither" {
  player = Player()
  player.point(2.5, 2.5)
  player.tab.pointer_down()
  player.point(2.5, 7.5)
  player.tab.pointer_up()
  expect player.figures() == "5|20%|0"
}

test "a trench says what it would test, and then how that went" {
  player = Player()
  player.mark("Upright mirror", 12.5, 1.0)
  player.tab.click("Dig")
  player.point(17.5, 2.5)
  expect player.text(".caption")
    == "Lifting this slab would fill 0 blank cells and test 25 predicted cells."
  player.dig(3, 0)
  expect player.text(".caption") == "Trench D is open. It confirms 25 predictions."
}

test "a trench that's dug under clashes doesn't say that it confirms the theory" {
  player = Player.resume(dig_at("doorstep", [], [:repeat(2, 0)]))
  player.point(17.5, 2.5)
  expect player.text(".caption").ends_with("and test 25 predicted cells.")
  player.dig(3, 0)
  expect player.text(".caption") == "Trench D is open. It disproves 13 of 25 predictions."
}

const twin_question = "Which tile is its twin?"

test "after a tap with another tool, Repeat asks for a first tile, and then takes its twin" {
  player = Player.on_phone(dig_at("corridor", [], []))
  player.touch(17.5, 7.5)
  if each(false, true) {
    player.tab.tap("Look")
    player.touch(17.5, 7.5)
  }

  player.tab.tap("Repeat")
  wait(1s)
  expect not player.text(".caption").contains(twin_question) and not player.has_mark_at(17.5, 7.5)
  expect player.text(".caption").starts_with("Choose a first tile, and drag")

  player.touch(17.5, 7.5)
  wait(200ms)
  expect player.text(".caption") == "A repeat from column 18, row 8. {twin_question}"
  expect player.has_mark_at(17.5, 7.5)
  player.touch(9.5, 7.5)
  expect player.text(".marks li span") == "Repeat 8 left" and player.figures() == "5|53%|0"
}

type Step = tap | click | enter | point | leave | escape | pick_repeat | pick_look | hint

test "by finger, mouse and keys in any order, the page asks for just the tile that it will take" {
  set_time_limit(120s)
  var rng = random.new(each(1, 2, 3))
  player = Player("/?site=corridor", 35)
  player.tab.click("Repeat")

  var steps: List<Step> = Step.all[..] + Step.all[..5] + Step.all[..5] + [:pick_repeat]
  rng.shuffle(edit steps)
  var is_repeat = true, first: Int? = none
  for step in steps {
    column = 10 + rng.below(3)
    x = F64(column) - 0.5
    wait(600ms)
    match step {
      :tap => player.touch(x, 7.5)
      :click => player.click(x, 7.5)
      :enter => {
        player.point(x, 7.5)
        player.tab.press_in(css("#board"), "enter")
      }
      :point => player.point(x, 7.5)
      :leave => {
        player.point(x, 7.5)
        player.tab.hover(css("h1"))
      }
      :escape => player.tab.press("escape")
      :pick_repeat => player.tab.tap("Repeat")
      :pick_look => player.tab.tap("Look")
      :hint => player.tab.press_in(css("#hint"), "enter")
    }

    if step is :pick_repeat | :pick_look { is_repeat = step == :pick_repeat }
    if step is :escape | :pick_repeat | :pick_look { first = none }
    if step is :tap | :click | :enter and is_repeat {
      if first is some(from) and from != column {
        name = "Repeat {(column - from).abs()} {if column > from { "right" } else { "left" }}"
        expect player.tab.texts(css(".marks li span")).last() == name
        player.tab.press("ctrl+z")
        player.tab.tap("Repeat")
      }

      first = if first is none { column } else { none }
    }

    // The news of a hint, or the preview of a twin, may stand in for the question.
    said = player.text(".caption")
    if said.starts_with("Marked.") or said.contains("% drawn with") {
      expect step is :hint | :point | :leave | :escape
    } else if first is some(from) {
      expect said == "A repeat from column {from}, row 8. {twin_question}"
    } else {
      expect said.starts_with("Choose a first tile") == is_repeat
      expect not said.contains(twin_question)
    }
  }
}

test "with the pointer off the board, the caption says how to use the tool" {
  player = Player()
  for (tool, caption) in [
    ("Dig", "Choose a slab to lift. It can't be put back."),
    ("Look", "Point at any cell to see where its color comes from."),
    ("Rising mirror", "Slide the mirror over the floor, and click to mark it."),
    ("Quarter turn", "Find the point that the pattern turns on, and click to mark it."),
  ] {
    player.tab.click(tool)
    expect player.text(".caption") == caption
  }
}

test "Look says when nothing reaches a cell, and when it was dug up" {
  player = Player()
  player.tab.click("Look")
  player.point(0.5, 0.5)
  expect player.text(".caption") == "Nothing reaches column 1, row 1 yet."
  player.point(12.5, 7.5)
  expect player.text(".caption") == "At column 13, row 8: black, dug up here."
}
