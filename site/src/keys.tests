import test_tabs { css, wait }
import ./helpers { Player }
import ./sample_digs { dig_at }

with test_tabs

fn press_all(player: Player, keys: Str) {
  for key in keys.split(' ') { player.tab.press(key) }
}

test "the first floor can be restored by keyboard alone" {
  player = Player()
  press_all(player, "3 enter")
  expect player.figures() == "5|20%|0"
  press_all(player, "enter 4 enter 1 up enter left left left enter down space")
  expect player.tab.is_visible("Floor restored") and player.figures() == "2|100%|0"
}

test "an arrow moves a mirror by half a tile, or with Shift by a slab" {
  player = Player()
  press_all(player, "3 left left")
  expect player.text(".caption").starts_with("Upright mirror on column 12½.")
  press_all(player, "shift+right")
  expect player.text(".caption").starts_with("Upright mirror on column 17½.")
}

test "the arrows find the long diagonal after another tool has stopped on a joint" {
  player = Player("/?site=atrium")
  press_all(player, "3 left left 5")
  var stops = List<Text>()
  for key in ["left", "right", "right"] {
    player.tab.press(key)
    stops.push(player.text(".caption").cut('.').0)
  }

  expect stops.has("Falling mirror from column 1, row 1")
}

test "Escape drops a half-made repeat, and undo and redo have keys" {
  player = Player()
  press_all(player, "9 up enter right escape enter right right down enter")
  expect player.text(".marks li span") == "Repeat 2 right, 1 down"
  press_all(player, "ctrl+z")
  expect player.tab.count(css(".marks li")) == 0
  press_all(player, "ctrl+shift+z")
  expect player.tab.count(css(".marks li")) == 1
}

test "the help lists the keys, which do nothing behind it" {
  player = Player()
  player.tab.click("How to play")
  player.tab.click("Playing by keyboard")
  expect player.text("dl.shortcuts").contains("Quarter turn")
  press_all(player, "3 escape")
  expect player.tab.count(css("dialog")) == 0 and player.text(".tool[aria-pressed=true]") == "Dig"
}

// hand.stet's claim about trials is checked at each stop.
test "each kind of trial can be walked over a floor that already has a mark" {
  set_time_limit(120s)
  tool = each("3", "4", "5", "6", "7", "8", "9")
  player = Player.resume(dig_at("doorstep", [], [:mirror(:upright(25))]))
  press_all(player, "{tool} up shift+left shift+left")
  if tool == "9" { player.tab.press("enter") }
  for _ in 0..4 { press_all(player, "shift+right down down right") }
  expect player.text(".caption").contains("% drawn with") and player.figures() == "5|33%|0"
}

test "Repeat asks for a twin, and shows its start, only between Enter and Escape" {
  player = Player("/?site=corridor", 35)
  for_first = "Choose a first tile for the repeat. This is column 18, row 8."
  for_twin = "A repeat from column 18, row 8. Which tile is its twin?"
  for (keys, caption) in [("9 left", for_first), ("enter", for_twin), ("escape", for_first)] {
    press_all(player, keys)
    wait(200ms)
    expect player.text(".caption") == caption
    expect player.has_mark_at(17.5, 7.5) == (caption == for_twin)
  }
}
