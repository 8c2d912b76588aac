import test_tabs { wait }
import ./helpers { Player }

with test_tabs

test "doing as the advice says restores the first floor" {
  player = Player()
  expect player.text(".advice").contains("Pick the upright mirror, slide it over the black tile")
  player.mark("Upright mirror", 12.5, 7.5)
  expect player.text(".advice").contains("try the level mirror on the same black tile")
  player.mark("Level mirror", 12.5, 7.5)
  expect player.text(".advice").contains("Pick Dig and lift one")
  player.dig(4, 2)
  player.dig(0, 1)
  expect player.text(".advice").starts_with("50 cells are still blank.")
  expect not player.tab.is_visible("Floor restored")

  player.dig(2, 2)
  expect player.tab.is_visible("Floor restored") and player.figures() == "2|100%|0"
  expect player.text(".verdict p") == "You drew all 375 tiles, and 9 of the 15 slabs never moved."
  expect player.text(".earned").contains("(you lifted 3)")
  wait(2500ms)
  expect player.row(12, 0, 25) == "#.rr.r...#bb.bb#...r.rr.#"
}

test "symmetries other than the mosaicist's win too, and going over par misses a star" {
  player = Player()
  for (column, row) in [(0, 0), (4, 2), (0, 1), (2, 0)] { player.dig(column, row) }
  player.mark("Half turn", 12.5, 7.5)
  player.mark("Level mirror", 1.0, 7.5)
  expect player.tab.is_visible("Floor restored")
  expect player.text(".verdict li:not(.earned)").contains("Lift at most 3 slabs (you lifted 4)")
}

test "a floor that's fully drawn with no clash, but is wrong, doesn't win" {
  player = Player()
  for (column, row) in [(0, 0), (0, 1), (2, 0)] { player.dig(column, row) }
  player.mark("Level mirror", 1.0, 7.5)
  player.mark("Repeat", 0.5, 0.5)
  player.click(15.5, 0.5)
  expect player.figures() == "2|100%|0" and not player.tab.is_visible("Floor restored")
  expect player.text(".advice").contains("yet this isn't the real floor")
}

test "a restored floor takes no more digging, until it's started over" {
  player = Player()
  player.restore_doorstep()
  player.click(22.5, 12.5)
  expect player.figures() == "2|100%|0"

  player.tab.click("Start over")
  player.tab.press("escape")
  expect player.tab.is_visible("Floor restored")
  player.tab.click("Start over")
  player.tab.click("Put the slabs back")
  expect player.figures() == "5|20%|0" and player.tab.is_disabled("Undo")
  expect player.row(3, 0, 15) == "_____r..#b_____"
}

test "a first mark changes The Atrium's advice, and it's being dug though no slab is lifted" {
  player = Player("/?site=atrium")
  expect player.figures() == "7|8%|0" and player.text("aside > footer small") == "Par: 4 slabs"
  expect player.text(".advice")
    == "Look for a symmetry in the open trenches, or lift a slab to see more of the pattern."

  player.mark("Upright mirror", 12.5, 1.0)
  expect player.text(".caption") == "Marked. That leaves 8% drawn with 0 clashes."
  expect player.text(".advice")
    == "575 cells are still blank. Look for another symmetry, or dig in a gap."
  player.tab.click("Floors")
  expect player.text(".gallery li:nth-child(-n + 2) :is(.name, small)")
    == "The Doorstep|Buried|The Atrium|Being dug"
}
