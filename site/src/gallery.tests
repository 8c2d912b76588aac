import json
import test_tabs { css }
import ./color { Color }
import ./helpers { Player }
import ./journal { Entry, Journal }
import ./villa { rooms }

with test_tabs

test "a seventh lot doesn't push the first out of the gallery" {
  set_time_limit(120s)
  player = Player(columns: 35)
  for number in 1..=7 {
    player.tab.visit("/?site=lot-{number}")
    player.mark("Upright mirror", F64(number) + 0.5, 1.0)
  }

  player.tab.click("Floors")
  expect player.text(".rescue a") == "Lot 7|Lot 6|Lot 5|Lot 4|Lot 3|Lot 2|Lot 1"
  player.tab.click(css(".rescue a:last-child"))
  expect player.text("aside h2") == "Lot 1"
  expect player.text(".marks li span") == "Upright mirror on column 2"
}

// The saved text of a player who has begun every lot up to `last`, apart from `but`.
fn lots_begun(last: Int, but: Int = 0) -> Text {
  var journal = Journal {}
  for number in 1..=last {
    if number != but { journal.entries["lot-{number}"] = Entry { best: 3 } }
  }

  json.encode(journal)
}

test "a new lot is the one that hasn't been begun, when all the others have" {
  set_time_limit(120s)
  player = Player("/?site=doorstep", save: lots_begun(9_999, but: 77))
  player.tab.click("Floors")
  player.tab.click("Dig a new lot")
  expect player.text("aside h2") == "Lot 77"
}

test "a new lot isn't the open one, nor one that another tab has just begun" {
  set_time_limit(120s)
  player = Player("/?site=lot-9999")
  player.tab.click("Floors")
  player.miss_save(lots_begun(9_998, but: 77))
  player.tab.click("Dig a new lot")
  expect player.text("aside h2") == "Lot 77"
}

test "each of 200 lots can be reached on a phone, and they don't crowd out the rest" {
  set_time_limit(120s)
  var player = Player("/?site=doorstep", save: lots_begun(200))
  player.resize(360, 740)
  tab = player.tab
  tab.click("Floors")
  expect tab.texts(css(".lots a")) == List.filled_by(200, i => "Lot {200 - i} ★★★")
  for part in ["html", ".gallery", ".lots"] { expect not tab.overflows_horizontally(css(part)) }

  (lots, button) = (tab.bounding_box(css(".lots")), tab.bounding_box("Dig a new lot"))
  expect lots.height < 150.0 and button.y + button.height <= lots.y
  tab.click("Lot 1 ★★★")
  expect player.text("aside h2") == "Lot 1"
}

// The stone color, if any, in one cell of the gallery's picture of The Doorstep. That's 25 tiles by
// 15, and its columns and rows are counted from 1.
fn pictured(player: Player, column: Int, row: Int) -> Color? {
  picture = css(".gallery li:first-child canvas")
  box = player.tab.bounding_box(picture)
  (x, y) = ((F64(column) - 0.5) * box.width / 25.0, (F64(row) - 0.5) * box.height / 15.0)
  seen = player.tab.color_at(picture, x, y)
  Color.all.first_where(it => (it.r, it.g, it.b) == (seen.r, seen.g, seen.b))
}

test "restoring the last room offers a lot, hangs its picture, and leads a plain address home" {
  set_time_limit(120s)
  others = Journal { entries: Map.of(rooms[1..], room => (room.id, Entry { best: 1 })) }
  player = Player("/?site=doorstep", save: json.encode(others))
  player.restore_doorstep()
  expect player.text(".caption") == "The Doorstep sees daylight again."
  expect player.text(".verdict .primary") == "Dig a new lot"

  player.tab.click("Floors")
  expect player.text(".gallery > header p") == "10 of 10 floors restored"
  expect pictured(player, 13, 8) == Color.black
  expect pictured(player, 3, 4) == Color.red and pictured(player, 2, 4) == Color.white
  player.tab.visit("/")
  expect player.text("aside h2") == "The Doorstep|Floor restored"
  expect player.tab.address() == "/?site=doorstep"
}
