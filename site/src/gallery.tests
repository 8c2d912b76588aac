import json
import test_tabs { css }
import ./helpers { Player }
import ./journal { Entry, Journal }

with test_tabs

test "a seventh lot doesn't push the first out of the gallery" {
  set_time_limit(120s)
  player = Player(columns: 35)
  for number in 1..=7 {
    player.tab.visit("/?site=lot-{number}")
    player.mark("Upright mirror", F64(number) + 0.5, 1.0)
  }

  player.tab.click("Floors")
  expect player.text(".rescue a") == "Lot 7|Lot 6|Lot 5|Lot 4|Lot 3|Lot 2|Lot 1"
  player.tab.click(css(".rescue a:last-child"))
  expect player.text("aside h2") == "Lot 1"
  expect player.text(".marks li span") == "Upright mirror on column 2"
}

// The saved text of a player who has begun every lot up to `last`, apart from `but`.
fn lots_begun(last: Int, but: Int = 0) -> Text {
  var journal = Journal {}
  for number in 1..=last {
    if number != but { journal.entries["lot-{number}"] = Entry { best: 3 } }
  }

  json.encode(journal)
}

test "a new lot is the one that hasn't been begun, when all the others have" {
  set_time_limit(120s)
  player = Player.with_save(lots_begun(9_999, but: 77))
  player.tab.click("Floors")
  player.tab.click("Dig a new lot")
  expect player.text("aside h2") == "Lot 77"
}

test "a new lot isn't the open one, nor one that another tab has just begun" {
  set_time_limit(120s)
  player = Player("/?site=lot-9999")
  player.tab.click("Floors")
  player.tab.store(:local, "journal", lots_begun(9_998, but: 77), is_heard: false)
  player.tab.click("Dig a new lot")
  expect player.text("aside h2") == "Lot 77"
}

test "each of 200 lots can be reached on a phone, and they don't crowd out the rest" {
  set_time_limit(120s)
  player = Player.with_save(lots_begun(200))
  tab = player.tab
  tab.resize(360, 740)
  tab.click("Floors")
  expect tab.texts(css(".lots a")) == List.filled_by(200, i => "Lot {200 - i} ★★★")
  for part in ["html", ".gallery", ".lots"] { expect not tab.overflows_horizontally(css(part)) }

  (lots, button) = (tab.bounding_box(css(".lots")), tab.bounding_box("Dig a new lot"))
  expect lots.height < 150.0 and button.y + button.height <= lots.y
  tab.click("Lot 1 ★★★")
  expect player.text("aside h2") == "Lot 1"
}
