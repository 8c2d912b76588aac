import json
import test_tabs { css }
import ./helpers { Player }
import ./journal { Entry, Journal }

with test_tabs

test "a seventh lot doesn't push the first out of the gallery" {
  set_time_limit(120s)
  player = Player(columns: 35)
  for number in 1..=7 {
    player.tab.visit("/?site=lot-{number}")
    player.mark("Upright mirror", F64(number) + 0.5, 1.0)
  }

  player.tab.click("Floors")
  expect player.text(".rescue a") == "Lot 7|Lot 6|Lot 5|Lot 4|Lot 3|Lot 2|Lot 1"
  player.tab.click(css(".rescue a:last-child"))
  expect player.text("aside h2") == "Lot 1"
  expect player.text(".marks li span") == "Upright mirror on column 2"
}

// The saved text of a player who has begun every lot up to `last`, apart from `but`.
fn lots_begun(last: Int, but: Int = 0) -> Text {
  var journal = Journal {}
  for number in 1..=last {
    if number != but { journal.entries["lot-{number}"] = Entry { best: 3 } }
  }

  json.encode(journal)
}

test "a new lot is the one that hasn't been begun, when all the others have" {
  set_time_limit(120s)
  player = Player.with_save(lots_begun(9_999, but: 77))
  player.tab.click("Floors")
  player.tab.click("Dig a new lot")
  expect player.text("aside h2") == "Lot 77"
}
