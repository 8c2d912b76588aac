import json
import test_tabs { wait }
import ./helpers { Player, saved_text }
import ./journal { Entry }
import ./sample_digs { dig_at, doorstep_restored }

with test_tabs

test "the game goes on when nothing can be saved" {
  player = Player()
  player.tab.set_storage_full(true)
  player.restore_doorstep()
  player.tab.click("Next floor")
  expect player.text("aside h2") == "The Atrium"
}

// Three rooms are restored and Lot 9 is half dug, but the third room has an impossible score.
fn text_with_a_bad_score() -> Text {
  var played = Journal {}
  played.entries["doorstep"] = Entry { best: 3 }
  played.entries["atrium"] = Entry { best: 2 }
  played.entries["pond"] = Entry { best: 1 }

  var lot = dig_at("lot-9", [(0, 2), (1, 2)], [:repeat(30, 20)])
  lot.had_hint = true
  played.record(lot)
  json.encode(played).replace(`"best":1`, `"best":7`)
}

test "one floor's bad score doesn't hide the floors that have been restored" {
  player = Player("/?site=doorstep", save: text_with_a_bad_score())
  player.tab.click("Floors")
  expect player.text(".gallery > header p") == "2 of 10 floors restored"
}

const notice = "Some of your saved progress couldn't be read."

test "a damaged floor begins afresh with a notice, and the rest last through a move and a reload" {
  set_time_limit(120s)
  player = Player("/?site=lot-9", 35, save: text_with_a_bad_score())
  expect player.tab.is_visible(notice) and player.tab.is_visible("Hint")
  expect player.text("#slabs-left") == "6"
  expect player.text(".marks li span") == "Repeat 30 right, 20 down"
  player.tab.click("Floors")
  expect player.text(".gallery li:nth-child(-n + 3) small") == "★★★|★★☆|Buried"
  player.tab.click("Close")

  player.dig(3, 2)
  expect not player.tab.is_visible(notice)
  player.tab.reload()
  expect not player.tab.is_visible(notice) and player.text("#slabs-left") == "5"
  player.tab.click("Floors")
  expect player.text(".gallery li:nth-child(-n + 3) small") == "★★★|★★☆|Buried"
  expect player.tab.stored(:local, "journal.unread") == text_with_a_bad_score()
}

test "if nothing can be read, there's a notice, and the first floor can be played and saved" {
  text = each(`{"entries":{"doorst`, "", `{"entries":{"doorstep":{"best":99999999999999999999}}}`)
  player = Player("/?site=doorstep", save: text)
  expect player.tab.is_visible(notice) and player.figures() == "5|20%|0"
  player.dig(0, 0)
  player.tab.reload()
  expect player.figures() == "4|26%|0" and not player.tab.is_visible(notice)
  expect player.tab.stored(:local, "journal.unread") == text
}

test "there's no notice on a first visit, or for a sound save" {
  player = Player()
  expect not player.tab.is_visible(notice)
  player.dig(0, 0)
  player.tab.reload()
  expect not player.tab.is_visible(notice) and player.tab.stored(:local, "journal.unread") is none
}

test "the notice outlasts time, a refused move and a reload, but not being dismissed" {
  player = Player("/?site=doorstep", save: text_with_a_bad_score())
  player.dig(4, 1)
  player.tab.reload()
  wait(30s)
  expect player.tab.is_visible(notice)

  player.tab.click(each("OK", "Dismiss"))
  expect not player.tab.is_visible(notice)
  player.tab.reload()
  expect not player.tab.is_visible(notice)
  expect player.tab.stored(:local, "journal.unread") == text_with_a_bad_score()
  player.tab.click("Floors")
  expect player.text(".stars") == "★★★|★★☆"
}

test "two tabs both give the notice, and both keep the rescued floors as they move" {
  first = Player("/?site=doorstep", save: text_with_a_bad_score())
  second = Player("/?site=atrium")
  expect first.tab.is_visible(notice) and second.tab.is_visible(notice)
  first.dig(0, 0)
  second.dig(0, 0)
  wait(1s)
  expect not first.tab.is_visible(notice) and not second.tab.is_visible(notice)
  kept = json.decode<Journal>(first.tab.stored(:local, "journal") else "")
  expect kept.entries.map((id, entry) => "{id} {entry.best} {entry.lifted.size}").join(", ")
    == "doorstep 3 1, atrium 2 1, lot-9 0 2"
}

test "damage that a tab only finds as it moves is set aside, and costs no other floor" {
  player = Player()
  player.miss_save(text_with_a_bad_score())
  player.dig(0, 0)
  expect player.tab.stored(:local, "journal.unread") == text_with_a_bad_score()
  player.tab.click("Floors")
  expect player.text(".stars") == "★★★|★★☆"
}

test "a move takes the notice down even when nothing can be saved" {
  player = Player("/?site=doorstep", save: text_with_a_bad_score())
  player.tab.set_storage_full(true)
  player.dig(0, 0)
  player.dig(0, 1)
  expect not player.tab.is_visible(notice) and player.text("#slabs-left") == "3"
  expect player.tab.stored(:local, "journal") == text_with_a_bad_score()
}

test "dismissing the notice in a tab that missed a save doesn't undo that save" {
  player = Player("/?site=doorstep", save: text_with_a_bad_score())
  won = saved_text(doorstep_restored())
  player.miss_save(won)
  player.tab.click("OK")
  expect player.tab.stored(:local, "journal") == won and not player.tab.is_visible(notice)
}
