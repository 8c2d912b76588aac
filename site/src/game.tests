import json
import test_tabs { css, wait }
import ./helpers { Player, saved_text }
import ./journal { Entry, Journal }
import ./sample_digs {
  atrium_won_with_clashes, dig_at, doorstep_at_a_dead_end, doorstep_restored, hall_with_clashes,
}

with test_tabs

test "each floor's dig is kept through a reload and a visit to another" {
  player = Player()
  player.mark("Upright mirror", 12.5, 1.0)
  player.dig(0, 0)
  player.tab.reload()
  expect player.figures() == "4|46%|0"

  player.tab.click("Floors")
  player.tab.click(css("a", showing: "The Atrium"))
  expect player.text("aside h2") == "The Atrium" and player.figures() == "7|8%|0"
  expect player.tab.count(css(".gallery")) == 0
  player.tab.back()
  expect player.text("aside h2") == "The Doorstep" and player.figures() == "4|46%|0"
}

test "a long theory is kept whole through a reload, and wins" {
  set_time_limit(120s)
  player = Player()
  player.mark("Upright mirror", 12.5, 1.0)

  // A mirror or a turn on the very edge of the floor ties no cells together, so it does no harm.
  for (tool, x, y) in [("Upright mirror", 0.1, 1.0), ("Level mirror", 1.0, 0.1)] {
    player.mark(tool, x, y)
  }

  for x in 1..=12 { player.mark("Half turn", F64(x), 0.1) }
  player.mark("Level mirror", 1.0, 7.5)
  player.dig(0, 0)
  theory = player.text(".marks li span")
  player.tab.reload()
  expect player.text(".marks li span") == theory and player.tab.count(css(".marks li")) == 16

  player.dig(0, 1)
  player.dig(2, 0)
  expect player.tab.is_visible("Floor restored")
  player.tab.reload()
  expect player.tab.is_visible("Floor restored") and player.tab.count(css(".earned")) == 3
}

test "neither a half-made repeat nor an undo follows the player to another floor" {
  player = Player()
  player.mark("Upright mirror", 12.5, 1.0)
  player.mark("Repeat", 0.5, 0.5)
  player.tab.click("Floors")
  player.tab.click(css("a", showing: "The Atrium"))
  expect player.tab.is_disabled("Undo") and player.text(".tool[aria-pressed=true]") == "Dig"
}

test "a restored floor hangs in the gallery, and keeps its stars if it's started over" {
  player = Player()
  player.restore_doorstep()
  player.tab.click("Start over")
  player.tab.click("Put the slabs back")
  player.tab.click("Floors")
  expect player.text(".gallery > header p") == "1 of 10 floors restored"
  expect player.text(".stars") == "★★★" and player.tab.count(css(".picture canvas")) == 1
}

test "two tabs at one site share one permit" {
  (first, second) = (Player(), Player())
  first.mark("Upright mirror", 12.5, 1.0)
  first.dig(0, 0)
  wait(1s)
  second.dig(0, 1)
  wait(1s)
  expect first.figures() == "3|60%|0" and second.figures() == "3|60%|0"
  expect first.tab.is_disabled("Undo")
}

test "a dig that's heard of from another tab shows just as it does after a reload" {
  set_time_limit(120s)
  played = each(hall_with_clashes(), atrium_won_with_clashes(), doorstep_at_a_dead_end())
  width = played.site.floor.grid.width()
  player = Player("/?site={played.site.id}", width)
  player.tab.store(:local, "journal", saved_text(played))
  wait(3s)
  heard = (player.tab.screen(), player.row(7, 0, width))
  player.tab.reload()
  wait(3s)
  expect (player.tab.screen(), player.row(7, 0, width)) == heard
}

// Another tab lifts a slab, and this one doesn't hear of it.
fn miss_a_lift(player: Player, id: Str, slab: Slab) {
  var latest = json.decode<Journal>(player.tab.stored(:local, "journal") else `{}`)
  latest.entries.get_or_insert(id, Entry {}).lifted.push(slab)
  player.miss_save(json.encode(latest))
}

test "a move in a tab that missed a save is played on the dig that was saved" {
  player = Player()
  miss_a_lift(player, "doorstep", Slab { column: 0, row: 0 })
  player.dig(0, 2)
  expect player.figures() == "3|33%|0"
  player.tab.reload()
  expect player.figures() == "3|33%|0"
}

test "no kind of move is lost because the tab missed a save at another floor" {
  set_time_limit(120s)
  player = Player()
  moves = [
    ("Dig", "4|26%|0"),
    ("Upright mirror", "4|46%|0"),
    ("Undo", "4|26%|0"),
    ("Redo", "4|46%|0"),
    ("Switch mark 1", "4|26%|0"),
    ("Switch mark 1", "4|46%|0"),
    ("Remove mark 1", "4|26%|0"),
    ("Hint (−1 ★)", "4|46%|0"),
    ("Start over", "5|20%|0"),
  ]

  for i, (button, figures) in moves {
    miss_a_lift(player, "lot-{i + 1}", Slab { column: 0, row: 2 })
    player.tab.click(button)
    match button {
      "Dig" => player.click(2.5, 2.5)
      "Upright mirror" => player.click(12.5, 1.0)
      "Start over" => player.tab.click("Put the slabs back")
      else => {}
    }

    expect player.figures() == figures
  }

  player.tab.click("Floors")
  expect player.text(".rescue a") == "Lot 9|Lot 8|Lot 7|Lot 6|Lot 5|Lot 4|Lot 3|Lot 2|Lot 1"
}

test "a row's switch and its Remove do as they say after another tab has switched that mark" {
  var played = dig_at("doorstep", [], [:mirror(:level(15)), :mirror(:upright(25))])
  player = Player.resume(played)
  played.marks = [Mark { ..played.marks[1], is_on: false }]
  player.miss_save(saved_text(played))
  (button, rows) = each(("Switch mark 2", 1), ("Remove mark 2", 0))
  player.tab.click(button)
  expect player.figures() == "5|20%|0" and player.tab.count(css(".marks li")) == rows
}

test "a switch whose mark another tab has removed leaves the mark that takes its row on" {
  player = Player.resume(dig_at("doorstep", [], [:mirror(:level(15)), :mirror(:upright(25))]))
  latest = saved_text(dig_at("doorstep", [], [:mirror(:upright(25))]))
  player.miss_save(latest)
  player.tab.click("Switch mark 1")
  expect player.figures() == "5|33%|0" and player.tab.is_checked("Switch mark 1")
}

test "a tab that missed a win lifts no slab on the restored floor" {
  player = Player()
  player.miss_save(saved_text(doorstep_restored()))
  player.dig(0, 2)
  expect player.figures() == "2|100%|0" and player.tab.count(css(".earned")) == 3
}

test "no move but starting over changes a floor that another tab has restored" {
  set_time_limit(120s)
  button = each("Dig", "Half turn", "Undo", "Redo", "Switch mark 1", "Remove mark 1", "Hint (−1 ★)")
  player = Player()
  player.mark("Upright mirror", 12.5, 7.5)
  player.mark("Level mirror", 12.5, 7.5)
  player.tab.click("Undo")

  won = saved_text(doorstep_restored())
  player.miss_save(won)
  player.tab.click(button)
  if button is "Dig" | "Half turn" { player.click(2.5, 12.5) }
  expect player.tab.is_visible("Floor restored") and player.tab.stored(:local, "journal") == won
}

test "going Back while asked about starting over doesn't wipe the floor that it leads to" {
  player = Player()
  player.dig(0, 0)
  player.tab.click("Floors")
  player.tab.click(css("a", showing: "The Atrium"))
  player.tab.click("Start over")
  player.tab.back()
  if player.tab.is_visible("Put the slabs back") { player.tab.click("Put the slabs back") }
  expect player.figures() == "4|26%|0"
}
