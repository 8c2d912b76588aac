import random
import test_tabs { TestColor, css, wait }
import ./grid { Slab }
import ./helpers { Player, player_with_clashes, saved_text }
import ./sample_digs { doorstep_with_mirrors, lot_45_with_one_slab_left }
import ./tool { Tool }
import ./villa { rooms }

with test_tabs

const button = "Hide my theory"

fn is_pressed(player: Player) -> Bool { player.tab.attribute(button, "aria-pressed") == "true" }

// Takes the pointer off the board, and lets any slab finish rising.
fn settle(player: Player) {
  player.tab.hover(css("h1"))
  wait(700ms)
}

// What's painted in the middle of each of these slabs' cells.
fn picture(player: Player, slabs: [(Int, Int)]) -> List<TestColor> {
  settle(player)
  cells = slabs.flat_map(((column, row)) => Slab { column, row }.cells())
  cells.map(cell => player.color_at(F64(cell.x) + 0.5, F64(cell.y) + 0.5))
}

// Whether the Doorstep has its upright mirror, that mirror's number and one of its predictions. It
// has all three or none.
fn shows_theory(player: Player) -> Bool {
  settle(player)
  has_mirror = player.has_mark_at(12.5, 12.5)
  expect player.has_mark_at(12.8, 15.7) == has_mirror
  expect player.paint_at(17.5, 6.5) == if has_mirror { "b" } else { "_" }
  expect is_pressed(player) == not has_mirror
  has_mirror
}

test "hiding three hints' marks leaves Lot 4321 as it began, and H brings them back" {
  set_time_limit(120s)

  // These have trench A, the corner with the red prediction, and the front of a car.
  slabs = [(3, 2), (0, 0), (4, 3)]
  trench = Slab { column: 3, row: 2 }
  player = Player("/?site=lot-4321", 35)
  unmarked = picture(player, slabs)
  letter = player.letter_of(trench)
  for hint in ["Hint (−1 ★)", "Hint", "Hint"] { player.tab.click(hint) }
  marked = picture(player, slabs)
  (notebook, caption) = (player.text("aside"), player.text(".caption"))
  expect player.figures() == "7|43%|0" and player.paint_at(1.5, 0.5) == "r"
  expect player.has_mark_at(19.5, 11.0) and not is_pressed(player)

  player.tab.click(button)
  expect picture(player, slabs) == unmarked and player.letter_of(trench) == letter
  expect player.paint_at(1.5, 0.5) == "_" and not player.has_mark_at(19.5, 11.0)
  expect player.text("aside") == notebook and player.text(".caption") == caption
  expect is_pressed(player)

  player.tab.press("h")
  expect picture(player, slabs) == marked and not is_pressed(player)
}

test "Dig and Look work while the theory is hidden, and what's dug up is spread when it's back" {
  player = Player.resume(doorstep_with_mirrors([]))
  expect player.figures() == "5|46%|0"
  player.tab.click(button)
  player.dig(0, 0)
  expect player.row(3, 0, 5) == "#.rrr" and player.figures() == "4|73%|0"
  expect player.paint_at(22.5, 3.5) == "_"

  player.mark("Look", 22.5, 3.5)
  wait(200ms)
  expect player.text(".caption")
    == "At column 23, row 4: red, from trench D (column 3, row 4) by mark 1."
  expect player.paint_at(22.5, 3.5) == "_" and player.is_tinted_at(23.22, 3.5, :white)
  player.tab.click(button)
  expect player.row(3, 22, 23) == "r"
}

test "a floor that's restored while the theory is hidden shows whole, and has no button" {
  set_time_limit(120s)
  player = Player.resume(doorstep_with_mirrors([]))
  player.tab.click(button)
  for (column, row) in [(0, 0), (0, 1), (2, 0)] { player.dig(column, row) }
  expect player.tab.count(css(".earned")) == 3 and not player.tab.is_visible(button)

  player.tab.press("h")
  wait(3s)
  expect player.row(3, 15, 25) == "b#..rrrr.#"
  player.tab.click("Show my trenches and marks")
  wait(200ms)
  expect player.has_mark_at(12.5, 12.5)

  player.tab.click("Start over")
  player.tab.click("Put the slabs back")
  wait(1s)
  player.mark("Upright mirror", 12.5, 1.0)
  player.mark("Level mirror", 1.0, 7.5)
  expect shows_theory(player)
}

test "hiding isn't saved, Undo passes over it, and a reload ends it" {
  set_time_limit(120s)
  player = Player.resume(doorstep_with_mirrors([]))
  saved = player.tab.stored(:local, "journal")
  player.tab.click(button)
  expect player.tab.stored(:local, "journal") == saved and player.tab.is_disabled("Undo")

  // A mark that's off isn't even drawn faintly.
  bare = picture(player, [(0, 1)])
  player.tab.click("Switch mark 2")
  expect player.figures() == "5|33%|0" and not shows_theory(player)
  expect picture(player, [(0, 1)]) == bare

  player.tab.press("h")
  expect shows_theory(player) and picture(player, [(0, 1)]) != bare
  player.tab.press("h")
  player.tab.click("Undo")
  expect player.tab.is_checked("Switch mark 2") and player.figures() == "5|46%|0"
  expect not shows_theory(player)
  player.tab.reload()
  expect shows_theory(player)
}

fn tool_held(player: Player) -> Text { player.text(".tool[aria-pressed=true]") }

test "hiding ends a test and puts down a turn, and a mirror or a test brings the theory back" {
  set_time_limit(120s)
  player = Player.resume(doorstep_with_mirrors([]))
  advice = player.text(".advice")
  player.tab.click("Test mark 1")
  found = player.text(".advice")
  expect found.starts_with("75 cells rest on mark 1.")
  expect player.is_picked_out(17, 2) and player.is_outlined(3, 0)
  player.tab.click("Half turn")

  player.tab.press("h")
  expect not player.is_picked_out(17, 2) and not player.is_outlined(3, 0)
  expect player.text(".advice") == advice and tool_held(player) == "Look"
  expect not shows_theory(player)

  player.tab.press("3")
  expect tool_held(player) == "Upright mirror" and shows_theory(player)
  expect player.text(".advice") == advice

  player.tab.click(button)
  player.tab.click("Test mark 1")
  expect shows_theory(player) and player.text(".advice") == found
  expect player.is_picked_out(17, 2) and player.is_outlined(3, 0)
}

test "Dig and Look go with a hidden theory, and no other tool does" {
  set_time_limit(120s)
  player = Player.resume(doorstep_with_mirrors([]))
  for tool in Tool.all {
    is_kept = tool.label is "Dig" | "Look"
    if not is_pressed(player) { player.tab.click(button) }
    player.tab.click(tool.label)
    expect shows_theory(player) == not is_kept
    player.tab.click(button)
    expect tool_held(player) == if is_kept { tool.label } else { "Look" }
  }
}

test "hiding halfway through a drag marks nothing" {
  player = Player.resume(doorstep_with_mirrors([]))
  player.tab.click(each("Repeat", "Rising mirror"))
  player.point(0.5, 0.5)
  player.tab.pointer_down()
  player.point(4.5, 0.5)
  player.tab.press("h")
  player.tab.pointer_up()
  expect player.tab.count(css(".marks li")) == 2 and not shows_theory(player)
}

test "a hint brings the theory back, and its outline stays when the theory is hidden again" {
  player = Player.resume(doorstep_with_mirrors([(0, 0), (0, 1)]))
  player.tab.click(button)
  player.tab.click("Hint (−1 ★)")
  hint = player.text(".advice")
  expect hint.starts_with("Lift the slab that's outlined in gold") and shows_theory(player)

  // A test covers the hint only until hiding ends it.
  if each(false, true) { player.tab.click("Test mark 1") }
  player.tab.click(button)
  expect not shows_theory(player) and player.is_tinted_at(10.0, 2.0, :gold)
  expect player.text(".advice") == hint
}

test "starting over or changing floors brings the theory back, but only thinking of it doesn't" {
  set_time_limit(120s)
  player = Player.resume(doorstep_with_mirrors([]))
  player.tab.click(button)
  player.tab.click("Start over")
  player.tab.press("escape")
  player.tab.click("Floors")
  player.tab.click(css("a", showing: "The Doorstep"))
  expect not shows_theory(player)

  player.tab.click("Floors")
  player.tab.click(css("a", showing: "The Atrium"))
  expect not is_pressed(player)
  player.tab.click(button)
  player.tab.back()
  expect shows_theory(player)

  player.tab.click(button)
  player.tab.click("Start over")
  player.tab.click("Put the slabs back")
  expect not is_pressed(player)
}

test "other moves leave the theory hidden, and so do another tab's, heard or not" {
  set_time_limit(120s)
  player = Player.resume(doorstep_with_mirrors([]))
  player.tab.click(button)
  for move in ["Remove mark 2", "Undo", "Redo"] {
    player.tab.click(move)
    expect not shows_theory(player)
  }

  player.tab.press("escape")
  other = Player()
  expect shows_theory(other)
  other.dig(0, 0)
  wait(1s)
  expect player.figures() == "4|46%|0" and not shows_theory(player)

  player.miss_save(saved_text(doorstep_with_mirrors([])))
  player.dig(0, 1)
  expect player.figures() == "4|60%|0" and not shows_theory(player)
}

test "a floor that another tab restores shows whole, and so does the next dig there" {
  set_time_limit(120s)
  (player, other) = (Player(), Player())
  player.tab.click(button)
  other.restore_doorstep()
  wait(3s)
  expect player.row(3, 15, 25) == "b#..rrrr.#" and not player.tab.is_visible(button)
  player.tab.store(:local, "journal", saved_text(doorstep_with_mirrors([])))
  wait(1s)
  expect shows_theory(player)
}

type Move = dig | mark | switch | remove | undo | redo | hint

// `place` chooses a slab, where a mirror goes, or a row.
fn play(player: Player, move: Move, place: Int) {
  rows = player.tab.count(css(".marks li"))
  match move {
    :dig => player.dig(place % 5, place / 5)
    :mark => player.mark("Falling mirror", F64(place) + 0.5, 7.5)
    :switch => if rows > 0 { player.tab.click("Switch mark {place % rows + 1}") }
    :remove => if rows > 0 { player.tab.click("Remove mark {place % rows + 1}") }
    :undo => player.tab.press("ctrl+z")
    :redo => player.tab.press("ctrl+shift+z")
    :hint => player.tab.click(css("aside > footer button:first-child"))
  }
}

test "a player who keeps hiding the theory has the same game and board as one who never does" {
  set_time_limit(120s)
  var rng = random.new(each(1, 2, 3))
  hider = Player.resume(doorstep_with_mirrors([]))
  plain = Player.resume(doorstep_with_mirrors([]), browser: "plain")

  var moves: List<Move> = Move.all[..] + [:dig, :switch, :undo]
  rng.shuffle(edit moves)
  for move in moves {
    hider.tab.press("h")
    if not is_pressed(hider) { hider.tab.press("h") }
    place = rng.below(15)
    for player in [hider, plain] { play(player, move, place) }
    expect hider.text("aside") == plain.text("aside")
    expect hider.tab.is_disabled("Undo") == plain.tab.is_disabled("Undo")
    expect hider.tab.is_disabled("Redo") == plain.tab.is_disabled("Redo")
    expect hider.tab.stored(:local, "journal") == plain.tab.stored(:local, "journal")
  }

  if is_pressed(hider) { hider.tab.press("h") }
  slabs = [(0, 0), (2, 0), (4, 0), (1, 1), (2, 1), (3, 1), (2, 2)]
  expect picture(hider, slabs) == picture(plain, slabs)
}

test "a hidden theory's clashes are still marked, with both sources" {
  player = player_with_clashes()
  card = player.text(".clash-card")
  expect player.paint_at(17.5, 7.5) != "_" and player.has_mark_at(2.5, 13.5)
  player.tab.click(button)
  settle(player)
  expect player.paint_at(17.5, 7.5) == "_" and not player.has_mark_at(2.5, 13.5)

  // These are a disc, a flag, and the tops of the disc's two threads.
  expect player.paint_at(23.35, 7.5) == "r" and player.paint_at(23.65, 7.5) == "b"
  expect player.paint_at(23.5, 7.87) == "!" and player.paint_at(5.87, 9.13) == "!"
  expect player.is_tinted_at(18.85, 6.6, :red) and player.is_tinted_at(14.35, 6.5, :blue)
  expect player.text(".clash-card") == card
}

test "H acts once however long it's held, and not behind a dialog or with Ctrl" {
  player = Player()
  player.tab.key_down("h")
  player.tab.key_repeat("h")
  player.tab.key_up("h")
  player.tab.press("ctrl+h")
  expect is_pressed(player)
  player.tab.click("Floors")
  player.tab.press("h")
  player.tab.press("escape")
  expect is_pressed(player)
}

test "the help explains hiding, and lists its key" {
  player = Player()
  player.tab.click("How to play")
  expect player.text(".help > p").contains("Hide my theory, or the key H, gives you a fresh look")
  player.tab.click("Playing by keyboard")
  expect player.text("dl.shortcuts").contains("Hide my theory, or bring it back")
}

test "on a phone, a tap puts out the last four lit cells, and another lights them again" {
  set_time_limit(120s)
  dig = lot_45_with_one_slab_left()
  var player = Player.resume(dig)
  player.mark("Level mirror", 1.0, 11.5)
  player.resize(360, 740, pixel_ratio: 3.0)
  settle(player)
  for is_hidden in [true, false] {
    player.tab.tap(button)
    wait(200ms)
    expect [css(".tool"), button, css("#board"), css(".figures")].all(
      part => player.is_on_screen(part)
    )

    for (x, y) in [(7, 4), (21, 4), (7, 18), (21, 18)] {
      expect player.is_lit(x, y) == not is_hidden
    }

    expect player.text(".advice").starts_with("4 cells are still blank.")
    if is_hidden {
      for trench in dig.trenches() {
        cell = trench.cells()[12]
        expect player.paint_at(F64(cell.x) + 0.5, F64(cell.y) + 0.5)
          == "{dig.site.floor.tiles[cell].letter}"
      }
    }
  }
}

test "the tools, the button, the board and the figures share a phone's screen at every room" {
  set_time_limit(120s)
  var player = Player()
  player.resize(360, 740)
  for room in rooms {
    player.tab.visit("/?site={room.id}")
    expect not player.tab.overflows_horizontally(css("html"))
    expect [css(".tool"), button, css("#board"), css(".figures")].all(
      part => player.is_on_screen(part)
    )
  }
}

test "the button is just under the board and clear of the caption, in a window of any shape" {
  (width, height) = each((320, 568), (740, 360), (900, 600), (1280, 720))
  var player = Player("/?site=atrium")
  player.resize(width, height)
  (board, box) = (player.tab.bounding_box(css("#board")), player.tab.bounding_box(button))
  expect board.y + board.height <= box.y and box.y + box.height - board.y < F64(height)
  expect not box.overlaps(player.tab.bounding_box(css(".caption")))
}
