import test_tabs
import ./helpers { Player }

with test_tabs

test "the next floor is offered after a win, and is where a plain or a wrong address leads" {
  player = Player()
  player.restore_doorstep()
  player.tab.click("Next floor")
  expect player.text("aside h2") == "The Atrium" and player.row(0, 0, 3) == "___"
  for address in ["/", "/?site=cellar"] {
    player.tab.visit(address)
    expect player.tab.address() == "/?site=atrium"
  }
}

test "an address is respelled as the floor that it leads to" {
  (address, name, respelled) = each(
    ("/?site=lot-007", "Lot 7", "/?site=lot-7"),
    ("/?site=lot-10000", "The Doorstep", "/?site=doorstep"),
  )
  player = Player(address)
  expect player.text("aside h2") == name and player.tab.address() == respelled
}

test "a new lot has an address that gives a friend the same floor, and is listed once it's begun" {
  player = Player(columns: 35)
  player.tab.click("Floors")
  player.tab.click("Dig a new lot")
  name = player.text("aside h2")
  expect player.tab.address() == "/?site=lot-{name.strip_prefix("Lot ") else "?"}"
  friend = Player(player.tab.address(), 35, browser: "friend")
  expect friend.row(12, 14, 21) == player.row(12, 14, 21) and player.row(12, 14, 21) != "_______"

  player.dig(0, 2)
  player.tab.click("Floors")
  expect player.text(".rescue a") == name
}

test "a shared address opens the floor that it always has" {
  player = Player("/?site=lot-42", 35)
  expect [10, 11, 12].map(y => player.row(y, 10, 15)).join("/") == "bb.gr/b#gr#/#.gr#"
  expect player.text("#slabs-left") == "11"
}
