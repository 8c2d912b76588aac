import test_tabs
import ./helpers { Player }

with test_tabs

test "lifting a slab shows the tiles under it, and no others" {
  player = Player()
  expect player.row(3, 0, 15) == "_____r..#b_____"
  player.dig(0, 0)
  expect player.row(3, 0, 15) == "#.rrrr..#b_____"
  expect player.text("#slabs-left") == "4"
}

test "a slab that's clicked twice is paid for once" {
  player = Player()
  player.dig(0, 0)
  player.dig(0, 0)
  expect player.text("#slabs-left") == "4"
  expect player.text(".caption") == "That trench is already open."
}

test "no slab comes up once the permit is spent" {
  player = Player()
  for column in 0..5 { player.dig(column, 2) }
  player.dig(0, 0)
  expect player.text("#slabs-left") == "0" and player.row(3, 0, 5) == "_____"
  expect player.text(".caption") == "The permit allows no more slabs."
}
