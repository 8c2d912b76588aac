import test_tabs { TestColor, wait }
import ./grid { Grid }
import ./helpers { Player }

with test_tabs

// What's painted in the middle of each of The Doorstep's cells.
fn whole_floor(player: Player) -> List<TestColor> {
  Grid { columns: 5, rows: 3 }.cells()
    .map(cell => player.color_at(F64(cell.x) + 0.5, F64(cell.y) + 0.5))
}

test "a second after a win the pavement is still melting, unless motion is reduced" {
  set_time_limit(120s)
  is_reduced = each(true, false)
  player = Player()
  player.tab.set_reduced_motion(is_reduced)
  player.restore_doorstep()
  wait(1s)
  early = whole_floor(player)
  wait(3s)
  expect (early == whole_floor(player)) == is_reduced
  expect player.row(12, 0, 25) == "#.rr.r...#bb.bb#...r.rr.#"
}
