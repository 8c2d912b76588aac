import ./doubt { Sight, suspects }
import ./sample_digs { dig_at }
import ./villa { rooms }

fn advice_for(dig: Dig) -> Text {
  next_step(dig, Survey(dig.spread()), suspects(Sight(dig).clashes_without_each()))
}

test "a player who spends the permit before marking anything isn't told to lift a slab" {
  dig = dig_at("corridor", List.filled_by(6, column => (column, 2)), [])
  expect advice_for(dig).ends_with("with no slabs left. Find another symmetry, or start over.")
}

test "the advice only speaks of digging while there's a slab left" {
  room = rooms[each(0..10)]
  var dig = dig_at(room.id, [], room.symmetries[..each(0..=2).clamp(0, room.symmetries.size)])
  for slab in room.grid.slabs() {
    dig.lift(slab) catch _ { continue }
    advice = advice_for(dig).lower_ascii()
    expect dig.slabs_left() > 0 or not (advice.contains("lift") or advice.contains("dig"))
  }

  expect dig.slabs_left() == 0
}

test blame {
  [3]       => "Switching off mark 4 would end the clashes."
  [2, 3]    => "Switching off mark 3 or 4 would end the clashes."
  [0, 2, 3] => "Switching off mark 1, 3 or 4 would end the clashes."
}

test "a player whose marks are all off is advised as one who has none" {
  var dig = dig_at("corridor", [], [:repeat(1, 0)])
  dig.marks[0].is_on = false
  expect advice_for(dig) == advice_for(dig_at("corridor", [], []))
}
