import ./helpers { dig_at }
import ./villa { rooms }

fn advice_for(dig: Dig) -> Text { next_step(dig, Survey(dig.spread())) }

test "a player who spends the permit before marking anything isn't told to lift a slab" {
  dig = dig_at("corridor", List.filled_by(6, column => (column, 2)), [])
  expect advice_for(dig).ends_with("with no slabs left. Find another symmetry, or start over.")
}

test "the advice only speaks of digging while there's a slab left" {
  room = rooms[each(0..10)]
  var dig = dig_at(room.id, [], room.symmetries[..each(0..=2).clamp(0, room.symmetries.size)])
  for slab in room.grid.slabs() {
    dig.lift(slab) catch _ { continue }
    advice = advice_for(dig).lower_ascii()
    expect dig.slabs_left() > 0 or not (advice.contains("lift") or advice.contains("dig"))
  }

  expect dig.slabs_left() == 0
}
