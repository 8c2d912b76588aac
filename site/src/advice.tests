import ./helpers { dig_at }

fn advice_for(dig: Dig) -> Text { next_step(dig, Survey(dig.spread())) }

test "a player who spends the permit before marking anything isn't told to lift a slab" {
  dig = dig_at("corridor", List.filled_by(6, column => (column, 2)), [])
  expect advice_for(dig).ends_with("with no slabs left. Find another symmetry, or start over.")
}
