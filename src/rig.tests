const camp = Position { east: 0, north: 0 }

const rig = Rig {
  position: camp,
  meters_per_day: 50,
  price_per_meter: 100,
  standby_per_day: 2_000,
  move_fee: 500,
  move_per_km: 100,
}

expect rig.move_cost(camp, camp) == 0
expect rig.move_cost(camp, Position { east: -3_000, north: 4_000 }) == 1_000

test "a move costs at least its fee, and the same in both directions" (any_rig: Rig, to: Position) {
  cost = any_rig.move_cost(any_rig.position, to)
  expect cost == any_rig.move_cost(to, any_rig.position)
  expect to == any_rig.position or cost >= any_rig.move_fee
}

test "the dearest move can be priced" {
  from = Position { east: -10_000_000, north: -10_000_000 }
  to = Position { east: 10_000_000, north: 10_000_000 }
  expect Rig { ..rig, move_fee: 0, move_per_km: 100_000_000 }.move_cost(from, to)
    == 2_828_427_124_000
}
