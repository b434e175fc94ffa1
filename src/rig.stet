// A contractor's rig, and what it charges.
import json { Json }
import ./units { Length, Money, Position, Price }

pub data Rig is Json {
  position: Position,
  meters_per_day: Length,
  price_per_meter: Price,
  standby_per_day: Price,
  move_fee: Price,  // Charged for any move, however short.
  move_per_km: Price,
}

// The straight distance, rounded down.
spec fn is_distance(centimeters: Int, from: Position, to: Position) -> Bool {
  (east, north) = (to.east.units - from.east.units, to.north.units - from.north.units)
  centimeters >= 0
    and centimeters * centimeters
      <= east * east + north * north
      < (centimeters + 1) * (centimeters + 1)
}

// The fee, and the price of the distance to the nearest cent.
spec fn Rig.charges(self, cost: Money, centimeters: Int) -> Bool {
  error = 100_000 * (cost.units - @move_fee.units) - @move_per_km.units * centimeters
  -50_000 <= error <= 50_000
}

// A move is priced along a straight line. A second hole from the same spot needs no move.
pub fn Rig.move_cost(self, from: Position, to: Position) -> Money {
  claim if from == to { result == 0 }
  claim if from != to {
    any centimeters: Int {
      is_distance(centimeters, from, to) and @charges(result, centimeters)
    }
  }

  if from == to { return 0 }
  (east, north) = (to.east.units - from.east.units, to.north.units - from.north.units)
  centimeters = (east * east + north * north).isqrt()
  travel = @move_per_km.mul_div(centimeters, 100_000, :half_even)
    else panic("prices and coordinates are limited")
  cost = @move_fee + travel
  prove is_distance(centimeters, from, to)
  prove @charges(cost, centimeters)
  cost
}
