// A contractor's rig, and what it charges.
import json { Json }
import ./units { Length, Money, Position, Price }

pub data Rig is Json {
  position: Position,
  meters_per_day: Length,
  price_per_meter: Price,
  standby_per_day: Price,
  move_fee: Price,  // Charged for any move, however short.
  move_per_km: Price,
}

// A move is priced along a straight line. A second hole from the same spot needs no move.
pub fn Rig.move_cost(self, from: Position, to: Position) -> Money {
  if from == to { return 0 }
  (east, north) = (to.east.units - from.east.units, to.north.units - from.north.units)
  centimeters = (east * east + north * north).isqrt()
  travel = @move_per_km.mul_div(centimeters, 100_000, :half_even)
    else panic("prices and coordinates are limited")
  @move_fee + travel
}
