// The quantities that the other modules share. Each limit is far above what a real campaign needs,
// and is checked where a request is read.

pub type Meters = Decimal(2)
pub type Allowance = Meters where 0 <= it <= 10_000_000
pub type Length = Meters where 0 < it <= 10_000
pub type Depth = Meters where 0 <= it <= 10_000

// Meters on the campaign's own flat grid, such as a UTM zone.
pub type Coordinate = Meters where -10_000_000 <= it <= 10_000_000
pub data Position { east: Coordinate, north: Coordinate }

// An amount in the campaign's one currency. With this limit on prices and the one on coordinates,
// the costs of a full board can be added up without overflow.
pub type Money = Decimal(2)
pub type Price = Money where 0 <= it <= 100_000_000
pub type Budget = Money where 0 <= it

// So many meters at a price, to the nearest cent. Half a cent goes to the even one.
pub spec fn cents_for(meters: Depth, per_meter: Price) -> Int {
  exact = per_meter.units * meters.units
  (cents, rest) = (exact / 100, exact % 100)
  if rest > 50 or (rest == 50 and cents % 2 == 1) { cents + 1 } else { cents }
}

pub fn cost_of(meters: Depth, per_meter: Price) -> Money {
  claim result.units == cents_for(meters, per_meter)

  per_meter.mul(meters, :half_even) else panic("prices and depths are limited")
}

pub type Percent = Int where 0 <= it <= 100
pub type Percentage = Decimal(2)  // A chance that's been worked out from several odds.

const name_characters = ascii_set_where(c => c is 'a'..='z' | 'A'..='Z' | '0'..='9' | '-' | '_')

// The name of a hole or a rig, such as NR-001. It's used in paths.
pub type Name = Text
  where 1 <= it.size <= 32 and it.bytes.all(c => name_characters.has(c)),
    "must be 1 to 32 letters, digits, hyphens or underscores"

// How much metal a hole found, in whichever unit its cutoff uses.
pub type Grade = Decimal(4) where 0 <= it <= 1_000_000
