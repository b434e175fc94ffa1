// The quantities that the other modules share. Each limit is far above what a real campaign needs,
// and is checked where a request is read.

pub type Meters = Decimal(2)
pub type Allowance = Meters where 0 <= it <= 10_000_000
