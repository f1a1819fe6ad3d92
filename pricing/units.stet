// The exact numbers that prices are held in. Halving could need another decimal place, so nothing
// is ever halved: each stage counts in smaller units instead.

// A price or a rate.
pub type Amount = Decimal(9)

// A share out of 100, such as 0.25 for a quarter of one percent.
pub type Percent = Decimal(2)

// A Percent that makes sense as a limit or as a coverage.
pub type Share = Percent where 0 <= it <= 100

// How far the buying and selling rates are from the rate, as a share of it.
pub type Margin = Percent where 0 <= it < 100

// The number of a Percent's units in 100%.
pub const whole = 10_000

// The highest price or rate. Four times its units still fit in an Int, as a Median needs.
pub const max_amount: Amount = 1_000_000_000

// Halfway between one bank's bid and ask, in halves of an Amount's unit. So it's their sum.
pub type Mid = Int where 2 <= it <= 2_000_000_000_000_000_000

// Halfway between two Mids, in quarters of an Amount's unit. So it's their sum too.
pub type Median = Int where 4 <= it <= 4_000_000_000_000_000_000

// A Moment's microseconds, as a plain number, so that a claim can add up over a range of them.
pub type Instant = Int where -(1 << 59) <= it <= 1 << 59

// The microseconds between two Instants.
pub type Length = Int where 0 <= it <= 1 << 60
