// Sound levels, and how fast they use up an allowance.
import ./clock

pub type Decibels = Decimal(2)

// Air can't carry a sound of more than 194 dB.
pub type Level = Decibels where 0 <= it <= 194
pub type ExchangeRate = Decibels where 0 < it <= 194

// How much a hearing protector lowers a level.
pub type Cut = Decibels where 0 < it <= 40

// A crew may hear `level` for `minutes`, and each `exchange_rate` more halves that time.
pub data Limit { level: Level, minutes: clock.Length, exchange_rate: ExchangeRate }

// Dose is counted in millionths of a minute at the limit's level. Whole numbers add up exactly, so
// neither a tie nor a verdict depends on the order of the blocks, or on where they were cut.
pub const rate_at_limit = 1_000_000

// The dose of one minute. A whole day at the highest rate fits in an Int.
pub type Rate = Int where 0 <= it <= 6_000_000_000_000_000

// This many halvings fit in a Rate with room to spare. They cut 8 hours to 7 microseconds.
pub const max_halvings = 32

pub fn to_float(decibels: Decibels) -> F64 { F64(decibels.units) / 100.0 }

// Returns the level of sources that sound together, by adding their energy, or none if there are no
// sources. The level is `cut` lower under a protector. The exchange rate has no part in this.
pub fn combine(levels: [Level], cut: Decibels = 0) -> F64? {
  // Working from the loudest keeps a lone source exact, and sorting makes the rounding the same
  // for any order.
  loudest = try levels.max()
  var energy = 0.0
  for level in levels.sorted() { energy += 10.0.pow(to_float(level - loudest) / 10.0) }
  to_float(loudest - cut) + 10.0 * energy.log10()
}

// The dose that's 100%.
pub fn Limit.allowance(self) -> Int { @minutes * rate_at_limit }

// Returns how many times `level` halves the allowed time, which is negative below the limit.
fn Limit.halvings(self, level: F64) -> F64 { (level - to_float(@level)) / to_float(@exchange_rate) }

// Sources that add up to exactly the limit's level may fall short of it by a float's rounding.
pub fn Limit.is_reached_by(self, level: F64) -> Bool { level >= to_float(@level) - 1e-12 }

pub fn Limit.can_count(self, level: F64) -> Bool { @halvings(level) <= F64(max_halvings) }

pub fn Limit.rate(self, level: F64) -> Rate {
  exact = @halvings(level).exp2() * F64(rate_at_limit)
  whole = exact.round().to_int() else panic("a site that's too loud to count is refused")
  Rate.of(whole) else panic("a site that's too loud to count is refused")
}
