// Every crew shares one scale of time, and has its own of height, so that none flattens another.
import ./sound { Limit }
import ./survey { Day }

// The size in pixels of the longest shift, and of a crew's highest rate.
pub const full_width = 740.0
const full_height = 360.0

pub type Scale { longest_shift: Int, top_rate: Int }

// Returns a scale for each day, in the same order.
pub fn for_days(days: [Day]) -> List<Scale> {
  // No other crew has a part in a crew's scale of height.
  claim result.size == days.size
  claim every at, day in days { result[at].top_rate == top_rate(day) }

  var longest_shift = 1
  for day in days { longest_shift = max(longest_shift, day.crew.shift.length) }
  days.map(day => Scale { longest_shift, top_rate: top_rate(day) })
}

fn top_rate(day: Day) -> Int {
  // Every block fits, and none is made flatter than the day's own loudest calls for.
  claim every block in day.exposure.blocks { block.rate <= result }
  claim result == 4 * sound.rate_at_limit
    or any block in day.exposure.blocks { block.rate == result }

  // A quiet day isn't stretched to the full height, so that it looks quiet.
  var rate = 4 * sound.rate_at_limit
  for block in day.exposure.blocks { rate = max(rate, block.rate) }
  rate
}

pub fn Scale.width(self, minutes: Int) -> F64 { full_width * F64(minutes) / F64(@longest_shift) }

pub fn Scale.height(self, rate: Int) -> F64 { full_height * F64(rate) / F64(@top_rate) }

// A square whose area is a round percentage of the allowance.
pub data AreaKey { percent: F64, side: F64 }

pub fn Scale.area_key(self, limit: Limit, max_side: F64) -> AreaKey {
  one_percent = @width(limit.minutes) * @height(sound.rate_at_limit) / 100.0
  percent = round_number_below(max_side * max_side / one_percent)
  AreaKey { percent, side: (percent * one_percent).sqrt() }
}

// Rounds down to 1, 2 or 5 times a power of ten.
fn round_number_below(value: F64) -> F64 {
  power = 10.0.pow(value.log10().floor())
  power * ([5.0, 2.0].first_where(digit => digit * power <= value) else 1.0)
}
