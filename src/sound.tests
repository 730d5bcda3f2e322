const niosh = Limit { level: 85, minutes: 480, exchange_rate: 3 }
const osha = Limit { level: 90, minutes: 480, exchange_rate: 5 }

fn combined(levels: [Level]) -> F64 { combine(levels) else panic("there's a source") }

test "sources combine as the handbooks' tables say" {
  expect combine([]) is none
  expect combined([85.1]) == 85.1
  expect combined([90, 90]).to_fixed(2) == "93.01"
  expect combined([90, 84]).to_fixed(2) == "90.97"
  expect combined([80, 90]).to_fixed(2) == "90.41"
  expect combined([80; 10]).to_fixed(2) == "90.00"
}

test "the combined energy is the sum of the energies, in any order" (levels: List<Level>) {
  if levels.is_empty() { return }
  var energy = 0.0
  for level in levels { energy += 10.0.pow(F64(level.units) / 1000.0) }
  expect (10.0.pow(combined(levels) / 10.0) / energy).is_near(1.0, 1e-12)
  expect combined(levels.reversed()) == combined(levels)
}

test "the published allowed times each use exactly one allowance" {
  for (level, minutes) in [(82.0, 960), (85.0, 480), (88.0, 240), (94.0, 60), (100.0, 15)] {
    expect niosh.rate(level) * minutes == niosh.allowance()
  }

  for (level, minutes) in [(90.0, 480), (95.0, 240), (100.0, 120), (115.0, 15)] {
    expect osha.rate(level) * minutes == osha.allowance()
  }
}

test "a level that can be counted has a rate, and a quieter one's is no higher" (
  limit: Limit,
  a: Level,
  b: Level,
) {
  (quiet, loud) = (to_float(min(a, b)), to_float(max(a, b)))
  if limit.can_count(loud) { expect limit.rate(quiet) <= limit.rate(loud) }
}

expect niosh.can_count(181.0) and not niosh.can_count(181.01)
expect niosh.rate(181.0) == rate_at_limit << 32

test "ten equal sources reach a limit that's 10 dB above each, and not one that's higher" {
  for units in 0..18_000 {
    level: Level = Decibels.units(units)
    expect Limit { ..niosh, level: level + 10 }.is_reached_by(combined([level; 10]))
    expect not Limit { ..niosh, level: level + 10.01 }.is_reached_by(combined([level; 10]))
  }
}
