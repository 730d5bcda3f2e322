import ./fixtures { site_with }

// Assesses a crew on 08:00-17:00, which is beside one machine until `leaves`.
fn beside(level: Str, runs: Str, leaves: Str = "17:00") -> Exposure {
  site = site_with("""
    machine Saw
      runs {runs}
      {level} in Yard
    crew A
      shift 08:00-17:00
      08:00-{leaves} in Yard
    """)
  assess(site.machines, site.crews[0], site.limit)
}

test "exactly one allowance is within the limit, and a minute more is over" {
  expect beside("85 dB", "08:00-16:00").dose == 480_000_000
  expect beside("85 dB", "08:00-16:00").verdict == :within
  expect beside("85 dB", "08:00-16:01").verdict == :over(480)
  expect beside("85.01 dB", "08:00-16:00").verdict == :over(478)
}

test "the allowance runs out in the minute that passes it, and not the one that fills it" {
  expect beside("100 dB", "08:00-08:15, 10:00-10:01").verdict == :over(120)
  expect beside("130 dB", "08:00-08:01").verdict == :over(0)
}

test "one unmeasured minute keeps a quiet day from being called safe" {
  expect beside("60 dB", "08:00-09:00").verdict == :within
  expect beside("60 dB", "08:00-09:00", leaves: "16:59").verdict == :unknown
  expect beside("unmeasured", "08:00-08:01").verdict == :unknown
  expect beside("unmeasured", "17:00-08:00").verdict == :within
}

test "a crew can be over on its measured time alone" {
  exposure = beside("88 dB", "08:00-17:00", leaves: "13:00")
  expect exposure.verdict == :over(240)
  expect exposure.unmeasured_minutes == 240
}

// Judges a crew that wears muffs all of 08:00-17:00, and is beside one machine until `leaves`.
fn verdict_in_muffs(level: Str, runs: Str, leaves: Str = "17:00") -> Verdict {
  site = site_with("""
    machine Saw
      runs {runs}
      {level} in Yard
    protector Muffs
      cuts 20.1 dB
    crew A
      shift 08:00-17:00
      08:00-{leaves} in Yard
      wears Muffs during 08:00-17:00
    """)
  assess(site.machines, site.crews[0], site.limit).verdict
}

test "a crew depends on its protectors only if it's measured, and would be over without them" {
  expect verdict_in_muffs("85 dB", "08:00-16:00") == :within
  expect verdict_in_muffs("85 dB", "08:00-16:01") == :only_if_protected
  expect verdict_in_muffs("105.1 dB", "08:00-16:00") == :only_if_protected
  expect verdict_in_muffs("105.1 dB", "08:00-16:01") == :over(480)
  expect verdict_in_muffs("95 dB", "08:00-16:00", leaves: "16:59") == :unknown
}
