import ./fixtures { site_with }

// Describes each block of the first crew. A question mark means that it's unmeasured.
fn outline(lines: Str) -> Text {
  site = site_with(lines)
  cut_into_blocks(site.machines, site.crews[0], site.limit)
    .map(block => {
      level = block.scene.level_at_ear()?.to_fixed(0) else ""
      "{block.start}-{block.end} {level}{if block.scene.is_measured() { "" } else { "?" }}"
    })
    .join(", ")
}

test "a block ends when the task changes, or a machine that's heard starts or stops" {
  expect outline("""
    machine Saw
      runs 08:10-08:30
      90 dB in Yard
    machine Pump
      runs 08:20-08:50
      90 dB in Yard
      not heard elsewhere
    crew A
      shift 08:00-09:00
      08:00-08:40 in Yard
      08:40-09:00 in Shop
    """)
    == "0-10 0, 10-20 90, 20-30 93, 30-40 90, 40-60 0"
}

test "a machine whose runs overlap is heard once, across midnight too" {
  expect outline("""
    machine Saw
      runs 23:50-00:10, 00:00-00:20
      90 dB in Yard
    crew Nights
      shift 23:30-00:30
      23:30-00:30 in Yard
    """)
    == "0-20 0, 20-50 90, 50-60 0"
}

test "a missing level, place or background is unmeasured, and what's known still counts" {
  expect outline("""
    machine Saw
      runs 08:10-09:00
      90 dB in Pit
    crew A
      shift 08:00-09:00
      08:00-08:20 in Yard
      08:30-08:59 in Pit
    """)
    == "0-10 0, 10-20 0?, 20-30 ?, 30-59 90?, 59-60 ?"
}

test "a block ends where a protector goes on, comes off or changes, even for an equal one" {
  expect outline("""
    machine Saw
      runs 08:00-09:00
      100 dB in Yard
    protector Muffs
      cuts 20 dB
    protector Plugs
      cuts 20 dB
    crew A
      shift 08:00-09:00
      08:00-08:45 in Yard
      wears Muffs during 08:10-08:15, 08:15-08:20
      wears Plugs during 08:20-08:30, 08:40-08:50
    """)
    == "0-10 100, 10-20 80, 20-30 80, 30-40 100, 40-45 80, 45-50 ?, 50-60 ?"
}

expect outline("crew A\nshift 00:00-24:00") == "0-1440 ?"
