// Whole reports, for their plans.
import server/scenarios
import ./command { expect_report }
import ./fixtures { Yard, cutters_wearing, file_with }

const plugs_and_muffs = "protector Foam plugs\ncuts 10 dB\nprotector Ear muffs\ncuts 20 dB"

// --- Who gets a plan ---

test "a protector that goes on late leaves the crew over, and the plan replaces it" with scenarios {
  input = cutters_wearing("wears Helmet during 13:05-14:00")
  expect_report(input, """
    Silence first: Saw
      Cutters: 110% → 3%

    Cutters, 07:00-15:00: Over the limit
      Dose: 110%. The allowance runs out at 13:04.
      Protected for 55 min. Dose without protectors: 1,273%.
      Best to silence for this crew: Saw (dose without it: 3%).
      Plan: wears Ear muffs during 13:00-14:00 (dose with it: 15%).
        07:00-15:00  Yard  8 h  110%
    """)
}

test "a plan may take all shift, or more than any protector cuts" with scenarios {
  input = file_with("""
    area Hall
      background 84 dB
    area Pit
      background 101.5 dB
    area Shop
      background 85 dB
    area Cabin
      background 55 dB
    protector Plugs
      cuts 12.5 dB
    crew Packers
      shift 06:00-18:00
      06:00-18:00 in Hall
    crew Drillers
      shift 07:00-15:00
      07:00-15:00 in Pit
    crew Fitters
      shift 07:00-17:00
      07:00-12:00 in Shop
      12:00-13:00 in Cabin
      13:00-17:00 in Shop
    """)
  expect_report(input, """
    Silencing a machine wouldn't lower a measured dose

    Packers, 06:00-18:00: Over the limit
      Dose: 119%. The allowance runs out at 16:04.
      Plan: wears Plugs during 06:00-18:00 (dose with it: 7%).
        06:00-18:00  Hall  12 h  119%

    Drillers, 07:00-15:00: Over the limit
      Dose: 4,525%. The allowance runs out at 07:10.
      No listed protector is enough: it takes at least 17 dB, worn all shift.
        07:00-15:00  Pit  8 h  4,525%

    Fitters, 07:00-17:00: Over the limit
      Dose: 113%. The allowance runs out at 15:59.
      Plan: wears Plugs during 07:00-12:00, 13:00-17:00 (dose with it: 6%).
        07:00-12:00  Shop   5 h  63%
        12:00-13:00  Cabin  1 h  <1%
        13:00-17:00  Shop   4 h  50%
    """)
}

// --- Quarter hours ---

test "a two-minute job gets its whole quarter hour" with scenarios {
  yard = Yard {
    background: "78 dB",
    machine: "Cartridge gun",
    runs: "13:10-13:12",
    level: "118 dB",
    protectors: plugs_and_muffs,
    crew: "Fixers",
  }

  expect_report(yard.file(), """
    Silence first: Cartridge gun
      Fixers: 873% → 20%

    Fixers, 07:00-15:00: Over the limit
      Dose: 873%. The allowance runs out at 13:10.
      Best to silence for this crew: Cartridge gun (dose without it: 20%).
      Plan: wears Ear muffs during 13:00-13:15 (dose with it: 28%).
        07:00-15:00  Yard  8 h  873%
    """)
}

test "a rig that starts and stops gets one stretch" with scenarios {
  yard = Yard {
    machine: "Piler",
    runs: "08:00-08:03, 08:07-08:10, 08:14-08:17, 08:21-08:24, 08:28-08:31, 08:35-08:38\n"
      + "runs 08:42-08:45, 08:49-08:52, 08:56-08:59, 09:03-09:06, 09:10-09:13, 09:17-09:20",
    protectors: plugs_and_muffs,
    crew: "Pilers",
    shift: "07:30-16:00",
    day: "07:30-16:00 in Yard: Piling",
  }

  expect_report(yard.file(), """
    Silence first: Piler
      Pilers: 765% → 3%

    Pilers, 07:30-16:00: Over the limit
      Dose: 765%. The allowance runs out at 08:08.
      Best to silence for this crew: Piler (dose without it: 3%).
      Plan: wears Foam plugs during 08:00-09:30 (dose with it: 78%).
        07:30-16:00  Piling  8 h 30 min  765%
    """)
}

test "a time that's on a quarter hour stays, and stretches that meet are joined" with scenarios {
  yard = Yard {
    background: "76 dB",
    runs: "09:00-09:15, 10:14-10:16, 10:45-10:46, 11:14-11:15",
    protectors: plugs_and_muffs,
    crew: "Fixers",
  }

  expect_report(yard.file(), """
    Silence first: Saw
      Fixers: 415% → 13%

    Fixers, 07:00-15:00: Over the limit
      Dose: 415%. The allowance runs out at 09:04.
      Best to silence for this crew: Saw (dose without it: 13%).
      Plan: wears Foam plugs during 09:00-09:15, 10:00-10:30, 10:45-11:15 (dose with it: 51%).
        07:00-15:00  Yard  8 h  415%
    """)
}

test "a weaker protector may be enough for whole quarter hours" with scenarios {
  yard = Yard {
    background: "84.7 dB",
    runs: "08:05-08:10, 10:05-10:10, 12:05-12:10, 14:05-14:10",
    level: "100 dB",
    protectors: plugs_and_muffs,
    crew: "Fixers",
  }

  expect_report(yard.file(), """
    Silence first: Saw
      Fixers: 227% → 93%

    Fixers, 07:00-15:00: Over the limit
      Dose: 227%. The allowance runs out at 10:09.
      Best to silence for this crew: Saw (dose without it: 93%).
      Plan: wears Foam plugs during 08:00-08:15, 10:00-10:15, 12:00-12:15, 14:00-14:15 (dose with it: 96%).
        07:00-15:00  Yard  8 h  227%
    """)
}

test "a plan's quarter hours may cross midnight" with scenarios {
  yard = Yard {
    background: "72 dB",
    machine: "Grinder",
    runs: "23:50-00:05, 03:01-03:20",
    level: "102 dB",
    protectors: plugs_and_muffs,
    crew: "Night gang",
    shift: "22:00-06:00",
    day: "22:00-06:00 in Yard: Grinding",
  }

  expect_report(yard.file(), """
    Silence first: Grinder
      Night gang: 365% → 5%

    Night gang, 22:00-06:00: Over the limit
      Dose: 365%. The allowance runs out at 23:59.
      Best to silence for this crew: Grinder (dose without it: 5%).
      Plan: wears Foam plugs during 23:45-00:15, 03:00-03:30 (dose with it: 40%).
        22:00-06:00  Grinding  8 h  365%
    """)
}

test "a plan stops at the shift's own ends, even in the same quarter hour" with scenarios {
  input = file_with("""
    area Yard
      background 70 dB
    machine Saw
      runs 07:02-07:04, 07:12-07:20, 15:17-15:18
      108 dB in Yard
    protector Ear muffs
      cuts 20 dB
    crew Days
      shift 07:10-15:20
      07:10-15:20 in Yard
    crew Long watch
      shift 07:10-07:05
      07:10-07:05 in Yard
    """)
  expect_report(input, """
    Silence first: Saw
      Days: 384% → 3%
      Long watch: 475% → 9%

    Days, 07:10-15:20: Over the limit
      Dose: 384%. The allowance runs out at 07:14.
      Best to silence for this crew: Saw (dose without it: 3%).
      Plan: wears Ear muffs during 07:10-07:30, 15:15-15:20 (dose with it: 7%).
        07:10-15:20  Yard  8 h 10 min  384%

    Long watch, 07:10-07:05: Over the limit
      Dose: 475%. The allowance runs out at 07:14.
      Best to silence for this crew: Saw (dose without it: 9%).
      Plan: wears Ear muffs during 07:10-07:30, 15:15-15:30, 07:00-07:05 (dose with it: 14%).
        07:10-07:05  Yard  23 h 55 min  475%
    """)
}

// --- Unmeasured time ---

test "a plan covers unmeasured time, and no protector makes it look safe" with scenarios {
  input = file_with("""
    area Track
      background 72 dB
    area Cabin
      background 55 dB
    machine Grinder
      runs 23:30-00:30, 03:00-03:20
      100 dB in Track
      not heard elsewhere
    machine Pump
      runs 04:00-04:30
    crew Night gang
      shift 22:00-06:00
      22:00-02:00 in Track: Grinding
      02:00-02:30 in Cabin: Break
      02:30-05:30 in Track: Welding
    crew Lookout
      shift 22:00-06:00
      wears Plugs during 22:00-01:00, 01:00-06:00
      22:00-06:00 in Track
    protector Plugs
      cuts 10 dB
    protector Bands
      cuts 10 dB
    """)
  expect_report(input, """
    Silence first: Grinder
      Night gang: at least 537% → at least 4%
      Lookout: at least 53% → unknown
      Some time is unmeasured, and measuring it could change this advice.

    Night gang, 22:00-06:00: Over the limit
      Dose: at least 537%. The allowance runs out at 23:44.
      Unmeasured for 1 h: Pump in Track; where the crew is 05:30-06:00.
      Best to silence for this crew: Grinder (dose without it: at least 4%).
      Plan: wears Plugs during 23:30-00:30, 03:00-03:30, 04:00-04:30, 05:30-06:00 (dose with it: at least 56%). Unmeasured time may need more.
        22:00-02:00  Grinding            4 h           402%
        02:00-02:30  Break            30 min            <1%
        02:30-05:30  Welding             3 h  at least 135%
        05:30-06:00  Place not given  30 min        unknown

    Lookout, 22:00-06:00: Not fully measured
      Dose: at least 53%.
      Protected for 8 h. Dose without protectors: at least 538%.
      Unmeasured for 30 min: Pump in Track.
      Best to silence for this crew: Grinder (dose without it: unknown).
        22:00-06:00  Track  8 h  at least 53%
    """)
}

test "unmeasured minutes get their quarter hours, and a crew's own wearing goes by the minute"
    with scenarios {
  yard = Yard {
    runs: "13:05-13:50",
    protectors: plugs_and_muffs,
    crew: "Fixers",
    day: """
      07:00-10:20 in Yard: Fixing
      10:25-15:00 in Yard: Cutting
      wears Ear muffs during 13:07-13:22
      """,
  }

  expect_report(yard.file(), """
    Silence first: Saw
      Fixers: at least 641% → at least 2%
      Some time is unmeasured, and measuring it could change this advice.

    Fixers, 07:00-15:00: Over the limit
      Dose: at least 641%. The allowance runs out by 13:24 at the latest.
      Protected for 15 min. Dose without protectors: at least 955%.
      Unmeasured for 5 min: where the crew is 10:20-10:25.
      Best to silence for this crew: Saw (dose without it: at least 2%).
      Plan: wears Foam plugs during 10:15-10:30, 13:00-14:00 (dose with it: at least 97%). Unmeasured time may need more.
        07:00-10:20  Fixing           3 h 20 min       1%
        10:20-10:25  Place not given       5 min  unknown
        10:25-15:00  Cutting          4 h 35 min     640%
    """)
}

test "the report warns of unmeasured time when no protector is enough" with scenarios {
  input = file_with("""
    area Pit
      background 102 dB
    protector Foam plugs
      cuts 10 dB
    crew Drillers
      shift 07:00-15:00
      07:00-14:20 in Pit
    """)
  expect_report(input, """
    Silencing a machine wouldn't lower a measured dose
      Some time is unmeasured, and measuring it could change this advice.

    Drillers, 07:00-15:00: Over the limit
      Dose: at least 4,656%. The allowance runs out at 07:09.
      Unmeasured for 40 min: where the crew is 14:20-15:00.
      No listed protector is enough: it takes at least 17 dB, worn all shift. Unmeasured time may need more.
        07:00-14:20  Pit              7 h 20 min   4,656%
        14:20-15:00  Place not given      40 min  unknown
    """)
}

test "a plan keeps the muffs that are worn beside an unmeasured rig" with scenarios {
  input = file_with("""
    area Yard
      background 70 dB
    machine Piling rig
      runs 08:00-12:00
    machine Saw
      runs 13:00-14:00
      95 dB in Yard
    protector Muffs
      cuts 30 dB
    protector Plugs
      cuts 5 dB
    crew Pilers
      shift 07:00-15:00
      07:00-15:00 in Yard
      wears Muffs during 08:00-12:00
    """)
  expect_report(input, """
    Silence first: Saw
      Pilers: at least 127% → at least 1%
      Some time is unmeasured, and measuring it could change this advice.

    Pilers, 07:00-15:00: Over the limit
      Dose: at least 127%. The allowance runs out by 13:47 at the latest.
      Protected for 4 h. Dose without protectors: at least 129%.
      Unmeasured for 4 h: Piling rig in Yard.
      Best to silence for this crew: Saw (dose without it: at least 1%).
      Plan: wears Muffs during 08:00-12:00, 13:00-14:00 (dose with it: at least 1%). Unmeasured time may need more.
        07:00-15:00  Yard  8 h  at least 127%
    """)
}

test "only what's worn in an unmeasured minute sets a floor, and the first of equals is taken"
    with scenarios {
  input = file_with("""
    area Yard
      background 70 dB
    machine Saw
      runs 13:00-14:00
      95 dB in Yard
    protector Helmet
      cuts 30 dB
    protector Bands
      cuts 15 dB
    protector Muffs
      cuts 15 dB
    protector Plugs
      cuts 5 dB
    crew Up to the gap
      shift 07:00-15:00
      07:00-10:00 in Yard
      10:30-15:00 in Yard
      wears Helmet during 09:00-10:00, 10:30-11:00
    crew One minute in
      shift 07:00-15:00
      07:00-10:00 in Yard
      10:30-15:00 in Yard
      wears Helmet during 09:00-10:01
      wears Plugs during 10:01-10:30
    crew Equal cuts
      shift 07:00-15:00
      07:00-10:00 in Yard
      10:30-15:00 in Yard
      wears Muffs during 10:00-10:30
      wears Helmet during 10:30-11:00
    """)
  expect_report(input, """
    Silence first: Saw
      Up to the gap: at least 128% → at least 2%
      One minute in: at least 128% → at least 2%
      Equal cuts: at least 128% → at least 2%
      Some time is unmeasured, and measuring it could change this advice.

    Up to the gap, 07:00-15:00: Over the limit
      Dose: at least 128%. The allowance runs out by 13:46 at the latest.
      Protected for 1 h 30 min. Dose without protectors: at least 128%.
      Unmeasured for 30 min: where the crew is 10:00-10:30.
      Best to silence for this crew: Saw (dose without it: at least 2%).
      Plan: wears Plugs during 10:00-10:30, 13:00-14:00 (dose with it: at least 42%). Unmeasured time may need more.
        07:00-10:00  Yard                    3 h       1%
        10:00-10:30  Place not given      30 min  unknown
        10:30-15:00  Yard             4 h 30 min     128%

    One minute in, 07:00-15:00: Over the limit
      Dose: at least 128%. The allowance runs out by 13:46 at the latest.
      Protected for 1 h 30 min. Dose without protectors: at least 128%.
      Unmeasured for 30 min: where the crew is 10:00-10:30.
      Best to silence for this crew: Saw (dose without it: at least 2%).
      Plan: wears Helmet during 10:00-10:30, 13:00-14:00 (dose with it: at least 2%). Unmeasured time may need more.
        07:00-10:00  Yard                    3 h       1%
        10:00-10:30  Place not given      30 min  unknown
        10:30-15:00  Yard             4 h 30 min     128%

    Equal cuts, 07:00-15:00: Over the limit
      Dose: at least 128%. The allowance runs out by 13:46 at the latest.
      Protected for 1 h. Dose without protectors: at least 128%.
      Unmeasured for 30 min: where the crew is 10:00-10:30.
      Best to silence for this crew: Saw (dose without it: at least 2%).
      Plan: wears Bands during 10:00-10:30, 13:00-14:00 (dose with it: at least 6%). Unmeasured time may need more.
        07:00-10:00  Yard                    3 h       1%
        10:00-10:30  Place not given      30 min  unknown
        10:30-15:00  Yard             4 h 30 min     128%
    """)
}

test "a plan may be stronger than its floor, and keeps to it when it's for all shift"
    with scenarios {
  input = file_with("""
    area Yard
      background 70 dB
    area Shop
      background 84.9 dB
    machine Pump
      runs 08:00-08:10
    machine Saw
      runs 13:00-14:00
      108 dB in Yard
      not heard elsewhere
    protector Plugs
      cuts 5 dB
    protector Bands
      cuts 10 dB
    protector Muffs
      cuts 20 dB
    crew Cutters
      shift 07:00-15:00
      07:00-15:00 in Yard
      wears Bands during 08:00-08:10
    crew Joiners
      shift 06:00-18:00
      06:00-18:00 in Shop
      wears Bands during 08:00-08:10
    """)
  expect_report(input, """
    Silence first: Saw
      Cutters: at least 2,542% → at least 3%
      1 crew would still be over the limit.
      Some time is unmeasured, and measuring it could change this advice.

    Cutters, 07:00-15:00: Over the limit
      Dose: at least 2,542%. The allowance runs out by 13:02 at the latest.
      Protected for 10 min. Dose without protectors: at least 2,542%.
      Unmeasured for 10 min: Pump in Yard.
      Best to silence for this crew: Saw (dose without it: at least 3%).
      Plan: wears Muffs during 08:00-08:15, 13:00-14:00 (dose with it: at least 27%). Unmeasured time may need more.
        07:00-15:00  Yard  8 h  at least 2,542%

    Joiners, 06:00-18:00: Over the limit
      Dose: at least 144%. The allowance runs out by 14:20 at the latest.
      Protected for 10 min. Dose without protectors: at least 146%.
      Unmeasured for 10 min: Pump in Shop.
      Plan: wears Bands during 06:00-18:00 (dose with it: at least 14%). Unmeasured time may need more.
        06:00-18:00  Shop  12 h  at least 144%
    """)
}
