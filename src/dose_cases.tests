// Whole reports, for their doses, verdicts and advice.
import server/scenarios
import ./command { expect_report }
import ./fixtures { cutters_wearing, file_with }

// --- Verdicts ---

test "exactly 100% is within the limit, and a minute more is over" with scenarios {
  input = file_with("""
    area Shop
      background 85 dB
    area Office
      background 70 dB
    crew On time
      shift 07:00-15:00
      07:00-15:00 in Shop
    crew A minute late
      shift 07:00-15:01
      07:00-15:01 in Shop
    crew Watch
      shift 00:00-24:00
      00:00-24:00 in Office
    """)
  expect_report(input, """
    Silencing a machine wouldn't lower a measured dose

    On time, 07:00-15:00: Within the limit
      Dose: 100%.
        07:00-15:00  Shop  8 h  100%

    A minute late, 07:00-15:01: Over the limit
      Dose: over 100%. The allowance runs out at 15:00.
        07:00-15:01  Shop  8 h 1 min  over 100%

    Watch, 00:00-24:00: Within the limit
      Dose: 9%.
        00:00-24:00  Office  24 h  9%
    """)
}

test "a peak counts only by its dose, so a minute at 130 dB can be within the limit"
    with scenarios {
  input = """
    limit 90 dB for 8 h
    exchange 5 dB
    area Yard
      background 70 dB
    machine Cartridge gun
      runs 10:00-10:01
      130 dB in Yard
    crew Fixers
      shift 07:00-15:00
      07:00-15:00 in Yard
    """
  heading = """
    Daily noise dose
    100% is 90 dB for 8 h. Every extra 5 dB halves the allowed time.
    """
  findings = """
    Silence first: Cartridge gun
      Fixers: 60% → 6%

    Fixers, 07:00-15:00: Within the limit
      Dose: 60%.
      Best to silence for this crew: Cartridge gun (dose without it: 6%).
        07:00-15:00  Yard  8 h  60%
    """
  expect_report(input, findings, heading)
}

test "a crew that needs its protector is within the limit only if protected" with scenarios {
  input = cutters_wearing("wears Ear muffs during 13:00-14:00")
  expect_report(input, """
    Silence first: Saw
      Cutters: 15% → 3%

    Cutters, 07:00-15:00: Within the limit only if protected
      Dose: 15%.
      Protected for 1 h. Dose without protectors: 1,273%.
      Best to silence for this crew: Saw (dose without it: 3%).
        07:00-15:00  Yard  8 h  15%
    """)
}

// --- The machine to silence ---

test "at a 5 dB exchange, a lone machine comes before either of two that run together"
    with scenarios {
  input = """
    site Beech Wood, Monday
    limit 90 dB for 8 h
    exchange 5 dB
    area Yard
      background 60 dB
    machine Twin 1
      runs 08:00-09:00
      105 dB in Yard
    machine Twin 2
      runs 08:00-09:00
      105 dB in Yard
    machine Chipper
      runs 12:00-12:45
      105 dB in Yard
    machine Spare
      runs never
    crew Fellers
      shift 07:00-15:00
      07:00-08:00 in Yard: Marking
      08:00-09:00 in Yard: Felling
      09:00-15:00 in Yard: Clearing
    """
  heading = """
    Daily noise dose: Beech Wood, Monday
    100% is 90 dB for 8 h. Every extra 5 dB halves the allowed time.
    """
  findings = """
    Silence first: Chipper
      Fellers: 228% → 153%
      1 crew would still be over the limit.

    Fellers, 07:00-15:00: Over the limit
      Dose: 228%. The allowance runs out at 08:39.
      Felling takes 1 h, and outweighs 7 h of quieter tasks.
      Best to silence for this crew: Chipper (dose without it: 153%).
        07:00-08:00  Marking   1 h   <1%
        08:00-09:00  Felling   1 h  152%
        09:00-15:00  Clearing  6 h   76%
    """
  expect_report(input, findings, heading)
}

test "any help for a crew that's over comes before a large saving for one that isn't"
    with scenarios {
  input = file_with("""
    area Shop
      background 88 dB
    area Yard
      background 70 dB
    machine Saw
      runs 09:00-10:00
      93 dB in Yard
      not heard elsewhere
    machine Radio
      runs 07:00-15:00
      50 dB in Shop
      not heard elsewhere
    crew Fitters
      shift 07:00-15:00
      07:00-15:00 in Shop
    crew Cutters
      shift 07:00-15:00
      07:00-15:00 in Yard
    """)
  expect_report(input, """
    Silence first: Radio
      Fitters: lower by less than 1%
      1 crew would still be over the limit.

    Fitters, 07:00-15:00: Over the limit
      Dose: 200%. The allowance runs out at 10:59.
      Best to silence for this crew: Radio (dose without it: 200%).
        07:00-15:00  Shop  8 h  200%

    Cutters, 07:00-15:00: Within the limit
      Dose: 83%.
      Best to silence for this crew: Saw (dose without it: 3%).
        07:00-15:00  Yard  8 h  83%
    """)
}

test "a dose without a machine stays a lower bound, even if nothing else is unmeasured"
    with scenarios {
  input = file_with("""
    area Yard
      background 60 dB
    area Cabin
      background 55 dB
    machine Saw
      runs 07:00-15:00
      91 dB in Yard
    crew Cutters
      shift 07:00-15:00
      07:00-11:00 in Yard
      11:00-15:00 in Cabin
    """)
  expect_report(input, """
    Silence first: Saw
      Cutters: at least 200% → unknown
      Some time is unmeasured, and measuring it could change this advice.

    Cutters, 07:00-15:00: Over the limit
      Dose: at least 200%. The allowance runs out at 08:59.
      Unmeasured for 4 h: Saw in Cabin.
      Best to silence for this crew: Saw (dose without it: unknown).
        07:00-11:00  Yard   4 h     200%
        11:00-15:00  Cabin  4 h  unknown
    """)
}

test "the advice follows the doses at the ear" with scenarios {
  input = file_with("""
    area Yard
      background 70 dB
    area Shop
      background 70 dB
    machine Saw
      runs 13:00-14:00
      105 dB in Yard
      not heard elsewhere
    machine Planer
      runs 08:00-10:00
      88 dB in Shop
      not heard elsewhere
    protector Plugs
      cuts 10 dB
    protector Ear muffs
      cuts 20 dB
    crew Cutters
      shift 07:00-15:00
      07:00-15:00 in Yard
      wears Ear muffs during 13:00-14:00
    crew Joiners
      shift 07:00-15:00
      07:00-15:00 in Shop
      wears Plugs during 08:00-08:30
      wears Ear muffs during 08:30-09:00
    """)
  expect_report(input, """
    Silence first: Planer
      Joiners: 29% → 3%

    Cutters, 07:00-15:00: Within the limit only if protected
      Dose: 15%.
      Protected for 1 h. Dose without protectors: 1,273%.
      Best to silence for this crew: Saw (dose without it: 3%).
        07:00-15:00  Yard  8 h  15%

    Joiners, 07:00-15:00: Within the limit
      Dose: 29%.
      Protected for 1 h. Dose without protectors: 53%.
      Best to silence for this crew: Planer (dose without it: 3%).
        07:00-15:00  Shop  8 h  29%
    """)
}
