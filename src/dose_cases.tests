// Whole reports, for their doses, verdicts and advice.
import server/scenarios
import ./command { expect_report }
import ./fixtures { cutters_wearing, file_with }

test "a crew that needs its protector is within the limit only if protected" with scenarios {
  input = cutters_wearing("wears Ear muffs during 13:00-14:00")
  expect_report(input, """
    Silence first: Saw
      Cutters: 15% → 3%

    Cutters, 07:00-15:00: Within the limit only if protected
      Dose: 15%.
      Protected for 1 h. Dose without protectors: 1,273%.
      Best to silence for this crew: Saw (dose without it: 3%).
        07:00-15:00  Yard  8 h  15%
    """)
}

test "the advice follows the doses at the ear" with scenarios {
  input = file_with("""
    area Yard
      background 70 dB
    area Shop
      background 70 dB
    machine Saw
      runs 13:00-14:00
      105 dB in Yard
      not heard elsewhere
    machine Planer
      runs 08:00-10:00
      88 dB in Shop
      not heard elsewhere
    protector Plugs
      cuts 10 dB
    protector Ear muffs
      cuts 20 dB
    crew Cutters
      shift 07:00-15:00
      07:00-15:00 in Yard
      wears Ear muffs during 13:00-14:00
    crew Joiners
      shift 07:00-15:00
      07:00-15:00 in Shop
      wears Plugs during 08:00-08:30
      wears Ear muffs during 08:30-09:00
    """)
  expect_report(input, """
    Silence first: Planer
      Joiners: 29% → 3%

    Cutters, 07:00-15:00: Within the limit only if protected
      Dose: 15%.
      Protected for 1 h. Dose without protectors: 1,273%.
      Best to silence for this crew: Saw (dose without it: 3%).
        07:00-15:00  Yard  8 h  15%

    Joiners, 07:00-15:00: Within the limit
      Dose: 29%.
      Protected for 1 h. Dose without protectors: 53%.
      Best to silence for this crew: Planer (dose without it: 3%).
        07:00-15:00  Shop  8 h  29%
    """)
}
