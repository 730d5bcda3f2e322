// Tests the messages for mistakes in the site file, as the command prints them.
import server/scenarios
import ./command { expect_mistake, expect_report }
import ./fixtures { Yard, cutters_wearing, empty_yard, file_with }

test "an afternoon that's written as 1:00 is refused, and as 13:00 is counted" with scenarios {
  advice = "needs two digits for each hour, on the 24-hour clock: 1 pm is `13:00`, and 1 am `01:00`"
  expect_mistake(Yard { runs: "1:00-2:00" }.file(), "line 6: `1:00-2:00` {advice}")

  short_shift = Yard { shift: "07:00-3:00", day: "07:00-15:00 in Yard" }
  expect_mistake(short_shift.file(), "line 9: `07:00-3:00` {advice}")

  expect_report(Yard { runs: "13:00-14:00" }.file(), """
    Silence first: Saw
      Cutters: 1,273% → 3%

    Cutters, 07:00-15:00: Over the limit
      Dose: 1,273%. The allowance runs out at 13:04.
      Best to silence for this crew: Saw (dose without it: 3%).
        07:00-15:00  Yard  8 h  1,273%
    """)
}

test "a background that's just too loud to count is refused" with scenarios {
  expect_mistake(
    empty_yard("181.01 dB"),
    "line 3: the sources in `Yard` add up to 181.0 dB, which halves the allowed time more than 32 "
      + "times: check them, the limit and the exchange rate",
  )
}

const kettle_site = file_with("""
  area Yard
    background 70 dB
  area Cabin
    background 55 dB
  machine Breaker
    runs 08:00-12:00
    105 dB in Yard
  #machine Kettle
    runs 10:00-10:05
    not heard elsewhere
  crew Office
    shift 07:00-15:00
    07:00-15:00 in Cabin
  """)

fn stray_line(line_number: Int, comment: Str) -> Text {
  "line {line_number}: this line is under `{comment}`, which reads as a commented-out heading: "
    + "comment out its lines too, or reword the comment"
}

test "the lines of a commented-out heading don't join the section above" with scenarios {
  expect_mistake(kettle_site, stray_line(11, "#machine Kettle"))

  no_cabin = file_with("""
    area Yard
    # area Cabin
      background 55 dB
    crew Cutters
      shift 07:00-15:00
      07:00-15:00 in Yard
    """)
  expect_mistake(no_cabin, stray_line(5, "# area Cabin"))

  // A comment may hold anything, so it's quoted in a way that's safe for a terminal.
  expect_mistake(kettle_site.replace("Kettle", "\u{1b}[2J"), stray_line(11, `#machine \x1b[2J`))
}

test "a direction mark that comes from the file is still shown escaped" with scenarios {
  expect_mistake(
    kettle_site.replace("Kettle", "a\u{200e}b\u{202e}"),
    stray_line(11, `#machine a\xe2\x80\x8eb\xe2\x80\xae`),
  )
}

test "a whole section can be commented out, and other comments stand anywhere" with scenarios {
  input = kettle_site
    .replace("  105 dB", "  # machines like this one were measured on Monday\n\n  105 dB")
    .replace("  runs 10:00", "#  runs 10:00")
    .replace("  not heard", "#  not heard")
  expect_report(
    "{input}\n# crew Visitors\n",
    """
      Silencing a machine wouldn't lower a measured dose
        Some time is unmeasured, and measuring it could change this advice.

      Office, 07:00-15:00: Not fully measured
        Dose: unknown.
        Unmeasured for 4 h: Breaker in Cabin.
          07:00-15:00  Cabin  8 h  unknown
      """,
  )
}

test "a mistake about a protector names its line" with scenarios {
  expect_mistake(
    cutters_wearing("wears Plugs during 13:00-14:00\nwears Ear muffs during 13:59-15:00"),
    "line 18: 13:59-15:00 overlaps the wearing of `Plugs`, 13:00-14:00",
  )
  expect_mistake(
    cutters_wearing("wears Foam during 13:00-14:00"),
    "line 17: no protector is named `Foam`",
  )

  commented = cutters_wearing("wears Plugs during 13:00-14:00")
    .replace("protector Helmet", "protector Bands\n# protector Helmet")
  expect_mistake(commented, stray_line(10, "# protector Helmet"))
}

test "whatever a message quotes, the only unsafe character that's printed is the name's mark" {
  for code in 0..=0x10ffff {
    c = Char.of(u32(code)) else continue

    // A tab is kept, but the file's own are spaces by the time that a message quotes them.
    if not c.is_unsafe_to_print() or c == '\t' { continue }
    printed = Mistake { line_number: 1, message: "{c} `קו` 2{c}", name: "קו" }.safe_message()
    expect printed.char_list().filter(shown => shown.is_unsafe_to_print()) == ['\u{200e}']
    expect printed.contains("`קו\u{200e}` 2")
  }
}

test "a character that a name may hold is printed as it is, so that the name is still found" {
  for code in 0..=0x10ffff {
    c = Char.of(u32(code)) else continue
    if c.is_unsafe_to_print() { continue }
    mistake = Mistake { line_number: 1, message: "`ק{c}` 2", name: "ק{c}" }
    expect mistake.safe_message() == "`ק{c}\u{200e}` 2"
  }
}
