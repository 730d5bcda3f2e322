// These tests run the real main on a simulated machine.
import server/scenarios { CommandResult, read_file, run_command, write_file }
import ./fixtures { Yard, cutters_wearing, file_with }
import ./model { Sketch }

const example: Str = embed "../examples/mill-lane.txt"
const example_report: Str = embed "../examples/mill-lane-report.txt"
const example_chart: Str = embed "../examples/mill-lane.svg"
const protected_example: Str = embed "../examples/old-dairy.txt"
const protected_report: Str = embed "../examples/old-dairy-report.txt"
const protected_chart: Str = embed "../examples/old-dairy.svg"

fn with_tool(scene: fn()) {
  scenarios.run(main, autostart: false, files: [("site", example)], scene)
}

const usual_heading =
  "Daily noise dose\n100% is 85 dB for 8 h. Every extra 3 dB halves the allowed time."

// Checks the whole text report of a site file.
fn expect_report(input: Str, findings: Str, heading: Str = usual_heading) {
  with_tool(() => {
    expect run_command("- --text", input) == CommandResult { stdout: "{heading}\n\n{findings}\n" }
  })
}

// Checks that a site file gives just this message, in place of either the chart or the report.
fn expect_mistake(input: Str, message: Str) {
  refusal = CommandResult { exit_code: 1, stderr: "noisedose: {message}\n" }
  with_tool(() => {
    expect run_command("-", input) == refusal
    expect run_command("- --text", input) == refusal
  })
}

test "the report is printed or saved, from a file or standard input" with scenarios {
  with_tool(() => {
    expect run_command("site --text") == CommandResult { stdout: example_report }
    expect run_command("- --text", input: example) == CommandResult { stdout: example_report }
    expect run_command("site --text -o saved") == CommandResult {}
    expect read_file("saved") == example_report
  })
}

test "the example's chart is the one in the README" with scenarios {
  with_tool(() => {
    expect run_command("site") == CommandResult { stdout: example_chart }
  })
}

test "the example with protectors gives its stored report and chart" with scenarios {
  with_tool(() => {
    expect run_command("- --text", input: protected_example)
      == CommandResult { stdout: protected_report }
    expect run_command("-", input: protected_example) == CommandResult { stdout: protected_chart }
  })
}

test "a mistake names its line, and leaves the output alone" with scenarios {
  with_tool(() => {
    write_file("saved", "yesterday")
    expect run_command("- -o saved", input: example.replace("101 dB in Yard", "101 dB in Yrad"))
      == CommandResult { exit_code: 1, stderr: "noisedose: line 16: no area is named `Yrad`\n" }
    expect read_file("saved") == "yesterday"

    write_file("binary", [255, 254])
    expect run_command("binary")
      == CommandResult { exit_code: 1, stderr: "noisedose: the file isn't UTF-8 text\n" }
  })
}

test "a missing file is reported, and the site file is never overwritten" with scenarios {
  with_tool(() => {
    expect run_command("x")
      == CommandResult { exit_code: 2, stderr: "noisedose: \"x\": no such file or folder\n" }
    expect run_command("site -o ./site").exit_code == 2
    expect read_file("site") == example
  })
}

test "the site file isn't overwritten when it comes by standard input" with scenarios {
  with_tool(() => {
    expect run_command("- -o site", input: example)
      == CommandResult { exit_code: 2, stderr: "noisedose: --out is the site file (see --help)\n" }
    expect read_file("site") == example
  })
}

test "a damaged file is refused or reported on, without a panic" (position: u16, new_byte: u8?) {
  var input = copy each(example, protected_example).bytes
  index = Int(position) % input.size
  if new_byte is some(byte) { input[index] = byte } else { input.truncate(index) }
  damaged = site_file.parse(input.utf8_lossy()) catch _ { return }
  survey = Survey(damaged)
  expect report.write(survey).starts_with("Daily noise dose")
  expect chart.draw(survey).ends_with("</svg>\n")
}

// Hebrew and Arabic letters to stand for those that a sketch's names begin with.
const right_to_left: List<(Char, Char)> = [
  ('A', 'ح'),
  ('M', 'מ'),
  ('P', 'ג'),
  ('C', 'ف'),
  ('T', 'ת'),
]

// A viewer keeps going from right to left after such a letter, through any figures and other such
// names, until a Latin letter, a left-to-right mark or a new line. So one of those has to come next
// after the name's own digit.
fn expect_names_stand_alone(output: Str) {
  var digits_in_name: Int? = none
  for c in output.replace("&lt;", "<").chars {
    if right_to_left.any(((_, letter)) => letter == c) {
      expect digits_in_name is none
      digits_in_name = 0
    } else if c is 'a'..='z' | 'A'..='Z' | '\u{200e}' | '\n' {
      digits_in_name = none
    } else if c.is_digit() and digits_in_name is some(count) {
      expect count == 0
      digits_in_name = 1
    }
  }
}

fn in_right_to_left(text: Str) -> Text {
  var changed = copy text
  for (latin, letter) in right_to_left { changed = changed.replace("{latin}", "{letter}") }
  changed
}

test "a right-to-left name moves no figure, and no other name" (sketch: Sketch) {
  survey = Survey(site_file.parse(in_right_to_left(sketch.file())))
  expect_names_stand_alone(chart.draw(survey))
  var text = report.write(survey)
  expect_names_stand_alone(text)

  // Nothing else about the report changes.
  for (latin, letter) in right_to_left { text = text.replace("{letter}", "{latin}") }
  expect text.replace("\u{200e}", "") == report.write(Survey(sketch.site()))
}

test "an afternoon that's written as 1:00 is refused, and as 13:00 is counted" with scenarios {
  advice = "needs two digits for each hour, on the 24-hour clock: 1 pm is `13:00`, and 1 am `01:00`"
  expect_mistake(Yard { runs: "1:00-2:00" }.file(), "line 6: `1:00-2:00` {advice}")

  short_shift = Yard { shift: "07:00-3:00", day: "07:00-15:00 in Yard" }
  expect_mistake(short_shift.file(), "line 9: `07:00-3:00` {advice}")

  expect_report(Yard { runs: "13:00-14:00" }.file(), """
    Silence first: Saw
      Cutters: 1,273% → 3%

    Cutters, 07:00-15:00: Over the limit
      Dose: 1,273%. The allowance runs out at 13:04.
      Best to silence for this crew: Saw (dose without it: 3%).
        07:00-15:00  Yard  8 h  1,273%
    """)
}

const kettle_site = file_with("""
  area Yard
    background 70 dB
  area Cabin
    background 55 dB
  machine Breaker
    runs 08:00-12:00
    105 dB in Yard
  #machine Kettle
    runs 10:00-10:05
    not heard elsewhere
  crew Office
    shift 07:00-15:00
    07:00-15:00 in Cabin
  """)

fn stray_line(line_number: Int, comment: Str) -> Text {
  "line {line_number}: this line is under `{comment}`, which reads as a commented-out heading: "
    + "comment out its lines too, or reword the comment"
}

test "the lines of a commented-out heading don't join the section above" with scenarios {
  expect_mistake(kettle_site, stray_line(11, "#machine Kettle"))

  no_cabin = file_with("""
    area Yard
    # area Cabin
      background 55 dB
    crew Cutters
      shift 07:00-15:00
      07:00-15:00 in Yard
    """)
  expect_mistake(no_cabin, stray_line(5, "# area Cabin"))

  // A comment may hold anything, so it's quoted in a way that's safe for a terminal.
  expect_mistake(kettle_site.replace("Kettle", "\u{1b}[2J"), stray_line(11, `#machine \x1b[2J`))
}

test "a whole section can be commented out, and other comments stand anywhere" with scenarios {
  input = kettle_site
    .replace("  105 dB", "  # machines like this one were measured on Monday\n\n  105 dB")
    .replace("  runs 10:00", "#  runs 10:00")
    .replace("  not heard", "#  not heard")
  expect_report(
    "{input}\n# crew Visitors\n",
    """
      Silencing a machine wouldn't lower a measured dose
        Some time is unmeasured, and measuring it could change this advice.

      Office, 07:00-15:00: Not fully measured
        Dose: unknown.
        Unmeasured for 4 h: Breaker in Cabin.
          07:00-15:00  Cabin  8 h  unknown
      """,
  )
}

test "a crew that needs its protector is within the limit only if protected" with scenarios {
  input = cutters_wearing("wears Ear muffs during 13:00-14:00")
  expect_report(input, """
    Silence first: Saw
      Cutters: 15% → 3%

    Cutters, 07:00-15:00: Within the limit only if protected
      Dose: 15%.
      Protected for 1 h. Dose without protectors: 1,273%.
      Best to silence for this crew: Saw (dose without it: 3%).
        07:00-15:00  Yard  8 h  15%
    """)
}

test "a protector that goes on late leaves the crew over, and the plan replaces it" with scenarios {
  input = cutters_wearing("wears Helmet during 13:05-14:00")
  expect_report(input, """
    Silence first: Saw
      Cutters: 110% → 3%

    Cutters, 07:00-15:00: Over the limit
      Dose: 110%. The allowance runs out at 13:04.
      Protected for 55 min. Dose without protectors: 1,273%.
      Best to silence for this crew: Saw (dose without it: 3%).
      Plan: wears Ear muffs during 13:00-14:00 (dose with it: 15%).
        07:00-15:00  Yard  8 h  110%
    """)
}

test "a plan covers unmeasured time, and no protector makes it look safe" with scenarios {
  input = file_with("""
    area Track
      background 72 dB
    area Cabin
      background 55 dB
    machine Grinder
      runs 23:30-00:30, 03:00-03:20
      100 dB in Track
      not heard elsewhere
    machine Pump
      runs 04:00-04:30
    crew Night gang
      shift 22:00-06:00
      22:00-02:00 in Track: Grinding
      02:00-02:30 in Cabin: Break
      02:30-05:30 in Track: Welding
    crew Lookout
      shift 22:00-06:00
      wears Plugs during 22:00-01:00, 01:00-06:00
      22:00-06:00 in Track
    protector Plugs
      cuts 10 dB
    protector Bands
      cuts 10 dB
    """)
  expect_report(input, """
    Silence first: Grinder
      Night gang: at least 537% → at least 4%
      Lookout: at least 53% → unknown
      Some time is unmeasured, and measuring it could change this advice.

    Night gang, 22:00-06:00: Over the limit
      Dose: at least 537%. The allowance runs out at 23:44.
      Unmeasured for 1 h: Pump in Track; where the crew is 05:30-06:00.
      Best to silence for this crew: Grinder (dose without it: at least 4%).
      Plan: wears Plugs during 23:30-00:30, 03:00-03:30, 04:00-04:30, 05:30-06:00 (dose with it: at least 56%). Unmeasured time may need more.
        22:00-02:00  Grinding            4 h           402%
        02:00-02:30  Break            30 min            <1%
        02:30-05:30  Welding             3 h  at least 135%
        05:30-06:00  Place not given  30 min        unknown

    Lookout, 22:00-06:00: Not fully measured
      Dose: at least 53%.
      Protected for 8 h. Dose without protectors: at least 538%.
      Unmeasured for 30 min: Pump in Track.
      Best to silence for this crew: Grinder (dose without it: unknown).
        22:00-06:00  Track  8 h  at least 53%
    """)
}

test "a plan may take all shift, or more than any protector cuts" with scenarios {
  input = file_with("""
    area Hall
      background 84 dB
    area Pit
      background 101.5 dB
    area Shop
      background 85 dB
    area Cabin
      background 55 dB
    protector Plugs
      cuts 12.5 dB
    crew Packers
      shift 06:00-18:00
      06:00-18:00 in Hall
    crew Drillers
      shift 07:00-15:00
      07:00-15:00 in Pit
    crew Fitters
      shift 07:00-17:00
      07:00-12:00 in Shop
      12:00-13:00 in Cabin
      13:00-17:00 in Shop
    """)
  expect_report(input, """
    Silencing a machine wouldn't lower a measured dose

    Packers, 06:00-18:00: Over the limit
      Dose: 119%. The allowance runs out at 16:04.
      Plan: wears Plugs during 06:00-18:00 (dose with it: 7%).
        06:00-18:00  Hall  12 h  119%

    Drillers, 07:00-15:00: Over the limit
      Dose: 4,525%. The allowance runs out at 07:10.
      No listed protector is enough: it takes at least 17 dB, worn all shift.
        07:00-15:00  Pit  8 h  4,525%

    Fitters, 07:00-17:00: Over the limit
      Dose: 113%. The allowance runs out at 15:59.
      Plan: wears Plugs during 07:00-12:00, 13:00-17:00 (dose with it: 6%).
        07:00-12:00  Shop   5 h  63%
        12:00-13:00  Cabin  1 h  <1%
        13:00-17:00  Shop   4 h  50%
    """)
}

const plugs_and_muffs = "protector Foam plugs\ncuts 10 dB\nprotector Ear muffs\ncuts 20 dB"

test "a two-minute job gets its whole quarter hour" with scenarios {
  yard = Yard {
    background: "78 dB",
    machine: "Cartridge gun",
    runs: "13:10-13:12",
    level: "118 dB",
    protectors: plugs_and_muffs,
    crew: "Fixers",
  }

  expect_report(yard.file(), """
    Silence first: Cartridge gun
      Fixers: 873% → 20%

    Fixers, 07:00-15:00: Over the limit
      Dose: 873%. The allowance runs out at 13:10.
      Best to silence for this crew: Cartridge gun (dose without it: 20%).
      Plan: wears Ear muffs during 13:00-13:15 (dose with it: 28%).
        07:00-15:00  Yard  8 h  873%
    """)
}

test "a rig that starts and stops gets one stretch" with scenarios {
  yard = Yard {
    machine: "Piler",
    runs: "08:00-08:03, 08:07-08:10, 08:14-08:17, 08:21-08:24, 08:28-08:31, 08:35-08:38\n"
      + "runs 08:42-08:45, 08:49-08:52, 08:56-08:59, 09:03-09:06, 09:10-09:13, 09:17-09:20",
    protectors: plugs_and_muffs,
    crew: "Pilers",
    shift: "07:30-16:00",
    day: "07:30-16:00 in Yard: Piling",
  }

  expect_report(yard.file(), """
    Silence first: Piler
      Pilers: 765% → 3%

    Pilers, 07:30-16:00: Over the limit
      Dose: 765%. The allowance runs out at 08:08.
      Best to silence for this crew: Piler (dose without it: 3%).
      Plan: wears Foam plugs during 08:00-09:30 (dose with it: 78%).
        07:30-16:00  Piling  8 h 30 min  765%
    """)
}

test "a time that's on a quarter hour stays, and stretches that meet are joined" with scenarios {
  yard = Yard {
    background: "76 dB",
    runs: "09:00-09:15, 10:14-10:16, 10:45-10:46, 11:14-11:15",
    protectors: plugs_and_muffs,
    crew: "Fixers",
  }

  expect_report(yard.file(), """
    Silence first: Saw
      Fixers: 415% → 13%

    Fixers, 07:00-15:00: Over the limit
      Dose: 415%. The allowance runs out at 09:04.
      Best to silence for this crew: Saw (dose without it: 13%).
      Plan: wears Foam plugs during 09:00-09:15, 10:00-10:30, 10:45-11:15 (dose with it: 51%).
        07:00-15:00  Yard  8 h  415%
    """)
}

test "a weaker protector may be enough for whole quarter hours" with scenarios {
  yard = Yard {
    background: "84.7 dB",
    runs: "08:05-08:10, 10:05-10:10, 12:05-12:10, 14:05-14:10",
    level: "100 dB",
    protectors: plugs_and_muffs,
    crew: "Fixers",
  }

  expect_report(yard.file(), """
    Silence first: Saw
      Fixers: 227% → 93%

    Fixers, 07:00-15:00: Over the limit
      Dose: 227%. The allowance runs out at 10:09.
      Best to silence for this crew: Saw (dose without it: 93%).
      Plan: wears Foam plugs during 08:00-08:15, 10:00-10:15, 12:00-12:15, 14:00-14:15 (dose with it: 96%).
        07:00-15:00  Yard  8 h  227%
    """)
}

test "a plan's quarter hours may cross midnight" with scenarios {
  yard = Yard {
    background: "72 dB",
    machine: "Grinder",
    runs: "23:50-00:05, 03:01-03:20",
    level: "102 dB",
    protectors: plugs_and_muffs,
    crew: "Night gang",
    shift: "22:00-06:00",
    day: "22:00-06:00 in Yard: Grinding",
  }

  expect_report(yard.file(), """
    Silence first: Grinder
      Night gang: 365% → 5%

    Night gang, 22:00-06:00: Over the limit
      Dose: 365%. The allowance runs out at 23:59.
      Best to silence for this crew: Grinder (dose without it: 5%).
      Plan: wears Foam plugs during 23:45-00:15, 03:00-03:30 (dose with it: 40%).
        22:00-06:00  Grinding  8 h  365%
    """)
}

test "unmeasured minutes get their quarter hours, and a crew's own wearing goes by the minute"
    with scenarios {
  yard = Yard {
    runs: "13:05-13:50",
    protectors: plugs_and_muffs,
    crew: "Fixers",
    day: """
      07:00-10:20 in Yard: Fixing
      10:25-15:00 in Yard: Cutting
      wears Ear muffs during 13:07-13:22
      """,
  }

  expect_report(yard.file(), """
    Silence first: Saw
      Fixers: at least 641% → at least 2%
      Some time is unmeasured, and measuring it could change this advice.

    Fixers, 07:00-15:00: Over the limit
      Dose: at least 641%. The allowance runs out by 13:24 at the latest.
      Protected for 15 min. Dose without protectors: at least 955%.
      Unmeasured for 5 min: where the crew is 10:20-10:25.
      Best to silence for this crew: Saw (dose without it: at least 2%).
      Plan: wears Foam plugs during 10:15-10:30, 13:00-14:00 (dose with it: at least 97%). Unmeasured time may need more.
        07:00-10:20  Fixing           3 h 20 min       1%
        10:20-10:25  Place not given       5 min  unknown
        10:25-15:00  Cutting          4 h 35 min     640%
    """)
}

test "the report warns of unmeasured time when no protector is enough" with scenarios {
  input = file_with("""
    area Pit
      background 102 dB
    protector Foam plugs
      cuts 10 dB
    crew Drillers
      shift 07:00-15:00
      07:00-14:20 in Pit
    """)
  expect_report(input, """
    Silencing a machine wouldn't lower a measured dose
      Some time is unmeasured, and measuring it could change this advice.

    Drillers, 07:00-15:00: Over the limit
      Dose: at least 4,656%. The allowance runs out at 07:09.
      Unmeasured for 40 min: where the crew is 14:20-15:00.
      No listed protector is enough: it takes at least 17 dB, worn all shift. Unmeasured time may need more.
        07:00-14:20  Pit              7 h 20 min   4,656%
        14:20-15:00  Place not given      40 min  unknown
    """)
}

test "the advice follows the doses at the ear" with scenarios {
  input = file_with("""
    area Yard
      background 70 dB
    area Shop
      background 70 dB
    machine Saw
      runs 13:00-14:00
      105 dB in Yard
      not heard elsewhere
    machine Planer
      runs 08:00-10:00
      88 dB in Shop
      not heard elsewhere
    protector Plugs
      cuts 10 dB
    protector Ear muffs
      cuts 20 dB
    crew Cutters
      shift 07:00-15:00
      07:00-15:00 in Yard
      wears Ear muffs during 13:00-14:00
    crew Joiners
      shift 07:00-15:00
      07:00-15:00 in Shop
      wears Plugs during 08:00-08:30
      wears Ear muffs during 08:30-09:00
    """)
  expect_report(input, """
    Silence first: Planer
      Joiners: 29% → 3%

    Cutters, 07:00-15:00: Within the limit only if protected
      Dose: 15%.
      Protected for 1 h. Dose without protectors: 1,273%.
      Best to silence for this crew: Saw (dose without it: 3%).
        07:00-15:00  Yard  8 h  15%

    Joiners, 07:00-15:00: Within the limit
      Dose: 29%.
      Protected for 1 h. Dose without protectors: 53%.
      Best to silence for this crew: Planer (dose without it: 3%).
        07:00-15:00  Shop  8 h  29%
    """)
}

test "a mistake about a protector names its line" with scenarios {
  expect_mistake(
    cutters_wearing("wears Plugs during 13:00-14:00\nwears Ear muffs during 13:59-15:00"),
    "line 18: 13:59-15:00 overlaps the wearing of `Plugs`, 13:00-14:00",
  )
  expect_mistake(
    cutters_wearing("wears Foam during 13:00-14:00"),
    "line 17: no protector is named `Foam`",
  )

  commented = cutters_wearing("wears Plugs during 13:00-14:00")
    .replace("protector Helmet", "protector Bands\n# protector Helmet")
  expect_mistake(commented, stray_line(10, "# protector Helmet"))
}

test "a plan keeps the muffs that are worn beside an unmeasured rig" with scenarios {
  input = file_with("""
    area Yard
      background 70 dB
    machine Piling rig
      runs 08:00-12:00
    machine Saw
      runs 13:00-14:00
      95 dB in Yard
    protector Muffs
      cuts 30 dB
    protector Plugs
      cuts 5 dB
    crew Pilers
      shift 07:00-15:00
      07:00-15:00 in Yard
      wears Muffs during 08:00-12:00
    """)
  expect_report(input, """
    Silence first: Saw
      Pilers: at least 127% → at least 1%
      Some time is unmeasured, and measuring it could change this advice.

    Pilers, 07:00-15:00: Over the limit
      Dose: at least 127%. The allowance runs out by 13:47 at the latest.
      Protected for 4 h. Dose without protectors: at least 129%.
      Unmeasured for 4 h: Piling rig in Yard.
      Best to silence for this crew: Saw (dose without it: at least 1%).
      Plan: wears Muffs during 08:00-12:00, 13:00-14:00 (dose with it: at least 1%). Unmeasured time may need more.
        07:00-15:00  Yard  8 h  at least 127%
    """)
}

test "only what's worn in an unmeasured minute sets a floor, and the first of equals is taken"
    with scenarios {
  input = file_with("""
    area Yard
      background 70 dB
    machine Saw
      runs 13:00-14:00
      95 dB in Yard
    protector Helmet
      cuts 30 dB
    protector Bands
      cuts 15 dB
    protector Muffs
      cuts 15 dB
    protector Plugs
      cuts 5 dB
    crew Up to the gap
      shift 07:00-15:00
      07:00-10:00 in Yard
      10:30-15:00 in Yard
      wears Helmet during 09:00-10:00, 10:30-11:00
    crew One minute in
      shift 07:00-15:00
      07:00-10:00 in Yard
      10:30-15:00 in Yard
      wears Helmet during 09:00-10:01
      wears Plugs during 10:01-10:30
    crew Equal cuts
      shift 07:00-15:00
      07:00-10:00 in Yard
      10:30-15:00 in Yard
      wears Muffs during 10:00-10:30
      wears Helmet during 10:30-11:00
    """)
  expect_report(input, """
    Silence first: Saw
      Up to the gap: at least 128% → at least 2%
      One minute in: at least 128% → at least 2%
      Equal cuts: at least 128% → at least 2%
      Some time is unmeasured, and measuring it could change this advice.

    Up to the gap, 07:00-15:00: Over the limit
      Dose: at least 128%. The allowance runs out by 13:46 at the latest.
      Protected for 1 h 30 min. Dose without protectors: at least 128%.
      Unmeasured for 30 min: where the crew is 10:00-10:30.
      Best to silence for this crew: Saw (dose without it: at least 2%).
      Plan: wears Plugs during 10:00-10:30, 13:00-14:00 (dose with it: at least 42%). Unmeasured time may need more.
        07:00-10:00  Yard                    3 h       1%
        10:00-10:30  Place not given      30 min  unknown
        10:30-15:00  Yard             4 h 30 min     128%

    One minute in, 07:00-15:00: Over the limit
      Dose: at least 128%. The allowance runs out by 13:46 at the latest.
      Protected for 1 h 30 min. Dose without protectors: at least 128%.
      Unmeasured for 30 min: where the crew is 10:00-10:30.
      Best to silence for this crew: Saw (dose without it: at least 2%).
      Plan: wears Helmet during 10:00-10:30, 13:00-14:00 (dose with it: at least 2%). Unmeasured time may need more.
        07:00-10:00  Yard                    3 h       1%
        10:00-10:30  Place not given      30 min  unknown
        10:30-15:00  Yard             4 h 30 min     128%

    Equal cuts, 07:00-15:00: Over the limit
      Dose: at least 128%. The allowance runs out by 13:46 at the latest.
      Protected for 1 h. Dose without protectors: at least 128%.
      Unmeasured for 30 min: where the crew is 10:00-10:30.
      Best to silence for this crew: Saw (dose without it: at least 2%).
      Plan: wears Bands during 10:00-10:30, 13:00-14:00 (dose with it: at least 6%). Unmeasured time may need more.
        07:00-10:00  Yard                    3 h       1%
        10:00-10:30  Place not given      30 min  unknown
        10:30-15:00  Yard             4 h 30 min     128%
    """)
}

test "a plan may be stronger than its floor, and keeps to it when it's for all shift"
    with scenarios {
  input = file_with("""
    area Yard
      background 70 dB
    area Shop
      background 84.9 dB
    machine Pump
      runs 08:00-08:10
    machine Saw
      runs 13:00-14:00
      108 dB in Yard
      not heard elsewhere
    protector Plugs
      cuts 5 dB
    protector Bands
      cuts 10 dB
    protector Muffs
      cuts 20 dB
    crew Cutters
      shift 07:00-15:00
      07:00-15:00 in Yard
      wears Bands during 08:00-08:10
    crew Joiners
      shift 06:00-18:00
      06:00-18:00 in Shop
      wears Bands during 08:00-08:10
    """)
  expect_report(input, """
    Silence first: Saw
      Cutters: at least 2,542% → at least 3%
      1 crew would still be over the limit.
      Some time is unmeasured, and measuring it could change this advice.

    Cutters, 07:00-15:00: Over the limit
      Dose: at least 2,542%. The allowance runs out by 13:02 at the latest.
      Protected for 10 min. Dose without protectors: at least 2,542%.
      Unmeasured for 10 min: Pump in Yard.
      Best to silence for this crew: Saw (dose without it: at least 3%).
      Plan: wears Muffs during 08:00-08:15, 13:00-14:00 (dose with it: at least 27%). Unmeasured time may need more.
        07:00-15:00  Yard  8 h  at least 2,542%

    Joiners, 06:00-18:00: Over the limit
      Dose: at least 144%. The allowance runs out by 14:20 at the latest.
      Protected for 10 min. Dose without protectors: at least 146%.
      Unmeasured for 10 min: Pump in Shop.
      Plan: wears Bands during 06:00-18:00 (dose with it: at least 14%). Unmeasured time may need more.
        06:00-18:00  Shop  12 h  at least 144%
    """)
}

test "an Arabic task's name doesn't turn around the times that overlap" with scenarios {
  input = file_with("""
    area Yard
    crew A
      shift 07:00-15:00
      07:00-11:00 in Yard: قطع
      10:00-12:00 in Yard
    """)
  expect_mistake(input, "line 7: 10:00-12:00 overlaps `قطع\u{200e}`, 07:00-11:00")
}

test "an Arabic protector's name doesn't turn around the times that overlap" with scenarios {
  input = file_with("""
    area Yard
    protector سدادات
      cuts 10 dB
    crew A
      shift 07:00-15:00
      07:00-15:00 in Yard
      wears سدادات during 07:00-11:00
      wears سدادات during 10:00-12:00
    """)
  expect_mistake(
    input,
    "line 10: 10:00-12:00 overlaps the wearing of `سدادات\u{200e}`, 07:00-11:00",
  )
}

// A message is the same as with Latin names, but for a mark after each name that a figure follows.
fn expect_names_set_apart(file: Str) {
  _ = site_file.parse(file) catch _ {
    var expected = "", rest = run_command("-", input: file).stderr
    while rest.cut('`') is (before, some(after)) {
      is_name = before.bytes.last_items(2) is ['A'..='Z', '0'..='9']
      expected.add(if is_name { in_right_to_left(before) } else { before })
      if is_name and after.chars.any(c => c.is_digit()) { expected.add("\u{200e}") }
      expected.add("`")
      rest = after
    }

    expect run_command("-", input: in_right_to_left(file))
      == CommandResult { exit_code: 1, stderr: expected + rest }
    return
  }
}

test "whichever line is left out or repeated, no name in the message moves a figure" (
  sketch: Sketch,
) with scenarios {
  lines = sketch.file().lines().map(line => "{line}")
  with_tool(() => {
    for at in 0..lines.size {
      expect_names_set_apart((lines[..at] + lines[at + 1..]).join("\n"))
      expect_names_set_apart((lines[..=at] + lines[at..]).join("\n"))
    }
  })
}

test "the name of an area that's too loud is set apart from its level" with scenarios {
  expect_mistake(
    Yard { level: "190 dB" }.file().replace("Yard", "חצר 2"),
    "line 3: the sources in `חצר 2\u{200e}` add up to 190.0 dB, which halves the allowed time more "
      + "than 32 times: check them, the limit and the exchange rate",
  )
}

test "a direction mark that comes from the file is still shown escaped" with scenarios {
  expect_mistake(
    kettle_site.replace("Kettle", "a\u{200e}b\u{202e}"),
    stray_line(11, `#machine a\xe2\x80\x8eb\xe2\x80\xae`),
  )
}
