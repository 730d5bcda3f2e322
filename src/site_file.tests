import ./model { Sketch }

const sample = """
  site Mill Lane
  limit 85 dB for 8 h
  exchange 3 dB
  area Yard
    background 70 dB
  machine Saw #2
    runs 23:00-23:30, 01:00-02:00
    100.5 dB in Yard
    not heard elsewhere
  crew Nights
    shift 22:00-06:00
    02:00-06:00 in Pit
    22:00-02:00 in Yard: Cutting in: kerbs

  # An area may be listed after it's used.
  area Pit
  protector Ear muffs
    cuts 20.25 dB
  """

test "every kind of line is read" {
  yard = Area { name: "Yard", background: 70 }
  pit = Area { name: "Pit", background: none }
  saw = Machine {
    name: "Saw #2",
    runs: [Period { start: 1380, length: 30 }, Period { start: 60, length: 60 }],
    reach_by_area: Map.of_pairs([("Yard", Reach.measured(100.5))]),
    elsewhere: :not_heard,
  }

  tasks: List<Task> = [
    Task { name: "Cutting in: kerbs", period: Period { start: 1320, length: 240 }, area: yard },
    Task { name: "Pit", period: Period { start: 120, length: 240 }, area: pit },
  ]
  muffs = Protector { name: "Ear muffs", cut: 20.25 }
  nights = parse(sample).crews[0]
  expect nights.name == "Nights" and nights.shift == Period { start: 1320, length: 480 }
  expect nights.tasks == tasks
  expect parse(sample) == Site {
    title: "Mill Lane",
    limit: Limit { level: 85, minutes: 480, exchange_rate: 3 },
    machines: [saw],
    protectors: [muffs],
    crews: [nights],
  }
}

test "other spellings mean the same" {
  expect parse("\u{feff}" + sample.replace("\n", "\r\n").replace(" ", " \t")) == parse(sample)
  expect parse(sample.replace(" dB", each("", "dB", " dBA", " dB(A)"))) == parse(sample)
  expect parse(sample.replace("8 h", each("480 min", "7 h 60 min"))) == parse(sample)
}

test "a comment or a name can't swallow the next line, whatever ends it" {
  line_end = each("\r", "\u{b}", "\u{c}", "\u{85}", "\u{2028}", "\u{2029}")
  expect parse(sample.replace("machine Saw", "# Hired{line_end}machine Saw")) == parse(sample)
  expect parse(sample.replace("\n", line_end)) == parse(sample)
  expect_bad_edit("machine Saw #2\n", "\r\nmachine Saw #2{line_end}run\n", 8, "expected a line")
}

test "every control character but a tab either ends a line or is refused in a name" {
  for code in 0..=0x10ffff {
    c = Char.of(u32(code)) else continue
    if not c.is_unsafe_to_print() or c == '\t' { continue }
    if c.is_space() {
      expect parse("# A comment\n{sample}".replace("\n", "{c}")) == parse(sample)
    } else {
      expect_bad_edit("Mill Lane", "Mill{c}Lane", 1, "control character")
    }
  }
}

test "a machine is unmeasured wherever nothing is said, and idle only if that's said" {
  expect parse(sample.replace("not heard elsewhere", "")).machines[0].elsewhere == :unmeasured
  expect parse(sample.replace("23:00-23:30, 01:00-02:00", "never")).machines[0].runs.is_empty()
}

// Checks that the sample is refused once `before` is changed to `after`.
fn expect_bad_edit(before: Str, after: Str, line_number: Int?, words: Str) {
  expect_refused(sample.replace(before, after), line_number, words)
}

fn expect_refused(file: Str, line_number: Int?, words: Str) {
  _ = parse(file) catch mistake {
    expect mistake.line_number == line_number
    expect mistake.message.contains(words)
    return
  }

  panic("the mistake was accepted")
}

test "a missing line is refused" {
  expect_bad_edit("limit 85 dB for 8 h", "", none, "such as `limit")
  expect_bad_edit("exchange 3 dB", "", none, "such as `exchange")
  expect_bad_edit("runs 23:00-23:30, 01:00-02:00", "", 6, "such as `runs")
  expect_bad_edit("shift 22:00-06:00", "", 10, "such as `shift")
  expect parse("limit 85 for 8 h\nexchange 3") fails Mistake { line_number: none, .. }
}

test "a number that's out of range is refused" {
  expect_bad_edit("100.5", each("194.01", "-1", "NaN", "90.125"), 8, "isn't a level")
  expect_bad_edit("8 h", each("0 h", "24 h 1 min", "999999999999999999 h", "8"), 2, "1 min to 24 h")
  expect_bad_edit("exchange 3", "exchange 0", 3, "more than 0 dB")
  expect_bad_edit("exchange 3", "exchange 0.3", 4, "more than 32 times")
  expect_bad_edit("23:00-23:30", "23:00-23:00", 7, "two different times")
}

test "anything that's given twice is refused" {
  expect_bad_edit("area Pit", "area Yard", 16, "area `Yard` is listed twice")
  expect_bad_edit("site Mill Lane", "exchange 5", 3, "`exchange` is given twice")
  expect_bad_edit("70 dB", "70 dB\nbackground 60", 6, "`background` is given twice")
  expect_bad_edit("not heard elsewhere", "not heard in Yard", 9, "`in Yard` is given twice")
  expect_bad_edit("dB in Yard", "dB elsewhere", 9, "`elsewhere` is given twice")
}

test "a crew is in one known area at a time, during its shift" {
  expect_bad_edit("in Pit", "in Pot", 12, "no area is named `Pot`")
  expect_bad_edit("02:00-06:00", "02:00-06:01", 12, "isn't inside the shift")
  expect_bad_edit("02:00-06:00", "01:59-06:00", 13, "overlaps `Pit`, 01:59-06:00")
}

test "a protector is listed once, and cuts more than 0 and at most 40 dB" {
  expect parse(sample.replace("20.25", "0.01")).protectors[0].cut == 0.01
  expect parse(sample.replace("20.25", "40")).protectors[0].cut == 40
  expect_bad_edit("20.25", each("0", "-1", "40.01", "20.125", "lots"), 18, "at most 40 dB")
  expect_bad_edit("cuts 20.25 dB", "", 17, "`Ear muffs` needs a line such as `cuts")
  expect_bad_edit("cuts 20.25 dB", "cuts 20 dB\ncuts 20 dB", 19, "`cuts` is given twice")
  expect_bad_edit("cuts 20.25 dB", "cut 20 dB", 18, "expected a line such as `cuts")
  expect_bad_edit("20.25 dB", "20 dB\nprotector Ear muffs", 19, "`Ear muffs` is listed twice")
}

// The sample, with these lines from line 12 on, straight after the crew's shift.
fn wearing_sample(lines: Str) -> Text {
  sample.replace("shift 22:00-06:00", "shift 22:00-06:00\n{lines}") + "\nprotector Plugs\ncuts 10"
}

test "wearing needn't line up with tasks, and may adjoin other wearing" {
  site = parse(
    wearing_sample(
      "wears Plugs during 05:00-06:00, 23:30-02:10\nwears Ear muffs during 02:10-05:00"
    )
  )
  (muffs, plugs) = (site.protectors[0], site.protectors[1])
  expect site.crews[0].tasks == parse(sample).crews[0].tasks
  expect site.crews[0].wearing == [
    Wearing { protector: plugs, period: Period { start: 300, length: 60 } },
    Wearing { protector: plugs, period: Period { start: 1410, length: 160 } },
    Wearing { protector: muffs, period: Period { start: 130, length: 170 } },
  ]
}

test "a protector's name may hold the file's own words" {
  name = each("Plugs in Yard", "Muffs during cutting", "Muffs during", "during", "A, B: 10 dB")
  file = wearing_sample("wears Plugs during 22:00-23:00").replace("Plugs", name)
  expect parse(file).crews[0].wearing[0].protector.name == name
}

test "a crew wears one known protector at a time, during its shift" {
  for (lines, line_number, words) in [
    ("wears Foam during 22:00-23:00", 12, "no protector is named `Foam`"),
    ("wears Plugs 22:00-23:00", 12, "such as `wears"),
    ("wears Plugs during", 12, "two different times"),
    ("wears Plugs during 23:00-23:00", 12, "two different times"),
    ("wears Plugs during 1:00-2:00", 12, "24-hour"),
    ("wears Plugs during 21:59-23:00", 12, "21:59-23:00 isn't inside the shift"),
    ("wears Plugs during 22:00-23:00, 05:00-06:01", 12, "05:00-06:01 isn't inside the shift"),
    ("wears Plugs during 23:00-01:00, 00:59-02:00", 12, "overlaps the wearing of `Plugs`"),
    ("wears Plugs during 23:00-01:00\nwears Plugs during 23:00-01:00", 13, "overlaps"),
    ("wears Plugs during 23:00-01:00\nwears Ear muffs during 22:00-23:01", 13, "overlaps"),
  ] {
    expect_refused(wearing_sample(lines), line_number, words)
  }

  expect_bad_edit("shift 22", "wears Ear muffs during 22:00-23:00\nshift 22", 10, "such as `shift")
}

test "a line that isn't understood is never skipped" {
  expect_bad_edit("site Mill", "sight Mill", 1, "expected `site`")
  expect_bad_edit("machine Saw", "machin Saw", 6, "expected a line")
  expect_bad_edit("crew Nights", "Crew Nights", 10, "expected a line")
  expect_bad_edit("crew Nights", "crew", 10, "nothing follows")
  expect_bad_edit("in Pit", "at Pit", 12, "expected a line")
  expect_bad_edit("area Pit", "area Pit: east", 16, "colon")
  expect_bad_edit("Mill", "\u{1b}[2J", 1, "control character")
}

test "a file is read only if every time in it has both digits of its hour" (sketch: Sketch) {
  file = sketch.file()
  expect parse(file) succeeds
  for at, byte in file.bytes {
    if byte != ':' or not file[at + 1].is_digit() { continue }
    line_number = file[..at].count("\n") + 1
    expect_refused(file[..at - 2] + file[at - 1..], line_number, "24-hour")
  }
}

type Padding = hash | space | tab | no_break_space

fn padding_text(padding: [Padding]) -> Text {
  padding.map(piece => ["#", " ", "\t", "\u{a0}"][Int(piece)]).join("")
}

fn site_if_valid(lines: [Text]) -> Site? {
  parse(lines.join("\n")) catch _ { none }
}

fn starts_with_any(line: Str, words: [Str]) -> Bool {
  words.any(word => line.starts_with("{word} "))
}

const keywords: List<Str> = ["site", "limit", "exchange", "area", "machine", "protector", "crew"]

test "a commented-out section is gone, or its first live line is refused" (
  sketch: Sketch,
  indent: List<Padding>,
  padding: List<Padding>,
) {
  original = sketch.file().lines().map(line => "{line}")
  mark = "{padding_text(indent)}#{padding_text(padding)}"
  for start, heading in original {
    if not starts_with_any(heading, ["area", "machine", "protector", "crew"]) { continue }

    // Comment out one more of the section's lines each time, from its heading down.
    var lines = copy original
    for at in start..lines.size {
      lines[at] = mark + lines[at]
      next = at + 1
      if next == lines.size or starts_with_any(lines[next], keywords) {
        expect site_if_valid(lines) == site_if_valid(original[..start] + original[next..])
        break
      }

      expect_refused(lines.join("\n"), next + 1, "{heading}`")
    }
  }
}

test "any other comment, or a blank line, may stand between any two lines" (sketch: Sketch) {
  others = "\n\n#\n# machines\n# Crew A\n# area: B\n# crew#\n# a machine\n# site\n# limit 1\n  "
    + "# protectors\n"
  expect parse(sketch.file().replace("\n", others)) == sketch.site()
}

test "any heading may follow a commented-out one, and nothing else, however far below" {
  for keyword in keywords {
    expect parse(sample.replace("{keyword} ", "# crew\n{keyword} ")) == parse(sample)
  }

  expect_bad_edit("not heard", "# crew\n\n# A note\nnot heard", 12, "`# crew`")
  expect_bad_edit("not heard", "# crew A\n# area B\nnot heard", 11, "`# area B`")
  expect_bad_edit("area Yard", "#area Yard", 5, "`#area Yard`")
  expect_bad_edit("cuts", "# protector Helmet\ncuts", 19, "`# protector Helmet`")
}
