// Reads the site file, whose format is in README.md.
import unicode
import ./clock { Period }
import ./mistake { Mistake }
import ./site { Area, Crew, Machine, Protector, Reach, Site, Task, Wearing }
import ./sound { Cut, Decibels, ExchangeRate, Level, Limit }

data Line { number: Int, text: Text }

table Kind  | has_body: Bool {
  site      | false
  limit     | false
  exchange  | false
  area      | true
  machine   | true
  protector | true
  crew      | true
}

// `heading` holds what follows the keyword, and `body` the lines up to the next keyword.
data Section { kind: Kind, heading: Line, body: List<Line> }

pub fn parse(text: Str) -> Site {
  sections = split_sections(split_lines(text))
  title = single_heading(sections, :site)?.text
  limit = parse_limit(sections)

  area_sections = named_sections(sections, :area)
  areas = area_sections.map(section => parse_area(section))
  machines = named_sections(sections, :machine).map(section => parse_machine(section, areas))
  for at, area in areas {
    check_countable(area_sections[at].heading, area, machines, limit)
  }

  protectors = named_sections(sections, :protector).map(section => parse_protector(section))
  crews = named_sections(sections, :crew).map(section => parse_crew(section, areas, protectors))
  if crews.is_empty() { fail missing_line("crew NAME") }
  Site { title, limit, machines, protectors, crews }
}

// `name` is one that the message quotes before a figure. See mistake.stet.
fn Line.mistake(self, message: Str, name: Text? = none) -> Mistake {
  Mistake { line_number: @number, message, name }
}

fn missing_line(example: Str) -> Mistake {
  Mistake { line_number: none, message: "the file needs a line such as `{example}`" }
}

// Splits wherever an editor may show a new line. If one of these passed for a space, a comment
// could swallow the machine below it. Each line's words come back with single spaces between them.
fn split_lines(text: Str) -> List<Text> {
  var plain = text.trim_prefix("\u{feff}").replace("\r\n", "\n")
  for line_end in ["\r", "\u{b}", "\u{c}", "\u{85}", "\u{2028}", "\u{2029}"] {
    plain = plain.replace(line_end, "\n")
  }

  plain.lines().map(line => unicode.words(line).join(" "))
}

fn is_commented_heading(text: Str) -> Bool {
  if not text.starts_with("#") { return false }
  first_word = text[text.bytes.skip(0, ascii_set("# "))..].cut(' ').0
  Kind.from_name(first_word) is some(kind) and kind.has_body
}

// No commented-out heading stands between the section's heading and any line of its body.
spec fn is_unbroken(section: Section, lines: [Text]) -> Bool {
  every line in section.body {
    every index, text in lines {
      if section.heading.number <= index < line.number { not is_commented_heading(text) }
    }
  }
}

fn split_sections(lines: [Text]) -> List<Section> {
  claim if succeeds {
    every section in result { is_unbroken(section, lines) }
  }

  var sections = List<Section>()
  var ended_by: Line? = none  // A commented-out heading since the last real one.
  for index, text in lines {
    invariant if ended_by is none and sections.last() is some(open) {
      every at, passed in lines {
        if open.heading.number <= at < index { not is_commented_heading(passed) }
      }
    }

    line = Line { number: index + 1, text }
    if is_commented_heading(text) { ended_by = line }
    if line.text.is_empty() or line.text.starts_with("#") { continue }
    if line.text.char_list().any(c => c.is_unsafe_to_print()) {
      fail line.mistake("the line has a control character")
    }

    (keyword, rest) = line.text.cut(' ')
    if Kind.from_name(keyword) is some(kind) {
      value = rest else fail line.mistake("nothing follows `{keyword}`")
      sections.push(Section { kind, heading: Line { number: line.number, text: value }, body: [] })
      ended_by = none
    } else if ended_by is some(comment) {
      fail line.mistake(
        "this line is under `{comment.text}`, which reads as a commented-out heading: "
          + "comment out its lines too, or reword the comment"
      )
    } else if sections.last() is some(open) and open.kind.has_body {
      sections[sections.size - 1].body.push(line)
    } else {
      fail line.mistake(
        "expected `site`, `limit`, `exchange`, `area`, `machine`, `protector` or `crew`"
      )
    }
  }

  sections
}

fn single_heading(sections: [Section], kind: Kind) -> Line? {
  headings = sections.filter(section => section.kind == kind).map(section => section.heading)
  if headings.get(1) is some(second) { fail second.mistake("`{kind.name}` is given twice") }
  headings.first()
}

fn named_sections(sections: [Section], kind: Kind) -> List<Section> {
  found = sections.filter(section => section.kind == kind)
  var names = Set<Text>()
  for section in found {
    name = section.heading.text
    if names.has(name) {
      fail section.heading.mistake("{kind.name} `{name}` is listed twice")
    }

    names.add(name)
  }

  found
}

fn read_decibels(text: Str) -> Decibels? {
  Decibels.read(text.trim_suffix("dB").trim_suffix("dBA").trim_suffix("dB(A)").trim())
}

fn parse_level(line: Line, text: Str) -> Level {
  if read_decibels(text) is some(decibels) and Level.of(decibels) is some(level) { return level }
  fail line.mistake("`{text}` isn't a level from 0 to 194 dB, with at most two decimal places")
}

fn parse_period(line: Line, text: Str) -> Period {
  period = Period.parse(text) catch clock.AmbiguousHour(_) {
    fail line.mistake(
      "`{text}` needs two digits for each hour, on the 24-hour clock: "
        + "1 pm is `13:00`, and 1 am `01:00`"
    )
  }

  period else fail line.mistake("`{text}` isn't two different times, such as `07:00-09:30`")
}

fn parse_periods(line: Line, text: Str) -> List<Period> {
  text.split(',').map(period => parse_period(line, period.trim()))
}

// Reads "8 h", "450 min" or "7 h 30 min".
fn parse_length(text: Str) -> clock.Length? {
  (hour_digits, minute_digits) = match text.words().list() {
    [h, "h"] => (h, "0")
    [m, "min"] => ("0", m)
    [h, "h", m, "min"] => (h, m)
    else => return none
  }

  hours = try hour_digits.parse_digits(10)
  minutes = try minute_digits.parse_digits(10)
  clock.Length.of(try minutes.checked_add(try hours.checked_mul(60)))
}

fn parse_limit(sections: [Section]) -> Limit {
  limit = single_heading(sections, :limit) else fail missing_line("limit 85 dB for 8 h")
  (level_text, some(length_text)) = limit.text.cut_text(" for ")
    else fail limit.mistake("expected a level and a time, as in `limit 85 dB for 8 h`")
  level = parse_level(limit, level_text)
  minutes = parse_length(length_text)
    else fail limit.mistake("`{length_text}` isn't from 1 min to 24 h, written as in `7 h 30 min`")

  exchange = single_heading(sections, :exchange) else fail missing_line("exchange 3 dB")
  exchange_rate = ExchangeRate.of(parse_level(exchange, exchange.text))
    else fail exchange.mistake("the exchange rate has to be more than 0 dB")
  Limit { level, minutes, exchange_rate }
}

fn parse_area(section: Section) -> Area {
  var area = Area { name: section.heading.text, background: none }
  if area.name.has(':') {
    fail section.heading.mistake("an area's name can't have a colon")
  }

  for line in section.body {
    level = line.text.strip_prefix("background ")
      else fail line.mistake("expected a line such as `background 65 dB`")
    if area.background is not none { fail line.mistake("`background` is given twice") }
    area.background = parse_level(line, level)
  }

  area
}

fn find_area(line: Line, name: Str, areas: [Area]) -> Area {
  areas.first_where(area => area.name == name) else fail line.mistake("no area is named `{name}`")
}

fn parse_reach(line: Line, text: Str) -> Reach {
  match text {
    "unmeasured" => :unmeasured
    "not heard" => :not_heard
    else => :measured(parse_level(line, text))
  }
}

fn parse_machine(section: Section, areas: [Area]) -> Machine {
  name = section.heading.text
  var runs = List<Period>(), reach_by_area = Map<Text, Reach>()
  var elsewhere: Reach? = none
  for line in section.body {
    if line.text.strip_prefix("runs ") is some(periods) {
      if periods == "never" { continue }
      runs.append(parse_periods(line, periods))
    } else if line.text.cut_text(" in ") is (reach, some(area_name)) {
      area = find_area(line, area_name, areas)
      if reach_by_area.has(area.name) { fail line.mistake("`in {area.name}` is given twice") }
      reach_by_area[area.name] = parse_reach(line, reach)
    } else if line.text.strip_suffix(" elsewhere") is some(reach) {
      if elsewhere is not none { fail line.mistake("`elsewhere` is given twice") }
      elsewhere = parse_reach(line, reach)
    } else {
      fail line.mistake("expected a line such as `runs 07:00-09:30` or `95 dB in AREA`")
    }
  }

  // A forgotten line mustn't pass for a machine that stays off.
  if not section.body.any(line => line.text.starts_with("runs ")) {
    fail section.heading.mistake(
      "`{name}` needs a line such as `runs 07:00-09:30` or `runs never`",
      name,
    )
  }

  Machine { name, runs, reach_by_area, elsewhere: elsewhere else :unmeasured }
}

// No minute in an area can be louder than all its sources at once, so every block will have a rate.
fn check_countable(heading: Line, area: Area, machines: [Machine], limit: Limit) {
  var levels = machines.filter_map(machine => machine.reach(area).level())
  if area.background is some(background) { levels.push(background) }
  if sound.combine(levels) is some(level) and not limit.can_count(level) {
    fail heading.mistake(
      "the sources in `{area.name}` add up to {level.to_fixed(1)} dB, "
        + "which halves the allowed time more than {sound.max_halvings} times: "
        + "check them, the limit and the exchange rate",
      area.name,
    )
  }
}

fn parse_cut(line: Line, text: Str) -> Cut {
  if read_decibels(text) is some(decibels) and Cut.of(decibels) is some(cut) { return cut }
  fail line.mistake("`{text}` isn't more than 0 and at most 40 dB, with at most two decimal places")
}

fn parse_protector(section: Section) -> Protector {
  name = section.heading.text
  var cut: Cut? = none
  for line in section.body {
    figure =
      line.text.strip_prefix("cuts ") else fail line.mistake("expected a line such as `cuts 20 dB`")
    if cut is not none { fail line.mistake("`cuts` is given twice") }
    cut = parse_cut(line, figure)
  }

  no_cut = section.heading.mistake("`{name}` needs a line such as `cuts 20 dB`", name)
  Protector { name, cut: cut else fail no_cut }
}

fn parse_task(line: Line, areas: [Area]) -> Task {
  (period_text, some(place)) = line.text.cut_text(" in ")
    else fail line.mistake("expected a line such as `07:00-09:30 in AREA: TASK`")
  period = parse_period(line, period_text)
  (area_name, task_name) = place.trim_suffix(":").cut(':')
  area = find_area(line, area_name.trim(), areas)
  Task { name: (task_name else area_name).trim(), period, area }
}

// Reads what follows `wears`. A name may have `during` in it, so the times follow the last one.
fn parse_wearing(line: Line, text: Str, protectors: [Protector]) -> List<Wearing> {
  words = text.words().list()
  during = words.find_last_where(word => word == "during")
    else fail line.mistake("expected a line such as `wears PROTECTOR during 07:00-09:30`")
  name = words[..during].join(" ")
  protector = protectors.first_where(listed => listed.name == name)
    else fail line.mistake("no protector is named `{name}`")
  periods = parse_periods(line, words[during + 1..].join(" "))
  periods.map(period => Wearing { protector, period })
}

fn check_in_shift(line: Line, period: Period, shift: Period) {
  if not shift.encloses(period) {
    fail line.mistake("{period.text()} isn't inside the shift, {shift.text()}")
  }
}

fn add_wearing(edit wearing: List<Wearing>, line: Line, worn: Wearing, shift: Period) {
  check_in_shift(line, worn.period, shift)
  if wearing.first_where(other => other.period.overlaps(worn.period)) is some(other) {
    name = other.protector.name
    fail line.mistake(
      "{worn.period.text()} overlaps the wearing of `{name}`, {other.period.text()}",
      name,
    )
  }

  wearing.push(worn)
}

fn parse_crew(section: Section, areas: [Area], protectors: [Protector]) -> Crew {
  name = section.heading.text
  no_shift =
    section.heading.mistake("`{name}` needs a first line such as `shift 07:00-15:30`", name)
  first = section.body.first() else fail no_shift
  shift = parse_period(first, first.text.strip_prefix("shift ") else fail no_shift)

  var tasks = List<Task>(), wearing = List<Wearing>()
  for line in section.body[1..] {
    if line.text.strip_prefix("wears ") is some(text) {
      for worn in parse_wearing(line, text, protectors) {
        add_wearing(edit wearing, line, worn, shift)
      }

      continue
    }

    task = parse_task(line, areas)
    check_in_shift(line, task.period, shift)
    if tasks.first_where(other => other.period.overlaps(task.period)) is some(other) {
      fail line.mistake(
        "{task.period.text()} overlaps `{other.name}`, {other.period.text()}",
        other.name,
      )
    }

    tasks.push(task)
  }

  Crew(name, shift, tasks, wearing)
}
