// These tests measure the shapes in the finished SVG.
import ./chart_reader {
  between, chart_of, label_texts, minute_at, minute_width, minute_x, minutes_under, number_between,
  path_boxes, prose, read_rect, rects, run_out_strokes, side_table, texts, tooltips,
}
import ./findings { Findings }
import ./fixtures { site_with }
import ./model { Sketch }
import ./site_file

// Checks the shapes' area against the card's key. Coordinates have three decimal places.
fn expect_area(card: Str, shapes: [Rect], percent: F64) {
  key = rects(card, "key")[0]
  expected = key.width * key.height * percent / number_between(card, "This area is ", "%")
  area = model.total(shapes.map(shape => shape.width * shape.height))
  rounding = model.total(shapes.map(shape => 0.0005 * (shape.width + shape.height)))
  expect area.is_near(expected, rounding + expected * 0.001 / key.width + 0.1)
}

test "the drawn blocks cover the shift, and each one's area is the model's dose" (sketch: Sketch) {
  for crew, card in chart_of(sketch.site()).crews {
    doses = sketch.doses(crew)
    pixels_per_minute = minute_width(sketch)
    var start = 0
    for block in rects(card, "block") {
      minutes = (block.width / pixels_per_minute).round().to_int() else panic("a width is finite")
      expect block.x.is_near(100.0 + F64(start) * pixels_per_minute, 0.001)
      expect block.width.is_near(F64(minutes) * pixels_per_minute, 0.001)
      dose = model.total(doses[start..start + minutes])
      expect_area(card, [block], 100.0 * dose / F64(sketch.allowed_minutes))
      start += minutes
    }

    expect start == doses.size
  }
}

test "a night shift's flag has the clock time, and its loud job is labeled" {
  page = chart_of(site_with("""
    machine Saw
      runs 23:55-00:25
      100 dB in Yard
    crew Nights
      shift 22:00-06:00
      22:00-23:55 in Yard
      23:55-00:25 in Yard: Cutting
    """)).page
  expect page.contains(">Allowance runs out at 00:10<") and page.contains(">Cutting: 200%<")
}

test "the amber area is what the model saves without the named machine" (sketch: Sketch) {
  drawn = chart_of(sketch.site())
  named = if drawn.advice.contains("Silence first") {
    between(drawn.advice, "Silence first: M", "<").to_int()
  } else {
    none
  }

  for crew, card in drawn.crews {
    saved = model.total(sketch.doses(crew)) - model.total(sketch.doses(crew, silenced: named))
    expect_area(card, rects(card, "saved"), 100.0 * saved / F64(sketch.allowed_minutes))
  }
}

test "a name can't add markup" {
  page =
    chart_of(site_with("crew <b>A & B\nshift 08:00-09:00\n08:00-09:00 in Yard: </title><b>")).page
  expect page.contains("&lt;b&gt;A &amp; B") and not page.contains("<b>")
}

test "the advice and the ranking table are the model's" (sketch: Sketch) {
  found = Findings(sketch)
  card = chart_of(sketch.site()).advice
  expect prose(card) == found.advice().join(" ")

  var rows = List<Text>()
  for outcome in found.helpful().first_items(3) {
    saved = found.today.excess - outcome.excess
    above_limit = if saved == 0 { "none" } else { found.rounded_percent(saved) }
    in_all = found.rounded_percent(found.today.total - outcome.total)
    is_unmeasured = found.is_unmeasured(outcome)
    cells = [above_limit, in_all].map(cell => if is_unmeasured and cell is "none" | "<1%" {
      "unknown"
    } else {
      cell
    })

    rows.push("{outcome.name()} | {cells.join(" | ")}")
  }

  heading = if found.days.all(day => day.is_measured()) {
    "Dose removed, all crews added"
  } else {
    "Measured dose removed, all crews"
  }

  if not rows.is_empty() { rows.insert(0, "{heading} | above limit | in all") }

  expect side_table(card) == rows
}

test "a crew's verdict, sentences and table are the model's" (sketch: Sketch) {
  expect_cards_as_modeled(sketch)
  expect_cards_as_modeled(sketch.on_the_edge())
}

fn expect_cards_as_modeled(sketch: Sketch) {
  found = Findings(sketch)
  drawn = chart_of(sketch.site())
  expect drawn.page.contains(">{found.limit_sentence()}<")
  for crew, card in drawn.crews {
    day = found.days[crew]
    expect prose(card) == "C{crew} {found.dose_sentence(day)} {found.notes(crew).join(" ")}".trim()

    shown_rows = side_table(card)
    var rows: List<Text> = [found.verdict(day)]
    for row in day.rows() {
      duration = findings.duration(row.minutes())
      percent = found.percent(row.dose, row.is_measured)

      // Only beside a dose of a million allowances is there so little room that a name may be cut.
      shown = between(shown_rows[rows.size], " | ", " | ")
      is_cut = day.rates.sum() >= 1_000_000 * found.allowance()
        and shown.strip_suffix("…") is some(kept)
        and kept.size > 0
        and row.name.starts_with(kept)
      name = if is_cut { "{shown}" } else { row.name }
      rows.push("{day.time(row.start)} | {name} | {duration} | {percent}")
    }

    expect shown_rows == rows
    badges = [
      ("within", "Within the limit"),
      ("if-protected", "Within the limit only if protected"),
      ("unknown", "Not fully measured"),
      ("over", "Over the limit"),
    ]
    for (color, verdict) in badges {
      expect rects(card, color).any(badge => badge.x >= 880.0) == (verdict == found.verdict(day))
    }
  }
}

test "a huge dose is shown in full, and a task's name gives way to it" {
  page = chart_of(site_file.parse("""
    limit 60 dB for 1 min
    exchange 2 dB
    area Pit
    machine Blast
      runs 00:00-00:01
      107 dB in Pit
    crew A
      shift 00:00-24:00
      00:00-00:01 in Pit
    """)).page
  expect page.contains(">at least 1,186,328,320%<") and page.contains(">Place not gi…<")
}

// Returns the height that the card's key gives a block with this dose in each minute.
fn height_by_key(card: Str, sketch: Sketch, dose: F64) -> F64 {
  key = rects(card, "key")[0]
  one_percent = key.width * key.height / number_between(card, "This area is ", "%")
  one_percent * 100.0 * dose / F64(sketch.allowed_minutes) / minute_width(sketch)
}

// Allows for three decimal places, in the coordinates and in the side of the key.
fn expect_height(card: Str, sketch: Sketch, height: F64, dose: F64) {
  expected = height_by_key(card, sketch, dose)
  expect height.is_near(expected, 0.002 + expected * 0.001 / rects(card, "key")[0].width)
}

test "each decibel label is as high as a block of that level would be" (sketch: Sketch) {
  for card in chart_of(sketch.site()).crews {
    blocks = rects(card, "block")
    floor = blocks[0].bottom()
    expect blocks.all(block => block.bottom().is_near(floor, 0.002))

    labels = texts(card).filter(words => words.x == 92.0)
    grid = path_boxes(card, "grid").filter(line => line.x == 100.0)
    expect labels.size == grid.size
    for at, label in labels {
      level = label.text.trim_suffix(" dB").to_float() else panic("a label is a level")
      expect_height(card, sketch, floor - grid[at].y, sketch.dose_at(level))
      expect label.y.is_near(grid[at].y + 4.0, 0.001)
      if at > 0 { expect labels[at - 1].y - label.y >= 12.0 }
    }

    // The labels start at the limit, and go on to within one doubling of any tall block.
    expect labels[0].text == model.decibel_text(sketch.limit.units())
    expect path_boxes(card, "limit") == [grid[0]]
    top = floor - grid[grid.size - 1].y
    expect blocks.all(block => block.height <= max(2.0 * top, 60.0) + 0.01)
  }
}

test "each time label gives the clock time at its tick" (sketch: Sketch) {
  found = Findings(sketch)
  for crew, card in chart_of(sketch.site()).crews {
    day = found.days[crew]
    ticks = path_boxes(card, "tick").map(tick => tick.x)
    labels = texts(card).filter(words => words.class == "muted middle")
    expect labels.map(label => label.x) == ticks
    for at, label in labels {
      expect label.text == day.time(minute_at(sketch, label.x))

      // Labels don't touch, and are at most half the plot apart, unless one minute is wider.
      if at > 0 {
        expect 37.99 <= label.x - ticks[at - 1] <= max(370.0, minute_width(sketch))
      }
    }

    // Both ends are labeled, unless the shift is too narrow for two labels.
    expect ticks[0] == 100.0
    if F64(day.team.length()) * minute_width(sketch) > 38.01 {
      expect minute_at(sketch, ticks[ticks.size - 1]) == day.team.length()
    }
  }
}

test "the hatching, the tint and the mark are on the model's minutes" (sketch: Sketch) {
  found = Findings(sketch)
  for crew, card in chart_of(sketch.site()).crews {
    day = found.days[crew]
    minutes = List.filled_by(day.team.length(), minute => Int(minute))
    expect minutes_under(sketch, rects(card, "unmeasured"))
      == minutes.filter(minute => not day.is_measured(minute, minute + 1))

    // A crew with any hatching has no sign of being safe.
    if not day.is_measured() { expect not card.lower_ascii().contains("within") }

    late = minutes[(found.run_out(day) else minutes.size)..]
    expect minutes_under(sketch, rects(card, "overdose")) == late
    expect path_boxes(card, "run-out").map(line => minute_at(sketch, line.x)) == late.first_items(1)
    flag = texts(card).first_where(words => words.text.starts_with("Allowance runs out"))
    expect flag?.text == found.run_out_words(day).map(words => "Allowance runs out {words}")
  }
}

test "in each minute, the blue below the amber is the dose without the named machine" (
  sketch: Sketch,
) {
  silenced = Findings(sketch).helpful().first()?.silenced
  drawn = chart_of(sketch.site())
  expect drawn.page.contains(">Dose that silencing ") == (silenced is not none)
  if silenced is some(machine) {
    expect drawn.page.contains(">Dose that silencing M{machine} would remove<")
  }

  for crew, card in drawn.crews {
    doses = sketch.doses(crew, silenced)
    ambers = rects(card, "saved")
    for block in rects(card, "block") {
      amber = ambers.first_where(
        shape => (shape.x, shape.y, shape.width) == (block.x, block.y, block.width)
      )
      blue = block.height - (amber?.height else 0.0)
      var under = minutes_under(sketch, [block]).map(minute => doses[minute])
      under.dedup()
      for dose in under { expect_height(card, sketch, blue, dose) }
    }
  }
}

test "a task's cell spans its minutes, and its label has its dose" (sketch: Sketch) {
  found = Findings(sketch)
  for crew, card in chart_of(sketch.site()).crews {
    rows = found.days[crew].rows()
    cells = rects(card, "task")
    expect cells.map(cell => (minute_at(sketch, cell.x), minute_at(sketch, cell.right())))
      == rows.map(row => (row.start, row.end))
    expect tooltips(card, "task") == rows.map(row => row.name)

    for label in label_texts(card) {
      box = rects(card, "backing").first_where(
        shape => shape.center().is_near(label.x, 0.002) and shape.y < label.y < shape.bottom()
      ) else panic("a label has a backing")
      expect rows.any(
        row => label.text == "{row.name}: {found.percent(row.dose, row.is_measured)}"
          and minute_x(sketch, row.start) <= box.right()
          and box.x <= minute_x(sketch, row.end)
      )
    }
  }
}

fn expect_level(line: Str, label: Str, level: F64, sample: model.Sample) {
  if sample.levels.is_empty() {
    expect line == "{label}: unmeasured"
  } else if sample.missing.is_empty() {
    expect number_between(line, "{label}: ", " dB").is_near(level, 0.0500001)
  } else {
    // A lower bound is rounded down, so it's in the tenth of a decibel below the level.
    expect number_between(line, "{label}: at least ", " dB").is_near(level - 0.05, 0.0500001)
  }
}

test "a block's tooltip lists the model's sources for each of its minutes" (sketch: Sketch) {
  found = Findings(sketch)
  for crew, card in chart_of(sketch.site()).crews {
    day = found.days[crew]
    blocks = rects(card, "block")
    for at, tooltip in tooltips(card, "block") {
      (start, end) = (minute_at(sketch, blocks[at].x), minute_at(sketch, blocks[at].right()))
      part =
        day.team.parts().first_where(listed => start < listed.end) else panic("it's in the shift")
      sample = day.samples[start]
      expect day.samples[start..end].all(other => other == sample)

      // A block ends only where something changes.
      expect day.rows().any(row => row.end == end) or day.samples[end] != sample
      place = part.stay.place else {
        worn = sample.muff.map(muff => "\nProtector: P{muff}\nAt the ear: unmeasured")
        expect tooltip == "{day.span(start, end)} Place not given{worn else ""}"
        continue
      }

      is_measured = sample.missing.is_empty()
      lines = tooltip.lines()
      expect lines[0] == "{day.span(start, end)} {part.name}, in A{place}"
      expect lines[1..=sample.readings.size].join("; ") == sample.readings.join("; ")
      expect lines.last() == "Dose: {found.percent(day.rates[start..end].sum(), is_measured)}"
      var next = sample.readings.size + 1
      if not sample.levels.is_empty() {
        expect_level(lines[next], "Together", sample.level(), sample)
        next += 1
      }

      if sample.muff is some(muff) {
        expect lines[next] == "Protector: P{muff}"
        expect_level(lines[next + 1], "At the ear", sample.level_at_ear(), sample)
        next += 2
      }

      expect lines.size == next + 1
    }
  }
}

test "a task is labeled if it has more than a twentieth of the day's dose" {
  page = chart_of(site_with("""
    machine Fan
      runs 00:00-24:00
      85 dB in Yard
    crew A
      shift 08:00-16:00
      08:00-08:25 in Yard: First
      08:25-15:36 in Yard: Middle
      15:36-16:00 in Yard: Last
    """)).page
  expect label_texts(page).map(label => label.text).join("; ") == "Middle: 90%; First: 5%"
}

test "the legend explains just the colors that the crews' cards use" (sketch: Sketch) {
  drawn = chart_of(sketch.site())
  for color in ["block", "saved", "overdose", "unmeasured", "worn"] {
    expect rects(drawn.header, color).is_empty()
      == drawn.crews.all(card => rects(card, color).is_empty())
  }
}

// The Fixers hear one very loud minute, and the Joiners a steady noise that's worse over the day.
const loud_minute = """
  limit 85 dB for 8 h
  exchange 3 dB
  area Yard
    background 70 dB
  area Shop
    background 92 dB
  machine Gun
    runs 10:00-10:01
    115 dB in Yard
    not heard elsewhere
  crew Fixers
    shift 07:00-15:00
    07:00-15:00 in Yard
  crew Joiners
    shift 07:00-15:00
    07:00-15:00 in Shop
  """

fn tallest_blocks(file: Str) -> List<F64?> {
  cards = chart_of(site_file.parse(file)).crews
  cards.map(card => rects(card, "block").map(block => block.height).max_by(height => height))
}

test "one crew's loud minute doesn't flatten another crew, and a quiet crew looks quiet" {
  expect tallest_blocks(loud_minute) == [360.0, 360.0]
  expect tallest_blocks(loud_minute.replace("92 dB", "82 dB")) == [360.0, 45.0]
}

test "a crew's blocks are as high as they'd be if it were the only crew" (sketch: Sketch) {
  for crew, card in chart_of(sketch.site()).crews {
    alone = Sketch { ..sketch, teams: [sketch.teams[crew]] }
    heights = rects(card, "block").map(block => block.height)
    only_card = chart_of(alone.site()).crews[0]
    expect heights == rects(only_card, "block").map(block => block.height)

    // The loudest minute fills the plot, unless it's less than two doublings above the limit.
    loudest = sketch.doses(crew).max_by(dose => dose) else panic("a shift has a minute")
    tallest = heights.max_by(height => height) else panic("a shift has a block")
    expect tallest.is_near(min(360.0, 90.0 * loudest), 0.001)
  }
}

test "each crew's card has one key, and the page says that heights differ" (sketch: Sketch) {
  drawn = chart_of(sketch.site())
  expect rects(drawn.page, "key").size == sketch.teams.size
  expect drawn.crews.all(card => rects(card, "key").size == 1)
  expect drawn.page.contains(">Heights differ from crew to crew")
    and not drawn.page.contains("alike")
}

test "a loud minute has a pointer and a label, and the run-out line leaves it in view" {
  drawn = chart_of(site_file.parse(loud_minute))
  card = drawn.crews[0]
  minute = rects(card, "block")[1]
  expect minute.x == 377.5 and minute.width == 1.542
  expect not run_out_strokes(card)[0].overlaps(minute)

  pointers = path_boxes(card, "pointer")
  expect pointers.size == 1 and pointers[0].center().is_near(minute.center(), 0.002)
  expect card.contains(">Yard: 216%<") and rects(card, "backing")[0].bottom() <= pointers[0].y
  expect path_boxes(drawn.crews[1], "pointer").is_empty()
}

type BurstLength = Int where 1 <= it <= 8
data Burst { into_shift: model.Start, minutes: BurstLength, level: model.Loudness }
type Bursts = List<Burst> where it.size <= 5

// Swaps the sketch's machines for short jobs in its first crew's shift, which are heard everywhere.
fn with_bursts(sketch: Sketch, bursts: Bursts) -> Sketch {
  team = sketch.teams[0]
  tools = bursts.map(burst => model.Tool {
    runs: [((team.start() + burst.into_shift % team.length()) % 1440, burst.minutes)],
    hearing: [none; 3],
    elsewhere: model.Hearing.level(burst.level),
  })

  Sketch { ..sketch, tools }
}

fn expect_thin_blocks_stand_out(sketch: Sketch) {
  found = Findings(sketch)
  drawn = chart_of(sketch.site())
  for crew, card in drawn.crews {
    rates = found.days[crew].rates
    thin = rects(card, "block").filter(block => {
      dose = rates[minute_at(sketch, block.x)..minute_at(sketch, block.right())].sum()
      block.width < 4.0 and dose > 0 and 20 * i128(dose) >= rates.sum()
    })

    pointers = path_boxes(card, "pointer")
    expect pointers.size == thin.size
    labels = rects(card, "backing") + rects(card, "over")
    for at, pointer in pointers {
      expect pointer.center().is_near(thin[at].center(), 0.002)
      expect 0.0 <= thin[at].y - pointer.bottom() <= 3.0
      for cover in labels + run_out_strokes(card) {
        expect not cover.overlaps(pointer) and not cover.overlaps(thin[at])
      }
    }

    // Nothing is pushed up into the sentence that gives the crew's dose.
    sentence = texts(card)[1]
    expect (pointers + rects(card, "backing")).all(shape => shape.y >= sentence.y + 4.0)
  }

  expect path_boxes(drawn.header, "pointer").is_empty()
    == drawn.crews.all(card => path_boxes(card, "pointer").is_empty())
}

test "just the thin blocks that matter have a pointer, and nothing covers either" (
  sketch: Sketch,
  bursts: Bursts,
) {
  expect_thin_blocks_stand_out(sketch)
  expect_thin_blocks_stand_out(with_bursts(sketch, bursts))
}

// Counts the pointers of a crew that's at the limit's level for its first minute, and then for
// `later`. The rest of its shift is unmeasured.
fn pointer_count(shift: Str, later: Str) -> Int {
  drawn = chart_of(site_with("""
    machine Fan
      runs 00:00-24:00
      85 dB in Yard
    crew A
      shift {shift}
      08:00-08:01 in Yard
      {later} in Yard
    """))
  path_boxes(drawn.crews[0], "pointer").size
}

test "a pointer needs a block under 4 pixels wide, with at least a twentieth of the dose" {
  // A minute is exactly 4 pixels in a shift of 185 minutes.
  expect pointer_count("08:00-11:05", "09:00-09:19") == 0
  expect pointer_count("08:00-11:06", "09:00-09:19") == 1
  expect pointer_count("08:00-11:06", "09:00-09:20") == 0
}

test "a crew with no measured dose has no pointer" {
  page = chart_of(site_with("crew A\nshift 08:00-16:00\n08:00-08:01 in Pit")).page
  expect path_boxes(page, "pointer").is_empty()
}

test "the run-out line keeps its full height away from a pointer" {
  drawn = chart_of(site_file.parse(loud_minute.replace("70 dB", "90 dB")))
  expect drawn.crews.map(card => path_boxes(card, "pointer").size) == [1, 0]
  expect run_out_strokes(drawn.crews[0])[0].y == rects(drawn.crews[0], "block")[1].y
}

test "a full legend goes on to a second row, above the first card" {
  file = loud_minute.replace("Gun", "Gun ".repeat(20)).replace("15:00 in Shop", "14:00 in Shop")
  drawn = chart_of(site_file.parse(file))
  words = texts(drawn.page).first_where(words => words.text.starts_with("A thin block"))
    else panic("the legend explains the pointer")
  expect words.x == 52.0 and words.y < rects(drawn.advice, "card")[0].y
}

test "the badge of a crew that depends on protectors has its own color, and fits its words" {
  file = loud_minute
    .replace("15:00 in Yard", "15:00 in Yard\nwears Muffs during 10:00-10:01")
    .replace("Fixers", "Fixers ".repeat(30))
  page = chart_of(site_file.parse("{file}\nprotector Muffs\ncuts 20 dB")).page
  badge = rects(page, "if-protected")[0]
  expect badge.width > Font.label.width("Within the limit only if protected")
  expect badge.right().is_near(1236.0, 0.002)
  expect page.contains(".if-protected \{ fill: #0b5fcc }") and rects(page, "within").is_empty()

  heading = texts(page)
      .first_where(words => words.text.starts_with("Fixers") and words.class == "ink start bold")
    else panic("the card has a heading")
  expect heading.x + Font.heading.width(heading.text) < badge.x
}

test "a long plan is wrapped inside its card, and none of it is left out" {
  name = each("Muffs", "Very big muffs ".repeat(20).trim(), "W".repeat(200), "耳".repeat(200))
  runs = List.filled_by(48, at => clock.Period { start: 30 * at, length: 15 }.text()).join(", ")
  page = chart_of(site_with("""
    machine Saw
      runs {runs}
      94 dB in Yard
    protector {name}
      cuts 12 dB
    crew A
      shift 00:00-24:00
      00:00-24:00 in Yard
    """)).page
  plan = "Plan: wears {name} during {runs} (dose with it: 75%)."
  expect prose(page).replace(" ", "").ends_with(plan.replace(" ", ""))

  outline = rects(page, "card").last() else panic("a crew has a card")
  for row in texts(page).filter(words => words.x == left) {
    expect Font.body.width(row.text) <= main_width and row.y < outline.bottom()
  }
}

test "the band is under the minutes of each protector, and names it where that fits" (
  sketch: Sketch,
) {
  found = Findings(sketch)
  drawn = chart_of(sketch.site())
  expect drawn.page.contains(".worn \{") == not rects(drawn.page, "worn").is_empty()
  for crew, card in drawn.crews {
    samples = found.days[crew].samples
    cells = rects(card, "worn")
    names = tooltips(card, "worn")
    var shown = List<Text>.filled(samples.size, "")
    for at, cell in cells {
      for minute in minutes_under(sketch, [cell]) { shown[minute].add(names[at]) }
      expect rects(card, "task")[0].bottom() <= cell.y
      expect cell.bottom() <= path_boxes(card, "tick")[0].y

      label = texts(card)
        .first_where(words => words.class == "worn-name middle" and cell.x < words.x < cell.right())
      room = cell.width - 4.0 - Font.small.width(names[at])
      if room.abs() > 0.001 {
        expect label?.text == if room > 0.0 { names[at] } else { none }
      }
    }

    expect shown == samples.map(sample => sample.muff.map(muff => "P{muff}") else "")
    spells = samples.chunks_by(sample => sample.muff)
    expect cells.size == spells.count(spell => spell[0].muff is not none)
  }
}

test "an unmeasured hour is hatched on top of the crew's tallest block" {
  card = chart_of(site_file.parse("""
    limit 85 dB for 8 h
    exchange 3 dB
    area Shop
      background 88 dB
    area Cabin
      background 55 dB
    machine Nail gun
      runs 08:00-09:00
    crew Joiners
      shift 07:00-15:00
      07:00-10:00 in Shop
      10:00-15:00 in Cabin
    """)).crews[0]
  hour = Rect { ..rects(card, "block")[1], x: 192.5, width: 92.5 }
  expect rects(card, "block")[1] == hour and rects(card, "unmeasured") == [hour]

  painted_later = card.cut_text("<rect class='unmeasured'").1 else panic("the hour is hatched")
  expect not rects(painted_later, "block").any(block => block.overlaps(hour))
}

// Whatever is painted later leaves 30 pixels of each unmeasured minute's hatching in view, and the
// run-out line crosses only a stretch that's wide enough to show beside it.
fn expect_hatching_in_view(card: Str, pixels_per_minute: F64) {
  lines = card.lines().filter(line => line.starts_with("<rect "))
  shapes = lines.map(line => read_rect(line))
  var stretches = List<Rect>()
  for at, hatching in shapes {
    if not lines[at].contains("class='unmeasured'") { continue }
    covers = shapes[at + 1..].filter(shape => shape.overlaps(hatching))
    var x = hatching.x + pixels_per_minute / 2.0
    while x < hatching.right() {
      hidden = covers
        .filter(cover => cover.x < x < cover.right())
        .map(cover => min(cover.bottom(), hatching.bottom()) - max(cover.y, hatching.y))
      expect hatching.height - model.total(hidden) >= 30.0
      x += pixels_per_minute
    }

    if stretches.last() is some(last) and last.right().is_near(hatching.x, 0.002) {
      stretches[stretches.size - 1].width += hatching.width
    } else {
      stretches.push(hatching)
    }
  }

  for stroke in run_out_strokes(card) {
    expect stretches.all(stretch => stretch.width > 3.99 or not stroke.overlaps(stretch))
  }
}

test "nothing hides the hatching of an unmeasured minute" (sketch: Sketch, bursts: Bursts) {
  // Here a machine that nobody has measured runs along with each burst, and at no other time.
  var brief = with_bursts(sketch.filled_in(sketch.limit), bursts.first_items(2))
  brief.tools.append(brief.tools.map(tool => model.Tool { ..tool, elsewhere: none }))
  for tried in [sketch, brief] {
    for card in chart_of(tried.site()).crews { expect_hatching_in_view(card, minute_width(tried)) }
  }
}

test "the run-out line starts below an unmeasured minute, but crosses a wider stretch" {
  (runs, is_crossed) = each(("12:00-12:01", false), ("11:58-12:00", false), ("11:59-12:02", true))
  card = chart_of(site_with("""
    machine Fan
      runs 00:00-24:00
      88 dB in Yard
    machine Drill
      runs {runs}
    crew A
      shift 08:00-16:00
      08:00-12:00 in Yard
      12:00-16:00 in Yard
    """)).crews[0]
  expect_hatching_in_view(card, 740.0 / 480.0)
  stroke = run_out_strokes(card)[0]
  expect stroke.center() == 470.0 and stroke.overlaps(rects(card, "unmeasured")[0]) == is_crossed
}

test "labels don't pile up over an unmeasured stretch" {
  // Each task is one label's height quieter than the last, so that all five could reach 09:00.
  card = chart_of(site_file.parse("""
    limit 85 dB for 8 h
    exchange 3 dB
    area Roof
      background 85 dB
    area Loft
      background 83.9 dB
    area Hall
      background 82.4 dB
    area Shop
      background 80.2 dB
    area Yard
      background 75.4 dB
    machine Drill
      runs 08:58-09:02
    crew A
      shift 07:00-15:00
      07:00-07:06 in Roof: Cutting and grinding kerbs
      07:06-07:39 in Loft: Cutting and grinding kerbs
      07:39-08:08 in Hall: Cutting and grinding
      08:08-08:29 in Shop: Cutting
      08:29-09:09 in Yard: Cutting kerbs
    """)).crews[0]
  expect_hatching_in_view(card, 740.0 / 480.0)
  expect rects(card, "backing").size == 4
}

// This is WCAG's measure, of a color such as "fff" or "35618f".
fn luminance(color: Str) -> F64 {
  digits = color.size / 3
  var sum = 0.0
  for at, weight in [0.2126, 0.7152, 0.0722] {
    hex = color[at * digits..(at + 1) * digits].repeat(2 / digits)
    part = F64(hex.parse_digits(16) else panic("a color is in hex")) / 255.0
    sum += weight * if part <= 0.04045 { part / 12.92 } else { ((part + 0.055) / 1.055).pow(2.4) }
  }

  sum
}

test "the hatching has a solid stripe that stands out from each color under it" {
  page = chart_of(site_file.parse(loud_minute)).page
  fill =
    each(".card \{ fill: #", ".overdose \{ fill: #", ".block, .key \{ fill: #", ".saved \{ fill: #")
  under = luminance(between(page, fill, " ").trim_suffix(";")) + 0.05
  stripes = between(page, "<pattern ", "</pattern>").lines()[1..]

  // WCAG asks for a contrast of 3 in a graphic.
  expect stripes.any(stripe => {
    over = luminance(between(stripe, `fill="#`, `"`)) + 0.05
    max(over / under, under / over) >= 3.0 and not stripe.contains("opacity")
  })
}

const unmeasured_breaker = """
  limit 85 dB for 8 h
  exchange 3 dB
  area Yard
    background 70 dB
  area Cabin
    background 55 dB
  machine Mixer
    runs 07:00-11:00
    82 dB in Yard
    not heard elsewhere
  machine Breaker
    runs 08:00-12:00
    60 dB in Cabin
  crew Groundworks
    shift 07:00-15:00
    07:00-11:00 in Yard
    11:00-15:00 in Cabin
  """

test "the table of machines doesn't call an unmeasured breaker harmless" {
  expect side_table(chart_of(site_file.parse(unmeasured_breaker)).advice) == [
    "Measured dose removed, all crews | above limit | in all",
    "Mixer | none | 25%",
    "Breaker | unknown | unknown",
  ]
}

test "a machine is unmeasured for a crew only if it runs while the crew's level from it is unknown" {
  (before, after, row) = each(
    ("runs 08:00-12:00", "runs 11:00-12:00", "Breaker | none | <1%"),
    ("runs 08:00-12:00", "runs 10:59-12:00", "Breaker | unknown | unknown"),
    ("60 dB in Cabin", "85 dB in Cabin", "Breaker | unknown | 13%"),
    ("60 dB in Cabin", "60 dB in Cabin\nnot heard in Yard", "Breaker | none | <1%"),
    ("background 70 dB", "", "Mixer | none | 25%"),
    ("07:00-11:00 in Yard", "07:00-08:00 in Yard", "Breaker | unknown | unknown"),
    ("07:00-11:00 in Yard", "08:00-11:00 in Cabin", "Breaker | none | <1%"),
  )
  drawn = chart_of(site_file.parse(unmeasured_breaker.replace(before, after)))
  expect side_table(drawn.advice).has(row)
}

test "a saving that the table calls small leaves out none of that machine's noise" (
  sketch: Sketch,
) {
  // A generous limit makes many savings small. With less left out, more of them are called so.
  var generous = if each(false, true) { sketch.filled_in(sketch.limit) } else { copy sketch }
  generous.limit = model.Loudness { whole: each(90, 110), hundredths: 0 }
  for edit tool in generous.tools { tool.hearing[2] = model.Hearing.unknown }
  truth = generous.filled_in(model.Loudness { whole: 110, hundredths: 99 })
  for row in side_table(chart_of(generous.site()).advice) {
    if not row.contains("none") and not row.contains("<1%") { continue }
    machine = row.cut(' ').0
    for crew in 0..sketch.teams.size {
      listed = generous.samples(crew)
      for minute, sample in truth.samples(crew) {
        reading = sample.readings.first_where(words => words.starts_with(machine)) else continue
        expect listed[minute].readings.has(reading)
      }
    }
  }
}

const kerbs_and_trimming = """
  limit 85 dB for 8 h
  exchange 3 dB
  area Yard
    background 70 dB
  machine Saw
    runs 09:00-09:15, 09:25-09:27
    100 dB in Yard
  crew A
    shift 07:00-15:00
    07:00-09:00 in Yard
    09:00-09:15 in Yard: Cutting kerbs
    09:15-09:25 in Yard
    09:25-09:27 in Yard: Trimming
    09:27-15:00 in Yard
  """

test "a label moves aside from the pointer to the next task" {
  card = chart_of(site_file.parse(kerbs_and_trimming)).crews[0]
  (label, kerbs) = (rects(card, "backing")[0], rects(card, "block")[1])
  expect card.contains(">Cutting kerbs: over 100%<")
  expect kerbs.center() < label.right() <= path_boxes(card, "pointer")[0].x
}

// Each label is over its own task, and if it's above another's pointer, 30 pixels lie between them.
// The tasks' names have to differ.
fn expect_labels_on_own_tasks(card: Str) {
  (cells, names) = (rects(card, "task"), tooltips(card, "task"))
  labels = label_texts(card)
  for at, box in rects(card, "backing") {
    own = cells[names.find(labels[at].text.cut(':').0) else panic("a label names a task")]
    expect own.x < box.right() and box.x < own.right()
    for pointer in path_boxes(card, "pointer") {
      if own.x < pointer.center() < own.right() or pointer.y < box.y { continue }
      shared_width = min(box.right(), pointer.right()) - max(box.x, pointer.x)
      expect shared_width < 0.002 or pointer.y - box.bottom() > 29.998
    }
  }
}

type JobLength = Int where 1 <= it <= 12
type JobLevel = Int where 94 <= it <= 100
data Job { pause: u8, minutes: JobLength, level: JobLevel }
type Jobs = List<Job> where it.size <= 6

test "no label reads as the caption of another task's pointer" (jobs: Jobs, start: model.Short) {
  var areas = "", tasks = "", time = start - 1
  for at, job in jobs {
    time += Int(job.pause) % 40
    areas.add("area A{at}\nbackground {job.level} dB\n")
    tasks.add("{clock.Period { start: time, length: job.minutes }.text()} in A{at}: Job {at}\n")
    time += job.minutes
  }

  shift = each("00:00-10:00", "00:00-24:00")
  drawn = chart_of(site_with("{areas}crew A\nshift {shift}\n{tasks}"))
  expect_labels_on_own_tasks(drawn.crews[0])
}

// Returns the labels of a crew whose tasks are these. A minute is a pixel wide, and a block in the
// Mill is 360 pixels high.
fn labels_of(tasks: Str, shed_level: Str = "100") -> List<(Text, Rect)> {
  card = chart_of(site_with("""
    area Mill
      background 100 dB
    area Shed
      background {shed_level} dB
    crew A
      shift 00:00-12:20
      {tasks}
    """)).crews[0]
  expect_labels_on_own_tasks(card)
  boxes = rects(card, "backing")
  labels = label_texts(card)
  List.filled_by(boxes.size, at => ("{labels[at].text.cut(':').0}", boxes[at]))
}

test "a label stays where it is if another task's pointer is 30 pixels below it" {
  // These levels leave 30.5 and 29.8 pixels.
  (level, is_centered) = each(("99.51", true), ("99.52", false))
  (_, box) = labels_of("05:00-05:20 in Mill: Sawing\n05:30-05:33 in Shed: Trimming", level)[0]
  expect box.center().is_near(410.0, 0.002) == is_centered
}

test "a label moves as far as it has to, while its words are over its own task" {
  // The pointer reaches back over the end of the sawing.
  (name, box) = labels_of("05:00-05:10 in Mill: Sawing\n05:10-05:12 in Shed: Trimming")[0]
  expect name == "Sawing" and 405.0 < box.right() <= 406.5
}

test "a task between two others' pointers is left to the table, and each rests on its own" {
  labels = labels_of(
    "04:48-04:50 in Shed: Before\n05:00-05:10 in Mill: Sawing\n05:20-05:22 in Shed: After"
  )
  expect labels.map(label => label.0) == ["Before", "After"]
}

test "a thin task at either end of the plot keeps its label" {
  times = each("00:00-00:02", "12:18-12:20")
  expect labels_of("{times} in Mill: Sawing").map(label => label.0) == ["Sawing"]
}
