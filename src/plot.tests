// Measures a crew's plot in the finished SVG. Its hatching and its labels have their own files.
import ./chart_reader {
  between, chart_of, label_texts, minute_at, minute_width, minute_x, minutes_under, number_between,
  path_boxes, rects, run_out_strokes, texts, tooltips,
}
import ./findings { Findings }
import ./fixtures { loud_minute, site_with }
import ./model { Bursts, Sketch }
import ./site_file

// --- The blocks and their scale ---

// Checks the shapes' area against the card's key. Coordinates have three decimal places.
fn expect_area(card: Str, shapes: [Rect], percent: F64) {
  key = rects(card, "key")[0]
  expected = key.width * key.height * percent / number_between(card, "This area is ", "%")
  area = model.total(shapes.map(shape => shape.width * shape.height))
  rounding = model.total(shapes.map(shape => 0.0005 * (shape.width + shape.height)))
  expect area.is_near(expected, rounding + expected * 0.001 / key.width + 0.1)
}

// Returns the height that the card's key gives a block with this dose in each minute.
fn height_by_key(card: Str, sketch: Sketch, dose: F64) -> F64 {
  key = rects(card, "key")[0]
  one_percent = key.width * key.height / number_between(card, "This area is ", "%")
  one_percent * 100.0 * dose / F64(sketch.allowed_minutes) / minute_width(sketch)
}

// Allows for three decimal places, in the coordinates and in the side of the key.
fn expect_height(card: Str, sketch: Sketch, height: F64, dose: F64) {
  expected = height_by_key(card, sketch, dose)
  expect height.is_near(expected, 0.002 + expected * 0.001 / rects(card, "key")[0].width)
}

test "the drawn blocks cover the shift, and each one's area is the model's dose" (sketch: Sketch) {
  for crew, card in chart_of(sketch.site()).crews {
    doses = sketch.doses(crew)
    pixels_per_minute = minute_width(sketch)
    var start = 0
    for block in rects(card, "block") {
      minutes = (block.width / pixels_per_minute).round().to_int() else panic("a width is finite")
      expect block.x.is_near(100.0 + F64(start) * pixels_per_minute, 0.001)
      expect block.width.is_near(F64(minutes) * pixels_per_minute, 0.001)
      dose = model.total(doses[start..start + minutes])
      expect_area(card, [block], 100.0 * dose / F64(sketch.allowed_minutes))
      start += minutes
    }

    expect start == doses.size
  }
}

test "the amber area is what the model saves without the named machine" (sketch: Sketch) {
  drawn = chart_of(sketch.site())
  named = if drawn.advice.contains("Silence first") {
    between(drawn.advice, "Silence first: M", "<").to_int()
  } else {
    none
  }

  for crew, card in drawn.crews {
    saved = model.total(sketch.doses(crew)) - model.total(sketch.doses(crew, silenced: named))
    expect_area(card, rects(card, "saved"), 100.0 * saved / F64(sketch.allowed_minutes))
  }
}

test "in each minute, the blue below the amber is the dose without the named machine" (
  sketch: Sketch,
) {
  silenced = Findings(sketch).helpful().first()?.silenced
  drawn = chart_of(sketch.site())
  expect drawn.page.contains(">Dose that silencing ") == (silenced is not none)
  if silenced is some(machine) {
    expect drawn.page.contains(">Dose that silencing M{machine} would remove<")
  }

  for crew, card in drawn.crews {
    doses = sketch.doses(crew, silenced)
    ambers = rects(card, "saved")
    for block in rects(card, "block") {
      amber = ambers.first_where(
        shape => (shape.x, shape.y, shape.width) == (block.x, block.y, block.width)
      )
      blue = block.height - (amber?.height else 0.0)
      var under = minutes_under(sketch, [block]).map(minute => doses[minute])
      under.dedup()
      for dose in under { expect_height(card, sketch, blue, dose) }
    }
  }
}

fn tallest_blocks(file: Str) -> List<F64?> {
  cards = chart_of(site_file.parse(file)).crews
  cards.map(card => rects(card, "block").map(block => block.height).max_by(height => height))
}

test "one crew's loud minute doesn't flatten another crew, and a quiet crew looks quiet" {
  expect tallest_blocks(loud_minute) == [360.0, 360.0]
  expect tallest_blocks(loud_minute.replace("92 dB", "82 dB")) == [360.0, 45.0]
}

test "a crew's blocks are as high as they'd be if it were the only crew" (sketch: Sketch) {
  for crew, card in chart_of(sketch.site()).crews {
    alone = Sketch { ..sketch, teams: [sketch.teams[crew]] }
    heights = rects(card, "block").map(block => block.height)
    only_card = chart_of(alone.site()).crews[0]
    expect heights == rects(only_card, "block").map(block => block.height)

    // The loudest minute fills the plot, unless it's less than two doublings above the limit.
    loudest = sketch.doses(crew).max_by(dose => dose) else panic("a shift has a minute")
    tallest = heights.max_by(height => height) else panic("a shift has a block")
    expect tallest.is_near(min(360.0, 90.0 * loudest), 0.001)
  }
}

fn expect_level(line: Str, label: Str, level: F64, sample: model.Sample) {
  if sample.levels.is_empty() {
    expect line == "{label}: unmeasured"
  } else if sample.missing.is_empty() {
    expect number_between(line, "{label}: ", " dB").is_near(level, 0.0500001)
  } else {
    // A lower bound is rounded down, so it's in the tenth of a decibel below the level.
    expect number_between(line, "{label}: at least ", " dB").is_near(level - 0.05, 0.0500001)
  }
}

test "a block's tooltip lists the model's sources for each of its minutes" (sketch: Sketch) {
  found = Findings(sketch)
  for crew, card in chart_of(sketch.site()).crews {
    day = found.days[crew]
    blocks = rects(card, "block")
    for at, tooltip in tooltips(card, "block") {
      (start, end) = (minute_at(sketch, blocks[at].x), minute_at(sketch, blocks[at].right()))
      part =
        day.team.parts().first_where(listed => start < listed.end) else panic("it's in the shift")
      sample = day.samples[start]
      expect day.samples[start..end].all(other => other == sample)

      // A block ends only where something changes.
      expect day.rows().any(row => row.end == end) or day.samples[end] != sample
      place = part.stay.place else {
        worn = sample.muff.map(muff => "\nProtector: P{muff}\nAt the ear: unmeasured")
        expect tooltip == "{day.span(start, end)} Place not given{worn else ""}"
        continue
      }

      is_measured = sample.missing.is_empty()
      lines = tooltip.lines()
      expect lines[0] == "{day.span(start, end)} {part.name}, in A{place}"
      expect lines[1..=sample.readings.size].join("; ") == sample.readings.join("; ")
      expect lines.last() == "Dose: {found.percent(day.rates[start..end].sum(), is_measured)}"
      var next = sample.readings.size + 1
      if not sample.levels.is_empty() {
        expect_level(lines[next], "Together", sample.level(), sample)
        next += 1
      }

      if sample.muff is some(muff) {
        expect lines[next] == "Protector: P{muff}"
        expect_level(lines[next + 1], "At the ear", sample.level_at_ear(), sample)
        next += 2
      }

      expect lines.size == next + 1
    }
  }
}

// --- The axes, and the strips below the blocks ---

test "each decibel label is as high as a block of that level would be" (sketch: Sketch) {
  for card in chart_of(sketch.site()).crews {
    blocks = rects(card, "block")
    floor = blocks[0].bottom()
    expect blocks.all(block => block.bottom().is_near(floor, 0.002))

    labels = texts(card).filter(words => words.x == 92.0)
    grid = path_boxes(card, "grid").filter(line => line.x == 100.0)
    expect labels.size == grid.size
    for at, label in labels {
      level = label.text.trim_suffix(" dB").to_float() else panic("a label is a level")
      expect_height(card, sketch, floor - grid[at].y, sketch.dose_at(level))
      expect label.y.is_near(grid[at].y + 4.0, 0.001)
      if at > 0 { expect labels[at - 1].y - label.y >= 12.0 }
    }

    // The labels start at the limit, and go on to within one doubling of any tall block.
    expect labels[0].text == model.decibel_text(sketch.limit.units())
    expect path_boxes(card, "limit") == [grid[0]]
    top = floor - grid[grid.size - 1].y
    expect blocks.all(block => block.height <= max(2.0 * top, 60.0) + 0.01)
  }
}

test "each time label gives the clock time at its tick" (sketch: Sketch) {
  found = Findings(sketch)
  for crew, card in chart_of(sketch.site()).crews {
    day = found.days[crew]
    ticks = path_boxes(card, "tick").map(tick => tick.x)
    labels = texts(card).filter(words => words.class == "muted middle")
    expect labels.map(label => label.x) == ticks
    for at, label in labels {
      expect label.text == day.time(minute_at(sketch, label.x))

      // Labels don't touch, and are at most half the plot apart, unless one minute is wider.
      if at > 0 {
        expect 37.99 <= label.x - ticks[at - 1] <= max(370.0, minute_width(sketch))
      }
    }

    // Both ends are labeled, unless the shift is too narrow for two labels.
    expect ticks[0] == 100.0
    if F64(day.team.length()) * minute_width(sketch) > 38.01 {
      expect minute_at(sketch, ticks[ticks.size - 1]) == day.team.length()
    }
  }
}

test "a task's cell spans its minutes, and its label has its dose" (sketch: Sketch) {
  found = Findings(sketch)
  for crew, card in chart_of(sketch.site()).crews {
    rows = found.days[crew].rows()
    cells = rects(card, "task")
    expect cells.map(cell => (minute_at(sketch, cell.x), minute_at(sketch, cell.right())))
      == rows.map(row => (row.start, row.end))
    expect tooltips(card, "task") == rows.map(row => row.name)

    for label in label_texts(card) {
      box = rects(card, "backing").first_where(
        shape => shape.center().is_near(label.x, 0.002) and shape.y < label.y < shape.bottom()
      ) else panic("a label has a backing")
      expect rows.any(
        row => label.text == "{row.name}: {found.percent(row.dose, row.is_measured)}"
          and minute_x(sketch, row.start) <= box.right()
          and box.x <= minute_x(sketch, row.end)
      )
    }
  }
}

test "the band is under the minutes of each protector, and names it where that fits" (
  sketch: Sketch,
) {
  found = Findings(sketch)
  drawn = chart_of(sketch.site())
  expect drawn.page.contains(".worn \{") == not rects(drawn.page, "worn").is_empty()
  for crew, card in drawn.crews {
    samples = found.days[crew].samples
    cells = rects(card, "worn")
    names = tooltips(card, "worn")
    var shown = List<Text>.filled(samples.size, "")
    for at, cell in cells {
      for minute in minutes_under(sketch, [cell]) { shown[minute].add(names[at]) }
      expect rects(card, "task")[0].bottom() <= cell.y
      expect cell.bottom() <= path_boxes(card, "tick")[0].y

      label = texts(card)
        .first_where(words => words.class == "worn-name middle" and cell.x < words.x < cell.right())
      room = cell.width - 4.0 - Font.small.width(names[at])
      if room.abs() > 0.001 {
        expect label?.text == if room > 0.0 { names[at] } else { none }
      }
    }

    expect shown == samples.map(sample => sample.muff.map(muff => "P{muff}") else "")
    spells = samples.chunks_by(sample => sample.muff)
    expect cells.size == spells.count(spell => spell[0].muff is not none)
  }
}

// --- The run-out mark ---

test "the hatching, the tint and the mark are on the model's minutes" (sketch: Sketch) {
  found = Findings(sketch)
  for crew, card in chart_of(sketch.site()).crews {
    day = found.days[crew]
    minutes = List.filled_by(day.team.length(), minute => Int(minute))
    expect minutes_under(sketch, rects(card, "unmeasured"))
      == minutes.filter(minute => not day.is_measured(minute, minute + 1))

    // A crew with any hatching has no sign of being safe.
    if not day.is_measured() { expect not card.lower_ascii().contains("within") }

    late = minutes[(found.run_out(day) else minutes.size)..]
    expect minutes_under(sketch, rects(card, "overdose")) == late
    expect path_boxes(card, "run-out").map(line => minute_at(sketch, line.x)) == late.first_items(1)
    flag = texts(card).first_where(words => words.text.starts_with("Allowance runs out"))
    expect flag?.text == found.run_out_words(day).map(words => "Allowance runs out {words}")
  }
}

test "a night shift's flag has the clock time, and its loud job is labeled" {
  page = chart_of(site_with("""
    machine Saw
      runs 23:55-00:25
      100 dB in Yard
    crew Nights
      shift 22:00-06:00
      22:00-23:55 in Yard
      23:55-00:25 in Yard: Cutting
    """)).page
  expect page.contains(">Allowance runs out at 00:10<") and page.contains(">Cutting: 200%<")
}

test "the run-out line keeps its full height away from a pointer" {
  drawn = chart_of(site_file.parse(loud_minute.replace("70 dB", "90 dB")))
  expect drawn.crews.map(card => path_boxes(card, "pointer").size) == [1, 0]
  expect run_out_strokes(drawn.crews[0])[0].y == rects(drawn.crews[0], "block")[1].y
}

// --- Pointers ---

test "a loud minute has a pointer and a label, and the run-out line leaves it in view" {
  drawn = chart_of(site_file.parse(loud_minute))
  card = drawn.crews[0]
  minute = rects(card, "block")[1]
  expect minute.x == 377.5 and minute.width == 1.542
  expect not run_out_strokes(card)[0].overlaps(minute)

  pointers = path_boxes(card, "pointer")
  expect pointers.size == 1 and pointers[0].center().is_near(minute.center(), 0.002)
  expect card.contains(">Yard: 216%<") and rects(card, "backing")[0].bottom() <= pointers[0].y
  expect path_boxes(drawn.crews[1], "pointer").is_empty()
}

fn expect_thin_blocks_stand_out(sketch: Sketch) {
  found = Findings(sketch)
  drawn = chart_of(sketch.site())
  for crew, card in drawn.crews {
    rates = found.days[crew].rates
    thin = rects(card, "block").filter(block => {
      dose = rates[minute_at(sketch, block.x)..minute_at(sketch, block.right())].sum()
      block.width < 4.0 and dose > 0 and 20 * i128(dose) >= rates.sum()
    })

    pointers = path_boxes(card, "pointer")
    expect pointers.size == thin.size
    labels = rects(card, "backing") + rects(card, "over")
    for at, pointer in pointers {
      expect pointer.center().is_near(thin[at].center(), 0.002)
      expect 0.0 <= thin[at].y - pointer.bottom() <= 3.0
      for cover in labels + run_out_strokes(card) {
        expect not cover.overlaps(pointer) and not cover.overlaps(thin[at])
      }
    }

    // Nothing is pushed up into the sentence that gives the crew's dose.
    sentence = texts(card)[1]
    expect (pointers + rects(card, "backing")).all(shape => shape.y >= sentence.y + 4.0)
  }

  expect path_boxes(drawn.header, "pointer").is_empty()
    == drawn.crews.all(card => path_boxes(card, "pointer").is_empty())
}

test "just the thin blocks that matter have a pointer, and nothing covers either" (
  sketch: Sketch,
  bursts: Bursts,
) {
  expect_thin_blocks_stand_out(sketch)
  expect_thin_blocks_stand_out(sketch.with_bursts(bursts))
}

// Counts the pointers of a crew that's at the limit's level for its first minute, and then for
// `later`. The rest of its shift is unmeasured.
fn pointer_count(shift: Str, later: Str) -> Int {
  drawn = chart_of(site_with("""
    machine Fan
      runs 00:00-24:00
      85 dB in Yard
    crew A
      shift {shift}
      08:00-08:01 in Yard
      {later} in Yard
    """))
  path_boxes(drawn.crews[0], "pointer").size
}

test "a pointer needs a block under 4 pixels wide, with at least a twentieth of the dose" {
  // A minute is exactly 4 pixels in a shift of 185 minutes.
  expect pointer_count("08:00-11:05", "09:00-09:19") == 0
  expect pointer_count("08:00-11:06", "09:00-09:19") == 1
  expect pointer_count("08:00-11:06", "09:00-09:20") == 0
}

test "a crew with no measured dose has no pointer" {
  page = chart_of(site_with("crew A\nshift 08:00-16:00\n08:00-08:01 in Pit")).page
  expect path_boxes(page, "pointer").is_empty()
}
