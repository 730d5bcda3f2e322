// Tests the page and its cards, in the finished SVG. The plot in a crew's card is tested in
// plot.tests, hatching.tests and labels.tests.
import ./chart_reader { between, chart_of, prose, rects, side_table, texts }
import ./findings { Findings }
import ./fixtures { file_with, loud_minute, site_with }
import ./model { Sketch }
import ./site_file

// --- The page and its legend ---

test "a name can't add markup" {
  page =
    chart_of(site_with("crew <b>A & B\nshift 08:00-09:00\n08:00-09:00 in Yard: </title><b>")).page
  expect page.contains("&lt;b&gt;A &amp; B") and not page.contains("<b>")
}

test "each crew's card has one key, and the page says that heights differ" (sketch: Sketch) {
  drawn = chart_of(sketch.site())
  expect rects(drawn.page, "key").size == sketch.teams.size
  expect drawn.crews.all(card => rects(card, "key").size == 1)
  expect drawn.page.contains(">Heights differ from crew to crew")
    and not drawn.page.contains("alike")
}

test "the legend explains just the colors that the crews' cards use" (sketch: Sketch) {
  drawn = chart_of(sketch.site())
  for color in ["block", "saved", "overdose", "unmeasured", "worn"] {
    expect rects(drawn.header, color).is_empty()
      == drawn.crews.all(card => rects(card, color).is_empty())
  }
}

test "a full legend goes on to a second row, above the first card" {
  file = loud_minute.replace("Gun", "Gun ".repeat(20)).replace("15:00 in Shop", "14:00 in Shop")
  drawn = chart_of(site_file.parse(file))
  words = texts(drawn.page).first_where(words => words.text.starts_with("A thin block"))
    else panic("the legend explains the pointer")
  expect words.x == 52.0 and words.y < rects(drawn.advice, "card")[0].y
}

// --- The advice card ---

test "the advice and the ranking table are the model's" (sketch: Sketch) {
  found = Findings(sketch)
  card = chart_of(sketch.site()).advice
  expect prose(card) == found.advice().join(" ")

  var rows = List<Text>()
  for outcome in found.helpful().first_items(3) {
    saved = found.today.excess - outcome.excess
    above_limit = if saved == 0 { "none" } else { found.rounded_percent(saved) }
    in_all = found.rounded_percent(found.today.total - outcome.total)
    is_unmeasured = found.is_unmeasured(outcome)
    cells = [above_limit, in_all].map(cell => if is_unmeasured and cell is "none" | "<1%" {
      "unknown"
    } else {
      cell
    })

    rows.push("{outcome.name()} | {cells.join(" | ")}")
  }

  heading = if found.days.all(day => day.is_measured()) {
    "Dose removed, all crews added"
  } else {
    "Measured dose removed, all crews"
  }

  if not rows.is_empty() { rows.insert(0, "{heading} | above limit | in all") }

  expect side_table(card) == rows
}

const unmeasured_breaker = file_with("""
  area Yard
    background 70 dB
  area Cabin
    background 55 dB
  machine Mixer
    runs 07:00-11:00
    82 dB in Yard
    not heard elsewhere
  machine Breaker
    runs 08:00-12:00
    60 dB in Cabin
  crew Groundworks
    shift 07:00-15:00
    07:00-11:00 in Yard
    11:00-15:00 in Cabin
  """)

test "the table of machines doesn't call an unmeasured breaker harmless" {
  expect side_table(chart_of(site_file.parse(unmeasured_breaker)).advice) == [
    "Measured dose removed, all crews | above limit | in all",
    "Mixer | none | 25%",
    "Breaker | unknown | unknown",
  ]
}

test "a machine is unmeasured for a crew only if it runs while the crew's level from it is unknown" {
  (before, after, row) = each(
    ("runs 08:00-12:00", "runs 11:00-12:00", "Breaker | none | <1%"),
    ("runs 08:00-12:00", "runs 10:59-12:00", "Breaker | unknown | unknown"),
    ("60 dB in Cabin", "85 dB in Cabin", "Breaker | unknown | 13%"),
    ("60 dB in Cabin", "60 dB in Cabin\nnot heard in Yard", "Breaker | none | <1%"),
    ("background 70 dB", "", "Mixer | none | 25%"),
    ("07:00-11:00 in Yard", "07:00-08:00 in Yard", "Breaker | unknown | unknown"),
    ("07:00-11:00 in Yard", "08:00-11:00 in Cabin", "Breaker | none | <1%"),
  )
  drawn = chart_of(site_file.parse(unmeasured_breaker.replace(before, after)))
  expect side_table(drawn.advice).has(row)
}

test "a saving that the table calls small leaves out none of that machine's noise" (
  sketch: Sketch,
) {
  // A generous limit makes many savings small. With less left out, more of them are called so.
  var generous = if each(false, true) { sketch.filled_in(sketch.limit) } else { copy sketch }
  generous.limit = model.Loudness { whole: each(90, 110), hundredths: 0 }
  for edit tool in generous.tools { tool.hearing[2] = model.Hearing.unknown }
  truth = generous.filled_in(model.Loudness { whole: 110, hundredths: 99 })
  for row in side_table(chart_of(generous.site()).advice) {
    if not row.contains("none") and not row.contains("<1%") { continue }
    machine = row.cut(' ').0
    for crew in 0..sketch.teams.size {
      listed = generous.samples(crew)
      for minute, sample in truth.samples(crew) {
        reading = sample.readings.first_where(words => words.starts_with(machine)) else continue
        expect listed[minute].readings.has(reading)
      }
    }
  }
}

// --- A crew's verdict, sentences and table ---

fn expect_cards_as_modeled(sketch: Sketch) {
  found = Findings(sketch)
  drawn = chart_of(sketch.site())
  expect drawn.page.contains(">{found.limit_sentence()}<")
  for crew, card in drawn.crews {
    day = found.days[crew]
    expect prose(card) == "C{crew} {found.dose_sentence(day)} {found.notes(crew).join(" ")}".trim()

    shown_rows = side_table(card)
    var rows: List<Text> = [found.verdict(day)]
    for row in day.rows() {
      duration = findings.duration(row.minutes())
      percent = found.percent(row.dose, row.is_measured)

      // Only beside a dose of a million allowances is there so little room that a name may be cut.
      shown = between(shown_rows[rows.size], " | ", " | ")
      is_cut = day.rates.sum() >= 1_000_000 * found.allowance()
        and shown.strip_suffix("…") is some(kept)
        and kept.size > 0
        and row.name.starts_with(kept)
      name = if is_cut { "{shown}" } else { row.name }
      rows.push("{day.time(row.start)} | {name} | {duration} | {percent}")
    }

    expect shown_rows == rows
    badges = [
      ("within", "Within the limit"),
      ("if-protected", "Within the limit only if protected"),
      ("unknown", "Not fully measured"),
      ("over", "Over the limit"),
    ]
    for (color, verdict) in badges {
      expect rects(card, color).any(badge => badge.x >= 880.0) == (verdict == found.verdict(day))
    }
  }
}

test "a crew's verdict, sentences and table are the model's" (sketch: Sketch) {
  expect_cards_as_modeled(sketch)
  expect_cards_as_modeled(sketch.on_the_edge())
}

test "a huge dose is shown in full, and a task's name gives way to it" {
  page = chart_of(site_file.parse("""
    limit 60 dB for 1 min
    exchange 2 dB
    area Pit
    machine Blast
      runs 00:00-00:01
      107 dB in Pit
    crew A
      shift 00:00-24:00
      00:00-00:01 in Pit
    """)).page
  expect page.contains(">at least 1,186,328,320%<") and page.contains(">Place not gi…<")
}

test "the badge of a crew that depends on protectors has its own color, and fits its words" {
  file = loud_minute
    .replace("15:00 in Yard", "15:00 in Yard\nwears Muffs during 10:00-10:01")
    .replace("Fixers", "Fixers ".repeat(30))
  page = chart_of(site_file.parse("{file}\nprotector Muffs\ncuts 20 dB")).page
  badge = rects(page, "if-protected")[0]
  expect badge.width > Font.label.width("Within the limit only if protected")
  expect badge.right().is_near(1236.0, 0.002)
  expect page.contains(".if-protected \{ fill: #0b5fcc }") and rects(page, "within").is_empty()

  heading = texts(page)
      .first_where(words => words.text.starts_with("Fixers") and words.class == "ink start bold")
    else panic("the card has a heading")
  expect heading.x + Font.heading.width(heading.text) < badge.x
}

test "a long plan is wrapped inside its card, and none of it is left out" {
  name = each("Muffs", "Very big muffs ".repeat(20).trim(), "W".repeat(200), "耳".repeat(200))
  runs = List.filled_by(48, at => clock.Period { start: 30 * at, length: 15 }.text()).join(", ")
  page = chart_of(site_with("""
    machine Saw
      runs {runs}
      94 dB in Yard
    protector {name}
      cuts 12 dB
    crew A
      shift 00:00-24:00
      00:00-24:00 in Yard
    """)).page
  plan = "Plan: wears {name} during {runs} (dose with it: 75%)."
  expect prose(page).replace(" ", "").ends_with(plan.replace(" ", ""))

  outline = rects(page, "card").last() else panic("a crew has a card")
  for row in texts(page).filter(words => words.x == left) {
    expect Font.body.width(row.text) <= main_width and row.y < outline.bottom()
  }
}
