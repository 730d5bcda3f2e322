// Tests that the hatching of unmeasured time can be seen. That it's on the right minutes is tested
// in plot.tests.
import ./chart_reader { between, chart_of, minute_width, read_rect, rects, run_out_strokes }
import ./fixtures { file_with, loud_minute, site_with }
import ./model { Bursts, Sketch }
import ./site_file
import ./svg { Rect }

test "an unmeasured hour is hatched on top of the crew's tallest block" {
  card = chart_of(site_file.parse(file_with("""
    area Shop
      background 88 dB
    area Cabin
      background 55 dB
    machine Nail gun
      runs 08:00-09:00
    crew Joiners
      shift 07:00-15:00
      07:00-10:00 in Shop
      10:00-15:00 in Cabin
    """))).crews[0]
  hour = Rect { ..rects(card, "block")[1], x: 192.5, width: 92.5 }
  expect rects(card, "block")[1] == hour and rects(card, "unmeasured") == [hour]

  painted_later = card.cut_text("<rect class='unmeasured'").1 else panic("the hour is hatched")
  expect not rects(painted_later, "block").any(block => block.overlaps(hour))
}

// Whatever is painted later leaves 30 pixels of each unmeasured minute's hatching in view, and the
// run-out line crosses only a stretch that's wide enough to show beside it.
fn expect_hatching_in_view(card: Str, pixels_per_minute: F64) {
  lines = card.lines().filter(line => line.starts_with("<rect "))
  shapes = lines.map(line => read_rect(line))
  var stretches = List<Rect>()
  for at, hatching in shapes {
    if not lines[at].contains("class='unmeasured'") { continue }
    covers = shapes[at + 1..].filter(shape => shape.overlaps(hatching))
    var x = hatching.x + pixels_per_minute / 2.0
    while x < hatching.right() {
      hidden = covers
        .filter(cover => cover.x < x < cover.right())
        .map(cover => min(cover.bottom(), hatching.bottom()) - max(cover.y, hatching.y))
      expect hatching.height - model.total(hidden) >= 30.0
      x += pixels_per_minute
    }

    if stretches.last() is some(last) and last.right().is_near(hatching.x, 0.002) {
      stretches[stretches.size - 1].width += hatching.width
    } else {
      stretches.push(hatching)
    }
  }

  for stroke in run_out_strokes(card) {
    expect stretches.all(stretch => stretch.width > 3.99 or not stroke.overlaps(stretch))
  }
}

test "nothing hides the hatching of an unmeasured minute" (sketch: Sketch, bursts: Bursts) {
  // Here a machine that nobody has measured runs along with each burst, and at no other time.
  var brief = sketch.filled_in(sketch.limit).with_bursts(bursts.first_items(2))
  brief.tools.append(brief.tools.map(tool => model.Tool { ..tool, elsewhere: none }))
  for tried in [sketch, brief] {
    for card in chart_of(tried.site()).crews { expect_hatching_in_view(card, minute_width(tried)) }
  }
}

test "the run-out line starts below an unmeasured minute, but crosses a wider stretch" {
  (runs, is_crossed) = each(("12:00-12:01", false), ("11:58-12:00", false), ("11:59-12:02", true))
  card = chart_of(site_with("""
    machine Fan
      runs 00:00-24:00
      88 dB in Yard
    machine Drill
      runs {runs}
    crew A
      shift 08:00-16:00
      08:00-12:00 in Yard
      12:00-16:00 in Yard
    """)).crews[0]
  expect_hatching_in_view(card, 740.0 / 480.0)
  stroke = run_out_strokes(card)[0]
  expect stroke.center() == 470.0 and stroke.overlaps(rects(card, "unmeasured")[0]) == is_crossed
}

test "labels don't pile up over an unmeasured stretch" {
  // Each task is one label's height quieter than the last, so that all five could reach 09:00.
  card = chart_of(site_file.parse(file_with("""
    area Roof
      background 85 dB
    area Loft
      background 83.9 dB
    area Hall
      background 82.4 dB
    area Shop
      background 80.2 dB
    area Yard
      background 75.4 dB
    machine Drill
      runs 08:58-09:02
    crew A
      shift 07:00-15:00
      07:00-07:06 in Roof: Cutting and grinding kerbs
      07:06-07:39 in Loft: Cutting and grinding kerbs
      07:39-08:08 in Hall: Cutting and grinding
      08:08-08:29 in Shop: Cutting
      08:29-09:09 in Yard: Cutting kerbs
    """))).crews[0]
  expect_hatching_in_view(card, 740.0 / 480.0)
  expect rects(card, "backing").size == 4
}

// This is WCAG's measure, of a color such as "fff" or "35618f".
fn luminance(color: Str) -> F64 {
  digits = color.size / 3
  var sum = 0.0
  for at, weight in [0.2126, 0.7152, 0.0722] {
    hex = color[at * digits..(at + 1) * digits].repeat(2 / digits)
    part = F64(hex.parse_digits(16) else panic("a color is in hex")) / 255.0
    sum += weight * if part <= 0.04045 { part / 12.92 } else { ((part + 0.055) / 1.055).pow(2.4) }
  }

  sum
}

test "the hatching has a solid stripe that stands out from each color under it" {
  page = chart_of(site_file.parse(loud_minute)).page
  fill =
    each(".card \{ fill: #", ".overdose \{ fill: #", ".block, .key \{ fill: #", ".saved \{ fill: #")
  under = luminance(between(page, fill, " ").trim_suffix(";")) + 0.05
  stripes = between(page, "<pattern ", "</pattern>").lines()[1..]

  // WCAG asks for a contrast of 3 in a graphic.
  expect stripes.any(stripe => {
    over = luminance(between(stripe, `fill="#`, `"`)) + 0.05
    max(over / under, under / over) >= 3.0 and not stripe.contains("opacity")
  })
}
