// These tests measure the shapes in the finished SVG.
import ./fixtures { site_with }
import ./model { Plan }

fn between(text: Str, before: Str, after: Str) -> Str {
  (text.cut_text(before).1 else panic("the chart has that markup")).cut_text(after).0
}

fn number_between(text: Str, before: Str, after: Str) -> F64 {
  between(text, before, after).replace(",", "").to_float() else panic("that's a number")
}

fn rects(markup: Str, class: Str) -> List<Rect> {
  markup.lines().filter(line => line.starts_with("<rect class='{class}'")).map(line => Rect {
    x: number_between(line, " x='", "'"),
    y: number_between(line, " y='", "'"),
    width: number_between(line, " width='", "'"),
    height: number_between(line, " height='", "'"),
  })
}

fn crew_cards(page: Str, plan: Plan) -> List<Text> {
  page.split_text("<g>").list().last_items(plan.teams.size).map(markup => "{markup}")
}

fn minute_width(plan: Plan) -> F64 {
  lengths = plan.teams.map(team => team.length())
  740.0 / F64(lengths.max() else panic("a plan has a team"))
}

// Checks the shapes' area against the page's key. Coordinates have three decimal places.
fn expect_area(page: Str, shapes: [Rect], percent: F64) {
  key = rects(page, "key")[0]
  expected = key.width * key.height * percent / number_between(page, "This area is ", "%")
  area = model.total(shapes.map(shape => shape.width * shape.height))
  rounding = model.total(shapes.map(shape => 0.0005 * (shape.width + shape.height)))
  expect area.is_near(expected, rounding + expected * 0.001 / key.width + 0.1)
}

test "the drawn blocks cover the shift, and each one's area is the model's dose" (plan: Plan) {
  page = draw(Survey(plan.site()))
  for crew, markup in crew_cards(page, plan) {
    doses = plan.doses(crew)
    pixels_per_minute = minute_width(plan)
    var start = 0
    for block in rects(markup, "block") {
      minutes = (block.width / pixels_per_minute).round().to_int() else panic("a width is finite")
      expect block.x.is_near(100.0 + F64(start) * pixels_per_minute, 0.001)
      expect block.width.is_near(F64(minutes) * pixels_per_minute, 0.001)
      dose = model.total(doses[start..start + minutes])
      expect_area(page, [block], 100.0 * dose / F64(plan.allowed_minutes))
      start += minutes
    }

    expect start == doses.size
  }
}

test "unmeasured time is hatched, and its crew has no sign of being safe" (plan: Plan) {
  page = draw(Survey(plan.site()))
  for crew, markup in crew_cards(page, plan) {
    minutes = plan.unmeasured_minutes(crew)
    hatched = model.total(rects(markup, "unmeasured").map(shape => shape.width))
    expect (hatched / minute_width(plan)).round() == F64(minutes)
    if minutes > 0 { expect not markup.lower_ascii().contains("within") }
  }
}

test "the mark stands where the model's dose passes the allowance" (plan: Plan) {
  page = draw(Survey(plan.site()))
  allowed = F64(plan.allowed_minutes)
  for crew, markup in crew_cards(page, plan) {
    doses = plan.doses(crew)
    if markup.contains("class='run-out'") {
      x = number_between(markup, "class='run-out' d='M", " ")
      minute = ((x - 100.0) / minute_width(plan)).round().to_int() else panic("x is finite")
      expect model.total(doses[..minute]) <= allowed + 0.001
      expect model.total(doses[..minute + 1]) >= allowed - 0.001
    } else {
      expect model.total(doses) <= allowed + 0.001
    }
  }
}

test "a night shift's flag has the clock time, and its loud job is labeled" {
  page = draw(Survey(site_with("""
    machine Saw
      runs 23:55-00:25
      100 dB in Yard
    crew Nights
      shift 22:00-06:00
      22:00-23:55 in Yard
      23:55-00:25 in Yard: Cutting
    """)))
  expect page.contains(">Allowance runs out at 00:10<") and page.contains(">Cutting: 200%<")
}

test "the amber area is what the model saves without the named machine" (plan: Plan) {
  page = draw(Survey(plan.site()))
  named = if page.contains("Silence first") {
    between(page, "Silence first: M", "<").to_int()
  } else {
    none
  }

  for crew, markup in crew_cards(page, plan) {
    saved = model.total(plan.doses(crew)) - model.total(plan.doses(crew, silenced: named))
    expect_area(page, rects(markup, "saved"), 100.0 * saved / F64(plan.allowed_minutes))
  }
}

test "a name can't add markup" {
  page =
    draw(Survey(site_with("crew <b>A & B\nshift 08:00-09:00\n08:00-09:00 in Yard: </title><b>")))
  expect page.contains("&lt;b&gt;A &amp; B") and not page.contains("<b>")
}
