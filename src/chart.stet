// Lays out the SVG page, with a card for each crew.
import markup
import ./clock
import ./plot { Plot }
import ./scale { Scale }
import ./sound { Limit }
import ./survey { Day, Survey }
import ./svg { Drawing, Font, Rect }
import ./wording

const style: Html = embed "style.svg"

// This second sheet is added only if some crew wears a protector. That way, a site with none gets
// the very same chart, byte for byte, that it got before protectors were counted.
const protector_style: Html = embed "protector_style.svg"

const page_width = 1280.0
const margin = 24.0
const padding = 20.0
const gap = 16.0
const left = margin + padding
const right = page_width - left
const side_column = 880.0
const main_width = side_column - left - 2.0 * padding

pub fn draw(survey: Survey) -> Text {
  title = wording.title(survey)
  scales = scale.for_days(survey.days)
  symbols = legend(survey, scales, 94.0)
  var parts: List<Html> = [
    Font.title.text("ink", margin, 46.0, Font.title.fit(title, main_width)),
    Font.body.text("muted", margin, 70.0, wording.limit_sentence(survey.site.limit)),
    Font.label.text("ink", side_column, 46.0, "Width is time and area is dose."),
    Font.small.text(
      "muted",
      side_column,
      64.0,
      "Heights differ from crew to crew, so each has its own key.",
    ),
    symbols.markup,
  ]
  advice = advice_card(survey, symbols.bottom + 14.0)
  parts.push(advice.markup)
  var bottom = advice.bottom
  for crew, crew_scale in scales {
    drawing = crew_card(survey, crew, crew_scale, bottom + gap)
    parts.push(drawing.markup)
    bottom = drawing.bottom
  }

  page = Rect { x: 0.0, y: 0.0, width: page_width, height: bottom + margin }
  (width, height) = (svg.number(page.width), svg.number(page.height))
  styles = if shows_protectors(survey) { Html.join([style, protector_style]) } else { style }
  document: Html = """
    <svg xmlns='http://www.w3.org/2000/svg' width='{width}' height='{height}' viewBox='0 0 {width} {height}'>
    <title>{title}</title>
    {styles}{svg.rect("page", page)}{parts}</svg>

    """
  document.xml()
}

fn shows_protectors(survey: Survey) -> Bool {
  survey.days.any(day => not day.crew.wearing.is_empty())
}

fn card(top: F64, contents_bottom: F64, contents: [Html]) -> Drawing {
  bottom = contents_bottom + padding
  outline = Rect { x: margin, y: top, width: page_width - 2.0 * margin, height: bottom - top }
  Drawing { markup: "<g>\n{svg.rect("card", outline)}{contents}</g>\n", bottom }
}

// Explains the colors that this page uses, and the pointer if it has one.
fn legend(survey: Survey, scales: [Scale], top: F64) -> Drawing {
  var entries: List<(Str, Text)> = [("block", "Dose")]
  if survey.advice.recommended() is some(best) {
    name = Font.small.fit(wording.machine_name(survey, best), 300.0)
    entries.push(("saved", "Dose that silencing {name} would remove"))
  }

  if survey.days.any(day => day.exposure.verdict is :over(_)) {
    entries.push(("overdose", "Time after the allowance runs out"))
  }

  if not survey.is_measured() {
    entries.push(("unmeasured", "Unmeasured time, which could hold any dose"))
  }

  if shows_protectors(survey) {
    entries.push(("worn", "A protector is worn, and the blocks above show the dose at the ear"))
  }

  for crew, day in survey.days {
    if plot.thin_blocks(day, scales[crew]).is_empty() { continue }
    entries.push_unique(("pointer", "A thin block with at least a twentieth of its crew’s dose"))
  }

  var markup: Html = "", swatch = Rect { x: margin, y: top, width: 22.0, height: 16.0 }
  for (class, meaning) in entries {
    width = 28.0 + Font.small.width(meaning)
    if swatch.x + width > page_width - margin {
      swatch = Rect { ..swatch, x: margin, y: swatch.bottom() + 8.0 }
    }

    symbol = if class == "pointer" {
      svg.triangle(class, plot.pointer_box(swatch.center(), swatch.y + 12.0))
    } else {
      svg.rect(class, swatch)
    }

    markup.add(Html.join([svg.rect("card", swatch), symbol]))
    markup.add(Font.small.text("muted", swatch.x + 28.0, swatch.y + 12.0, meaning))
    swatch.x += width + 24.0
  }

  Drawing { markup, bottom: swatch.bottom() }
}

fn advice_card(survey: Survey, top: F64) -> Drawing {
  words = Font.heading.fit(wording.advice_heading(survey), main_width)
  heading = Font.heading.text("ink", left, top + 36.0, words)
  effects = svg.paragraphs("ink", left, top + 44.0, main_width, wording.advice_effects(survey))
  cautions =
    svg.paragraphs("muted", left, effects.bottom, main_width, wording.advice_cautions(survey))
  ranking = ranking_table(survey, top + padding)
  card(top, max(cautions.bottom, ranking.bottom), [
    heading,
    effects.markup,
    cautions.markup,
    ranking.markup,
  ])
}

// Compares the most helpful machines, by the two figures that rank them.
fn ranking_table(survey: Survey, top: F64) -> Drawing {
  savings = survey.best_savings(3)
  if savings.is_empty() { return Drawing { markup: "", bottom: top } }
  excess_end = right - 76.0
  heading = if survey.is_measured() {
    "Dose removed, all crews added"
  } else {
    "Measured dose removed, all crews"
  }

  var y = top + 20.0
  var markup = Html.join([
    Font.small.text("muted", side_column, top + 12.0, heading),
    Font.small.text("muted", excess_end, top + 12.0, "above limit", :end),
    Font.small.text("muted", right, top + 12.0, "in all", :end),
  ])
  for rank, saving in savings {
    font: Font = if rank == 0 { :label } else { :small }
    excess = wording.saving(saving.above_limit, survey.site.limit, saving.is_measured)
    total = wording.saving(saving.in_all, survey.site.limit, saving.is_measured)
    name = font.fit(saving.machine_name, 200.0)
    markup.add(svg.line("grid", side_column, y, right, y))
    markup.add(font.text("ink", side_column, y + 16.0, name))
    markup.add(font.text("ink", excess_end, y + 16.0, excess, :end))
    markup.add(font.text("ink", right, y + 16.0, total, :end))
    y += 24.0
  }

  Drawing { markup, bottom: y }
}

fn crew_card(survey: Survey, crew: Size, crew_scale: Scale, top: F64) -> Drawing {
  day = survey.days[crew]
  heading = crew_heading(day, survey.site.limit, top)
  picture = Plot(survey.site, day, crew_scale, left + 56.0, top + 96.0).draw()
  notes = crew_notes(survey, crew, picture.bottom + 12.0)
  key = area_key(crew_scale, survey.site.limit, top + 72.0)
  tasks = task_table(day, survey.site.limit, key.bottom + gap)
  card(top, max(notes.bottom, tasks.bottom), [
    heading,
    picture.markup,
    notes.markup,
    key.markup,
    tasks.markup,
  ])
}

fn crew_notes(survey: Survey, crew: Size, top: F64) -> Drawing {
  notes = svg.paragraphs("ink", left, top, main_width, wording.crew_notes(survey, crew))
  sentence = wording.plan_sentence(survey.days[crew], survey.site.limit) else return notes
  plan = svg.whole_paragraph("ink", left, notes.bottom, main_width, sentence)
  Drawing { markup: Html.join([notes.markup, plan.markup]), bottom: plan.bottom }
}

fn crew_heading(day: Day, limit: Limit, top: F64) -> Html {
  width = max(150.0, Font.label.width(wording.verdict(day)) + 24.0)
  badge = Rect { x: right - width, y: top + 18.0, width, height: 28.0 }
  name = Font.heading.fit(day.crew.name, badge.x - gap - left)
  Html.join([
    Font.heading.text("ink", left, top + 36.0, name),
    Font.body.text("ink", left, top + 58.0, wording.dose_sentence(day, limit)),
    svg.label(verdict_class(day), "white", badge, wording.verdict(day)),
  ])
}

fn verdict_class(day: Day) -> Str {
  claim (result == "within") == (day.exposure.verdict is :within)

  match day.exposure.verdict {
    :within => "within"
    :only_if_protected => "if-protected"
    :unknown => "unknown"
    :over(_) => "over"
  }
}

fn area_key(crew_scale: Scale, limit: Limit, top: F64) -> Drawing {
  max_side = 60.0
  key = crew_scale.area_key(limit, max_side)
  middle = top + max_side / 2.0
  square = Rect { x: side_column, y: middle - key.side / 2.0, width: key.side, height: key.side }
  percent = key.percent.to_fixed(6).without_trailing_zeros().with_commas()
  x = square.right() + 10.0
  markup = Html.join([
    svg.rect("key", square),
    Font.label.text("ink", x, middle - 4.0, "This area is {percent}% of a day’s allowance"),
    Font.small.text("muted", x, middle + 13.0, "in this crew’s plot"),
  ])
  Drawing { markup, bottom: top + max_side }
}

fn task_table(day: Day, limit: Limit, top: F64) -> Drawing {
  doses = day.shares.map(share => wording.percent(share.dose, limit, share.is_measured))
  var dose_width = 0.0
  for dose in doses { dose_width = max(dose_width, Font.label.width(dose)) }
  name_x = side_column + 42.0
  duration_end = right - dose_width - 12.0

  var markup: Html = "", y = top
  for at, share in day.shares {
    duration = clock.duration_text(share.minutes())
    name = Font.small.fit(share.name, duration_end - Font.small.width(duration) - 8.0 - name_x)
    baseline = y + 16.0
    dose_class = if share.is_measured { "ink" } else { "unknown" }
    markup.add(svg.line("grid", side_column, y, right, y))
    markup.add(Font.small.text("muted", side_column, baseline, wording.time_at(day, share.start)))
    markup.add(Font.small.text("ink", name_x, baseline, name))
    markup.add(Font.small.text("muted", duration_end, baseline, duration, :end))
    markup.add(Font.label.text(dose_class, right, baseline, doses[at], :end))
    y += 24.0
  }

  Drawing { markup, bottom: y }
}
