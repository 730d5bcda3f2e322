// The chart's findings as plain text.
import unicode
import ./clock
import ./survey { Survey }
import ./wording

pub fn write(survey: Survey) -> Text {
  var text = "{wording.title(survey)}\n{wording.limit_sentence(survey.site.limit)}\n\n"
  text.add("{wording.advice_heading(survey)}\n")
  for line in wording.advice_effects(survey) + wording.advice_cautions(survey) {
    text.add("  {line}\n")
  }

  for crew in 0..survey.days.size { text.add("\n{crew_section(survey, crew)}") }
  text
}

fn crew_section(survey: Survey, crew: Size) -> Text {
  day = survey.days[crew]
  limit = survey.site.limit
  var text = "{wording.set_apart(day.crew.name)}, {day.crew.shift.text()}: {wording.verdict(day)}\n"
  text.add("  {wording.dose_sentence(day, limit)}\n")
  for note in wording.crew_notes(survey, crew) { text.add("  {note}\n") }
  if wording.plan_sentence(day, limit) is some(plan) { text.add("  {plan}\n") }

  var rows = List<List<Text>>()
  for share in day.shares {
    rows.push([
      "    {day.period(share.start, share.end).text()}",
      share.name,
      clock.duration_text(share.minutes()),
      wording.percent(share.dose, limit, share.is_measured),
    ])
  }

  // The table would drop the mark that sets a name apart, so that's added afterward.
  for at, line in unicode.format_table(rows, [:left, :left, :right, :right]).lines() {
    name = day.shares[at].name
    text.add("{line.replace(name, wording.set_apart(name))}\n")
  }

  text
}
