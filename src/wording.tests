import ./fixtures { site_with }
import ./model { Loudness, Sketch }

const limit = Limit { level: 85, minutes: 480, exchange_rate: 3 }

test "rounding never hides an overdose, or overstates a lower bound" {
  expect percent(480_000_000, limit, true) == "100%"
  expect percent(480_000_001, limit, each(true, false)) == "over 100%"
  expect percent(239_000_000, limit, true) == "50%"
  expect percent(239_000_000, limit, false) == "at least 49%"
  expect percent(1, limit, true) == "<1%"
  expect percent(1, limit, false) == "unknown"
}

test "a saving that's added over many crews is shown in full" {
  one_minute = Limit { ..limit, minutes: 1 }
  loudest_day = i128(limit.rate(181.0)) * 1440
  expect saving(15_000 * loudest_day, one_minute, true) == "9,277,129,359,360,000,000%"
}

fn loud_day(tasks: Str) -> Survey {
  Survey(site_with("""
    machine Saw
      runs 08:00-16:00
      91 dB elsewhere
    machine Pump
      runs 14:00-16:00
      100 dB elsewhere
    crew A
      shift 08:00-16:00
      {tasks}
    """))
}

test "the time that an allowance runs out is exact only if all before it is measured" {
  expect dose_sentence(loud_day("08:00-12:00 in Yard").days[0], limit)
    == "Dose: at least 200%. The allowance runs out at 10:00."
  expect dose_sentence(loud_day("09:00-13:00 in Yard").days[0], limit)
    == "Dose: at least 200%. The allowance runs out by 11:00 at the latest."
}

test "the officer is told what to measure, and when one machine isn't enough" {
  survey = loud_day("09:00-16:00 in Pit")
  expect unmeasured_sentence(survey, survey.days[0])
    == "Unmeasured for 8 h: where the crew is 08:00-09:00; the background in Pit."
  expect advice_cautions(survey)[0] == "1 crew would still be over the limit."
}

test "a gap is one thing to find out, even if a protector goes on during it" {
  survey = loud_day("09:00-16:00 in Yard\nwears Muffs during 08:20-08:40\nprotector Muffs\ncuts 20")
  expect unmeasured_sentence(survey, survey.days[0])
    == "Unmeasured for 1 h: where the crew is 08:00-09:00."
}

test "a saving that rounding would hide is put in words" {
  survey = Survey(site_with("""
    machine Fan
      runs 08:00-08:01
      70 dB in Yard
    crew A
      shift 08:00-09:00
      08:00-09:00 in Yard
    """))
  expect advice_effects(survey).join("; ") == "A: lower by less than 1%"
}

test "a crew's Hebrew or Arabic name doesn't turn its saving around" {
  name = each("נגרים", "فريق الحفر")
  survey = Survey(site_with("""
    machine Saw
      runs 08:00-16:00
      88 dB in Yard
    crew {name}
      shift 08:00-16:00
      08:00-16:00 in Yard
    """))
  expect advice_effects(survey).join("; ") == "{name}\u{200e}: 200% → <1%"
}

fn beside_unmeasured_saw() -> Survey {
  Survey(site_with("""
    machine Saw
      runs 08:00-16:00
      70.96 dB in Pit
      unmeasured in Yard
    crew A
      shift 08:00-16:00
      08:00-08:30 in Pit
      08:30-16:00 in Yard
    """))
}

test "a saving isn't called small if the machine is unmeasured for most of the day" {
  expect advice_effects(beside_unmeasured_saw()).join("; ")
    == "A: measured dose lower by less than 1%, and the rest unknown"
}

test "a level that's only a lower bound is rounded down" {
  survey = beside_unmeasured_saw()
  day = survey.days[0]
  expect block_details(survey.site, day, day.exposure.blocks[0]).contains("at least 70.9 dB")
}

// Returns the figure after "at least", or 0 if `words` give no lower bound.
fn lower_bound(words: Str, unit: Str) -> F64 {
  rest = words.cut_text("at least ").1 else return 0.0
  rest.cut_text(unit).0.replace(",", "").to_float() else panic("a figure follows")
}

// Each minute's dose is rounded to a millionth.
fn rounding(dose: F64) -> F64 { 0.002 + dose * 1e-11 }

test "each lower bound is true even if all that's unmeasured is silent" (sketch: Sketch) {
  survey = Survey(sketch.site())
  for crew, day in survey.days {
    dose = model.total(sketch.doses(crew))
    bound = lower_bound(dose_sentence(day, survey.site.limit), "%")
    expect bound * F64(sketch.allowed_minutes) / 100.0 <= dose + rounding(dose)

    samples = sketch.samples(crew)
    for block in day.exposure.blocks {
      lines = block_details(survey.site, day, block).lines()
      together = lines.first_where(line => line.starts_with("Together")) else continue
      expect lower_bound(together, " dB") <= samples[block.start].level() + 1e-9
    }
  }
}

test "a saving that's called small is small even if all that's unmeasured is loud" (
  sketch: Sketch,
) {
  // A generous limit makes many savings small.
  generous = Sketch { ..sketch, limit: Loudness { whole: each(90, 100, 110), hundredths: 0 } }
  survey = Survey(generous.site())
  truth = generous.filled_in(Loudness { whole: 110, hundredths: 99 })
  for crew in 0..sketch.teams.size {
    expect truth.unmeasured_minutes(crew) == 0
    if not advice_effects(survey).has("C{crew}: lower by less than 1%") { continue }
    dose = model.total(truth.doses(crew))
    saved = dose - model.total(truth.doses(crew, survey.advice.recommended()?.machine))
    expect saved < F64(sketch.allowed_minutes) / 100.0 + rounding(dose)
  }
}
