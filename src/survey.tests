import ./fixtures { site_with }
import ./model { Sketch }

test "a day is summed by task, and a short loud job is set against the quiet ones" {
  day = Survey(site_with("""
    machine Saw
      runs 11:00-11:05, 11:10-11:20
      100 dB in Shop
      not heard elsewhere
    crew A
      shift 07:00-13:00
      07:00-11:00 in Yard: Setting out
      11:00-11:30 in Shop: Cutting
      12:00-13:00 in Yard
    """)).days[0]
  cutting = Share { name: "Cutting", start: 240, end: 270, dose: 480_000_000, is_measured: true }
  expect day.shares.map(share => share.name).join("; ")
    == "Setting out; Cutting; Place not given; Yard"
  expect day.contrast() == Contrast { job: cutting, quiet_minutes: 300 }
}

test "an even day has no contrast" {
  site = site_with("""
    machine Fan
      runs 00:00-24:00
      80 dB elsewhere
    crew A
      shift 07:00-13:00
      07:00-07:10 in Yard
      07:10-13:00 in Shop
    """)
  expect Survey(site).days[0].contrast() is none
}

test "a louder task isn't counted among the quieter ones" {
  site = site_with("""
    machine Saw
      runs 07:00-07:21
      103 dB in Shop
      100 dB elsewhere
    crew A
      shift 07:00-08:21
      07:00-07:20 in Pit
      07:20-07:21 in Shop
      07:21-08:21 in Yard
    """)
  expect Survey(site).days[0].contrast()?.quiet_minutes == 60
}

test "a job that only equals the quiet tasks doesn't outweigh them" {
  job_minutes = each(15, 16)
  site = site_with("""
    machine Saw
      runs 00:00-24:00
      91 dB in Shop
      85 dB in Yard
    crew A
      shift 07:00-08:{job_minutes}
      07:00-08:00 in Yard
      08:00-08:{job_minutes} in Shop
    """)
  expect (Survey(site).days[0].contrast() is not none) == (job_minutes == 16)
}

// Each minute's dose is rounded to a millionth of a minute at the limit.
fn expect_near(dose: Int, by_minute: [F64]) {
  exact = model.total(by_minute)
  expect (F64(dose) / 1e6).is_near(exact, F64(by_minute.size) * 0.5e-6 + exact * 1e-11)
}

test "a site file gives the model's doses, verdicts and trials" (sketch: Sketch) {
  survey = Survey(sketch.site())
  allowed = F64(sketch.allowed_minutes)
  for crew, day in survey.days {
    doses = sketch.doses(crew)
    expect_near(day.exposure.dose, doses)
    bare_doses = sketch.samples(crew).map(sample => sketch.dose_at(sample.level()))
    expect_near(day.exposure.unprotected_dose, bare_doses)
    if day.exposure.verdict is :within { expect model.total(bare_doses) <= allowed + 0.001 }
    if day.exposure.verdict is :only_if_protected {
      expect model.total(bare_doses) >= allowed - 0.001
    }

    for share in day.shares { expect_near(share.dose, doses[share.start..share.end]) }
    expect day.shares.sum(share => share.minutes()) == doses.size
    expect day.exposure.unmeasured_minutes == sketch.unmeasured_minutes(crew)
    if day.exposure.verdict is :over(minute) {
      expect model.total(doses[..minute]) <= allowed + 0.001
      expect model.total(doses[..minute + 1]) >= allowed - 0.001
    } else {
      expect model.total(doses) <= allowed + 0.001
      expect (day.exposure.verdict is :within | :only_if_protected)
        == (sketch.unmeasured_minutes(crew) == 0)
    }

    for trial in survey.advice.trials {
      expect_near(trial.doses[crew], sketch.doses(crew, silenced: trial.machine))
    }
  }
}

fn rates_by_minute(day: Day) -> List<Rate> {
  day.exposure.blocks.flat_map(block => List.filled(block.minutes(), block.rate))
}

test "taking off a crew's protectors changes only its own dose, in the minutes it wore them" (
  sketch: Sketch,
) {
  var bare = copy sketch
  bare.teams[0].spells = []
  (days, bare_days) = (Survey(sketch.site()).days, Survey(bare.site()).days)
  for crew in 1..days.size { expect days[crew].exposure == bare_days[crew].exposure }

  expect days[0].exposure.unprotected_dose == bare_days[0].exposure.dose
  expect days[0].exposure.unmeasured_minutes == bare_days[0].exposure.unmeasured_minutes
  (rates, bare_rates) = (rates_by_minute(days[0]), rates_by_minute(bare_days[0]))
  for minute, sample in sketch.samples(0) {
    expect rates[minute] <= bare_rates[minute]
    if sample.muff is none { expect rates[minute] == bare_rates[minute] }
  }
}
