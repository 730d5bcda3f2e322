import ./findings { Findings }
import ./fixtures { site_with }
import ./model { Sketch }
import ./site_file
import ./survey { Survey }
import ./wording

fn sentence_for(site: Site) -> Text? { wording.plan_sentence(Survey(site).days[0], site.limit) }

// The plan of a crew that spends `shift` in the Yard, where a saw is as loud as `level`.
fn beside_saw(shift: Str, runs: Str, level: Str, protectors: Str) -> Text? {
  sentence_for(site_with("""
    machine Saw
      runs {runs}
      {level} in Yard
    crew A
      shift {shift}
      {shift} in Yard
    {protectors}
    """))
}

const muffs = "protector Muffs\ncuts 20 dB"

test "only a crew that's over has a plan, and only if a protector is listed" {
  expect beside_saw("08:00-17:00", "08:00-16:00", "85 dB", muffs) is none
  expect beside_saw("08:00-17:00", "08:00-16:01", "85 dB", "") is none
  expect beside_saw("08:00-17:00", "08:00-16:01", "85 dB", muffs)
    == "Plan: wears Muffs during 08:00-16:15 (dose with it: 1%)."
}

test "the weakest protector that's enough is taken, and the first of equals" {
  listed =
    "protector A\ncuts 30\nprotector B\ncuts 19.99\nprotector C\ncuts 20\nprotector D\ncuts 20"
  expect beside_saw("08:00-16:00", "08:00-16:00", "105 dB", listed)
    == "Plan: wears C during 08:00-16:00 (dose with it: 100%)."
}

test "times are in shift order, and the ends of a 24-hour shift stay apart" {
  expect beside_saw("22:00-06:00", "01:00-02:00, 23:00-24:00, 00:00-00:30", "100 dB", muffs)
    == "Plan: wears Muffs during 23:00-00:30, 01:00-02:00 (dose with it: 10%)."
  expect beside_saw("00:00-24:00", "23:00-01:00", "100 dB", muffs)
    == "Plan: wears Muffs during 00:00-01:00, 23:00-24:00 (dose with it: 8%)."
}

// The times in the plan of a crew that's over the limit in any minute when the saw runs.
fn planned_times(shift: Str, runs: Str) -> Text {
  sentence = beside_saw(shift, runs, "115 dB", "protector Helmet\ncuts 40 dB") else ""
  sentence.trim_prefix("Plan: wears Helmet during ").cut_text(" (").0
}

test "a plan's times move out to quarter hours, and are joined where they meet or overlap" {
  for (runs, times) in [
    ("13:10-13:12", "13:00-13:15"),
    ("09:00-09:15", "09:00-09:15"),
    ("10:14-10:16", "10:00-10:30"),
    ("10:45-10:46, 11:14-11:15", "10:45-11:15"),
    ("10:01-10:02, 10:05-10:06, 10:13-10:17", "10:00-10:30"),
    ("10:14-10:15, 10:30-10:31", "10:00-10:15, 10:30-10:45"),
  ] {
    expect planned_times(each("07:00-15:00", "07:08-15:08"), runs) == times
  }
}

test "a plan stops at the ends of a shift that's off the quarter hours" {
  expect planned_times("07:10-15:20", "07:12-07:20, 15:17-15:18") == "07:10-07:30, 15:15-15:20"
  expect planned_times("07:10-15:20", "07:00-07:10, 12:00-12:01, 15:20-15:30") == "12:00-12:15"
  expect planned_times("07:03-07:09", "07:05-07:06") == "07:03-07:09"
  expect planned_times("00:05-23:55", "00:06-00:07, 23:50-23:51") == "00:05-00:15, 23:45-23:55"
}

test "a quarter hour at both ends of a shift counts as two" {
  expect planned_times("07:10-07:05", "07:12-07:13") == "07:10-07:15"
  expect planned_times("07:10-07:05", "07:02-07:03") == "07:00-07:05"
  expect planned_times("07:10-07:05", "07:02-07:13") == "07:10-07:15, 07:00-07:05"
}

test "a stronger protector for the loud quarter hours comes before a weaker one for all shift" {
  site = site_with("""
    machine Saw
      runs 08:00-16:00
      100 dB in Yard
      84 dB in Shop
    crew A
      shift 08:00-16:00
      08:00-09:00 in Yard
      09:00-16:00 in Shop
    protector Plugs
      cuts 10 dB
    {muffs}
    """)
  expect sentence_for(site) == "Plan: wears Muffs during 08:00-09:00 (dose with it: 73%)."
  expect sentence_for(Site { ..site, protectors: site.protectors[..1] })
    == "Plan: wears Plugs during 08:00-16:00 (dose with it: 47%)."
}

test "the cut that it would take is whole, and may be more than a protector can have" {
  for (level, cut) in [("106 dB", 21), ("106.01 dB", 22), ("181 dB", 96)] {
    expect beside_saw("08:00-16:00", "08:00-16:00", level, muffs)
      == "No listed protector is enough: it takes at least {cut} dB, worn all shift."
  }
}

test "a cut that's enough for the measured noise isn't said to be enough for the rest" {
  unknown = "machine Pump\nruns 08:00-08:01\n{muffs}"
  expect beside_saw("08:00-16:00", "08:00-16:00", "106 dB", unknown)
    == "No listed protector is enough: it takes at least 21 dB, worn all shift. "
      + "Unmeasured time may need more."
}

test "a plan's line is accepted, and gives the promised dose" (generated: Sketch) {
  sketch = if each(false, true) { generated.on_the_edge() } else { generated }
  site = sketch.site()
  for crew, day in Survey(site).days {
    some(:wear(proposal)) = day.plan else continue
    sentence = wording.plan_sentence(day, site.limit) else panic("a plan has a sentence")
    (line, some(rest)) = sentence.trim_prefix("Plan: ").cut_text(" (dose with it: ")
      else panic("a plan promises a dose")

    // The crew is listed last, so that the line joins its section.
    team = model.Team { ..sketch.teams[crew], spells: [] }
    file = Sketch { ..sketch, teams: [team], lists_crews_first: false }.file()
    followed = Survey(site_file.parse(file + line)).days[0]
    expect followed.exposure.dose == proposal.dose
    expect wording.dose_sentence(followed, site.limit) == "Dose: {rest.cut(')').0}."

    is_measured = sketch.unmeasured_minutes(crew) == 0
    expect followed.exposure.verdict == if is_measured { :only_if_protected } else { :unknown }
    expect sentence.ends_with(" Unmeasured time may need more.") == not is_measured
  }
}

test "a plan is the model's, whichever protector the crew wears at first" (
  generated: Sketch,
  minutes: model.Short,
) {
  spells: model.Spells = [model.Spell { minutes, muff: each(0, 1, 2), line: 0 }]
  sketch = Sketch {
    ..generated,
    muffs: [:fives(4), :fives(8), :fives(6)],
    teams: [model.Team { ..generated.teams[0], spells }],
  }

  found = Findings(sketch)
  expect sentence_for(sketch.site()) == found.plan_note(found.days[0])
}
