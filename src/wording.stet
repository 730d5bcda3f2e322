// The phrases that the chart, the report and the messages share.
import ./advice { Trial }
import ./clock { Minutes }
import ./site { Site }
import ./sound { Decibels, Limit }
import ./survey { Day, Survey }
import ./timeline { Block, Scene }

pub fn decibels(level: Decibels) -> Text { "{level.text().without_trailing_zeros()} dB" }

// The blocks of Unicode that are set aside for Hebrew, Arabic and other such scripts.
fn is_right_to_left(c: Char) -> Bool {
  Int(c) is 0x590..=0x8ff | 0xfb1d..=0xfdff | 0xfe70..=0xfefc | 0x10800..=0x10fff
    | 0x1e800..=0x1efff
}

const left_to_right_mark = "\u{200e}"

// For a name that a figure or another name follows. A viewer would run those from right to left
// too, and show "200% → 50%" as "50% → 200%", so such a name ends with an invisible left-to-right
// mark.
pub fn set_apart(name: Str) -> Text {
  if name.chars.any(c => is_right_to_left(c)) { name + left_to_right_mark } else { name }
}

// Rounds to a whole percent, but never so that an overdose reads as 100%, or some dose as none.
// With unmeasured time, the figure is a lower bound, and so is rounded down.
pub fn percent(dose: Int, limit: Limit, is_measured: Bool) -> Text {
  one_percent = limit.allowance() / 100
  whole = (dose + if is_measured { one_percent / 2 } else { 0 }) / one_percent
  if whole == 100 and dose > limit.allowance() { return "over 100%" }
  if not is_measured {
    return if whole == 0 { "unknown" } else { "at least {whole.with_commas()}%" }
  }

  if whole == 0 { "<1%" } else { "{whole.with_commas()}%" }
}

// What silencing a machine would save is called small only if that machine is fully measured.
pub fn saving(dose: i128, limit: Limit, is_measured: Bool) -> Text {
  one_percent = limit.allowance() / 100
  whole = (dose + one_percent / 2) / one_percent
  if whole != 0 { return "{whole.text().with_commas()}%" }
  if not is_measured { return "unknown" }
  if dose == 0 { "none" } else { "<1%" }
}

pub fn title(survey: Survey) -> Text {
  if survey.site.title is some(name) { "Daily noise dose: {name}" } else { "Daily noise dose" }
}

pub fn limit_sentence(limit: Limit) -> Text {
  "100% is {decibels(limit.level)} for {clock.duration_text(limit.minutes)}. "
    + "Every extra {decibels(limit.exchange_rate)} halves the allowed time."
}

pub fn time_at(day: Day, minute: Minutes) -> Text {
  clock.time_text(day.crew.shift.time_at(minute))
}

pub fn verdict(day: Day) -> Str {
  claim (result == "Within the limit") == (day.exposure.verdict is :within)
  claim result.starts_with("Within") == (day.exposure.verdict is :within | :only_if_protected)
  claim (result == "Over the limit") == (day.exposure.verdict is :over(_))

  match day.exposure.verdict {
    :within => "Within the limit"
    :only_if_protected => "Within the limit only if protected"
    :unknown => "Not fully measured"
    :over(_) => "Over the limit"
  }
}

pub fn dose_sentence(day: Day, limit: Limit) -> Text {
  exposure = day.exposure
  var text = "Dose: {percent(exposure.dose, limit, exposure.is_measured())}."
  if exposure.verdict is :over(minute) {
    text.add(" The allowance runs out {run_out_time(day, minute)}.")
  }

  text
}

fn protection_sentence(day: Day, limit: Limit) -> Text? {
  if day.crew.wearing.is_empty() { return none }
  exposure = day.exposure
  "Protected for {clock.duration_text(exposure.protected_minutes())}. Dose without protectors: "
    + "{percent(exposure.unprotected_dose, limit, exposure.is_measured())}."
}

// Unmeasured noise before the mark could only have brought it forward.
pub fn run_out_time(day: Day, minute: Minutes) -> Text {
  is_exact = day.exposure.blocks.all(block => block.start > minute or block.scene.is_measured())
  if is_exact { "at {time_at(day, minute)}" } else { "by {time_at(day, minute)} at the latest" }
}

// The lines of a block's tooltip.
pub fn block_details(site: Site, day: Day, block: Block) -> Text {
  scene = block.scene
  times = day.period(block.start, block.end).text()
  protection = protection_details(scene)
  task = day.crew.tasks[scene.task else return "{times} Place not given{protection}"]
  var text = "{times} {task.name}, in {task.area.name}"
  for source in scene.sources {
    text.add("\n{set_apart(site.machines[source.machine].name)}: {reading(source.level)}")
  }

  text.add("\nBackground: {reading(scene.background)}")
  if scene.level() is some(level) {
    text.add("\nTogether: {combined_level(level, scene.is_measured())}")
  }

  "{text}{protection}\nDose: {percent(block.dose(), site.limit, scene.is_measured())}"
}

// The lines that a protector adds to a tooltip, each after a line feed.
fn protection_details(scene: Scene) -> Text {
  protector = scene.protector else return ""
  at_ear = scene.level_at_ear().map(level => combined_level(level, scene.is_measured()))
  "\nProtector: {protector.name}\nAt the ear: {at_ear else "unmeasured"}"
}

fn combined_level(level: F64, is_measured: Bool) -> Text {
  if is_measured { return "{level.to_fixed(1)} dB" }
  "at least {((level * 10.0).floor() / 10.0).to_fixed(1)} dB"
}

fn reading(level: sound.Level?) -> Text {
  if level is some(measured) { decibels(measured) } else { "unmeasured" }
}

pub fn contrast_sentence(day: Day) -> Text? {
  contrast = try day.contrast()
  "{contrast.job.name} takes {clock.duration_text(contrast.job.minutes())}, and outweighs "
    + "{clock.duration_text(contrast.quiet_minutes)} of quieter tasks."
}

// Lists what the officer still has to find out.
pub fn unmeasured_sentence(survey: Survey, day: Day) -> Text? {
  if day.exposure.is_measured() { return none }
  var missing = Set<Text>()
  for block in day.exposure.blocks {
    task = block.scene.task else {
      // A protector may split a gap into several blocks, and its share has them all.
      gap = day.shares.first_where(share => block.start < share.end)
        else panic("the shares cover the shift")
      missing.add("where the crew is {day.period(gap.start, gap.end).text()}")
      continue
    }

    area = day.crew.tasks[task].area
    if area.background is none { missing.add("the background in {area.name}") }
    for source in block.scene.sources {
      if source.level is none {
        missing.add("{survey.site.machines[source.machine].name} in {area.name}")
      }
    }
  }

  duration = clock.duration_text(day.exposure.unmeasured_minutes)
  "Unmeasured for {duration}: {missing.map(item => set_apart(item)).join("; ")}."
}

pub fn machine_name(survey: Survey, trial: Trial) -> Text {
  survey.site.machines[trial.machine].name
}

// A crew's dose in a trial stays a lower bound if the crew has unmeasured time today.
pub fn trial_percent(survey: Survey, trial: Trial, crew: Size) -> Text {
  percent(trial.doses[crew], survey.site.limit, survey.days[crew].exposure.is_measured())
}

pub fn crew_advice_sentence(survey: Survey, crew: Size) -> Text? {
  best = try survey.advice.best_for(crew)
  "Best to silence for this crew: {machine_name(survey, best)} "
    + "(dose without it: {trial_percent(survey, best, crew)})."
}

// All that's said of a crew, apart from its verdict, its dose and its plan.
pub fn crew_notes(survey: Survey, crew: Size) -> List<Text> {
  day = survey.days[crew]
  [
    protection_sentence(day, survey.site.limit),
    unmeasured_sentence(survey, day),
    contrast_sentence(day),
    crew_advice_sentence(survey, crew),
  ].filter_map(note => note)
}

// A protector's name isn't set apart here. A word follows it, and the line has to be fit to copy
// into the site file.
pub fn plan_sentence(day: Day, limit: Limit) -> Text? {
  is_measured = day.exposure.is_measured()
  sentence = match try day.plan {
    :wear(proposal) => {
      times = proposal.periods.map(period => period.text()).join(", ")
      "Plan: wears {proposal.protector.name} during {times} "
        + "(dose with it: {percent(proposal.dose, limit, is_measured)})."
    }
    :needs(cut) =>
      "No listed protector is enough: it takes at least {decibels(cut)}, worn all shift."
  }

  if is_measured { sentence } else { "{sentence} Unmeasured time may need more." }
}

pub fn advice_heading(survey: Survey) -> Text {
  best =
    survey.advice.recommended() else return "Silencing a machine wouldn't lower a measured dose"
  "Silence first: {machine_name(survey, best)}"
}

// Says what silencing the recommended machine does for each crew that it helps.
pub fn advice_effects(survey: Survey) -> List<Text> {
  best = survey.advice.recommended() else return []
  var effects = List<Text>()
  for crew, day in survey.days {
    if best.doses[crew] >= day.exposure.dose { continue }
    today = percent(day.exposure.dose, survey.site.limit, day.exposure.is_measured())
    silenced = trial_percent(survey, best, crew)
    change = if silenced != today {
      "{today} → {silenced}"
    } else if day.exposure.is_measured() {
      "lower by less than 1%"
    } else {
      "measured dose lower by less than 1%, and the rest unknown"
    }

    effects.push("{set_apart(day.crew.name)}: {change}")
  }

  effects
}

pub fn advice_cautions(survey: Survey) -> List<Text> {
  var cautions = List<Text>()
  if survey.advice.recommended() is some(best) {
    still_over = best.doses.count(dose => dose > survey.site.limit.allowance())
    if still_over > 0 {
      cautions.push("{still_over.with_noun("crew", "crews")} would still be over the limit.")
    }
  }

  if not survey.is_measured() {
    cautions.push("Some time is unmeasured, and measuring it could change this advice.")
  }

  cautions
}
