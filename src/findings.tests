// What the chart and the report should say about a sketch, worked out a minute at a time from the
// rules in README.md and NOTES.md. It counts in whole numbers, so that texts compare exactly.
import ./model { Sketch, Sample, Team }
import ./sound { Decibels, Level, Limit }

// A row of a crew's table. Gaps that touch make one row.
pub data Row { name: Text, start: Int, end: Int, dose: Int, is_measured: Bool }

// `bare_rates` are the rates with no protector.
pub data CrewDay { team: Team, samples: List<Sample>, rates: List<Int>, bare_rates: List<Int> }

// Every crew's dose, with one machine silenced or with none.
pub data Outcome { silenced: Int?, doses: List<Int>, excess: Int, total: Int }

// `ranked` has an outcome for each machine, with the best first.
pub data Findings { sketch: Sketch, days: List<CrewDay>, today: Outcome, ranked: List<Outcome> }

fn level_of(units: Int) -> Level { Decibels.units(units) }

// Two ways of working out a float may round it to different millionths. So this takes the program's
// rounding of the model's levels, once it has checked that against the model's own formula.
fn rounded_rate(sketch: Sketch, sample: Sample) -> Int {
  level = sound.combine(sample.levels.map(units => level_of(units)), Decibels.units(sample.cut))
    else return 0
  rate = Limit {
    level: level_of(sketch.limit.units()),
    minutes: sketch.allowed_minutes,
    exchange_rate: level_of(sketch.exchange.units()),
  }.rate(level)

  exact = 1e6 * sketch.dose_at(sample.level_at_ear())
  expect F64(rate).is_near(exact, 0.5 + exact * 1e-11)
  rate
}

fn rates_of(sketch: Sketch, samples: [Sample]) -> List<Int> {
  samples
    .chunks_by(sample => sample)
    .flat_map(same => List.filled(same.size, rounded_rate(sketch, same[0])))
}

fn outcome_of(sketch: Sketch, silenced: Int?) -> Outcome {
  doses = List.filled_by(
    sketch.teams.size,
    crew => rates_of(sketch, sketch.samples(crew, silenced)).sum(),
  )
  excess = doses.sum(dose => max(dose - sketch.allowed_minutes * 1_000_000, 0))
  Outcome { silenced, doses, excess, total: doses.sum() }
}

pub fn Findings.new(sketch: Sketch) -> Findings {
  days = List.filled_by(sketch.teams.size, crew => {
    samples = sketch.samples(crew)
    bare_rates = rates_of(sketch, samples.map(sample => Sample { ..sample, cut: 0 }))
    CrewDay { team: sketch.teams[crew], rates: rates_of(sketch, samples), bare_rates, samples }
  })

  var ranked = List.filled_by(sketch.tools.size, machine => outcome_of(sketch, machine))
  ranked.sort_by(outcome => (outcome.excess, outcome.total, outcome.silenced else 0))
  Findings { sketch, days, today: outcome_of(sketch, none), ranked }
}

pub fn duration(minutes: Int) -> Text {
  match (minutes / 60, minutes % 60) {
    (0, rest) => "{rest} min"
    (hours, 0) => "{hours} h"
    (hours, rest) => "{hours} h {rest} min"
  }
}

pub fn CrewDay.time(self, minute: Int) -> Text {
  now = @team.start() + minute
  "{(now / 60 % 24).zero_pad(2)}:{(now % 60).zero_pad(2)}"
}

pub fn CrewDay.span(self, start: Int, end: Int) -> Text {
  "{@time(start)}-{@time(end).replace("00:00", "24:00")}"
}

pub fn CrewDay.is_measured(self, start: Int = 0, end: Int? = none) -> Bool {
  @samples[start..(end else @samples.size)].all(sample => sample.missing.is_empty())
}

pub fn CrewDay.rows(self) -> List<Row> {
  parts = @team.parts()
  runs = parts.chunks_by(part => if part.stay.place is none { -1 } else { part.start })
  runs.map(run => {
    (start, end) = (run[0].start, run[run.size - 1].end)
    dose = @rates[start..end].sum()
    Row { name: run[0].name, start, end, dose, is_measured: @is_measured(start, end) }
  })
}

pub fn Outcome.name(self) -> Text { "M{@silenced else panic("a machine is silenced")}" }

pub fn Findings.allowance(self) -> Int { @sketch.allowed_minutes * 1_000_000 }

// The machines whose silence would lower a dose, with the best first.
pub fn Findings.helpful(self) -> List<Outcome> {
  @ranked.filter(outcome => outcome.total < @today.total)
}

// In some minute when the silenced machine runs, nobody knows how much of it a crew hears.
pub fn Findings.is_unmeasured(self, outcome: Outcome) -> Bool {
  tool = @sketch.tools[outcome.silenced else panic("a machine is silenced")]
  for day in @days {
    for minute, sample in day.samples {
      if sample.readings.has("{outcome.name()}: unmeasured") { return true }
      if sample.missing.has("where the crew is") and tool.is_on(day.team.start() + minute) {
        return true
      }
    }
  }

  false
}

pub fn Findings.rounded_percent(self, dose: Int) -> Text {
  whole = (200 * i128(dose) + @allowance()) / (2 * @allowance())
  if whole == 0 { "<1%" } else { "{Int(whole).with_commas()}%" }
}

pub fn Findings.percent(self, dose: Int, is_measured: Bool) -> Text {
  floor = Int(100 * i128(dose) / @allowance())
  words = if is_measured {
    @rounded_percent(dose)
  } else if floor == 0 {
    "unknown"
  } else {
    "at least {floor.with_commas()}%"
  }

  if dose > @allowance() and words.trim_prefix("at least ") == "100%" { "over 100%" } else { words }
}

pub fn Findings.limit_sentence(self) -> Text {
  "100% is {model.decibel_text(@sketch.limit.units())} for {duration(@sketch.allowed_minutes)}. "
    + "Every extra {model.decibel_text(@sketch.exchange.units())} halves the allowed time."
}

pub fn Findings.run_out(self, day: CrewDay) -> Int? {
  var dose = 0
  for minute, rate in day.rates {
    dose += rate
    if dose > @allowance() { return minute }
  }

  none
}

pub fn Findings.run_out_words(self, day: CrewDay) -> Text? {
  minute = try @run_out(day)
  time = day.time(minute)
  if day.is_measured(0, minute + 1) { "at {time}" } else { "by {time} at the latest" }
}

pub fn Findings.verdict(self, day: CrewDay) -> Text {
  if day.rates.sum() > @allowance() { return "Over the limit" }
  if not day.is_measured() { return "Not fully measured" }
  if day.bare_rates.sum() > @allowance() { return "Within the limit only if protected" }
  "Within the limit"
}

pub fn Findings.dose_sentence(self, day: CrewDay) -> Text {
  dose = "Dose: {@percent(day.rates.sum(), day.is_measured())}."
  if @run_out_words(day) is some(words) { "{dose} The allowance runs out {words}." } else { dose }
}

fn Findings.protection_note(self, day: CrewDay) -> Text? {
  minutes = day.samples.count(sample => sample.muff is not none)
  if minutes == 0 { return none }
  percent = @percent(day.bare_rates.sum(), day.is_measured())
  "Protected for {duration(minutes)}. Dose without protectors: {percent}."
}

fn CrewDay.unmeasured_note(self) -> Text? {
  var missing = List<Text>()
  for row in @rows() {
    for sample in @samples[row.start..row.end] {
      for words in sample.missing {
        is_gap = words == "where the crew is"
        missing.push_unique(if is_gap { "{words} {@span(row.start, row.end)}" } else { words })
      }
    }
  }

  minutes = @samples.count(sample => not sample.missing.is_empty())
  if minutes == 0 { none } else { "Unmeasured for {duration(minutes)}: {missing.join("; ")}." }
}

pub fn Row.minutes(self) -> Int { @end - @start }

fn CrewDay.contrast_note(self) -> Text? {
  rows = @rows()
  for job in rows.sorted_by(row => -row.dose) {
    var quieter = rows
      .filter(row => row.is_measured and row.dose / row.minutes() < job.dose / job.minutes())
      .sorted_by(row => row.dose / row.minutes())
    while not quieter.is_empty() and quieter.sum(row => row.dose) >= job.dose { _ = quieter.pop() }
    minutes = quieter.sum(row => row.minutes())
    if minutes >= 2 * job.minutes() {
      return "{job.name} takes {duration(job.minutes())}, and outweighs {duration(minutes)} of quieter tasks."
    }
  }

  none
}

fn Findings.own_best_note(self, crew: Int) -> Text? {
  lowest = try @ranked.map(outcome => outcome.doses[crew]).min()
  if lowest == @today.doses[crew] { return none }
  best = try @ranked.first_where(outcome => outcome.doses[crew] == lowest)
  percent = @percent(lowest, @days[crew].is_measured())
  "Best to silence for this crew: {best.name()} (dose without it: {percent})."
}

// The dose if just the chosen minutes are lower by `cut` hundredths of a decibel.
fn Findings.dose_with(self, day: CrewDay, chosen: [Bool], cut: Int) -> Int {
  var samples = copy day.samples
  for minute, is_chosen in chosen {
    samples[minute].cut = if is_chosen { cut } else { 0 }
  }

  rates_of(@sketch, samples).sum()
}

fn CrewDay.spans(self, chosen: [Bool]) -> Text {
  var spans = List<Text>(), start = 0
  for run in chosen.chunks_by(is_chosen => is_chosen) {
    if run[0] { spans.push(@span(start, start + run.size)) }
    start += run.size
  }

  spans.join(", ")
}

// Chooses the whole of each quarter hour that has a chosen minute.
fn CrewDay.whole_quarters(self, chosen: [Bool]) -> List<Bool> {
  List
    .filled_by(chosen.size, minute => minute)
    .chunks_by(minute => (@team.start() + minute) / 15)
    .flat_map(quarter => List.filled(quarter.size, quarter.any(minute => chosen[minute])))
}

pub fn Findings.plan_note(self, day: CrewDay) -> Text? {
  if @sketch.muffs.is_empty() or @verdict(day) != "Over the limit" { return none }
  caution = if day.is_measured() { "" } else { " Unmeasured time may need more." }
  limit = F64(@sketch.limit.units()) / 100.0
  loud = day.samples.map(sample => not sample.missing.is_empty() or sample.level() > limit - 1e-11)
  all_shift = day.samples.map(_ => true)
  cuts = @sketch.muffs.map(muff => muff.units())
  unmeasured = day.samples.filter(sample => not sample.missing.is_empty())
  for chosen in [day.whole_quarters(loud), all_shift] {
    for muff in List.filled_by(cuts.size, at => at).sorted_by(at => (cuts[at], at)) {
      if unmeasured.any(sample => sample.cut > cuts[muff]) { continue }
      dose = @dose_with(day, chosen, cuts[muff])
      if dose > @allowance() { continue }
      percent = @percent(dose, day.is_measured())
      return "Plan: wears P{muff} during {day.spans(chosen)} (dose with it: {percent}).{caution}"
    }
  }

  // This halves the range each time. No generated level is 200 dB above its limit.
  least = List
    .filled_by(200, whole => whole)
    .partition_point(whole => @dose_with(day, all_shift, 100 * whole) > @allowance())
  "No listed protector is enough: it takes at least {least} dB, worn all shift.{caution}"
}

pub fn Findings.notes(self, crew: Int) -> List<Text> {
  day = @days[crew]
  [
    @protection_note(day),
    day.unmeasured_note(),
    day.contrast_note(),
    @own_best_note(crew),
    @plan_note(day),
  ].filter_map(note => note)
}

// The heading of the advice, and the lines below it.
pub fn Findings.advice(self) -> List<Text> {
  var lines: List<Text> = ["Silencing a machine wouldn't lower a measured dose"]
  if @helpful().first() is some(best) {
    lines = ["Silence first: {best.name()}"]
    for crew, day in @days {
      if best.doses[crew] == @today.doses[crew] { continue }
      before = @percent(@today.doses[crew], day.is_measured())
      after = @percent(best.doses[crew], day.is_measured())
      var change = if before == after { "lower by less than 1%" } else { "{before} → {after}" }
      if before == after and not day.is_measured() {
        change = "measured dose {change}, and the rest unknown"
      }

      lines.push("C{crew}: {change}")
    }

    over = best.doses.count(dose => dose > @allowance())
    if over > 0 {
      lines.push("{over} {if over == 1 { "crew" } else { "crews" }} would still be over the limit.")
    }
  }

  if @days.any(day => not day.is_measured()) {
    lines.push("Some time is unmeasured, and measuring it could change this advice.")
  }

  lines
}
