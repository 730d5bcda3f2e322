// Small sites for generated tests, with a slow model of their doses that's written from the spec.
// Only `site` calls the program, to read the file that a sketch describes.
import ./site { Site }
import ./site_file

pub type Hundredths = Int where 0 <= it <= 99
pub type WholeLoudness = Int where 60 <= it <= 110
pub type WholeExchange = Int where 2 <= it <= 6
pub data Loudness { whole: WholeLoudness, hundredths: Hundredths }
pub data Exchange { whole: WholeExchange, hundredths: Hundredths }

pub type Place = Int where 0 <= it <= 2
pub type Start = Int where 0 <= it < 1440
pub type Span = Int where 1 <= it <= 1440
pub type Short = Int where 1 <= it <= 240

// A tool with no runs is idle. Where `hearing` or `elsewhere` is none, the file has no such line.
pub type Hearing = level(Loudness) | unknown | silent
pub type Runs = List<(Start, Span)> where it.size <= 3
pub data Tool { runs: Runs, hearing: [Hearing?; 3], elsewhere: Hearing? }
pub type Tools = List<Tool> where it.size <= 5

// What each protector cuts. Whole fives make ties common.
pub type Fives = Int where 1 <= it <= 8
pub type FineCut = Int where 1 <= it <= 4000
pub type Muff = fives(Fives) | hundredths(FineCut)
pub type Muffs = List<Muff> where it.size <= 3

// A stay with no place is a gap in the crew's list. The others are listed in order of `line`.
pub data Stay { minutes: Short, place: Place?, is_named: Bool, line: u8 }
pub type Stays = List<Stay> where 1 <= it.size <= 5

// Spells follow one another from the start of the shift, as far as it lasts. In each, the crew
// wears one of the sketch's protectors or none.
pub data Spell { minutes: Short, muff: Place?, line: u8 }
pub type Spells = List<Spell> where it.size <= 5

// In a shift of 24 hours, the last stay goes on until midnight.
pub type Shift = starting(Start) | all_day
pub data Team { shift: Shift, stays: Stays, spells: Spells }
pub type Teams = List<Team> where 1 <= it.size <= 4

// A generated site, from which both its file and the model's doses are worked out.
pub data Sketch {
  limit: Loudness,
  allowed_minutes: Span,
  exchange: Exchange,
  backgrounds: [Loudness?; 3],
  tools: Tools,
  muffs: Muffs,
  teams: Teams,
  lists_crews_first: Bool,
}

// A stay, in minutes from the start of the shift.
pub data Part { name: Text, start: Int, end: Int, stay: Stay }

// A protector that's worn, in minutes from the start of the shift.
pub data Worn { muff: Int, start: Int, end: Int, line: u8 }

pub fn Team.start(self) -> Int {
  if @shift is :starting(start) { start } else { 0 }
}

pub fn Team.length(self) -> Int {
  if @shift is :all_day { 1440 } else { @stays.sum(stay => stay.minutes) }
}

pub fn Team.parts(self) -> List<Part> {
  var parts = List<Part>(), start = 0
  for at, stay in @stays {
    end = if at == @stays.size - 1 { @length() } else { start + stay.minutes }
    name = match stay.place {
      none => "Place not given"
      some(place) => if stay.is_named { "T{at}" } else { "A{place}" }
    }

    parts.push(Part { name, start, end, stay })
    start = end
  }

  parts
}

pub fn Team.worn(self, muffs: Muffs) -> List<Worn> {
  var worn = List<Worn>(), start = 0
  for spell in @spells {
    end = min(start + spell.minutes, @length())
    if spell.muff is some(muff) and start < end and not muffs.is_empty() {
      worn.push(Worn { muff: muff % muffs.size, start, end, line: spell.line })
    }

    start = end
  }

  worn
}

pub fn Loudness.units(self) -> Int { 100 * @whole + @hundredths }

pub fn Exchange.units(self) -> Int { 100 * @whole + @hundredths }

pub fn Muff.units(self) -> Int {
  match self {
    :fives(count) => 500 * count
    :hundredths(count) => count
  }
}

// Writes hundredths of a decibel.
pub fn decibel_text(units: Int) -> Text {
  if units % 100 == 0 { return "{units / 100} dB" }
  if units % 10 == 0 { return "{units / 100}.{units / 10 % 10} dB" }
  "{units / 100}.{(units % 100).zero_pad(2)} dB"
}

fn clock_text(minute: Int) -> Text {
  "{(minute / 60 % 24).zero_pad(2)}:{(minute % 60).zero_pad(2)}"
}

fn span_text(start: Int, minutes: Int) -> Text {
  if minutes == 1440 { "00:00-24:00" } else { "{clock_text(start)}-{clock_text(start + minutes)}" }
}

fn Hearing.words(self) -> Text {
  match self {
    :level(level) => decibel_text(level.units())
    :unknown => "unmeasured"
    :silent => "not heard"
  }
}

fn Tool.lines(self) -> Text {
  var text = if @runs.is_empty() { "runs never\n" } else { "" }
  for (start, minutes) in @runs { text.add("runs {span_text(start, minutes)}\n") }
  if @elsewhere is some(said) { text.add("{said.words()} elsewhere\n") }
  for place, hearing in @hearing {
    if hearing is some(said) { text.add("{said.words()} in A{place}\n") }
  }

  text
}

fn Team.lines(self, muffs: Muffs) -> Text {
  var lines = List<(u8, Text)>()
  for part in @parts() {
    place = part.stay.place else continue
    name = if part.stay.is_named { ": {part.name}" } else { "" }
    times = span_text(@start() + part.start, part.end - part.start)
    lines.push((part.stay.line, "{times} in A{place}{name}\n"))
  }

  for worn in @worn(muffs) {
    times = span_text(@start() + worn.start, worn.end - worn.start)
    lines.push((worn.line, "wears P{worn.muff} during {times}\n"))
  }

  lines.sort_by(line => line.0)
  "shift {span_text(@start(), @length())}\n{lines.map(line => line.1).join("")}"
}

// The sketch's site file. Each name in it is A, M, P, C or T, and then a digit.
pub fn Sketch.file(self) -> Text {
  var areas = "", machines = "", protectors = "", crews = ""
  for place, background in @backgrounds {
    areas.add("area A{place}\n")
    if background is some(level) { areas.add("background {decibel_text(level.units())}\n") }
  }

  for at, tool in @tools { machines.add("machine M{at}\n{tool.lines()}") }
  for at, muff in @muffs {
    protectors.add("protector P{at}\ncuts {decibel_text(muff.units())}\n")
  }

  for at, team in @teams { crews.add("crew C{at}\n{team.lines(@muffs)}") }
  limit = "limit {decibel_text(@limit.units())} for {@allowed_minutes} min\n"
    + "exchange {decibel_text(@exchange.units())}\n"
  if @lists_crews_first {
    crews + machines + protectors + areas + limit
  } else {
    limit + protectors + areas + machines + crews
  }
}

pub fn Sketch.site(self) -> Site {
  site_file.parse(@file()) catch mistake { panic("a sketch has a mistake: {mistake.message}") }
}

// Returns the sketch as it might turn out once all of it is measured: `level` wherever one was
// missing, and the first area for each gap.
pub fn Sketch.filled_in(self, level: Loudness) -> Sketch {
  var sketch = copy self
  for edit background in sketch.backgrounds { background = background else level }
  for edit tool in sketch.tools {
    for edit hearing in tool.hearing {
      if (hearing else tool.elsewhere else :unknown) is :unknown { hearing = Hearing.level(level) }
    }
  }

  for edit team in sketch.teams {
    for edit stay in team.stays { stay.place = stay.place else 0 }
  }

  sketch
}

// Returns the sketch fully measured, and with an allowance that's half of the first crew's dose
// without protectors, as far as the limit's time can make it so. Protectors then tend to decide its
// verdict.
pub fn Sketch.on_the_edge(self) -> Sketch {
  sketch = @filled_in(@limit)
  bare_dose = total(sketch.samples(0).map(sample => sketch.dose_at(sample.level())))
  Sketch { ..sketch, allowed_minutes: (bare_dose / 2.0).to_int_clamped(1, 1440) }
}

pub type BurstLength = Int where 1 <= it <= 8
pub data Burst { into_shift: Start, minutes: BurstLength, level: Loudness }
pub type Bursts = List<Burst> where it.size <= 5

// Swaps the sketch's machines for short jobs in its first crew's shift, which are heard everywhere.
pub fn Sketch.with_bursts(self, bursts: Bursts) -> Sketch {
  team = @teams[0]
  tools = bursts.map(burst => Tool {
    runs: [((team.start() + burst.into_shift % team.length()) % 1440, burst.minutes)],
    hearing: [none; 3],
    elsewhere: Hearing.level(burst.level),
  })

  Sketch { ..self, tools }
}

// One minute. `levels` are the measured ones, in hundredths of a decibel. `readings` names each
// source with its level, and `missing` names what isn't measured. `muff` is the protector
// that's worn, and `cut` the hundredths that it takes off.
pub data Sample {
  levels: List<Int> = [],
  readings: List<Text> = [],
  missing: List<Text> = [],
  muff: Int? = none,
  cut: Int = 0,
}

pub fn Tool.is_on(self, now: Int) -> Bool {
  @runs.any(((start, minutes)) => (now - start).floor_mod(1440) < minutes)
}

fn Sketch.sample(self, place: Place?, now: Int, silenced: Int?) -> Sample {
  here = place else return Sample { missing: ["where the crew is"] }
  var sample = Sample {}
  for at, tool in @tools {
    heard = tool.hearing[here] else tool.elsewhere else :unknown
    if not tool.is_on(now) or silenced == at or heard is :silent { continue }
    sample.readings.push("M{at}: {heard.words()}")
    if heard is :level(level) {
      sample.levels.push(level.units())
    } else {
      sample.missing.push("M{at} in A{here}")
    }
  }

  if @backgrounds[here] is some(level) {
    sample.readings.push("Background: {decibel_text(level.units())}")
    sample.levels.push(level.units())
  } else {
    sample.readings.push("Background: unmeasured")
    sample.missing.insert(0, "the background in A{here}")
  }

  sample
}

pub fn Sketch.samples(self, crew: Int, silenced: Int? = none) -> List<Sample> {
  team = @teams[crew]
  var samples = List<Sample>()
  for part in team.parts() {
    for minute in part.start..part.end {
      samples.push(@sample(part.stay.place, team.start() + minute, silenced))
    }
  }

  for worn in team.worn(@muffs) {
    for minute in worn.start..worn.end {
      samples[minute].muff = worn.muff
      samples[minute].cut = @muffs[worn.muff].units()
    }
  }

  samples
}

pub fn Sample.level(self) -> F64 {
  10.0 * total(@levels.map(units => 10.0.pow(F64(units) / 1000.0))).log10()
}

pub fn Sample.level_at_ear(self) -> F64 { @level() - F64(@cut) / 100.0 }

// Returns the dose of one minute, as minutes at the limit.
pub fn Sketch.dose_at(self, level: F64) -> F64 {
  2.0.pow((100.0 * level - F64(@limit.units())) / F64(@exchange.units()))
}

pub fn Sketch.doses(self, crew: Int, silenced: Int? = none) -> List<F64> {
  @samples(crew, silenced).map(sample => @dose_at(sample.level_at_ear()))
}

pub fn Sketch.unmeasured_minutes(self, crew: Int) -> Int {
  @samples(crew).count(sample => not sample.missing.is_empty())
}

pub fn total(numbers: [F64]) -> F64 {
  var sum = 0.0
  for number in numbers { sum += number }
  sum
}
