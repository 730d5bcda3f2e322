// Small sites for generated tests, with a slow model of their doses that's written from the spec.
// Only `site` calls the program, to read the file that a plan describes.
import ./site { Site }
import ./site_file

pub type Loudness = Int where 60 <= it <= 110
pub type Exchange = Int where 3 <= it <= 6
pub type Place = Int where 0 <= it <= 1
pub type Start = Int where 0 <= it < 1440
pub type Span = Int where 1 <= it < 1440
pub type Short = Int where 1 <= it <= 240

pub type Hearing = level(Loudness) | unknown | silent
pub type Runs = List<(Start, Span)> where 1 <= it.size <= 3
pub data Tool { runs: Runs, hearing: [Hearing; 2] }
pub type Tools = List<Tool> where it.size <= 5

// A stay with no place is a gap in the crew's list.
pub data Stay { minutes: Short, place: Place? }
pub type Stays = List<Stay> where 1 <= it.size <= 5
pub data Team { start: Start, stays: Stays }
pub type Teams = List<Team> where 1 <= it.size <= 2

pub data Plan {
  limit: Loudness,
  allowed_minutes: Span,
  exchange: Exchange,
  backgrounds: [Loudness?; 2],
  tools: Tools,
  teams: Teams,
}

fn clock_text(minute: Int) -> Text { "{minute / 60 % 24}:{(minute % 60).zero_pad(2)}" }

fn span_text(start: Int, minutes: Int) -> Text {
  "{clock_text(start)}-{clock_text(start + minutes)}"
}

pub fn Plan.site(self) -> Site {
  var text = "limit {@limit} dB for {@allowed_minutes} min\nexchange {@exchange} dB\n"
  for place, background in @backgrounds {
    text.add("area A{place}\n")
    if background is some(level) { text.add("background {level} dB\n") }
  }

  for at, tool in @tools {
    text.add("machine M{at}\n")
    for (start, minutes) in tool.runs { text.add("runs {span_text(start, minutes)}\n") }
    for place, hearing in tool.hearing {
      if hearing is :level(level) { text.add("{level} dB in A{place}\n") }
      if hearing is :silent { text.add("not heard in A{place}\n") }
    }
  }

  for at, team in @teams {
    text.add("crew C{at}\nshift {span_text(team.start, team.stays.sum(stay => stay.minutes))}\n")
    var now: Int = team.start
    for stay in team.stays {
      if stay.place is some(place) { text.add("{span_text(now, stay.minutes)} in A{place}\n") }
      now += stay.minutes
    }
  }

  site_file.parse(text) catch mistake { panic("a plan has a mistake: {mistake.message}") }
}

data Sample { energy: F64, is_measured: Bool }

fn Plan.sample(self, place: Place?, now: Int, silenced: Int?) -> Sample {
  here = place else return Sample { energy: 0.0, is_measured: false }
  var energy = 0.0, is_measured = @backgrounds[here] is not none
  if @backgrounds[here] is some(level) { energy += 10.0.pow(F64(level) / 10.0) }
  for at, tool in @tools {
    is_on = tool.runs.any(((start, minutes)) => (now - start).floor_mod(1440) < minutes)
    if not is_on or silenced == at { continue }
    if tool.hearing[here] is :level(level) { energy += 10.0.pow(F64(level) / 10.0) }
    if tool.hearing[here] is :unknown { is_measured = false }
  }

  Sample { energy, is_measured }
}

fn Plan.samples(self, crew: Int, silenced: Int?) -> List<Sample> {
  team = @teams[crew]
  var samples = List<Sample>()
  for stay in team.stays {
    for _ in 0..stay.minutes {
      samples.push(@sample(stay.place, team.start + samples.size, silenced))
    }
  }

  samples
}

// Returns each minute's dose, as minutes at the limit.
pub fn Plan.doses(self, crew: Int, silenced: Int? = none) -> List<F64> {
  @samples(crew, silenced)
    .map(sample => 2.0.pow((10.0 * sample.energy.log10() - F64(@limit)) / F64(@exchange)))
}

pub fn Plan.unmeasured_minutes(self, crew: Int) -> Int {
  @samples(crew, none).count(sample => not sample.is_measured)
}

pub fn total(numbers: [F64]) -> F64 {
  var sum = 0.0
  for number in numbers { sum += number }
  sum
}
