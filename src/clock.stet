// Times on a 24-hour clock, to the minute. The day is a circle, so a period may cross midnight.

pub const minutes_per_day = 1440
const minutes_per_quarter = 15

// A time of day, in minutes after midnight.
pub type Time = Int where 0 <= it < minutes_per_day
pub type Minutes = Int where 0 <= it <= minutes_per_day
pub type Length = Int where 1 <= it <= minutes_per_day

// A period includes its first minute, and not the minute at which it ends.
pub data Period { start: Time, length: Length }

// Returns the time of day that's `elapsed` minutes after the start.
pub fn Period.time_at(self, elapsed: Minutes) -> Time {
  claim result == @start + elapsed or result + 1440 == @start + elapsed

  (@start + elapsed) % minutes_per_day
}

// Returns how long after the start the clock first shows `time`.
pub fn Period.elapsed_at(self, time: Time) -> Minutes {
  claim result < 1440 and @time_at(result) == time

  if time >= @start { time - @start } else { time + minutes_per_day - @start }
}

pub fn Period.has(self, time: Time) -> Bool {
  claim result == (@start <= time < @start + @length or time + 1440 < @start + @length)

  @elapsed_at(time) < @length
}

pub fn Period.overlaps(self, other: Period) -> Bool {
  claim if not result {
    every time: Time { not (@has(time) and other.has(time)) }
  }

  claim if result {
    any time: Time { @has(time) and other.has(time) }
  }

  @has(other.start) or other.has(@start)
}

pub fn Period.encloses(self, inner: Period) -> Bool {
  claim if result {
    every time: Time {
      if inner.has(time) { @has(time) }
    }
  }

  // A whole day is left out, since it has every time, and yet a task can't run past its end.
  claim if not result and @length < 1440 {
    any time: Time { inner.has(time) and not @has(time) }
  }

  // If it sticks out, then its own start or the minute after this period is outside.
  prove if @elapsed_at(inner.start) + inner.length > @length and @length < 1440 {
    (inner.has(inner.start) and not @has(inner.start))
      or (inner.has(@time_at(@length)) and not @has(@time_at(@length)))
  }

  @elapsed_at(inner.start) + inner.length <= @length
}

// Moves `elapsed` back to one of the clock's quarter hours, or to the start if that comes first.
pub fn Period.back_to_quarter(self, elapsed: Minutes) -> Minutes {
  max(elapsed - (@start + elapsed) % minutes_per_quarter, 0)
}

// Moves `elapsed` forward to one of the clock's quarter hours, or to the end if that comes first.
pub fn Period.forward_to_quarter(self, elapsed: Minutes) -> Minutes {
  min((@start + elapsed).round_up(minutes_per_quarter) - @start, @length)
}

// An hour has one digit, so "1:00" could be the night or the afternoon.
pub data AmbiguousHour {}

// Reads "07:30" as minutes after midnight, up to "24:00".
fn parse_time(text: Str) -> Minutes? {
  (hour_digits, some(minute_digits)) = text.trim().cut(':') else return none
  hour = try hour_digits.parse_digits(10)
  if hour_digits.size == 1 { fail AmbiguousHour {} }
  if hour_digits.size != 2 or minute_digits.size != 2 { return none }
  minute = try minute_digits.parse_digits(10)
  if hour > 24 or minute > 59 { return none }
  Minutes.of(hour * 60 + minute)
}

// Reads "22:00-06:00". Equal times are refused, since they could mean no time or the whole day.
pub fn Period.parse(text: Str) -> Period? {
  plain = text.replace("–", "-")
  (from, some(to)) = plain.cut('-') else return none
  start = try parse_time(from)
  end = try parse_time(to)
  length = try Length.of(if end < start { end + minutes_per_day - start } else { end - start })
  Period { start: start % minutes_per_day, length }
}

pub fn time_text(time: Minutes) -> Text { "{(time / 60).zero_pad(2)}:{(time % 60).zero_pad(2)}" }

pub fn Period.text(self) -> Text {
  end = @time_at(@length)
  "{time_text(@start)}-{time_text(if end == 0 { minutes_per_day } else { end })}"
}

pub fn duration_text(minutes: Int) -> Text {
  if minutes < 60 { return "{minutes} min" }
  if minutes % 60 == 0 { "{minutes / 60} h" } else { "{minutes / 60} h {minutes % 60} min" }
}
