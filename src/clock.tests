test "periods are read by the clock, across midnight too" {
  expect Period.parse("07:30-08:00") == Period { start: 450, length: 30 }
  expect Period.parse("22:00 – 06:00") == Period { start: 1320, length: 480 }
  expect Period.parse("00:00-24:00") == Period { start: 0, length: 1440 }
  expect Period.parse("16:00-00:00") == Period { start: 960, length: 480 }
  expect Period.parse("24:00-01:00") == Period { start: 0, length: 60 }
}

test "a period that's malformed or has equal ends is refused" {
  expect Period.parse(each("", "07:00", "7-8", "07:60-09:00", "07:0-08:00", ":30-8:00")) is none
  expect Period.parse(each("07:00-07:00", "24:00-00:00", "23:00-24:01", "23:00-25:00")) is none
}

test "an hour of one digit is refused as ambiguous" {
  expect Period.parse(
    each("7:30-08:00", "07:30 – 8:00", "7:0-8:00", "1:00pm-2:00pm")
  ) fails AmbiguousHour {}
}

test "a period reads back from its text" (period: Period) {
  has_equal_ends = period.length == 1440 and period.start != 0
  expect Period.parse(period.text()) == if has_equal_ends { none } else { period }
}

test "periods overlap just when they share a minute" (a: Period, b: Period) {
  var shares = false
  for time in 0..1440 { shares = shares or (a.has(time) and b.has(time)) }
  expect a.overlaps(b) == shares
}

expect duration_text(59) == "59 min"
expect duration_text(60) == "1 h"
expect duration_text(135) == "2 h 15 min"
