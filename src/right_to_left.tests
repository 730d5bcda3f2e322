// Tests that a Hebrew or Arabic name leaves the figures after it in order.
import server/scenarios { CommandResult, run_command }
import ./chart
import ./command { expect_mistake, with_tool }
import ./fixtures { Yard, file_with }
import ./model { Sketch }
import ./report
import ./site_file
import ./survey { Survey }

// Hebrew and Arabic letters to stand for those that a sketch's names begin with.
const right_to_left: List<(Char, Char)> = [
  ('A', 'ح'),
  ('M', 'מ'),
  ('P', 'ג'),
  ('C', 'ف'),
  ('T', 'ת'),
]

fn in_right_to_left(text: Str) -> Text {
  var changed = copy text
  for (latin, letter) in right_to_left { changed = changed.replace("{latin}", "{letter}") }
  changed
}

// --- In the chart and the report ---

// A viewer keeps going from right to left after such a letter, through any figures and other such
// names, until a Latin letter, a left-to-right mark or a new line. So one of those has to come next
// after the name's own digit.
fn expect_names_stand_alone(output: Str) {
  var digits_in_name: Int? = none
  for c in output.replace("&lt;", "<").chars {
    if right_to_left.any(((_, letter)) => letter == c) {
      expect digits_in_name is none
      digits_in_name = 0
    } else if c is 'a'..='z' | 'A'..='Z' | '\u{200e}' | '\n' {
      digits_in_name = none
    } else if c.is_digit() and digits_in_name is some(count) {
      expect count == 0
      digits_in_name = 1
    }
  }
}

test "a right-to-left name moves no figure, and no other name" (sketch: Sketch) {
  survey = Survey(site_file.parse(in_right_to_left(sketch.file())))
  expect_names_stand_alone(chart.draw(survey))
  var text = report.write(survey)
  expect_names_stand_alone(text)

  // Nothing else about the report changes.
  for (latin, letter) in right_to_left { text = text.replace("{letter}", "{latin}") }
  expect text.replace("\u{200e}", "") == report.write(Survey(sketch.site()))
}

// --- In messages ---

test "an Arabic task's name doesn't turn around the times that overlap" with scenarios {
  input = file_with("""
    area Yard
    crew A
      shift 07:00-15:00
      07:00-11:00 in Yard: قطع
      10:00-12:00 in Yard
    """)
  expect_mistake(input, "line 7: 10:00-12:00 overlaps `قطع\u{200e}`, 07:00-11:00")
}

test "an Arabic protector's name doesn't turn around the times that overlap" with scenarios {
  input = file_with("""
    area Yard
    protector سدادات
      cuts 10 dB
    crew A
      shift 07:00-15:00
      07:00-15:00 in Yard
      wears سدادات during 07:00-11:00
      wears سدادات during 10:00-12:00
    """)
  expect_mistake(
    input,
    "line 10: 10:00-12:00 overlaps the wearing of `سدادات\u{200e}`, 07:00-11:00",
  )
}

test "the name of an area that's too loud is set apart from its level" with scenarios {
  expect_mistake(
    Yard { level: "190 dB" }.file().replace("Yard", "חצר 2"),
    "line 3: the sources in `חצר 2\u{200e}` add up to 190.0 dB, which halves the allowed time more "
      + "than 32 times: check them, the limit and the exchange rate",
  )
}

// A message is the same as with Latin names, but for a mark after each name that a figure follows.
fn expect_names_set_apart(file: Str) {
  _ = site_file.parse(file) catch _ {
    var expected = "", rest = run_command("-", input: file).stderr
    while rest.cut('`') is (before, some(after)) {
      is_name = before.bytes.last_items(2) is ['A'..='Z', '0'..='9']
      expected.add(if is_name { in_right_to_left(before) } else { before })
      if is_name and after.chars.any(c => c.is_digit()) { expected.add("\u{200e}") }
      expected.add("`")
      rest = after
    }

    expect run_command("-", input: in_right_to_left(file))
      == CommandResult { exit_code: 1, stderr: expected + rest }
    return
  }
}

test "whichever line is left out or repeated, no name in the message moves a figure" (
  sketch: Sketch,
) with scenarios {
  lines = sketch.file().lines().map(line => "{line}")
  with_tool(() => {
    for at in 0..lines.size {
      expect_names_set_apart((lines[..at] + lines[at + 1..]).join("\n"))
      expect_names_set_apart((lines[..=at] + lines[at..]).join("\n"))
    }
  })
}
