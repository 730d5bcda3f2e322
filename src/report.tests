import ./findings { Findings }
import ./model { Sketch }

fn expected_lines(found: Findings) -> List<Text> {
  var lines: List<Text> = ["Daily noise dose", found.limit_sentence(), ""]
  lines.append(found.advice())
  for crew, day in found.days {
    lines.push("")
    lines.push("C{crew}, {day.span(0, day.team.length())}: {found.verdict(day)}")
    lines.push(found.dose_sentence(day))
    lines.append(found.notes(crew))
    for row in day.rows() {
      duration = findings.duration(row.minutes())
      percent = found.percent(row.dose, row.is_measured)
      lines.push("{day.span(row.start, row.end)} {row.name} {duration} {percent}")
    }
  }

  lines
}

fn expect_as_modeled(sketch: Sketch) {
  lines = write(Survey(sketch.site())).lines().map(line => line.words().list().join(" "))
  expect lines == expected_lines(Findings(sketch))
}

test "the whole report is the model's, apart from its spacing" (sketch: Sketch) {
  expect_as_modeled(sketch)
  expect_as_modeled(sketch.on_the_edge())
}
