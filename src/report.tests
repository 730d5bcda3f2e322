import ./findings { Findings }
import ./model { Plan }

fn expected_lines(found: Findings) -> List<Text> {
  var lines: List<Text> = ["Daily noise dose", found.limit_sentence(), ""]
  lines.append(found.advice())
  for crew, day in found.days {
    lines.push("")
    lines.push("C{crew}, {day.span(0, day.team.length())}: {found.verdict(day)}")
    lines.push(found.dose_sentence(day))
    lines.append(found.notes(crew))
    for row in day.rows() {
      duration = findings.duration(row.minutes())
      percent = found.percent(row.dose, row.is_measured)
      lines.push("{day.span(row.start, row.end)} {row.name} {duration} {percent}")
    }
  }

  lines
}

fn expect_as_modeled(plan: Plan) {
  lines = write(Survey(plan.site())).lines().map(line => line.words().list().join(" "))
  expect lines == expected_lines(Findings(plan))
}

test "the whole report is the model's, apart from its spacing" (plan: Plan) {
  expect_as_modeled(plan)
  expect_as_modeled(plan.on_the_edge())
}
