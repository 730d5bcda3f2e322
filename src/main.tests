// Tests the command's files and options, and the stored examples.
import server/scenarios { CommandResult, read_file, run_command, write_file }
import ./command { with_tool }
import ./fixtures { empty_yard }

const readme: Str = embed "../README.md"
const example: Str = embed "../examples/mill-lane.txt"
const example_report: Str = embed "../examples/mill-lane-report.txt"
const example_chart: Str = embed "../examples/mill-lane.svg"
const protected_example: Str = embed "../examples/old-dairy.txt"
const protected_report: Str = embed "../examples/old-dairy-report.txt"
const protected_chart: Str = embed "../examples/old-dairy.svg"

fn with_example(scene: fn()) { with_tool([("site", example)], scene) }

test "the report is printed or saved, from a file or standard input" with scenarios {
  with_example(() => {
    expect run_command("site --text") == CommandResult { stdout: example_report }
    expect run_command("- --text", input: example) == CommandResult { stdout: example_report }
    expect run_command("site --text -o saved") == CommandResult {}
    expect read_file("saved") == example_report
  })
}

test "the example's chart is the one in the README" with scenarios {
  with_example(() => {
    expect run_command("site") == CommandResult { stdout: example_chart }
  })
}

test "the README's first run goes as it's shown" with scenarios {
  [_, site, _, commands, _, stdout, ..] = readme.split_text("```\n").list()
    else panic("the README shows a site file, its commands and its report")
  with_tool([("site.txt", site)], () => {
    expect run_command(commands.lines()[1].trim_prefix("tmp/main ")) == CommandResult { stdout }
  })
}

test "the example with protectors gives its stored report and chart" with scenarios {
  with_example(() => {
    expect run_command("- --text", input: protected_example)
      == CommandResult { stdout: protected_report }
    expect run_command("-", input: protected_example) == CommandResult { stdout: protected_chart }
  })
}

test "a mistake names its line, and leaves the output alone" with scenarios {
  with_example(() => {
    write_file("saved", "yesterday")
    expect run_command("- -o saved", input: example.replace("101 dB in Yard", "101 dB in Yrad"))
      == CommandResult { exit_code: 1, stderr: "noisedose: line 16: no area is named `Yrad`\n" }
    expect read_file("saved") == "yesterday"

    write_file("binary", [255, 254])
    expect run_command("binary")
      == CommandResult { exit_code: 1, stderr: "noisedose: the file isn't UTF-8 text\n" }
  })
}

test "a missing file is reported, and the site file is never overwritten" with scenarios {
  with_example(() => {
    expect run_command("x")
      == CommandResult { exit_code: 2, stderr: "noisedose: \"x\": no such file or folder\n" }
    expect run_command("site -o ./site").exit_code == 2
    expect read_file("site") == example
  })
}

test "the site file under another spelling is refused as --out, and left as it was" with scenarios {
  input = empty_yard("70 dB")
  with_tool([("site.txt", input)], () => {
    expect run_command("site.txt -o ./site.txt")
      == CommandResult { exit_code: 2, stderr: "noisedose: --out is the site file (see --help)\n" }
    expect read_file("site.txt") == input
  })
}

test "the site file isn't overwritten when it comes by standard input" with scenarios {
  with_example(() => {
    expect run_command("- -o site", input: example)
      == CommandResult { exit_code: 2, stderr: "noisedose: --out is the site file (see --help)\n" }
    expect read_file("site") == example
  })
}

test "a damaged file is refused or reported on, without a panic" (position: u16, new_byte: u8?) {
  var input = copy each(example, protected_example).bytes
  index = Int(position) % input.size
  if new_byte is some(byte) { input[index] = byte } else { input.truncate(index) }
  damaged = site_file.parse(input.utf8_lossy()) catch _ { return }
  survey = Survey(damaged)
  expect report.write(survey).starts_with("Daily noise dose")
  expect chart.draw(survey).ends_with("</svg>\n")
}
