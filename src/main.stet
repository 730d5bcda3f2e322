import cli
import io
import ./chart
import ./mistake { Mistake }
import ./report
import ./site { Site }
import ./site_file
import ./survey { Survey }

// Draws each crew's daily noise dose as an SVG chart.
data Options {
  file: cli.FileOrDash,  // the site file, or - for standard input
  out: cli.File?,        // save to this file in place of printing
  text: Bool,            // write a text report in place of the chart
}

Options is cli.Cli { file as "SITE", out as "-o --out FILE" }

fn parse_site(input: [u8]) -> Site {
  text = input.utf8() else fail Mistake { line_number: none, message: "the file isn't UTF-8 text" }
  site_file.parse(text)
}

// A site that comes through a pipe has no name to compare, so its file is known by what it holds.
// Only a plain file is read, since `--out` may be a pipe too.
fn would_overwrite_input(options: Options, input: [u8]) -> Bool {
  out = options.out?.path() else return false
  if options.file.path() is some(named) and io.is_same_file(named, out) { return true }
  stat = io.stat(out) else return false
  stat.kind is :file and stat.size == input.size and io.read(out) == input
}

fn run(options: Options) -> u8 {
  input = io.reader_or_stdin(options.file.path()).read_all()
  if would_overwrite_input(options, input) {
    return cli.report(cli.invalid("noisedose", "--out is the site file"))
  }

  survey = Survey(parse_site(input))
  output = if options.text { report.write(survey) } else { chart.draw(survey) }
  io.save_or_print(options.out?.path(), add => add(output))
  0
}

fn main() -> u8 {
  options = cli.read<Options>("noisedose") catch e { return cli.report(e) }
  run(options) catch e {
    match e {
      Mistake(mistake) => {
        mistake.print()
        1
      }
      io.Error(failure) => io.report(2, "noisedose: {failure}")
    }
  }
}
