import cli
import io
import system
import ./chart
import ./report
import ./site { Site }
import ./site_file
import ./survey { Survey }

// Draws each crew's daily noise dose as an SVG chart.
data Options {
  file: cli.FileOrDash,  // the site file, or - for standard input
  out: cli.File?,        // save to this file in place of printing
  text: Bool,            // write a text report in place of the chart
}

Options is cli.Cli { file as "SITE", out as "-o --out FILE" }

fn read_site(file: cli.FileOrDash) -> Site {
  bytes = io.reader_or_stdin(file.path()).read_all()
  text = bytes.utf8()
    else fail site_file.Mistake { line_number: none, message: "the file isn't UTF-8 text" }
  site_file.parse(text)
}

fn would_overwrite_input(options: Options) -> Bool {
  options.file.path() is some(input)
    and options.out is some(out)
    and io.is_same_file(input, out.path())
}

fn run(options: Options) -> u8 {
  if would_overwrite_input(options) {
    return cli.report(cli.invalid("noisedose", "--out is the site file"))
  }

  survey = Survey(read_site(options.file))
  output = if options.text { report.write(survey) } else { chart.draw(survey) }
  io.save_or_print(options.out?.path(), add => add(output))
  0
}

fn main() -> u8 {
  options = cli.read<Options>("noisedose") catch e { return cli.report(e) }
  run(options) catch e {
    match e {
      site_file.Mistake(mistake) => {
        place = if mistake.line_number is some(number) { "line {number}: " } else { "" }
        io.report(1, "noisedose: {system.unquoted_line(place + mistake.message)}")
      }
      io.Error(failure) => io.report(2, "noisedose: {failure}")
    }
  }
}
