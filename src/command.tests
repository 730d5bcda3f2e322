// Runs the real main on a simulated machine, for the tests of the whole command.
import server/scenarios { CommandResult, run_command }
import ./main

pub fn with_tool(files: [(Str, [u8])] = [], scene: fn()) {
  scenarios.run(main.main, autostart: false, files: files, scene)
}

const usual_heading =
  "Daily noise dose\n100% is 85 dB for 8 h. Every extra 3 dB halves the allowed time."

// Checks the whole text report of a site file.
pub fn expect_report(input: Str, findings: Str, heading: Str = usual_heading) {
  with_tool(() => {
    expect run_command("- --text", input) == CommandResult { stdout: "{heading}\n\n{findings}\n" }
  })
}

// Checks that a site file gives just this message, in place of either the chart or the report.
pub fn expect_mistake(input: Str, message: Str) {
  refusal = CommandResult { exit_code: 1, stderr: "noisedose: {message}\n" }
  with_tool(() => {
    expect run_command("-", input) == refusal
    expect run_command("- --text", input) == refusal
  })
}
