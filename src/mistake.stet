// A mistake in the site file, and the one place where it's made safe to print.
import system
import ./wording

// `message` is plain text, and may quote anything from the file: leave it unescaped, and put no
// mark in it. If it quotes a name in backticks with a figure anywhere after it, give that as `name`
// too. There's no `line_number` if something is missing altogether.
pub data Mistake { line_number: Int?, message: Text, name: Text? = none }

// The whole message is escaped first, and the name is set apart afterward. So the only mark that
// reaches the terminal is ours, and none from the file can pass for it.
fn Mistake.safe_message(self) -> Text {
  escaped = "{system.unquoted_line(@message)}"
  name = @name else return escaped
  escaped.replace("`{name}`", "`{wording.set_apart(name)}`")
}

pub fn Mistake.print(self) {
  place = if @line_number is some(number) { "line {number}: " } else { "" }

  // `io.report` would escape the mark. If this fails, there's nowhere left to say so.
  _ = Stderr.write("noisedose: {place}{@safe_message()}\n")
}
