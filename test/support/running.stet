// Runs lines in real shells, for the scripts in test/.
import exec
import reopt { Outcome }
import shlex

// How a script fails when a shell and the package don't agree.
pub data Disagreement { message: Text }

pub Disagreement is Shown {
  fn text(self) -> Text { @message }
}

pub fn printed_by(shell: Str, script: Text) -> Text {
  exec.output(exec.any_shell(shell, script), timeout: 120s)
}

// What each of the lines prints, when they're run in turn in one shell. `setup` has to define a
// function `try`, which runs a line and then prints <end>.
pub fn traces(shell: Str, setup: Str, lines: [Text], cleanup: Str = "") -> List<Text> {
  tries = lines.map(line => "try {shlex.quote(line)}").join("\n")
  printed = printed_by(shell, "{setup}\n{tries}\n{cleanup}")
  results = printed.split_text("<end>").map(trace => copy trace)
  if results.size != lines.size + 1 { fail Disagreement { message: "{shell} lost a line" } }
  results[..lines.size]
}

// The line that a caller is left with, whether or not it has changed.
pub fn resulting_line(outcome: Outcome) -> Text {
  match outcome {
    :ready(line) | :needs_review(line, _) | :unchanged(line, _) => line
  }
}
