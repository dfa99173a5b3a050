// Runs commands whose redirections look like <in>, in real shells, before and after a migration in
// each form. A line that's ready has to read and write what it did, with the same settings.
import reopt { Form, Outcome, Table }
import tasks

import ./support/choices { filled }
import ./support/running { Disagreement, traces }

const table_json = `
  {"program": "backup", "options": [
    {"names": ["-v"], "repeat": "last_wins"},
    {"names": ["-o"], "repeat": "last_wins", "takes": "value"}
  ], "later_versions": [
    {"name": "2", "changes": [{"rename": {"option": "-v", "to": ["-w"]}}]}
  ]}
  `

// The stand-in reports its settings, and copies its input to its output. `try` shows where that
// went.
const preamble = `
  cd "$(mktemp -d)" || exit; HOME=$PWD LOG=log; echo input > in; exec 9>&1 </dev/null 2>/dev/null
  backup() {
    flag= output= rest=
    while [ $# -gt 0 ]; do
      case $1 in "$FLAG") flag=on;; -o) shift; output=$1;; -o*) output=${1#-o};; *) rest="$rest[$1]";; esac
      shift
    done
    echo "flag=$flag output=$output $rest" >&9; cat
  }
  try() { echo old > log; (eval "$1"; wait) 8>>log; echo "log: $(cat log)<end>"; }
  `

fn commands(outputs: [Text]) -> List<Text> {
  places: List<Text> = [
    "backup @ -v",
    "backup@ -v",
    "backup a@ -v",
    "backup -v@ -o a",
    "backup -o a@ -o b -v",
    "backup -oa@ -v -ob",
    "backup -o a 0@ -v",
  ]

  filled(places, filled(["<in>@", "<in|cat>@"], outputs))
}

fn run_all(shell: Str, flag: Str, lines: [Text]) -> List<Text> {
  traces(shell, "{preamble}\nFLAG={flag}", lines, cleanup: `rm in log; rmdir "$PWD"`)
}

// Returns how many lines were ready.
fn compare(shell: Str, form: Form, lines: [Text]) -> Int {
  options = Table.from_json(table_json)
  ready = lines.filter_map(saved => {
    :ready(line) = options.migrate(saved, form, from: "1") else return none
    (copy saved, copy line)
  })

  before = run_all(shell, "-v", ready.map(pair => pair.0))
  after = run_all(shell, "-w", ready.map(pair => pair.1))
  for at, (saved, line) in ready {
    if not before[at].contains("flag=") or after[at] != before[at] {
      fail Disagreement {
        message: "in {shell}, {saved} gave {before[at]}, but {line} gave {after[at]}",
      }
    }
  }

  ready.size
}

fn main() {
  targets: List<Text> = [
    "log",
    ">log",
    "> log",
    "&8",
    "$LOG",
    "$(echo log)",
    "`echo log`",
    "~/log",
    "'log'",
    `"$LOG"`,
  ]

  // These have to be ready. The others may need review or be refused.
  plain = commands(targets)
  doubtful = commands(["/dev/null"] + filled(["\\\n@"], targets + ["/dev/null"]))
  _ = tasks.map(["bash", "dash"], shell => {
    for form in Form.all {
      if compare(shell, form, plain) < plain.size {
        fail Disagreement { message: "too few lines were ready" }
      }

      _ = compare(shell, form, doubtful)
    }
  })

  Console.print("tried {plain.size + doubtful.size} lines in each form and shell")
}
