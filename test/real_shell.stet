// Runs random commands in real shells, before and after each kind of rewrite. The program is a
// stand-in that prints what getopt(1) makes of its arguments, so neither the shell's rules nor
// getopt's come from the package.
import exec
import json
import random
import reopt { Definition, Form, Outcome, Table }
import shlex
import tasks

const table_json = """
  \{"program": "backup", "options": [
    \{"names": ["-v", "--verbose"], "repeat": "accumulates"},
    \{"names": ["-q", "--quiet"], "repeat": "last_wins", "same_setting_as": "-v"},
    \{"names": ["--verify"], "repeat": "last_wins"},
    \{"names": ["-o", "--output"], "repeat": "last_wins", "takes": "value"},
    \{"names": ["-c", "--color"], "repeat": "last_wins", "takes": "optional_value"},
    \{"names": ["-t", "--tag"], "repeat": "accumulates", "takes": "value"},
    \{"names": ["-x", "--exclude"], "repeat": "ordered", "takes": "value"}
  ]}
  """

// getopt(1) prints a missing optional value as an empty one. Each run of the program prints one
// line.
const preamble: List<Text> = [
  `cd /usr; HOME=/home/ann ONE='p q' MANY='r -q -o s' EMPTY=; set -- u 'w x'`,
  `backup() { getopt -q -o "$MODE"vqo:c::t:x: -l verbose,quiet,verify,output:,color::,tag:,exclude: \`,
  `  -- "$@" > "$SCRATCH" && read -r line < "$SCRATCH" && printf '%s\n' "$line" || echo rejected; }`,
]

const flags =
  `-v -q -vqv '-v' --verb --verify --ver -k -c --color --quiet=1 -- - 2>&1 </dev/null $MANY`

const openings = `-o_ -o -vo_ -qo -vo -vvt -qvx -vc --output_ --output= --out= "--output="'' -c --color= -t_ -t --tag= \-t -x_ --ex= _ _`
const pieces = `a é 2 - = # ~ ~/b a=~/b *bin b?n [bs]*n [b]in {c,d} {} '' "" 'e_f' "g_\"\h" \_ \~ $'i\tj' ${ONE} $ONE/ "$ONE" "$EMPTY" "$@" ${ONE:+"k_l"} "$(echo_"m)")" $((1+2)) -v`

data Trial { shell: Text, form: Form, stops_at_positional: Bool }

type Disagreement { message: Text }

Disagreement is Shown {
  fn text(self) -> Text { @message }
}

// In the lists above, a space separates the choices, and _ stands for a space.
fn pick(choices: Str, edit rng: random.Rng) -> Text {
  words = choices.words().list()
  words[rng.below(words.size)].replace("_", " ")
}

fn random_line(edit rng: random.Rng) -> Text {
  var line = "backup"
  for _ in 0..=rng.below(5) {
    // A comment can't be continued, so the shell would run the rest as a command of its own.
    line.add(if rng.below(10) == 0 and not line.contains(" #") { " \\\n " } else { " " })
    if rng.below(3) == 0 {
      line.add(pick(flags, edit rng))
    } else {
      line.add(pick(openings, edit rng))
      for _ in 0..=rng.below(2) { line.add(pick(pieces, edit rng)) }
    }
  }

  line
}

// The settings that a line of getopt's output selects, and under "", what has to stay in order.
fn settings(output: Str) -> Map<Text, List<Text>> {
  var selected = Map<Text, List<Text>>()
  var words = (shlex.split(output) else panic("getopt printed {output}")).reversed()
  while words.pop() is some(word) {
    match word {
      "-v" | "--verbose" => selected.get_or_insert("verbosity", []).push("more")
      "-q" | "--quiet" => selected["verbosity"] = ["none"]
      "--verify" => selected["verify"] = []
      "-o" | "--output" => selected["output"] = [value_from(edit words)]
      "-c" | "--color" => selected["color"] = [value_from(edit words)]
      "-t" | "--tag" => selected.get_or_insert("tags", []).push(value_from(edit words))
      "-x" | "--exclude" => selected.get_or_insert("", []).push("not {value_from(edit words)}")
      "--" => selected.get_or_insert("", []).append(replace(edit words, []).reversed())
      else => selected.get_or_insert("", []).push(word)
    }
  }

  selected
}

fn value_from(edit words: List<Text>) -> Text { words.pop() else panic("getopt printed no value") }

fn Trial.run_all(self, lines: [Text]) -> List<Text> {
  // With a +, getopt stops at a positional argument. With a -, it keeps each one where it is.
  mode = if @stops_at_positional { "+" } else { "-" }
  script: Text =
    "SCRATCH=$(mktemp) MODE={mode}\n{preamble.join("\n")}\n{lines.join("\n")}\nrm $SCRATCH"
  printed = exec.output(exec.any_shell(@shell, script), timeout: 120s)
  results = printed.lines().map(line => copy line)
  if results.size != lines.size { fail Disagreement { message: "{@shell} lost a line" } }
  results
}

// Returns how many rewrites were compared.
fn Trial.compare(self, lines: [Text]) -> Int {
  options = Table(Definition {
    ..json.decode_strict<Definition>(table_json),
    stops_at_positional: @stops_at_positional,
  })

  outcomes = lines.map(line => options.rewrite(line, @form))
  rewritten = outcomes.map(outcome => match outcome {
    :ready(line) | :needs_review(line, _) | :unchanged(line, _) => line
  })

  before = @run_all(lines)
  after = @run_all(rewritten)
  for at, outcome in outcomes {
    if not agrees(lines[at], outcome, before[at], after[at]) {
      fail Disagreement {
        message: "in {self}, {lines[at]} gave {before[at]}, but {outcome} gave {after[at]}",
      }
    }
  }

  outcomes.count(outcome => outcome is not :unchanged(..))
}

// -o"$EMPTY" takes the next word as its value, which the package can't know. It then has to warn of
// that value, and may refuse the next word as a bad option.
fn agrees(line: Str, outcome: Outcome, before: Str, after: Str) -> Bool {
  match outcome {
    :ready(_) => before != "rejected" and settings(before) == settings(after)
    :needs_review(_, notes) => settings(before) == settings(after)
      or notes.any(note => note is :uncertain_value(argument) and argument.contains("$EMPTY"))
    :unchanged(_, :hidden_option(_) | :unsupported_shell(_)) => true
    :unchanged(..) => before == "rejected" or line.contains("$EMPTY")
  }
}

fn main() {
  var rng = random.new(1), trials = List<(Trial, List<Text>)>()
  for stops_at_positional in [false, true] {
    for shell in ["bash", "dash"] {
      for form in Form.all {
        lines = List.filled_by(800, _ => random_line(edit rng))
        trials.push((Trial { shell, form, stops_at_positional }, lines))
      }
    }
  }

  counts = tasks.map(trials, max_tasks: 4, ((trial, lines)) => {
    compared = trial.compare(lines)
    if compared < lines.size / 2 {
      fail Disagreement { message: "in {trial}, only {compared} lines were rewritten" }
    }

    compared
  })

  Console.print("compared {counts.sum()} rewrites")
}
