// Runs random commands in real shells, before and after each kind of rewrite and migration. The
// program is a stand-in that prints what getopt(1) makes of its arguments, so neither the shell's
// rules nor getopt's come from the package.
import json
import random
import reopt { Definition, Form, Note, Outcome, Table }
import shlex
import tasks

import ./support/choices { pick_word }
import ./support/running { Disagreement, printed_by, resulting_line }

const table_json = """
  \{"program": "backup", "options": [
    \{"names": ["-v", "--verbose"], "repeat": "accumulates"},
    \{"names": ["-q", "--quiet"], "repeat": "last_wins", "same_setting_as": "-v"},
    \{"names": ["--verify"], "repeat": "last_wins"},
    \{"names": ["-o", "--output"], "repeat": "last_wins", "takes": "value"},
    \{"names": ["-c", "--color"], "repeat": "last_wins", "takes": "optional_value"},
    \{"names": ["-t", "--tag"], "repeat": "accumulates", "takes": "value"},
    \{"names": ["-x", "--exclude"], "repeat": "ordered", "takes": "value"},
    \{"names": ["-r", "--remote"], "repeat": "last_wins", "takes": "value"}
  ], "later_versions": [\{"name": "2", "changes": [
    \{"rename": \{"option": "--output", "to": ["-o", "--archive"]}},
    \{"add": \{"names": ["-l", "--label"], "repeat": "accumulates", "takes": "value"}},
    \{"split": \{"option": "--tag", "into": [\{"option": "--label"}]}},
    \{"add": \{"names": ["-t", "--trim"], "repeat": "ordered", "takes": "value"}},
    \{"split": \{"option": "--exclude", "into": [\{"option": "--exclude"}, \{"option": "--trim"}]}},
    \{"add": \{"names": ["--check"], "repeat": "last_wins", "takes": "optional_value"}},
    \{"split": \{"option": "--verify", "into": [\{"option": "--check", "value": "it's ~ $ONE *"}]}},
    \{"add": \{"names": ["-h", "--host"], "repeat": "last_wins", "takes": "value"}},
    \{"add": \{"names": ["-p", "--port"], "repeat": "last_wins", "takes": "value"}},
    \{"split": \{"option": "-r", "separator": ":", "into": [\{"option": "-h"}, \{"option": "-p"}]}},
    \{"retire": \{"option": "--color"}}
  ]}]}
  """

// What each version of the program tells getopt(1).
table Release | version: Str | letters: Str     | words: Str {
  first       | "1"          | "vqo:c::t:x:r:"  | "verbose,quiet,verify,output:,color::,tag:,exclude:,remote:"
  second      | "2"          | "vqo:l:t:x:h:p:" | "verbose,quiet,archive:,label:,trim:,exclude:,check::,host:,port:"
}

// getopt(1) prints a missing optional value as an empty one. Each run of the program prints one
// line. Before each line, `reset` undoes what the last one's expansions did.
const preamble: List<Text> = [
  `cd /usr; HOME=/home/ann ONE='p q' MANY='r -q -o s' EMPTY=; set -- u 'w x'; seq 9 > "$SCRATCH.in"`,
  `reset() { unset D; N=0 RANDOM=1; exec 3< "$SCRATCH.in"; }`,
  `next() { read -r n <&3; echo "$n"; }`,
  `backup() { getopt -q -o "$LETTERS" -l "$WORDS" \`,
  `  -- "$@" > "$SCRATCH" && read -r line < "$SCRATCH" && printf '%s\n' "$line" || echo rejected; }`,
]

// These three are lists for pick_word.
const flags =
  `-v -q -vqv '-v' --verb --verify --ver -k -c --color --quiet=1 -- - 2>&1 </dev/null $MANY`

const openings = `-o_ -o -vo_ -qo -vo -vvt -qvx -vc --output_ --output= --out= "--output="'' -c --color= -t_ -t --tag= \-t -x_ --ex= -rh: --rem_: _ _`
const pieces = `a é 2 - = # ~ ~/b a=~/b *bin b?n [bs]*n [b]in {c,d} {} '' "" 'e_f' "g_\"\h" \_ \~ $'i\tj' ${ONE} $ONE/ "$ONE" "$EMPTY" "$@" ${ONE:+"k_l"} "$(echo_"m)")" $((1+2)) -v "${D:=m}" "d$D" "$((N+=1))" "$N" "$(next)" "$RANDOM"`

data Trial { shell: Text, form: Form, stops_at_positional: Bool, target: Release }

fn random_line(edit rng: random.Rng) -> Text {
  var line = "backup"
  for _ in 0..=rng.below(5) {
    // A comment can't be continued, so the shell would run the rest as a command of its own.
    line.add(if rng.below(10) == 0 and not line.contains(" #") { " \\\n " } else { " " })
    if rng.below(3) == 0 {
      line.add(pick_word(flags, edit rng))
    } else {
      line.add(pick_word(openings, edit rng))
      for _ in 0..=rng.below(2) { line.add(pick_word(pieces, edit rng)) }
    }
  }

  line
}

// The settings that a line of getopt's output selects, and under "", what has to stay in order.
fn settings(output: Str, release: Release) -> Map<Text, List<Text>> {
  var selected = Map<Text, List<Text>>()
  var words = (shlex.split(output) else panic("getopt printed {output}")).reversed()
  while words.pop() is some(word) {
    match word {
      "-v" | "--verbose" => selected.get_or_insert("verbosity", []).push("more")
      "-q" | "--quiet" => selected["verbosity"] = ["none"]
      "--verify" => selected["verify"] = []
      "--check" => selected["check"] = [value_from(edit words)]
      "-o" | "--output" | "--archive" => selected["output"] = [value_from(edit words)]
      "-c" | "--color" => selected["color"] = [value_from(edit words)]
      "-r" | "--remote" => selected["remote"] = [value_from(edit words)]
      "-h" | "--host" => selected["host"] = [value_from(edit words)]
      "-p" | "--port" => selected["port"] = [value_from(edit words)]
      "-t" | "--trim" if release == :second =>
        selected.get_or_insert("", []).push("trim {value_from(edit words)}")
      "-t" | "--tag" | "-l" | "--label" =>
        selected.get_or_insert("tags", []).push(value_from(edit words))
      "-x" | "--exclude" => selected.get_or_insert("", []).push("not {value_from(edit words)}")
      "--" => selected.get_or_insert("", []).append(replace(edit words, []).reversed())
      else => selected.get_or_insert("", []).push(word)
    }
  }

  selected
}

// The second version's settings for those of the first.
fn carried_over(settings: Map<Text, List<Text>>) -> Map<Text, List<Text>> {
  var selected = Map<Text, List<Text>>()
  for name, values in settings {
    match name {
      "color" => {}
      "verify" => selected["check"] = ["it's ~ $ONE *"]
      "remote" => {
        (host, port) = values[0].cut(':')
        selected["host"] = [host]
        selected["port"] = [port else "(no port)"]
      }
      "" => selected[""] = values.flat_map(value => with_its_trim(value))
      else => selected[name] = values
    }
  }

  selected
}

fn with_its_trim(step: Str) -> List<Text> {
  if step.strip_prefix("not ") is some(pattern) { [step, "trim {pattern}"] } else { [step] }
}

fn value_from(edit words: List<Text>) -> Text { words.pop() else panic("getopt printed no value") }

fn Trial.run_all(self, lines: [Text], release: Release) -> List<Text> {
  // With a +, getopt stops at a positional argument. With a -, it keeps each one where it is.
  mode = if @stops_at_positional { "+" } else { "-" }
  variables = "SCRATCH=$(mktemp) LETTERS={mode}{release.letters} WORDS={release.words}"
  runs = lines.map(line => "reset; {line}").join("\n")
  script: Text = "{variables}\n{preamble.join("\n")}\n{runs}\nrm $SCRATCH $SCRATCH.in"
  printed = printed_by(@shell, script)
  results = printed.lines().map(line => copy line)
  if results.size != lines.size { fail Disagreement { message: "{@shell} lost a line" } }
  results
}

// Returns how many rewrites were compared.
fn Trial.compare(self, lines: [Text]) -> Int {
  options = Table(Definition {
    ..json.decode_strict<Definition>(table_json),
    stops_at_positional: @stops_at_positional,
  })

  outcomes = lines.map(line => options.migrate(line, @form, from: "1", to: @target.version))
  rewritten = outcomes.map(outcome => resulting_line(outcome))

  before = @run_all(lines, :first)
  after = @run_all(rewritten, @target)
  for at, outcome in outcomes {
    if not @agrees(lines[at], outcome, before[at], after[at]) {
      fail Disagreement {
        message: "in {self}, {lines[at]} gave {before[at]}, but {outcome} gave {after[at]}",
      }
    }
  }

  outcomes.count(outcome => outcome is not :unchanged(..))
}

// -o"$EMPTY" takes the next word as its value, which the package can't know. It then has to warn of
// that value, and may refuse the next word as a bad option.
fn Trial.agrees(self, line: Str, outcome: Outcome, before: Str, after: Str) -> Bool {
  was = settings(before, :first)
  is_migrated = @target == :second
  is_same = settings(after, @target) == if is_migrated { carried_over(was) } else { was }
  is_note_owed = is_migrated and was.has("color")
  match outcome {
    :ready(_) => before != "rejected" and is_same and not is_note_owed
    :needs_review(_, notes) => (is_same
        and (not is_note_owed or notes.any(note => note is :retired(..))))
      or notes.any(note => note is :uncertain_value(argument) and argument.contains("$EMPTY"))
      or (is_migrated and notes.any(note => warns_of_hidden_option(note)))
    :unchanged(_, :hidden_option(_) | :unsupported_shell(_)) => true
    :unchanged(_, :unknown_value(..) | :cannot_split(..)) => is_migrated
    :unchanged(..) => before == "rejected" or line.contains("$EMPTY")
  }
}

// In -o --tag={c,d}, the value is --tag=c, and --tag=d is an option that can't be migrated.
fn warns_of_hidden_option(note: Note) -> Bool {
  :uncertain_value(argument) = note else return false
  value = argument.cut(' ').1 else return false
  value.contains("\{c,d}") and value.trim_chars(quoting).starts_with("-")
}

const quoting = ascii_set(" \n\\'\"")

fn main() {
  var rng = random.new(1), trials = List<(Trial, List<Text>)>()
  for stops_at_positional in [false, true] {
    for shell in ["bash", "dash"] {
      for form in Form.all {
        for target in Release.all {
          lines = List.filled_by(800, _ => random_line(edit rng))
          trials.push((Trial { shell, form, stops_at_positional, target }, lines))
        }
      }
    }
  }

  counts = tasks.map(trials, max_tasks: 4, ((trial, lines)) => {
    compared = trial.compare(lines)

    // A migration also refuses the values that it can't cut, copy or remove.
    if compared < lines.size / if trial.target == :first { 2 } else { 3 } {
      fail Disagreement { message: "in {trial}, only {compared} lines were rewritten" }
    }

    compared
  })

  Console.print("compared {counts.sum()} rewrites")
}
