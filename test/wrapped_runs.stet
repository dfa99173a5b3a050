// Puts random runs behind real wrappers and in scripts, and migrates them in each form. In real
// shells, each command has to get what it would if the run had been migrated alone and then
// wrapped.
import random
import reopt { Form, Outcome, Table }
import tasks

import ./support/choices { pick, pick_word }
import ./support/running { Disagreement, traces }

const table_json = `
  {"program": "backup", "options": [
    {"names": ["-v", "--verbose"], "repeat": "accumulates"},
    {"names": ["-o", "--output"], "repeat": "last_wins", "takes": "value"},
    {"names": ["--best"], "repeat": "last_wins"},
    {"names": ["--label"], "repeat": "last_wins", "takes": "value"}
  ], "later_versions": [{"name": "2", "changes": [
    {"rename": {"option": "--output", "to": ["-a", "--archive"]}},
    {"split": {"option": "--best", "into": [{"option": "--label", "value": "it's $5 \"\u0060\\"}]}}
  ]}]}
  `

// Both stand-ins print their names and arguments.
const preamble = `
  cd "$(mktemp -d)" || exit; SCRATCH=$PWD; export PATH="$PWD:$PATH" ONE='p q' N=5
  exec 9>&1 </dev/null >/dev/null 2>&1
  printf '%s\n' '#!/bin/sh' 'printf "[%s]" "${0##*/}" "$@" >&9' > backup
  chmod +x backup; cp backup other
  try() { (eval "$1"); printf '<end>' >&9; }
  `

const cleanup = `rm -r "$SCRATCH"`

// These two are lists for pick_word.
const openings = `_ _ _-v_ _-o_ _-vo _--out= _--best_ _--_`

const pieces =
  `a é = '' 'b_c' "d_\"" \_ \\ \' '\' 'e\f' '$ONE' "$ONE" $ONE "$(echo_g)" h$_ "i'j" '\$' ~ *k`

// Each has the command in place of its @.
const wrappers: List<Text> = [
  `env -u backup -C . A=/bin/backup "B=$ONE" @`,
  "nice -1 ionice -tc3 @",
  `timeout --foreground -sKILL -- "$N"0 @`,
  "flock -s -w 9 backup @",
  "nohup 2>&1 @",
]

// Each has the quoted script in place of its @.
const shells: List<Text> = [
  "sh -c @",
  "bash -oeu pipefail -c @ sh -o a",
  "dash -ce -- @ -v",
  "flock -s backup -c @",
]

// Each has a command of the script in place of its @.
const scripts: List<Text> = [
  "@",
  `other -v a\b $ '\\' && command @;other -o "$ONE"`,
  "@\nother # -v",
]

type Quoting = single | double | sparing_double | backslashes | mixed

data Layer { wrappers: List<Text>, shell: Text, script: Text, quoting: Quoting }

fn random_run(edit rng: random.Rng) -> Text {
  var run = "backup"
  for _ in 0..=rng.below(4) {
    if rng.below(8) == 0 { run.add(" \\\n") }
    run.add(pick_word(openings, edit rng))
    for _ in 0..=rng.below(2) { run.add(pick_word(pieces, edit rng)) }
  }

  run
}

fn random_wrappers(edit rng: random.Rng) -> List<Text> {
  List.filled_by(rng.below(3), _ => pick(wrappers, edit rng))
}

fn random_layer(edit rng: random.Rng) -> Layer {
  Layer {
    wrappers: random_wrappers(edit rng),
    shell: pick(shells, edit rng),
    script: pick(scripts, edit rng),
    quoting: Quoting.all[rng.below(Quoting.all.size)],
  }
}

fn single_quoted(text: Str) -> Text { "'{text.replace("'", `'\''`)}'" }

fn quoted(text: Str, quoting: Quoting) -> Text {
  chars = text.char_list()
  match quoting {
    :single => single_quoted(text)
    :double | :sparing_double => {
      var source = ""
      for at, c in chars {
        // A backslash or a $ stands for itself before a space, as a backslash does before a letter.
        may_be_bare = (c is '\\' | '$' and chars.get(at + 1) == ' ')
          or (c == '\\' and chars.get(at + 1) is some('a'..='z' | '\''))
        if quoting == :sparing_double and c == ' ' and at % 7 == 0 and source.ends_with("v") {
          source.add("\\\n")
        }

        if c is '$' | '`' | '"' | '\\' and not (may_be_bare and quoting == :sparing_double) {
          source.push('\\')
        }

        source.push_char(c)
      }

      "\"{source}\""
    }
    :backslashes => chars.map(c => if c == '\n' { "'\n'" } else { "\\{c}" }).join("")
    :mixed => "\"{text[..2]}\"{single_quoted(text[2..])}"
  }
}

fn behind(command: Str, given: [Text]) -> Text {
  var line = copy command
  for wrapper in given { line = wrapper.replace("@", line) }
  line
}

data Job { run: Text, layers: List<Layer>, wrappers: List<Text> }

fn Job.around(self, run: Str) -> Text {
  var line = copy run
  for layer in @layers {
    script = layer.script.replace("@", behind(line, layer.wrappers))
    line = layer.shell.replace("@", quoted(script, layer.quoting))
  }

  behind(line, @wrappers)
}

// Returns the wrapped line's migration, and the run's own migration with the same things around it.
fn Job.both_ways(self, options: Table, form: Form) -> (Text, Text) {
  saved = @around(@run)
  alone = options.migrate(@run, form, from: "1")
  wrapped = options.migrate(saved, form, from: "1")
  match (wrapped, alone) {
    (:ready(line), :ready(run)) => (line, @around(run))
    (:needs_review(line, notes), :needs_review(run, owed)) if notes == owed => (line, @around(run))
    else => fail Disagreement { message: "{saved} gave {wrapped}, but its run gave {alone}" }
  }
}

fn compare(shell: Str, form: Form, jobs: [Job]) {
  options = Table.from_json(table_json)
  pairs = jobs.map(job => job.both_ways(options, form))
  given = traces(shell, preamble, pairs.map(pair => pair.0), cleanup)
  owed = traces(shell, preamble, pairs.map(pair => pair.1), cleanup)
  for at, (line, model) in pairs {
    if not given[at].contains("[backup]") or given[at] != owed[at] {
      fail Disagreement {
        message: "in {shell}, {line} gave {given[at]}, but {model} gave {owed[at]}",
      }
    }
  }
}

fn main() {
  options = Table.from_json(table_json)
  var rng = random.new(1), jobs = List<Job>()
  while jobs.size < 240 {
    run = random_run(edit rng)
    if options.migrate(run, :long, from: "1") is :unchanged(..) { continue }
    layers = List.filled_by(rng.below(4), _ => random_layer(edit rng))
    jobs.push(Job { run, layers, wrappers: random_wrappers(edit rng) })
  }

  batches = jobs.chunks(20).map(batch => copy batch)
  _ = tasks.map(batches, max_tasks: 4, batch => {
    for shell in ["bash", "dash"] {
      for form in Form.all { compare(shell, form, batch) }
    }
  })

  Console.print("tried {jobs.size} jobs in each form and shell")
}
