// Runs whole lines in real shells, before and after a migration that renames -v, and compares what
// each command was given. So it's the shell that says where a word ends and what runs the program.
import reopt { Outcome, Table }
import tasks

import ./support/choices { filled }
import ./support/running { Disagreement, resulting_line, traces }

// -e is here so that the -ef of a test looks like an option.
const table_json = `
  {"program": "backup", "options": [
    {"names": ["-v"], "repeat": "accumulates"},
    {"names": ["-e", "--exclude"], "repeat": "ordered", "takes": "value"}
  ], "later_versions": [
    {"name": "2", "changes": [{"rename": {"option": "-v", "to": ["--loud"]}}]}
  ]}
  `

// Both stand-ins print their arguments. backup prints (flag) for the flag that its version knows.
const preamble = `
  cd "$(mktemp -d)" || exit; SCRATCH=$PWD PATH=$PWD:$PATH; exec 9>&1 >/dev/null 2>&1
  printf '%s\n' '#!/bin/sh' 'printf " other" >&9; printf "[%s]" "$@" >&9' > other
  printf '%s\n' '#!/bin/sh' 'printf " backup" >&9; for a; do [ "$a" = -- ] && FLAG=/' \
    '[ "$a" = "$FLAG" ] && printf "(flag)" || printf "[%s]" "$a"; done >&9' > backup
  chmod +x other backup
  try() { (eval "$1"; wait); printf '<end>' >&9; }
  `

// Lines that have the program's name where it's run, and where it isn't.
fn commands() -> List<Text> {
  assignments = filled(["@=/opt/backup", "@+=:/opt/backup", "@=a"], ["A", "_a1", "A[0]", "A[$v]"])
  tests = filled(["[[ a && @ ]]", "[[ ! a || ( @ ) ]]", "[[(a) &&\n@ ]]"], ["./backup -ef backup"])
  sums = filled(["((@))", "(( (1) && (@) ))", "(( 0 | @ ))"], ["backup -v"])
  runs = filled(["@ backup -v", "@ other -v", "@ B=b ./backup -v -- -v"], assignments)
  places: List<Text> = [
    "@ && other -v",
    "if @; then backup -v; fi",
    "! @ || backup -v",
    "( @ ) && backup -v",
    "f() \{ @; }; f && backup -v",
    "case backup in a | backup) @ && backup -v;; esac",
  ]

  filled(places, tests + sums + runs)
}

// Words that are nested two deep. Each has a -v inside it, which a misplaced end would expose.
fn nested_words() -> List<Text> {
  starts: List<Text> = ["$(@)", "$(:;@)", "$(:\n@)", "$( (:)\n@)", "$( (:)#)\n@)", "$(: &&\\\n@)"]
  bodies: List<Text> = [
    "echo @",
    "echo $((1 << 2)) $# @",
    "case a in a) echo @;; esac",
    "case\ta in a) echo @;; esac",
    "# )\necho @",
    "cat <<E\n)\nE\necho @",
  ]

  defaults: List<Text> = [`${U:-@}`, `${U:-'}'@}`, `${v#'}'@}`, `${U:-it's}" -v "${U:-it's@}`]
  inner = filled(filled(starts, bodies) + defaults, [`" -v "`])
  outer: List<Text> = [
    `@`,
    `$(echo @ " -v ")`,
    `$(echo "@" " -v ")`,
    `${U:-@" -v "}`,
    `$(($(: @; echo 1)))`,
  ]
  filled([`backup "a@" -v`], filled(outer, inner))
}

// Runs of the program that a migration can't reach.
fn indirect_runs() -> List<Text> {
  names: List<Text> = [
    "backup @",
    `./"backup" @`,
    `back\up @`,
    "backup>log @",
    `${U:-./backup} @`,
    "$(command -v backup) @",
    "`command -v backup` @",
    `$(command -v "backup"|cat) @`,
    "$(command -v backup;) @",
  ]
  runs = filled(names, ["-v", `"-v"`, `\-v`, "a -v", "$FLAGS", "`echo -v`"])
  places: List<Text> = [
    "env @",
    "sh -c '@'",
    "A=$(@)",
    `backup "a$(@)"`,
    `backup 2>"a$(@)"`,
    `<"/dev/null$(@)" backup`,
  ]

  filled(places, runs)
}

// Runs whose name or options are in an expansion, wherever a command can begin.
fn hidden_runs() -> List<Text> {
  names: List<Text> = ["$RUN @", `"./$RUN" @`, "$(command -v ./backup) @", `${U:-./}back${U:-up} @`]
  runs = filled(names, ["-v", "a '-v'", "$FLAGS", `a "$FLAGS"`]) + filled(
    ["backup a @", `env ./"back"up a @`, `env "$(dirname ./a)/backup" >log a @`],
    [
      "$FLAGS",
      "b \"`echo -v`\"",
    ],
  )
  places: List<Text> = [
    "@",
    "A=$U 2>log @",
    "if ! @; then :; fi",
    "time @",
    "f() \{ @; }; f",
    "function f \{ @; }; f",
    "case a in a) @;; esac",
    "[[ a && $v -eq 1 ]] && (( $v -1 )) || @",
    "((:; @) | cat)",
    "echo [[; @",
  ]

  filled(places, runs)
}

// Lines that only look like those, so they have to be ready.
fn lookalikes() -> List<Text> {
  [
    "$SCRATCH/other -v",
    "A=$U other -v",
    `other "can't write to /srv/backup" a $FLAGS`,
    "f() \{ other -v; }; f",
    "if [[ a && $v -eq 1 ]]; then other -v; fi",
    "(( $v -1 )) || (( (1) + ($v -1) )) && other -v",
    "for ((; $v -1; )); do :; done",
  ]
}

// Words that touch a redirection, which may be its descriptor or an argument.
fn redirections() -> List<Text> {
  words: List<Text> = ["3", "a3", `"3"`, "-v", "--", `{fd}`, `{fd[1]}`, `{}`, `{a,-v}`, `{-v,a[1]}`]
  filled(
    ["backup @>log -v", "backup @>>log -v", "backup @</dev/null -v", "backup @&>log -v"],
    words,
  )
}

// The shell ignores a line continuation almost anywhere, so each line gets one in every position.
fn continued_lines() -> List<Text> {
  lines: List<Text> = [
    "if A=/opt/backup other -v; then exec ./backup -v -- -v; fi",
    "[[ a && ./backup -ef backup ]] && (( backup -v )) && backup -v",
    "backup &>log -v; wait; backup 2>&1 >>log -v <<<-v",
    `backup "a$(case a in a) echo " -v ";; esac)" -v`,
    `backup "a${U:-" -v "}$((1 << 2))" -v`,
    "env backup $FLAGS",
  ]

  lines.flat_map(line => List.filled_by(line.size, at => "{line[..at]}\\\n{line[at..]}"))
}

// What the commands of each line were given.
fn run_all(shell: Str, flag: Str, lines: [Text]) -> List<Text> {
  setup = "{preamble}\nexport FLAG={flag} FLAGS=-v RUN=backup; backup=2 v=1"
  traces(shell, setup, lines, cleanup: `rm -r "$SCRATCH"`)
}

// A line that needs review may have a flag that wasn't renamed. Nothing else may differ.
fn agrees(outcome: Outcome, before: Str, after: Str) -> Bool {
  match outcome {
    :ready(_) => after == before
    :needs_review(..) => after.replace("[-v]", "(flag)") == before.replace("[-v]", "(flag)")
    :unchanged(..) => true
  }
}

// Returns how many lines were ready.
fn compare(shell: Str, lines: [Text]) -> Int {
  options = Table.from_json(table_json)
  outcomes = lines.map(line => options.migrate(line, :long, from: "1"))
  migrated = outcomes.map(outcome => resulting_line(outcome))

  before = run_all(shell, "-v", lines)
  after = run_all(shell, "--loud", migrated)
  for at, outcome in outcomes {
    if not before[at].starts_with(" backup(flag)") or not agrees(outcome, before[at], after[at]) {
      fail Disagreement {
        message: "in {shell}, {lines[at]} gave{before[at]}, but {outcome} gave{after[at]}",
      }
    }
  }

  outcomes.count(outcome => outcome is :ready(_))
}

// Each line begins with a plain run, so that none is refused for having no run of the program.
fn check(title: Str, endings: [Text], least_ready: Int) {
  lines = filled(["backup -v\n@"], endings)
  for shell in ["bash", "dash"] {
    batches = lines.chunks(100).map(batch => copy batch)
    ready = tasks.map(batches, max_tasks: 4, batch => compare(shell, batch)).sum()
    Console.print("{title} in {shell}: {ready} of {lines.size} lines were ready")
    if ready < least_ready { fail Disagreement { message: "too few {title} were ready" } }
  }
}

fn main() {
  check("commands", commands(), 144)
  check("nested words", nested_words(), 50)
  check("indirect runs", indirect_runs(), 0)
  check("hidden runs", hidden_runs(), 0)
  check("lookalikes", lookalikes(), lookalikes().size)
  check("redirections", redirections(), 32)
  check("continued lines", continued_lines(), 50)
}
