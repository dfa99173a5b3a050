// Runs in quoted scripts, migrated by the table in README.md.
import random
import reopt { Form, Table }
import shlex

import /src/line { split_commands }
import /src/word { Word }
import /test/support/choices { pick, words_in }
import ./readme { migrated, readme_table, readme_table_with }

test "a script is rewritten as a line of its own, and the words after it aren't" {
  (saved, expected) = each(
    (
      `sudo bash -euo pipefail -c 'cd /srv && nice backup -vo "my file" . | logger' sh -o a`,
      `sudo bash -euo pipefail -c 'cd /srv && nice backup --verbose --archive="my file" . | logger' sh -o a`,
    ),
    (
      `flock /l -c "sh -c 'backup -o \"\$OUT\"'"`,
      `flock /l -c "sh -c 'backup --archive=\"\$OUT\"'"`,
    ),
    (
      `sh -c 'backup -v -- -v; backup -v' -v`,
      `sh -c 'backup --verbose -- -v; backup --verbose' -v`,
    ),
  )

  expect migrated(saved) == :ready(expected)
}

test "a script is the first operand of a shell with -c, or follows flock's operand and -c" {
  opening = each(
    "/bin/sh -c",
    "dash -ec",
    "bash -c -l -u -x",
    `bash -oco errexit "$NAME"`,
    "sh -c --",
    "sh 2>log -c <in",
    "flock -w 1 /l >log -c 2>&1",
  )

  expect migrated("{opening} 'backup -v'") == :ready("{opening} 'backup --verbose'")
}

test "nothing else is followed" {
  text = each(
    `sh -c "backup -o $OUT"`,
    `sh -c backup\ -v\ *`,
    `sh -c $'backup -v'`,
    `sh -c 'backup -v "a'`,
    "sh 'backup -v'",
    "sh job -c 'backup -v'",
    "sh -- -c 'backup -v'",
    "sh -o -c 'backup -v'",
    "sh -c ls 'backup -v'",
    "bash -ic 'backup -v'",
    "bash --login -c 'backup -v'",
    "bash -opipefail -c 'backup -v'",
    "sh -c$X 'backup -v'",
    "zsh -c 'backup -v'",
    "flock -c 'backup -v' /l",
    "flock /l -c",
    "timeout 5 -c 'backup -v'",
  )

  expect migrated(text) == :unchanged(text, :program_not_found("backup"))
}

test "a script that needs no change stays as it was typed" {
  text = "sh -c " + each(`backup\ --verbose`, `"backup "'--verbose'`, `"backup 'a\b'"`, "backup")
  expect migrated(text) == :ready(text)
}

test "one that changes is written in single quotes, unless it's in a single pair" {
  (saved, expected) = each(
    (`backup\ -v`, `'backup --verbose'`),
    (`"backup "'-v'`, `'backup --verbose'`),
    (`"backup"" -o 'é b'"`, `'backup --archive='\''é b'\'''`),
    (`'backup -o '\''a b'\'`, `'backup --archive='\''a b'\'''`),
    (`"sh -c backup\\ -v"`, `"sh -c 'backup --verbose'"`),
    ("\"backup -v\"\\\n sh", "\"backup --verbose\"\\\n sh"),
  )

  expect migrated("sh -c {saved}") == :ready("sh -c {expected}")
}

test "in a single pair, all but the program's arguments keep their escapes" {
  others = "echo é\\b \\\\b $ \\$ \\\n x"
  expect migrated("sh -c \"{others}; backup -v -- {others}; sh -c '{others}; backup -v'\"")
    == :ready(
      "sh -c \"{others}; backup --verbose -- {others}; sh -c '{others}; backup --verbose'\""
    )
}

test "so do the arguments and values that don't change, wherever they're moved" {
  expect migrated(`sh -c "backup 'a\b' 'a\\b' c$ -o my\ file -v"`, :canonical)
    == :ready(`sh -c "backup --verbose --archive=my\ file 'a\b' 'a\\b' c$"`)
  expect migrated("sh -c \"backup -v \\\n  -o a \\\nb\"")
    == :ready("sh -c \"backup --verbose \\\n  --archive=a \\\nb\"")
}

test "but a lone backslash isn't left where it would escape what follows" {
  (saved, expected) = each(
    (`a\\\ -v`, `--verbose a\\\\`),
    (`a\\\ -v_ls`, `--verbose a\\\\_ls`),
    (`a\\\ -v;ls`, `--verbose a\\\;ls`),
    (`'a\ b' -o 'a\\_b'`, `--archive='a\\_b' 'a\\ b'`),
  )

  expect migrated("sh -c \"backup {saved.replace("_", "\n")}\"", :canonical)
    == :ready("sh -c \"backup {expected.replace("_", "\n")}\"")
}

test "a new value is escaped to suit the script's quotes" {
  options = Table.from_json(`
    {"program": "backup", "options": [
      {"names": ["--best"], "repeat": "last_wins"},
      {"names": ["--label"], "repeat": "last_wins", "takes": "value"}
    ], "later_versions": [{"name": "2", "changes": [
      {"split": {"option": "--best", "into": [{"option": "--label", "value": "it's $5"}]}}
    ]}]}
    `)

  mark = each("'", "\"")
  :ready(line) =
    options.migrate("sh -c {mark}backup --best{mark}", :long, from: "1") else panic("not ready")
  expect line.starts_with("sh -c {mark}") and line.ends_with(mark)

  script = (shlex.split(line) else panic("{line} can't be read"))[2]
  expect shlex.split(script) is some(["backup", "--label=it's $5"])
}

test "a refusal in a script refuses the whole line" {
  text = "backup -v; sudo sh -c 'backup --nope'"
  expect migrated(text) == :unchanged(text, :unknown_option("--nope"))
  expect migrated("backup; sh -c 'backup -o >log a'") is :unchanged(_, :unsupported_shell(_))
}

test "but a script that can't be read is only left alone" {
  expect migrated("backup -v; sh -c 'cat <<E'") == :ready("backup --verbose; sh -c 'cat <<E'")
}

test "a script's notes are the whole line's" {
  expect migrated(`sh -c 'backup -v "$@"' sh a`)
    == :needs_review(`sh -c 'backup --verbose "$@"' sh a`, [:may_hide_arguments(`"$@"`)])
  expect migrated("backup; sh -c 'ls; $BACKUP -o a'")
    == :needs_review("backup; sh -c 'ls; $BACKUP -o a'", [:not_rewritten("$BACKUP -o a")])
}

test "a command whose script has no run or note keeps the note that it would have had" {
  other = each(
    `sh -c "backup -o $OUT"`,
    "sh -c 'backup -v <<E'",
    "bash -ic 'backup -v'",
    `sh -c 'exec "$@"' sh backup -o a`,
    `sh -c 'B=backup && ssh host $B -o a'`,
    "sh -c sh <<<'backup -v'",
  )

  expect migrated("backup; {other}") == :needs_review("backup; {other}", [:not_rewritten(other)])
}

test "a run that may come from the words around a script is noted, whatever else the script has" {
  (place, missed) = each(
    (`sh -c '_; "$@"' %`, "sh backup -o a"),
    (`sh -c '_; "$@"' %`, "sh backup /srv $FLAGS"),
    (`sh -c '_; . ./job' %`, "sh backup -o a"),
    (`env % sh -c '_; $JOB'`, "JOB='backup -o a'"),
    ("sudo -u % sh -c '_'", `"$(backup -o a)"`),
    ("sh -c '_' %", `"$(backup -o a)"`),
    ("sh -c '_; sh' %", "<<<'backup -o a'"),
  )

  text = place.replace("%", missed)
  expect migrated(text.replace("_", "backup -v"))
    == :needs_review(text.replace("_", "backup --verbose"), [:not_rewritten(missed)])

  noted = text.replace("_", "ssh host backup -v")
  expect migrated("backup; {noted}") == :needs_review("backup; {noted}", [
    :not_rewritten("ssh host backup -v"),
    :not_rewritten(missed),
  ])
}

test "words that a script can't see need no review" {
  expect migrated("sudo -u backup sh -c 'backup -v .' backup -o a")
    == :ready("sudo -u backup sh -c 'backup --verbose .' backup -o a")
}

test "a word before a script that may split needs review if the script has a run" {
  opening = each("flock $A -c", "sudo -u $A sh -c", "sh -o $A -c")
  expect migrated("{opening} 'backup; backup -v'")
    == :needs_review("{opening} 'backup; backup --verbose'", [:uncertain_value("$A")])
  expect migrated("backup; {opening} sync") == :ready("backup; {opening} sync")
}

test "the table's own program is never taken for a shell" {
  expect readme_table("sh").migrate("bash -c 'sh -v'; sh -c 'sh -v'", :long, from: "1")
    is :unchanged(_, :unknown_option("-c"))
}

test "a table's flock still takes a script, but its sh doesn't" {
  options =
    readme_table_with(`{"program": "flock", "flags": ["-o"], "operands": 1}, {"program": "sh"}`)
  expect options.rewrite("flock -o /l -c 'sh backup -v'", :long)
    == :ready("flock -o /l -c 'sh backup --verbose'")
  expect options.rewrite("sh -c 'backup -v'", :long) is :unchanged(_, :program_not_found(_))
}

const fragments =
  `_ _ _ _ -v -o --out= -- = a b é ' " \ \\ $ $X ( ) <a> > & ; # ;backup ;nice_backup_-v`

// Each character is escaped only if it has to be, or at random. Line continuations are thrown in.
fn in_double_quotes(text: Str, edit rng: random.Rng) -> Text {
  var source = "\""
  for c in text.char_list().reversed() {
    is_bare = match c {
      '\\' => source[0] is not '$' | '`' | '"' | '\\' | '\n' and rng.below(2) == 0
      '$' => source[0] is ' ' | '=' | ';' | '"' and rng.below(2) == 0
      else => c is not '`' | '"'
    }

    source.insert(0, if is_bare { "{c}" } else { "\\{c}" })
    if rng.below(20) == 0 { source.insert(0, "\\\n") }
  }

  "\"" + source
}

// The text of the script that's `depth` levels inside a line.
fn script_in(line: Str, depth: Int) -> Text {
  var text = copy line
  for _ in 0..depth {
    word = Word.at_start(text.trim_prefix("sh -c "))
    expect word.is_literal() and text == "sh -c {word.source} sh -v"
    text = word.text
  }

  text
}

// Shell syntax is thrown together at random, so most of these lines are odd and many are broken.
test "any line is rewritten in a script as it is alone, and only once" (seed: u64, form: Form) {
  choices = words_in(fragments) + ["\n", "\\\n", "`"]
  options = readme_table()
  var rng = random.new(seed)
  for _ in 0..30 {
    text = "backup " + List.filled_by(rng.below(12), _ => pick(choices, edit rng)).join("")
    depth = 1 + rng.below(3)
    var saved = copy text
    for _ in 0..depth {
      word = if rng.below(3) == 0 { shlex.quote(saved) } else { in_double_quotes(saved, edit rng) }
      saved = "sh -c {word} sh -v"
    }

    outcome = options.migrate(saved, form, from: "1")
    match options.migrate(text, form, from: "1") {
      :ready(alone) => {
        expect outcome is :ready(line)
          and script_in(line, depth) == alone
          and options.rewrite(line, form) == :ready(line)
      }
      :needs_review(alone, owed) => {
        expect outcome is :needs_review(line, notes)
          and script_in(line, depth) == alone
          and notes == owed
      }
      :unchanged(_, own) => {
        // A script that can't be read isn't followed, so then the line has no run.
        expect outcome
          == :unchanged(saved, if is_readable(text) { own } else { :program_not_found("backup") })
      }
    }
  }
}

fn is_readable(text: Str) -> Bool {
  commands = split_commands(text) catch _ { return false }
  commands.all(command => {
    command.tokens.all(token => token.content is not :redirection(each) or each.has_target)
  })
}
