import json
import random

import ./src/samples { backup_options, long, sample_table }
import ./test/support/choices { pick, words_in }

test "a command is rewritten up to its end-of-options marker" {
  expect long("backup -vo out a --  -v --bogus")
    == :ready("backup --verbose --output=out a --  -v --bogus")
}

test "a table can say that the first positional argument ends the options" {
  options =
    Table(Definition { program: "run", options: backup_options(), stops_at_positional: true })
  expect options.rewrite("run -v ls -vl", :long) == :ready("run --verbose ls -vl")
}

test "the rest of the line is left alone" {
  expect long("cd /srv/backup && TZ=UTC backup -v 2>&1 -t a | gzip -v >log # -v\n")
    == :ready("cd /srv/backup && TZ=UTC backup --verbose 2>&1 --tag=a | gzip -v >log # -v\n")
}

test "every command that runs the program is rewritten" {
  expect long("if backup -v -- -v; then (backup -q); fi")
    == :ready("if backup --verbose -- -v; then (backup --quiet); fi")
}

test "the program may be quoted or in a folder" {
  name = each(
    "'backup'",
    "./backup",
    "~/bin/backup",
    "'/my tools/backup'",
    "MY_VAR2=a backup",
    `"$HOME/my tools/backup"`,
  )
  expect long("{name} -v") == :ready("{name} --verbose")
}

test "an assignment that ends with the program's name doesn't run it" {
  assignment = each("PATH=/opt/backup", "PATH+=:/opt/backup", "a[0]=/opt/backup", "a[$i]+=/backup")
  expect canonical("{assignment} backup a -v") == :ready("{assignment} backup --verbose a")
  expect long("{assignment} rsync -v") is :unchanged(_, :program_not_found(_))
}

test "nor does an operand of a test or of arithmetic" {
  condition = each(
    "[[ ! -e stamp || /srv/backup -ot /srv/data ]]",
    "[[ a && ( b ||\n /srv/backup -nt c ) ]]",
    "(( backup -v ))",
    "(( (a) && (backup -v) ))",
  )

  expect long("{condition} && backup -v") is :needs_review(line, [:not_rewritten(_)])
    and line == "{condition} && backup --verbose"
}

test "a line continuation doesn't hide what a word or an operator is" {
  (saved, expected) = each(
    ("./backup_ -v", "./backup_ --verbose"),
    ("A_=/opt/backup ls -v; backup", "A_=/opt/backup ls -v; backup"),
    ("[_[ a || ./backup -ot b ]]; backup", "[_[ a || ./backup -ot b ]]; backup"),
    ("(_( backup -v )); backup", "(_( backup -v )); backup"),
    (`backup -o "${_!x}" -o b`, `backup --output "${_!x}" --output=b`),
  )

  (:ready(line) | :needs_review(line, _)) = long(saved.replace("_", "\\\n")) else panic("refused")
  expect line == expected.replace("_", "\\\n")
}

test "nor a run of the program, or the rest of its options" {
  expect long("backup; sudo -i back\\\nup -v") is :needs_review(..)
  expect long("backup &\\\n>log -v") is :unchanged(_, :unsupported_shell(_))
}

test "a table can be for a subcommand" {
  options = sample_table("vault backup")
  expect options.rewrite("vault backup -v; vault list -v", :long)
    == :ready("vault backup --verbose; vault list -v")
  expect options.rewrite("vault backup$N -v", :long) is :unchanged(_, :program_not_found(_))
}

test "a line that doesn't run the program is unchanged" {
  text = each("", "# backup -v", "rm backup -v", "my-backup -v", "backup$N -v", "A=/bin/backup")
  expect long(text) == :unchanged(text, :program_not_found("backup"))
}

test "one bad option leaves the whole line unchanged" {
  text = "backup -vz; backup -q --ver"
  expect long(text) == :unchanged(text, :ambiguous("--ver", ["--verbose", "--verify"]))
  expect long("backup -v -k") == :unchanged("backup -v -k", :unknown_option("-k"))
}

test "an expansion that may hold options needs review" {
  expect long("backup -v $FLAGS -o $OUT")
    == :needs_review("backup --verbose $FLAGS --output $OUT", [
      :may_hide_arguments("$FLAGS"),
      :uncertain_value("-o $OUT"),
    ])
}

test "Windows line endings are refused, but a quoted carriage return isn't" {
  expect long(each("backup -v \\\r\n  -q", "backup a -o b\r\n"))
    is :unchanged(_, :unsupported_shell(_))
  expect long("backup -t '\r'") == :ready("backup --tag='\r'")
}

test "a table has to name its program" { expect sample_table(" ") fails :unnamed_program }

test "a table can be read from JSON, which is checked as strictly" {
  source = `{"program": "ls", "options": [{"names": ["-w", "--width"], "repeat": "last_wins", "takes": "value"}]}`
  expect Table.from_json(source).rewrite("ls -w80", :long) == :ready("ls --width=80")
  expect Table.from_json(source.replace("takes", "take")) fails json.Error { .. }
  expect Table.from_json(source.replace("--width", "width")) fails TableError.bad_name("width")
}

test "a setting that a later one overrides is dropped" {
  expect long("backup -o a -z x --out b -z") == :ready("backup x --output=b -z")
  expect long("backup --color --no-color") == :ready("backup --no-color")
}

test "an override drops what had accumulated, but not what follows it" {
  expect long("backup -vvqv") == :ready("backup --quiet --verbose")
}

test "repeats that count are kept" {
  text = "backup --verbose --tag=a --exclude=a --verbose --tag=a --exclude=a"
  expect long(text) == :ready(text)
}

test "nothing is overridden across a barrier or the end of the options" {
  text = "backup --output=a --config=b --output=c -- --output=d"
  expect long(text) == :ready(text)
}

test "a value that may hold other arguments isn't dropped" {
  text = "backup --output *.tar --output=a"
  expect long(text) == :needs_review(text, [:uncertain_value("--output *.tar")])
}

fn canonical(text: Str) -> Outcome { sample_table().rewrite(text, :canonical) }

test "commands that mean the same have one canonical form" {
  text =
    each("backup a -zvo out", "backup  --output out \\\n a --verb -z", "backup -ox -z -v a -oout")
  expect canonical(text) == :ready("backup --verbose -z --output=out a")
}

test "canonical form keeps the order of positional arguments, ordered options and repeats" {
  expect canonical("backup b -x 2 -t y a -i 1 -v -t x -x 0 -- -z")
    == :ready("backup --verbose --tag=y --tag=x b --exclude=2 a --include=1 --exclude=0 -- -z")
}

test "options that share a setting are sorted to the place of the first in the table" {
  options = Table(Definition {
    program: "backup",
    options: [
      Option { names: ["--color"], repeat: :last_wins },
      Option { names: ["-o", "--output"], repeat: :last_wins, takes: :value },
      Option { names: ["-z", "--zip"], repeat: :last_wins },
      Option { names: ["--no-color"], repeat: :last_wins, same_setting_as: "--color" },
    ],
  })

  expect options.migrate("backup -o a -z --no-color", :canonical, from: "1")
    == :ready("backup --no-color --output=a --zip")
}

test "canonical form moves nothing across a barrier" {
  expect canonical("backup a -z --config b -z -v") == :ready("backup -z a --config=b --verbose -z")
}

test "canonical form keeps quotes" {
  expect canonical(`backup 'a' "--tag=b c" -o "$X" --tag   ~/d`)
    == :ready(`backup --output="$X" "--tag=b c" --tag ~/d 'a'`)
}

test "a value isn't moved or dropped if another expansion may depend on it" {
  text = "backup " + each(
    `--tag="${D:=x}" --output="$D"`,
    `--output="${D=x}" --output=b --tag="$D"`,
    `"a${D:=x}" --output="$D"`,
    `--tag="$((i += 1))" --output="$i"`,
    `--tag="$[i--]" --output="$i"`,
    `--tag="${names[i++]}" --output="$i"`,
    `--tag="$(head -n 1)" --output="$(head -n 1)"`,
    `--tag="$?" --output="$(date)"`,
  )

  expect canonical(text) == :ready(text)
}

test "other values still are" {
  expect canonical(`backup a -t "${D:-x}" -o b -o "$(env TZ=UTC date)" -v`)
    == :ready(`backup --verbose --output="$(env TZ=UTC date)" --tag="${D:-x}" a`)
  expect canonical(`backup -t "${D:=x}" a -o b -o c -v`)
    == :ready(`backup --tag="${D:=x}" --verbose --output=c a`)
}

const fragments = ` _ _ _ -v -o -c -t -z - -- = --tag --color --config a é 2 ' " \ $ $X ( ) { } , < > <a> & ; # ~ * backup`

// Shell syntax is thrown together at random, so most of these lines are odd and many are broken.
test "any line is refused, or rewritten to one that's already in that form" (
  seed: u64,
  form: Form,
) {
  choices = words_in(fragments) + ["\n", "\\\n", "`"]
  options = sample_table()
  var rng = random.new(seed)
  for _ in 0..50 {
    text = "backup " + List.filled_by(rng.below(10), _ => pick(choices, edit rng)).join("")
    match options.rewrite(text, form) {
      :ready(once) | :needs_review(once, _) => {
        (:ready(twice) | :needs_review(twice, _)) =
          options.rewrite(once, form) else panic("{text} became {once}, which is refused")
        expect twice == once
      }
      :unchanged(same, _) => expect same == text
    }
  }
}
