// Crontab entries, migrated by the table in README.md.
import reopt { Form, Kind, Outcome, Table }

import ./readme { migrated, readme_table }

fn as_user(text: Str, form: Form = :long) -> Outcome { migrated(text, form, :user_entry) }

fn as_system(text: Str, form: Form = :long) -> Outcome { migrated(text, form, :system_entry) }

test "an entry's command is migrated, but only if it's given as an entry" {
  text = "0 2 * * * backup -vo a /srv"
  expect as_user(text) == :ready("0 2 * * * backup --verbose --archive=a /srv")
  expect readme_table().migrate(text, :long, from: "1")
    == :unchanged(text, :program_not_found("backup"))
}

test "the schedule, its blanks and the newline come back as they were" {
  (indent, gap, ending) = each(("", " ", ""), ("  ", "\t", "\n"), ("\t", " \t ", " \t\n"))
  head = "{indent}*/15  8-18 * jan,jul mon-fri{gap}"
  expect as_user("{head}backup /srv -o a --out b -v -- -o{ending}", :canonical)
    == :ready("{head}backup --verbose --archive=b /srv -- -o{ending}")
}

test "wrappers and scripts are followed in an entry" {
  expect as_user(
    `@daily flock -n /run/b.lock sh -c 'cd /srv && backup -o "my file" .' >/dev/null 2>&1`
  )
    == :ready(
      `@daily flock -n /run/b.lock sh -c 'cd /srv && backup --archive="my file" .' >/dev/null 2>&1`
    )
}

test "only a system entry has a user's name" {
  expect as_system("30 4 1 * * backup backup /srv -o a", :canonical)
    == :ready("30 4 1 * * backup backup --archive=a /srv")
  expect as_system("@reboot backup ls -l; backup -v", :canonical)
    == :ready("@reboot backup ls -l; backup --verbose")

  text = "0 2 * * * root backup -o a"
  expect as_user(text) == :unchanged(text, :program_not_found("backup"))
}

test "the schedule and the user's name aren't shell text, and their values aren't checked" {
  schedule = each("99 backup -v , /", "1/backup -o a - *", "@", "@/backup", "@it's;$X")
  user = each("backup", "sudo", "$USER", "o'neil", "#1", "josé:staff")
  expect as_system("{schedule} {user}\t ls -l; backup -v")
    == :ready("{schedule} {user}\t ls -l; backup --verbose")
}

test "the command's notes and refusals are the entry's" {
  expect as_user("0 2 * * * backup $FLAGS -o a")
    == :needs_review("0 2 * * * backup $FLAGS --archive=a", [:may_hide_arguments("$FLAGS")])
  expect as_user("0 2 * * * backup --nope")
    == :unchanged("0 2 * * * backup --nope", :unknown_option("--nope"))
  expect as_system("@daily root ssh h backup -v; backup\n")
    == :needs_review("@daily root ssh h backup -v; backup\n", [:not_rewritten("ssh h backup -v")])
  expect as_user("@daily backup -v\r\n") is :unchanged(_, :unsupported_shell(_))
}

test "an entry's newline doesn't continue its command" {
  expect as_user("@daily backup -v \\\n") is :unchanged(_, :unclosed(_))
}

test "text with no schedule isn't an entry" {
  text = each(
    "# 0 2 * * * backup -o a",
    "MAILTO=backup",
    "backup -o a",
    "0 2 * * ./backup -o a",
    "",
    " \t\n",
    "0 2 * *",
    "mon 2 * * * root backup -v",
    "-0 2 * * * root backup -v",
    "0 2 ? * * root backup -v",
    "0 2 * * mär root backup -v",
    "0 2 * * *\rroot backup -v",
  )

  expect migrated(text, :long, each(Kind.user_entry, Kind.system_entry))
    == :unchanged(text, :not_an_entry("it doesn't begin with a schedule"))
}

test "nor are several lines" {
  text = each(
    "@daily backup -v\n@daily backup -v",
    "@daily backup -v\n\n",
    "\n@daily backup -v",
    "@daily backup \\\n-v",
  )

  expect as_user(text) == :unchanged(text, :not_an_entry("it has several lines"))
}

test "nor is a schedule with no command" {
  text = each("0 2 * * *", "0 2 * * * \t\n", "@daily", "@daily %backup")
  expect as_user(text) == :unchanged(text, :not_an_entry("it has no command"))
  expect as_system(text) == :unchanged(text, :not_an_entry("it has no command"))
  expect as_system("0 2 * * * backup") is :unchanged("0 2 * * * backup", reason)
    and "{reason}" == "this isn't a crontab entry, since it has no command"
}

test "an entry can be rewritten with no migration" {
  expect readme_table().rewrite("@hourly backup --verb --output=a", :short, "1", kind: :user_entry)
    == :ready("@hourly backup -v -o a")
  expect readme_table().rewrite("@hourly root backup -a a", :long, kind: :system_entry)
    == :ready("@hourly root backup --archive=a")
}

test "a % ends the command, and the input after it is kept" {
  input = each("%", "%-o b --nope", "%backup -v%it's \\% \\", "%F.tar -v\n")
  expect as_user("@daily backup /srv -o a{input}", :canonical)
    == :ready("@daily backup --archive=a /srv{input}")
  expect as_user("@daily sh %; backup -v") is :unchanged(_, :program_not_found(_))
}

test "it does so even in quotes, and after a pair of backslashes" {
  expect as_user("@daily backup -o " + each("'a%b'", "\"$(date +%F)\""))
    is :unchanged(_, :unclosed(_))
  expect as_user(`@daily backup -o a\\% -v`) == :ready(`@daily backup --archive=a\\% -v`)
}

test "but not in the schedule or the user's name" {
  expect as_system("@a%b c%d backup -v") == :ready("@a%b c%d backup --verbose")
}

test "an escaped % is part of the command, and stays escaped" {
  value = each(`"$(date +\%F).tar"`, `'5\%'`, `\%\%`, `a\\\%`, `"${A\%.tar}"`)
  expect as_user("@daily backup b\\% -o {value} -v -- -\\%%in", :canonical)
    == :ready("@daily backup --verbose --archive={value} b\\% -- -\\%%in")
  expect as_user(`@daily sh -c "backup -o\%a 'b\%'"`)
    == :ready(`@daily sh -c "backup --archive=\%a 'b\%'"`)
}

test "a note quotes the command as the shell gets it" {
  expect as_user(`@daily backup $(date +\%F)`)
    == :needs_review(`@daily backup $(date +\%F)`, [:may_hide_arguments("$(date +%F)")])
}

test "a % means nothing in shell text" {
  expect migrated(`backup -o a%b '\%' -v`) == :ready(`backup --archive=a%b '\%' --verbose`)
}

// `value` is the JSON of what --best gives to --tag.
fn with_splits(text: Str, value: Str = `"9"`) -> Outcome {
  source = `
    {"program": "backup", "version": "1", "options": [
      {"names": ["--best"], "repeat": "last_wins"},
      {"names": ["--rate"], "repeat": "last_wins", "takes": "value"},
      {"names": ["--tag"], "repeat": "accumulates", "takes": "value"}
    ], "later_versions": [{"name": "2", "changes": [
      {"split": {"option": "--best", "into": [{"option": "--tag", "value": VALUE}]}},
      {"split": {"option": "--rate", "separator": "%", "into": [{"option": "--tag"}, {"option": "--tag"}]}}
    ]}]}
    `

  Table.from_json(source.replace("VALUE", value)).migrate(text, :long, from: "1", kind: :user_entry)
}

test "a split sees a value without cron's escapes" {
  expect with_splits(`@daily backup --rate 'a\%b'`) == :ready("@daily backup --tag=a --tag=b")
}

test "a % that a migration brings is escaped" {
  expect with_splits("@daily backup --best a%in", `"9 %"`)
    == :ready(`@daily backup --tag='9 \%' a%in`)
  expect with_splits("@daily backup --best", `"a\\%"`) == :ready(`@daily backup --tag='a'\\'\%'`)
}

test "a newline that a migration brings is refused" {
  text = "@daily backup --best\n"
  expect with_splits(text, `"a\nb"`) == :unchanged(text, :cannot_write_entry("backup --tag='a\nb'"))
}

test "a script that's put in single quotes keeps a backslash apart from a %" {
  expect as_user(`@daily sh -c backup\ -v\ a\\\%`)
    == :ready(`@daily sh -c 'backup --verbose a\''\%'`)
  expect as_user(`@daily sh -c "backup \%\\\%'\\'\\\% -o "\%""`, :canonical)
    == :ready(`@daily sh -c 'backup --archive=\% \%\''\%'\''\'\''\''\%'`)
}

test "README.md's system entry is migrated as it shows" {
  expect as_system(`@daily root backup -o "$(date +\%F)"`)
    == :ready(`@daily root backup --archive="$(date +\%F)"`)
}

test "an unknown version comes before a problem in the command, but after one in the entry" {
  (text, kind) = each((`backup "a`, Kind.shell), ("@daily backup -o a", Kind.user_entry))
  expect readme_table().migrate(text, :long, from: "9", kind: kind)
    == :unchanged(text, :unknown_version("9"))
  expect readme_table().migrate("MAILTO=me", :long, from: "9", kind: :user_entry)
    == :unchanged("MAILTO=me", :not_an_entry("it doesn't begin with a schedule"))
}

test "an entry is read as bash reads it, so its command goes on after &>" {
  expect as_user("@daily backup -o a &>/dev/null -o b")
    == :ready("@daily backup &>/dev/null --archive=b")
}
