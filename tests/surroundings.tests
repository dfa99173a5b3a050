// Lines in which something outside the program's arguments depends on how they're written.
import reopt { Form, Outcome }

import ./places { Place }
import ./readme { migrated, readme_table }

fn expect_one_note(outcome: Outcome, expected: Str, name: Str) {
  expect outcome is :needs_review(line, [note]) and line == expected and "{note}".contains(name)
}

test "a line that changes and expands $_ needs review, with one note" {
  rest = each(`gzip "$_"`, `gzip "${_}"`, `gzip "${_%.tar}" "$_"`)
  place = each(Place.all)
  expect_one_note(
    place.migrated("backup /srv -o a.tar && {rest}"),
    place.around("backup /srv --archive=a.tar && {rest}"),
    "$_",
  )
}

test "one that doesn't change or doesn't expand it is ready" {
  (saved, expected) = each(
    (`backup --verbose /srv && ls "$_"`, `backup --verbose /srv && ls "$_"`),
    (`backup -o a; echo '$_' "$_x"`, `backup --archive=a; echo '$_' "$_x"`),
    (`backup -o a # $_`, `backup --archive=a # $_`),
  )

  place = each(Place.all)
  expect place.migrated(saved) == :ready(place.around(expected))
}

test "a script is judged as a line of its own" {
  calm = each(`backup @; sh -c 'backup; ls "$_"'`, `sh -c 'backup @'; sh -c "ls \$_"`)
  expect migrated(calm.replace("@", "-v")) == :ready(calm.replace("@", "--verbose"))
}

test "a script that changes is a change to the line that holds it, and there's still one note" {
  text = each(
    `sh -c 'backup @' && ls "$_"`,
    `backup @; sh -c "ls $_"`,
    `sh -c 'backup @; ls $_'; sh -c 'backup @; ls $_'; ls $_`,
  )

  expect_one_note(migrated(text.replace("@", "-v")), text.replace("@", "--verbose"), "$_")
}

test "between backquotes whose text can't be read, anything like a $_ counts" {
  word = each("`echo '$_' <<E`", "`_(`")
  expect_one_note(migrated("backup -v; ls {word}"), "backup --verbose; ls {word}", "$_")
}

test "a $_ in an entry's input isn't expanded" {
  expect migrated("@daily backup -v%$_", :long, :user_entry) == :ready("@daily backup --verbose%$_")
}

const variable = "POSIXLY_CORRECT"

test "a line that changes and holds POSIXLY_CORRECT needs review, with one note" {
  pattern = each(
    "POSIXLY_CORRECT=1 @",
    "env POSIXLY_CORRECT=1 sh -c '@'",
    "export POSIXLY_CORRECT=; @; POSIXLY_CORRECT=1 sh -c 'POSIXLY_CORRECT=1 @'",
    "@ # Unset POSIXLY_CORRECT first.",
  )

  (form, expected) =
    each((Form.canonical, "backup --verbose /srv"), (Form.long, "backup /srv --verbose"))
  place = each(Place.all)
  expect_one_note(
    place.migrated(pattern.replace("@", "backup /srv -v"), form),
    place.around(pattern.replace("@", expected)),
    variable,
  )
}

test "a line continuation or the quotes of a script don't hide the variable" {
  expect_one_note(
    migrated("POSIXLY_\\\nCORRECT=1 backup -v"),
    "POSIXLY_\\\nCORRECT=1 backup --verbose",
    variable,
  )
  expect_one_note(
    migrated(`sh -c POSIXLY_"CORRECT=1 backup -v"`),
    "sh -c 'POSIXLY_CORRECT=1 backup --verbose'",
    variable,
  )
}

test "it gets no note if the line doesn't change, or if the table stops at a positional argument" {
  place = each(Place.all)
  text = "POSIXLY_CORRECT=1 backup --verbose /srv"
  expect place.migrated(text, each(Form.long, Form.canonical)) == :ready(place.around(text))

  options = readme_table("backup", stops_at_positional: true)
  expect place.migrated("POSIXLY_CORRECT=1 backup -v /srv -v", :long, options)
    == :ready(place.around("POSIXLY_CORRECT=1 backup --verbose /srv -v"))
}

test "nor does it outside an entry's command" {
  expect migrated("@daily POSIXLY_CORRECT backup -v%POSIXLY_CORRECT", :long, :system_entry)
    == :ready("@daily POSIXLY_CORRECT backup --verbose%POSIXLY_CORRECT")
}

test "a line may have both notes, after its others" {
  expect migrated("POSIXLY_CORRECT=1 backup -v $_")
      is :needs_review(_, [:may_hide_arguments("$_"), first, second])
    and "{first}".contains("$_")
    and "{second}".contains(variable)
}

test "a command's notes on its arguments come first, and those on the whole line come last" {
  pattern = "POSIXLY_CORRECT=1 flock $L backup $F @; ssh h backup -v; ls $_"
  expect migrated(pattern.replace("@", "-o <d>/x"))
    == :needs_review(pattern.replace("@", "--archive=<d>/x"), [
      :may_redirect("<d>/x"),
      :may_hide_arguments("$F"),
      :uncertain_value("$L"),
      :not_rewritten("ssh h backup -v"),
      :last_argument,
      :posixly_correct,
    ])
}

test "a script earns its notes on the whole line before the line that holds it does" {
  expect migrated("sh -c 'POSIXLY_CORRECT=1 backup -v'; backup $_")
    is :needs_review(_, [:may_hide_arguments("$_"), :posixly_correct, :last_argument])
}
