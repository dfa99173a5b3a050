// Lines in which something outside the program's arguments depends on how they're written.
import reopt { Outcome }

import ./places { Place }
import ./readme { migrated }

fn expect_one_note(outcome: Outcome, expected: Str, name: Str) {
  expect outcome is :needs_review(line, [note]) and line == expected and "{note}".contains(name)
}

test "a line that changes and expands $_ needs review, with one note" {
  rest = each(`gzip "$_"`, `gzip "${_}"`, `gzip "${_%.tar}" "$_"`)
  place = each(Place.all)
  expect_one_note(
    place.migrated("backup /srv -o a.tar && {rest}"),
    place.around("backup /srv --archive=a.tar && {rest}"),
    "$_",
  )
}

test "one that doesn't change or doesn't expand it is ready" {
  (saved, expected) = each(
    (`backup --verbose /srv && ls "$_"`, `backup --verbose /srv && ls "$_"`),
    (`backup -o a; echo '$_' "$_x"`, `backup --archive=a; echo '$_' "$_x"`),
    (`backup -o a # $_`, `backup --archive=a # $_`),
  )

  place = each(Place.all)
  expect place.migrated(saved) == :ready(place.around(expected))
}

test "a script is judged as a line of its own" {
  calm = each(`backup @; sh -c 'backup; ls "$_"'`, `sh -c 'backup @'; sh -c "ls \$_"`)
  expect migrated(calm.replace("@", "-v")) == :ready(calm.replace("@", "--verbose"))
}

test "a script that changes is a change to the line that holds it, and there's still one note" {
  text = each(
    `sh -c 'backup @' && ls "$_"`,
    `backup @; sh -c "ls $_"`,
    `sh -c 'backup @; ls $_'; sh -c 'backup @; ls $_'; ls $_`,
  )

  expect_one_note(migrated(text.replace("@", "-v")), text.replace("@", "--verbose"), "$_")
}

test "a $_ in an entry's input isn't expanded" {
  expect migrated("@daily backup -v%$_", :long, :user_entry) == :ready("@daily backup --verbose%$_")
}
