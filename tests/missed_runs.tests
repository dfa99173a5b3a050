// Runs that can't be rewritten, and whose name has punctuation after it.
import shlex

import ./places { Place }
import ./readme { readme_table }

fn expect_missed(place: Place, other: Str) {
  expect place.migrated("backup -o a && {other}")
    == :needs_review(place.around("backup --archive=a && {other}"), [:not_rewritten(other)])
}

test "a run is noticed when its name ends a substitution or an item of a list" {
  other = each(
    "xargs $(which backup) -o b",
    `ssh h "$(command -v backup) -o b"`,
    "out=$($(which backup) -o b)",
    "chronic `which backup` -o b",
    `python3 -c 'import subprocess; subprocess.run(["backup", "-o", "b"])'`,
    "xargs $(which backup) $FLAGS",
  )

  expect_missed(each(Place.all), other)
}

test "a mention with no option after it, or another name, is still ready" {
  other = each("ls -l $(which backup)", "xargs $(which backup2) -o b", "rsync x backup:/srv -v")
  place = each(Place.all)
  expect place.migrated("backup -o a && {other}")
    == :ready(place.around("backup --archive=a && {other}"))
}

test "a subcommand may have punctuation after it too" {
  options = readme_table("vault backup")
  other = each(`python3 -c 'run(["vault", "backup", "-v"])'`, "xargs $(which vault) backup -v")
  expect options.rewrite("vault backup; {other}", :long)
    == :needs_review("vault backup; {other}", [:not_rewritten(other)])

  subcommand = each("list", "backups", "my-backup")
  text = "vault backup; {other.replace("backup", subcommand)}"
  expect options.rewrite(text, :long) == :ready(text)
}

test "the program is mentioned if its name can't go on through what follows it, and only then" {
  name = each("backup", "/bin/backup", `"backup"`, "'backup'", `${B:-backup}`)
  rest = each("", "x")
  options = readme_table()
  for byte in u8(' ')..=u8('~') {
    if "}'\"\\".has(byte) { continue }
    other = "ssh h {shlex.quote("x({name}{Char(byte)}{rest} -o b")}"
    text = "backup; {other}"
    expect options.rewrite(text, :long)
      == if " <>)],;|&`".has(byte) {
        :needs_review(text, [:not_rewritten(other)])
      } else {
        :ready(text)
      }
  }
}
