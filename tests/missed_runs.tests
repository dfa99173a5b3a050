// The notes on runs that can't be rewritten.
import shlex

import /src/samples { long }
import ./places { Place }
import ./readme { migrated, readme_table }

test "a command that may run the program some other way needs review" {
  other = each("sudo -i backup -q", "zsh -c 'backup -q'", "A=$(backup -q)")
  expect long("backup -v; {other}")
    == :needs_review("backup --verbose; {other}", [:not_rewritten(other)])
}

test "so does a substitution in one of its own arguments" {
  expect long(`backup -o "$(backup -q)"`)
    == :needs_review(`backup --output="$(backup -q)"`, [:not_rewritten(`"$(backup -q)"`)])
}

test "and one in a redirection" {
  redirection = each(`>"$(backup -q)"`, "> >(backup -q)")
  expect long("backup -v {redirection}")
    == :needs_review("backup --verbose {redirection}", [:not_rewritten(redirection)])
}

test "such a run is noticed however it's quoted, and if its options are in a variable" {
  other = each(
    "sudo -i backup $FLAGS",
    "sudo -i backup>log -q",
    `ssh host backup\ -q`,
    `zsh -c "backup \"-q\""`,
    `${BACKUP:-/bin/backup} -q`,
  )

  expect long("backup -v; {other}")
    == :needs_review("backup --verbose; {other}", [:not_rewritten(other)])
}

test "a mere mention of the program needs no review" {
  expect long(`backup -v || echo "backup failed on $HOST" > /var/log/backup`) is :ready(_)
}

fn expect_missed(place: Place, other: Str) {
  expect place.migrated("backup -o a && {other}")
    == :needs_review(place.around("backup --archive=a && {other}"), [:not_rewritten(other)])
}

test "a run is noticed when its name ends a substitution or an item of a list" {
  other = each(
    "xargs $(which backup) -o b",
    `ssh h "$(command -v backup) -o b"`,
    "out=$($(which backup) -o b)",
    "chronic `which backup` -o b",
    `python3 -c 'import subprocess; subprocess.run(["backup", "-o", "b"])'`,
    "xargs $(which backup) $FLAGS",
  )

  expect_missed(each(Place.all), other)
}

test "a mention with no option after it, or another name, is still ready" {
  other = each("ls -l $(which backup)", "xargs $(which backup2) -o b", "rsync x backup:/srv -v")
  place = each(Place.all)
  expect place.migrated("backup -o a && {other}")
    == :ready(place.around("backup --archive=a && {other}"))
}

test "a subcommand may have punctuation after it too" {
  options = readme_table("vault backup")
  other = each(`python3 -c 'run(["vault", "backup", "-v"])'`, "xargs $(which vault) backup -v")
  expect options.rewrite("vault backup; {other}", :long)
    == :needs_review("vault backup; {other}", [:not_rewritten(other)])

  subcommand = each("list", "backups", "my-backup")
  text = "vault backup; {other.replace("backup", subcommand)}"
  expect options.rewrite(text, :long) == :ready(text)
}

test "the program is mentioned if its name can't go on through what follows it, and only then" {
  name = each("backup", "/bin/backup", `"backup"`, "'backup'", `${B:-backup}`)
  rest = each("", "x")
  options = readme_table()
  for byte in u8(' ')..=u8('~') {
    if "}'\"\\".has(byte) { continue }
    other = "ssh h {shlex.quote("x({name}{Char(byte)}{rest} -o b")}"
    text = "backup; {other}"
    expect options.rewrite(text, :long)
      == if " <>)],;|&`".has(byte) {
        :needs_review(text, [:not_rewritten(other)])
      } else {
        :ready(text)
      }
  }
}

test "a run that's hidden by an expansion needs review" {
  other =
    each("$BACKUP -o a", "$(which backup) -o a", `"$BACKUP" $FLAGS`, "sudo -i backup /srv $FLAGS")
  expect migrated("backup -v; {other}")
    == :needs_review("backup --verbose; {other}", [:not_rewritten(other)])
  expect migrated(other) == :unchanged(other, :program_not_found("backup"))
}

test "other commands with expansions don't" {
  others = `|| echo "backup failed on $HOST"; $BIN/cc -o a; $EDITOR notes`
  expect migrated("backup -v {others}") == :ready("backup --verbose {others}")
}

test "an unknown name needs review if it may be given an option" {
  name = each("$CC", `"${A:-/bin/cc}"`, "$BIN/$CC", "/bin/cc$N", "`which cc`", `/bin/{a,b}`)
  other = "{name} {each("-o", `a "-o"`, "$A", `a "$A/b"`, ">log $(ls)")}"
  expect migrated("backup; {other}") == :needs_review("backup; {other}", [:not_rewritten(other)])
}

test "so does the program's name, with an expansion anywhere after it" {
  name = each("'backup'", "./backup", `"$HOME/my tools/backup"`, "$(dirname $0)/backup")
  other = "sudo -i {name} /srv {each("$A", `a "$A/b" c`)}"
  expect migrated("backup; {other}") == :needs_review("backup; {other}", [:not_rewritten(other)])
}

test "a command that fits neither is ready" {
  text = "backup; " + each(
    `"$(dirname $0)"/cc -o a`,
    `{a,b}/cc -o a`,
    `'$CC' -o "$A"`,
    `$EDITOR a$A '$B' >$LOG`,
    "A=$B cc -o a",
    "A=$B C=$D",
    "sudo $A backup /srv",
    "sudo -i backup /srv a$A '$B' >$LOG",
    "sudo my-backup /srv $A",
    `echo "no backup" on $HOST`,
    `echo "saved to $DIR/backup" on $HOST`,
    "cc --log=/srv/backup a $A",
    "env A=/srv/backup cc $A",
    "[[ a && $N -eq 1 ]] && (( $N - 1 ))",
    "f() \{ ls -l; }",
  )

  expect migrated(text) == :ready(text)
}

test "the name counts only if any subcommand follows it" {
  options = readme_table("vault backup")
  other = "sudo -i vault backup /srv $A"
  expect options.rewrite("vault backup; {other}", :long)
    == :needs_review("vault backup; {other}", [:not_rewritten(other)])

  text = "vault backup; sudo -i {each("vault list a $A", "backup /srv $A", "vault a $A backup")}"
  expect options.rewrite(text, :long) == :ready(text)
}

test "options aren't seen in a list with no blanks, or if they come by a pipe or an alias" {
  other = each(
    `python3 -c 'run(["backup","-o","b"])'`,
    "echo -o b | xargs backup",
    "alias b=backup; b -o c",
  )

  expect migrated("backup -o a; {other}") == :ready("backup --archive=a; {other}")
}
