// Lines whose text can be read in more than one way, migrated by the table in README.md.
import reopt { Form, Outcome }

import ./readme { migrated, readme_table }

fn expect_synopsis(outcome: Outcome, text: Str, argument: Str) {
  expect outcome is :unchanged(same, reason)
    and same == text
    and "{reason}" == "{argument} looks like part of a synopsis"
}

test "a synopsis is refused" {
  (text, argument) = each(
    ("backup [-v -o file] SRC", "[-v"),
    ("backup [-o file]", "[-o"),
    ("backup [[-o] file]", "[[-o]"),
    ("backup -v; backup [ -o file ] SRC", "["),
  )

  form = each(Form.all)
  expect_synopsis(migrated(text, form), text, argument)
  expect_synopsis(readme_table().rewrite(text, form, version: "1"), text, argument)
}

test "other arguments in brackets aren't" {
  expect migrated("backup -v [OPTIONS] [a-z]*.txt '[-o' -- [-o file]")
    == :ready("backup --verbose [OPTIONS] [a-z]*.txt '[-o' -- [-o file]")
}

test "only an unquoted bracket before a dash or before nothing opens one" {
  opening = each("[[", "[-_]*", "[-$X]", "['-o']", "[\\\n[\\\n-o", "[\\\n")
  expect_synopsis(migrated("backup a {opening} b"), "backup a {opening} b", opening)

  other = each(`\[-o`, `"["`, `['['-o`, "[]", "a[-_]", `["$X"`, "[<file>]", ">[-o")
  expect migrated("backup {other} -v") == :ready("backup {other} --verbose")
}

test "an option's value or another command doesn't open one" {
  expect migrated("[ -d a ] && backup -o [-x; ls [-l]")
    == :needs_review("[ -d a ] && backup --archive [-x; ls [-l]", [:uncertain_value("-o [-x")])
  expect migrated("backup -o[") == :ready("backup --archive=[")
}

test "the argument that ends the options may open one, but none after it" {
  options = readme_table("run", stops_at_positional: true)
  text = "run -v [-o file] ls"
  expect_synopsis(options.migrate(text, :long, from: "1"), text, "[-o")
  expect options.migrate("run -v ls [-o", :long, from: "1") == :ready("run --verbose ls [-o")
}

// Draws the synopses that a manual might have, with one option or more in brackets.
test "however a synopsis is laid out, it's refused" (
  first: u8,
  picks: List<u8>,
  form: Form,
  stops: Bool,
) {
  usages: List<Text> = ["-v", "-o file", "--output=<file>", "-vo FILE", "-v|-o a", "--gone"]
  var text = "backup"
  for pick in picks.first_items(3) {
    text.add(if pick % 2 == 0 { " -v" } else { " -o '[a]'" })
  }

  for pick in [first] + picks {
    space = if pick % 2 == 0 { "" } else { " " }
    depth = 1 + Int(pick) / 100
    usage = usages[Int(pick) / 2 % usages.size]
    text.add(" {"[".repeat(depth)}{space}{usage}{space}{"]".repeat(depth)}")
  }

  expect readme_table("backup", stops).migrate(text, form, from: "1") is :unchanged(same, reason)
    and same == text
    and "{reason}".contains("synopsis")
}

test "a run that's hidden by an expansion needs review" {
  other =
    each("$BACKUP -o a", "$(which backup) -o a", `"$BACKUP" $FLAGS`, "sudo -i backup /srv $FLAGS")
  expect migrated("backup -v; {other}")
    == :needs_review("backup --verbose; {other}", [:not_rewritten(other)])
  expect migrated(other) == :unchanged(other, :program_not_found("backup"))
}

test "other commands with expansions don't" {
  others = `|| echo "backup failed on $HOST"; $BIN/cc -o a; $EDITOR notes`
  expect migrated("backup -v {others}") == :ready("backup --verbose {others}")
}

test "an unknown name needs review if it may be given an option" {
  name = each("$CC", `"${A:-/bin/cc}"`, "$BIN/$CC", "/bin/cc$N", "`which cc`", `/bin/{a,b}`)
  other = "{name} {each("-o", `a "-o"`, "$A", `a "$A/b"`, ">log $(ls)")}"
  expect migrated("backup; {other}") == :needs_review("backup; {other}", [:not_rewritten(other)])
}

test "so does the program's name, with an expansion anywhere after it" {
  name = each("'backup'", "./backup", `"$HOME/my tools/backup"`, "$(dirname $0)/backup")
  other = "sudo -i {name} /srv {each("$A", `a "$A/b" c`)}"
  expect migrated("backup; {other}") == :needs_review("backup; {other}", [:not_rewritten(other)])
}

test "a command that fits neither is ready" {
  text = "backup; " + each(
    `"$(dirname $0)"/cc -o a`,
    `{a,b}/cc -o a`,
    `'$CC' -o "$A"`,
    `$EDITOR a$A '$B' >$LOG`,
    "A=$B cc -o a",
    "A=$B C=$D",
    "sudo $A backup /srv",
    "sudo -i backup /srv a$A '$B' >$LOG",
    "sudo my-backup /srv $A",
    `echo "no backup" on $HOST`,
    `echo "saved to $DIR/backup" on $HOST`,
    "cc --log=/srv/backup a $A",
    "env A=/srv/backup cc $A",
    "[[ a && $N -eq 1 ]] && (( $N - 1 ))",
    "f() \{ ls -l; }",
  )

  expect migrated(text) == :ready(text)
}

test "the name counts only if any subcommand follows it" {
  options = readme_table("vault backup")
  other = "sudo -i vault backup /srv $A"
  expect options.rewrite("vault backup; {other}", :long)
    == :needs_review("vault backup; {other}", [:not_rewritten(other)])

  text = "vault backup; sudo -i {each("vault list a $A", "backup /srv $A", "vault a $A backup")}"
  expect options.rewrite(text, :long) == :ready(text)
}

test "redirections that look like a placeholder are kept" {
  (saved, expected) = each(
    ("backup -o a <in>>log -v", "backup --archive=a <in >>log --verbose"),
    ("backup -o a <in>&2 -v", "backup --archive=a <in >&2 --verbose"),
    (`backup -o a<in>"$LOG" -o b`, `backup <in >"$LOG" --archive=b`),
  )

  expect migrated(saved) == :ready(expected)
}

fn expect_doubt(outcome: Outcome, expected: Str, words: [Text]) {
  expect outcome is :needs_review(line, notes)
    and line == expected
    and notes.map(note => "{note}")
      == words.map(word => "check that {word} has a placeholder, and not redirections")
}

test "a placeholder before a slash needs review" {
  (saved, expected, word) = each(
    ("backup -o a<in>/dev/null -o b", "backup --archive=b", "a<in>/dev/null"),
    ("backup <in|gzip>/tmp/a -v", "backup <in|gzip>/tmp/a --verbose", "<in|gzip>/tmp/a"),
  )

  expect_doubt(migrated(saved), expected, [word])
}

test "each such word gets one note, which gives all of it" {
  expect_doubt(
    migrated("backup -vo<a>/<b>/c --out=<d>/e <f>\\\n/g"),
    "backup --verbose --archive=<d>/e <f>\\\n/g",
    ["-vo<a>/<b>/c", "--out=<d>/e", "<f>\\\n/g"],
  )
}

test "that's only so for the program's arguments, before the end of its options" {
  text = each("backup '<dir>/x' >logs/<day>/x; ls <dir>/x", "backup <a>.<b> <c>\\/x")
  expect migrated(text) == :ready(text)

  options = readme_table("run", stops_at_positional: true)
  expect_doubt(
    options.migrate("run -o <a>/x <b>/y <c>/z", :long, from: "1"),
    "run --archive=<a>/x <b>/y <c>/z",
    ["<a>/x"],
  )
}

test "other placeholders need no review" {
  expect migrated("backup -o <file> -v <user>@<host>:<path> <src>... -- <dir>/x")
    == :ready("backup --archive=<file> --verbose <user>@<host>:<path> <src>... -- <dir>/x")
}

test "a placeholder that ends up last isn't run into a following &" {
  file = each("<file>", "<file>\\\n")
  ending = each("&", "&& ls", "&ls")
  line = "backup --verbose --archive={file} {ending}"
  expect migrated("backup -o {file} -v{ending}", :canonical) == :ready(line)
  expect readme_table().rewrite(line, :canonical) == :ready(line)
}

test "no other line gets that space" {
  (last, ending) = each((`a\>`, "&"), ("'a>'", "&"), ("<file>", ";"), ("<file>", " &"))
  expect migrated("backup {last} -v{ending}", :canonical)
    == :ready("backup --verbose {last}{ending}")
}
