// Placeholders, and redirections that look like them, migrated by the table in README.md.
import random { Rng }
import reopt { Form, Outcome }

import /test/support/choices { pick_word }
import ./places { Place }
import ./readme { migrated, readme_table }

test "redirections that look like a placeholder are kept" {
  (saved, expected) = each(
    ("backup -o a <in>>log -v", "backup --archive=a <in >>log --verbose"),
    ("backup -o a <in>&2 -v", "backup --archive=a <in >&2 --verbose"),
    (`backup -o a<in>"$LOG" -o b`, `backup <in >"$LOG" --archive=b`),
  )

  expect migrated(saved) == :ready(expected)
}

fn expect_doubt(outcome: Outcome, expected: Str, words: [Text]) {
  expect outcome is :needs_review(line, notes)
    and line == expected
    and notes.map(note => "{note}")
      == words.map(word => "check that {word} has a placeholder, and not redirections")
}

test "a placeholder before a slash needs review" {
  (saved, expected, word) = each(
    ("backup -o a<in>/dev/null -o b", "backup --archive=b", "a<in>/dev/null"),
    ("backup <in|gzip>/tmp/a -v", "backup <in|gzip>/tmp/a --verbose", "<in|gzip>/tmp/a"),
  )

  expect_doubt(migrated(saved), expected, [word])
}

test "each such word gets one note, which gives all of it" {
  expect_doubt(
    migrated("backup -vo<a>/<b>/c --out=<d>/e <f>\\\n/g"),
    "backup --verbose --archive=<d>/e <f>\\\n/g",
    ["-vo<a>/<b>/c", "--out=<d>/e", "<f>\\\n/g"],
  )
}

test "that's only so for the program's arguments, before the end of its options" {
  text = each("backup '<dir>/x' >logs/<day>/x; ls <dir>/x", "backup <a>.<b> <c>\\/x")
  expect migrated(text) == :ready(text)

  options = readme_table("run", stops_at_positional: true)
  expect_doubt(
    options.migrate("run -o <a>/x <b>/y <c>/z", :long, from: "1"),
    "run --archive=<a>/x <b>/y <c>/z",
    ["<a>/x"],
  )
}

test "other placeholders need no review" {
  expect migrated("backup -o <file> -v <user>@<host>:<path> <src>... -- <dir>/x")
    == :ready("backup --archive=<file> --verbose <user>@<host>:<path> <src>... -- <dir>/x")
}

test "a placeholder that ends up last isn't run into a following &" {
  file = each("<file>", "<file>\\\n")
  ending = each("&", "&& ls", "&ls")
  line = "backup --verbose --archive={file} {ending}"
  expect migrated("backup -o {file} -v{ending}", :canonical) == :ready(line)
  expect readme_table().rewrite(line, :canonical) == :ready(line)
}

test "no other line gets that space" {
  (last, ending) = each((`a\>`, "&"), ("'a>'", "&"), ("<file>", ";"), ("<file>", " &"))
  expect migrated("backup {last} -v{ending}", :canonical)
    == :ready("backup --verbose {last}{ending}")
}

fn expect_refused(outcome: Outcome, text: Str, placeholder: Str) {
  expect outcome is :unchanged(same, reason)
    and same == text
    and "{reason}" == "{placeholder} may be a placeholder or redirections"
}

test "a placeholder that a shell would take apart is refused" {
  (text, placeholder) = each(
    ("backup <user@host> -o a", "<user@host>"),
    ("backup <source dir> -o a", "<source dir>"),
    ("backup <répertoire> -o a", "<répertoire>"),
    ("backup <1st> -o a", "<1st>"),
    ("backup <user@host>:<dir> -o a", "<user@host>"),
    ("backup --output=<output file> /srv", "<output file>"),
    ("backup --output=<key=value> /srv", "<key=value>"),
    ("sudo sh -c 'backup <source dir> -o a'", "<source dir>"),
  )

  place = each(Place.all)
  expect_refused(place.migrated(text, each(Form.all)), place.around(text), placeholder)
}

test "that's the reason even where a shell would reject the line" {
  text = each(
    "backup -o a <my file>",
    "backup -o <my file> -v",
    "backup -o a <my file>; ls",
    "backup -o a <my file> # -v",
    "backup -o a > <my file>",
    "backup -o a <my file> <other file>",
    "cd <my dir> && backup -o a <my file> | tee <log file>",
    "backup -v; sh -c 'backup <my file>'",
  )

  place = each(Place.all)
  expect_refused(place.migrated(text), place.around(text), "<my file>")
}

test "redirections, names that are read, quoted text and what follows -- are still ready" {
  (saved, expected) = each(
    ("backup <source-dir> -o a", "backup <source-dir> --archive=a"),
    ("backup <list > out -o a", "backup <list > out --archive=a"),
    ("backup <list 2>/dev/null -o a", "backup <list 2>/dev/null --archive=a"),
    ("backup <1st>out -o a", "backup <1st >out --archive=a"),
    ("backup </dev/null>/dev/null -o a", "backup </dev/null >/dev/null --archive=a"),
    ("backup -o '<output file>'", "backup --archive='<output file>'"),
    ("backup -o a -- <source dir> -v", "backup --archive=a -- <source dir> -v"),
    ("backup <file 1> x -o a", "backup <file 1> x --archive=a"),
    ("backup <list &> log -o a", "backup <list &> log --archive=a"),
    ("backup <list -o a | gzip> out", "backup <list --archive=a | gzip> out"),
    ("backup -o a; ls <source dir> -l", "backup --archive=a; ls <source dir> -l"),
  )

  place = each(Place.all)
  expect place.migrated(saved) == :ready(place.around(expected))
}

test "anywhere else, a > with no target only makes its line or its script unreadable" {
  text = each("backup -o a -- <my file>", "backup -o a; ls <my file>", "backup -o a >")
  expect migrated(text) == :unchanged(text, :unsupported_shell("a redirection with no target"))

  script = "sh -c '{text}'"
  expect migrated("backup -v; {script}")
    == :needs_review("backup --verbose; {script}", [:not_rewritten(script)])
}

test "any redirection with no target is refused" {
  text = each("a >", "a > # b", "backup < <in", "backup <in>&& ls", "> >log backup -- <a b> c")
  expect migrated(text) == :unchanged(text, :unsupported_shell("a redirection with no target"))
}

test "a run with such a placeholder gives its first problem, even if its > has no target" {
  text = each("backup --nope <my file>", "backup -o a; sh -c 'backup --nope <my file>'")
  expect migrated(text) == :unchanged(text, :unknown_option("--nope"))
}

test "that comes before the problems of other runs, and a script's come before its line's" {
  text = each(
    "backup --nope; backup <my file>",
    "backup --nope; sh -c 'backup <my file>'",
    "backup <other file>; sh -c 'backup <my file>'",
    `sh -c 'backup <other file>; sh -c "backup <my file>"'`,
  )

  expect_refused(migrated(text), text, "<my file>")
}

test "a run with no such placeholder isn't read if a > has no target" {
  expect migrated("backup --nope >")
    == :unchanged("backup --nope >", :unsupported_shell("a redirection with no target"))

  script = "sh -c 'backup --nope; cat >'"
  expect migrated("backup -o a; {script}")
    == :needs_review("backup --archive=a; {script}", [:not_rewritten(script)])
}

test "text that can't be read comes before a missing target" {
  text = `backup -o a > ; echo "a`
  expect migrated(text) == :unchanged(text, :unclosed("a quote"))

  script = "sh -c 'backup -o >log a <my file>'"
  expect migrated("backup; {script}") == :needs_review("backup; {script}", [:not_rewritten(script)])
}

test "the options have to end before the < for it to be left alone" {
  text =
    each("run -o -- <a b> c", "run > -- <a b>", "run <a b> -v", "run -o x <a b>", "run <a -- b> c")
  options = readme_table("run", stops_at_positional: true)
  expect options.migrate(text, :long, from: "1") is :unchanged(_, reason)
    and "{reason}".starts_with("<a ")
  expect options.migrate("run -v ls <a b> c", :long, from: "1")
    == :ready("run --verbose ls <a b> c")
}

fn several(choices: Str, most: Int, edit rng: Rng) -> Text {
  List.filled_by(rng.below(most + 1), _ => pick_word(choices, edit rng)).join("")
}

// This draws the names that a manual might have, and doesn't know which of them are read.
test "a placeholder is never garbled, and never hides an option" (seed: u64, place: Place) {
  (before, after) = each(
    ("backup @ -o a", "backup @ --archive=a"),
    ("backup -o a @", "backup --archive=a @"),
    ("backup --output=@ /srv", "backup --archive=@ /srv"),
    ("backup -vo @ /srv", "backup --verbose --archive=@ /srv"),
  )

  var rng = random.new(seed)
  for _ in 0..10 {
    middle = several("a 2 é _ _ @ = + , . - : / * ? % ! [a] 'b_c' _-v_", 4, edit rng)
    placeholder = "<{pick_word("a Z 1 é 名", edit rng)}{middle}{pick_word("a é", edit rng)}>"
    word = pick_word("@ a:@ @.tar @:<dir> @...", edit rng).replace("@", placeholder)
    saved = before.replace("@", word)
    outcome = place.migrated(saved)
    if outcome != :ready(place.around(after.replace("@", word))) {
      expect_refused(outcome, place.around(saved), placeholder)
    }
  }
}

// A plain model of README.md's rule, for text whose only quoted marks are those that it masks.
fn first_refused(arguments: Str) -> Text? {
  masked = arguments.replace("'>'", "'x'").replace(`\<`, `\x`).replace("$(a <b c>)", "$(a xb cx)")
  command = masked.cut(';').0.cut_text(" -- ").0.size
  text = masked.cut(';').0.bytes
  for start in 0..command {
    first = text.get(start + 1) else break
    if text[start] != '<' or not (first.is_letter() or first.is_digit() or first >= 128) {
      continue
    }

    end = start + 1 + (text[start + 1..].find_where(c => c is '<' | '>') else continue)
    name = text[start + 1..end]
    if text[end] != '>' or name.ends_with("&") or name.trim_end_chars("1").ends_with(" ") {
      continue
    }

    if text.get(end + 1) is some('a'..='z' | '1' | '>' | '&' | '$' | '~' | '\'') { continue }
    if first.is_letter() and name.all(c => c is 'a'..='z' | '1' | '/') { continue }
    return arguments[start..end + 1]
  }

  none
}

test "just the <…> that README.md lists are refused" (seed: u64) {
  // The model would take a -- that's a target for the end of the options, so each follows a word.
  pieces = `_ _ _ a 1 é @ / ~ $X <a <a <1 <é </ > > > &> a>&1 '>' \< $(a_<b_c>) _a_--_ ;`
  options = readme_table()
  var rng = random.new(seed)
  for _ in 0..100 {
    arguments = " " + several(pieces, 8, edit rng)
    text = "backup{arguments}"
    outcome = options.migrate(text, :long, from: "1")
    Log.line("{text} became {outcome}")
    if first_refused(arguments) is some(placeholder) {
      expect_refused(outcome, text, placeholder)
    } else {
      expect not (outcome is :unchanged(_, reason) and "{reason}".contains("placeholder"))
    }
  }
}
