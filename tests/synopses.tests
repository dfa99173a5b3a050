// Synopses, such as backup [-o file], migrated by the table in README.md.
import reopt { Form, Outcome }

import ./readme { migrated, readme_table }

fn expect_synopsis(outcome: Outcome, text: Str, argument: Str) {
  expect outcome is :unchanged(same, reason)
    and same == text
    and "{reason}" == "{argument} looks like part of a synopsis"
}

test "a synopsis is refused" {
  (text, argument) = each(
    ("backup [-v -o file] SRC", "[-v"),
    ("backup [-o file]", "[-o"),
    ("backup [[-o] file]", "[[-o]"),
    ("backup -v; backup [ -o file ] SRC", "["),
  )

  form = each(Form.all)
  expect_synopsis(migrated(text, form), text, argument)
  expect_synopsis(readme_table().rewrite(text, form, version: "1"), text, argument)
}

test "other arguments in brackets aren't" {
  expect migrated("backup -v [OPTIONS] [a-z]*.txt '[-o' -- [-o file]")
    == :ready("backup --verbose [OPTIONS] [a-z]*.txt '[-o' -- [-o file]")
}

test "only an unquoted bracket before a dash or before nothing opens one" {
  opening = each("[[", "[-_]*", "[-$X]", "['-o']", "[\\\n[\\\n-o", "[\\\n")
  expect_synopsis(migrated("backup a {opening} b"), "backup a {opening} b", opening)

  other = each(`\[-o`, `"["`, `['['-o`, "[]", "a[-_]", `["$X"`, "[<file>]", ">[-o")
  expect migrated("backup {other} -v") == :ready("backup {other} --verbose")
}

test "an option's value or another command doesn't open one" {
  expect migrated("[ -d a ] && backup -o [-x; ls [-l]")
    == :needs_review("[ -d a ] && backup --archive [-x; ls [-l]", [:uncertain_value("-o [-x")])
  expect migrated("backup -o[") == :ready("backup --archive=[")
}

test "the argument that ends the options may open one, but none after it" {
  options = readme_table("run", stops_at_positional: true)
  text = "run -v [-o file] ls"
  expect_synopsis(options.migrate(text, :long, from: "1"), text, "[-o")
  expect options.migrate("run -v ls [-o", :long, from: "1") == :ready("run --verbose ls [-o")
}

// Draws the synopses that a manual might have, with one option or more in brackets.
test "however a synopsis is laid out, it's refused" (
  first: u8,
  picks: List<u8>,
  form: Form,
  stops: Bool,
) {
  usages: List<Text> = ["-v", "-o file", "--output=<file>", "-vo FILE", "-v|-o a", "--gone"]
  var text = "backup"
  for pick in picks.first_items(3) {
    text.add(if pick % 2 == 0 { " -v" } else { " -o '[a]'" })
  }

  for pick in [first] + picks {
    space = if pick % 2 == 0 { "" } else { " " }
    depth = 1 + Int(pick) / 100
    usage = usages[Int(pick) / 2 % usages.size]
    text.add(" {"[".repeat(depth)}{space}{usage}{space}{"]".repeat(depth)}")
  }

  expect readme_table("backup", stops).migrate(text, form, from: "1") is :unchanged(same, reason)
    and same == text
    and "{reason}".contains("synopsis")
}
