fn flag(names: List<Text>) -> Option { Option { names, repeat: :last_wins } }

fn sample() -> Catalog {
  Catalog([
    flag(["-v", "--verbose"]),
    flag(["--verify"]),
    flag(["--verify-all"]),
    flag(["--color", "--colour"]),
  ])
}

test "a name or a unique abbreviation finds its option" {
  expect sample().resolve(each("-v", "--verbose", "--verb")) == 0
}

test "a whole name wins over a longer one that it begins" {
  expect sample().resolve("--verify") == 1
}

test "an abbreviation of two names for one option isn't ambiguous" {
  expect sample().resolve("--col") == 3
}

test "an ambiguous abbreviation is refused with its candidates" {
  expect sample().resolve("--ver") fails :ambiguous("--ver", [
    "--verbose", "--verify", "--verify-all",
  ])
}

test "anything else is unknown" {
  expect sample()
    .resolve(each("-c", "--", "-", "", "--verbosely", "--Verbose")) fails :unknown_option(_)
}

test "names are checked" {
  expect Catalog([flag([])]) fails :unnamed_option
  expect Catalog([flag(["-v"]), flag(["-v"])]) fails :duplicate_name("-v")
  expect Catalog([
    flag([each("v", "-", "--", "-name", "--a=b", "--a b", "--a<b", "--a\tb", "ab")]),
  ]) fails :bad_name(_)
}

test "options can share a setting, unless their place matters" {
  color = flag(["--color"])
  plain = Option { ..flag(["--plain"]), same_setting_as: "--color" }
  expect Catalog([color, plain]).entry(1).role == :overrides(0)
  expect Catalog([plain, color]) fails :no_such_option("--color")
  expect Catalog([Option { ..color, repeat: :ordered }, plain]) fails :has_no_setting("--color")
  expect Catalog([color, Option { ..plain, repeat: :barrier }]) fails :has_no_setting("--plain")
}
