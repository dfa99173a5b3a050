// Rewrites very long lines and very many lines with a large table, to catch quadratic work.
import reopt { Change, Definition, Kind, Option, Part, Rename, Split, Table, Version }

// 1,000 options. Each of 100 later versions renames one and splits another.
fn large_table() -> Table {
  var options = List.filled_by(1_000, n => Option {
    names: ["--option-{n}-name"],
    repeat: :last_wins,
    takes: :value,
  })

  options.push(Option { names: ["-v", "--verbose"], repeat: :accumulates })

  later_versions = List.filled_by(100, n => {
    changes: List<Change> = [
      :rename(Rename { option: "--option-{n}-name", to: ["--renamed-{n}"] }),
      :split(Split { option: "--option-{n + 100}-name", into: [Part { option: "--renamed-{n}" }] }),
    ]

    Version { name: "{n + 2}", changes }
  })

  Table(Definition { program: "run", options, later_versions })
}

fn expect_line(
  title: Str,
  options: Table,
  saved: Str,
  expected: Str,
  notes: Int = 0,
  kind: Kind = :shell,
) {
  start = Clock.monotonic()
  is_right = match options.migrate(saved, :canonical, from: "1", kind: kind) {
    :ready(line) => line == expected and notes == 0
    :needs_review(line, given) => line == expected and given.size == notes and notes > 0
    :unchanged(..) => false
  }

  if not is_right { panic("wrong result for {title}") }

  Console.print("{title}: {Clock.monotonic() - start}")
}

// Each level doubles the backslashes.
fn in_scripts(run: Str) -> Text {
  var line = copy run
  for _ in 0..19 {
    line = "sh -c \"{line.replace("\\", "\\\\").replace("\"", "\\\"")}\""
  }

  line
}

fn main() {
  options = large_table()
  count = 200_000

  expect_line(
    "a long bundle",
    options,
    "run -" + "v".repeat(count),
    "run" + " --verbose".repeat(count),
  )
  expect_line(
    "many overrides",
    options,
    "run" + " --option-100- a".repeat(count),
    "run --renamed-0=a",
  )
  expect_line(
    "many commands",
    options,
    "run --option-7-n 'a b' c\n".repeat(count),
    "run --renamed-7='a b' c\n".repeat(count),
  )

  files = " 'a file'".repeat(count)
  all_split = List.filled_by(100, n => " --option-{n + 100}-name=a").join("")
  all_renamed = List.filled_by(100, n => " --renamed-{n}=a").join("")
  expect_line(
    "many files, through every split",
    options,
    "run{files}{all_split}",
    "run{all_renamed}{files}",
  )

  nested = "\"" + "$(a ".repeat(count) + ")".repeat(count) + "\""
  expect_line(
    "a deeply nested value",
    options,
    "run --option-0-name {nested}",
    "run --renamed-0={nested}",
  )

  expect_line(
    "many placeholders and redirections",
    options,
    "run" + " [a] <dir>/x <in>>log".repeat(count),
    "run" + " [a] <dir>/x <in >>log".repeat(count),
    notes: count,
  )

  near_misses = " <a b 2>c <1st>out".repeat(count)
  expect_line(
    "many redirections that aren't refused",
    options,
    "run{near_misses}",
    "run" + " <a b 2>c <1st >out".repeat(count),
  )

  placeholder = "<a{" b".repeat(count)}>"
  refused = "run <a > b\n".repeat(count) + "sh -c 'run {placeholder}'"
  if options.rewrite(refused, :long) != :unchanged(refused, :unclear_placeholder(placeholder)) {
    panic("wrong result for a long placeholder")
  }

  marks = "run; xargs {"a)}},".repeat(count)}$(which run) -v"
  expect_line("a mention after many marks", options, marks, marks, notes: 1)

  lookalikes = "; ls \"{"$(a $_x `b '$_'` ".repeat(count)}$_{")".repeat(count)}\""
  expect_line(
    "a $_ after many lookalikes",
    options,
    "run -v{lookalikes}",
    "run --verbose{lookalikes}",
    notes: 1,
  )

  cautioned = "sh -c 'POSIXLY_CORRECT=1 run @; ls $_'\n".repeat(count)
  expect_line(
    "many scripts with the same two notes",
    options,
    cautioned.replace("@", "-v"),
    cautioned.replace("@", "--verbose"),
    notes: 2,
  )

  hidden = "run\n" + "(( $N - 1 )) && $RUN -v\n".repeat(count)
  expect_line("many hidden runs", options, hidden, hidden, notes: count)

  late = "run; sudo" + ` "$A/b" a`.repeat(count) + " run a $FLAGS"
  expect_line("a run after many arguments", options, late, late, notes: 1)

  wrappers = "sudo -nu a A=b flock $LOCK ".repeat(count)
  expect_line("many wrappers", options, "{wrappers}run -v", "{wrappers}run --verbose", notes: count)
  expect_line(
    "many scripts",
    options,
    "nice sh -c 'run -v' sh -v\n".repeat(count),
    "nice sh -c 'run --verbose' sh -v\n".repeat(count),
  )

  escapes = ` a\b 'c\\d'`.repeat(count)
  expect_line(
    "a long script",
    options,
    "sh -c \"{"run -v; ".repeat(count)}run{escapes} -v\"",
    "sh -c \"{"run --verbose; ".repeat(count)}run --verbose{escapes}\"",
  )

  expect_line("deeply nested scripts", options, in_scripts("run -v"), in_scripts("run --verbose"))

  head = "{"1,".repeat(count)}2 * * * *{" \t".repeat(count)}root "
  percents = ` a\% \\\%`.repeat(count)
  input = "%run -v".repeat(count)
  expect_line(
    "a long crontab entry",
    options,
    "{head}run{percents} -v{input}\n",
    "{head}run --verbose{percents}{input}\n",
    kind: :system_entry,
  )
}
