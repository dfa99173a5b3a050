// Renames, retirements and splits of the sample options.
import reopt { Change, Definition, Option, Outcome, Part, Rename, Retire, Split, Table, Version }

import /src/samples { backup_options }
import ./places { Place }

// Version 1 has the sample options, and each list of changes makes the next version.
fn with_versions(versions: List<List<Change>>) -> Table {
  later_versions =
    List.filled_by(versions.size, at => Version { name: "{at + 2}", changes: versions[at] })
  Table(Definition { program: "backup", options: backup_options(), later_versions })
}

fn after_changes(text: Str, changes: List<Change>) -> Outcome {
  with_versions([changes]).migrate(text, :long, from: "1")
}

fn rename(option: Str, to: List<Text>) -> Change { :rename(Rename { option, to }) }

fn add_flag(name: Str) -> Change { :add(Option { names: [name], repeat: :last_wins }) }

test "a renamed option is migrated however it was spelled" {
  options = with_versions([[rename("--output", ["-d", "--dest"])]])
  text = each("backup -o 'a b'", "backup --out 'a b'", "backup --output='a b'")
  expect options.migrate(text, :long, from: "1") == :ready("backup --dest='a b'")
  expect options.migrate(text, :short, from: "1") == :ready("backup -d 'a b'")
}

test "only the versions that were asked for are applied, in order" {
  options = with_versions([[rename("--tag", ["--label"])], [rename("--label", ["--mark"])]])
  expect options.migrate("backup -ta", :long, from: "1") == :ready("backup --mark=a")
  expect options.migrate("backup -ta", :long, from: "1", to: "2") == :ready("backup --label=a")
  expect options.migrate("backup --lab a", :long, from: "2") == :ready("backup --mark=a")
  expect options.rewrite("backup -ta", :long, version: "1") == :ready("backup --tag=a")
  expect options.rewrite("backup -ta", :long) == :unchanged("backup -ta", :unknown_option("-t"))
}

test "an abbreviation means what it did when the command was saved" {
  expect after_changes("backup --out=a", [add_flag("--outline"), add_flag("--out")])
    == :ready("backup --output=a")
}

test "two options can trade names" {
  changes: List<Change> = [
    rename("-x", ["--spare"]),
    rename("-i", ["--exclude"]),
    rename("--spare", ["--include"]),
  ]
  expect after_changes("backup -x a -i b", changes) == :ready("backup --include=a --exclude=b")
}

test "a rename is refused if no new name can take the value" {
  expect after_changes("backup --color=", [rename("-c", ["-k"])])
    == :unchanged("backup --color=", :cannot_write("--color=", "-k"))
}

test "versions have to exist and go forward" {
  options = with_versions([[]])
  expect options.migrate("backup", :long, from: "0") == :unchanged("backup", :unknown_version("0"))
  expect options.migrate("backup", :long, from: "2", to: "1")
    == :unchanged("backup", :backward("2", "1"))
}

test "changes are checked against the options of their time" {
  expect with_versions([[rename("-z", ["-y"])], [rename("-z", ["-w"])]]) fails :no_such_option("-z")
  expect with_versions([[each(rename("-z", ["-v"]), add_flag("-v"))]]) fails :duplicate_name("-v")

  again = Version { name: "1", changes: [] }
  expect Table(Definition {
    program: "a",
    options: [],
    later_versions: [again],
  }) fails :duplicate_version("1")
}

fn retire(option: Str) -> Change { :retire(Retire { option, advice: "see the manual" }) }

test "a retired option is removed with its value and a note" {
  expect after_changes("backup -vt 'a b' c -- -t", [retire("--tag")])
    == :needs_review("backup --verbose c -- -t", [:retired("-t 'a b'", "2", "see the manual")])
}

test "a command that doesn't use it needs no review" {
  expect after_changes("backup -v", [retire("--tag")]) == :ready("backup --verbose")
}

test "retiring an option doesn't revive one that it overrode" {
  expect after_changes("backup --color --no-color", [retire("--no-color")])
    == :needs_review("backup", [:retired("--no-color", "2", "see the manual")])
}

test "retiring a barrier reports what's overridden without it" {
  expect after_changes("backup -o a -z --config b -o c -z", [retire("--config")])
    == :needs_review("backup --output=c -z", [
      :retired("--config b", "2", "see the manual"),
      :overridden("-o a", "2"),
    ])
}

test "a value that may hold other arguments isn't removed" {
  expect after_changes("backup -t *.txt", [retire("-t")])
    == :unchanged("backup -t *.txt", :unknown_value("-t *.txt", "2"))
}

test "nor is one that another value may depend on" {
  text = `backup -t "${D:=a}" -o "$D"`
  expect after_changes(text, [retire("-t")])
    == :unchanged(text, :unknown_value(`-t "${D:=a}"`, "2"))
  expect after_changes(text, [retire("-o")]) is :needs_review(`backup --tag="${D:=a}"`, _)
  expect after_changes(`backup -t "$(date)" -o "$D"`, [retire("-t")])
    is :needs_review(`backup --output="$D"`, _)
}

test "a retired name can be given to a new option" {
  options = with_versions([[retire("-z"), add_flag("-z")]])
  expect options.migrate("backup -z", :long, from: "1") is :needs_review("backup", _)
  expect options.migrate("backup -z", :long, from: "2") == :ready("backup -z")
}

fn part(option: Str) -> Part { Part { option } }

fn split(option: Str, into: List<Part>, separator: Text? = none) -> Change {
  :split(Split { option, into, separator })
}

test "a flag splits into flags and fixed values, where it stood" {
  changes: List<Change> = [split("-z", [part("--verify"), Part { option: "-x", value: "*.gz" }])]
  expect after_changes("backup a -z b", changes) == :ready("backup a --verify --exclude='*.gz' b")
  expect with_versions([changes]).rewrite("backup -z", :long)
    is :unchanged(_, :unknown_option("-z"))
}

test "a value goes to each part that takes one, quoted as before" {
  changes: List<Change> = [split("-o", [part("-t"), part("-z"), part("-i")])]
  expect after_changes(`backup -o "$A b"`, changes)
    == :ready(`backup --tag="$A b" -z --include="$A b"`)

  argument = each("-o $A", "-o *.txt", `-o "$(mktemp)"`)
  expect after_changes("backup {argument}", changes)
    == :unchanged("backup {argument}", :unknown_value(argument, "2"))
}

test "a value that runs a command can be moved, but not copied" {
  value = each(`"$(mktemp)"`, "\"`mktemp`\"", "\"$\{A:-`mktemp`}\"")
  expect after_changes("backup -o {value}", [split("-o", [part("-t"), part("-i")])])
    == :unchanged("backup -o {value}", :unknown_value("-o {value}", "2"))
  expect after_changes("backup -o {value}", [split("-o", [part("-t"), part("-z")])])
    == :ready("backup --tag={value} -z")
}

test "nor is any other value that may differ the second time" {
  value = each(`"$[i++]"`, `"${names[i++]}"`, `"/tmp/$RANDOM"`)
  expect after_changes("backup -o {value}", [split("-o", [part("-t"), part("-i")])])
    == :unchanged("backup -o {value}", :unknown_value("-o {value}", "2"))
}

test "a part whose value may hold other arguments isn't overridden or moved" {
  options = with_versions([[split("-t", [part("-o")])]])
  value = each("$A", "*.txt", "\{a,b}")
  expect options.migrate("backup c -t {value} -o d -v", :canonical, from: "1")
    == :needs_review("backup c --output {value} --verbose --output=d", [
      :overridden_later("-o {value}", "2"),
      :uncertain_value("-o {value}"),
    ])
}

test "a value that may take the next argument isn't given to a part that wouldn't" {
  text = `backup -t"$A" b`
  expect after_changes(text, [split("-t", [part("-c")])])
    == :unchanged(text, :unknown_value(`-t"$A"`, "2"))
  expect after_changes(text, [split("-t", [part("-o")])])
    == :needs_review(`backup -o"$A" b`, [:uncertain_value(`-o "$A"`)])
}

test "an option that's split leaves the table, however many parts it has" {
  options = with_versions([[split("-z", each([part("-v")], [part("-v"), part("--verify")]))]])
  expect options.rewrite("backup -z", :long) == :unchanged("backup -z", :unknown_option("-z"))
}

test "a separator cuts the value into one piece for each part" {
  changes: List<Change> = [split("-o", [part("-t"), part("-i")], separator: ":")]
  expect after_changes("backup -o 'a b:'", changes) == :ready("backup --tag='a b' --include=''")
  expect after_changes("backup -o {each("a", "a:b:c")}", changes)
    is :unchanged(_, :cannot_split(_, "2"))
  expect after_changes("backup -o {each(`"a:$B"`, "~/a:b", "<a>:<b>")}", changes)
    is :unchanged(_, :unknown_value(_, "2"))
}

test "parts can be chosen by the value, and an option can be one of its own parts" {
  changes: List<Change> = [
    split("--color", [
      Part { option: "--no-color", when: "never" },
      Part { option: "--color", value: "always", when: "yes" },
      part("--color"),
    ]),
  ]

  expect after_changes("backup -c'never'", changes) == :ready("backup --no-color")
  expect after_changes("backup -cnever -cyes", changes) == :ready("backup --color=always")
  expect after_changes("backup -c'auto'", changes) == :ready("backup --color='auto'")
  expect after_changes("backup -c", changes) == :ready("backup --color")
}

fn remote_table() -> Table {
  Table.from_json(`
    {"program": "backup", "options": [
      {"names": ["--remote"], "repeat": "last_wins", "takes": "value"},
      {"names": ["--host"], "repeat": "last_wins", "takes": "value"},
      {"names": ["--port"], "repeat": "last_wins", "takes": "value"},
      {"names": ["--tls"], "repeat": "last_wins"},
      {"names": ["--local"], "repeat": "last_wins"}
    ], "later_versions": [{"name": "2", "changes": [
      {"split": {"option": "--remote", "separator": ":", "into": [
        {"option": "--host", "when": "vault:443"},
        {"option": "--port", "when": "vault:443"},
        {"option": "--tls", "when": "vault:443"},
        {"option": "--host", "when": "home"},
        {"option": "--port", "when": "home", "value": "22"},
        {"option": "--host", "when": "spare"},
        {"option": "--port", "when": "spare"},
        {"option": "--host", "when": "a:b"},
        {"option": "--local", "when": "no:where"},
        {"option": "--host"},
        {"option": "--port"}
      ]}}
    ]}]}
    `)
}

test "a separator cuts a value that chose its parts too, if any of them needs a piece" {
  (value, expected) = each(
    ("vault:443", "--host=vault --port=443 --tls"),
    ("home", "--host=home --port=22"),
    ("no:where", "--local"),
    ("other:22", "--host=other --port=22"),
  )

  place = each(Place.all)
  expect place.migrated("backup --remote {value}", :long, remote_table())
    == :ready(place.around("backup {expected}"))
}

test "such a value is refused if it has too few pieces or too many" {
  argument = "--remote {each("spare", "a:b")}"
  place = each(Place.all)
  expect place.migrated("backup {argument}", :long, remote_table())
    == :unchanged(place.around("backup {argument}"), :cannot_split(argument, "2"))
}

test "an argument that a split leaves as it was is still typed as it was" {
  changes: List<Change> = [
    split("--output", [
      Part { option: "-z", when: "zip" },
      Part { option: "--output", value: "tar", when: "tar" },
      part("--output"),
    ]),
  ]

  text = "backup " + each(`"--output=a b"`, "--output  'a'", `--output="tar"`)
  expect after_changes(text, changes) == :ready(text)
}

test "a split is refused if it would lose a value or lack one" {
  only_fast = split("-o", [Part { option: "-z", when: "fast" }])
  expect after_changes("backup -o slow", [each(only_fast, split("-o", [part("-z")]))])
    == :unchanged("backup -o slow", :cannot_split("-o slow", "2"))
  expect after_changes("backup -c", [split("-c", [part("-t")])])
    == :unchanged("backup -c", :cannot_split("-c", "2"))
}

test "an overridden option isn't split" {
  expect after_changes("backup -o a -o b", [split("-o", [part("-t")])]) == :ready("backup --tag=b")
}

test "a part that clashes with another option needs review" {
  changes: List<Change> = [split("-z", [Part { option: "--output", value: "a.gz" }])]
  expect after_changes("backup -o b -z", changes)
    == :needs_review("backup --output=a.gz", [:overridden("-o b", "2")])
  expect after_changes("backup -z -o b", changes)
    == :needs_review("backup --output=b", [:overridden("--output a.gz", "2")])
  expect after_changes("backup -o a.gz -z", changes) == :ready("backup --output=a.gz")
}

test "so does one that's only repeated on the other side of a barrier" {
  changes: List<Change> = [split("-z", [Part { option: "--output", value: "a" }])]
  expect after_changes("backup -o a --config=c -z -o b", changes)
    == :needs_review("backup --output=a --config=c --output=b", [:overridden("--output a", "2")])
  expect after_changes("backup -z -o b --config=c -o a", changes)
    == :needs_review("backup --output=b --config=c --output=a", [:overridden("--output a", "2")])
}

test "a repeat has to have the same value, and not just the same text" {
  changes: List<Change> = [split("-t", [part("-o")])]
  (first, second) = each(("~/a", "~/a"), (`"$A"`, `'$A'`), (`a"$A"`, "a"), ("a", `a"$A"`))
  expect after_changes("backup -t {first} --output={second}", changes)
    == :needs_review("backup --output={second}", [:overridden("-o {first}", "2")])

  // Two values that run commands are barriers, so both stay.
  expect after_changes(`backup -t "$(mktemp)" --output="$(mktemp)"`, changes)
    == :needs_review(`backup --output="$(mktemp)" --output="$(mktemp)"`, [
      :overridden_later(`-o "$(mktemp)"`, "2"),
    ])

  expect after_changes(`backup -t "$N" -x "$((N += 1))" -o "$N"`, changes)
    is :needs_review(_, [:overridden_later(`-o "$N"`, "2")])

  expect after_changes(`backup -t 'a' -o a`, changes) == :ready("backup --output=a")
  expect after_changes(`backup -t "$A" -o "$A"`, changes) == :ready(`backup --output="$A"`)
}

test "losing one use of a counted option needs review, even if another remains" {
  expect after_changes("backup -v -z -v", [split("-z", [part("-q")])])
    == :needs_review("backup --quiet --verbose", [:overridden("-v", "2")])
}

test "but a counted option that's split into a last_wins one loses its count without a note" {
  options = Table(Definition {
    program: "backup",
    options: [
      Option { names: ["-v"], repeat: :accumulates },
      Option { names: ["--debug"], repeat: :last_wins },
    ],
    later_versions: [Version { name: "2", changes: [split("-v", [part("--debug")])] }],
  })

  expect options.migrate("backup -vvv", :long, from: "1") == :ready("backup --debug")
}

test "an option that's a barrier because of its value may be only repeated too" {
  expect after_changes("backup -t $A -o $A", [split("-t", [part("-o")])])
    == :needs_review("backup --output $A --output $A", [
      :uncertain_value("-o $A"),
      :uncertain_value("-o $A"),
    ])
}

test "an option that comes to be overridden from beyond a barrier needs review" {
  changes: List<Change> = [split("-z", [Part { option: "--output", value: "a.gz" }])]
  expect notes_of(after_changes("backup -o b --config=c -z", changes))
    == ["a later option overrides -o b in version 2"]
  expect notes_of(after_changes(`backup -z "$SRC" -o b`, changes))[0]
    == "a later option overrides --output a.gz in version 2"
  expect after_changes("backup -o a.gz --config=c -z", changes) is :ready(_)
}

test "so does one that stops being overridden" {
  changes: List<Change> = [split("-o", [part("-t")])]
  revived = "-t a was overridden by a later option, and isn't in version 2"
  expect notes_of(after_changes("backup -o a --config=c -o b", changes)) == [revived]

  rest = each(`"$SRC" -o b`, "-o $B")
  expect notes_of(after_changes("backup -o a {rest}", changes))[0] == revived
  expect after_changes("backup -o a --config=c -o b", [split("-o", [part("-c")])]) is :ready(_)
}

fn notes_of(outcome: Outcome) -> List<Text> {
  if outcome is :needs_review(_, notes) { notes.map(note => "{note}") } else { [] }
}

test "later changes apply to a split's parts" {
  options = with_versions([
    [split("-z", [part("--verify"), part("-v")]), rename("--verify", ["--check"])],
    [split("--check", [Part { option: "-t", value: "checked" }])],
  ])

  expect options.migrate("backup -z", :long, from: "1", to: "2")
    == :ready("backup --check --verbose")
  expect options.migrate("backup -z", :long, from: "1") == :ready("backup --tag=checked --verbose")
}

test "a split that makes no sense is a mistake in the table" {
  change = each(
    split("-z", []),
    split("-z", [part("-o")]),
    split("-z", [Part { option: "-v", value: "1" }]),
    split("-z", [Part { option: "-v", when: "1" }]),
    split("-o", [part("-t")], separator: ""),
  )

  expect with_versions([[change]]) fails :bad_split(_, _)
}

const old_arguments: List<Text> = [
  "-v", "-q", "-z", "--verify", "-o a:b", "--out='c d:'", "-c", "-cnever", "--no-color", "-t e",
  "-x f", "--config g", "h", "--",
]

test "migrating in one go is the same as a version at a time" (picks: List<u8>) {
  options = with_versions([
    [
      split("-o", [part("-t"), part("-i")], separator: ":"),
      rename("--verify", ["-o", "--check"]),
      split("-z", [part("-q"), part("--check")]),
    ],
    [
      split("-c", [Part { option: "--no-color", when: "never" }, part("-c")]),
      retire("--config"),
      rename("-t", ["--verify"]),
    ],
  ])

  text = "backup " + picks.map(pick => copy old_arguments[Int(pick) % old_arguments.size]).join(" ")
  halfway = new_line(options.migrate(text, :short, from: "1", to: "2"))
  expect new_line(options.migrate(halfway, :canonical, from: "2"))
    == new_line(options.migrate(text, :canonical, from: "1"))
}

fn new_line(outcome: Outcome) -> Text {
  match outcome {
    :ready(line) | :needs_review(line, _) => line
    :unchanged(_, reason) => panic("refused: {reason}")
  }
}
