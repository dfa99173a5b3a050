// The table in README.md, which several test files share, and that page's example and limits.
import json
import reopt { Definition, Form, Kind, Outcome, Table }

const table_json = `
  {"program": "backup", "version": "1", "options": [
    {"names": ["-v", "--verbose"], "repeat": "accumulates"},
    {"names": ["-o", "--output"], "repeat": "last_wins", "takes": "value"}
  ], "later_versions": [
    {"name": "2", "changes": [{"rename": {"option": "--output", "to": ["-a", "--archive"]}}]}
  ]}
  `

pub fn readme_table(program: Str = "backup", stops_at_positional: Bool = false) -> Table {
  Table(Definition { ..json.decode_strict<Definition>(table_json), program, stops_at_positional })
}

pub fn migrated(text: Str, form: Form = :long, kind: Kind = :shell) -> Outcome {
  readme_table().migrate(text, form, from: "1", kind: kind)
}

// `wrappers` is the JSON of the list's items.
pub fn readme_table_with(wrappers: Str) -> Table {
  Table.from_json(table_json.replace(`"options"`, "\"wrappers\": [{wrappers}], \"options\""))
}

test "README.md's example is migrated as it shows" {
  expect migrated("backup -vo old.tar --out 'my files.tar' /srv -- -v")
    == :ready("backup --verbose --archive='my files.tar' /srv -- -v")
}

test "as README.md warns, an overridden value is dropped with its check" {
  expect migrated(`backup -o "${A:?}" -o b`) == :ready("backup --archive=b")
}

test "and a listed ssh, or a quoted option of flock, is misread" {
  with_ssh = readme_table_with(`{"program": "ssh", "operands": 1}`)
  expect with_ssh.migrate("ssh h backup -o a '&&' grep -o b log", :long, from: "1")
    == :ready("ssh h backup '&&' grep --archive=b log")
  expect migrated(`flock "$OPTS" ./backup backup -o a`, :canonical)
    == :ready(`flock "$OPTS" ./backup --archive=a backup`)
}

test "and a run isn't seen by another spelling, among arguments or with a hidden subcommand" {
  (program, rest) = each(
    ("/usr/bin/backup", "; backup -o b"),
    ("python manage.py dump", "; python /srv/manage.py dump -o b"),
    ("backup", " -- backup -o b"),
    ("git commit", `; git "$SUB" -o b`),
  )

  expect readme_table(program).migrate("{program} -o a{rest}", :long, from: "1")
    == :ready("{program} --archive=a{rest}")
}
