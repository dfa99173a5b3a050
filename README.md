# reopt

A Stet package that rewrites stored command lines into long, short or canonical form, and migrates them when a program's options are renamed, split or retired. You give it a table of the program's options. It runs nothing and expands nothing.

Add it to your project with `stet add PATH/TO/THIS/FOLDER tools/reopt`, and then:

```stet
import tools/reopt

const table_json = `
  {
    "program": "backup",
    "version": "1",
    "options": [
      {"names": ["-v", "--verbose"], "repeat": "accumulates"},
      {"names": ["-o", "--output"], "repeat": "last_wins", "takes": "value"}
    ],
    "later_versions": [
      {"name": "2", "changes": [{"rename": {"option": "--output", "to": ["-a", "--archive"]}}]}
    ]
  }
  `

fn main() {
  options = reopt.Table.from_json(table_json)
  match options.migrate("backup -vo old.tar --out 'my files.tar' /srv -- -v", :long, from: "1") {
    :ready(line) => Console.print(line)
    :needs_review(line, notes) => {
      Console.print(line)
      for note in notes { Log.line("{note}") }
    }
    :unchanged(_, reason) => Log.line("left as it was: {reason}")
  }
}
```

That prints `backup --verbose --archive='my files.tar' /srv -- -v`. [demo/](demo/main.stet) has a longer example, with a split and a retirement.

## Calls

| Call | What it does |
|-|-|
| `Table.from_json(source)`, `Table(definition)` | Checks a table, given as JSON or as a `Definition` record with the same fields. It fails if the table has a mistake. |
| `options.rewrite(line, form, version)` | Changes a line's form. `version` is the one that it was written for, and is the latest if you leave it out. |
| `options.migrate(line, form, from, to)` | Also applies the changes after version `from`, up to `to` or the latest. |

The last two return `:ready(line)`, `:needs_review(line, notes)` or `:unchanged(line, reason)`. An unchanged line is still in its old version. Notes and reasons are cases that you can match or print, and [src/report.stet](src/report.stet) lists them.

Every form unpacks bundles, completes abbreviations and drops overridden settings. For `backup /srv -o a --out b -vv`:

| Form | Result |
|-|-|
| `:long` | `backup /srv --output=b --verbose --verbose` |
| `:short` | `backup /srv -o b -v -v` |
| `:canonical` | `backup --verbose --verbose --output=b /srv` |

Canonical form has the options in the table's order, and then the positional arguments and order-sensitive options in their own order. It keeps your quotes, as the other forms do.

## The table

`program` is the words that a command begins with, such as `backup` or `git commit`. `options` are those of the oldest `version`. Set `stops_at_positional` if the first positional argument ends the options, as it does for `xargs`. An option has:

- `names`: short and long ones. A rewrite uses the first of each kind.
- `takes`: `no_value` (the default), `value`, or `optional_value`, which has to be attached.
- `repeat`, which is one of these:
  - `last_wins` overrides every earlier use of its setting.
  - `accumulates` counts each time, like `-v -v`.
  - `ordered` keeps its place among positional arguments and other ordered options, like `--exclude`.
  - `barrier` keeps its place among everything, and nothing is overridden across it, like a `--config` that's loaded on the spot.
- `same_setting_as`: an earlier option that sets the same thing, as `--color` is for `--no-color`.

Each of `later_versions` has a `name` and a list of `changes`, which are applied in order:

| Change | Example |
|-|-|
| Add an option | `{"add": {"names": ["--host"], "repeat": "last_wins", "takes": "value"}}` |
| Rename one, listing all its new names | `{"rename": {"option": "--output", "to": ["-o", "--archive"]}}` |
| Retire one, which removes it with a note | `{"retire": {"option": "--tape", "advice": "use --archive"}}` |
| Split one into flags and fixed values | `{"split": {"option": "--best", "into": [{"option": "--zip"}, {"option": "--level", "value": "9"}]}}` |
| Copy its value to each part | `{"split": {"option": "--wait", "into": [{"option": "--read-wait"}, {"option": "--write-wait"}]}}` |
| Cut its value up | `{"split": {"option": "--remote", "separator": ":", "into": [{"option": "--host"}, {"option": "--port"}]}}` |
| Choose parts by its value | `{"split": {"option": "--color", "into": [{"option": "--plain", "when": "never"}, {"option": "--color"}]}}` |

A split's parts have to be in the table already. The old option is removed, unless it's one of them.

## What a line can hold

A line is text for a POSIX shell or bash, and options are read as GNU `getopt_long` reads them. Each command on it that begins with the program is rewritten. Other commands, variable assignments, redirections and comments are kept. An argument such as `$FLAGS` can't be seen into, so nothing is moved across it, and the line needs review. [NOTES.md](NOTES.md) has the finer rules.

## What's proved, and what's tested

Proved, for any list of arguments once it's been read:
- Dropping overridden options and putting the rest in canonical order never changes which uses of a setting are in force, at any barrier or at the end.
- Neither step loses, adds or reorders a positional argument or an order-sensitive option, or moves one across a barrier.

Proved, for any table once it's been built:
- A whole name finds its own option. An abbreviation is completed when it fits exactly one option, and is refused otherwise.
- A line that's reported as unchanged is exactly the line that you passed.

Everything else is only tested. That includes reading and writing the shell's text, so keeping quotes and leaving all that follows `--` alone. It also includes building the table, giving each argument its role, reporting a line as unchanged when one of its names is refused, and migration. Besides examples, generated commands are compared with a plain model, and random ones are run before and after in bash and dash with `getopt`. One script rewrites lines of 200,000 arguments by a table of 1,000 options and 100 versions.
