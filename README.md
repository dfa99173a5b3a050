# reopt

reopt is a Stet package for command lines that have been saved in jobs, crontabs and documentation, and that outlive the options they were written for. You give it a table of a program's options and of how they changed between versions. It rewrites a line into long, short or canonical form, and migrates it when options are renamed, split or retired. It runs nothing and expands nothing.

## Migrating a line

Add the package to your project with `stet add PATH/TO/THIS/FOLDER tools/reopt`. Then put this in src/main.stet, and run it with `stet run`. Its table says that version 2 of `backup` renamed `--output` to `--archive`.

```stet
import tools/reopt

const table_json = `
  {
    "program": "backup",
    "version": "1",
    "options": [
      {"names": ["-v", "--verbose"], "repeat": "accumulates"},
      {"names": ["-o", "--output"], "repeat": "last_wins", "takes": "value"}
    ],
    "later_versions": [
      {"name": "2", "changes": [{"rename": {"option": "--output", "to": ["-a", "--archive"]}}]}
    ]
  }
  `

fn main() {
  options = reopt.Table.from_json(table_json)
  match options.migrate("backup -vo old.tar --out 'my files.tar' /srv -- -v", :long, from: "1") {
    :ready(line) => Console.print(line)
    :needs_review(line, notes) => {
      Console.print(line)
      for note in notes { Log.line("{note}") }
    }
    :unchanged(_, reason) => Log.line("left as it was: {reason}")
  }
}
```

That prints `backup --verbose --archive='my files.tar' /srv -- -v`. The bundle `-vo` is unpacked, `--out` is completed and renamed, and `old.tar` is dropped because the later value overrides it. The quotes stay, and so does everything after the `--`.

A call has one of three outcomes:
- `:ready` gives you the new line.
- `:needs_review` gives you the new line with notes for a person, as when a retired option was removed.
- `:unchanged` gives you your own line back with the reason, as when an option is unknown.

[demo/](demo/main.stet) has a longer example, with a split and a retirement.

## What's proved, and what's only tested

The proofs start once the table has been built, and a line's words and its runs of the program have been found. From there, these hold for every call that returns:
- A refused line comes back exactly as you passed it. An unknown option or an ambiguous abbreviation among a run's options refuses the whole line.
- Only the program's arguments before the end of its options are replaced, along with any word that holds a script. The rest of the shell text is copied byte for byte, though a `&` may get a space before it. A crontab entry keeps its schedule, its user's name and its input.
- Between reading a run's arguments and writing them, a change of form keeps the same settings in force. It keeps the positional arguments and order-sensitive options in their order.
- A migration applies the splits and retirements of just the versions that you asked for, in order. It keeps the positional arguments in their order, and each use of a retired option that's in force is removed with a note.

The jobs on either side of those are only tested:
- Building the table is only tested, and that includes renaming options and choosing a split's parts.
- Reading shell text and crontab schedules is only tested, and so is finding runs behind wrappers and in scripts.
- Reading an option's value, and writing options back with the right names and quotes, are only tested.
- It's only tested that a good line is accepted, and that a run which can't be rewritten gets a note.

The tests compare random tables with plain models, and run random lines in bash and dash before and after a migration. [The proofs and tests in detail](#the-proofs-and-tests-in-detail) says exactly where each proof stops.

## Limits

These are the main cases in which a line can be ready and still be wrong:
- A wrapper that hands its words to another shell, such as `ssh`, isn't safe to list in the table. That shell reads them again, so a quoted `'&&'` ends the command there, while reopt takes what follows for the program's arguments.
- Crontab entries and `sh -c` scripts are read as bash reads them, like any other line. So the words after `&>` mean something else under sh, where they aren't the program's arguments. Bash and sh also differ on `10>` and `$'…'`.
- A quoted expansion counts as a wrapper's operand even if it holds an option. So `flock "$OPTS" ./backup backup -o a` is misread, and its lock file is taken for the program.
- A program that the table names with a path or an interpreter is found only by that spelling. If it's `/usr/bin/backup`, then `backup -o a` isn't a run of it.
- Options that come by a pipe or an alias aren't seen, as in `echo -o b | xargs backup`. Nor is a run among the program's own arguments, or one whose subcommand is an expansion.
- Splitting a counted option into a `last_wins` one loses the count, so `-vvv` may become a single `--debug`.
- An overridden `${A:?}` is dropped with its check, so `backup -o "${A:?}" -o b` no longer stops when `A` is unset.

The rest of this page is for reference. It gives each rule with any smaller limits of its own, and [NOTES.md](NOTES.md) has the finest points.

## Calls

| Call | What it does |
|-|-|
| `Table.from_json(source)`, `Table(definition)` | Checks a table, given as JSON or as a `Definition` record with the same fields. It fails if the table has a mistake. |
| `options.rewrite(line, form, version, kind)` | Changes a line's form. `version` is the one that it was written for, and is the latest if you leave it out. |
| `options.migrate(line, form, from, to, kind)` | Also applies the changes after version `from`, up to `to` or the latest. |

In the last two, `kind` says whether the line is shell text, which is the default, or a [crontab entry](#crontab-entries). An unchanged line is still in its old version. Notes and reasons are cases that you can match or print, and [src/report.stet](src/report.stet) lists them.

Every form unpacks bundles, completes abbreviations and drops overridden settings. For `backup /srv -o a --out b -vv`:

| Form | Result |
|-|-|
| `:long` | `backup /srv --output=b --verbose --verbose` |
| `:short` | `backup /srv -o b -v -v` |
| `:canonical` | `backup --verbose --verbose --output=b /srv` |

Canonical form has the options in the table's order, and then the positional arguments and order-sensitive options in their own order. Options that share a setting by `same_setting_as` keep their own order too, at the place of the first in the table. It keeps your quotes, as the other forms do.

## The table

`program` is the words that a command begins with, such as `backup` or `git commit`. `options` are those of the oldest `version`. Set `stops_at_positional` if the first positional argument ends the options, as it does for `xargs`. An option has:

- `names`: short and long ones. A rewrite uses the first of each kind.
- `takes`: `no_value` (the default), `value`, or `optional_value`, which has to be attached.
- `repeat`, which is one of these:
  - `last_wins` overrides every earlier use of its setting.
  - `accumulates` counts each time, like `-v -v`.
  - `ordered` keeps its place among positional arguments and other ordered options, like `--exclude`.
  - `barrier` keeps its place among everything, and nothing is dropped for being overridden across it, like a `--config` that's loaded on the spot.
- `same_setting_as`: an earlier option that sets the same thing, as `--color` is for `--no-color`.

Each of `later_versions` has a `name` and a list of `changes`, which are applied in order:

| Change | Example |
|-|-|
| Add an option | `{"add": {"names": ["--host"], "repeat": "last_wins", "takes": "value"}}` |
| Rename one, listing all its new names | `{"rename": {"option": "--output", "to": ["-o", "--archive"]}}` |
| Retire one, which removes it with a note | `{"retire": {"option": "--tape", "advice": "use --archive"}}` |
| Split one into flags and fixed values | `{"split": {"option": "--best", "into": [{"option": "--zip"}, {"option": "--level", "value": "9"}]}}` |
| Copy its value to each part | `{"split": {"option": "--wait", "into": [{"option": "--read-wait"}, {"option": "--write-wait"}]}}` |
| Cut its value up | `{"split": {"option": "--remote", "separator": ":", "into": [{"option": "--host"}, {"option": "--port"}]}}` |
| Choose parts by its value | `{"split": {"option": "--color", "into": [{"option": "--plain", "when": "never"}, {"option": "--color"}]}}` |

A split's parts have to be in the table already. The old option is removed, unless it's one of them.

A `separator` cuts the value into one piece for each chosen part that takes a value and has no fixed one, even if a `when` chose them. The wrong number of pieces is refused. If no chosen part needs a piece, a value that matches a `when` is still accepted.

## Wrappers and scripts

A run is followed through these wrappers, each of which may stand wherever the program may, in any folder:

| Wrapper | Flags | Options with a value | Then |
|-|-|-|-|
| `sudo` | `-E -H -n` | `-u --user -g` | assignments |
| `env` | `-i` | `-u -C` | assignments |
| `nice` | `-0` to `-9` | `-n --adjustment` | |
| `ionice` | `-t` | `-c -n` | |
| `timeout` | `--foreground --preserve-status` | `-k -s --signal` | one operand |
| `flock` | `-n --nonblock -s -x` | `-w -E` | one operand |
| `time` | `-p` | | |
| `nohup`, `command` | | | |

A wrapper's options come first, with bundles and attached or separate values, and a `--` ends only those. Next come its operands, any `NAME=value` assignments that it allows, and the command, which may be another wrapper. An expansion in a value, an operand or an assignment counts as one word. If it may be several or none, as in `flock $LOCK backup -v`, the run behind it is rewritten and needs review.

A table may list more, or replace a built-in one by using its name:

```json
"wrappers": [{"program": "docker exec", "flags": ["-i", "-t"], "values": ["-u"], "operands": 1, "assignments": false}]
```

Only `program` is required. A bad or repeated option name, an empty or repeated wrapper name, or a negative count is a mistake in the table. The table's own program is never taken for a wrapper or a shell.

**A script** is the first operand of `sh`, `bash` or `dash` with `-c`, whose other options may be `-e -l -u -x` and `-o NAME`. One also follows `-c` after `flock`'s operand. It's rewritten as a line of its own, and its notes and refusals are the whole line's. The words after it aren't rewritten.

A script that needs no change stays as it was typed. One in a single pair of quotes keeps them, and only the program's arguments differ, escaped to suit. Any other that changes is written in single quotes, so `sh -c backup\ -v` becomes `sh -c 'backup --verbose'`.

**Following stops** at each of these, and a run beyond it is one that can't be rewritten, as below:
- A wrapper or a shell that isn't listed, as in `ssh host backup -v` or `zsh -c 'backup -v'`.
- An option that isn't listed, is abbreviated or comes from an expansion, as in `sudo -i`, `command -v`, `bash --login` or `sudo $OPTIONS`.
- A script that the outer shell expands, as in `sh -c "backup -o $OUT"`.
- A script that can't be read as shell text, such as one with a here-document or an open quote. But a refused placeholder refuses the line even if its `>` has no target, as in `sh -c 'backup <source dir>'`.

## Crontab entries

| `kind` | The line is |
|-|-|
| `:shell` | Shell text |
| `:user_entry` | A schedule and a command |
| `:system_entry` | A schedule, a user's name and a command |

With the table at the top of this page:

```stet
options.migrate("0 2 * * * backup -vo a /srv", :long, from: "1", kind: :user_entry)
// :ready("0 2 * * * backup --verbose --archive=a /srv")

options.migrate(`@daily root backup -o "$(date +\%F)"`, :long, from: "1", kind: :system_entry)
// :ready(`@daily root backup --archive="$(date +\%F)"`)
```

An entry is one line of a crontab for Vixie cron, and may end with a newline. After any blanks comes its schedule, which is five fields or one word that begins with `@`. A field has only ASCII letters, digits, `*`, `,`, `-` and `/`, and the first begins with a digit or `*`. Their values aren't checked. Anything else, such as a comment, `MAILTO=me`, a blank line, several lines or an entry with no command, is unchanged with the reason `:not_an_entry`.

The command that cron runs is rewritten as shell text, with its wrappers, scripts, notes and refusals. The schedule, the user's name and the blanks around them come back as they were, and never cause a note.

**A `%`** is read as cron reads it. The first that isn't escaped ends the command, even in quotes, and the rest of the line is the job's input, which is kept and isn't searched for runs. The shell gets `\%` as `%`, and each `%` in the new command is written as `\%`. An entry is refused if a migration would put a newline in it. Its length isn't checked against any limit that your cron has.

**A `\\`** is taken to reach the shell as it is, since crontab(5) gives a backslash no meaning except before `%`. That's a limit: a cron that turns `\\` into `\` may see other words in an entry that has one, and there's no note. Under such a cron, `backup -o my\\ file -o b` has no positional argument, but its rewrite has `file`.

## What a line can hold

A line, or an entry's command, is text for a POSIX shell or bash, and options are read as GNU `getopt_long` reads them. Each command on it that begins with the program, or reaches it through wrappers and scripts, is rewritten. Other commands, variable assignments, redirections and comments are kept. An argument such as `$FLAGS` can't be seen into, so nothing is moved across it, and the line needs review. Values also stay where they are if expanding one may change another, as in `-t "${D:=a}" -o "$D"`.

The text can't always settle what was meant, so these rules are simple, and each has a limit.

**A synopsis,** such as `backup [-o file]`, is refused. That's any line where a positional argument of the program begins with one or more unquoted `[`, followed by `-` or by nothing. It includes the argument that ends the options under `stops_at_positional`, but nothing after that or after `--`, and no option's value. So the wildcard `[-_]*` is refused too, and a synopsis that's written another way, as in `backup [SRC -o file]` or `backup {-v|-o file}`, isn't recognized.

**A run that can't be rewritten** is left as it is, and a line with no other run is refused. Otherwise, a command gets a note in these cases:
- It mentions the program, and a later word begins with `-` or the next one is an expansion, as in `ssh host backup -v` or `zsh -c 'backup $FLAGS'`. It's still mentioned if a redirection, a backquote or one of `) ] , ; | &` directly follows its name, with or without a closing quote between. That's `xargs $(which backup) -o a` and `["backup", "-o", "a"]`, but not `rsync x backup:/srv -v`. Words are parted by blanks, so there's no note on `["backup","-o","a"]`.
- Its name has an expansion after any folder, and an argument begins with `-` or with an expansion, quoted or not. That includes the name that's due after its wrappers. So it's `$BACKUP -o a` and `sudo $BACKUP -o a`, and also `$CC -o a`, but not `$BIN/cc -o a` or `$EDITOR notes`.
- One of its arguments is the program's name, alone or in a folder, followed by any subcommand, and any later argument begins with an expansion, quoted or not. That's `sudo -i backup /srv $FLAGS`, but not `echo "backup failed on $HOST"`.

The last two don't look inside a substitution or a script that isn't followed. So there's no note on `A=$($BACKUP -o a)` or `zsh -c 'backup /srv $FLAGS'`. Nor is there on `sudo -i $BACKUP -o a`, or on a `$JOB` that holds a whole command.

In a script that's followed, each command is checked by itself, as on any line. So are the words around the script if it may use them, as in `sh -c 'backup -v; "$@"' sh backup -o a`.

**`$_`** is bash's name for the last argument of the command before, which a rewrite may change, as in `backup /srv -o a.tar && gzip "$_"`. If a line changes and the shell expands `$_` anywhere in it, it's rewritten with one note. That includes `${_}` and `${_%.tar}`, but not `$_x` or `'$_'`. A script that's followed is judged as a line of its own. A `$_` on a later line that you pass separately isn't seen, and nor is one that's quoted for `eval` or for a script that isn't followed.

**`POSIXLY_CORRECT`** makes GNU `getopt` stop at the first positional argument, so it doesn't read the `-v` of `POSIXLY_CORRECT=1 backup /srv -v` as an option. If a line or an entry's command changes and holds that text anywhere, it's rewritten as usual, with one note. A table with `stops_at_positional` gets no such note. A variable that's set outside the line isn't seen, as when it's in your environment or on another line of the crontab.

**`<name>`** is a placeholder in documentation, and a shell would read it as two redirections. The names that are read begin with an ASCII letter, and have only those, digits and `_ - . : / |`, as `<source-dir>` does. What directly follows one decides:
- Before a letter, a digit, `_`, `>`, `&`, `$`, `~` or a quote, it's redirections, as in `<in>>log`. So `<dir>$X` is too, and `<file>&& ls` is refused.
- Before `/`, it could be either. It's read as a placeholder, and the word gets a note if it's one of the program's arguments before the end of the options, even if it's then dropped.
- Before anything else, it's a placeholder, with no note. So real redirections such as `<in> out`, `<in>./out` and `<in>|out` are misread, and may be moved or dropped. Write `<in >./out` instead.

**Other names are refused,** with a reason that quotes the `<…>`. That's `<user@host>`, `<source dir>`, `<répertoire>` and `<1st>`, and any other unquoted `<` among the program's arguments, before the end of its options, if all of these hold:
- A letter, a digit or a non-ASCII character directly follows it.
- The command's next unquoted `<` or `>` is a `>`.
- What's between them doesn't end with a blank, an `&`, or a blank and a number.
- What follows the `>` doesn't make it redirections, by the first rule above.

So real redirections such as `<in.1 -v> out` are refused too. **The rest are taken for redirections,** with no note. That includes `<file 1>`, `<_name>` and `<a b|c>`, so such a placeholder may be garbled, and an option after it may be left in the old version.

## The proofs and tests in detail

The proofs start once the table has been built, and a line's words, runs and scripts have been found. They cover runs behind wrappers and in scripts too, and they're about calls that return.

**Proved of every call to `rewrite` and `migrate`:**
- Text that's reported as unchanged is exactly what you passed.
- An option's whole name finds that option, and an abbreviation is completed only if it fits exactly one. Any other name before the end of the options leaves the whole line unchanged. The reason gives that name, unless another problem was found first.
- A positional argument that opens a synopsis, up to the end of the options, leaves the whole line unchanged.
- So does a `<…>` with a name that's refused, before the end of the options. Telling which names those are is only tested, and so is that the reason quotes it.
- If one run is refused for any other reason, the whole line is unchanged, with that reason.
- A line isn't ready if any of its commands has a note on a missed run or on a wrapper's word. Nor is it ready if the program has a placeholder with a `/` after it, before the end of the options.
- A line that changes isn't ready if a `$_` was found in one of its own commands. Finding it is only tested, and so is the note for one in a script.
- A line that changes isn't ready if it holds the text `POSIXLY_CORRECT`, unless the table has `stops_at_positional`. That it gets just one note is only tested.
- Only two things in a line or a script are replaced: the program's arguments up to the end of its options, and a word that holds a script. A space may be added between those arguments and a `&`. All the rest is copied byte for byte, including the `--` and what follows it. A `--` that's an option's value doesn't end the options, and with `stops_at_positional` a positional argument does.
- Options are read once each and in order, by the rules of `getopt_long` in [src/syntax.stet](src/syntax.stet). Each gets the repeat behavior that the table gives it, unless the shell expands its value. Then it may be a barrier, and always is if the value may be several words.
- Positional arguments and redirections are written as they were typed.

The next two lists are about what happens to a run's arguments after they're read and before they're written.

**Proved of `rewrite`:**
- The same uses of each setting are in force, at each barrier and at the end.
- No positional argument or order-sensitive option is lost, added, reordered or moved across a barrier.

**Proved of `migrate`:**
- The splits and retirements of just the versions that you asked for are applied, once each and in order. Dropping overridden options before them, and sorting after them, keep settings and order as in `rewrite`.
- Positional arguments all stay, in order. So do the order-sensitive options that aren't retired, split, or a part of a split.
- Each use of a retired option that's in force is removed with a note. Each use of a split one has its parts where it stood.
- A split with a separator gives no part a value that has the separator in it, other than one that the table fixes for that part. That the right piece goes to each part is only tested.
- A split passes on a value whole if the shell expands it, and doesn't copy one that has a `$(` or a backquote, or may be several words. That the split is handed the value that you typed is only tested.
- An option that a change leaves overridden before the next barrier gets a note, unless it's `last_wins` and is overridden by the same option with the same value.
- Every note that a migration makes reaches you, unless the line is refused.

**Proved of crontab entries,** once the end of the schedule and the user's name has been found:
- The schedule, the user's name, the job's input and the newline come back byte for byte.
- Text of several lines is refused, and an entry's command ends at the first `%` that isn't escaped.
- That command is rewritten just as shell text is, with the same notes or reason, except that the entry is refused if the new command has a newline. So the lists above hold for the command until it's written back into the entry. That cron then gives the shell exactly the new command is only tested.
- A line that's given as shell text is never read as an entry.

Every call also checks that cron will end the new command just where the job's input begins, and panics if it wouldn't.

**Only tested:**
- Telling a schedule from other text is only tested, as are finding where it and the user's name end, and writing the new command back with its `%`s escaped. Random entries are compared with a plain model of cron, and none is run by a real one.
- Reading shell text is only tested. That covers where a word ends, what it is without its quotes, and whether it may expand, be several words, affect another word or open a synopsis. The same goes for telling placeholders from redirections and seeing what follows one, which commands run the program, and which expansions are barriers.
- Following wrappers and shells is only tested. That covers where their own words end, which of those may be several words, and which word is a script.
- Putting a script back in its word is only tested. That covers whether the word stands for the rewritten script, keeps its quotes and its other escapes, and stays as typed if it needs no change.
- Finding an option's value is only tested, as is writing an option with its name, value and quotes. So it isn't proved that the new line reads back as the arguments that were written.
- Building the table is only tested. That includes checking its wrappers, adding and renaming options, and turning changes into splits and retirements.
- It's only tested which parts and literal values a split gives, and that a value such as `~/a` or `"$RANDOM"` may differ from one that's typed the same.
- The notes on an option that a migration overrides or brings back from beyond a barrier are only tested.
- It's only tested that a good line is accepted, that overridden options are gone from it and that canonical form is sorted. The notes on expansions and on missed runs are only tested too, as is the word that the note on a placeholder names.

Besides examples, random tables with random versions are compared with a plain model of rewriting and migration. Random lines are run before and after both, in bash and dash with `getopt`. That test lets a line differ if it's marked for review because a value may be empty, or may hold an option that wasn't migrated. Whole lines, with assignments, tests, nested substitutions, indirect runs and line continuations, are run in both shells too, to see that each command gets the same arguments. So are redirections that look like placeholders, to see that a ready line reads and writes what it did. Some 2,000 lines with a `$_` or something like one are run in bash, to see that just those that it expands get the note. Random runs are put behind real wrappers and in nested scripts with five kinds of quoting, to see that they get what they would if they'd been migrated alone. That leaves out `sudo` and `time`, which only have examples. One script rewrites lines of 200,000 arguments by a table of 1,000 options and 100 versions.

Indexes and a few internal assumptions are checked at run time, so a bug there would panic.

## Finding your way in the code

[reopt.stet](reopt.stet) has the public calls. [src/pipeline.stet](src/pipeline.stet) takes a line through these stages, and its claims are the promises about a whole line:
1. `line`, `word`, `scanner` and `placeholder` split the text into commands and words.
2. `finder` follows each command through wrappers and scripts, and `missed_runs` guesses at the runs that it couldn't reach.
3. `missing_target` refuses a redirection that has no target.
4. `rewriter` takes each run through `reading`, `tidying`, `migration` and `writing`, and puts the line back together.

The spec functions in `promises`, `syntax` and `meaning`, and the models in tests/, say the same things as that code in another way. They check it only while they stay apart from it. The scripts in test/ run the package at full size and against real shells, and test/support/ has the helpers that they share with the other tests.
