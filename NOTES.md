# Notes

## Rules that must always hold
1. Changing a command's form never changes the settings that it selects.
2. My positional arguments and order-sensitive options all stay, in the order that I wrote them.
3. Nothing after the program's own `--` is altered.
4. If an abbreviation is ambiguous, an option is unknown, or a synopsis or a placeholder is refused, I get my whole line back byte for byte, with the reason.
5. An argument that didn't need to change is quoted as I quoted it, and the shell expands it as it did before.
6. Migrations are applied in order, and none loses a setting without telling me.
7. A split with a separator never hands a part my value with the separator still in it.
8. In a ready line, no redirection that's written against a `<name>`, in the ways that README.md lists, is lost or broken.
9. Behind any wrappers, in any followed script and under cron, each command gets the same arguments as if its text had been rewritten alone. Every other rule, here or in README.md, holds there too.
10. What surrounds a run comes back byte for byte, even where it looks like the program or its options. That's a wrapper's own words, the words after a script, and a crontab entry's schedule, its user's name, the blanks around them, its input and its newline.

## Other rules
These are the ones that neither SPEC.md nor README.md gives.

### Reading a line
- Windows quoting and single-dash long options, such as `-name`, aren't supported.
- The program may be in any folder, and may follow variable assignments, `exec`, or a keyword such as `if`. So may a wrapper or a shell. In a substitution, or inside `[[ … ]]` or `(( … ))`, a run isn't rewritten.
- The program's `--` reaches to the end of its own command. In `backup -- a; backup -v`, the second command is rewritten. A shell's `--` ends only its own options.
- An abbreviation is completed by the options of the version that the command was written for.
- A wildcard is assumed to match no file whose name begins with `-`.

### Refusals
- These are refused too: a missing or unwanted value, an option whose name comes from an expansion, a bundle that braces repeat, as in `-vo{a,b}`, an open quote, a here-document, an unquoted carriage return, a comment or `case` inside a substitution, single quotes in a quoted default that bash and sh may read differently, as in `"${A:-'}'}"`, a line continuation in the middle of `&>` or of an opening such as `$(`, and a redirection that has no target or comes between an option and its value.
- With `stops_at_positional`, an option after an argument such as `$X` or `-o $X` is refused, since `$X` may have ended the options. So is `--tag={a,b}$X`, which is two options with `$X` between them.
- Migrating to an earlier version, or from or to an unknown one, is refused.
- In a synopsis only the brackets have to be unquoted, so `['-o']` is refused too.
- If a line has several problems, the reason is the first that's found. Text that isn't an entry comes before a wrong version, and that comes before anything in the shell text.
- A redirection with no target is the reason only if the rest of the line can be read. If a run beside it has a `<…>` that may be a placeholder, a problem in that run's options is the reason instead, even in a script. So `backup --nope <my file>` is refused for its unknown option.

### Writing options
- An option with no name of the form's kind keeps the kind that it has. Short form doesn't bundle letters.
- Long and short form leave an option as it was typed if its name is already right. Canonical form also attaches its value with `=`, and puts one space before each argument up to the `--`.
- A value stays attached or separate if the shell would treat it differently the other way, so `-o ~/a` becomes `--output ~/a`. One that may be empty can keep its option out of the form, as `--color=` has no short spelling.
- A redirection among the options keeps its order with the positional arguments, and gets a space before it.

### Expansions
- A command with `$FLAGS` among its arguments is rewritten on the assumption that it holds whole arguments and no `--`, so rule 1 can't be promised for it. Nothing is dropped across it, and no option inside it is migrated.
- An option whose value may expand to several words or to none, as in `-o $OUT` or `-o *.tar`, is treated as a barrier, and needs review. Retiring it or copying its value is refused, and so is giving the value of `-o"$OUT"` to an option whose value is optional.
- If an argument may set a variable, as `${A:=a}` and `$((n += 1))` do, or two arguments vary, then each option of that command whose value the shell expands is a barrier, and retiring one whose value varies is refused. An argument varies if it sets a variable, or has a `$(`, a backquote, `$RANDOM` or `$?`. Otherwise an overridden value is dropped even if it runs a command.

### Migrations
- Overridden options are dropped before a migration, without a note.
- A value that varies, or that another argument may change, is never taken to be the same as another. So an option that has one gets a note if a migration leaves it overridden.
- The program is taken to override across a barrier. So an option that a migration leaves overridden from beyond a barrier stays and gets a note, as does one that it stops being overridden.
- A split is refused if it would lose the value, leave a part without one, or have to look inside a value that the shell expands. It won't copy a value that varies.

### Placeholders
- After `<file>`, a backquote counts as a quote, and a line continuation is skipped. The note on `<dir>/x` isn't given for a redirection's target, as in `>logs/<day>/x`.
- For a `<…>` that's refused, a `<` or `>` inside a substitution or a `${…}` doesn't count, but those of `<(`, `>(` and `<<<` do, and line continuations are skipped. Under `stops_at_positional`, `run <source dir> -v` is refused, and `run a<source dir> -v` isn't, since `a` has ended the options.
- Under `stops_at_positional`, the argument that ends the options isn't before their end. So `run <in>/dev/null -v` gets no note. It keeps its redirections, but its `-v` isn't migrated.
- A placeholder that's moved to the end of its command gets a space between it and a following `&`.

### Wrappers and scripts
- Redirections may come anywhere among a wrapper's words. If the names of several wrappers fit, as `docker` and `docker exec` do, the longest is taken.
- Behind a wrapper, a word that begins with `-` or is an assignment isn't a command's name, even if it ends with `/backup`. Nor is any word with an `=`, if the wrapper takes assignments. The `NAME` of an assignment is letters, digits and `_`, and may be quoted.
- A wrapper's value, operand or assignment may be several words or none if it has an unquoted expansion, a `"$@"` or a `{a,b}`, or is a word by itself with a wildcard. So may the value in `-u"$U"`, since `-u` takes the next word if it's empty.
- `exec` may be listed as a wrapper, to give it options.
- A table's own `flock` still takes a script after `-c`. But a table's wrapper named `sh`, `bash` or `dash` replaces that shell, and then no script is followed.
- A shell's `-o` takes the next word even from the middle of a bundle, as in `-oe pipefail`, so it has no attached value.
- A script counts as one that the outer shell expands if it has an unquoted wildcard, `~` or placeholder, or a `$'…'`.
- In a script in double quotes, what's new gets a `\` before each `$`, backquote, `"` and `\`. A line continuation among the program's arguments may be dropped or moved.

### Notes on missed runs
- For these notes, a command's name also comes after `time`, `function f` or `f()`, and what follows `&&` or `(` in `[[ … ]]` or `(( … ))` isn't a name. `{a,b}` counts as an expansion, and `~` and wildcards don't.
- An argument that ends with `/backup` is the program in a folder, unless it begins with `-`, is an assignment, or is a message. It's a message if a blank in it is followed by `/`, `.`, `~` or an expansion, so `"see /var/log/backup"` is one and `"my tools/backup"` isn't.
- A command in which no run is reached gets a note even for a mere mention behind a wrapper, so `sudo -u backup ls -l` and `sh -c 'cd /srv/backup && ls -l'` need review beside a plain run.
- A script may use the words around it if it has a `$` or a backquote, or a command named `.` or `source`. Otherwise `sh -c 'backup -v' backup -o a` is ready. A command whose script has no run and no note is checked for a missed run as a whole.

### Notes on `$_` and `POSIXLY_CORRECT`
- A change to a script is a change to the line that holds it too, so `sh -c 'backup -v' && ls "$_"` needs review. Between backquotes whose text can't be read, even a quoted `$_` counts.
- A line gets the notes on `$_` and on `POSIXLY_CORRECT` once each, however many of its scripts earn them, and after its other notes. That variable's name counts even in a comment, with a line continuation in it, or if it's only whole in the text of a script that changes.

### Crontab entries
- In an entry, a user's name is any word, and so is what follows the `@` of a schedule. An entry that has only input, as `@daily %text` does, has no command.
- Cron pairs backslashes from the left, whatever the quotes, so the `%` of `\\%` ends the command. Notes and reasons quote an entry's command as the shell gets it, with `%` for `\%`.
- Cron can't pass on a `%` after an odd number of backslashes, so a script that's put in single quotes gets `''` between them.
