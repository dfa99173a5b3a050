# Reviews

## 2027-01-09, at 293235b

Unless it says otherwise, a line below is shell text, migrated from version 1 by README.md's table in long form.

### What was tried
All of it went through a caller that isn't committed.
- About 200 lines by hand: shell syntax, wrappers, scripts, placeholders, splits, crontab entries, and text that only resembles a run.
- 600,000 random lines and entries, in all three forms. None panicked, and rewriting a ready result again never changed it.
- 13,000 random runs with awkward values, in up to three nested scripts, alone and as entries. Each selected the same settings before and after, in bash or dash. There was no cron to try, so entries went through a model of its `%`.
- Twenty lines that each repeat one construct 100,000 times. Each took under a second.

### Bug: a missed run gets no note if it's called as `$(which backup)`
- **Input:** `backup -o a && echo /srv | xargs $(which backup) -o b`
- **Right answer:** it needs review, with a note on the `xargs` command. README.md promises one for a command that "mentions the program, and a later word begins with `-`". The line does get it with `xargs backup -o b`, and even with a space in `$(which backup )`.
- **What it did:** it's ready, with no note, as `backup --archive=a && echo /srv | xargs $(which backup) -o b`. Run in dash, that passes the program `-o b`, which version 2 doesn't have.

These are ready too, with the second run left in version 1:
- `backup -o a && ssh h "$(command -v backup) -o b"`
- `backup -o a && out=$($(which backup) -o b)`
- ``backup -o a && chronic `which backup` -o b``
- `backup -o a; python3 -c 'import subprocess; subprocess.run(["backup", "-o", "b"])'`

### Known gaps that could hurt, for the owner to decide
README.md or NOTES.md allows each of these, so none is counted as a bug. Each result is ready, with no note, unless it says otherwise.

1. **An entry can outgrow cron.** `@daily backup` with ` -v` 100 times goes from 313 bytes to 1,013. From memory, Vixie cron cuts off or rejects a command at about 1,000.
2. **An entry is read as bash reads it, but cron's default shell is sh.** `@daily backup -o a &>/dev/null -o b` becomes `@daily backup &>/dev/null --archive=b`. In dash, the program got `-o a` before, and gets no arguments after.
3. **`flock`'s options in a variable are taken for its lock file.** If the real lock file is named after the program, it's then taken for the program. In canonical form, `flock "$OPTS" ./backup backup -o a` becomes `flock "$OPTS" ./backup --archive=a backup`. With `OPTS=-n`, the first runs the job and the second doesn't. With `$OPTS` unquoted there's a note, but it only asks to check that `$OPTS` is one word, which it is.
4. **A run in an entry's input stays in the old version,** as in `@daily backup -o a; sh%backup -o b`.
5. **So does a run that an expansion hides.** Beside a plain run, that's `sudo -i $BACKUP -o b`, `A=$($BACKUP -o b)`, `zsh -c 'backup /srv $FLAGS'` and `$JOB`. With `git commit` as the program, it's also `git "$SUB" -o b`.
6. **Real redirections can be lost.** `backup -o a<in>./out -o b` becomes `backup --archive=b`.
7. **A check is dropped with an overridden value.** `backup -o "${A:?}" -o b` becomes `backup --archive=b`, so a job that stopped when `A` was unset now runs.
8. **A split can lose a count.** If a table splits a counted `-v` into a `last_wins` `--debug`, then `backup -vvv` becomes `backup --debug`.
9. **A synopsis that isn't recognized is garbled or left behind.** In canonical form, `backup [SRC -o file]` becomes `backup --archive=file] [SRC`. Under `stops_at_positional`, `backup [OPTIONS] -o a` keeps its `-o`.

### What README.md calls proved
Each sentence was read against its claims. Two said too much, since these slips left the claims of the edited functions proved. Neither slip is in the code.
- Leaving every `-` out of an entry's new command as it's written back.
- Taking an option's value away before handing the option to its split.

## 2027-01-09, at c7f27a8

The code is the same as above, and that review's bug is still there. This one looked at tables, migrations and lines from documentation. As before, a line is shell text, migrated from version 1 by README.md's table in long form, unless it says otherwise.

### What was tried
All of it went through a caller that isn't committed.
- About 200 lines by hand: placeholders and templates as manuals write them, functions, `case`, commands that depend on an earlier run, programs of several words, and listed wrappers.
- 3,000 random tables with 60,000 lines, in all three forms, in scripts and as entries. They had awkward option names such as `-%` and `--it's`, renames, retirements and every kind of split. None panicked. The 43,236 ready lines were run in bash or dash, and each selected the settings that a separate model gave. Entries went through a model of cron.
- Nineteen broken or odd JSON tables. Each was refused with a reason, or worked.
- Tables of 5,000 options with 1,000 versions, 5,000 retirements or a chain of 5,000 splits, a table of 2,000 wrappers, and 200,000 calls in a row. Each took under five seconds.

### Bug 1: a placeholder with a space, `@` or `=` is garbled, and hides the next option
- **Input:** `backup <user@host> -o a`
- **Right answer:** `backup <user@host> --archive=a`, or else a note or a refusal. README.md says that what follows a `<name>` decides, and that before a space it's a placeholder. Neither it nor NOTES.md limits what the name may hold. `backup <source-dir> -o a` comes out right.
- **What it did:** it's ready, with no note, as `backup <user@host > -o a`. The placeholder has gained a space, and version 2 has no `-o`.

These are ready too:
- `backup <source dir> -o a` as `backup <source dir > -o a`. The same happens to `<répertoire>` and `<1st>`.
- `backup --output=<output file> /srv` as `backup --archive= <output file > /srv`, which parts the option from its value. The same happens to `--output=<key=value>`.

### Bug 2: a later command's `$_` gets a different word
- **Input:** `backup /srv -o a.tar && gzip "$_"`
- **Right answer:** a line that still compresses a.tar, or else a note or a refusal. In bash, `$_` is the last argument of the command before. Rule 5 of NOTES.md says of an argument that didn't need to change that "the shell expands it as it did before".
- **What it did:** it's ready, with no note, as `backup /srv --archive=a.tar && gzip "$_"`. In bash, the old line made a.tar.gz. The new one fails with `gzip: unrecognized option '--archive=a.tar'`. A change of form alone also attaches the value, as `--output=a.tar`.

### Bug 3, which changes no setting: canonical form isn't always in the table's order
- **Input:** `backup -o a -z --no-color`, in canonical form. The table has `--color`, `-o`/`--output`, `-z`/`--zip` and `--no-color`, in that order. All are `last_wins`, and the last has `"same_setting_as": "--color"`.
- **Right answer:** `backup --output=a --zip --no-color`, since README.md says "Canonical form has the options in the table's order". It may be that sentence that should change.
- **What it did:** it's ready as `backup --no-color --output=a --zip`.

### More gaps that could hurt, for the owner to decide
An owner could have wanted each of these, or README.md or NOTES.md allows it, so none is counted as a bug. Each result is ready, with no note.

1. **Listing `ssh` as a wrapper isn't safe, and nothing says so.** README.md names it as a wrapper that isn't listed, but ssh hands its words to a second shell. With `{"program": "ssh", "operands": 1}`, the line `ssh h backup -o a '&&' grep -o b log` becomes `ssh h backup '&&' grep --archive=b log`. With a stand-in for ssh, the program lost its archive, and grep failed.
2. **A split doesn't cut a value that matches a `when`.** Split `--remote` at `:` into `--host` and `--port`, and give it the parts `--host`, `--port` and `--tls` for `"when": "vault:443"`. Then `--remote vault:443` becomes `--host=vault:443 --port=vault:443 --tls`. The tests' model does the same, but README.md and NOTES.md don't mention it.
3. **A cron that turns `\\` into `\` can get an extra argument.** This is the second open question in NOTES.md. `@daily backup -o my\\ file -o b /srv` becomes `@daily backup file --archive=b /srv`. There was no cron to try it in.
4. **A program that's named with a path or an interpreter is missed when it's spelled another way.** With `/usr/bin/backup` as the program, `/usr/bin/backup -o a; backup -o b` keeps its `-o b`. With `python manage.py dump`, so does `python /srv/manage.py dump -o b` beside a plain run.
5. **A run in the program's own arguments stays in the old version,** as in `backup -o a -- backup -o b`. So do options that reach it by a pipe or an alias, as in `backup -o a; echo -o b | xargs backup` and `backup -o a; alias b=backup; b -o c`.
6. **`POSIXLY_CORRECT` isn't noticed.** In canonical form, `POSIXLY_CORRECT=1 backup /srv -v` becomes `POSIXLY_CORRECT=1 backup --verbose /srv`. GNU `getopt` read that `-v` as a positional argument.
