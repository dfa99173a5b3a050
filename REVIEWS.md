# Reviews

## 2027-01-09, at 293235b

Unless it says otherwise, a line below is shell text, migrated from version 1 by README.md's table in long form.

### What was tried
All of it went through a caller that isn't committed.
- About 200 lines by hand: shell syntax, wrappers, scripts, placeholders, splits, crontab entries, and text that only resembles a run.
- 600,000 random lines and entries, in all three forms. None panicked, and rewriting a ready result again never changed it.
- 13,000 random runs with awkward values, in up to three nested scripts, alone and as entries. Each selected the same settings before and after, in bash or dash. There was no cron to try, so entries went through a model of its `%`.
- Twenty lines that each repeat one construct 100,000 times. Each took under a second.

### Bug: a missed run gets no note if it's called as `$(which backup)`
- **Input:** `backup -o a && echo /srv | xargs $(which backup) -o b`
- **Right answer:** it needs review, with a note on the `xargs` command. README.md promises one for a command that "mentions the program, and a later word begins with `-`". The line does get it with `xargs backup -o b`, and even with a space in `$(which backup )`.
- **What it did:** it's ready, with no note, as `backup --archive=a && echo /srv | xargs $(which backup) -o b`. Run in dash, that passes the program `-o b`, which version 2 doesn't have.

These are ready too, with the second run left in version 1:
- `backup -o a && ssh h "$(command -v backup) -o b"`
- `backup -o a && out=$($(which backup) -o b)`
- ``backup -o a && chronic `which backup` -o b``
- `backup -o a; python3 -c 'import subprocess; subprocess.run(["backup", "-o", "b"])'`

### Known gaps that could hurt, for the owner to decide
README.md or NOTES.md allows each of these, so none is counted as a bug. Each result is ready, with no note, unless it says otherwise.

1. **An entry can outgrow cron.** `@daily backup` with ` -v` 100 times goes from 313 bytes to 1,013. From memory, Vixie cron cuts off or rejects a command at about 1,000.
2. **An entry is read as bash reads it, but cron's default shell is sh.** `@daily backup -o a &>/dev/null -o b` becomes `@daily backup &>/dev/null --archive=b`. In dash, the program got `-o a` before, and gets no arguments after.
3. **`flock`'s options in a variable are taken for its lock file.** If the real lock file is named after the program, it's then taken for the program. In canonical form, `flock "$OPTS" ./backup backup -o a` becomes `flock "$OPTS" ./backup --archive=a backup`. With `OPTS=-n`, the first runs the job and the second doesn't. With `$OPTS` unquoted there's a note, but it only asks to check that `$OPTS` is one word, which it is.
4. **A run in an entry's input stays in the old version,** as in `@daily backup -o a; sh%backup -o b`.
5. **So does a run that an expansion hides.** Beside a plain run, that's `sudo -i $BACKUP -o b`, `A=$($BACKUP -o b)`, `zsh -c 'backup /srv $FLAGS'` and `$JOB`. With `git commit` as the program, it's also `git "$SUB" -o b`.
6. **Real redirections can be lost.** `backup -o a<in>./out -o b` becomes `backup --archive=b`.
7. **A check is dropped with an overridden value.** `backup -o "${A:?}" -o b` becomes `backup --archive=b`, so a job that stopped when `A` was unset now runs.
8. **A split can lose a count.** If a table splits a counted `-v` into a `last_wins` `--debug`, then `backup -vvv` becomes `backup --debug`.
9. **A synopsis that isn't recognized is garbled or left behind.** In canonical form, `backup [SRC -o file]` becomes `backup --archive=file] [SRC`. Under `stops_at_positional`, `backup [OPTIONS] -o a` keeps its `-o`.

### What README.md calls proved
Each sentence was read against its claims. Two said too much, since these slips left the claims of the edited functions proved. Neither slip is in the code.
- Leaving every `-` out of an entry's new command as it's written back.
- Taking an option's value away before handing the option to its split.
