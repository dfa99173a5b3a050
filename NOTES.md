# Notes

## Open questions
- **What is a stored command line?** SPEC.md doesn't say. It's taken to be text for a POSIX shell or bash, whose options are read as GNU `getopt_long` reads them. Windows quoting and single-dash long options, such as `-name`, aren't supported.
- **What about `$FLAGS` among the arguments?** Its text can't be known, so rule 1 can't be promised for it. Refusing would shut out most saved jobs. So the command is rewritten on the assumption that `$FLAGS` holds whole arguments and no `--`, nothing is moved or overridden across it, and the result is marked for review.

## Rules that must always hold
1. Changing a command's form never changes the settings that it selects.
2. My positional arguments and order-sensitive options all stay, in the order that I wrote them.
3. Nothing after a command's `--` is altered.
4. If an abbreviation is ambiguous or an option is unknown, I get my whole line back unchanged, with the reason.
5. An argument that didn't need to change is quoted as I quoted it, and the shell expands it as it did before.
6. Migrations are applied in order, and none loses a setting without telling me.
