// Rewrites stored command lines by a table of a program's options.
//
//     options = reopt.Table(definition)
//     outcome = options.rewrite("backup -vo 'my file' /srv", :long)

pub module

import json

import ./src/catalog { Catalog }
import ./src/crontab { CronEntry }
import ./src/definition
import ./src/draft { Draft }
import ./src/finder { Command, Finder, has_run }
import ./src/history { History, Release }
import ./src/item { Item }
import ./src/last_argument { expands_last_argument }
import ./src/line { Token, source_of, typed }
import ./src/meaning { means_the_same }
import ./src/migration { migrate_through }
import ./src/missing_target { refuse_missing_target }
import ./src/quoting { requote }
import ./src/reading { read_arguments }
import ./src/report
import ./src/scanner { joined, line_continuation }
import ./src/syntax {
  argument_of, arguments_in, may_redirect, synopsis_in, tail_of, unclear_placeholder_in,
}
import ./src/tidying { drop_overridden, in_canonical_order }
import ./src/writing { write_items }

pub type Definition = definition.Definition
pub type Option = definition.Option
pub type Takes = definition.Takes
pub type Repeat = definition.Repeat
pub type Version = definition.Version
pub type Change = definition.Change
pub type Rename = definition.Rename
pub type Split = definition.Split
pub type Part = definition.Part
pub type Retire = definition.Retire
pub type Wrapper = definition.Wrapper
pub type TableError = definition.TableError

pub type Form = writing.Form
pub type Outcome = report.Outcome
pub type Note = report.Note
pub type Refusal = report.Refusal

// What a line is. A user's crontab entry is a schedule and a command, and a system entry has a
// user's name between the two.
pub type Kind = shell | user_entry | system_entry

// A checked table of options. Make one, and use it for any number of lines.
pub type Table { finder: Finder, stops_at_positional: Bool, history: History }

pub fn Table.new(given: Definition) -> Table fails TableError {
  Table {
    finder: Finder(given),
    stops_at_positional: given.stops_at_positional,
    history: History(given),
  }
}

// Reads a Definition. An unknown field is an error, since a misspelled one would change the table.
pub fn Table.from_json(source: [u8]) -> Table fails json.Error | TableError {
  Table(json.decode_strict<Definition>(source))
}

// Changes the form of a line that was written for `version`, which is the latest by default.
pub fn Table.rewrite(
  self,
  text: Str,
  form: Form,
  version: Str? = none,
  kind: Kind = :shell,
) -> Outcome {
  claim if result is :unchanged(same, _) { same == text }
  claim result
    == @migrate(text, form, from: version else @history.latest_version(), to: version, kind: kind)

  // Each command is written with the settings that it was read with, and in the same order where
  // that matters.
  claim before write_items(items, _, _) {
    last read_arguments returned arguments and means_the_same(items, arguments.items)
  }

  name = version else @history.latest_version()
  @migrate(text, form, from: name, to: name, kind: kind)
}

// Brings a line that was written for `from` up to `to`, which is the latest version by default.
// This covers each command on the line that runs the table's program, even behind wrappers or in a
// script. If any of them is refused, none is changed.
pub fn Table.migrate(
  self,
  text: Str,
  form: Form,
  from: Str,
  to: Str? = none,
  kind: Kind = :shell,
) -> Outcome {
  claim if result is :unchanged(same, _) { same == text }

  // Shell text gets the answer of migrate_shell, which knows nothing of entries.
  claim if kind == :shell { result == @migrate_shell(text, form, from, to) }

  // Text that isn't an entry is refused for that reason.
  claim if kind != :shell and CronEntry.read(text, kind == :system_entry) fails reason {
    result == :unchanged(text, reason)
  }

  // An entry gets its command's answer, with every note or the same reason.
  claim if kind != :shell and CronEntry.read(text, kind == :system_entry) returns entry {
    match @migrate_shell(entry.command, form, from, to) {
      :ready(command) | :needs_review(command, _) if command.has('\n') =>
        result is :unchanged(_, :cannot_write_entry(_))
      :ready(command) =>
        result is :ready(line) and entry.with_command(command) returns same and same == line
      :needs_review(command, notes) => result is :needs_review(line, given)
        and given == notes
        and entry.with_command(command) returns same
        and same == line
      :unchanged(_, reason) => result is :unchanged(_, given) and given == reason
    }
  }

  // The schedule, the user's name, the input and the newline come back byte for byte.
  claim if kind != :shell
      and result is :ready(line) | :needs_review(line, _)
      and CronEntry.read(text, kind == :system_entry) returns entry {
    line.starts_with(entry.head) and line.ends_with(entry.input + entry.newline)
  }

  // `rewrite` relies on this.
  claim before write_items(items, _, _) {
    if from == (to else @history.latest_version()) {
      last read_arguments returned arguments and means_the_same(items, arguments.items)
    }
  }

  if kind == :shell { return @migrate_shell(text, form, from, to) }

  {
    entry = CronEntry.read(text, has_user: kind == :system_entry)
    match @migrate_shell(entry.command, form, from, to) {
      :ready(command) => Outcome.ready(entry.with_command(command))
      :needs_review(command, notes) => :needs_review(entry.with_command(command), notes)
      :unchanged(_, reason) => :unchanged(text, reason)
    }
  } catch reason {
    :unchanged(text, reason)
  }
}

fn Table.migrate_shell(self, text: Str, form: Form, from: Str, to: Str?) -> Outcome {
  claim if result is :unchanged(same, _) { same == text }

  // A bad name, a synopsis or an unclear placeholder in any of the program's commands, even in a
  // script, leaves the line unchanged. A bad name is the reason given.
  claim if @history.catalog_of(from) is some(known) and @finder.commands_of(text) returns commands {
    if any command in commands { @must_refuse(command, known) } { result is :unchanged(..) }
  }

  claim every Catalog.resolve(_, _) failed reason {
    result is :unchanged(_, given) and given == reason
  }

  // So does any other refusal of one of those commands.
  claim every Table.rewrite_arguments failed reason {
    result is :unchanged(_, given) and given == reason
  }

  // A command goes through just the releases that were asked for. Only tidying comes before and
  // after.
  claim before migrate_through(items, releases, _) {
    last read_arguments returned arguments
      and means_the_same(items, arguments.items)
      and identical(releases, @history.between(from, to else @history.latest_version())[1..])
  }

  claim before write_items(items, _, _) {
    last migrate_through(migrated, _, _) returned _ and means_the_same(items, migrated)
  }

  claim before write_items(items, _, _) {
    if from == (to else @history.latest_version()) {
      last read_arguments returned arguments and means_the_same(items, arguments.items)
    }
  }

  // No note of a migration is dropped.
  claim every migrate_through(_, _, left) returned _ {
    match result {
      :ready(_) => left.is_empty()
      :needs_review(_, all) => left.is_prefix_of(all)
      :unchanged(..) => true
    }
  }

  // A line isn't ready if one of the program's placeholders may be redirections, or if a command
  // has a note of its own.
  claim if result is :ready(_)
      and @history.catalog_of(from) is some(known)
      and @finder.commands_of(text) returns commands {
    every command in commands { not @is_in_doubt(command, known) }
  }

  // Nor is it ready if it has changed, and expands $_.
  claim if result is :ready(line)
      and line != text
      and @history.catalog_of(from) is some(known)
      and @finder.commands_of(text) returns commands {
    every command in commands { not expands_last_argument(command.tokens) }
  }

  // Under POSIXLY_CORRECT, getopt stops at a positional argument. So a line that may set it is only
  // ready as it was, unless the table says that the program always stops there.
  claim if result is :ready(line) and text.contains("POSIXLY_CORRECT") {
    line == text or @stops_at_positional
  }

  // A rewrite replaces only the arguments between the program's name and the end of its options,
  // and the words that hold scripts. rewrite_line claims the same of each script.
  claim if result is :ready(line) | :needs_review(line, _)
      and @history.catalog_of(from) is some(known)
      and @finder.commands_of(text) returns commands {
    @spliced(commands, write_items.calls, requote.calls, known) == line.bytes
  }

  var notes = List<Note>(), cautions = List<Note>()
  rewritten = {
    releases = @history.between(from, to else @history.latest_version())
    commands = @finder.commands_of(text)
    refuse_missing_target(commands, releases[0].catalog, @stops_at_positional)
    if not has_run(commands) { fail Refusal.program_not_found(@finder.program.title) }
    @rewrite_line(text, commands, form, releases, edit notes, edit cautions).text
  } catch reason {
    return :unchanged(text, reason)
  }

  notes.append(cautions)
  if notes.is_empty() { :ready(rewritten) } else { :needs_review(rewritten, notes) }
}

// `text` is a line or a script, and has these `commands`. `cautions` are the notes on changing it
// at all, which are given once however many scripts earn them.
fn Table.rewrite_line(
  self,
  text: Str,
  commands: [Command],
  form: Form,
  releases: [Release],
  edit notes: List<Note>,
  edit cautions: List<Note>,
) -> Draft {
  claim if succeeds and releases.size > 0 {
    every command in commands { not @must_refuse(command, releases[0].catalog) }
  }

  claim every Catalog.resolve(_, _) failed reason { fails given and given == reason }
  claim every Table.rewrite_arguments failed reason { fails given and given == reason }
  claim before migrate_through(items, given, _) {
    last read_arguments returned arguments
      and means_the_same(items, arguments.items)
      and identical(given, releases[1..])
  }

  claim before write_items(items, _, _) {
    last migrate_through(migrated, _, _) returned _ and means_the_same(items, migrated)
  }

  claim before write_items(items, _, _) {
    if releases.size == 1 {
      last read_arguments returned arguments and means_the_same(items, arguments.items)
    }
  }

  claim if succeeds {
    write_items.calls.size == run_count(commands) and requote.calls.size == script_count(commands)
  }

  claim (old notes).is_prefix_of(notes)
  claim if succeeds and releases.size > 0 {
    @spliced(commands, write_items.calls, requote.calls, releases[0].catalog) == result.text.bytes
  }

  claim if succeeds {
    every migrate_through(_, _, left) returned _ { left.is_prefix_of(notes) }
  }

  claim if succeeds and releases.size > 0 and notes.is_empty() {
    every command in commands { not @is_in_doubt(command, releases[0].catalog) }
  }

  claim if succeeds and result.text != text and cautions.is_empty() {
    (@stops_at_positional or not text.contains("POSIXLY_CORRECT"))
      and every command in commands { not expands_last_argument(command.tokens) }
  }

  var rewritten = Draft()
  for index, command in commands {
    invariant Catalog.resolve never failed
    invariant Table.rewrite_arguments never failed

    // `spliced` relies on these counts to skip the calls for what's inside a script.
    invariant write_items.calls.size == run_count(commands[..index])
    invariant requote.calls.size == script_count(commands[..index])
    invariant if releases.size > 0 {
      @spliced(commands[..index], write_items.calls, requote.calls, releases[0].catalog)
        == rewritten.text.bytes
    }

    tokens = command.tokens
    match command.destination {
      :program(start) => {
        rewritten.keep(source_of(tokens[..start]))
        rewritten.append(
          @rewrite_arguments(tokens[start..], command.ending, form, releases, edit notes)
        )
      }
      :script(at, script) => {
        :word(word) = tokens[at].content else panic("a script isn't a word")
        rewritten.keep(source_of(tokens[..at]) + tokens[at].gap)
        rewritten.append(
          requote(word, @rewrite_line(word.text, script, form, releases, edit notes, edit cautions))
        )
        rewritten.keep(source_of(tokens[at + 1..]))
      }
      else => rewritten.keep(source_of(tokens))
    }

    notes.extend(command.notes)
    rewritten.keep(command.ending)
  }

  if rewritten.text != text { @add_cautions(text, commands, edit cautions) }
  rewritten
}

fn Table.add_cautions(self, text: Str, commands: [Command], edit cautions: List<Note>) {
  if commands.any(command => expands_last_argument(command.tokens)) {
    cautions.push_unique(:last_argument)
  }

  variable = "POSIXLY_CORRECT"
  if not @stops_at_positional and (text.contains(variable) or joined(text).contains(variable)) {
    cautions.push_unique(:posixly_correct)
  }
}

// The arguments are read by the first release's options, and written by the last one's.
fn Table.rewrite_arguments(
  self,
  tokens: [Token],
  ending: Str,
  form: Form,
  releases: [Release],
  edit notes: List<Note>,
) -> Draft {
  claim if succeeds {
    not arguments_in(tokens, releases[0].catalog, @stops_at_positional).has(:bad_name)
      and synopsis_in(tokens, releases[0].catalog, @stops_at_positional) is none
      and unclear_placeholder_in(tokens, releases[0].catalog, @stops_at_positional) is none
  }

  claim every Catalog.resolve(_, _) failed reason { fails given and given == reason }
  claim before write_items(items, known, wanted) {
    identical(known, releases[releases.size - 1].catalog)
      and wanted == form
      and last read_arguments returned arguments
      and arguments.items.map(argument_of)
        == arguments_in(tokens, releases[0].catalog, @stops_at_positional)
      and if releases.size == 1 { means_the_same(items, arguments.items) }
  }

  claim if succeeds {
    write_items.calls.size == 1
      and write_items.calls[0].result is some(written)
      and result.text == with_tail(
        written,
        typed(tail_of(tokens, releases[0].catalog, @stops_at_positional)),
        ending,
      )
  }

  claim if succeeds {
    every migrate_through(_, _, left) returned _ { left.is_prefix_of(notes) }
  }

  claim (old notes).is_prefix_of(notes)
  claim if succeeds and may_redirect(tokens, releases[0].catalog, @stops_at_positional) {
    not notes.is_empty()
  }

  arguments = read_arguments(tokens, releases[0].catalog, @stops_at_positional)
  for at, token in tokens[..arguments.end] {
    invariant if notes.is_empty() {
      every done in tokens[..at] { not (done.content is :word(word) and word.may_redirect) }
    }

    if token.content is :word(word) and word.may_redirect { notes.push(:may_redirect(word.source)) }
  }

  // This comes first, or retiring an option would revive the ones that it overrode.
  var items = drop_overridden(arguments.items).kept
  migrate_through(edit items, releases[1..], edit notes)

  last = releases[releases.size - 1].catalog
  notes.append(items.filter_map(item => expansion_note(item, last)))
  if form == :canonical { items = in_canonical_order(items) }
  written = write_items(items, last, form)
  gap: Str = if arguments.tail.is_empty() { gap_before_ending(written, ending) } else { "" }

  var draft = Draft()
  draft.replace(source_of(tokens[..arguments.end]), written + gap)
  draft.keep(arguments.tail)
  draft
}

// A placeholder that has been moved to the end needs a space, since <file>& is redirections.
fn gap_before_ending(arguments: Str, ending: Str) -> Str {
  claim result == "" or (result == " " and ending.starts_with("&"))

  if not ending.starts_with("&") { return "" }
  var rest = arguments
  while rest.strip_suffix(line_continuation) is some(earlier) {
    decreases rest.size

    rest = earlier
  }

  if rest.ends_with(">") and not rest.ends_with("\\>") { " " } else { "" }
}

fn expansion_note(argument: Item, known: Catalog) -> Note? {
  match argument.kind {
    :option(use) if use.may_spill(known.entry(use.id)) => :uncertain_value(use.description())
    :verbatim(source) if argument.role == :barrier => :may_hide_arguments(source)
    else => none
  }
}

spec fn Table.must_refuse(self, command: Command, known: Catalog) -> Bool {
  opaque

  match command.destination {
    :program(start) => {
      arguments_in(command.tokens[start..], known, @stops_at_positional).has(:bad_name)
        or synopsis_in(command.tokens[start..], known, @stops_at_positional) is not none
        or unclear_placeholder_in(command.tokens[start..], known, @stops_at_positional) is not none
    }
    :script(_, script) => any inner in script { @must_refuse(inner, known) }
    else => false
  }
}

spec fn Table.is_in_doubt(self, command: Command, known: Catalog) -> Bool {
  opaque

  not command.notes.is_empty() or match command.destination {
    :program(start) => may_redirect(command.tokens[start..], known, @stops_at_positional)
    :script(_, script) => any inner in script { @is_in_doubt(inner, known) }
    else => false
  }
}

// The commands as they were typed, except that each of the program's has the next of the `written`
// texts in place of the arguments before its tail, and each script has the next of the `quoted`
// words. The calls for what's inside a script are skipped. It's none unless there's one call for
// each.
spec fn Table.spliced(
  self,
  commands: [Command],
  written: [CallOf<write_items>],
  quoted: [CallOf<requote>],
  known: Catalog,
) -> [u8]? {
  last = commands.last()
    else return if written.is_empty() and quoted.is_empty() { some([]) } else { none }
  earlier = commands[..commands.size - 1]
  match last.destination {
    :program(start) => {
      arguments = try written.last()?.result
      (try @spliced(earlier, written[..written.size - 1], quoted, known))
        + typed(last.tokens[..start])
        + with_tail(
          arguments,
          typed(tail_of(last.tokens[start..], known, @stops_at_positional)),
          last.ending,
        )
        + last.ending
    }
    :script(at, script) => {
      runs = written.size - run_count(script)
      scripts = quoted.size - script_count(script) - 1
      if runs < 0 or scripts < 0 { return none }
      word = try quoted.last()?.result
      (try @spliced(earlier, written[..runs], quoted[..scripts], known))
        + typed(last.tokens[..at])
        + last.tokens[at].gap
        + word.text
        + typed(last.tokens[at + 1..])
        + last.ending
    }
    else => (try @spliced(earlier, written, quoted, known)) + typed(last.tokens) + last.ending
  }
}

spec fn run_count(commands: [Command]) -> Int {
  claim result >= 0

  last = commands.last() else return 0
  run_count(commands[..commands.size - 1]) + match last.destination {
    :program(_) => 1
    :script(_, script) => run_count(script)
    else => 0
  }
}

spec fn script_count(commands: [Command]) -> Int {
  claim result >= 0

  last = commands.last() else return 0
  script_count(commands[..commands.size - 1])
    + if last.destination is :script(_, script) { 1 + script_count(script) } else { 0 }
}

spec fn with_tail(arguments: Str, tail: [u8], ending: Str) -> [u8] {
  arguments + if tail.is_empty() { gap_before_ending(arguments, ending).bytes } else { tail }
}
