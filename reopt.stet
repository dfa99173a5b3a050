// Rewrites stored command lines by a table of a program's options.
//
//     options = reopt.Table(definition)
//     outcome = options.rewrite("backup -vo 'my file' /srv", :long)

pub module

import json

import ./src/crontab { CronEntry }
import ./src/definition
import ./src/pipeline { Pipeline }
import ./src/promises { are_as_read }
import ./src/report
import ./src/writing { write_items }

pub type Definition = definition.Definition
pub type Option = definition.Option
pub type Takes = definition.Takes
pub type Repeat = definition.Repeat
pub type Version = definition.Version
pub type Change = definition.Change
pub type Rename = definition.Rename
pub type Split = definition.Split
pub type Part = definition.Part
pub type Retire = definition.Retire
pub type Wrapper = definition.Wrapper
pub type TableError = definition.TableError

pub type Form = writing.Form
pub type Outcome = report.Outcome
pub type Note = report.Note
pub type Refusal = report.Refusal

// What a line is. A user's crontab entry is a schedule and a command, and a system entry has a
// user's name between the two.
pub type Kind = shell | user_entry | system_entry

// A checked table of options. Make one, and use it for any number of lines.
pub type Table { pipeline: Pipeline }

pub fn Table.new(given: Definition) -> Table fails TableError {
  Table { pipeline: Pipeline(given) }
}

// Reads a Definition. An unknown field is an error, since a misspelled one would change the table.
pub fn Table.from_json(source: [u8]) -> Table fails json.Error | TableError {
  Table(json.decode_strict<Definition>(source))
}

// Changes the form of a line that was written for `version`, which is the latest by default.
pub fn Table.rewrite(
  self,
  text: Str,
  form: Form,
  version: Str? = none,
  kind: Kind = :shell,
) -> Outcome {
  claim if result is :unchanged(same, _) { same == text }
  claim result
    == @migrate(text, form, from: version else @pipeline.latest_version(), to: version, kind: kind)

  // Each command is written with the settings that it was read with, and in the same order where
  // that matters.
  claim before write_items(items, _, _) { are_as_read(items) }

  @migrate(text, form, from: version else @pipeline.latest_version(), to: version, kind: kind)
}

// Brings a line that was written for `from` up to `to`, which is the latest version by default.
// This covers each command on the line that runs the table's program, even behind wrappers or in a
// script. If any of them is refused, none is changed.
pub fn Table.migrate(
  self,
  text: Str,
  form: Form,
  from: Str,
  to: Str? = none,
  kind: Kind = :shell,
) -> Outcome {
  claim if result is :unchanged(same, _) { same == text }

  // Shell text gets the answer of migrate_shell, which knows nothing of entries.
  claim if kind == :shell { result == @pipeline.migrate_shell(text, form, from, to) }

  // Text that isn't an entry is refused for that reason.
  claim if kind != :shell and CronEntry.read(text, kind == :system_entry) fails reason {
    result == :unchanged(text, reason)
  }

  // An entry gets its command's answer, with every note or the same reason.
  claim if kind != :shell and CronEntry.read(text, kind == :system_entry) returns entry {
    match @pipeline.migrate_shell(entry.command, form, from, to) {
      :ready(command) | :needs_review(command, _) if command.has('\n') =>
        result is :unchanged(_, :cannot_write_entry(_))
      :ready(command) =>
        result is :ready(line) and entry.with_command(command) returns same and same == line
      :needs_review(command, notes) => result is :needs_review(line, given)
        and given == notes
        and entry.with_command(command) returns same
        and same == line
      :unchanged(_, reason) => result is :unchanged(_, given) and given == reason
    }
  }

  // The schedule, the user's name, the input and the newline come back byte for byte.
  claim if kind != :shell
      and result is :ready(line) | :needs_review(line, _)
      and CronEntry.read(text, kind == :system_entry) returns entry {
    line.starts_with(entry.head) and line.ends_with(entry.input + entry.newline)
  }

  // For the proof only: this carries the last claim of `rewrite` up from migrate_shell.
  claim before write_items(items, _, _) {
    if from == (to else @pipeline.latest_version()) { are_as_read(items) }
  }

  if kind == :shell { return @pipeline.migrate_shell(text, form, from, to) }

  {
    entry = CronEntry.read(text, has_user: kind == :system_entry)
    match @pipeline.migrate_shell(entry.command, form, from, to) {
      :ready(command) => Outcome.ready(entry.with_command(command))
      :needs_review(command, notes) => :needs_review(entry.with_command(command), notes)
      :unchanged(_, reason) => :unchanged(text, reason)
    }
  } catch reason {
    :unchanged(text, reason)
  }
}
