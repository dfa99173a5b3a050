// Rewrites stored command lines by a table of a program's options.
//
//     options = reopt.Table(definition)
//     outcome = options.rewrite("backup -vo 'my file' /srv", :long)

pub module

import ./src/catalog { Catalog }
import ./src/definition
import ./src/item { Item }
import ./src/line { Token, source_of, split_commands }
import ./src/program { Program }
import ./src/reading { read_arguments }
import ./src/report
import ./src/tidying { in_canonical_order, without_overridden }
import ./src/writing { write_items }

pub type Definition = definition.Definition
pub type Option = definition.Option
pub type Takes = definition.Takes
pub type Repeat = definition.Repeat
pub type TableError = definition.TableError

pub type Form = writing.Form
pub type Outcome = report.Outcome
pub type Note = report.Note
pub type Refusal = report.Refusal

// A checked table of options. Make one, and use it for any number of lines.
pub type Table { program: Program, stops_at_positional: Bool, catalog: Catalog }

pub fn Table.new(given: Definition) -> Table fails TableError {
  Table {
    program: Program(given.program),
    stops_at_positional: given.stops_at_positional,
    catalog: Catalog(given.options),
  }
}

// Rewrites each command on the line that runs the table's program. If any of them is refused,
// none is changed.
pub fn Table.rewrite(self, text: Str, form: Form) -> Outcome {
  var notes = List<Note>()
  rewritten = @rewrite_line(text, form, edit notes) catch reason { return :unchanged(text, reason) }
  if notes.is_empty() { :ready(rewritten) } else { :needs_review(rewritten, notes) }
}

fn Table.rewrite_line(self, text: Str, form: Form, edit notes: List<Note>) -> Text fails Refusal {
  var rewritten = "", is_found = false
  for command in split_commands(text) {
    if @program.arguments_start(command.tokens) is some(start) {
      is_found = true
      rewritten.add(source_of(command.tokens[..start]))
      rewritten.add(@rewrite_arguments(command.tokens[start..], form, edit notes))
    } else {
      source = source_of(command.tokens)
      if @program.may_be_run_by(command.tokens) { notes.push(:not_rewritten(source.trim())) }
      rewritten.add(source)
    }

    rewritten.add(command.ending)
  }

  if not is_found { fail :program_not_found(@program.title) }
  rewritten
}

fn Table.rewrite_arguments(self, tokens: [Token], form: Form, edit notes: List<Note>) -> Text {
  arguments = read_arguments(tokens, @catalog, @stops_at_positional)
  notes.append(arguments.items.filter_map(item => expansion_note(item, @catalog)))
  var items = without_overridden(arguments.items)
  if form == :canonical { items = in_canonical_order(items) }
  write_items(items, @catalog, form) + arguments.tail
}

fn expansion_note(argument: Item, known: Catalog) -> Note? {
  match argument.kind {
    :option(use) if use.may_spill(known.entry(use.id)) => :may_hide_arguments(use.description())
    :verbatim(source) if argument.role == :barrier => :may_hide_arguments(source)
    else => none
  }
}
