// Takes shell text through each stage: finding its runs, refusing it or rewriting them, and making
// the outcome.
import ./catalog { Catalog }
import ./definition { Definition, TableError }
import ./finder { Finder, has_run }
import ./history { History }
import ./last_argument { expands_last_argument }
import ./meaning { means_the_same }
import ./migration { migrate_through }
import ./missing_target { refuse_missing_target }
import ./promises { is_in_doubt, must_refuse, spliced }
import ./quoting { requote }
import ./reading { read_arguments }
import ./report { Outcome, Refusal }
import ./rewriter { Notes, Rewriter }
import ./writing { Form, write_items }

pub type Pipeline { finder: Finder, stops_at_positional: Bool, history: History }

pub fn Pipeline.new(given: Definition) -> Pipeline fails TableError {
  Pipeline {
    finder: Finder(given),
    stops_at_positional: given.stops_at_positional,
    history: History(given),
  }
}

pub fn Pipeline.latest_version(self) -> Str { @history.latest_version() }

pub fn Pipeline.migrate_shell(self, text: Str, form: Form, from: Str, to: Str?) -> Outcome {
  claim if result is :unchanged(same, _) { same == text }

  // A bad name, a synopsis or an unclear placeholder in any of the program's commands, even in a
  // script, leaves the line unchanged. A bad name is the reason given.
  claim if @history.catalog_of(from) is some(known) and @finder.commands_of(text) returns commands {
    if any command in commands { must_refuse(command, known, @stops_at_positional) } {
      result is :unchanged(..)
    }
  }

  claim every Catalog.resolve(_, _) failed reason {
    result is :unchanged(_, given) and given == reason
  }

  // So does any other refusal of one of those commands.
  claim every Rewriter.rewrite_arguments failed reason {
    result is :unchanged(_, given) and given == reason
  }

  // A command goes through just the releases that were asked for. Only tidying comes before and
  // after.
  claim before migrate_through(items, releases, _) {
    last read_arguments returned arguments
      and means_the_same(items, arguments.items)
      and identical(releases, @history.between(from, to else @history.latest_version())[1..])
  }

  claim before write_items(items, _, _) {
    last migrate_through(migrated, _, _) returned _ and means_the_same(items, migrated)
  }

  claim before write_items(items, _, _) {
    if from == (to else @history.latest_version()) {
      last read_arguments returned arguments and means_the_same(items, arguments.items)
    }
  }

  // No note of a migration is dropped.
  claim every migrate_through(_, _, left) returned _ {
    match result {
      :ready(_) => left.is_empty()
      :needs_review(_, given) => left.is_prefix_of(given)
      :unchanged(..) => true
    }
  }

  // A line isn't ready if one of the program's placeholders may be redirections, or if a command
  // has a note of its own.
  claim if result is :ready(_)
      and @history.catalog_of(from) is some(known)
      and @finder.commands_of(text) returns commands {
    every command in commands { not is_in_doubt(command, known, @stops_at_positional) }
  }

  // Nor is it ready if it has changed, and expands $_.
  claim if result is :ready(line)
      and line != text
      and @history.catalog_of(from) is some(known)
      and @finder.commands_of(text) returns commands {
    every command in commands { not expands_last_argument(command.tokens) }
  }

  // Under POSIXLY_CORRECT, getopt stops at a positional argument. So a line that may set it is only
  // ready as it was, unless the table says that the program always stops there.
  claim if result is :ready(line) and text.contains("POSIXLY_CORRECT") {
    line == text or @stops_at_positional
  }

  // A rewrite replaces only the arguments between the program's name and the end of its options,
  // and the words that hold scripts. rewrite_line claims the same of each script.
  claim if result is :ready(line) | :needs_review(line, _)
      and @history.catalog_of(from) is some(known)
      and @finder.commands_of(text) returns commands {
    spliced(commands, write_items.calls, requote.calls, known, @stops_at_positional) == line.bytes
  }

  var notes = Notes {}
  rewritten = {
    releases = @history.between(from, to else @history.latest_version())
    commands = @finder.commands_of(text)
    refuse_missing_target(commands, releases[0].catalog, @stops_at_positional)
    if not has_run(commands) { fail Refusal.program_not_found(@finder.program.title) }
    rewriter = Rewriter { releases, form, stops_at_positional: @stops_at_positional }
    rewriter.rewrite_line(text, commands, edit notes).text
  } catch reason {
    return :unchanged(text, reason)
  }

  all = notes.on_commands + notes.on_whole_line
  if all.is_empty() { :ready(rewritten) } else { :needs_review(rewritten, all) }
}
