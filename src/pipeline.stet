// Takes shell text through each stage: finding its runs, refusing it or rewriting them, and making
// the outcome.
import ./catalog { Catalog }
import ./definition { Definition, TableError }
import ./finder { Finder, has_run }
import ./history { History }
import ./migration { migrate_through }
import ./missing_target { refuse_missing_target }
import ./promises { Found, are_as_migrated, are_as_read, is_refused_for, passes_on, spliced }
import ./quoting { requote }
import ./report { Outcome, Refusal }
import ./rewriter { Notes, Rewriter }
import ./writing { Form, write_items }

pub type Pipeline { finder: Finder, stops_at_positional: Bool, history: History }

pub fn Pipeline.new(given: Definition) -> Pipeline fails TableError {
  Pipeline {
    finder: Finder(given),
    stops_at_positional: given.stops_at_positional,
    history: History(given),
  }
}

pub fn Pipeline.latest_version(self) -> Str { @history.latest_version() }

// Its claims are the promises to users about a whole line, which README.md puts in words.
pub fn Pipeline.migrate_shell(self, text: Str, form: Form, from: Str, to: Str?) -> Outcome {
  spec target = to else @latest_version()
  spec found = @found_in(text, from)

  // If one run is refused, the whole line comes back as it was, with that reason.
  claim if result is :unchanged(same, _) { same == text }
  claim every Catalog.resolve(_, _) failed reason { is_refused_for(reason, result) }
  claim every Rewriter.rewrite_arguments failed reason { is_refused_for(reason, result) }

  // A bad name, a synopsis or an unclear placeholder in any run, even in a script, is refused.
  claim if found is some(line) and line.must_be_refused() { result is :unchanged(..) }

  // A run goes through just the releases that were asked for. Only tidying comes before and after.
  claim before migrate_through(items, releases, _) {
    are_as_read(items) and identical(releases, @history.between(from, target)[1..])
  }

  claim before write_items(items, _, _) {
    are_as_migrated(items) and if from == target { are_as_read(items) }
  }

  // No note of a migration is dropped, and a line is only ready if nothing in it needs one.
  claim every migrate_through(_, _, left) returned _ { passes_on(left, result) }
  claim if found is some(line) and result is :ready(written) {
    line.may_be_ready(is_changed: written != text)
  }

  // Under POSIXLY_CORRECT, getopt stops at a positional argument. So a line that may set it is only
  // ready as it was, unless the table says that the program always stops there.
  claim if result is :ready(written) and text.contains("POSIXLY_CORRECT") {
    written == text or @stops_at_positional
  }

  // A rewrite replaces only the arguments between the program's name and the end of its options,
  // and the words that hold scripts. rewrite_line claims the same of each script.
  claim if found is some(line) and result is :ready(written) | :needs_review(written, _) {
    spliced(line.commands, write_items.calls, requote.calls, line.known, line.stops)
      == written.bytes
  }

  var notes = Notes {}
  rewritten = {
    releases = @history.between(from, to else @history.latest_version())
    commands = @finder.commands_of(text)
    refuse_missing_target(commands, releases[0].catalog, @stops_at_positional)
    if not has_run(commands) { fail Refusal.program_not_found(@finder.program.title) }
    rewriter = Rewriter { releases, form, stops_at_positional: @stops_at_positional }
    rewriter.rewrite_line(text, commands, edit notes).text
  } catch reason {
    return :unchanged(text, reason)
  }

  all = notes.on_commands + notes.on_whole_line
  if all.is_empty() { :ready(rewritten) } else { :needs_review(rewritten, all) }
}

// It's none if the table has no such version, or if the text can't be read.
spec fn Pipeline.found_in(self, text: Str, version: Str) -> Found? {
  known = try @history.catalog_of(version)
  if @finder.commands_of(text) returns commands {
    Found { commands, known, stops: @stops_at_positional }
  } else {
    none
  }
}
