// The terms in which a whole line's answer is promised. This is only here for claims, and shares no
// code with the rewriter that it checks, except gap_before_ending, which has a claim of its own.
import ./catalog { Catalog }
import ./finder { Command }
import ./item { Item }
import ./last_argument { expands_last_argument }
import ./line { typed }
import ./meaning { means_the_same }
import ./migration { migrate_through }
import ./quoting { requote }
import ./reading { read_arguments }
import ./report { Note, Outcome, Refusal }
import ./rewriter { gap_before_ending }
import ./syntax { arguments_in, may_redirect, synopsis_in, tail_of, unclear_placeholder_in }
import ./writing { write_items }

// A line's commands, with the options that it was written for. `stops` says that a positional
// argument ends those.
pub spec data Found { commands: [Command], known: Catalog, stops: Bool }

pub spec fn Found.must_be_refused(self) -> Bool {
  any command in @commands { must_refuse(command, @known, @stops) }
}

// A line isn't ready if a command needs a note, or if the line has changed and expands $_.
pub spec fn Found.may_be_ready(self, is_changed: Bool) -> Bool {
  (every command in @commands { not needs_note(command, @known, @stops) })
    and if is_changed {
      every command in @commands { not expands_last_argument(command.tokens) }
    }
}

pub spec fn is_refused_for(reason: Refusal, outcome: Outcome) -> Bool {
  outcome is :unchanged(_, given) and given == reason
}

// Whether the outcome begins with these notes, unless it's a refusal.
pub spec fn passes_on(notes: [Note], outcome: Outcome) -> Bool {
  match outcome {
    :ready(_) => notes.is_empty()
    :needs_review(_, given) => notes.is_prefix_of(given)
    :unchanged(..) => true
  }
}

// Whether the items mean what the arguments of the latest run did when they were read.
pub spec fn are_as_read(items: [Item]) -> Bool {
  last read_arguments returned arguments and means_the_same(items, arguments.items)
}

// Whether they mean what the latest migration left.
pub spec fn are_as_migrated(items: [Item]) -> Bool {
  last migrate_through(migrated, _, _) returned _ and means_the_same(items, migrated)
}

// Whether a run has a bad name, a synopsis or an unclear placeholder, even in a script.
pub spec fn must_refuse(command: Command, known: Catalog, stops: Bool) -> Bool {
  opaque

  match command.destination {
    :program(start) => {
      arguments_in(command.tokens[start..], known, stops).has(:bad_name)
        or synopsis_in(command.tokens[start..], known, stops) is not none
        or unclear_placeholder_in(command.tokens[start..], known, stops) is not none
    }
    :script(_, script) => any inner in script { must_refuse(inner, known, stops) }
    else => false
  }
}

// Whether the command has a note of its own, or a placeholder that may be redirections, even in a
// script.
pub spec fn needs_note(command: Command, known: Catalog, stops: Bool) -> Bool {
  opaque

  not command.notes.is_empty() or match command.destination {
    :program(start) => may_redirect(command.tokens[start..], known, stops)
    :script(_, script) => any inner in script { needs_note(inner, known, stops) }
    else => false
  }
}

// The commands as they were typed, except that each of the program's has the next of the `written`
// texts in place of the arguments before its tail, and each script has the next of the `quoted`
// words. The calls for what's inside a script are skipped. It's none unless there's one call for
// each.
pub spec fn spliced(
  commands: [Command],
  written: [CallOf<write_items>],
  quoted: [CallOf<requote>],
  known: Catalog,
  stops: Bool,
) -> [u8]? {
  last = commands.last()
    else return if written.is_empty() and quoted.is_empty() { some([]) } else { none }
  earlier = commands[..commands.size - 1]
  match last.destination {
    :program(start) => {
      arguments = try written.last()?.result
      (try spliced(earlier, written[..written.size - 1], quoted, known, stops))
        + typed(last.tokens[..start])
        + with_tail(arguments, typed(tail_of(last.tokens[start..], known, stops)), last.ending)
        + last.ending
    }
    :script(at, script) => {
      runs = written.size - run_count(script)
      scripts = quoted.size - script_count(script) - 1
      if runs < 0 or scripts < 0 { return none }
      word = try quoted.last()?.result
      (try spliced(earlier, written[..runs], quoted[..scripts], known, stops))
        + typed(last.tokens[..at])
        + last.tokens[at].gap
        + word.text
        + typed(last.tokens[at + 1..])
        + last.ending
    }
    else => (try spliced(earlier, written, quoted, known, stops)) + typed(last.tokens) + last.ending
  }
}

pub spec fn run_count(commands: [Command]) -> Int {
  claim result >= 0

  last = commands.last() else return 0
  run_count(commands[..commands.size - 1]) + match last.destination {
    :program(_) => 1
    :script(_, script) => run_count(script)
    else => 0
  }
}

pub spec fn script_count(commands: [Command]) -> Int {
  claim result >= 0

  last = commands.last() else return 0
  script_count(commands[..commands.size - 1])
    + if last.destination is :script(_, script) { 1 + script_count(script) } else { 0 }
}

pub spec fn with_tail(arguments: Str, tail: [u8], ending: Str) -> [u8] {
  arguments + if tail.is_empty() { gap_before_ending(arguments, ending).bytes } else { tail }
}
