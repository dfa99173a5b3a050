// Rewrites the runs that have been found in a line, and puts the line back together.
//
// The promises to users are on Pipeline.migrate_shell. The claims here are for their proof, which
// has to be carried up through each run and script.
import ./catalog { Catalog }
import ./draft { Draft }
import ./finder { Command }
import ./history { Release }
import ./item { Item }
import ./last_argument { expands_last_argument }
import ./line { Token, source_of, typed }
import ./meaning { means_the_same }
import ./migration { migrate_through }
import ./promises {
  are_as_migrated, are_as_read, must_refuse, needs_note, run_count, script_count, spliced,
  with_tail,
}
import ./quoting { requote }
import ./reading { read_arguments }
import ./report { Note }
import ./scanner { joined, line_continuation }
import ./syntax {
  argument_of, arguments_in, may_redirect, synopsis_in, tail_of, unclear_placeholder_in,
}
import ./tidying { drop_overridden, in_canonical_order }
import ./writing { Form, write_items }

// `releases` go from the one that the line was written for to the one that it's wanted in.
pub data Rewriter { releases: [Release], form: Form, stops_at_positional: Bool }
  where not releases.is_empty()

// A line's notes so far. Those on the whole line are about changing it at all. They're given last,
// and once each however many scripts earn them.
pub data Notes { on_commands: List<Note> = [], on_whole_line: List<Note> = [] }

// `text` is a line or a script, and has these `commands`.
pub fn Rewriter.rewrite_line(self, text: Str, commands: [Command], edit notes: Notes) -> Draft {
  claim if succeeds {
    every command in commands {
      not must_refuse(command, @releases[0].catalog, @stops_at_positional)
    }
  }

  claim every Catalog.resolve(_, _) failed reason { fails given and given == reason }
  claim every Rewriter.rewrite_arguments failed reason { fails given and given == reason }
  claim before migrate_through(items, given, _) {
    are_as_read(items) and identical(given, @releases[1..])
  }

  claim before write_items(items, _, _) { are_as_migrated(items) }
  claim before write_items(items, _, _) {
    if @releases.size == 1 { are_as_read(items) }
  }

  claim if succeeds {
    write_items.calls.size == run_count(commands) and requote.calls.size == script_count(commands)
  }

  claim (old notes.on_commands).is_prefix_of(notes.on_commands)
  claim if succeeds {
    spliced(commands, write_items.calls, requote.calls, @releases[0].catalog, @stops_at_positional)
      == result.text.bytes
  }

  claim if succeeds {
    every migrate_through(_, _, left) returned _ { left.is_prefix_of(notes.on_commands) }
  }

  claim if succeeds and notes.on_commands.is_empty() {
    every command in commands {
      not needs_note(command, @releases[0].catalog, @stops_at_positional)
    }
  }

  claim if succeeds and result.text != text and notes.on_whole_line.is_empty() {
    (@stops_at_positional or not text.contains("POSIXLY_CORRECT"))
      and every command in commands { not expands_last_argument(command.tokens) }
  }

  var rewritten = Draft()
  for index, command in commands {
    invariant Catalog.resolve never failed
    invariant Rewriter.rewrite_arguments never failed

    // `spliced` relies on these counts to skip the calls for what's inside a script.
    invariant write_items.calls.size == run_count(commands[..index])
    invariant requote.calls.size == script_count(commands[..index])
    invariant spliced(
      commands[..index],
      write_items.calls,
      requote.calls,
      @releases[0].catalog,
      @stops_at_positional,
    ) == rewritten.text.bytes

    tokens = command.tokens
    match command.destination {
      :program(start) => {
        rewritten.keep(source_of(tokens[..start]))
        rewritten.append(
          @rewrite_arguments(tokens[start..], command.ending, edit notes.on_commands)
        )
      }
      :script(at, script) => {
        :word(word) = tokens[at].content else panic("a script isn't a word")
        rewritten.keep(source_of(tokens[..at]) + tokens[at].gap)
        rewritten.append(requote(word, @rewrite_line(word.text, script, edit notes)))
        rewritten.keep(source_of(tokens[at + 1..]))
      }
      else => rewritten.keep(source_of(tokens))
    }

    notes.on_commands.extend(command.notes)
    rewritten.keep(command.ending)
  }

  if rewritten.text != text { @note_whole_line(text, commands, edit notes.on_whole_line) }
  rewritten
}

// The notes that a line or a script earns by having changed.
fn Rewriter.note_whole_line(self, text: Str, commands: [Command], edit notes: List<Note>) {
  if commands.any(command => expands_last_argument(command.tokens)) {
    notes.push_unique(:last_argument)
  }

  // The shell joins continued lines, so the joined text is the one that counts. It has the name
  // whenever the text as typed does, but the prover can't see that, so both are searched.
  variable = "POSIXLY_CORRECT"
  if not @stops_at_positional and (text.contains(variable) or joined(text).contains(variable)) {
    notes.push_unique(:posixly_correct)
  }
}

// The arguments are read by the first release's options, and written by the last one's.
fn Rewriter.rewrite_arguments(self, tokens: [Token], ending: Str, edit notes: List<Note>) -> Draft {
  claim if succeeds {
    not arguments_in(tokens, @releases[0].catalog, @stops_at_positional).has(:bad_name)
      and synopsis_in(tokens, @releases[0].catalog, @stops_at_positional) is none
      and unclear_placeholder_in(tokens, @releases[0].catalog, @stops_at_positional) is none
  }

  claim every Catalog.resolve(_, _) failed reason { fails given and given == reason }
  claim before write_items(items, known, wanted) {
    identical(known, @releases[@releases.size - 1].catalog)
      and wanted == @form
      and last read_arguments returned arguments
      and arguments.items.map(argument_of)
        == arguments_in(tokens, @releases[0].catalog, @stops_at_positional)
      and if @releases.size == 1 { means_the_same(items, arguments.items) }
  }

  claim if succeeds {
    write_items.calls.size == 1
      and write_items.calls[0].result is some(written)
      and result.text == with_tail(
        written,
        typed(tail_of(tokens, @releases[0].catalog, @stops_at_positional)),
        ending,
      )
  }

  claim if succeeds {
    every migrate_through(_, _, left) returned _ { left.is_prefix_of(notes) }
  }

  claim (old notes).is_prefix_of(notes)
  claim if succeeds and may_redirect(tokens, @releases[0].catalog, @stops_at_positional) {
    not notes.is_empty()
  }

  arguments = read_arguments(tokens, @releases[0].catalog, @stops_at_positional)
  for at, token in tokens[..arguments.end] {
    invariant if notes.is_empty() {
      every done in tokens[..at] { not (done.content is :word(word) and word.may_redirect) }
    }

    if token.content is :word(word) and word.may_redirect { notes.push(:may_redirect(word.source)) }
  }

  // This comes first, or retiring an option would revive the ones that it overrode.
  var items = drop_overridden(arguments.items).kept
  migrate_through(edit items, @releases[1..], edit notes)

  last = @releases[@releases.size - 1].catalog
  notes.append(items.filter_map(item => expansion_note(item, last)))
  if @form == :canonical { items = in_canonical_order(items) }
  written = write_items(items, last, @form)
  gap: Str = if arguments.tail.is_empty() { gap_before_ending(written, ending) } else { "" }

  var draft = Draft()
  draft.replace(source_of(tokens[..arguments.end]), written + gap)
  draft.keep(arguments.tail)
  draft
}

// A placeholder that has been moved to the end needs a space, since <file>& is redirections.
pub fn gap_before_ending(arguments: Str, ending: Str) -> Str {
  claim result == "" or (result == " " and ending.starts_with("&"))

  if not ending.starts_with("&") { return "" }
  var rest = arguments
  while rest.strip_suffix(line_continuation) is some(earlier) {
    decreases rest.size

    rest = earlier
  }

  if rest.ends_with(">") and not rest.ends_with("\\>") { " " } else { "" }
}

fn expansion_note(argument: Item, known: Catalog) -> Note? {
  match argument.kind {
    :option(use) if use.may_spill(known.entry(use.id)) => :uncertain_value(use.description())
    :verbatim(source) if argument.role == :barrier => :may_hide_arguments(source)
    else => none
  }
}
