// Guesses at the runs that the finder couldn't follow, by README.md's three rules. A guess only
// adds a note, so these accept more spellings of the program than Program.is_run_at does.
import ./finder { Command, Destination, Finder, has_run }
import ./line { SimpleCommand, Token, source_of }
import ./prefix { is_assignment, position_after_headings }
import ./program { Program }
import ./report { Note }
import ./scanner { joined }
import ./word { Word, expansion_mark }

// The notes on the part of a command that wasn't followed.
pub fn missed_runs(command: SimpleCommand, destination: Destination, finder: Finder) -> List<Note> {
  tokens = command.tokens
  match destination {
    :program(_) => missed_in_substitutions(tokens, finder.program)
    :script(at, script) if has_run(script) or has_note(script) =>
      missed_around(tokens, at, script, finder.program)
    else => if fits_any_rule(command, destination, finder) { [note_on(tokens)] } else { [] }
  }
}

fn fits_any_rule(command: SimpleCommand, destination: Destination, finder: Finder) -> Bool {
  tokens = command.tokens
  if has_mention_before_option(tokens, finder.program) { return true }

  // The other two are about expansions, and in [[ … ]] or (( … )) those are only operands.
  not command.is_operand
    and tokens.any(token => token.content is :word(word) and word.has_expansion)
    and (has_hidden_name(tokens, destination, finder)
      or has_name_before_expansion(tokens, finder.program))
}

// The first rule, as in ssh host backup -v. It goes by the text between blanks, whatever the
// quotes, so that it sees into scripts and substitutions. That text may be in any language, so a
// subcommand counts anywhere after the name. An expansion only counts right after the program, or a
// message such as "backup failed on $HOST" would too.
fn has_mention_before_option(tokens: [Token], program: Program) -> Bool {
  unquoted = joined(source_of(tokens)).replace("\\", "").replace("'", "").replace("\"", "")
  words = unquoted.words().list()
  at = words.find_where(word => mentions(word, program.name)) else return false
  later = words[at + 1..]
  for name in program.subcommand {
    if not later.any(word => word.starts_with(name) and is_mention_boundary(word, name.size)) {
      return false
    }
  }

  if later.any(word => word.starts_with("-")) { return true }

  last_name = program.subcommand.last() else program.name
  for index, word in later {
    if word[0] is '$' | '`' and mentions(words[at + index], last_name) { return true }
  }

  false
}

// The second rule, as in $BACKUP -v and sudo $BACKUP -v.
fn has_hidden_name(tokens: [Token], destination: Destination, finder: Finder) -> Bool {
  if begins_with_hidden_name(tokens) { return true }
  name_at = position_after_headings(tokens) else return false
  if destination is :other(at) and begins_with_hidden_name(tokens[at..]) { return true }

  // Wrappers are also passed where no run would be rewritten, as in f() { sudo $BACKUP -v; }.
  var ignored = List<Note>()
  finder.destination_from(tokens, name_at, edit ignored) is :other(at)
    and begins_with_hidden_name(tokens[at..])
}

// The third rule, as in sudo -i backup /srv $FLAGS.
fn has_name_before_expansion(tokens: [Token], program: Program) -> Bool {
  command = tokens[(position_after_headings(tokens) else return false)..]
  end = command.find_last_where(
    token => token.content is :word(word) and word.begins_with_expansion()
  ) else return false
  words = command[..end].filter(token => token.content is :word(_))
  for at, token in words {
    if program.has_subcommand_at(words, at + 1)
        and token.content is :word(word)
        and is_path_to(word, program.name) {
      return true
    }
  }

  false
}

// The name may be in a folder or a default.
fn mentions(word: Str, name: Str) -> Bool {
  for end in 0..=word.size {
    if is_mention_boundary(word, end) and word.bytes[..end].trim_end_chars("}").ends_with(name) {
      return true
    }
  }

  false
}

// A mention may have an operator after it, or the end of a substitution or of a list's item.
fn is_mention_boundary(word: Str, at: Int) -> Bool {
  at == word.size or mention_endings.has(word[at])
}

const mention_endings = ascii_set("<>)],;|&`")

// Whether an expansion hides the command's name, and it may be given an option.
fn begins_with_hidden_name(tokens: [Token]) -> Bool {
  at = position_after_headings(tokens) else return false
  :word(name) = tokens[at].content else return false
  has_expansion_after_folder(name) and tokens[at + 1..].any(token => {
    token.content is :word(word) and (word.text.starts_with("-") or word.begins_with_expansion())
  })
}

fn has_expansion_after_folder(word: Word) -> Bool {
  if not word.has_expansion { return false }
  outline = word.outline()
  file_name = outline.cut_last('/').1 else outline[..]
  file_name.has(expansion_mark) or (word.has_alternatives and file_name.has('}'))
}

// Whether an argument is the name, alone or in a folder.
fn is_path_to(word: Word, name: Str) -> Bool {
  outline = word.outline()
  outline == name or (outline.ends_with("/{name}") and is_path(outline))
}

// An option, an assignment or a message such as "see /var/log/backup" only ends with a path.
fn is_path(outline: Str) -> Bool {
  not outline.starts_with("-")
    and not is_assignment(outline)
    and not outline.split_in(blanks)
      .list()[1..]
      .any(part => part.get(0) is some(c) and path_openings.has(c))
}

const blanks = ascii_set(" \t\n")
const path_openings = ascii_set_where(c => "/.~".has(c) or c == expansion_mark)

// A script may run the words around it, as in sh -c '"$@"' sh backup -v, and in
// JOB='backup -v' sh -c '$JOB'.
fn missed_around(tokens: [Token], at: Size, script: [Command], program: Program) -> List<Note> {
  if not script.any(command => may_use_arguments(command)) {
    return missed_in_substitutions(tokens, program)
  }

  after = tokens[at + 1..]
  var notes = missed_in_each(tokens[..at], program, _ => true)
  if has_mention_before_option(after, program) or has_name_before_expansion(after, program) {
    notes.push(note_on(after))
  }

  notes
}

// Whether it may see its script's arguments or variables. A file that's read by . sees them too.
fn may_use_arguments(command: Command) -> Bool {
  source = source_of(command.tokens)
  source.has('$')
    or source.has('`')
    or (position_after_headings(command.tokens) is some(at)
      and command.tokens[at].content.source() is "." | "source")
}

fn missed_in_substitutions(tokens: [Token], program: Program) -> List<Note> {
  missed_in_each(tokens, program, token => token.content is not :word(word) or word.has_expansion)
}

fn missed_in_each(tokens: [Token], program: Program, may_run: fn(Token) -> Bool) -> List<Note> {
  var notes = List<Note>()
  for at, token in tokens {
    alone = tokens[at..at + 1]
    if may_run(token) and has_mention_before_option(alone, program) { notes.push(note_on(alone)) }
  }

  notes
}

fn has_note(commands: [Command]) -> Bool {
  commands.any(command => {
    not command.notes.is_empty() or (command.destination is :script(_, script) and has_note(script))
  })
}

fn note_on(tokens: [Token]) -> Note { :not_rewritten(source_of(tokens).trim()) }
