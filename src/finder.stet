// Follows each command of a line through its wrappers, to see whether it runs the table's program.
import ./definition { Definition, TableError }
import ./line { SimpleCommand, Token, source_of, split_commands }
import ./prefix { is_assignment, is_prefix, name_position }
import ./program { Program, has_unknown_name }
import ./report { Note }
import ./word { Word }
import ./wrapper { Wrapper, known_wrappers }

// `notes` are about all of it but the program's own arguments.
pub data Command { tokens: List<Token>, ending: Text, target: Target, notes: List<Note> }

// What a command runs. `start` is the position of the program's first argument.
pub type Target = program(start: Size) | other

pub type Finder { pub readonly program: Program, wrappers: List<Wrapper> }

pub fn Finder.new(given: Definition) -> Finder fails TableError {
  Finder { program: Program(given.program), wrappers: known_wrappers(given.wrappers) }
}

pub fn Finder.commands_of(self, line: Str) -> List<Command> {
  var commands = List<Command>()
  for command in split_commands(line) { commands.push(@follow(command)) }
  commands
}

fn Finder.follow(self, take command: SimpleCommand) -> Command {
  var destination = Destination.unknown, doubts = List<Note>()
  if not command.may_be_operand and @first_name(command.tokens) is some(name_at) {
    destination = @destination_from(command.tokens, name_at, edit doubts)
  }

  (target, notes): (Target, List<Note>) = match destination {
    :program(start) => (:program(start), doubts + @missed_in_substitutions(command.tokens))
    :other(_) | :unknown => (:other, @missed_in(command, destination))
  }

  Command { tokens: take command.tokens, ending: take command.ending, target, notes }
}

// exec is passed as a keyword is, unless the table lists it as a wrapper to give it options.
fn Finder.first_name(self, tokens: [Token]) -> Size? {
  tokens.find_where(token => {
    not is_prefix(token) or @wrappers.any(each => each.program.title == token.content.source())
  })
}

// Where a command's wrappers lead, if it has any.
type Destination = program(start: Size) | other(name_at: Size) | unknown

fn Finder.destination_from(
  self,
  tokens: [Token],
  name_at: Size,
  edit doubts: List<Note>,
) -> Destination {
  var at = name_at
  loop {
    if @program.end_of_name(tokens, at) is some(start) { return :program(start) }
    wrapper = @wrappers.first_where(each => each.program.end_of_name(tokens, at) is not none)
      else return :other(at)
    at = wrapper.command_start(tokens, at + wrapper.program.word_count(), edit doubts)
      else return :unknown
    if tokens[at].content is :word(word) and not may_be_name(word, wrapper) { return :other(at) }
  }
}

// An option or an assignment may end with /backup too. To env, any word with an = is an assignment.
fn may_be_name(word: Word, behind: Wrapper) -> Bool {
  outline = word.outline()
  not outline.starts_with("-")
    and not is_assignment(outline)
    and not (behind.takes_assignments and outline.has('='))
}

fn Finder.missed_in(self, command: SimpleCommand, destination: Destination) -> List<Note> {
  is_missed = @program.may_be_run_by(command.tokens) or @may_be_hidden_in(command, destination)
  if is_missed { [missed_run(command.tokens)] } else { [] }
}

fn Finder.may_be_hidden_in(self, command: SimpleCommand, destination: Destination) -> Bool {
  tokens = command.tokens
  has_expansion = tokens.any(token => token.content is :word(word) and word.has_expansion)
  if command.is_operand or not has_expansion { return false }
  if has_unknown_name(tokens) or @program.precedes_expansion(tokens) { return true }

  // Wrappers are also passed where no run would be rewritten, as in f() { sudo $BACKUP -v; }.
  var doubts = List<Note>()
  named = @destination_from(tokens, name_position(tokens) else return false, edit doubts)
  [destination, named].any(each => each is :other(at) and has_unknown_name(tokens[at..]))
}

fn Finder.missed_in_substitutions(self, tokens: [Token]) -> List<Note> {
  var notes = List<Note>()
  for at, token in tokens {
    if token.content is not :word(word) or word.has_expansion {
      alone = tokens[at..at + 1]
      if @program.may_be_run_by(alone) { notes.push(missed_run(alone)) }
    }
  }

  notes
}

fn missed_run(tokens: [Token]) -> Note { :not_rewritten(source_of(tokens).trim()) }
