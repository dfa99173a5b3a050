// Follows each command of a line through its wrappers, to see whether it runs the table's program.
import ./definition { Definition, TableError }
import ./line { SimpleCommand, Token, source_of, split_commands }
import ./prefix { is_assignment, is_prefix }
import ./program { Program }
import ./report { Note }
import ./word { Word }
import ./wrapper { Wrapper, known_wrappers }

// `notes` are about all of it but the program's own arguments.
pub data Command { tokens: List<Token>, ending: Text, target: Target, notes: List<Note> }

// What a command runs. `start` is the position of the program's first argument.
pub type Target = program(start: Size) | other

pub type Finder { pub readonly program: Program, wrappers: List<Wrapper> }

pub fn Finder.new(given: Definition) -> Finder fails TableError {
  Finder { program: Program(given.program), wrappers: known_wrappers() }
}

pub fn Finder.commands_of(self, line: Str) -> List<Command> {
  var commands = List<Command>()
  for command in split_commands(line) { commands.push(@follow(command)) }
  commands
}

fn Finder.follow(self, take command: SimpleCommand) -> Command {
  var target = Target.other
  if not command.may_be_operand
      and command.tokens.find_where(token => not is_prefix(token)) is some(name_at) {
    target = @target_from(command.tokens, name_at)
  }

  notes = match target {
    :program(_) => @missed_in_substitutions(command.tokens)
    :other => @missed_in(command)
  }

  Command { tokens: take command.tokens, ending: take command.ending, target, notes }
}

fn Finder.target_from(self, tokens: [Token], name_at: Size) -> Target {
  var at = name_at
  loop {
    if @program.end_of_name(tokens, at) is some(start) { return :program(start) }
    wrapper = @wrappers.first_where(each => each.program.end_of_name(tokens, at) is not none)
      else return :other
    at = wrapper.command_start(tokens, at + wrapper.program.word_count()) else return :other
    if tokens[at].content is :word(word) and not may_be_name(word, wrapper) { return :other }
  }
}

// An option or an assignment may end with /backup too. To env, any word with an = is an assignment.
fn may_be_name(word: Word, behind: Wrapper) -> Bool {
  outline = word.outline()
  not outline.starts_with("-")
    and not is_assignment(outline)
    and not (behind.takes_assignments and outline.has('='))
}

fn Finder.missed_in(self, command: SimpleCommand) -> List<Note> {
  is_missed = @program.may_be_run_by(command.tokens) or @program.may_be_hidden_in(command)
  if is_missed { [missed_run(command.tokens)] } else { [] }
}

fn Finder.missed_in_substitutions(self, tokens: [Token]) -> List<Note> {
  var notes = List<Note>()
  for at, token in tokens {
    if token.content is not :word(word) or word.has_expansion {
      alone = tokens[at..at + 1]
      if @program.may_be_run_by(alone) { notes.push(missed_run(alone)) }
    }
  }

  notes
}

fn missed_run(tokens: [Token]) -> Note { :not_rewritten(source_of(tokens).trim()) }
