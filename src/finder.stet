// Follows each command of a line through wrappers and scripts, to the runs of the table's program.
import ./definition { Definition, TableError }
import ./line { SimpleCommand, Token, source_of, split_commands, typed }
import ./missing_target { lacks_target }
import ./prefix { is_assignment, is_prefix, name_position }
import ./program { Program, has_unknown_name }
import ./report { Note }
import ./shell { known_shells, script_position }
import ./word { Word }
import ./wrapper { Wrapper, known_wrappers }

// `notes` are about all of it but the program's own arguments.
pub data Command { tokens: List<Token>, ending: Text, target: Target, notes: List<Note> }
  where match target {
    :program(start) => start <= tokens.size
    :script(at, _) => at < tokens.size
    :broken_script(_) | :other => true
  }

// What a command runs. `start` is the position of the program's first argument, and `at` is that of
// the word that holds a script. A broken script has a redirection with no target, and isn't
// followed.
pub type Target =
  | program(start: Size)
  | script(at: Size, commands: List<Command>)
  | broken_script(commands: List<Command>)
  | other

pub fn has_run(commands: [Command]) -> Bool {
  commands.any(command => match command.target {
    :program(_) => true
    :script(_, script) => has_run(script)
    :broken_script(_) | :other => false
  })
}

fn has_note(commands: [Command]) -> Bool {
  commands.any(command => {
    not command.notes.is_empty() or (command.target is :script(_, script) and has_note(script))
  })
}

pub type Finder { pub readonly program: Program, wrappers: List<Wrapper>, shells: List<Program> }

pub fn Finder.new(given: Definition) -> Finder fails TableError {
  Finder {
    program: Program(given.program),
    wrappers: known_wrappers(given.wrappers),
    shells: known_shells(),
  }
}

// allow(may-not-terminate): A script is shorter than the line that holds it. Each level has to quote
// the quotes of the next, so the depth only grows as the logarithm of the line's size.
pub fn Finder.commands_of(self, line: Str) -> List<Command> {
  // No byte of the line is lost, added or moved.
  claim if succeeds {
    result.flat_map(command => typed(command.tokens) + command.ending) == line
  }

  var commands = List<Command>()
  for command in split_commands(line) { commands.push(@follow(command)) }
  commands
}

fn Finder.follow(self, take command: SimpleCommand) -> Command {
  claim result.tokens == command.tokens and result.ending == command.ending

  var destination = Destination.unknown, doubts = List<Note>()
  if not command.may_be_operand and @first_name(command.tokens) is some(name_at) {
    destination = @destination_from(command.tokens, name_at, edit doubts)
  }

  target: Target = match destination {
    :program(start) => :program(start)
    :script(at) => @script_in(command.tokens, at)
    :other(_) | :unknown => :other
  }

  notes: List<Note> = match target {
    :program(_) => doubts + @missed_in_substitutions(command.tokens)
    :script(at, script) if has_run(script) => doubts + @missed_around(command.tokens, at, script)
    :script(at, script) if has_note(script) => @missed_around(command.tokens, at, script)
    :script(..) | :broken_script(_) | :other => @missed_in(command, destination)
  }

  Command { tokens: take command.tokens, ending: take command.ending, target, notes }
}

fn Finder.script_in(self, tokens: [Token], at: Size) -> Target {
  // A script is followed only if the outer shell passes it on as it is, and all of it is read.
  claim if result is :script(position, commands) {
    position == at
      and tokens[at].content is :word(word)
      and word.is_literal()
      and commands.flat_map(command => typed(command.tokens) + command.ending) == word.text
  }

  :word(word) = tokens[at].content else return :other
  if not word.is_literal() { return :other }
  commands = @commands_of(word.text) catch _ { return :other }
  if lacks_target(commands) { :broken_script(commands) } else { :script(at, commands) }
}

// exec is passed as a keyword is, unless the table lists it as a wrapper to give it options.
fn Finder.first_name(self, tokens: [Token]) -> Size? {
  tokens.find_where(token => {
    not is_prefix(token) or @wrappers.any(each => each.program.title == token.content.source())
  })
}

// Where a command's wrappers lead, if it has any.
type Destination = program(start: Size) | script(at: Size) | other(name_at: Size) | unknown

fn Finder.destination_from(
  self,
  tokens: [Token],
  name_at: Size,
  edit doubts: List<Note>,
) -> Destination {
  var at = name_at
  loop {
    if @program.end_of_name(tokens, at) is some(start) { return :program(start) }
    wrapper = @wrappers.first_where(each => each.program.is_named_at(tokens, at)) else break
    at = wrapper.command_start(tokens, at + wrapper.program.word_count(), edit doubts)
      else return :unknown
    if wrapper.script_position(tokens, at) is some(script_at) { return :script(script_at) }
    if tokens[at].content is :word(word) and not may_be_name(word, wrapper) { return :other(at) }
  }

  if not @shells.any(shell => shell.is_named_at(tokens, at)) { return :other(at) }
  :script(script_position(tokens, at + 1, edit doubts) else return :unknown)
}

// An option or an assignment may end with /backup too. To env, any word with an = is an assignment.
fn may_be_name(word: Word, behind: Wrapper) -> Bool {
  outline = word.outline()
  not outline.starts_with("-")
    and not is_assignment(outline)
    and not (behind.takes_assignments and outline.has('='))
}

fn Finder.missed_in(self, command: SimpleCommand, destination: Destination) -> List<Note> {
  is_missed = @program.may_be_run_by(command.tokens) or @may_be_hidden_in(command, destination)
  if is_missed { [missed_run(command.tokens)] } else { [] }
}

fn Finder.may_be_hidden_in(self, command: SimpleCommand, destination: Destination) -> Bool {
  tokens = command.tokens
  has_expansion = tokens.any(token => token.content is :word(word) and word.has_expansion)
  if command.is_operand or not has_expansion { return false }
  if has_unknown_name(tokens) or @program.precedes_expansion(tokens) { return true }

  // Wrappers are also passed where no run would be rewritten, as in f() { sudo $BACKUP -v; }.
  var doubts = List<Note>()
  named = @destination_from(tokens, name_position(tokens) else return false, edit doubts)
  [destination, named].any(each => each is :other(at) and has_unknown_name(tokens[at..]))
}

// A script may run the words around it, as in sh -c '"$@"' sh backup -v, and in
// JOB='backup -v' sh -c '$JOB'.
fn Finder.missed_around(self, tokens: [Token], at: Size, script: [Command]) -> List<Note> {
  if not script.any(command => may_use_arguments(command)) {
    return @missed_in_substitutions(tokens)
  }

  after = tokens[at + 1..]
  var notes = @missed_in_each(tokens[..at], _ => true)
  if @program.may_be_run_by(after) or @program.precedes_expansion(after) {
    notes.push(missed_run(after))
  }

  notes
}

// Whether it may see its script's arguments or variables. A file that's read by . sees them too.
fn may_use_arguments(command: Command) -> Bool {
  source = source_of(command.tokens)
  source.has('$')
    or source.has('`')
    or (name_position(command.tokens) is some(at)
      and command.tokens[at].content.source() is "." | "source")
}

fn Finder.missed_in_substitutions(self, tokens: [Token]) -> List<Note> {
  @missed_in_each(tokens, token => token.content is not :word(word) or word.has_expansion)
}

fn Finder.missed_in_each(self, tokens: [Token], may_run: fn(Token) -> Bool) -> List<Note> {
  var notes = List<Note>()
  for at, token in tokens {
    alone = tokens[at..at + 1]
    if may_run(token) and @program.may_be_run_by(alone) { notes.push(missed_run(alone)) }
  }

  notes
}

fn missed_run(tokens: [Token]) -> Note { :not_rewritten(source_of(tokens).trim()) }
