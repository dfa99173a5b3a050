// Follows each command of a line through wrappers and scripts, to the runs of the table's program.
import ./definition { Definition, TableError }
import ./line { SimpleCommand, Token, split_commands, typed }
import ./missed_runs { missed_runs }
import ./missing_target { lacks_target }
import ./prefix { is_assignment, is_prefix }
import ./program { Program }
import ./report { Note }
import ./shell { known_shells, script_position }
import ./word { Word }
import ./wrapper { Wrapper, known_wrappers }

// `notes` are about all of it but the program's own arguments.
pub data Command { tokens: List<Token>, ending: Text, destination: Destination, notes: List<Note> }
  where match destination {
    :program(start) => start <= tokens.size
    :script(at, _) => at < tokens.size
    else => true
  }

// What a command runs, behind any wrappers. Each position is that of one of its tokens.
pub type Destination =
  // The table's program, whose arguments begin at `start`.
  | program(start: Size)
  // A script that's followed, in the word at `at`.
  | script(at: Size, commands: List<Command>)
  // These two aren't followed. A broken script has a redirection with no target.
  | unread_script(at: Size)
  | broken_script(commands: List<Command>)
  | other(name_at: Size)
  // It has no name, or the words of a wrapper or a shell don't lead to a command or a script.
  | unknown

pub fn Destination.has_run(self) -> Bool {
  self is :program(_) or (self is :script(_, script) and has_run(script))
}

pub fn has_run(commands: [Command]) -> Bool {
  commands.any(command => command.destination.has_run())
}

pub type Finder { pub readonly program: Program, wrappers: List<Wrapper>, shells: List<Program> }

pub fn Finder.new(given: Definition) -> Finder fails TableError {
  Finder {
    program: Program(given.program),
    wrappers: known_wrappers(given.wrappers),
    shells: known_shells(),
  }
}

// allow(may-not-terminate): A script is shorter than the line that holds it. Each level has to quote
// the quotes of the next, so the depth only grows as the logarithm of the line's size.
pub fn Finder.commands_of(self, line: Str) -> List<Command> {
  // No byte of the line is lost, added or moved.
  claim if succeeds {
    result.flat_map(command => typed(command.tokens) + command.ending) == line
  }

  var commands = List<Command>()
  for command in split_commands(line) { commands.push(@follow(command)) }
  commands
}

fn Finder.follow(self, take command: SimpleCommand) -> Command {
  claim result.tokens == command.tokens and result.ending == command.ending

  var destination = Destination.unknown, notes = List<Note>()
  if not command.may_be_operand and @position_after_prefixes(command.tokens) is some(name_at) {
    destination = @destination_from(command.tokens, name_at, edit notes)
  }

  if destination is :unread_script(at) { destination = @read_script(command.tokens, at) }

  // The notes on a wrapper's words only matter if a run is behind them.
  if not destination.has_run() { notes.clear() }
  notes.append(missed_runs(command, destination, self))
  Command { tokens: take command.tokens, ending: take command.ending, destination, notes }
}

fn Finder.read_script(self, tokens: [Token], at: Size) -> Destination {
  // A script is followed only if the outer shell passes it on as it is, and all of it is read.
  claim if result is :script(position, commands) {
    position == at
      and tokens[at].content is :word(word)
      and word.is_literal()
      and commands.flat_map(command => typed(command.tokens) + command.ending) == word.text
  }

  :word(word) = tokens[at].content else return :unread_script(at)
  if not word.is_literal() { return :unread_script(at) }
  commands = @commands_of(word.text) catch _ { return :unread_script(at) }
  if lacks_target(commands) { :broken_script(commands) } else { :script(at, commands) }
}

// Where following begins. Unlike position_after_headings, it doesn't enter a function's definition.
// exec is passed as a keyword is, unless the table lists it as a wrapper to give it options.
fn Finder.position_after_prefixes(self, tokens: [Token]) -> Size? {
  tokens.find_where(token => {
    not is_prefix(token) or @wrappers.any(each => each.program.title == token.content.source())
  })
}

// Passes any wrappers, from the name at `name_at`. It stops at a script, and leaves that unread.
pub fn Finder.destination_from(
  self,
  tokens: [Token],
  name_at: Size,
  edit notes: List<Note>,
) -> Destination {
  var at = name_at
  loop {
    if @program.arguments_start(tokens, at) is some(start) { return :program(start) }
    wrapper = @wrappers.first_where(each => each.program.is_run_at(tokens, at)) else break
    at = wrapper.command_start(tokens, at + wrapper.program.word_count(), edit notes)
      else return :unknown
    if wrapper.script_position(tokens, at) is some(script_at) { return :unread_script(script_at) }
    if tokens[at].content is :word(word) and not may_be_name(word, wrapper) { return :other(at) }
  }

  if not @shells.any(shell => shell.is_run_at(tokens, at)) { return :other(at) }
  :unread_script(script_position(tokens, at + 1, edit notes) else return :unknown)
}

// An option or an assignment may end with /backup too. To env, any word with an = is an assignment.
fn may_be_name(word: Word, behind: Wrapper) -> Bool {
  outline = word.outline()
  not outline.starts_with("-")
    and not is_assignment(outline)
    and not (behind.takes_assignments and outline.has('='))
}
