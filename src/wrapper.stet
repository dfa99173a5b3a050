// Steps over a program that runs another, as sudo does, to where that one's name is due.
import ./catalog { is_long, is_option_name }
import ./definition { TableError }
import ./line { Token }
import ./program { Program }
import ./report { Note }
import ./scanner { name_characters }
import ./word { Word, expansion_mark }

pub type Wrapper {
  pub readonly program: Program,
  // For each option's name, whether it takes a value.
  options: Map<Text, Bool>,
  operands: Int,
  pub readonly takes_assignments: Bool,
}

const built_in: List<definition.Wrapper> = [
  definition.Wrapper {
    program: "sudo",
    flags: ["-E", "-H", "-n"],
    values: ["-u", "--user", "-g"],
    assignments: true,
  },
  definition.Wrapper { program: "env", flags: ["-i"], values: ["-u", "-C"], assignments: true },
  definition.Wrapper {
    program: "nice",
    flags: List.filled_by(10, digit => "-{digit}"),
    values: ["-n", "--adjustment"],
  },
  definition.Wrapper { program: "ionice", flags: ["-t"], values: ["-c", "-n"] },
  definition.Wrapper {
    program: "timeout",
    flags: ["--foreground", "--preserve-status"],
    values: ["-k", "-s", "--signal"],
    operands: 1,
  },
  definition.Wrapper {
    program: "flock",
    flags: ["-n", "--nonblock", "-s", "-x"],
    values: ["-w", "-E"],
    operands: 1,
  },
  definition.Wrapper { program: "time", flags: ["-p"] },
  definition.Wrapper { program: "nohup" },
  definition.Wrapper { program: "command" },
]

// Longer names come first, and then the table's own, since the first that fits is taken.
pub fn known_wrappers(listed: [definition.Wrapper]) -> List<Wrapper> fails TableError {
  var names = Set<Text>()
  for each in listed {
    name = each.program.words().list().join(" ")
    if names.has(name) { fail :duplicate_wrapper(name) }
    names.add(name)
  }

  (listed + built_in).map(each => Wrapper(each)).sorted_by(each => -each.program.word_count())
}

fn Wrapper.new(given: definition.Wrapper) -> Wrapper fails TableError {
  program = Program(given.program) catch _ { fail :unnamed_wrapper }
  if given.operands < 0 { fail :negative_operands(given.program) }

  var options = Map<Text, Bool>()
  for at, name in given.flags + given.values {
    if not is_option_name(name) { fail :bad_name(name) }
    if options.has(name) { fail :duplicate_name(name) }
    options[name] = at >= given.flags.size
  }

  Wrapper { program, options, operands: given.operands, takes_assignments: given.assignments }
}

// Returns the position of the word after the wrapper's own, which begin at `start`. It's none if
// there's no such word, or if an option isn't listed. Each value, operand and assignment counts as
// one word, and gets a note if it may not be.
pub fn Wrapper.command_start(self, tokens: [Token], start: Size, edit notes: List<Note>) -> Size? {
  claim if result is some(at) { start <= at < tokens.size }

  var is_in_options = true, is_value_due = false, operands_due = @operands
  for at in start..tokens.size {
    :word(word) = tokens[at].content else continue
    if is_value_due {
      is_value_due = false
      count_as_one(word, edit notes)
    } else if is_in_options and word.is_exactly("--") {
      is_in_options = false
    } else if is_in_options and word.is_option() {
      place = try @read_options(word)
      is_value_due = place == :separate
      if word.may_split or place == :attached_or_separate { notes.push(note_on(word)) }
    } else {
      is_in_options = false
      if operands_due > 0 {
        operands_due -= 1
      } else if not (@takes_assignments and is_plain_assignment(word)) {
        return at
      }

      count_as_one(word, edit notes)
    }
  }

  none
}

// flock takes -c and a script in place of the command that's due at `at`.
pub fn Wrapper.script_position(self, tokens: [Token], at: Size) -> Size? {
  :word(word) = tokens[at].content else return none
  if @program.title.trim() != "flock" or not word.is_exactly("-c") { return none }
  at + 1 + try tokens[at + 1..].find_where(token => token.content is :word(_))
}

pub fn count_as_one(word: Word, edit notes: List<Note>) {
  if word.may_split or word.has_wildcard { notes.push(note_on(word)) }
}

fn note_on(word: Word) -> Note { :uncertain_value(word.source) }

// Where the value of a word's last option is. In -u"$U", it's the next word if $U is empty.
type ValuePlace = nowhere | attached | separate | attached_or_separate

// Returns none unless each of the word's options is listed, and is given in full.
fn Wrapper.read_options(self, word: Word) -> ValuePlace? {
  if is_long(word.text) {
    (name, attached) = word.text.cut('=')
    takes_value = try @options.get(name)
    if attached is not none {
      return if takes_value { :attached } else { none }
    }

    if word.has_expansion { return none }
    return if takes_value { :separate } else { :nowhere }
  }

  var rest = word.text[1..]
  while rest.next_char() is some(letter) {
    takes_value = try @options.get("-{letter}")
    if not takes_value { continue }
    if not rest.is_empty() { return :attached }
    if not word.has_expansion { return :separate }
    may_be_empty = word.outline()[word.text.size..].bytes.all(c => c == expansion_mark)
    return if may_be_empty { :attached_or_separate } else { :attached }
  }

  if word.has_expansion { none } else { :nowhere }
}

// The wrapper reads it and not the shell, so it may be in quotes.
fn is_plain_assignment(word: Word) -> Bool {
  name_size = word.text.bytes.skip(0, name_characters)
  name_size > 0 and word.text.get(name_size) == '='
}
