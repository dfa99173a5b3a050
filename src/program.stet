// Tells whether a command is sure to run a program, which may be the table's, a wrapper or a shell.
import ./definition { TableError }
import ./line { Token }
import ./scanner { joined }

// `name` is the first word, and `subcommand` is any others.
pub type Program {
  pub readonly title: Text,
  pub readonly name: Text,
  pub readonly subcommand: List<Text>,
}

pub fn Program.new(title: Str) -> Program fails TableError {
  words: List<Text> = title.words().map(word => copy word)
  name = words.first() else fail :unnamed_program
  Program { title, name, subcommand: words[1..] }
}

pub fn Program.word_count(self) -> Int { 1 + @subcommand.size }

// Returns the position of the first argument, or none if it's something else that's run at `at`.
pub fn Program.arguments_start(self, tokens: [Token], at: Size) -> Size? {
  claim if result is some(start) { at < start <= tokens.size }

  :word(first) = tokens[at].content else return none
  is_in_folder =
    first.source.has('/') and joined(first.source).trim_end_chars(quote_marks).ends_with("/{@name}")
  if not first.is_exactly(@name) and not is_in_folder { return none }
  if @has_subcommand_at(tokens, at + 1) { at + @word_count() } else { none }
}

pub fn Program.is_run_at(self, tokens: [Token], at: Size) -> Bool {
  @arguments_start(tokens, at) is not none
}

// Whether the words from `at` onward begin with the subcommand. That's so if there isn't one.
pub fn Program.has_subcommand_at(self, tokens: [Token], at: Size) -> Bool {
  if @subcommand.size > tokens.size - at { return false }
  for offset, expected in @subcommand {
    if not (tokens[at + offset].content is :word(word) and word.is_exactly(expected)) {
      return false
    }
  }

  true
}

const quote_marks = ascii_set("'\"")
