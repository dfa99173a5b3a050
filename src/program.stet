// Tells the commands that run the table's program from the others on a line.
import ./definition { TableError }
import ./line { SimpleCommand, Token, source_of }
import ./scanner { joined, name_characters }

// `name` is the first word, and `subcommand` is any others.
pub type Program { pub readonly title: Text, name: Text, subcommand: List<Text> }

pub fn Program.new(title: Str) -> Program fails TableError {
  words: List<Text> = title.words().map(word => copy word)
  name = words.first() else fail :unnamed_program
  Program { title, name, subcommand: words[1..] }
}

// Returns the position of the first argument, or none if the command runs something else.
pub fn Program.arguments_start(self, command: SimpleCommand) -> Int? {
  claim if result is some(start) { 0 < start <= command.tokens.size }

  if command.may_be_operand { return none }

  tokens = command.tokens
  at = try tokens.find_where(token => not is_prefix(token))
  :word(first) = tokens[at].content else return none
  is_named = not first.has_expansion and first.text == @name
  is_in_folder = joined(first.source).trim_end_chars(quote_marks).ends_with("/{@name}")
  if not is_named and not is_in_folder { return none }

  for offset, expected in @subcommand {
    :word(word) = (try tokens.get(at + 1 + offset)).content else return none
    if word.has_expansion or word.text != expected { return none }
  }

  at + 1 + @subcommand.size
}

// Whether another command seems to pass the program options, as sudo backup -v does. An expansion
// only counts right after the program, or a message such as "backup failed on $HOST" would too.
pub fn Program.may_be_run_by(self, tokens: [Token]) -> Bool {
  unquoted = joined(source_of(tokens)).replace("\\", "").replace("'", "").replace("\"", "")
  words = unquoted.words().list()
  at = words.find_where(word => mentions(word, @name)) else return false
  later = words[at + 1..]
  if not @subcommand.all(word => later.has(word)) { return false }
  if later.any(word => word.starts_with("-")) { return true }

  last_name = @subcommand.last() else @name
  for index, word in later {
    if word[0] is '$' | '`' and mentions(words[at + index], last_name) { return true }
  }

  false
}

// The name may be in a folder or a default, and may have a redirection after it.
fn mentions(word: Str, name: Str) -> Bool {
  word.split_in(redirection_marks).any(part => part.trim_end_chars("}").ends_with(name))
}

const redirection_marks = ascii_set("<>")
const quote_marks = ascii_set("'\"")

// These come before a command's name, and leave its arguments alone.
const keywords: List<Text> = [
  "!",
  "\{",
  "if",
  "then",
  "elif",
  "else",
  "while",
  "until",
  "do",
  "exec",
]

fn is_prefix(token: Token) -> Bool {
  :word(word) = token.content else return true
  source = joined(word.source)
  is_assignment(source) or keywords.has(source)
}

// Besides NAME=a, bash has NAME+=a and NAME[index]=a.
fn is_assignment(source: Str) -> Bool {
  name_size = source.bytes.skip(0, name_characters)
  rest = source[name_size..]
  is_element = rest.starts_with("[") and (rest.contains("]=") or rest.contains("]+="))
  name_size > 0 and (rest.starts_with("=") or rest.starts_with("+=") or is_element)
}
