// Tells a command's name from what may come before it.
import ./line { Token }
import ./scanner { joined, name_characters }

// These come before a command's name, and leave its arguments alone.
const keywords: List<Text> = [
  "!",
  "\{",
  "if",
  "then",
  "elif",
  "else",
  "while",
  "until",
  "do",
  "exec",
]

pub fn is_prefix(token: Token) -> Bool {
  :word(word) = token.content else return true
  source = joined(word.source)
  is_assignment(source) or keywords.has(source)
}

// Besides NAME=a, bash has NAME+=a and NAME[index]=a.
pub fn is_assignment(source: Str) -> Bool {
  name_size = source.bytes.skip(0, name_characters)
  rest = source[name_size..]
  is_element = rest.starts_with("[") and (rest.contains("]=") or rest.contains("]+="))
  name_size > 0 and (rest.starts_with("=") or rest.starts_with("+=") or is_element)
}

// The name comes after these too, though only `time` is followed to a run, as a wrapper.
const headings: List<Text> = ["function", "time", "-p"]

// Whether the token at `at` is a prefix, a heading, or the f of `function f` or `f()`.
pub fn may_precede_name(tokens: [Token], at: Int) -> Bool {
  :word(word) = tokens[at].content else return true
  source = joined(word.source)
  is_prefix(tokens[at])
    or headings.has(source)
    or (word.has_expansion and source.starts_with("{word.text}("))
    or (at > 0 and joined(tokens[at - 1].content.source()) == "function")
}

// Where the shell looks for the command's name, even in a place where no run is rewritten.
pub fn position_after_headings(tokens: [Token]) -> Size? {
  for at in 0..tokens.size {
    if not may_precede_name(tokens, at) { return at }
  }

  none
}
