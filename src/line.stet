// Splits a shell line into its simple commands, keeping every byte so that it can be put back.
import ./placeholder { unclear_placeholder_at_start }
import ./prefix { may_precede_name }
import ./report { Refusal }
import ./scanner { after_continuations, joined, line_continuation, name_characters }
import ./word { Word }

pub type Content = word(Word) | redirection(Redirection)

// `source` is as it was typed, with any target. `unclear_placeholder` is the whole of a <my file>
// that this begins, which may not be meant as redirections.
pub data Redirection { source: Text, has_target: Bool, unclear_placeholder: Text? }

// `gap` is the blank space before it.
pub data Token { gap: Text, content: Content }

// `ending` has the last blank space, and the comment or operator that follows it. `may_be_operand`
// says that it begins inside a [[ … ]] or a (( … )), where && and ( don't start a command.
// `is_operand` says that those brackets are sure to be what they look like.
pub data SimpleCommand { tokens: List<Token>, ending: Text, may_be_operand: Bool, is_operand: Bool }

// Follows the brackets of a test or of arithmetic from one command to the next. If it's wrong to
// think that they're open, a run of the program is only left as it is, with a note. They
// aren't sure in `echo [[` or in `((a) | b)`, which has two subshells.
type Brackets { is_in_test: Bool = false, arithmetic_depth: Int = 0, are_sure: Bool = false }

fn Brackets.are_open(self) -> Bool { @is_in_test or @arithmetic_depth > 0 }

fn Brackets.pass(edit self, tokens: [Token], ending: Str, rest: Str) {
  for at, token in tokens {
    source = joined(token.content.source())
    if source == "[[" or source.starts_with("[[(") {
      if not @are_open() { @are_sure = at == 0 or may_precede_name(tokens, at - 1) }
      @is_in_test = true
    }

    if source == "]]" { @is_in_test = false }
  }

  is_doubled = after_continuations(rest).starts_with("(")
  if ending == "(" and is_doubled and not @are_open() { @are_sure = closes_twice(rest) }
  if ending == "(" and (@arithmetic_depth > 0 or is_doubled) { @arithmetic_depth += 1 }
  if ending == ")" and @arithmetic_depth > 0 { @arithmetic_depth -= 1 }
}

// Whether the ( that the text begins with is closed by the first half of a )).
fn closes_twice(text: Str) -> Bool {
  inner = Word.at_start(text) catch _ { return false }
  text[inner.source.size..].starts_with(")")
}

const command_separators = ascii_set("\n|&;()")

// Longer ones come first, since the first that matches is taken.
const redirection_operators: List<Text> = [
  "<<<", "&>>", "&>", ">>", ">&", "<&", ">|", "<>", ">", "<",
]

// A redirection with no target is kept, for missing_target.stet to refuse.
pub fn split_commands(line: Str) -> List<SimpleCommand> {
  // No byte of the line is lost, added or moved.
  claim if succeeds {
    result.flat_map(command => typed(command.tokens) + command.ending) == line
  }

  var commands = List<SimpleCommand>(), tokens = List<Token>(), brackets = Brackets {}, rest = line
  loop {
    decreases rest.size
    invariant commands.flat_map(command => typed(command.tokens) + command.ending)
        + typed(tokens)
        + rest
      == line

    gap = gap_at_start(rest)
    rest = rest[gap.size..]
    if ending_at_start(rest) is some(ending) {
      rest = rest[ending.size..]
      if ending == "&"
          and rest.starts_with(line_continuation)
          and after_continuations(rest).starts_with(">") {
        fail Refusal.unsupported_shell("a line break in &>")
      }

      may_be_operand = brackets.are_open()
      is_operand = may_be_operand and brackets.are_sure
      brackets.pass(tokens, ending, rest)
      commands.push(SimpleCommand {
        tokens: replace(edit tokens, []),
        ending: gap + ending,
        may_be_operand,
        is_operand,
      })

      if rest.is_empty() { return commands }
    } else {
      content = content_at_start(rest)
      size = content.source().size
      if size == 0 { panic("a token has no text") }
      rest = rest[size..]
      tokens.push(Token { gap, content })
    }
  }
}

pub fn Content.source(self) -> Str {
  match self {
    :word(word) => word.source
    :redirection(redirection) => redirection.source
  }
}

pub fn Content.unclear_placeholder(self) -> Text? {
  if self is :redirection(redirection) { redirection.unclear_placeholder } else { none }
}

// The tokens as they were typed.
pub spec fn typed(tokens: [Token]) -> [u8] {
  tokens.flat_map(token => match token.content {
    :word(word) => token.gap + word.source
    :redirection(redirection) => token.gap + redirection.source
  })
}

pub fn source_of(tokens: [Token]) -> Text {
  claim result == typed(tokens)

  var source = ""
  for token in tokens {
    source.add(token.gap)
    source.add(token.content.source())
  }

  source
}

pub fn gap_at_start(text: Str) -> Str {
  claim text.starts_with(result)

  var rest = text
  loop {
    decreases rest.size

    rest = rest.strip_prefix(" ")
      else rest.strip_prefix("\t")
      else rest.strip_prefix(line_continuation)
      else return text[..text.size - rest.size]
  }
}

pub fn ending_at_start(text: Str) -> Str? {
  first = text.get(0) else return text
  if first == '#' { return text.cut('\n').0 }
  if command_separators.has(first) and not text.starts_with("&>") { text[..1] } else { none }
}

fn content_at_start(text: Str) -> Content {
  claim if succeeds { text.starts_with(result.source()) }

  word = Word.at_start(text)
  rest = text[word.source.size..]
  if not word.source.is_empty() and (not names_descriptor(word) or rest.starts_with("&")) {
    return :word(word)
  }

  operator =
    redirection_operators.first_where(each => rest.starts_with(each)) else return :word(word)

  // A here-document's lines are data, which would be mistaken for commands.
  if operator == "<" and rest.starts_with("<<") {
    fail Refusal.unsupported_shell("a here-document")
  }

  gap = gap_at_start(rest[operator.size..])
  target_start = rest[operator.size + gap.size..]
  target = Word.at_start(target_start)
  has_target = not target.source.is_empty() and ending_at_start(target_start) is none
  opening = "{word.source}{operator}"
  :redirection(Redirection {
    source: if has_target { "{opening}{gap}{target.source}" } else { opening },
    has_target,
    unclear_placeholder: unclear_placeholder_at_start(rest[operator.size - 1..]),
  })
}

// Whether it could be the 2 of 2>log, or the {log} of {log}>file.
fn names_descriptor(word: Word) -> Bool {
  source = joined(word.source)
  if source.bytes.all(c => c.is_digit()) { return true }

  variable = source.strip_prefix("\{")?.strip_suffix("}") else return false
  name_size = variable.bytes.skip(0, name_characters)
  index = variable[name_size..]
  name_size > 0
    and not variable[0].is_digit()
    and (index.is_empty() or (index.starts_with("[") and index.ends_with("]")))
}
