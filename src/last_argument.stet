// Finds where the shell expands $_. In bash that's the last argument of the command before, which a
// rewrite may move, drop or attach to its option.
import ./line { Token, split_commands }
import ./scanner {
  Nest, Nesting, Scanner, after_joined, line_continuation, name_characters, reread,
}

// allow(may-not-terminate): What's between a pair of backquotes is shorter than the word that has
// them. Each level has to escape those of the next, so the depth only grows as a logarithm.
pub fn expands_last_argument(tokens: [Token]) -> Bool {
  tokens.any(token => {
    source = token.content.source()
    source.has('_') and reread(() => is_expanded_in(source))
  })
}

// `source` is a word or a redirection.
fn is_expanded_in(source: Str) -> Bool {
  var scanner = Scanner(source)
  while not scanner.rest.is_empty() {
    is_quoted = scanner.quote == :double
    if scanner.quote != :single and is_expanded_at(scanner.rest, is_quoted) { return true }
    if scanner.open_nest() is some(nest) {
      if is_expanded_inside(nest, edit scanner) { return true }
    } else if scanner.next_piece() is none {
      // A redirection has an operator and blanks between its words.
      scanner = Scanner(scanner.rest[1..])
    }
  }

  false
}

// The scanner has just opened the nest, and is moved past its end if there's no $_ in it.
fn is_expanded_inside(nest: Nest, edit scanner: Scanner) -> Bool {
  var nesting = Nesting(nest), is_after_dollar = false
  while nesting.innermost() is some(innermost) {
    text = scanner.rest
    scanner.step_inside(innermost, edit nesting)
    passed = text[..text.size - scanner.rest.size]
    if passed == line_continuation or passed == "<<<" { continue }

    // The second half of a $$ begins nothing.
    ends_pair = is_after_dollar and passed.starts_with("$")
    is_after_dollar = passed == "$" and not ends_pair
    if innermost.is_opaque() or ends_pair { continue }
    if is_expanded_at(text, is_quoted: innermost == :double_quotes) { return true }
    if innermost == :quoted_default
        and passed.starts_with("'")
        and is_expanded_despite_quotes(passed) {
      return true
    }
  }

  false
}

// In "${A:-'$_'}", both shells expand the parameter, though bash doesn't join the lines of its
// name.
fn is_expanded_despite_quotes(quoted: Str) -> Bool {
  for line in quoted.split('\n') {
    var left = line
    while not left.is_empty() {
      if names_last_argument(left) { return true }
      if left.starts_with("\\") or left.starts_with("$$") { left = left[1..] }
      _ = left.next_char()
    }
  }

  false
}

// Whether the text begins with $_, or with backquotes that expand it. `is_quoted` says that it's
// directly inside double quotes.
fn is_expanded_at(text: Str, is_quoted: Bool) -> Bool {
  inside = text.strip_prefix("`") else return names_last_argument(text)
  script = backquoted(inside, is_quoted)

  // If it can't be read, there's no telling what's in quotes.
  commands = split_commands(script) catch _ {
    return script.split('$').any(part => names_last_argument("${part}"))
  }

  commands.any(command => expands_last_argument(command.tokens))
}

const spellings: List<Text> = ["$_", `${_`, `${#_`, `${!_`]

fn names_last_argument(text: Str) -> Bool {
  text.starts_with("$") and spellings.any(spelling => {
    after_joined(text, spelling) is some(rest)
      and not (rest.get(0) is some(next) and name_characters.has(next))
  })
}

// The script that goes on to the closing backquote, without the escapes that the shell removes
// before it reads that.
fn backquoted(text: Str, is_quoted: Bool) -> Text {
  var script = "", is_escaped = false
  for c in text.chars {
    if is_escaped {
      if not (c is '$' | '`' | '\\' or (is_quoted and c == '"')) { script.push('\\') }
    } else if c == '`' {
      break
    }

    is_escaped = c == '\\' and not is_escaped
    if not is_escaped { script.push_char(c) }
  }

  script
}
