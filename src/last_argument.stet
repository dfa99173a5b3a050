// Finds where the shell expands $_. In bash that's the last argument of the command before, which a
// rewrite may move, drop or attach to its option.
import ./line { Token, split_commands }
import ./scanner { Opening, after_joined, name_characters, openings_in }

// allow(may-not-terminate): What's between a pair of backquotes is shorter than the word that has
// them. Each level has to escape those of the next, so the depth only grows as a logarithm.
pub fn expands_last_argument(tokens: [Token]) -> Bool {
  tokens.any(token => {
    source = token.content.source()
    source.has('_') and openings_in(source).any(opening => reaches_last_argument(opening))
  })
}

fn reaches_last_argument(opening: Opening) -> Bool {
  inside = opening.rest.strip_prefix("`") else return names_last_argument(opening.rest)
  script = backquoted(inside, opening.is_quoted)

  // If it can't be read, there's no telling what's in quotes.
  commands = split_commands(script) catch _ {
    return script.split('$').any(part => names_last_argument("${part}"))
  }

  commands.any(command => expands_last_argument(command.tokens))
}

const spellings: List<Text> = ["$_", `${_`, `${#_`, `${!_`]

fn names_last_argument(text: Str) -> Bool {
  spellings.any(spelling => {
    after_joined(text, spelling) is some(rest)
      and not (rest.get(0) is some(next) and name_characters.has(next))
  })
}

// The script that goes on to the closing backquote, without the escapes that the shell removes
// before it reads that.
fn backquoted(text: Str, is_quoted: Bool) -> Text {
  var script = "", is_escaped = false
  for c in text.chars {
    if is_escaped {
      if not (c is '$' | '`' | '\\' or (is_quoted and c == '"')) { script.push('\\') }
    } else if c == '`' {
      break
    }

    is_escaped = c == '\\' and not is_escaped
    if not is_escaped { script.push_char(c) }
  }

  script
}
