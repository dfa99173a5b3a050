// Puts a script that has been rewritten back into a shell word.
import ./draft { Draft }
import ./scanner { Quote, Scanner, after_continuations }
import ./word { Word }

// `script` is the word's text after a rewrite. The word has no expansions.
pub fn requote(word: Word, script: Draft) -> Draft {
  var draft = Draft()
  if script.changes.is_empty() {
    draft.keep(word.source)
    return draft
  }

  quote = enclosing_quote(word)
  if quote == :unquoted {
    draft.replace(word.source, "'{escaped(script.text, :single)}'")
    return draft
  }

  var scanner = Scanner(word.source), done = 0
  for change in script.changes {
    draft.keep(source_for(change.start - done, edit scanner))
    typed = source_for(change.old_size, edit scanner)
    draft.replace(typed, escaped(script.text[change.start..change.end], quote))
    done = change.end
  }

  draft.keep(scanner.rest)
  draft
}

// It's :unquoted unless the whole word is in a single pair of quotes.
fn enclosing_quote(word: Word) -> Quote {
  var scanner = Scanner(word.source)
  pass_piece(edit scanner)
  quote = scanner.quote
  while scanner.quote != :unquoted { pass_piece(edit scanner) }
  if after_continuations(scanner.rest).is_empty() { quote } else { :unquoted }
}

fn pass_piece(edit scanner: Scanner) {
  _ = scanner.next_piece() catch _ { panic("a word was read before") }
}

// Moves past the next `size` bytes of a word's text, and returns them as they were typed.
fn source_for(size: Int, edit scanner: Scanner) -> Text {
  start = scanner.rest
  scanner.skip_text(size) catch _ { panic("a word was read before") }
  start[..start.size - scanner.rest.size]
}

// What stands for the text between a pair of these quotes.
fn escaped(text: Str, quote: Quote) -> Text {
  if quote == :single { return text.replace("'", `'\''`) }

  var source = ""
  for c in text.chars {
    if c is '$' | '`' | '"' | '\\' { source.push('\\') }
    source.push_char(c)
  }

  source
}
