// Puts a script that has been rewritten back into a shell word.
import ./draft { Draft }
import ./scanner { Quote, Scanner, after_continuations }
import ./word { Word }

// `script` is the word's text after a rewrite. The word has no expansions.
pub fn requote(word: Word, script: Draft) -> Draft {
  claim if script.replacements.is_empty() {
    result.text == word.source and result.replacements.is_empty()
  }

  var draft = Draft()
  if script.replacements.is_empty() {
    draft.keep(word.source)
    return draft
  }

  quote = enclosing_quote(word)
  if quote == :unquoted {
    draft.replace(word.source, "'{escaped_for_quotes(script.text, :single)}'")
    return draft
  }

  var scanner = Scanner(word.source), old_text = word.text[..], done = 0
  for replacement in script.replacements {
    kept_size = replacement.start - done
    draft.keep(source_for(kept_size, edit scanner))
    old_text = old_text[kept_size..]

    start = scanner.rest
    spellings = spellings_of(old_text[..replacement.old_size], edit scanner)
    written =
      spelled(script.text[replacement.start..replacement.end], spellings, quote, scanner.rest)
    draft.replace(start[..start.size - scanner.rest.size], written)
    old_text = old_text[replacement.old_size..]
    done = replacement.end
  }

  draft.keep(scanner.rest)
  draft
}

// It's :unquoted unless the whole word is in a single pair of quotes.
fn enclosing_quote(word: Word) -> Quote {
  var scanner = Scanner(word.source)
  _ = scanner.reread_piece()
  quote = scanner.quote
  while scanner.quote != :unquoted { _ = scanner.reread_piece() }
  if after_continuations(scanner.rest).is_empty() { quote } else { :unquoted }
}

// Moves past the next `size` bytes of a word's text, and returns them as they were typed.
fn source_for(size: Int, edit scanner: Scanner) -> Text {
  start = scanner.rest
  scanner.skip_text(size)
  start[..start.size - scanner.rest.size]
}

// How each chunk of a text was typed, each time that it occurs. In double quotes there's more than
// one way, as with \b and \\b, and an argument or a value that didn't change has to keep its own.
type Spellings = Map<Text, Deque<Text>>

// Moves past the text, which is what the scanner has next.
fn spellings_of(text: Str, edit scanner: Scanner) -> Spellings {
  var spellings = Spellings()
  for chunk in chunks_of(text) {
    spellings.get_or_insert(chunk, Deque()).push_back(source_for(chunk.size, edit scanner))
  }

  spellings
}

// Writes the text between a pair of quotes, where `following` comes after it.
fn spelled(text: Str, take spellings: Spellings, quote: Quote, following: Str) -> Text {
  var source = ""
  for chunk in chunks_of(text) {
    typed = if edit spellings.get(chunk) is some(left) { left.pop_front() } else { none }
    next = typed else escaped_for_quotes(chunk, quote)
    if would_escape(source, next, quote) { source.push('\\') }
    source.add(next)
  }

  if would_escape(source, following, quote) { source.push('\\') }
  source
}

// Whether a backslash that was typed alone has been moved to where it needs another.
fn would_escape(source: Str, next: Str, quote: Quote) -> Bool {
  quote == :double
    and next.get(0) is some('$' | '`' | '"' | '\\' | '\n')
    and (source.size - source.trim_end_chars("\\").size) % 2 == 1
}

// Cuts text wherever an argument or a value may begin or end.
fn chunks_of(text: Str) -> List<Str> {
  var chunks = List<Str>(), rest = text
  while not rest.is_empty() {
    decreases rest.size

    is_separator = separators.has(rest[0])
    size = rest.bytes.find_where(c => separators.has(c) != is_separator) else rest.size
    chunks.push(rest[..size])
    rest = rest[size..]
  }

  chunks
}

const separators = ascii_set(" \t\n=")

// What stands for the text between a pair of these quotes.
fn escaped_for_quotes(text: Str, quote: Quote) -> Text {
  if quote == :single { return text.replace("'", `'\''`) }

  var source = ""
  for c in text.chars {
    if c is '$' | '`' | '"' | '\\' { source.push('\\') }
    source.push_char(c)
  }

  source
}
