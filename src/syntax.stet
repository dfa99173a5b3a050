// How getopt_long divides up a command's words. This is only here for claims, and shares no code
// with the reader that it checks.
import ./catalog { Catalog, OptionId }
import ./item { Item }
import ./line { Token }
import ./report { Refusal }
import ./word { Word }

// An argument, without its value and its spelling. A bad name is unknown or ambiguous.
pub spec type Argument = option(OptionId) | bad_name | verbatim([u8])

pub spec fn is_bad_name(reason: Refusal) -> Bool { reason is :unknown_option(_) | :ambiguous(..) }

pub spec fn argument_of(item: Item) -> Argument {
  match item.kind {
    :option(use) => :option(use.id)
    :verbatim(source) => :verbatim(source)
  }
}

// The arguments before the end of the options.
pub spec fn arguments_in(tokens: [Token], catalog: Catalog, stops: Bool) -> [Argument] {
  first = tokens.first() else return []
  if ends_options(first, stops) { return [] }
  own: [Argument] = match first.content {
    :word(word) => if holds_options(word) {
      options_in(word, catalog)
    } else {
      [:verbatim(word.source)]
    }
    :redirection(redirection) => [:verbatim(redirection.source)]
  }

  own + arguments_in(tokens[width(tokens, catalog)..], catalog, stops)
}

// The tokens from the end of the options onward. A -- that's an option's value isn't the end.
pub spec fn tail_of(tokens: [Token], catalog: Catalog, stops: Bool) -> [Token] {
  first = tokens.first() else return []
  if ends_options(first, stops) { return tokens }
  tail_of(tokens[width(tokens, catalog)..], catalog, stops)
}

// The first positional argument that opens a synopsis. It may be the one that ends the options.
pub spec fn synopsis_in(tokens: [Token], catalog: Catalog, stops: Bool) -> [u8]? {
  first = tokens.first() else return none
  if first.content is :word(word) and not holds_options(word) and word.opens_synopsis() {
    return word.source
  }

  if ends_options(first, stops) { return none }
  synopsis_in(tokens[width(tokens, catalog)..], catalog, stops)
}

// The first <…> that begins before the end of the options, and may or may not be redirections. It
// may stand where an option's value is due.
pub spec fn unclear_placeholder_in(tokens: [Token], catalog: Catalog, stops: Bool) -> Text? {
  first = tokens.first() else return none
  if ends_options(first, stops) { return none }
  size = width(tokens, catalog)
  tokens[size - 1].content.unclear_placeholder()
    else unclear_placeholder_in(tokens[size..], catalog, stops)
}

// Whether a word before the end of the options may really be redirections.
pub spec fn may_redirect(tokens: [Token], catalog: Catalog, stops: Bool) -> Bool {
  any token in tokens[..max(0, tokens.size - tail_of(tokens, catalog, stops).size)] {
    token.content is :word(word) and word.may_redirect
  }
}

// `stops` says that a positional argument ends them too. A word such as $X may not be one.
spec fn ends_options(token: Token, stops: Bool) -> Bool {
  :word(word) = token.content else return false
  if word.has_expansion {
    stops and word.text.size > 0 and word.text[0] != '-'
  } else {
    word.text == "--" or (stops and not holds_options(word))
  }
}

spec fn holds_options(word: Word) -> Bool {
  word.text.get(0) == '-' and (word.text != "-" or word.has_expansion)
}

// How many tokens the first argument takes up.
spec fn width(tokens: [Token], catalog: Catalog) -> Int {
  if tokens.size > 1
      and tokens[0].content is :word(word)
      and holds_options(word)
      and awaits_value(word, catalog) {
    2
  } else {
    1
  }
}

pub spec fn options_in(word: Word, catalog: Catalog) -> [Argument] {
  if not word.text.starts_with("--") { return bundle(word.text.bytes[1..], catalog) }
  if catalog.meant_by(word.text.cut('=').0) is some(id) { [:option(id)] } else { [:bad_name] }
}

// A letter that takes a value has all the rest as that value.
pub spec fn bundle(letters: [u8], catalog: Catalog) -> [Argument] {
  if letters.is_empty() { return [] }
  size = letter_size(letters)
  id = catalog.meant_by("-" + letters[..size]) else return [:bad_name]
  if catalog.takes(id) != :no_value { return [:option(id)] }
  [:option(id)] + bundle(letters[size..], catalog)
}

// Whether the word's last option needs a value, and has none attached.
pub spec fn awaits_value(word: Word, catalog: Catalog) -> Bool {
  if word.has_expansion { return false }
  if not word.text.starts_with("--") { return bundle_awaits_value(word.text.bytes[1..], catalog) }
  not word.text.has('=') and catalog.meant_by(word.text) is some(id) and catalog.takes(id) == :value
}

pub spec fn bundle_awaits_value(letters: [u8], catalog: Catalog) -> Bool {
  if letters.is_empty() { return false }
  size = letter_size(letters)
  id = catalog.meant_by("-" + letters[..size]) else return false
  if catalog.takes(id) != :no_value { return catalog.takes(id) == :value and size == letters.size }
  bundle_awaits_value(letters[size..], catalog)
}

spec fn letter_size(letters: [u8]) -> Int {
  if letters.is_empty() { 0 } else { min(max(utf8_width(letters[0]), 1), letters.size) }
}
