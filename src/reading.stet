// Reads a command's arguments as getopt_long would.
import ./catalog { Catalog, is_long }
import ./item { Item, Use, Value }
import ./line { Token, source_of, typed }
import ./report { Refusal }
import ./syntax {
  argument_of, arguments_in, awaits_value, bundle, bundle_awaits_value, is_bad_name, options_in,
  synopsis_in, tail_of, unclear_placeholder_in,
}
import ./word { Word }

// `tail` is the text from the end of the options onward, which is never looked into. `end` is how
// many tokens come before it.
pub data Arguments { items: List<Item>, end: Size, tail: Text }

pub fn read_arguments(tokens: [Token], catalog: Catalog, stops_at_positional: Bool) -> Arguments {
  // Each argument is read once and in order, up to the end of the options and no further.
  claim if succeeds {
    result.items.map(argument_of) == arguments_in(tokens, catalog, stops_at_positional)
  }

  claim if succeeds {
    result.tail == typed(tail_of(tokens, catalog, stops_at_positional))
      and result.end == tokens.size - tail_of(tokens, catalog, stops_at_positional).size
  }

  claim if succeeds {
    every item in result.items { item.has_its_role(catalog) }
  }

  // An unknown or ambiguous name is always refused, and no other name is.
  claim if arguments_in(tokens, catalog, stops_at_positional).has(:bad_name) { fails }
  claim if fails :unknown_option(_) | :ambiguous(..) {
    arguments_in(tokens, catalog, stops_at_positional).has(:bad_name)
  }

  // So is a synopsis, and nothing else is called one.
  claim if synopsis_in(tokens, catalog, stops_at_positional) is not none { fails }
  claim if fails :synopsis(argument) {
    synopsis_in(tokens, catalog, stops_at_positional) == argument.bytes
  }

  // The same goes for a placeholder that may be redirections.
  claim if unclear_placeholder_in(tokens, catalog, stops_at_positional) is not none { fails }
  claim if fails :unclear_placeholder(text) {
    unclear_placeholder_in(tokens, catalog, stops_at_positional) == text
  }

  claim every Catalog.resolve(_, _) failed reason {
    fails given and given == reason and is_bad_name(reason)
  }

  var items = List<Item>(), at = 0
  is_entangled = has_entangled_words(tokens)

  // An earlier argument that may have been or held a positional one, and so have ended the options.
  var possible_end: Text? = none

  while at < tokens.size {
    invariant items.map(argument_of) + arguments_in(tokens[at..], catalog, stops_at_positional)
      == arguments_in(tokens, catalog, stops_at_positional)
    invariant tail_of(tokens[at..], catalog, stops_at_positional)
      == tail_of(tokens, catalog, stops_at_positional)
    invariant synopsis_in(tokens[at..], catalog, stops_at_positional)
      == synopsis_in(tokens, catalog, stops_at_positional)
    invariant unclear_placeholder_in(tokens[at..], catalog, stops_at_positional)
      == unclear_placeholder_in(tokens, catalog, stops_at_positional)

    token = tokens[at]
    :word(word) = token.content else {
      refuse_placeholder(token)
      items.push(Item { gap: token.gap, role: :in_order, kind: :verbatim(token.content.source()) })
      at += 1
      continue
    }

    if word.is_exactly("--") { break }
    if word.is_option() {
      if possible_end is some(argument) { fail Refusal.hidden_option(argument) }
      if stops_at_positional and may_follow_itself(word) { fail Refusal.hidden_option(word.source) }
      at += read_options(word, token.gap, tokens[at + 1..], catalog, is_entangled, edit items)
      if stops_at_positional
          and items[items.size - 1].kind is :option(use)
          and use.may_spill(catalog.entry(use.id)) {
        possible_end = use.description()
      }
    } else {
      if word.opens_synopsis() { fail Refusal.synopsis(word.source) }
      if stops_at_positional {
        if not word.begins_with_expansion() { break }
        possible_end = word.source
      }

      items.push(Item {
        gap: token.gap,
        role: if word.may_split or word.begins_with_expansion() { :barrier } else { :in_order },
        kind: :verbatim(word.source),
      })
    }

    at += 1
  }

  Arguments { items, end: at, tail: source_of(tokens[at..]) }
}

fn refuse_placeholder(token: Token) {
  if token.content.unclear_placeholder() is some(text) { fail Refusal.unclear_placeholder(text) }
}

// The shell expands words from left to right. That order matters if one sets a variable, or if two
// vary, as commands that read the same input do.
fn has_entangled_words(tokens: [Token]) -> Bool {
  tokens.any(token => token.content is :word(word) and word.may_assign)
    or tokens.count(token => token.content is :word(word) and word.may_vary()) > 1
}

// --tag={a,b}$X is two options, and a word from $X may come between them.
fn may_follow_itself(word: Word) -> Bool {
  word.has_alternatives and (word.source.has('$') or word.runs_command())
}

// Adds the options in one word, and returns how many of the following tokens they used.
fn read_options(
  word: Word,
  gap: Str,
  following: [Token],
  catalog: Catalog,
  is_entangled: Bool,
  edit items: List<Item>,
) -> Int {
  proved require word.text.starts_with("-")
  claim if succeeds {
    items.map(argument_of) == (old items).map(argument_of) + options_in(word, catalog)
  }

  claim if succeeds {
    result <= following.size and result == if awaits_value(word, catalog) { 1 } else { 0 }
  }

  claim if succeeds and every item in old items { item.has_its_role(catalog) } {
    every item in items { item.has_its_role(catalog) }
  }

  claim if succeeds and result == 1 { following[0].content is :word(_) }
  claim if fails :unclear_placeholder(text) {
    awaits_value(word, catalog)
      and following.size > 0
      and following[0].content.unclear_placeholder() == text
  }

  claim if fails :unknown_option(_) | :ambiguous(..) { options_in(word, catalog).has(:bad_name) }
  claim if fails reason { reason is not :synopsis(_) }
  claim every Catalog.resolve(_, _) failed reason {
    fails given and given == reason and is_bad_name(reason)
  }

  var uses = if is_long(word.text) { [long_option(word, catalog)] } else { letters(word, catalog) }

  var used = 0
  edit last = uses[uses.size - 1]
  if catalog.entry(last.id).takes == :value and last.value is none {
    // As in getopt, the next word is the value, even if it looks like an option.
    next = following.first() else fail Refusal.missing_value(last.name)
    refuse_placeholder(next)

    // This is likelier to be a placeholder such as <file 1>, which a rewrite would take apart.
    :word(value) = next.content
      else fail Refusal.unsupported_shell("a redirection between {last.name} and its value")
    last.value = Value { word: value, joint: :separate }
    last.source = last.source.map(name => "{name}{next.gap}{value.source}")
    used = 1
  }

  if edit last.value is some(value) { value.is_entangled = is_entangled }

  spec named = uses.map(use => syntax.Argument.option(use.id))
  for index, use in take uses {
    invariant items.map(argument_of) == (old items).map(argument_of) + named[..index]

    entry = catalog.entry(use.id)
    items.push(Item.of_option(if index == 0 { gap } else { " " }, use, entry))
  }

  used
}

fn long_option(word: Word, catalog: Catalog) -> Use {
  (name, attached) = word.text.cut('=')
  if attached is none and word.has_expansion { fail Refusal.hidden_option(word.source) }

  var use = Use { id: catalog.resolve(name), name, value: none, source: word.source }
  if attached is not none {
    if catalog.entry(use.id).takes == :no_value { fail Refusal.unexpected_value(name) }
    use.value = Value { word: word.after(name.size + 1), joint: :equals }
  }

  use
}

// Unpacks -v or a bundle such as -vzofile, where a letter that takes a value takes all the rest.
fn letters(word: Word, catalog: Catalog) -> List<Use> {
  proved require word.text.starts_with("-")
  claim if succeeds {
    result.map(use => syntax.Argument.option(use.id)) == bundle(word.text.bytes[1..], catalog)
  }

  claim if succeeds and result.last() is some(last) {
    (catalog.takes(last.id) == :value and last.value is none)
      == (not word.has_expansion and bundle_awaits_value(word.text.bytes[1..], catalog))
  }

  claim if fails :unknown_option(_) | :ambiguous(..) {
    bundle(word.text.bytes[1..], catalog).has(:bad_name)
  }

  claim if fails reason { reason is not :synopsis(_) | :unclear_placeholder(_) }
  claim every Catalog.resolve(_, _) failed reason {
    fails given and given == reason and is_bad_name(reason)
  }

  var uses = List<Use>(), size = 1, has_value = false
  for letter in word.text[1..].chars {
    invariant Catalog.resolve never failed
    invariant 1 <= size <= word.text.size and _rest == word.text.bytes[size..] and not has_value
    invariant uses.map(use => syntax.Argument.option(use.id)) + bundle(_rest, catalog)
      == bundle(word.text.bytes[1..], catalog)
    invariant if uses.last() is some(last) and catalog.takes(last.id) != :no_value {
      _rest.is_empty()
        and not word.has_expansion
        and last.value is none
        and bundle_awaits_value(word.text.bytes[1..], catalog) == (catalog.takes(last.id) == :value)
    } else {
      bundle_awaits_value(_rest, catalog) == bundle_awaits_value(word.text.bytes[1..], catalog)
    }

    name = "-{letter}"
    var use = Use { id: catalog.resolve(name), name, value: none, source: none }
    size += letter.utf8_size()
    has_value =
      catalog.entry(use.id).takes != :no_value and (size < word.text.size or word.has_expansion)
    if has_value { use.value = Value { word: word.after(size), joint: :glued } }
    uses.push(use)
    if has_value { break }
  }

  if word.has_expansion and not has_value { fail Refusal.hidden_option(word.source) }

  // -vo{a,b} is -voa -vob, so unpacking it would lose a -v.
  if word.has_alternatives and uses.size > 1 { fail Refusal.hidden_option(word.source) }
  if uses.size == 1 { uses[0].source = word.source }
  uses
}
