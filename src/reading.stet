// Reads a command's arguments as getopt_long would.
import ./catalog { Catalog, is_long }
import ./item { Item, Use, Value }
import ./line { Token, source_of }
import ./report { Refusal }
import ./word { Word }

// `tail` is the text from the end of the options onward, which is never looked into.
pub data Arguments { items: List<Item>, tail: Text }

pub fn read_arguments(tokens: [Token], catalog: Catalog, stops_at_positional: Bool) -> Arguments {
  var items = List<Item>(), at = 0

  // An earlier argument that may have been or held a positional one, and so have ended the options.
  var possible_end: Text? = none

  while at < tokens.size {
    token = tokens[at]
    :word(word) = token.content else {
      items.push(Item { gap: token.gap, role: :in_order, kind: :verbatim(token.content.source()) })
      at += 1
      continue
    }

    if word.text == "--" and not word.has_expansion { break }
    if is_option(word) {
      if possible_end is some(argument) { fail Refusal.hidden_option(argument) }
      if stops_at_positional and may_follow_itself(word) { fail Refusal.hidden_option(word.source) }
      at += read_options(word, token.gap, tokens[at + 1..], catalog, edit items)
      if stops_at_positional
          and items[items.size - 1].kind is :option(use)
          and use.may_spill(catalog.entry(use.id)) {
        possible_end = use.description()
      }
    } else {
      if stops_at_positional {
        if not may_begin_with_dash(word) { break }
        possible_end = word.source
      }

      items.push(Item {
        gap: token.gap,
        role: if word.may_split or may_begin_with_dash(word) { :barrier } else { :in_order },
        kind: :verbatim(word.source),
      })
    }

    at += 1
  }

  Arguments { items, tail: source_of(tokens[at..]) }
}

fn is_option(word: Word) -> Bool {
  word.text.starts_with("-") and (word.text.size > 1 or word.has_expansion)
}

fn may_begin_with_dash(word: Word) -> Bool { word.text.is_empty() and word.has_expansion }

// --tag={a,b}$X is two options, and a word from $X may come between them.
fn may_follow_itself(word: Word) -> Bool {
  word.has_alternatives and (word.source.has('$') or word.runs_command())
}

// Adds the options in one word, and returns how many of the following tokens they used.
fn read_options(
  word: Word,
  gap: Str,
  following: [Token],
  catalog: Catalog,
  edit items: List<Item>,
) -> Int {
  var uses = if is_long(word.text) { [long_option(word, catalog)] } else { letters(word, catalog) }

  var used = 0
  edit last = uses[uses.size - 1]
  if catalog.entry(last.id).takes == :value and last.value is none {
    // As in getopt, the next word is the value, even if it looks like an option.
    next = following.first() else fail Refusal.missing_value(last.name)

    // This is likelier to be a placeholder such as <my file>, which a rewrite would take apart.
    :word(value) = next.content
      else fail Refusal.unsupported_shell("a redirection between {last.name} and its value")
    last.value = Value { word: value, joint: :separate }
    last.source = last.source.map(name => "{name}{next.gap}{value.source}")
    used = 1
  }

  for index, use in take uses {
    entry = catalog.entry(use.id)
    items.push(Item.of_option(if index == 0 { gap } else { " " }, use, entry))
  }

  used
}

fn long_option(word: Word, catalog: Catalog) -> Use {
  (name, attached) = word.text.cut('=')
  if attached is none and word.has_expansion { fail Refusal.hidden_option(word.source) }

  var use = Use { id: catalog.resolve(name), name, value: none, source: word.source }
  if attached is not none {
    if catalog.entry(use.id).takes == :no_value { fail Refusal.unexpected_value(name) }
    use.value = Value { word: word.after(name.size + 1), joint: :equals }
  }

  use
}

// Unpacks -v or a bundle such as -vzofile, where a letter that takes a value takes all the rest.
fn letters(word: Word, catalog: Catalog) -> List<Use> {
  var uses = List<Use>(), size = 1, has_value = false
  for letter in word.text[1..].chars {
    name = "-{letter}"
    var use = Use { id: catalog.resolve(name), name, value: none, source: none }
    size += letter.utf8_size()
    has_value =
      catalog.entry(use.id).takes != :no_value and (size < word.text.size or word.has_expansion)
    if has_value { use.value = Value { word: word.after(size), joint: :glued } }
    uses.push(use)
    if has_value { break }
  }

  if word.has_expansion and not has_value { fail Refusal.hidden_option(word.source) }

  // -vo{a,b} is -voa -vob, so unpacking it would lose a -v.
  if word.has_alternatives and uses.size > 1 { fail Refusal.hidden_option(word.source) }
  if uses.size == 1 { uses[0].source = word.source }
  uses
}
