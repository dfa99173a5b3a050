// Replaces one option with several.
import ./catalog { Catalog, OptionId }
import ./definition { Split, TableError, Takes }
import ./item { Use, Value }
import ./report { Refusal }
import ./word { Word }

pub type SplitRule { successors: List<Successor>, separator: Text? }

// An option that takes the old one's place. It's a Part that has been checked against the table.
data Successor { id: OptionId, name: Text, takes: Takes, fixed_value: Text?, when: Text? }

fn Successor.inherits_value(self) -> Bool { @takes != :no_value and @fixed_value is none }

pub fn SplitRule.new(split: Split, catalog: Catalog) -> SplitRule fails TableError {
  successors = split.into.map(part => {
    id = catalog.id_of(part.option)
    takes = catalog.entry(id).takes
    Successor { id, name: part.option, takes, fixed_value: part.value, when: part.when }
  })

  rule = SplitRule { successors, separator: split.separator }
  if rule.problem(catalog.entry(catalog.id_of(split.option)).takes) is some(problem) {
    fail :bad_split(split.option, problem)
  }

  rule
}

fn SplitRule.problem(self, old_takes: Takes) -> Text? {
  if @successors.is_empty() { return "it has no parts" }
  if @separator == "" { return "the separator is empty" }
  if old_takes == :no_value and @looks_at_value() { return "it has no value to match or cut" }
  for successor in @successors {
    if successor.takes == :no_value and successor.fixed_value is not none {
      return "{successor.name} doesn't take a value"
    }

    if old_takes == :no_value and successor.takes == :value and successor.fixed_value is none {
      return "{successor.name} needs a value"
    }
  }

  none
}

fn SplitRule.looks_at_value(self) -> Bool {
  @separator is not none or @successors.any(successor => successor.when is not none)
}

pub spec fn SplitRule.part_ids(self) -> [OptionId] { @successors.map(successor => successor.id) }

// Whether a part has no value, or one that the table fixes, or one with no separator in it. A value
// that the shell expands might have one.
spec fn SplitRule.is_cut(self, part: Use) -> Bool {
  separator = @separator else return true
  word = part.value?.word else return true
  word.is_literal()
    and (separator.is_empty() or not word.text.contains(separator) or any successor in @successors {
      successor.id == part.id and successor.fixed_value == word.text
    })
}

// Returns the options that replace one use of the old option.
pub fn SplitRule.apply(self, use: Use, catalog: Catalog, version: Str) -> List<Use> fails Refusal {
  claim if succeeds {
    result.size > 0 and every part in result { @part_ids().has(part.id) }
  }

  // No part is handed the old value with the separator still in it.
  claim if succeeds {
    every part in result { @is_cut(part) }
  }

  // A value that the shell expands is passed on whole. It's never copied if it runs a command, or
  // may hold other arguments.
  claim if succeeds and use.value is some(value) and not value.word.is_literal() {
    copies = result.count(part => part.value == value)
    copies >= 1
      and (copies == 1
        or not (value.word.source.contains("$(")
          or value.word.source.has('`')
          or use.may_spill(catalog.entry(use.id))))
  }

  if not @can_see_enough(use, catalog) { fail :unknown_value(use.description(), version) }
  parts = @replacements(use.value) else fail :cannot_split(use.description(), version)

  // If $X is empty, -t"$X" takes the next argument, and a part whose value is optional wouldn't.
  if use.may_spill(catalog.entry(use.id))
      and not parts.any(part => part.may_spill(catalog.entry(part.id))) {
    fail :unknown_value(use.description(), version)
  }

  // A part that's just the old argument again is written as it was typed.
  parts.map(part => if is_unchanged(part, use) { use } else { part })
}

fn is_unchanged(part: Use, use: Use) -> Bool {
  part.id == use.id
    and (part.value == use.value
      or (use.value is some(value) and value.word.is_literal() and part.is_same_as(use)))
}

// Whether the split comes out right however the shell expands the value.
fn SplitRule.can_see_enough(self, use: Use, catalog: Catalog) -> Bool {
  word = use.value?.word else return true
  if word.is_literal() { return true }
  if @looks_at_value() { return false }

  // A second copy of the value would repeat any other arguments in it, or might differ from the
  // first.
  @successors.count(successor => successor.inherits_value()) <= 1
    or not (word.may_vary() or use.may_spill(catalog.entry(use.id)))
}

// Returns none if any of the value would be lost, or a part would be left without one.
fn SplitRule.replacements(self, value: Value?) -> List<Use>? {
  claim if result is some(parts) {
    parts.size > 0 and every part in parts { @part_ids().has(part.id) }
  }

  claim if result is some(parts)
      and value is some(whole)
      and not whole.word.is_literal()
      and not @looks_at_value() {
    0
      < parts.count(part => part.value == whole)
      == @successors.count(successor => successor.inherits_value())
  }

  claim if result is some(parts) {
    every part in parts { @is_cut(part) }
  }

  matching = @successors.filter(
    successor => successor.when is not none and successor.when == value?.word.text
  )
  is_matched = not matching.is_empty()
  successors = if is_matched {
    matching
  } else {
    @successors.filter(successor => successor.when is none)
  }

  if successors.is_empty() { return none }

  prove if not @looks_at_value() { not is_matched and successors == @successors }
  heirs = successors.count(successor => successor.inherits_value())
  if value is not none and heirs == 0 and not is_matched { return none }

  var shares = List.filled(heirs, value)
  if value is some(whole) and @separator is some(separator) and heirs > 0 {
    proof pieces_lack_separator(whole.word.text, separator)
    shares = whole.word.text.split_text(separator).map(piece => some(literal_value(piece)))
    if shares.size != heirs { return none }
  }

  prove every share in shares {
    if share is some(piece) and @separator is some(separator) and not separator.is_empty() {
      not piece.word.text.contains(separator)
    }
  }

  var uses = List<Use>(), next_share = 0
  for at, successor in successors {
    invariant every part in uses { @is_cut(part) }
    invariant if value is some(whole) and not whole.word.is_literal() and not @looks_at_value() {
      uses.count(part => part.value == whole)
        == successors[..at].count(each => each.inherits_value())
    }

    var share = successor.fixed_value.map(text => literal_value(text))
    if successor.inherits_value() {
      share = shares[next_share]
      next_share += 1
    }

    if share is none and successor.takes == :value { return none }
    uses.push(Use { id: successor.id, name: successor.name, value: share, source: none })
  }

  uses
}

proof fn pieces_lack_separator(text: Str, separator: Str) {
  decreases text.size
  claim if not separator.is_empty() {
    every piece in text.bytes.text_parts(separator) { not piece.contains(separator) }
  }

  // A separator in the first piece would have been an earlier place to cut.
  at = first_split_index(text, separator, 0)
  if separator.is_empty() { return }
  first = if at < 0 { text.bytes } else { text.bytes[..at] }
  prove every start in 0..=first.size { not appears_at(first, separator, start) } by {
    utf8_match(text, separator, start)
  }

  if at >= 0 {
    pieces_lack_separator(text[at + separator.size..], separator)
  }
}

fn literal_value(text: Str) -> Value { Value { word: Word.quoting(text), joint: :equals } }
