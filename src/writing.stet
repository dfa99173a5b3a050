// Writes a command's arguments in a form, changing as little of their text as it can.
import shlex

import ./catalog { Catalog, Entry, is_long }
import ./item { Item, Joint, Use }
import ./report { Refusal }
import ./scanner { joined }

// Canonical form is long form with the options in a fixed order, and one way to space them.
pub type Form = long | short | canonical

data Spelling { name: Text, joint: Joint }

pub fn write_items(items: [Item], catalog: Catalog, form: Form) -> Text {
  // Each argument is written once and in order, and one that isn't an option is just as it was
  // typed.
  claim if succeeds { laid_out(items, write_option.calls, form) == result.bytes }
  claim before write_option(use, entry, _) { entry == catalog.entry(use.id) }

  var text = ""
  for at, item in items {
    invariant laid_out(items[..at], write_option.calls, form) == text.bytes

    // Only a redirection can have no gap. Without one, --level=2>log would become -l 2>log.
    text.add(if item.gap.is_empty() or form == :canonical { " " } else { item.gap })
    match item.kind {
      :option(use) => text.add(write_option(use, catalog.entry(use.id), form))
      :verbatim(source) => text.add(source)
    }
  }

  text
}

// The items in a row, with the next of the `written` texts for each option. It's none unless
// there's one text for each.
spec fn laid_out(items: [Item], written: [CallOf<write_option>], form: Form) -> [u8]? {
  last = items.last() else return if written.is_empty() { some([]) } else { none }
  earlier = items[..items.size - 1]
  gap: [u8] = if form != :canonical and last.gap != "" { last.gap } else { " " }
  if last.kind is :verbatim(source) { return (try laid_out(earlier, written, form)) + gap + source }
  option = try written.last()?.result
  (try laid_out(earlier, written[..written.size - 1], form)) + gap + option
}

fn write_option(use: Use, entry: Entry, form: Form) -> Text {
  spelling = spellings(entry, form)
      .first_where(each => use.value is not some(value) or value.can_follow(each.joint))
    else fail Refusal.cannot_write(use.description(), entry.names[0])
  if use.source is some(source) and is_already_in_form(use, spelling, form) { return source }

  name = shlex.quote(spelling.name)
  value = use.value else return name
  is_blank = joined(value.word.source).is_empty()
  source = if is_blank and spelling.joint == :separate { "''" } else { value.word.source }
  "{name}{spelling.joint.mark}{source}"
}

fn is_already_in_form(use: Use, best: Spelling, form: Form) -> Bool {
  if use.name != best.name { return false }
  value = use.value else return true
  form != :canonical or (value.joint == best.joint and best.joint != :separate)
}

// The ways to write an option, best first.
fn spellings(entry: Entry, form: Form) -> List<Spelling> {
  var long = List<Spelling>(), short = List<Spelling>()
  if entry.names.first_where(name => is_long(name)) is some(name) {
    long.push(Spelling { name, joint: :equals })
    if entry.takes == :value { long.push(Spelling { name, joint: :separate }) }
  }

  if entry.names.first_where(name => not is_long(name)) is some(name) {
    if entry.takes == :value { short.push(Spelling { name, joint: :separate }) }
    short.push(Spelling { name, joint: :glued })
  }

  if form == :short { short + long } else { long + short }
}
