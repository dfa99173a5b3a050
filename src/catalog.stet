// The checked options of one version of a program.
import ./definition { Option, TableError, Takes }
import ./report { Refusal }

// An option's position in the table.
pub type OptionId = Size

// A setting is known by the first option that sets it.
pub type Setting = OptionId

// What may be done with an argument, as far as its meaning goes.
pub type Role = overrides(Setting) | adds_to(Setting) | in_order | barrier

pub data Entry { names: List<Text>, takes: Takes, role: Role }

pub type Catalog { entries: List<Entry>, ids: Map<Text, OptionId> }

pub fn Catalog.new(options: [Option]) -> Catalog fails TableError {
  var catalog = Catalog { entries: [], ids: Map() }
  for option in options { catalog.add(option) }
  catalog
}

pub fn Catalog.entry(self, id: OptionId) -> read Entry { @entries[id] }

pub spec fn Catalog.find_entry(self, id: OptionId) -> Entry? { @entries.get(id) }

pub spec fn Catalog.takes(self, id: OptionId) -> Takes { @find_entry(id)?.takes else :no_value }

// The option that a name stands for, or none if it's unknown or ambiguous.
pub spec fn Catalog.meant_by(self, typed: [u8]) -> OptionId? {
  known = @ids.entry_list()
  if known.first_where(each => each.key.bytes == typed) is some(whole) { return whole.value }
  if typed.size <= 2 or not typed.starts_with("--") { return none }
  first = try known.first_where(each => each.key.starts_with(typed))
  is_alone = known.all(each => not each.key.starts_with(typed) or each.value == first.value)
  if is_alone { first.value } else { none }
}

// Finds the option that a command means by a name, which may be an abbreviation if it's long.
pub fn Catalog.resolve(self, typed: Str) -> OptionId fails Refusal {
  // A whole name always finds its option.
  claim if @ids.get(typed) is some(id) { succeeds and result == id }

  // Nothing is guessed: any other answer is the only option that has a name beginning that way.
  claim if succeeds and not @ids.has(typed) {
    (any name, id in @ids { name.starts_with(typed) and id == result }) and every name, id in @ids {
      if name.starts_with(typed) { id == result }
    }
  }

  // An abbreviation is refused only if it fits no option, or more than one.
  claim if fails and typed.starts_with("--") and typed.size > 2 {
    every name, id in @ids {
      if name.starts_with(typed) {
        any rival, other in @ids { rival.starts_with(typed) and other != id }
      }
    }
  }

  // The reason has the name as it was typed, and says whether any option begins that way.
  claim if fails reason {
    if typed.size > 2
        and typed.starts_with("--")
        and any name, _ in @ids { name.starts_with(typed) } {
      reason is :ambiguous(given, _) and given == typed
    } else {
      reason is :unknown_option(given) and given == typed
    }
  }

  // The reader's claims use this form of the rule.
  claim if succeeds { @meant_by(typed) == result } else { @meant_by(typed) is none }

  if @ids.get(typed) is some(id) { return id }

  var found: OptionId? = none
  for name, id in @ids {
    invariant if found is some(chosen) {
      is_abbreviation(typed)
        and any seen, other in @ids { seen.starts_with(typed) and other == chosen }
    }

    // Each name so far that fits belongs to the option that was found.
    invariant every seen, other in @ids {
      if not _rest.has(seen) and abbreviates(typed, seen) { found == other }
    }

    if not abbreviates(typed, name) { continue }
    if found is some(other) and other != id {
      fail :ambiguous(typed, @ids.keys().filter(each => abbreviates(typed, each)))
    }

    found = id
  }

  found else fail :unknown_option(typed)
}

fn abbreviates(typed: Str, name: Str) -> Bool { is_abbreviation(typed) and name.starts_with(typed) }

fn is_abbreviation(typed: Str) -> Bool { typed.size > 2 and is_long(typed) }

pub fn is_long(name: Str) -> Bool { name.starts_with("--") }

pub fn Catalog.add(edit self, option: Option) fails TableError {
  id = @entries.size
  shared = if option.same_setting_as is some(name) { some(@setting_of(name)) } else { none }
  @register(option.names, id)

  role: Role = match option.repeat {
    :last_wins => :overrides(shared else id)
    :accumulates => :adds_to(shared else id)
    :ordered => :in_order
    :barrier => :barrier
  }

  if shared is not none and role.setting() is none { fail :has_no_setting(option.names[0]) }
  @entries.push(Entry { names: option.names, takes: option.takes, role })
}

// The option keeps its id, so a command that was read before the rename needs no change.
pub fn Catalog.rename(edit self, name: Str, names: [Text]) fails TableError {
  id = @remove(name)
  @register(names, id)
  @entries[id].names = names
}

// Frees all of an option's names. Its entry stays, since older commands still refer to it.
pub fn Catalog.remove(edit self, name: Str) -> OptionId fails TableError {
  id = @id_of(name)
  @ids.retain((_, other) => other != id)
  id
}

fn Catalog.register(edit self, names: [Text], id: OptionId) fails TableError {
  if names.is_empty() { fail :unnamed_option }
  for name in names {
    if not is_option_name(name) { fail :bad_name(name) }
    if @ids.has(name) { fail :duplicate_name(name) }
    @ids[name] = id
  }
}

// A table has to give names in full.
pub fn Catalog.id_of(self, name: Str) -> OptionId fails TableError {
  @ids.get(name) else fail :no_such_option(name)
}

fn Catalog.setting_of(self, name: Str) -> Setting fails TableError {
  @entry(@id_of(name)).role.setting() else fail :has_no_setting(name)
}

pub fn Role.setting(self) -> Setting? {
  match self {
    :overrides(setting) | :adds_to(setting) => setting
    :in_order | :barrier => none
  }
}

// An = would begin the value, and a < might begin a placeholder.
pub fn is_option_name(name: Str) -> Bool {
  if name.has_controls() or name.has(' ') or name.has('=') or name.has('<') { return false }
  if is_long(name) { name.size > 2 } else { name.starts_with("-") and name.char_count() == 2 }
}
