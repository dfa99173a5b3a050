// What a list of arguments means to the program. This is only here for claims.
import ./catalog { OptionId, Setting }
import ./item { Item }

// Reads the items from left to right, as the program would, while `held` has the uses of `setting`
// that are in force. The result has those that are in force at each barrier, and at the end.
pub spec fn selected(held: [Item], items: [Item], setting: Setting) -> [Item] {
  first = items.first() else return held
  match first.role {
    :overrides(own) if own == setting => selected([first], items[1..], setting)
    :adds_to(own) if own == setting => selected(held + [first], items[1..], setting)
    :barrier => held + [first] + selected([], items[1..], setting)
    else => selected(held, items[1..], setting)
  }
}

// The uses of a setting, among the barriers. For none, it's the positional arguments, ordered
// options and redirections among the barriers.
pub spec fn track(items: [Item], setting: Setting?) -> [Item] {
  items.filter(item => is_on_track(item, setting))
}

pub spec fn is_on_track(item: Item, setting: Setting?) -> Bool {
  match item.role {
    :overrides(own) | :adds_to(own) => setting == own
    :in_order => setting is none
    :barrier => true
  }
}

pub spec fn means_the_same(a: [Item], b: [Item]) -> Bool {
  track(a, none) == track(b, none)
    and every setting: Setting { selected([], a, setting) == selected([], b, setting) }
}

// Whether one of the `later` items overrides the setting before any barrier.
pub spec fn is_overridden(later: [Item], setting: Setting) -> Bool {
  first = later.first() else return false
  first.role == :overrides(setting)
    or (first.role != :barrier and is_overridden(later[1..], setting))
}

// The items that no later one overrides.
pub spec fn survivors(items: [Item]) -> [Item] {
  first = items.first() else return []
  if first.role is :overrides(own) | :adds_to(own) and is_overridden(items[1..], own) {
    survivors(items[1..])
  } else {
    [first] + survivors(items[1..])
  }
}

// The last of the `later` items that overrides the setting before any barrier.
pub spec fn overrider(later: [Item], setting: Setting) -> Item? {
  claim (result is not none) == is_overridden(later, setting)

  first = try later.first()
  if first.role == :barrier { return none }
  if overrider(later[1..], setting) is some(last) { return last }
  if first.role == :overrides(setting) { first } else { none }
}

// The items that aren't survivors, each with the one that's in force instead.
pub spec fn casualties(items: [Item]) -> [(Item, Item)] {
  first = items.first() else return []
  if first.role is :overrides(own) | :adds_to(own) and overrider(items[1..], own) is some(winner) {
    [(first, winner)] + casualties(items[1..])
  } else {
    casualties(items[1..])
  }
}

// The arguments other than these options.
pub spec fn others(items: [Item], options: [OptionId]) -> [Item] {
  items.filter(item => not (item.kind is :option(use) and options.has(use.id)))
}

// Whether a migration kept the arguments that it had to. Positional arguments and ordered options
// always stay, in order. Unless there's a note, so does each use of a counted option, and each
// last_wins option is still there with its value.
pub spec fn is_spared(before: [Item], after: [Item], has_note: Bool) -> Bool {
  track(after, none) == track(before, none)
    and (has_note
      or (counted(after) == counted(before) and every item in before {
        any other in after { choice(other) == choice(item) }
      }))
}

spec fn counted(items: [Item]) -> [Item] { items.filter(item => item.role is not :overrides(_)) }

spec fn choice(item: Item) -> (OptionId, Text?)? {
  :option(use) = item.kind else return none
  (use.id, use.value?.word.text)
}

proof fn override_forgets(a: [Item], b: [Item], items: [Item], setting: Setting) {
  claim if is_overridden(items, setting) {
    selected(a, items, setting) == selected(b, items, setting)
  }

  if items.first() is some(first) {
    override_forgets(a, b, items[1..], setting)
    override_forgets(a + [first], b + [first], items[1..], setting)
  }
}

pub proof fn survivors_select_the_same(held: [Item], items: [Item], setting: Setting) {
  claim selected(held, survivors(items), setting) == selected(held, items, setting)

  if items.first() is some(first) {
    rest = items[1..]
    survivors_select_the_same(held, rest, setting)
    survivors_select_the_same(held + [first], rest, setting)
    survivors_select_the_same([first], rest, setting)
    survivors_select_the_same([], rest, setting)
    override_forgets(held, [first], rest, setting)
    override_forgets(held, held + [first], rest, setting)
  }
}

pub proof fn survivors_keep_order(items: [Item]) {
  claim track(survivors(items), none) == track(items, none)

  if not items.is_empty() { survivors_keep_order(items[1..]) }
}

// A setting depends on nothing but its track.
pub proof fn only_track_counts(held: [Item], items: [Item], setting: Setting) {
  claim selected(held, track(items, setting), setting) == selected(held, items, setting)

  if items.first() is some(first) {
    rest = items[1..]
    only_track_counts(held, rest, setting)
    only_track_counts(held + [first], rest, setting)
    only_track_counts([first], rest, setting)
    only_track_counts([], rest, setting)
  }
}

// Whether each casualty is a last_wins option that's overridden by the same choice.
pub spec fn loses_only_repeats(items: [Item]) -> Bool {
  every pair in casualties(items) {
    pair.0.role is :overrides(_) and choice(pair.0) == choice(pair.1)
  }
}

pub proof fn survivors_are_spared(items: [Item], involved: [OptionId], has_note: Bool) {
  claim if has_note or loses_only_repeats(items) {
    is_spared(others(items, involved), others(survivors(items), involved), has_note)
  }

  others_keep_order(items, involved)
  counted_survive(items, involved)
  choices_survive(items)
}

proof fn others_keep_order(items: [Item], involved: [OptionId]) {
  claim track(others(survivors(items), involved), none) == track(others(items, involved), none)

  if not items.is_empty() { others_keep_order(items[1..], involved) }
}

proof fn counted_survive(items: [Item], involved: [OptionId]) {
  claim if loses_only_repeats(items) {
    counted(others(survivors(items), involved)) == counted(others(items, involved))
  }

  if not items.is_empty() { counted_survive(items[1..], involved) }
}

proof fn choices_survive(items: [Item]) {
  claim if loses_only_repeats(items) {
    every item in items {
      any other in survivors(items) { choice(other) == choice(item) }
    }
  }

  if items.first() is some(first) {
    choices_survive(items[1..])
    if first.role is :overrides(own) { overrider_survives(items[1..], own) }
  }
}

proof fn overrider_survives(later: [Item], setting: Setting) {
  claim if overrider(later, setting) is some(winner) { survivors(later).has(winner) }

  if not later.is_empty() { overrider_survives(later[1..], setting) }
}
