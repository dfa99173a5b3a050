// Drops and reorders arguments, going by their roles alone.
import ./catalog { Setting }
import ./item { Item }
import ./meaning { casualties, is_on_track, is_overridden, overrider, selected, survivors, track }

pub data Sifted { kept: List<Item>, dropped: List<Dropped> }

// The positions of an option that was dropped, and of the one that's in force instead.
pub data Dropped { at: Size, overrider: Size }

// Whether `dropped` has the positions of just these pairs.
pub spec fn is_listed(dropped: [Dropped], items: [Item], pairs: [(Item, Item)]) -> Bool {
  dropped.size == pairs.size and every index, each in dropped {
    items.get(each.at) == pairs[index].0 and items.get(each.overrider) == pairs[index].1
  }
}

// Drops each option whose setting a later one overrides, unless a barrier is between them.
pub fn drop_overridden(items: [Item]) -> Sifted {
  claim every setting: Setting {
    selected([], result.kept, setting) == selected([], items, setting)
  } by {
    meaning.survivors_select_the_same([], items, setting)
  }

  claim track(result.kept, none) == track(items, none) by { meaning.survivors_keep_order(items) }
  claim result.kept == survivors(items)
  claim is_listed(result.dropped, items, casualties(items))

  var kept = List<Item>(), dropped = List<Dropped>(), overriders = Map<Setting, Size>()
  for at, item in reverse items {
    invariant kept.reversed() == survivors(items[at..])
    invariant is_listed(dropped.reversed(), items, casualties(items[at..]))
    invariant every setting: Setting {
      if overriders.get(setting) is some(winner) {
        winner < items.size and overrider(items[at..], setting) == items[winner]
      } else {
        overrider(items[at..], setting) is none
      }
    }

    if item.role.setting() is some(setting) and overriders.get(setting) is some(winner) {
      dropped.push(Dropped { at, overrider: winner })
      continue
    }

    match item.role {
      :overrides(setting) => overriders[setting] = at
      :barrier => overriders = Map()
      :adds_to(_) | :in_order => {}
    }

    kept.push(item)
  }

  Sifted { kept: kept.reversed(), dropped: dropped.reversed() }
}

// Between one barrier and the next, puts the options in the table's order, and then everything
// whose order matters.
pub fn in_canonical_order(items: [Item]) -> List<Item> {
  claim every setting: Setting? { track(result, setting) == track(items, setting) }
  claim every setting: Setting {
    selected([], result, setting) == selected([], items, setting)
  } by {
    meaning.only_track_counts([], result, setting)
    meaning.only_track_counts([], items, setting)
  }

  var ordered = List<Item>(), start = 0
  for at, item in items {
    invariant 0 <= start <= at and every each in items[start..at] { each.role != :barrier }
    invariant every setting: Setting? { track(ordered, setting) == track(items[..start], setting) }

    if item.role == :barrier {
      ordered.append(sorted_by_setting(items[start..at]))
      ordered.push(item)
      start = at + 1
    }
  }

  ordered + sorted_by_setting(items[start..])
}

// The uses of one setting keep their order, as do the items that have none, which go last.
fn sorted_by_setting(items: [Item]) -> List<Item> {
  proved require every item in items { item.role != :barrier }
  claim every setting: Setting? { track(result, setting) == track(items, setting) }

  var groups = items.group_by(item => item.role.setting()), sorted = List<Item>()
  var settings = groups.keys()
  settings.sort_by_int(setting => setting else Int.max_value())

  prove every setting: Setting? { track(items, setting) == (groups.get(setting) else []) } by {
    filter_same(items, item => is_on_track(item, setting), item => item.role.setting() == setting)
  }

  for at, next in settings {
    invariant every setting, group in groups {
      settings[at..].has(setting)
        and every item in group { item.role != :barrier and item.role.setting() == setting }
    }

    invariant every setting: Setting? {
      track(sorted, setting) + (groups.get(setting) else []) == track(items, setting)
    }

    group = groups.swap_remove(next) else panic("a setting has one group")
    prove every setting: Setting? {
      track(group, setting) == if setting == next { group } else { [] }
    }

    sorted.append(group)
  }

  sorted
}
