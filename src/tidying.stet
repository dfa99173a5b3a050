// Drops and reorders arguments, going by their roles alone.
import ./catalog { Setting }
import ./item { Item }

pub data Sifted { kept: List<Item>, dropped: List<Item> }

// Drops each option whose setting a later one overrides, unless a barrier is between them.
pub fn drop_overridden(items: [Item]) -> Sifted {
  var kept = List<Item>(), dropped = List<Item>(), overridden = Set<Setting>()
  for item in reverse items {
    if item.role.setting() is some(setting) and overridden.has(setting) {
      dropped.push(item)
      continue
    }

    match item.role {
      :overrides(setting) => overridden.add(setting)
      :barrier => overridden = Set()
      :adds_to(_) | :in_order => {}
    }

    kept.push(item)
  }

  Sifted { kept: kept.reversed(), dropped: dropped.reversed() }
}

// Between one barrier and the next, puts the options in the table's order, and then everything
// whose order matters.
pub fn in_canonical_order(items: [Item]) -> List<Item> {
  var ordered = List<Item>(), start = 0
  for at, item in items {
    if item.role == :barrier {
      ordered.append(sorted_by_setting(items[start..at]))
      ordered.push(item)
      start = at + 1
    }
  }

  ordered + sorted_by_setting(items[start..])
}

// The sort is stable, so the uses of one setting keep their order, as do the items that have none.
fn sorted_by_setting(items: [Item]) -> List<Item> {
  var sorted = copy items
  sorted.sort_by_int(item => rank(item))
  sorted
}

fn rank(item: Item) -> Int { item.role.setting() else Int.max_value() }
