// Drops and reorders arguments, going by their roles alone.
import ./catalog { Setting }
import ./item { Item }

// Leaves out each option whose setting a later one overrides, unless a barrier is between them.
pub fn without_overridden(items: [Item]) -> List<Item> {
  var kept = List<Item>(), overridden = Set<Setting>()
  for item in reverse items {
    if item.role.setting() is some(setting) and overridden.has(setting) { continue }
    match item.role {
      :overrides(setting) => overridden.add(setting)
      :barrier => overridden = Set()
      :adds_to(_) | :in_order => {}
    }

    kept.push(item)
  }

  kept.reversed()
}
