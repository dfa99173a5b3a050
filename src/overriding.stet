// Finds the settings that a migration changes from beyond a barrier. Nothing is dropped across one,
// but the program may still let an option on one side override an option on the other.
import ./catalog { Catalog, Setting }
import ./history { Release }
import ./item { Item }
import ./report { Note }

// The position of the option that's in force at the end, in place of an earlier one.
data Overrider { at: Size, is_beyond_barrier: Bool }

// `origins` has the position in `before` that each item of `after` came from.
pub fn notes_across_barriers(
  before: [Item],
  after: [Item],
  origins: [Size],
  release: Release,
) -> List<Note> {
  earlier = overriders(before, release.catalog)
  var notes = List<Note>()
  for at, overrider in overriders(after, release.catalog) {
    :option(use) = after[at].kind else continue
    was_in_force = earlier[origins[at]] is none
    if overrider is some(winner) {
      // A repeat needs no note whatever its role, since its value may have made it a barrier.
      if was_in_force
          and winner.is_beyond_barrier
          and not after[at].is_repeated_by(after[winner.at]) {
        notes.push(:overridden_later(use.description(), release.version))
      }
    } else if not was_in_force {
      notes.push(:revived(use.description(), release.version))
    }
  }

  notes
}

// Each item's overrider, if it has one.
fn overriders(items: [Item], catalog: Catalog) -> List<Overrider?> {
  var found = List<Overrider?>(), winners = Map<Setting, Size>(), next_barrier = items.size
  for at, item in reverse items {
    if item.role == :barrier { next_barrier = at }

    // An option that's only a barrier because of its value still has its setting.
    role = if item.kind is :option(use) { catalog.entry(use.id).role } else { item.role }
    if role.setting() is some(setting) and winners.get(setting) is some(winner) {
      found.push(Overrider { at: winner, is_beyond_barrier: next_barrier <= winner })
    } else {
      if role is :overrides(setting) { winners[setting] = at }
      found.push(none)
    }
  }

  found.reversed()
}
