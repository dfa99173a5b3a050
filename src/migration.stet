// Brings a command's arguments from one version to the next.
import ./catalog { OptionId }
import ./history { Release }
import ./item { Item, Use }
import ./meaning { casualties, survivors }
import ./report { Note, Refusal }
import ./splitting { SplitRule }
import ./tidying { drop_overridden }

// A change that affects the commands that use an option. Adding or renaming one needs no step.
pub data Step { option: OptionId, action: Action }

pub type Action = split(SplitRule) | retire(advice: Text)

pub fn migrate_items(edit items: List<Item>, release: Release, edit notes: List<Note>) {
  for step in release.steps {
    if not items.any(item => item.kind is :option(use) and use.id == step.option) { continue }

    var changed = List<Item>()
    for item in items {
      if item.kind is :option(use) and use.id == step.option {
        match step.action {
          :split(rule) => for index, part in rule.apply(use, release.catalog, release.version) {
            gap = if index == 0 { item.gap } else { " " }
            changed.push(Item.of_option(gap, part, release.catalog.entry(part.id)))
          }
          :retire(advice) => notes.push(retire(use, advice, release))
        }
      } else {
        changed.push(item)
      }
    }

    items = drop_newly_overridden(changed, release.version, edit notes)
  }
}

fn retire(use: Use, advice: Str, release: Release) -> Note {
  // Positional arguments could be lost with the value.
  if use.may_spill(release.catalog.entry(use.id)) {
    fail Refusal.unknown_value(use.description(), release.version)
  }

  :retired(use.description(), release.version, advice)
}

// These options counted before the change, so losing one needs a note, unless it's only repeated.
fn drop_newly_overridden(items: [Item], version: Str, edit notes: List<Note>) -> List<Item> {
  claim result == survivors(items)
  claim (old notes).is_prefix_of(notes)
  claim every pair in casualties(items) {
    is_accounted_for(pair.0, pair.1, version, notes[(old notes).size..])
  }

  sifted = drop_overridden(items)
  for index, dropped in sifted.dropped {
    invariant (old notes).is_prefix_of(notes)
    invariant every pair in casualties(items)[..index] {
      is_accounted_for(pair.0, pair.1, version, notes[(old notes).size..])
    }

    item = items[dropped.at]
    :option(use) = item.kind else panic("only options are overridden")
    is_repeated = item.role is :overrides(_)
      and items[dropped.overrider].kind is :option(other)
      and use.is_same_as(other)
    if not is_repeated { notes.push(:overridden(use.description(), version)) }
  }

  sifted.kept
}

// A note names the lost option, or it's a last_wins option that was only repeated.
spec fn is_accounted_for(lost: Item, winner: Item, version: Str, notes: [Note]) -> Bool {
  :option(use) = lost.kind else return false
  (any note in notes {
    note is :overridden(argument, when) and argument == use.description() and when == version
  }) or (lost.role is :overrides(_) and winner.kind is :option(other) and use.is_same_as(other))
}
