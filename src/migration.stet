// Brings a command's arguments from one version to the next.
import ./catalog { OptionId }
import ./history { Release }
import ./item { Item, Use }
import ./report { Note, Refusal }
import ./splitting { SplitRule }
import ./tidying { drop_overridden }

// A change that affects the commands that use an option. Adding or renaming one needs no step.
pub data Step { option: OptionId, action: Action }

pub type Action = split(SplitRule) | retire(advice: Text)

pub fn migrate_items(edit items: List<Item>, release: Release, edit notes: List<Note>) {
  for step in release.steps {
    if not items.any(item => item.kind is :option(use) and use.id == step.option) { continue }

    var changed = List<Item>()
    for item in items {
      if item.kind is :option(use) and use.id == step.option {
        match step.action {
          :split(rule) => for index, part in rule.apply(use, release.catalog, release.version) {
            gap = if index == 0 { item.gap } else { " " }
            changed.push(Item.of_option(gap, part, release.catalog.entry(part.id)))
          }
          :retire(advice) => notes.push(retire(use, advice, release))
        }
      } else {
        changed.push(item)
      }
    }

    items = drop_newly_overridden(changed, release.version, edit notes)
  }
}

fn retire(use: Use, advice: Str, release: Release) -> Note {
  // Positional arguments could be lost with the value.
  if use.may_spill(release.catalog.entry(use.id)) {
    fail Refusal.unknown_value(use.description(), release.version)
  }

  :retired(use.description(), release.version, advice)
}

// These options counted before the change, so losing one needs a note, unless it's only repeated.
fn drop_newly_overridden(items: [Item], version: Str, edit notes: List<Note>) -> List<Item> {
  sifted = drop_overridden(items)
  for dropped in sifted.dropped {
    item = items[dropped.at]
    :option(use) = item.kind else panic("only options are overridden")
    is_repeated = item.role is :overrides(_)
      and items[dropped.overrider].kind is :option(other)
      and use.is_same_as(other)
    if not is_repeated { notes.push(:overridden(use.description(), version)) }
  }

  sifted.kept
}
