// Brings a command's arguments from one version to the next.
import ./catalog { OptionId }
import ./history { Release }
import ./item { Item, ItemKind, Use }
import ./meaning { casualties, is_spared, others, survivors }
import ./overriding { notes_across_barriers }
import ./report { Note, Refusal }
import ./splitting { SplitRule }
import ./tidying { drop_overridden }

// A change that affects the commands that use an option. Adding or renaming one needs no step.
pub data Step { option: OptionId, action: Action }

pub type Action = split(SplitRule) | retire(advice: Text)

// Whether the list has the option that this step takes out, and any that it puts in.
pub spec fn Step.is_within(self, involved: [OptionId]) -> Bool {
  involved.has(@option)
    and if @action is :split(rule) {
      every id in rule.part_ids() { involved.has(id) }
    }
}

// Whether the options that aren't involved in any of the releases' steps were spared.
pub spec fn spares_the_rest(
  before: [Item],
  after: [Item],
  releases: [Release],
  has_note: Bool,
) -> Bool {
  every involved: List<OptionId> {
    if releases.all(release => release.steps.all(step => step.is_within(involved))) {
      is_spared(others(before, involved), others(after, involved), has_note)
    }
  }
}

pub fn migrate_through(edit items: List<Item>, releases: [Release], edit notes: List<Note>) {
  // Each release is applied once and in order, to what the one before it left.
  claim before migrate_items(given, release, _) {
    identical(releases.get(migrate_items.calls.size), some(release))
      and if migrate_items called {
        last migrate_items(left, _, _) returned _ and given == left
      } else {
        given == old items
      }
  }

  claim if succeeds {
    migrate_items.calls.size == releases.size
      and (releases.is_empty() or (last migrate_items(left, _, _) returned _ and items == left))
      and every migrate_items(_, _, made) returned _ { made.is_prefix_of(notes) }
  }

  claim if releases.is_empty() { items == old items }
  claim (old notes).is_prefix_of(notes)
  claim if succeeds {
    spares_the_rest(old items, items, releases, notes.size > (old notes).size)
  }

  for release in releases { migrate_items(edit items, release, edit notes) }
}

fn migrate_items(edit items: List<Item>, release: Release, edit notes: List<Note>) {
  // The same goes for each step.
  claim before take_step(given, step, _, _) {
    release.steps.get(take_step.calls.size) == step
      and if take_step called {
        last take_step(left, _, _, _) returned _ and given == left
      } else {
        given == old items
      }
  }

  claim if succeeds {
    take_step.calls.size == release.steps.size
      and (release.steps.is_empty() or (last take_step(left, _, _, _) returned _ and items == left))
      and every take_step(_, _, _, made) returned _ { made.is_prefix_of(notes) }
  }

  claim (old notes).is_prefix_of(notes)
  claim if succeeds {
    spares_the_rest(old items, items, [release], notes.size > (old notes).size)
  }

  for step in release.steps { take_step(edit items, step, release, edit notes) }
}

fn take_step(edit items: List<Item>, step: Step, release: Release, edit notes: List<Note>) {
  claim (old notes).is_prefix_of(notes)
  claim if not any item in old items { item.kind is :option(use) and use.id == step.option } {
    items == old items
  } else if succeeds {
    last replace_uses(given, taken, _, _, made) returned changed
      and given == old items
      and taken == step
      and made.is_prefix_of(notes)
      and items == survivors(changed)
      and every pair in casualties(changed) {
        is_accounted_for(pair.0, pair.1, release.version, notes[made.size..])
      }
  }

  claim if succeeds {
    every involved: List<OptionId> {
      if step.is_within(involved) {
        is_spared(
          others(old items, involved),
          others(items, involved),
          notes.size > (old notes).size,
        )
      }
    }
  }

  if not items.any(item => item.kind is :option(use) and use.id == step.option) { return }

  var origins = List<Size>()
  changed = replace_uses(items, step, release, edit origins, edit notes)
  distant = notes_across_barriers(items, changed, origins, release)
  items = drop_newly_overridden(changed, release.version, edit notes)
  notes.append(distant)
}

// `origins` gets the position in `items` that each item of the result came from.
fn replace_uses(
  items: [Item],
  step: Step,
  release: Release,
  edit origins: List<Size>,
  edit notes: List<Note>,
) -> List<Item> {
  claim (old notes).is_prefix_of(notes)
  claim if succeeds { changes_only(step, items, result) }

  // Each use of a retired option goes, with a note that names it.
  claim if succeeds and step.action is :retire(_) {
    result == others(items, [step.option])
      and every item in items { is_reported(item, step, notes) }
  }

  // Each use of a split option has its parts where it stood, in the roles that the table gives
  // them.
  claim if succeeds and step.action is :split(_) {
    result.map(item => item.kind) == with_parts(items, step.option, SplitRule.apply.calls)
      and every item in result { items.has(item) or item.has_its_role(release.catalog) }
  }

  var changed = List<Item>()
  for at, item in items {
    invariant if step.action is :retire(_) {
      changed == others(items[..at], [step.option])
        and every done in items[..at] { is_reported(done, step, notes) }
    } else {
      changed.map(each => each.kind) == with_parts(items[..at], step.option, SplitRule.apply.calls)
    }

    if item.kind is :option(use) and use.id == step.option {
      match step.action {
        :split(rule) => {
          spec earlier = changed.map(each => each.kind)
          parts = rule.apply(use, release.catalog, release.version)
          for index, part in parts {
            invariant changed.map(each => each.kind)
              == earlier + parts[..index].map(each => ItemKind.option(each))

            gap = if index == 0 { item.gap } else { " " }
            changed.push(Item.of_option(gap, part, release.catalog.entry(part.id)))
          }
        }
        :retire(advice) => notes.push(retire(use, advice, release))
      }
    } else {
      changed.push(item)
    }

    origins.grow_to(changed.size, at)
  }

  changed
}

spec fn is_reported(item: Item, step: Step, notes: [Note]) -> Bool {
  :option(use) = item.kind else return true
  use.id != step.option or any note in notes {
    note is :retired(argument, _, _) and argument == use.description()
  }
}

// The arguments, with the next of the `splits` in place of each use of the option. It's none unless
// there's one split for each.
spec fn with_parts(
  items: [Item],
  option: OptionId,
  splits: [CallOf<SplitRule.apply>],
) -> [ItemKind]? {
  last = items.last() else return if splits.is_empty() { some([]) } else { none }
  earlier = items[..items.size - 1]
  if not (last.kind is :option(use) and use.id == option) {
    return (try with_parts(earlier, option, splits)) + [last.kind]
  }

  parts = try splits.last()?.result
  (try with_parts(earlier, option, splits[..splits.size - 1]))
    + parts.map(part => ItemKind.option(part))
}

spec fn changes_only(step: Step, before: [Item], after: [Item]) -> Bool {
  every involved: List<OptionId> {
    if step.is_within(involved) { others(after, involved) == others(before, involved) }
  }
}

fn retire(use: Use, advice: Str, release: Release) -> Note {
  // Positional arguments could be lost with the value, or an effect that another value depends on.
  may_be_needed = use.value is some(value) and value.is_entangled and value.word.may_vary()
  if may_be_needed or use.may_spill(release.catalog.entry(use.id)) {
    fail Refusal.unknown_value(use.description(), release.version)
  }

  :retired(use.description(), release.version, advice)
}

// These options counted before the change, so losing one needs a note, unless it's only repeated.
fn drop_newly_overridden(items: [Item], version: Str, edit notes: List<Note>) -> List<Item> {
  claim result == survivors(items)
  claim every involved: List<OptionId> {
    is_spared(others(items, involved), others(result, involved), notes.size > (old notes).size)
  } by {
    meaning.survivors_are_spared(items, involved, notes.size > (old notes).size)
  }

  claim (old notes).is_prefix_of(notes)
  claim every pair in casualties(items) {
    is_accounted_for(pair.0, pair.1, version, notes[(old notes).size..])
  }

  sifted = drop_overridden(items)
  for index, dropped in sifted.dropped {
    invariant every pair in casualties(items)[..index] {
      is_accounted_for(pair.0, pair.1, version, notes[(old notes).size..])
    }

    item = items[dropped.at]
    :option(use) = item.kind else panic("only options are overridden")

    // Only a last_wins option can override itself, so testing the role changes no answer. It's for
    // the proof, which doesn't know that two uses of an option have their roles from one table.
    is_harmless = item.role is :overrides(_) and item.is_repeated_by(items[dropped.overrider])
    if not is_harmless { notes.push(:overridden(use.description(), version)) }
  }

  sifted.kept
}

// A note names the lost option, or it's a last_wins option that was only repeated.
spec fn is_accounted_for(lost: Item, winner: Item, version: Str, notes: [Note]) -> Bool {
  :option(use) = lost.kind else return false
  (any note in notes {
    note is :overridden(argument, when) and argument == use.description() and when == version
  }) or (lost.role is :overrides(_) and winner.kind is :option(other) and use.is_same_as(other))
}
