// A slow, plain model of any table, written from README.md. It works on a command's words once a
// shell has split them, and uses none of the package's code.
import reopt { Change, Option, Repeat, Split, Takes, Version }

// `rank` tells options apart through renames, and `setting` is the rank of the first that sets it.
pub data Known { rank: Int, setting: Int, names: List<Text>, takes: Takes, repeat: Repeat }

pub fn Known.has_setting(self) -> Bool { @repeat is :last_wins | :accumulates }

// The options of one version.
pub data Options { known: List<Known> = [], added: Int = 0 }

pub fn Options.add(edit self, option: Option) {
  @known.push(Known {
    rank: @added,
    setting: if option.same_setting_as is some(name) { @named(name).setting } else { @added },
    names: option.names,
    takes: option.takes,
    repeat: option.repeat,
  })

  @added += 1
}

pub fn Options.named(self, name: Str) -> Known {
  @known.first_where(each => each.names.has(name)) else panic("no option is named {name}")
}

pub fn Options.change(edit self, change: Change) {
  match change {
    :add(option) => @add(option)
    :rename(rename) => for edit each in @known {
      if each.names.has(rename.option) { each.names = rename.to }
    }
    :retire(retire) => @known.retain(each => not each.names.has(retire.option))
    :split(split) => @known.retain(each => {
      not each.names.has(split.option) or split.into.any(part => each.names.has(part.option))
    })
  }
}

// A positional argument has no option, and its text is its value.
pub data Given { option: Known?, name: Text, value: Text? }

// `rest` is the words from the end of the options onward.
pub data Call { given: List<Given>, rest: List<Text> }

pub type Rejection =
  | unknown(Text)
  | ambiguous(Text)
  | missing_value(Text)
  | unwanted_value(Text)
  | unsplittable(version: Text)
  | unwritable

fn Options.meant_by(self, name: Str) -> Known fails Rejection {
  if @known.any(each => each.names.has(name)) { return @named(name) }
  fitting = @known.filter(each => each.names.any(whole => whole.starts_with(name)))
  if not name.starts_with("--") or name == "--" or fitting.is_empty() { fail :unknown(name) }
  if fitting.size > 1 { fail :ambiguous(name) }
  fitting[0]
}

pub fn Options.read(self, words: [Text], stops_at_positional: Bool) -> Call fails Rejection {
  var given = List<Given>(), left = words.reversed()
  while left.pop() is some(word) {
    is_positional = word == "-" or not word.starts_with("-")
    if word == "--" or (is_positional and stops_at_positional) {
      left.push(word)
      break
    }

    if is_positional {
      given.push(Given { option: none, name: "", value: word })
      continue
    }

    given.append(@unpack(word))
    edit last = given[given.size - 1]
    if last.option?.takes == :value and last.value is none {
      last.value = left.pop() else fail :missing_value(last.name)
    }
  }

  Call { given, rest: left.reversed() }
}

fn Options.unpack(self, word: Str) -> List<Given> fails Rejection {
  if word.starts_with("--") {
    (name, value) = word.cut('=')
    option = @meant_by(name)
    if option.takes == :no_value and value is not none { fail :unwanted_value(name) }
    return [Given { option, name, value }]
  }

  var given = List<Given>(), rest = word[1..]
  while rest.next_char() is some(letter) {
    option = @meant_by("-{letter}")
    if option.takes != :no_value and not rest.is_empty() {
      return given + [Given { option, name: "-{letter}", value: rest }]
    }

    given.push(Given { option, name: "-{letter}", value: none })
  }

  given
}

fn Given.is_barrier(self) -> Bool { @option?.repeat == :barrier }

// The last argument before the next barrier that overrides the one at `at`.
fn overrider(given: [Given], at: Int) -> Given? {
  option = try given[at].option
  var found: Given? = none
  for later in given[at + 1..] {
    if later.is_barrier() { break }
    if later.option is some(other)
        and other.repeat == :last_wins
        and other.setting == option.setting {
      found = later
    }
  }

  found
}

// The position of the last argument that overrides the one at `at`, whatever is between them.
fn final_overrider(given: [Given], at: Int) -> Int? {
  option = try given[at].option
  last = try given.find_last_where(each => {
    each.option is some(other) and other.repeat == :last_wins and other.setting == option.setting
  })

  if last > at { last } else { none }
}

fn Given.is_same_as(self, other: Given) -> Bool {
  @option == other.option and @value == other.value
}

pub fn in_force(given: [Given]) -> List<Given> {
  var kept = List<Given>()
  for at, each in given {
    if overrider(given, at) is none { kept.push(each) }
  }

  kept
}

pub fn in_canonical_order(given: [Given]) -> List<Given> {
  var keyed = List<((Int, Int), Given)>(), barriers = 0
  for each in given {
    place = if each.option is some(option) and option.has_setting() {
      option.setting
    } else {
      Int.max_value()
    }

    keyed.push(((barriers, place), each))
    if each.is_barrier() { barriers += 1 }
  }

  keyed.sorted_by(((key, _)) => key).map(((_, each)) => each)
}

// An argument whose setting a migration took out or brought back, which its user has to be told of.
pub data Loss { given: Given, version: Text, fate: Fate }

pub type Fate = retired | overridden | overridden_later | revived

// Makes a version's changes to a table and to a command, one at a time.
pub fn migrate(edit options: Options, edit given: List<Given>, version: Version) -> List<Loss>
    fails Rejection {
  var losses = List<Loss>()
  for change in version.changes {
    var changed = List<Given>(), was_in_force = List<Bool>()
    for at, each in given {
      names = each.option?.names else []
      match change {
        :retire(retire) if names.has(retire.option) =>
          losses.push(Loss { given: each, version: version.name, fate: :retired })
        :split(split) if names.has(split.option) => {
          parts = parts_of(each.value, split, options) else fail :unsplittable(version.name)
          changed.append(parts.map(part => if part.is_same_as(each) { each } else { part }))
        }
        else => changed.push(each)
      }

      while was_in_force.size < changed.size {
        was_in_force.push(final_overrider(given, at) is none)
      }
    }

    for at, each in changed {
      winner = overrider(changed, at) else continue
      if not each.is_same_as(winner) {
        losses.push(Loss { given: each, version: version.name, fate: :overridden })
      }
    }

    for at, each in changed {
      if final_overrider(changed, at) is some(last) {
        is_distant = changed[at..last].any(between => between.is_barrier())
        if was_in_force[at] and is_distant and not each.is_same_as(changed[last]) {
          losses.push(Loss { given: each, version: version.name, fate: :overridden_later })
        }
      } else if not was_in_force[at] {
        losses.push(Loss { given: each, version: version.name, fate: :revived })
      }
    }

    options.change(change)
    given = in_force(changed)
    for edit each in given {
      each.option = options.known.first_where(known => known.rank == each.option?.rank)
    }
  }

  losses
}

fn parts_of(value: Text?, split: Split, options: Options) -> List<Given>? {
  is_matched = value is not none and split.into.any(part => part.when == value)
  parts = split.into.filter(part => part.when == if is_matched { value } else { none })

  needs_piece =
    parts.any(part => part.value is none and options.named(part.option).takes != :no_value)
  var pieces: List<Text>? = none
  if value is some(whole) and split.separator is some(separator) and needs_piece {
    pieces = whole.split_text(separator).map(piece => copy piece).reversed()
  }

  var given = List<Given>(), is_value_kept = value is none or is_matched
  for part in parts {
    option = options.named(part.option)
    var own = part.value
    if own is none and option.takes != :no_value {
      own = if edit pieces is some(left) { some(try left.pop()) } else { value }
      is_value_kept = true
    }

    if own is none and option.takes == :value { return none }
    given.push(Given { option, name: part.option, value: own })
  }

  if given.is_empty() or not is_value_kept or (pieces?.size else 0) > 0 { none } else { given }
}
