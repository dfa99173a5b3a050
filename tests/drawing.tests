// Draws tables and commands at random. There are few names and values, so that they often clash.
import random { Rng }
import reopt { Change, Option, Part, Rename, Repeat, Retire, Split, Takes }
import shlex

import /test/support/choices { pick }
import ./any_table_model { Known, Options }

const all_names =
  "-a -b -c -d -e -é -1 -? --all --all-files --also --bar --baz --color --colour --d --éte --x.y"

const values: List<Text> = ["a", "b", "a", "b", "a:b", "c d:", "", "-a", "--", "-", "it's", "=é"]

// From one to three names that aren't taken, or fewer if they've run out.
fn draw_names(taken: [Text], edit rng: Rng) -> List<Text> {
  free = all_names.words().map(name => copy name).filter(name => not taken.has(name))
  rng.sample(free, min(free.size, 1 + rng.below(3)))
}

fn names_in(options: Options) -> List<Text> { options.known.flat_map(each => each.names) }

pub fn draw_option(options: Options, edit rng: Rng) -> Option {
  repeat = pick<Repeat>(
    [:last_wins, :last_wins, :last_wins, :accumulates, :accumulates, :ordered, :barrier],
    edit rng,
  )
  var option = Option {
    names: draw_names(names_in(options), edit rng),
    repeat,
    takes: pick(Takes.all, edit rng),
  }

  if repeat is :last_wins | :accumulates and rng.chance(0.4) {
    option.same_setting_as = rng.choice(options.known.filter(each => each.has_setting()))?.names[0]
  }

  option
}

// Returns none if the table has no options left to change, or no names left to give.
pub fn draw_change(options: Options, edit rng: Rng) -> Change? {
  target = try rng.choice(options.known)
  name = pick(target.names, edit rng)
  match rng.below(6) {
    0 => {
      option = draw_option(options, edit rng)
      if option.names.is_empty() { none } else { :add(option) }
    }
    1 => {
      taken = names_in(options).filter(each => not target.names.has(each))
      :rename(Rename { option: name, to: draw_names(taken, edit rng) })
    }
    2 => :retire(Retire { option: name })
    else => {
      into = List.filled_by(1 + rng.below(3), _ => draw_part(target, options, edit rng))
      is_cut = target.takes != :no_value and rng.chance(0.2)
      :split(Split { option: name, into, separator: if is_cut { ":" } else { none } })
    }
  }
}

fn draw_part(whole: Known, options: Options, edit rng: Rng) -> Part {
  option = pick(options.known, edit rng)
  var part = Part { option: pick(option.names, edit rng) }
  if whole.takes != :no_value and rng.chance(0.2) { part.when = pick(values, edit rng) }

  needs_own_value = whole.takes == :no_value and option.takes == :value
  if needs_own_value or (option.takes != :no_value and rng.chance(0.2)) {
    part.value = pick(values, edit rng)
  }

  part
}

// A command's arguments, as they're typed.
pub fn draw_arguments(options: Options, edit rng: Rng) -> List<Text> {
  var words = List<Text>()
  for _ in 0..rng.below(8) {
    match rng.below(24) {
      0 => words.append(["--"] + draw_names([], edit rng))
      1 => words.push(draw_names([], edit rng)[0])
      2..=4 => words.push(pick(values, edit rng))
      else => words.append(draw_use(options, edit rng))
    }
  }

  words.map(word => match rng.below(4) {
    0 => "\"{word}\""
    1 => word.chars.map(c => "\\{c}").join("") + "''"
    else => shlex.quote(word)
  })
}

// The words of one option and its value. It may be abbreviated, or end a bundle.
fn draw_use(options: Options, edit rng: Rng) -> List<Text> {
  option = rng.choice(options.known) else return []
  var name = pick(option.names, edit rng)
  is_long = name.starts_with("--")
  if is_long {
    while name.char_count() > 3 and rng.chance(0.4) { _ = name.pop() }
  } else {
    flags = options.known.filter(each => each.takes == :no_value).flat_map(each => each.names)
    letters = flags.filter(each => not each.starts_with("--"))
    while rng.chance(0.4) and rng.choice(letters) is some(flag) { name = flag + name[1..] }
  }

  value = pick(values, edit rng)
  if option.takes == :no_value or (option.takes == :optional_value and rng.chance(0.3)) {
    return [name]
  }

  if option.takes == :value and rng.chance(0.5) { return [name, value] }
  [if is_long { "{name}={value}" } else { name + value }]
}
