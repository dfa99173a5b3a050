// The table of options as its user writes it, before it's checked.
import json { Json }

pub data Definition {
  // The words that a command begins with, such as "backup" or "git commit".
  program: Text,
  // The oldest version that commands were saved for, and its options.
  version: Text = "1",
  options: List<Option>,
  // Oldest first.
  later_versions: List<Version> = [],
  // Whether the first positional argument ends the options, as it does for env and xargs.
  stops_at_positional: Bool = false,
  // These are besides the built-in ones, and replace any that have the same name.
  wrappers: List<Wrapper> = [],
}

pub Definition is Json

pub data Option {
  // Such as ["-o", "--output"]. A rewrite uses the first short name or the first long one.
  names: List<Text>,
  // This has no default, since a wrong guess would silently drop or move an argument.
  repeat: Repeat,
  takes: Takes = :no_value,
  // An earlier option that sets the same thing, as --color is for --no-color.
  same_setting_as: Text? = none,
}

// An optional value has to be attached, as in --color=always or -calways.
pub type Takes = no_value | value | optional_value

pub type Repeat =
  | last_wins    // It overrides every earlier use of its setting.
  | accumulates  // Each use counts, as in -v -v.
  | ordered      // Its place among positional arguments and other ordered options matters.
  | barrier      // Its place among all options matters, so nothing is moved or dropped across it.

// The changes are made in order, so each one calls an option by the names that it has by then.
pub data Version { name: Text, changes: List<Change> }

pub type Change = add(Option) | rename(Rename) | split(Split) | retire(Retire)

// `to` is all of the option's names from now on, including those that stay.
pub data Rename { option: Text, to: List<Text> }

// Replaces an option with others that are already in the table. It goes out of the table itself,
// unless it's one of its own parts.
pub data Split {
  option: Text,
  into: List<Part>,
  // Cuts the old value into a piece for each part that needs one. Otherwise each gets all of it.
  separator: Text? = none,
}

pub data Part {
  option: Text,
  // A value to give it in place of the old option's.
  value: Text? = none,
  // The old value that this part is for. Parts without a `when` are for all the other values.
  when: Text? = none,
}

// The option is taken out of a command, and a note passes on the advice.
pub data Retire { option: Text, advice: Text = "" }

// A program that runs another. Its options come first, then its operands, then any NAME=value
// assignments, and then the command.
pub data Wrapper {
  // The words that it begins with, such as "sudo" or "docker exec".
  program: Text,
  // The names of its options that take no value, and of those that take one.
  flags: List<Text> = [],
  values: List<Text> = [],
  operands: Int = 0,
  assignments: Bool = false,
}

// A mistake in a table.
pub type TableError =
  | unnamed_program
  | unnamed_option
  | bad_name(name: Text)
  | duplicate_name(name: Text)
  | duplicate_version(name: Text)
  | no_such_option(name: Text)
  | has_no_setting(name: Text)
  | bad_split(name: Text, problem: Text)
  | unnamed_wrapper
  | duplicate_wrapper(name: Text)
  | negative_operands(wrapper: Text)

pub TableError is Shown {
  fn text(self) -> Text {
    match self {
      :unnamed_program => "the program has no name"
      :unnamed_option => "an option has no names"
      :bad_name(name) => "\"{name}\" isn't a name like -o or --output"
      :duplicate_name(name) => "{name} is declared twice"
      :duplicate_version(name) => "version {name} is declared twice"
      :no_such_option(name) => "{name} is used where the table has no such option"
      :bad_split(name, problem) => "can't split {name}: {problem}"
      :has_no_setting(name) => "{name} is ordered or a barrier, so it can't share a setting"
      :unnamed_wrapper => "a wrapper has no name"
      :duplicate_wrapper(name) => "wrapper {name} is declared twice"
      :negative_operands(wrapper) => "wrapper {wrapper} has a negative count of operands"
    }
  }
}
