// One of a command's arguments, with what it means and how it was typed.
import ./catalog { Catalog, Entry, OptionId, Role }
import ./word { Word }

// `gap` is the blank space before it. Only an option can have a setting, and so be dropped or
// sorted.
pub data Item { gap: Text, role: Role, kind: ItemKind }
  where kind is :option(_) or role is :in_order | :barrier

// Whether an option has the role that the table gives it, or is a barrier if its value may spill or
// is pinned.
pub spec fn Item.has_its_role(self, catalog: Catalog) -> Bool {
  :option(use) = @kind else return true
  entry = catalog.find_entry(use.id) else return false
  @role == if use.may_spill(entry) or use.is_pinned() { :barrier } else { entry.role }
}

// Positional arguments and redirections are verbatim.
pub type ItemKind = option(Use) | verbatim(Text)

// One use of an option.
pub data Use {
  id: OptionId,
  // As it was typed, so it may be an abbreviation.
  name: Text,
  value: Value?,
  // The name and the value as they were typed, unless they were part of a bundle.
  source: Text?,
}

// `is_entangled` says that expanding one of its command's words may change what another one gives.
pub data Value { word: Word, joint: Joint, is_entangled: Bool = false }

// How a value follows its option's name: as in -o x, --output=x or -ox.
pub table Joint | mark: Str {
  separate      | " "
  equals        | "="
  glued         | ""
}

pub fn Item.of_option(gap: Str, take use: Use, entry: Entry) -> Item {
  role: Role = if use.may_spill(entry) or use.is_pinned() { :barrier } else { entry.role }
  Item { gap, role, kind: :option(use) }
}

// Whether both are the same option with the same value, so that overriding this one loses nothing.
pub fn Item.is_repeated_by(self, winner: Item) -> Bool {
  @kind is :option(use) and winner.kind is :option(other) and use.is_same_as(other)
}

// Whether the shell may turn the value into several arguments, or into none, so that the option
// takes the next argument instead.
pub fn Use.may_spill(self, entry: Entry) -> Bool {
  value = @value else return false
  value.word.may_split or match value.joint {
    :separate => value.word.has_wildcard
    :equals => false
    :glued => value.word.may_be_empty and entry.takes == :value
  }
}

// Whether dropping or moving it could change its own value or another one.
pub fn Use.is_pinned(self) -> Bool {
  claim if result { @value is some(value) and not value.word.is_literal() }

  @value is some(value) and value.is_entangled and not value.word.is_literal()
}

// Whether both are sure to give the program the same option with the same value.
pub fn Use.is_same_as(self, other: Use) -> Bool {
  claim if result {
    @id == other.id and @value?.word.text == other.value?.word.text
  }

  claim if result and @value?.word is some(word) and word.has_expansion {
    other.value?.word == word
  }

  // A value that another word may change is never known to be the same.
  claim if @is_pinned() { not result }

  if @id != other.id { return false }
  mine = @value else return other.value is none
  theirs = other.value else return false
  if mine.word.is_literal() and theirs.word.is_literal() {
    return mine.word.text == theirs.word.text
  }

  if mine.word.may_vary() or @is_pinned() { return false }
  mine.word == theirs.word and mine.can_follow(theirs.joint)
}

// How a note or a refusal refers to it.
pub fn Use.description(self) -> Text {
  if @source is some(source) { return source }
  value = @value else return @name
  "{@name} {value.word.source}"
}

// Whether the program would get the same value if it followed its name by this joint.
pub fn Value.can_follow(self, joint: Joint) -> Bool {
  if joint == @joint { return true }

  // -o"" is -o with no value, which --output="" isn't.
  if @word.may_be_empty and (joint == :glued or @joint == :glued) { return false }
  if joint != :separate and @joint != :separate { return true }

  // The shell treats ~/a, *.txt, #1 and $X differently when they're words by themselves.
  not (@word.has_tilde or @word.has_wildcard or @word.has_leading_hash or @word.may_split)
}
