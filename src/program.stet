// Tells the commands that run the table's program from the others on a line.
import ./definition { TableError }
import ./line { Token, source_of }
import ./prefix { is_assignment, name_position }
import ./scanner { joined }
import ./word { Word, expansion_mark }

// `name` is the first word, and `subcommand` is any others.
pub type Program { pub readonly title: Text, name: Text, subcommand: List<Text> }

pub fn Program.new(title: Str) -> Program fails TableError {
  words: List<Text> = title.words().map(word => copy word)
  name = words.first() else fail :unnamed_program
  Program { title, name, subcommand: words[1..] }
}

pub fn Program.word_count(self) -> Int { 1 + @subcommand.size }

// Returns the position of the first argument, or none if it's something else that's named at `at`.
pub fn Program.end_of_name(self, tokens: [Token], at: Size) -> Size? {
  claim if result is some(start) { at < start <= tokens.size }

  :word(first) = tokens[at].content else return none
  is_in_folder =
    first.source.has('/') and joined(first.source).trim_end_chars(quote_marks).ends_with("/{@name}")
  if not first.is_exactly(@name) and not is_in_folder { return none }

  for offset, expected in @subcommand {
    :word(word) = (try tokens.get(at + 1 + offset)).content else return none
    if word.has_expansion or word.text != expected { return none }
  }

  at + @word_count()
}

pub fn Program.is_named_at(self, tokens: [Token], at: Size) -> Bool {
  @end_of_name(tokens, at) is not none
}

// Whether another command seems to pass the program options, as ssh host backup -v does. An
// expansion only counts right after the program, or a message such as "backup failed on $HOST"
// would too.
pub fn Program.may_be_run_by(self, tokens: [Token]) -> Bool {
  unquoted = joined(source_of(tokens)).replace("\\", "").replace("'", "").replace("\"", "")
  words = unquoted.words().list()
  at = words.find_where(word => mentions(word, @name)) else return false
  later = words[at + 1..]
  for name in @subcommand {
    if not later.any(word => word.starts_with(name) and ends_name(word, name.size)) { return false }
  }

  if later.any(word => word.starts_with("-")) { return true }

  last_name = @subcommand.last() else @name
  for index, word in later {
    if word[0] is '$' | '`' and mentions(words[at + index], last_name) { return true }
  }

  false
}

// Whether an expansion may hide the program's name, as in $BACKUP -v.
pub fn has_unknown_name(tokens: [Token]) -> Bool {
  at = name_position(tokens) else return false
  :word(name) = tokens[at].content else return false
  has_unknown_file_name(name) and tokens[at + 1..].any(token => {
    token.content is :word(word) and (word.text.starts_with("-") or word.begins_with_expansion())
  })
}

// Whether an expansion may hide the program's options, as in sudo -i backup /srv $FLAGS.
pub fn Program.precedes_expansion(self, tokens: [Token]) -> Bool {
  var words = List<Word>()
  for token in tokens[(name_position(tokens) else return false)..] {
    if token.content is :word(word) { words.push(word) }
  }

  end = words.find_last_where(word => word.begins_with_expansion()) else return false
  for at in 0..end {
    if @is_named_by(words[at..end]) { return true }
  }

  false
}

// Whether it has an expansion after any folder.
fn has_unknown_file_name(word: Word) -> Bool {
  if not word.has_expansion { return false }
  outline = word.outline()
  file_name = outline.cut_last('/').1 else outline[..]
  file_name.has(expansion_mark) or (word.has_alternatives and file_name.has('}'))
}

// Whether the words begin with the name, alone or in a folder, and then any subcommand.
fn Program.is_named_by(self, words: [Word]) -> Bool {
  for offset, expected in @subcommand {
    word = words.get(1 + offset) else return false
    if word.has_expansion or word.text != expected { return false }
  }

  outline = words[0].outline()
  outline == @name or (outline.ends_with("/{@name}") and is_path(outline))
}

// An option, an assignment or a message such as "see /var/log/backup" only ends with a path.
fn is_path(outline: Str) -> Bool {
  not outline.starts_with("-")
    and not is_assignment(outline)
    and not outline.split_in(blanks)
      .list()[1..]
      .any(part => part.get(0) is some(c) and path_openings.has(c))
}

const blanks = ascii_set(" \t\n")
const path_openings = ascii_set_where(c => "/.~".has(c) or c == expansion_mark)

// The name may be in a folder or a default.
fn mentions(word: Str, name: Str) -> Bool {
  for end in 0..=word.size {
    if ends_name(word, end) and word.bytes[..end].trim_end_chars("}").ends_with(name) {
      return true
    }
  }

  false
}

// A name may have an operator after it, or the end of a substitution or of a list's item.
fn ends_name(word: Str, at: Int) -> Bool { at == word.size or name_endings.has(word[at]) }

const name_endings = ascii_set("<>)],;|&`")
const quote_marks = ascii_set("'\"")
