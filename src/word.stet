// A shell word: how it was typed, and what can be known of the argument that it stands for.
import shlex

import ./scanner { Scanner, after_continuations, joined }

pub data Word {
  source: Text,
  // The word without its quotes, up to its first expansion.
  text: Text = "",
  // Whether there's a variable, a substitution or a {a,b}, so that `text` is only the beginning.
  has_expansion: Bool = false,
  // Whether an expansion may give any number of arguments.
  may_split: Bool = false,
  // Whether an expansion may set a variable.
  may_assign: Bool = false,
  // Whether there's a {a,b}, which repeats the rest of the word for each of them.
  has_alternatives: Bool = false,
  may_be_empty: Bool = true,
  has_wildcard: Bool = false,
  has_placeholder: Bool = false,
  // Whether a / follows a placeholder. That's one in <dir>/x, but <in>/dev/null is redirections.
  may_redirect: Bool = false,
  has_tilde: Bool = false,
  // Whether it begins with a #, which would start a comment after a space.
  has_leading_hash: Bool = false,
}

// Reads the word that the text begins with, which is empty at a blank or an operator.
pub fn Word.at_start(text: Str) -> Word {
  claim if succeeds { text.starts_with(result.source) }

  var scanner = Scanner(text), word = Word { source: "" }
  var text_before_brace: Int? = none
  while scanner.next_piece() is some(piece) {
    match piece {
      :bare(c) => {
        match c {
          '*' | '?' | '[' => word.has_wildcard = true
          '~' => word.has_tilde = true
          '#' if word.text.is_empty() => word.has_leading_hash = true
          '{' if text_before_brace is none => text_before_brace = word.text.size
          ',' if text_before_brace is not none => word.has_alternatives = true
          '.'
              if text_before_brace is not none
                and after_continuations(scanner.rest).starts_with(".") => {
            word.has_alternatives = true
          }
          else => {}
        }

        word.add_text("{c}")
      }
      :quoted(c) => word.add_text("{c}")
      :placeholder(name) => {
        word.has_placeholder = true
        if after_continuations(scanner.rest).starts_with("/") { word.may_redirect = true }
        word.add_text(name)
      }
      :expansion(may_split, may_assign) => {
        word.has_expansion = true
        word.may_split = word.may_split or may_split
        word.may_assign = word.may_assign or may_assign
      }
      :punctuation => {}
    }
  }

  if word.has_alternatives and text_before_brace is some(size) {
    word.text.truncate(size)
    word.has_expansion = true
    word.may_split = true
  }

  if word.may_split { word.may_be_empty = word.text.is_empty() }
  word.source = text[..text.size - scanner.rest.size]
  word
}

fn Word.add_text(edit self, text: Str) {
  @may_be_empty = false
  if not @has_expansion { @text.add(text) }
}

// A word that stands for exactly this text.
pub fn Word.quoting(text: Str) -> Word {
  Word { source: shlex.quote(text), text, may_be_empty: text.is_empty() }
}

// Whether the program gets exactly `text`.
pub fn Word.is_literal(self) -> Bool {
  not (@has_expansion or @has_wildcard or @has_placeholder or @has_tilde)
}

pub fn Word.is_exactly(self, text: Str) -> Bool { @text == text and not @has_expansion }

pub fn Word.is_option(self) -> Bool {
  @text.starts_with("-") and (@text.size > 1 or @has_expansion)
}

pub fn Word.begins_with_expansion(self) -> Bool { @text.is_empty() and @has_expansion }

// No argument can hold this.
pub const expansion_mark: Ascii = '\0'

// The whole word without its quotes, with `expansion_mark` for each variable or substitution.
pub fn Word.outline(self) -> Text {
  if not @has_expansion { return @text }

  var scanner = Scanner(@source), outline = ""
  while scanner.reread_piece() is some(piece) {
    match piece {
      :bare(c) | :quoted(c) => outline.push_char(c)
      :placeholder(name) => outline.add(name)
      :expansion(..) => outline.push(expansion_mark)
      :punctuation => {}
    }
  }

  outline
}

// Whether it begins as the [-v or the [ of a synopsis does, with its brackets unquoted.
pub fn Word.opens_synopsis(self) -> Bool {
  if not @has_wildcard { return false }
  brackets = joined(@source).bytes.skip(0, "[")
  brackets > 0 and if @text.get(brackets) is some(next) { next == '-' } else { not @has_expansion }
}

pub fn Word.runs_command(self) -> Bool { @source.contains("$(") or @source.has('`') }

// Whether it may stand for something else each time. In bash, $? changes with each substitution.
pub fn Word.may_vary(self) -> Bool {
  @runs_command()
    or @may_assign
    or (@has_expansion and varying_parameters.any(name => joined(@source).contains(name)))
}

const varying_parameters: List<Text> = ["RANDOM", "$?", "$\{?"]

// What's left after the first `size` bytes of its text, quoted as it was.
pub fn Word.after(self, size: Int) -> Word {
  require 0 <= size <= @text.size
  claim if fails reason { reason is :unclosed(_) | :unsupported_shell(_) }

  var scanner = Scanner(@source)
  scanner.skip_text(size)

  // A quote that's open at the cut is opened again, unless it's about to close.
  mark = scanner.quote.mark
  source = if scanner.rest.strip_prefix(mark) is some(rest) {
    copy rest
  } else {
    mark + scanner.rest
  }

  Word.at_start(source)
}
