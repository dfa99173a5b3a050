// Tells documentation's <file> from the two redirections that a shell would take it for. A <…> is
// one of three things:
// - A placeholder, if it has a plain name. The scanner reads that as part of a word.
// - Unclear, if it has another name, as <my file> does. It's read as redirections, and a run that
//   has it among its options is refused.
// - Redirections, if it has no name, or if what follows it makes it so.
import ./line { ending_at_start, gap_at_start }
import ./scanner { Scanner, after_continuations, joined, name_characters }

const placeholder_characters =
  ascii_set_where(c => c.is_letter() or c.is_digit() or "_-.:/|".has(c))

// After <in>, each of these is taken to begin a target or to go on with the >.
const redirection_characters = ascii_set_where(c => name_characters.has(c) or ">&$~'\"`".has(c))

// The <…> that the text begins with, if it's a placeholder.
pub fn placeholder_at_start(text: Str) -> Str? {
  if not text.starts_with("<") or not (try text.get(1)).is_letter() { return none }
  end = text.bytes.skip(1, placeholder_characters)
  if text.get(end) != '>' or makes_redirections(text[end + 1..]) { return none }
  text[..end + 1]
}

// The <…> that the text begins with, unless something shows that it's meant as redirections. This
// is only asked of a < that doesn't begin a placeholder.
pub fn unclear_placeholder_at_start(text: Str) -> Str? {
  inside = try text.strip_prefix("<")
  first = try after_continuations(inside).get(0)
  if not (first.is_letter() or first.is_digit() or first >= 0x80) { return none }

  following = try from_next_angle_bracket(inside)?.strip_prefix(">")
  placeholder = text[..text.size - following.size]

  // A > by itself and a 2> are redirections.
  name = joined(placeholder[..placeholder.size - 1])
  if name.trim_end_chars(digits).bytes.last() is some(' ' | '\t') or name.ends_with("&") {
    return none
  }

  if makes_redirections(following) { none } else { placeholder }
}

const digits = ascii_set_where(c => c.is_digit())

// The text from its first unquoted < or > onward. It's none if an & or the command's end is first.
fn from_next_angle_bracket(text: Str) -> Str? {
  var rest = text
  while ending_at_start(rest) is none and not rest.starts_with("&") {
    var scanner = Scanner(rest)
    scanner.skip_to_angle_bracket()
    if scanner.rest.get(0) is some('<' | '>') { return scanner.rest }
    rest = scanner.rest[gap_at_start(scanner.rest).size..]
  }

  none
}

// Whether a <…> is redirections when this text follows it.
fn makes_redirections(following: Str) -> Bool {
  after_continuations(following).get(0) is some(next) and redirection_characters.has(next)
}
