// Finds the script that a shell is given with -c.
import ./definition { TableError }
import ./line { Token }
import ./program { Program }
import ./report { Note }
import ./wrapper { count_as_one }

pub fn known_shells() -> List<Program> fails TableError {
  [Program("sh"), Program("bash"), Program("dash")]
}

// Returns the position of the first operand, if there's a -c and no option that isn't listed. The
// shell's options begin at `start`.
pub fn script_position(tokens: [Token], start: Size, edit notes: List<Note>) -> Size? {
  claim if result is some(at) { start <= at < tokens.size }

  var is_in_options = true, has_script = false, names_due = 0
  for at in start..tokens.size {
    :word(word) = tokens[at].content else continue
    if names_due > 0 {
      names_due -= 1
      count_as_one(word, edit notes)
    } else if is_in_options and word.is_exactly("--") {
      is_in_options = false
    } else if is_in_options and word.is_option() {
      if word.has_expansion { return none }
      for letter in word.text[1..].bytes {
        match letter {
          'c' => has_script = true
          // Unlike getopt, a shell takes the next word for this, and goes on with the bundle.
          'o' => names_due += 1
          'e' | 'l' | 'u' | 'x' => {}
          else => return none
        }
      }
    } else {
      return if has_script { at } else { none }
    }
  }

  none
}
