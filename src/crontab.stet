// Finds the command in a line of a crontab for Vixie cron, and puts a new one in its place.
import ./report { Refusal }

// `head` is the schedule, any user's name and the blanks around them. `command` is what cron gives
// the shell. `input` is any % that ends the command, and the rest of the line up to its `newline`.
pub data CronEntry { head: Str, command: Text, input: Str, newline: Str }

const blanks = ascii_set(" \t")
const field_characters = ascii_set_where(c => c.is_letter() or c.is_digit() or "*,-/".has(c))

pub fn CronEntry.read(text: Str, has_user: Bool) -> CronEntry fails Refusal {
  claim if fails reason { reason is :not_an_entry(_) }

  // An entry is one line, and no byte of it is lost. Its command is all that comes between its head
  // and the first % that isn't escaped.
  claim if succeeds {
    text.slice(result.head.size, text.size - result.input.size - result.newline.size) is some(typed)
      and text == result.head + typed + result.input + result.newline
      and is_whole_command(typed, result.input)
      and result.command == typed.replace(`\%`, "%")
      and not (result.head + typed + result.input).has('\n')
      and result.newline is "" | "\n"
  }

  line = text.trim_suffix("\n")
  if line.has('\n') { fail :not_an_entry("it has several lines") }

  var rest = after_schedule(line) else fail :not_an_entry("it doesn't begin with a schedule")
  if has_user { rest = cut_word(rest).1 }
  end = command_size(rest)
  if end == 0 { fail :not_an_entry("it has no command") }
  CronEntry {
    head: text[..line.size - rest.size],
    command: rest[..end].replace(`\%`, "%"),
    input: rest[end..],
    newline: text[line.size..],
  }
}

pub fn CronEntry.with_command(self, command: Str) -> Text fails Refusal {
  claim fails == command.has('\n')

  // Only the command is replaced. None of it becomes input or another line, and no input joins it.
  claim if succeeds {
    typed = escaped_for_cron(command)
    result == @head + typed + @input + @newline
      and is_whole_command(typed, @input)
      and not typed.has('\n')
  }

  if command.has('\n') { fail :cannot_write_entry(command) }

  typed = escaped_for_cron(command)
  if command_size(typed + @input) != typed.size { panic("a command would escape its input's %") }
  @head + typed + @input + @newline
}

// Cron can't pass on a % after an odd number of backslashes, since the last would pair with the one
// that's added. A rewrite only makes one when it puts a script in single quotes, so '' can part
// them.
fn escaped_for_cron(command: Str) -> Text {
  claim if not command.has('\n') { not result.has('\n') }

  var typed = "", is_escaped = false
  for c in command.chars {
    invariant if not command.has('\n') { not typed.has('\n') and not _rest.has('\n') }

    if c == '%' {
      typed.add(if is_escaped { `''\` } else { `\` })
    }

    typed.push_char(c)
    is_escaped = c == '\\' and not is_escaped
  }

  typed
}

// Cron knows nothing of quotes. It ends the command at the first % that no backslash escapes.
fn command_size(text: Str) -> Size {
  claim result <= text.size and is_whole_command(text.bytes[..result], text.bytes[result..])

  var is_escaped = false
  for at, c in text.bytes {
    if c == '%' and not is_escaped { return at }
    is_escaped = c == '\\' and not is_escaped
  }

  text.size
}

// Whether cron takes just `typed` for the command, when `input` follows it.
spec fn is_whole_command(typed: [u8], input: [u8]) -> Bool {
  (every at in 0..typed.size { typed[at] != '%' or ends_in_escape(typed[..at]) })
    and (input.is_empty() or (input[0] == '%' and not ends_in_escape(typed)))
}

spec fn ends_in_escape(typed: [u8]) -> Bool {
  typed.last() == '\\' and not ends_in_escape(typed[..typed.size - 1])
}

fn after_schedule(line: Str) -> Str? {
  claim if result is some(rest) { line.ends_with(rest) }

  var rest = after_blanks(line)
  first = try rest.get(0)
  if first == '@' { return cut_word(rest).1 }
  if first is not '0'..='9' | '*' { return none }

  for _ in 0..5 {
    (field, later) = cut_word(rest)
    if field.is_empty() or not field.bytes.all(c => field_characters.has(c)) { return none }
    rest = later
  }

  rest
}

// The word that the text begins with, and what follows the blanks after it.
fn cut_word(text: Str) -> (Str, Str) {
  end = text.find_in(blanks) else text.size
  (text[..end], after_blanks(text[end..]))
}

fn after_blanks(text: Str) -> Str { text[text.bytes.skip(0, blanks)..] }
