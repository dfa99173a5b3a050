// Compares random crontab entries with a plain model of how cron reads one.
import random
import reopt { Form, Kind }
import shlex

import /test/support/choices { pick_word }
import ./readme { readme_table }

// `rest` is the job's input and the newline, as they were typed.
data Job { head: Text, command: Text, rest: Text }

fn is_schedule(words: [Text]) -> Bool {
  allowed = "abcdefghijklmnopqrstuvwxyzABCDEFGHIJKLMNOPQRSTUVWXYZ0123456789*,-/"
  words[0].starts_with("@")
    or ("0123456789*".has(words[0][0]) and words.join("").bytes.all(c => allowed.has(c)))
}

// Returns none if the text isn't an entry.
fn job_of(text: Str, kind: Kind) -> Job? {
  chars = text.char_list()
  if chars.find('\n') is some(at) and at != chars.size - 1 { return none }
  starts = List.filled_by(chars.size, at => at).filter(at => {
    chars[at] is not ' ' | '\t' | '\n' and (at == 0 or chars[at - 1] is ' ' | '\t')
  })

  words: List<Text> =
    text.replace("\t", " ").split(' ').filter(word => word != "").map(word => copy word)
  fields = if (try words.first()).starts_with("@") { 1 } else { 5 }
  start = try starts.get(if kind == :system_entry { fields + 1 } else { fields })
  if not is_schedule(words[..fields]) { return none }

  var command = "", at = start
  loop {
    match chars[at..] {
      [] | ['%' | '\n', ..] => break
      ['\\', '%', ..] => {
        command.add("%")
        at += 2
      }
      ['\\', '\\', ..] => {
        command.add("\\\\")
        at += 2
      }
      [c, ..] => {
        command.push_char(c)
        at += 1
      }
    }
  }

  if command.is_empty() { return none }
  Job { head: text_of(chars[..start]), command, rest: text_of(chars[at..]) }
}

// Cron can't pass on every command that has a \%, so one of those need only have the same words.
fn Job.becomes(self, rewritten: Job?, command: Str) -> Bool {
  job = rewritten else return false
  if job.head != @head or job.rest != @rest { return false }
  job.command == command
    or (command.replace(`\\`, "").contains(`\%`)
      and shlex.split(command, skip_comments: true) is some(words)
      and shlex.split(job.command, skip_comments: true) == words)
}

fn text_of(chars: [Char]) -> Text { chars.map(c => "{c}").join("") }

// These three are lists for pick_word.
const head_words = `* * * 0 */5 1,2 8-18 mon backup -v @daily @ # A=b é %`
const commands = `backup backup backup ls;_backup nice_backup ls`

const pieces =
  `_ _ _-v _-o_ _-vo _--out= _--_ a é % \% \% \\ \ '\%' "\%" \\\% '\\' ' $X ; _# _--nope`

fn random_text(edit rng: random.Rng) -> Text {
  blanks = [" ", " ", "\t", " \t "]
  var text = " ".repeat(rng.below(2))
  is_plain = rng.below(2) == 0
  for _ in 0..if is_plain { 5 + rng.below(2) } else { rng.below(7) } {
    text.add(if is_plain { "*" } else { pick_word(head_words, edit rng) })
    text.add(blanks[rng.below(blanks.size)])
  }

  arguments = List.filled_by(rng.below(8), _ => pick_word(pieces, edit rng)).join("")
  command = "{pick_word(commands, edit rng)} {arguments}"
  text.add(match rng.below(8) {
    0 => "sh -c '{command}'"
    1 => "sh -c \"{command}\""
    2 => arguments
    3 => "sh -c {command.replace("\\", "\\\\").replace(" ", "\\ ").replace("%", "\\%")}"
    else => command
  })

  text + ["", "", "", "\n", "\n", "\n\n"][rng.below(6)]
}

test "cron runs an entry's command as it's migrated alone, and the rest stays" (
  seed: u64,
  form: Form,
) {
  options = readme_table()
  var rng = random.new(seed)
  for _ in 0..100 {
    text = random_text(edit rng)
    for kind in [Kind.user_entry, Kind.system_entry] {
      outcome = options.migrate(text, form, from: "1", kind: kind)
      job = job_of(text, kind) else {
        expect outcome is :unchanged(same, :not_an_entry(_)) and same == text
        continue
      }

      match options.migrate(job.command, form, from: "1") {
        :ready(command) => {
          expect outcome is :ready(line) and job.becomes(job_of(line, kind), command)
        }
        :needs_review(command, notes) => {
          expect outcome is :needs_review(line, given)
            and given == notes
            and job.becomes(job_of(line, kind), command)
        }
        :unchanged(_, reason) => expect outcome == :unchanged(text, reason)
      }
    }
  }
}
