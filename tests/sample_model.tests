// Compares commands before and after a rewrite by what a plain model of the sample program makes
// of them. The model uses none of the package's code.
import reopt { Form, Outcome }
import shlex

import /src/samples { sample_table }

table Known | letter: Str | long: Str  | takes: Str {
  verbose   | "v"         | "verbose"  | ""
  quiet     | "q"         | "quiet"    | ""
  verify    | ""          | "verify"   | ""
  zip       | "z"         | ""         | ""
  output    | "o"         | "output"   | "value"
  color     | "c"         | "color"    | "optional"
  no_color  | ""          | "no-color" | ""
  tag       | "t"         | "tag"      | "value"
  exclude   | "x"         | "exclude"  | "value"
  include   | "i"         | "include"  | "value"
  config    | ""          | "config"   | "value"
}

// `sequence` has the positional arguments and ordered options. `earlier` is how things stood at
// each --config.
data Run {
  settings: Map<Text, Text> = Map(),
  sequence: List<Text> = [],
  earlier: List<(Map<Text, Text>, List<Text>)> = [],
}

fn Run.apply(edit self, option: Known, value: Str?) {
  shown = "{option.name}{if value is some(text) { "={text}" } else { "" }};"
  match option {
    :verbose => @settings.get_or_insert("verbosity", "").add(shown)
    :quiet => @settings["verbosity"] = shown
    :color | :no_color => @settings["color"] = shown
    :verify | :zip | :output => @settings[option.name] = shown
    :tag => @settings.get_or_insert("tags", "").add(shown)
    :exclude | :include => @sequence.push(shown)
    :config => @earlier.push((@settings, @sequence + [shown]))
  }
}

// Returns none if the program would reject the line.
fn run(line: Str) -> Run? {
  var words = (try shlex.split(line))[1..].reversed(), state = Run {}
  while words.pop() is some(word) {
    if word == "--" {
      state.sequence.append(words.reversed())
      break
    } else if word.starts_with("--") {
      (name, value) = word[2..].cut('=')
      [option] =
        Known.all.filter(each => name != "" and each.long.starts_with(name)) else return none
      if option.takes == "" and value is not none { return none }
      if option.takes == "value" and value is none {
        state.apply(option, try words.pop())
      } else {
        state.apply(option, value)
      }
    } else if word.starts_with("-") and word != "-" {
      for at in 1..word.size {
        option = try Known.all.first_where(each => each.letter.bytes == word.bytes[at..at + 1])
        if option.takes != "" and at + 1 < word.size {
          state.apply(option, word[at + 1..])
          break
        }

        if option.takes == "value" {
          state.apply(option, try words.pop())
        } else {
          state.apply(option, none)
        }
      }
    } else {
      state.sequence.push(word)
    }
  }

  state
}

const good_words: List<Text> = [
  "-v", "-q", "-z", "-vqv", "-zo", "-o", "-oa", "-vob", "-o=", "-c", "-cc", "-t", "-t'a b'", "-x",
  "-ix", "--verb", "--verify", "--q", "--out", "--output=", "'--output=c d'", "--col", "--color=",
  "--color=e", "--no", "--tag=f", "--tag=\\#", "--ex", "--include=g", "--config=h", "--", "-", "''",
  "a", "b", "'é f'", "\"it's\"", "\\\n",
]

const bad_words: List<Text> = ["--ver", "--co", "-vk", "--bogus", "--quiet=1", "--=", "-é"]

fn line_of(picks: [u16], words: [Text]) -> Text {
  "backup " + picks.map(pick => copy words[Int(pick) % words.size]).join(" ")
}

fn rewrite(line: Str, form: Form) -> Outcome { sample_table().rewrite(line, form) }

fn expect_same_run(line: Str, form: Form) {
  match rewrite(line, form) {
    :ready(rewritten) => {
      expect run(line) is not none and run(rewritten) == run(line)
      expect rewrite(rewritten, form) == :ready(rewritten)
    }
    :needs_review(_, notes) => panic("nothing here needs review, but got {notes}")
    :unchanged(same, _) => expect same == line and run(line) is none
  }
}

test "a rewritten command runs as it did, and is rewritten to itself" (
  picks: List<u16>,
  form: Form,
) {
  expect_same_run(line_of(picks, good_words), form)
}

test "so does every command of two words, unless the program would reject it" {
  words = good_words + bad_words
  for first in words {
    for second in words {
      for form in Form.all { expect_same_run("backup {first} {second} a", form) }
    }
  }
}

test "everything after the marker is kept exactly" (
  picks: List<u16>,
  after: List<u16>,
  form: Form,
) {
  start = line_of(picks, good_words) + " a"
  tail = "  -- " + line_of(after, good_words + bad_words)
  :ready(rewritten) = rewrite(start + tail, form) else panic("a good line was refused")
  expect rewritten.ends_with(tail)
}

test "a command has the same canonical form whatever form it's in" (picks: List<u16>, form: Form) {
  line = line_of(picks, good_words)
  :ready(other) = rewrite(line, form) else return
  :ready(first) = rewrite(line, :canonical) else panic("only one form was refused")
  :ready(second) = rewrite(other, :canonical) else panic("a rewritten line was refused")
  expect shlex.split(first) == shlex.split(second)
}
