// The places where a rule has to hold just as it does on a plain line.
import reopt { Form, Kind, Outcome, Table }

import ./readme { readme_table }

pub type Place = alone | wrapped | script | nested_script | user_entry | system_entry

// Puts shell text in this place. It has to begin with a command's name or an assignment.
pub fn Place.around(self, text: Str) -> Text {
  match self {
    :alone => text
    :wrapped => "nice -n 5 env {text}"
    :script => "sudo bash -c '{text.replace("'", `'\''`)}'"
    :nested_script => "flock /l -c \"{in_double_quotes(Place.script.around(text))}\""
    :user_entry => "@daily {text.replace("%", `\%`)}"
    :system_entry => "0 2 * * * root {Place.script.around(text).replace("%", `\%`)}%input\n"
  }
}

fn in_double_quotes(text: Str) -> Text {
  text.chars.map(c => if c is '$' | '`' | '"' | '\\' { "\\{c}" } else { "{c}" }).join("")
}

// Migrates the text from version 1, in this place.
pub fn Place.migrated(
  self,
  text: Str,
  form: Form = :long,
  options: Table = readme_table(),
) -> Outcome {
  kind: Kind = match self {
    :user_entry => :user_entry
    :system_entry => :system_entry
    else => :shell
  }

  options.migrate(@around(text), form, from: "1", kind: kind)
}
