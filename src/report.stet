// What a rewrite tells its caller.

pub type Outcome =
  | ready(line: Text)
  | needs_review(line: Text, notes: List<Note>)
  | unchanged(line: Text, reason: Refusal)

// Something about a rewritten line that a person should look at.
pub type Note =
  | retired(argument: Text, version: Text, advice: Text)
  | overridden(argument: Text, version: Text)
  // These two stay in the line. What overrides them, or used to, is beyond a barrier.
  | overridden_later(argument: Text, version: Text)
  | revived(argument: Text, version: Text)
  | may_hide_arguments(argument: Text)
  | uncertain_value(argument: Text)
  | may_redirect(argument: Text)
  | not_rewritten(command: Text)
  // These two are about a line that has changed, and has $_ or POSIXLY_CORRECT in it.
  | last_argument
  | posixly_correct

pub Note is Shown {
  fn text(self) -> Text {
    match self {
      :retired(argument, version, advice) => {
        sentence = "removed {argument}, which version {version} retired"
        if advice.is_empty() { sentence } else { "{sentence}: {advice}" }
      }
      :overridden(argument, version) =>
        "removed {argument}, which a later option overrides in version {version}"
      :overridden_later(argument, version) =>
        "a later option overrides {argument} in version {version}"
      :revived(argument, version) =>
        "{argument} was overridden by a later option, and isn't in version {version}"
      :may_hide_arguments(argument) => "check that {argument} doesn't expand to options or to --"
      :uncertain_value(argument) => "check that the value in {argument} expands to exactly one word"
      :may_redirect(argument) => "check that {argument} has a placeholder, and not redirections"
      :not_rewritten(command) => "this may run the program too, but wasn't rewritten: {command}"
      :last_argument => "check that $_ still gives the argument that you meant"
      :posixly_correct => "check which arguments are options, since POSIXLY_CORRECT may be set"
    }
  }
}

// Why a line was left as it was.
pub type Refusal =
  | unknown_option(name: Text)
  | ambiguous(abbreviation: Text, candidates: List<Text>)
  | missing_value(name: Text)
  | unexpected_value(name: Text)
  | hidden_option(argument: Text)
  | synopsis(argument: Text)
  | unclear_placeholder(placeholder: Text)
  | unknown_value(argument: Text, version: Text)
  | cannot_split(argument: Text, version: Text)
  | cannot_write(argument: Text, name: Text)
  | program_not_found(program: Text)
  | unknown_version(name: Text)
  | backward(from: Text, to: Text)
  | unclosed(opening: Text)
  | unsupported_shell(syntax: Text)
  | not_an_entry(problem: Text)
  | cannot_write_entry(command: Text)

pub Refusal is Shown {
  fn text(self) -> Text {
    match self {
      :unknown_option(name) => "unknown option {name}"
      :ambiguous(abbreviation, candidates) => "{abbreviation} could be {candidates.join(" or ")}"
      :missing_value(name) => "{name} needs a value"
      :unexpected_value(name) => "{name} doesn't take a value"
      :hidden_option(argument) => "which options are given depends on how {argument} expands"
      :synopsis(argument) => "{argument} looks like part of a synopsis"
      :unclear_placeholder(placeholder) => "{placeholder} may be a placeholder or redirections"
      :unknown_value(argument, version) =>
        "migrating {argument} to version {version} depends on how it expands"
      :cannot_split(argument, version) =>
        "the options that replace {argument} in version {version} don't fit its value"
      :cannot_write(argument, name) =>
        "{name} can't be given the value of {argument} as it's quoted"
      :program_not_found(program) => "no command begins with {program}"
      :unknown_version(name) => "the table has no version {name}"
      :backward(from, to) => "can't migrate back from version {from} to {to}"
      :unclosed(opening) => "the line ends in the middle of {opening}"
      :unsupported_shell(syntax) => "can't safely read {syntax}"
      :not_an_entry(problem) => "this isn't a crontab entry, since {problem}"
      :cannot_write_entry(command) => "a crontab entry can't hold the newline in {command}"
    }
  }
}
