// What a rewrite tells its caller.

// Why a line was left as it was.
pub type Refusal =
  | unknown_option(name: Text)
  | ambiguous(abbreviation: Text, candidates: List<Text>)
  | missing_value(name: Text)
  | unexpected_value(name: Text)
  | hidden_option(argument: Text)
  | cannot_write(argument: Text, name: Text)
  | unclosed(opening: Text)
  | unsupported_shell(syntax: Text)

pub Refusal is Shown {
  fn text(self) -> Text {
    match self {
      :unknown_option(name) => "unknown option {name}"
      :ambiguous(abbreviation, candidates) => "{abbreviation} could be {candidates.join(" or ")}"
      :missing_value(name) => "{name} needs a value"
      :unexpected_value(name) => "{name} doesn't take a value"
      :hidden_option(argument) => "which options are given depends on how {argument} expands"
      :cannot_write(argument, name) =>
        "{name} can't be given the value of {argument} as it's quoted"
      :unclosed(opening) => "the line ends in the middle of {opening}"
      :unsupported_shell(syntax) => "can't safely read {syntax}"
    }
  }
}
