// What a rewrite tells its caller.

// Why a line was left as it was.
pub type Refusal =
  | unknown_option(name: Text)
  | ambiguous(abbreviation: Text, candidates: List<Text>)
  | unclosed(opening: Text)
  | unsupported_shell(syntax: Text)

pub Refusal is Shown {
  fn text(self) -> Text {
    match self {
      :unknown_option(name) => "unknown option {name}"
      :ambiguous(abbreviation, candidates) => "{abbreviation} could be {candidates.join(" or ")}"
      :unclosed(opening) => "the line ends in the middle of {opening}"
      :unsupported_shell(syntax) => "can't safely read {syntax}"
    }
  }
}
