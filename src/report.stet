// What a rewrite tells its caller.

// Why a line was left as it was.
pub type Refusal = unclosed(opening: Text) | unsupported_shell(syntax: Text)

pub Refusal is Shown {
  fn text(self) -> Text {
    match self {
      :unclosed(opening) => "the line ends in the middle of {opening}"
      :unsupported_shell(syntax) => "can't safely read {syntax}"
    }
  }
}
