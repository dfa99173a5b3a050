// Shows each command that has any tokens, with its redirections in brackets.
fn outline(line: Str) -> List<Text> {
  split_commands(line).filter(command => not command.tokens.is_empty()).map(command => {
    command.tokens
      .map(token => match token.content {
        :word(word) => word.source
        :redirection(redirection) => "[{redirection.source}]"
      })
      .join(",")
  })
}

test "operators and line breaks separate commands" {
  expect outline("cd /srv&&(a -v|b 'x;y') ; c\nd") == ["cd,/srv", "a,-v", "b,'x;y'", "c", "d"]
}

test "a continued line is one command" { expect outline("a -v \\\n  -q") == ["a,-v,-q"] }

test "a comment runs to the end of its line" {
  expect outline("a b#c # it's -v\nd") == ["a,b#c", "d"]
}

test "a redirection takes its descriptor and its target" {
  expect outline("a 2>&1 -l2>log 3 >> 'x y' 4&>all <<<in")
    == ["a,[2>&1],-l2,[>log],3,[>> 'x y'],4,[&>all],[<<<in]"]
}

test "a descriptor may be a name in braces, and input is redirected too" {
  expect outline(`a {fd}>log <in {b>c d}>e`) == [`a,[{fd}>log],[<in],{b,[>c],d},[>e]`]
}

test "anything else in braces is an argument" {
  word = each(`{}`, `{a,-v}`, `{{name}}`, `{1..3}`, `{1}`)
  expect outline("a {word}>log") == ["a,{word},[>log]"]
}

test "a placeholder or a process substitution isn't a redirection" {
  expect outline("a <file> --to=<dir>/x <(b -v)") == ["a,<file>,--to=<dir>/x,<(b -v)"]
}

test "here-documents are refused" {
  expect split_commands("a <<END\na -v\nEND") fails :unsupported_shell(_)
}

const fragments: List<Text> = [
  " ",
  "a",
  "é",
  "2",
  "-",
  "'",
  "\"",
  "`",
  "\\",
  "\n",
  "$",
  "(",
  ")",
  "\{",
  "}",
  ",",
  "<",
  ">",
  "&",
  "|",
  "#",
  "<a>",
]

test "any line is refused, or is put back together exactly" (picks: List<u8>) {
  line = picks.map(pick => fragments[Int(pick) % fragments.size]).join("")
  commands = split_commands(line) catch _ { return }
  expect commands.map(command => source_of(command.tokens) + command.ending).join("") == line
}
