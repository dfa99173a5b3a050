test "a word's text has no quotes" {
  expect Word.at_start(`a'b c'"d\"\e"\ f g`).text == `ab cd"\e f`
  expect Word.at_start("--ver\\\nbose").text == "--verbose"
}

test "in double quotes, a backslash escapes only a few characters" {
  expect Word.at_start("\"\\$a\\`b\\\\c\\\nd\\e$\"").text == "$a`b\\cd\\e$"
  expect Word.at_start(`"a\\"`).text == `a\`
}

test "every kind of parameter is an expansion" {
  name = each("_a", "a1", "1", "*", "#", "?", "-", "$", "!", "\\\na", "a\\\nb")
  expect Word.at_start("${name}").may_split
  expect Word.at_start("\"${name}\"").has_expansion and Word.at_start("\"${name}\"").may_be_empty
  expect Word.at_start(`$"a"`).has_expansion and Word.at_start(`$/a`).is_literal()
}

test "what only looks special is literal" {
  expect Word.at_start(each(`'$HOME *'`, `\~`, `"~"`, `a$`, `"a$"`, `{}`, `{{name}}`, `a,b`))
    .is_literal()
}

test "each kind of wildcard is seen, unless it's quoted" {
  pattern = each("*.tar", "a?", "[ab].tar")
  expect Word.at_start(pattern).has_wildcard and not Word.at_start(pattern).is_literal()
  expect Word.at_start("'{pattern}'").is_literal()
}

test "the text stops at an expansion" {
  word = Word.at_start(each(`-o$X.tar`, `-o"$X".tar`, `-o{a,b}.tar`, `-o{1..3}`, `-o$'\t'`))
  expect word.text == "-o" and word.has_expansion
}

test "an expansion may split unless it's in quotes" {
  expect Word.at_start(
    each(`$X`, `$(ls)`, `"$@"`, `"${files[@]}"`, `"${!name}"`, `{a,b}`, "\{a.\\\n.c}")
  ).may_split
  expect Word.at_start(`$X"$Y"`).may_split
  expect not Word.at_start(each(`"$X"`, `"$(ls)"`, `"$(ssh a@b)"`, `"$*"`, `$'\t'`)).may_split
}

test "a word may be empty unless it's sure to begin with or hold some text" {
  expect Word.at_start(each(`''`, `"$X"`, `$X.tar`, `{a,}`)).may_be_empty
  expect not Word.at_start(each(`a`, `"$X".tar`, `a$X`, `*`)).may_be_empty
}

test "the end of a word keeps its quotes" {
  expect Word.at_start(`-o'a b'`).after(2).source == `'a b'`
  expect Word.at_start(`"-oa $X"`).after(2).source == `"a $X"`
  expect Word.at_start(`'-o'a\ b`).after(2).source == `a\ b`
  expect Word.at_start(`\-\oé`).after(2).source == `é`
  expect Word.at_start(`"-o"`).after(2).source == ""
}

test "any text reads back from its quoted form, wherever that's cut" (start: Text, end: Text) {
  quoted = Word.quoting(start + end)
  expect Word.at_start(quoted.source) == quoted
  expect quoted.after(start.size).text == end
}
