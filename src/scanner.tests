// Returns the first word of the text, as it was typed.
fn first_word(text: Str) -> Text {
  var scanner = Scanner(text)
  while scanner.next_piece() is not none {}
  text[..text.size - scanner.rest.size]
}

test "a word runs through its quotes and expansions" {
  word = each(
    `a'b c'"d e"\ f`,
    `"a\"b c"`,
    `$(ls -l "a) b" ')' $(pwd))`,
    `"$(echo "a b")"`,
    `${name:-a b}`,
    `$'a\' b'`,
    `$((1 << (2 + 3)))`,
    `<(sort -u a)`,
    `files=(a b)`,
    `$(wc <<< "a b")`,
    "`date -u`",
    "a\\\nb",
  )

  expect first_word("{word}{each("", " x", "\tx", "|x", ";x", ">x", "\nx", ")")}") == word
}

test "it runs through a placeholder too" {
  word = each(`<file>`, `<my_file-2.tar>`, `<host:port|path/to/socket>`)
  expect first_word("{word}{each("", " x", "\tx", "|x", ";x", "\nx", ")")}") == word
  expect first_word("{word}>x") == ""
}

test "an expansion ends at its own closing mark, whatever it holds" {
  word = each(
    `$[a[1] + 2]`,
    `${a:-${b:-c} d}`,
    `${a:-(}`,
    `${a:-[}`,
    `${a:- #b}`,
    `$(a {)`,
    `$(a "(" "b # c" d#e)`,
    `$(a $'\')' b)`,
    `$(a '\' $b)`,
    "$(a `b )` c)",
    "`a ' \"`",
    `"a$' b"`,
  )

  expect first_word("{word} x") == word
}

test "two redirections aren't taken for a placeholder" {
  target = each("out", ">out", "&2", "$OUT", "~/out", "'out'", `"out"`, "`ls`")
  expect first_word("sort<in>{each("", "\\\n")}{target}") == "sort"
}

test "a word that never ends is refused" {
  expect first_word(each(`'a`, `"a`, `a\`, `$(a`, `${a`, "`a", `$(a ')`)) fails :unclosed(_)
}

test "a substitution whose end can't be found by its brackets is refused" {
  word = each("$(case x in a) ls -l;; esac)", "$(ls # )\n)", "$(cat <<E\n)\nE\n)")
  expect first_word(word) fails :unsupported_shell(_)
  expect first_word("$(ls{each("\t", "\n", ";", "&", "|")}# )\n)") fails :unsupported_shell(_)
}

test "that's so wherever the case or the comment begins, and whatever follows its first word" {
  command = each(
    "case\tx in a) ls;; esac",
    "case\\\n x in a) ls;; esac",
    "a &&\\\ncase x in a) ls;; esac",
    "a $(case x in a) ls;; esac)",
    "a $(# )\n)",
    "(a)# )\n",
    "($(cat <<E\n)\nE\n))",
  )

  expect first_word("$({command})") fails :unsupported_shell(_)
}

test "so is a default whose quotes end in one place for bash, and in another for sh" {
  word = each(`"${A:-it's}" -- "${B:-it's}"`, `"${A:-${B+'"'}}"`, `$(a "${A='}" "'}")`)
  expect first_word(word) fails :unsupported_shell(_)
}

test "what only looks like those is read" {
  word = each(
    `"${A:-'a b'}"`,
    `"${A#'}'}"`,
    `"${A//'"'/b}"`,
    `${A:-'}'}`,
    `"${A:-$(a '}')}"`,
    `$(cases $# $((1 << 16#f)))`,
  )

  expect first_word("{word} x") == word
}

test "so is an expansion whose opening is broken by a line continuation" {
  gap = each("\\\n", "\\\n\\\n")
  word = each(`"$_(echo " -v ")"`, `$_{A:-a -v}`, `$_[1]`, `$_'\''`, `"$_@"`, `$(a "$_(b ")")")`)
  expect first_word(word.replace("_", gap)) fails :unsupported_shell(_)
  expect first_word("a${gap}B${gap} c") == "a${gap}B${gap}"
}
