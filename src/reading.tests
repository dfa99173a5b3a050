import ./line { split_commands }
import ./samples { backup_options }

fn read(arguments: Str, stops_at_positional: Bool = false) -> Arguments {
  tokens = split_commands(arguments)[0].tokens
  read_arguments(tokens, Catalog(backup_options()), stops_at_positional)
}

// Shows each option by the name that was typed, with its value's text in brackets.
fn outline(arguments: Str) -> Text {
  read(arguments).items
    .map(item => match item.kind {
      :option(use) => if use.value is some(value) {
        "{use.name}[{value.word.text}]"
      } else {
        use.name
      }
      :verbatim(source) => source
    })
    .join(" ")
}

test "a bundle is unpacked, up to a letter that takes a value" {
  expect outline("-vzv -vo out -zovz -o=x") == "-v -z -v -v -o[out] -z -o[vz] -o[=x]"
}

test "a value is attached or is the next word, whatever that looks like" {
  expect outline("--out=a=b --output -v -o -- --tag= - a")
    == "--out[a=b] --output[-v] -o[--] --tag[] - a"
}

test "an optional value has to be attached" {
  expect outline("-c a --color b -cc --color=d") == "-c a --color b -c[c] --color[d]"
}

test "quotes don't stop a word from being an option" {
  expect outline(`'-v' "--tag=a b" -\z`) == "-v --tag[a b] -z"
}

test "nothing is read after the end of the options" {
  expect read("-v  '--' --bogus  -vz").tail == "  '--' --bogus  -vz"
  expect read("-v ls  -l", stops_at_positional: true).tail == " ls  -l"
}

test "what the program would reject is refused" {
  expect read("-vk") fails :unknown_option("-k")
  expect read("-vo") fails :missing_value("-o")
  expect read("--verbose=2") fails :unexpected_value("--verbose")
}

test "a redirection between an option and its value is refused" {
  expect read(each("-o >log out", "-o <file 1> -v")) fails :unsupported_shell(_)
  expect read("-o <my file> -v") fails :unclear_placeholder("<my file>")
}

test "an option whose name comes from an expansion is refused" {
  expect read(each("-$X", "-v$X", `--"$X"`, "--ver$X", "--\{verbose,quiet}")) fails :hidden_option(
    _
  )
}

test "so is a bundle that braces would repeat" {
  bundle = each(`-vt{a,b}`, `-vvtx{1..3}`, `-vt"$X"{a,b}`)
  expect read(bundle) fails :hidden_option(bundle)
  expect outline(`-t{a,b} -vt'{a,b}'`) == `-t[] -v -t[{a,b}]`
}

test "so is one that an expansion may have made positional" {
  expect read("$SCRIPT -v", stops_at_positional: true) fails :hidden_option("$SCRIPT")
  expect read("-v $HOST ls -l", stops_at_positional: true).tail == " ls -l"
}

test "a value that may be several words may end the options too" {
  argument = each("-o $OUT", "--output=$OUT", "-o *.tar", `-o"$OUT"`)
  expect read("{argument} -v", stops_at_positional: true) fails :hidden_option(argument)
  expect read("-v {argument} ls -l", stops_at_positional: true).tail == " ls -l"
}

test "that includes an option's own copy, where braces make one" {
  argument = each(`--out={a,b}$X`, `-t"$@"{a,b}`, "-t\{a,b}`ls`")
  expect read(argument, stops_at_positional: true) fails :hidden_option(argument)
  expect read(argument).items.size == 1
  expect read(`--tag={a,b} ls`, stops_at_positional: true).tail == " ls"
}

test "an argument that may hold other arguments is a barrier" {
  argument = each("$FLAGS", `"$X"`, "a$X", "-o $X", "--output=$X", "-o *.tar", `-o"$X"`)
  expect read(argument).items.map(item => item.role) == [:barrier]
}

test "one that's sure to be a single value or positional argument isn't" {
  argument = each(`"a$X"`, "*.txt", "~/a", "<dir>", `-o "$X"`, "--output=*.tar", `-c"$X"`)
  expect read(argument).items[0].role != :barrier
}
