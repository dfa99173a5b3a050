import ./line { split_commands }
import ./reading { read_arguments }
import ./samples { backup_options }

fn written(arguments: Str, form: Form) -> Text {
  catalog = Catalog(backup_options())
  items = read_arguments(split_commands(" {arguments}")[0].tokens, catalog, false).items
  write_items(items, catalog, form)[1..]
}

test "long form unpacks bundles and completes abbreviations" {
  expect written("-vzo out --verb --col -calways", :long)
    == "--verbose -z --output=out --verbose --color --color=always"
}

test "short form uses a letter wherever there is one" {
  expect written("--verbose --veri --out=a --color=always -vq", :short)
    == "-v --verify -o a -calways -v -q"
}

test "an argument that's already in the form is left as it was typed" {
  long = `'--verbose'  "--tag=a b" --output   'x'	"a"b\ c`
  expect written(long, :long) == long
  short = `-ta  \-v -o "x"`
  expect written(short, :short) == short
}

test "a value keeps its quotes when its name changes" {
  expect written(`-t 'a b' -t"c $X" "-td e"`, :long) == `--tag='a b' --tag="c $X" --tag="d e"`
  expect written(`--tag='a b' "--tag=$X"`, :short) == `-t 'a b' -t "$X"`
}

test "line breaks stay where they were" {
  expect written("-v \\\n  -o a \\\n  b", :long) == "--verbose \\\n  --output=a \\\n  b"
}

test "a value that the shell expands by itself isn't attached" {
  value = each("~/a", "a=~/b", "*.txt", "a?", "[ab]", "$X", "\{a,b}", "<(ls)")
  expect written("-t {value}", :long) == "--tag {value}"
}

test "nor is an attached one set loose" {
  value = each("~/a", "*.txt", "a?", "[ab]", "#1", "a$X")
  expect written("--tag={value}", :short) == "-t{value}"
}

test "an empty value stays a value" {
  expect written("--tag= --color= a", :short) == "-t '' --color= a"
  expect written("-t ''", :long) == "--tag=''"
}

test "a value that may be empty keeps a name that treats it the same way" {
  expect written(`--tag=$X --color="$X"`, :short) == `--tag=$X --color="$X"`
  expect written(`-t"$X" -c"$X"`, :long) == `-t"$X" -c"$X"`
}

test "a value doesn't become a redirection's descriptor" {
  expect written("--tag=2>log", :short) == "-t 2 >log"
}
