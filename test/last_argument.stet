// Runs lines in bash that have a $_ or something like one, in all kinds of quotes and expansions,
// before and after a migration. A line has to be ready if its later command gets the same words,
// and has to have the one note if it doesn't.
import reopt { Outcome, Table }
import tasks

import ./support/choices { filled }
import ./support/running { Disagreement, traces }

const table_json = `
  {"program": "backup", "options": [{"names": ["-o", "--output"], "repeat": "last_wins", "takes": "value"}]}
  `

const preamble = `
  exec 2>/dev/null
  backup() { :; }
  other() { printf '[%s]' "$@"; }
  try() { (eval "$1"); printf '<end>'; }
  `

fn lines() -> List<Text> {
  spellings: List<Text> = [
    "$_",
    "a$_.b",
    `${_}`,
    `${_%.tar}`,
    `${#_}`,
    `${_:1}`,
    "$\\\n_",
    "$\{\\\n_\\\n}",
    "$$$_",
    "$_x",
    "$_1",
    `${_x}`,
    `${#_x}`,
    "$U_",
    "$_\\\nx",
    "$$_",
    `\$_`,
    `\\$_`,
    `\\\$_`,
    `\"'$_'\"`,
  ]

  nests: List<Text> = [
    "@",
    `"@"`,
    "'@'",
    "$(echo @)",
    `"$(echo "@")"`,
    "`echo @`",
    "\"`echo @`\"",
    `${U:-@}`,
    `"${U:-@}"`,
  ]

  places: List<Text> = ["other @", "A=@; other \"$A\"", "cat <<<@", "cat 0< <(other @)"]
  words = filled(nests, spellings)
  others: List<Text> = [
    "other $'$_'",
    `other "${U:-'$abcd'$_}"`,
    "other $(echo $`echo $_`)",
    "other `echo a # $_`",
    "other `# it's\necho $_`",
    "other `echo \\`echo \\\\\\$_\\``",
    "other `echo \\`echo '$_'\\``",
    "other `cat <<E\n$_\nE`",
    `other $((${#_} + 1))`,
    `[[ $_ = *=* ]] && other`,
  ]

  filled(
    ["backup -o a.tar; @"],
    filled(["other @"], filled(nests[1..], words)) + filled(places, words) + others,
  )
}

// Just here, bash leaves the backslash of a \" between backquotes, so the single quotes count.
const noted_needlessly = "\"$\{U:-\"`echo \\\"'$_'\\\"`\"}\""

fn agrees(outcome: Outcome, is_same: Bool) -> Bool {
  match outcome {
    :ready(_) => is_same
    :needs_review(_, [note]) => not is_same and "{note}".contains("$_")
    else => false
  }
}

// Returns how many of the lines could be read. Both runs are in one shell, so that $$ is the same.
fn compare(batch: [Text]) -> Int {
  options = Table.from_json(table_json)
  readable = batch.filter(line => options.rewrite(line, :long) is not :unchanged(..))
  pairs: List<Text> = readable.flat_map(line => [line, line.replace("-o ", "--output=")])
  printed = traces("bash", preamble, pairs)
  for at, line in readable {
    (before, after) = (printed[2 * at], printed[2 * at + 1])
    outcome = options.rewrite(line, :long)
    if not agrees(outcome, before == after and not line.ends_with(noted_needlessly)) {
      fail Disagreement { message: "{line} gave {before}, and {outcome} gave {after}" }
    }
  }

  readable.size
}

fn main() {
  all = lines()
  batches = all.chunks(100).map(batch => copy batch)
  compared = tasks.map(batches, max_tasks: 4, batch => compare(batch)).sum()
  if compared < all.size * 9 / 10 {
    fail Disagreement { message: "only {compared} lines were read" }
  }

  Console.print("compared {compared} of {all.size} lines")
}
