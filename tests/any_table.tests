// Rewrites and migrates random commands by random tables, and compares each outcome with the plain
// model's.
import random { Rng }
import reopt { Change, Definition, Form, Note, Outcome, Part, Refusal, Split, Table, Version }
import shlex

import ./drawing { draw_arguments, draw_change, draw_option }
import ./any_table_model {
  Call, Fate, Given, Loss, Options, Rejection, in_canonical_order, in_force,
}

// `stages` has the model's options in each version. A version is named by its position there.
data Sample { definition: Definition, stages: List<Options> }

data Request { typed: List<Text>, form: Form, from: Int, to: Int }

fn line_of(typed: [Text]) -> Text { typed.map(word => " {word}").join("") }

fn Sample.read(self, line: Str, version: Int) -> Call fails Rejection {
  words = shlex.split(line) else panic("can't split {line}")
  @stages[version].read(words[1..], @definition.stops_at_positional)
}

// What the new line should be read as, and what its notes should report.
fn Sample.expected(self, request: Request) -> (Call, List<Loss>) fails Rejection {
  call = @read("run" + line_of(request.typed), request.from)
  var options = copy @stages[request.from], given = in_force(call.given), losses = List<Loss>()
  for version in @definition.later_versions[request.from..request.to] {
    losses.append(any_table_model.migrate(edit options, edit given, version))
  }

  if request.form == :canonical { given = in_canonical_order(given) }
  for edit each in given {
    each.name = name_in_form(each, request.form) else fail :unwritable
  }

  (Call { given, rest: call.rest }, losses)
}

// An empty optional value can only follow a long name.
fn name_in_form(given: Given, form: Form) -> Text? {
  option = given.option else return ""
  long = option.names.first_where(name => name.starts_with("--"))
  short = option.names.first_where(name => not name.starts_with("--"))
  if option.takes == :optional_value and given.value == "" { return long }
  if form == :short { short else long } else { long else short }
}

fn rejection_of(reason: Refusal) -> Rejection? {
  match reason {
    :unknown_option(name) => :unknown(name)
    :ambiguous(name, _) => :ambiguous(name)
    :missing_value(name) => :missing_value(name)
    :unexpected_value(name) => :unwanted_value(name)
    :cannot_split(_, version) => :unsplittable(version)
    :cannot_write(..) => :unwritable
    else => none
  }
}

fn reports(note: Note, loss: Loss) -> Bool {
  (argument, version, fate) = match note {
    :retired(argument, version, _) => (argument, version, Fate.retired)
    :overridden(argument, version) => (argument, version, Fate.overridden)
    :overridden_later(argument, version) => (argument, version, Fate.overridden_later)
    :revived(argument, version) => (argument, version, Fate.revived)
    else => return false
  }

  unquoted = (shlex.split(argument) else return false).join("")
  fate == loss.fate
    and version == loss.version
    and unquoted.starts_with(loss.given.name)
    and unquoted.ends_with(loss.given.value else "")
}

// Returns the outcome, once it has been found to be the model's.
fn Sample.check(self, request: Request) -> Outcome {
  text = "run" + line_of(request.typed)
  options = Table(@definition)
  outcome = options.migrate(text, request.form, from: "{request.from}", to: "{request.to}")
  Log.line("from {request.from} to {request.to}, {text} became {outcome}")
  if request.from == request.to {
    expect options.rewrite(text, request.form, version: "{request.from}") == outcome
  }

  (call, losses) = @expected(request) catch rejection {
    expect outcome is :unchanged(same, reason)
      and same == text
      and rejection_of(reason) == rejection
    return outcome
  }

  (:ready(line) | :needs_review(line, _)) = outcome else panic("a good line was refused")
  expect @read(line, request.to) == call
  expect line.ends_with(line_of(request.typed.last_items(call.rest.size)))

  notes = if outcome is :needs_review(_, some_notes) { some_notes } else { [] }
  expect (outcome is :ready(_)) == losses.is_empty() and notes.size == losses.size
  for at, note in notes { expect reports(note, losses[at]) }
  if outcome is :ready(_) { @without_barriers().check_final_settings(request, line) }
  outcome
}

// A barrier holds a rewrite back, but the program still lets an option override one before it.
fn Sample.without_barriers(self) -> Sample {
  var sample = copy self
  for edit options in sample.stages {
    for edit option in options.known {
      if option.repeat == :barrier { option.repeat = :ordered }
    }
  }

  for edit version in sample.definition.later_versions {
    for edit change in version.changes {
      if edit change is :add(option) and option.repeat == :barrier { option.repeat = :ordered }
    }
  }

  sample
}

// A line that needs no review ends with all of the old line's settings in force, and no others.
fn Sample.check_final_settings(self, request: Request, line: Str) {
  (call, losses) = @expected(request)
  expect losses.is_empty()
  expect in_canonical_order(in_force(@read(line, request.to).given))
    == in_canonical_order(call.given)
}

fn draw_sample(edit rng: Rng) -> Sample {
  var definition = Definition {
    program: "run",
    version: "0",
    options: [],
    stops_at_positional: rng.chance(0.3),
  }

  var options = Options {}
  for _ in 0..=rng.below(5) {
    option = draw_option(options, edit rng)
    options.add(option)
    definition.options.push(option)
  }

  var stages: List<Options> = [options]
  for _ in 0..rng.below(4) {
    var version = Version { name: "{stages.size}", changes: [] }
    for _ in 0..rng.below(4) {
      change = draw_change(options, edit rng) else continue
      options.change(change)
      version.changes.push(change)
    }

    definition.later_versions.push(version)
    stages.push(options)
  }

  Sample { definition, stages }
}

// Tries a command in each form, for each pair of a table's versions.
fn check_table(edit rng: Rng) -> List<Outcome> {
  sample = draw_sample(edit rng)
  Log.line("{sample.definition}")

  var outcomes = List<Outcome>()
  for from, options in sample.stages {
    for to in from..sample.stages.size {
      for form in Form.all {
        typed = draw_arguments(options, edit rng)
        outcomes.push(sample.check(Request { typed, form, from, to }))
      }
    }
  }

  outcomes
}

test "any table gives the model's outcomes" (seed: u64) {
  var rng = random.new(seed)
  _ = check_table(edit rng)
}

test "splitting each option into itself leaves a line as a rewrite does, byte for byte" (
  seed: u64,
  form: Form,
) {
  var rng = random.new(seed)
  sample = draw_sample(edit rng)
  changes = sample.definition.options.map(option => {
    Change.split(Split { option: option.names[0], into: [Part { option: option.names[0] }] })
  })

  options =
    Table(Definition { ..sample.definition, later_versions: [Version { name: "1", changes }] })
  text = "run" + line_of(draw_arguments(sample.stages[0], edit rng))
  expect options.migrate(text, form, from: "0") == options.rewrite(text, form, version: "0")
}

test "the random commands reach each kind of outcome" {
  var rng = random.new(1)
  outcomes = List.filled_by(500, _ => check_table(edit rng)).join([])
  expect outcomes.count(each => each is :ready(_)) >= 2_000
  expect outcomes.count(each => each is :needs_review(_, [:retired(..), ..])) >= 50
  expect outcomes.count(each => each is :needs_review(_, [:overridden(..), ..])) >= 50
  expect outcomes.count(each => each is :needs_review(_, [:overridden_later(..), ..])) >= 1
  expect outcomes.count(each => each is :needs_review(_, [:revived(..), ..])) >= 1
  expect outcomes.count(each => each is :unchanged(_, :unknown_option(_))) >= 20
  expect outcomes.count(each => each is :unchanged(_, :ambiguous(..))) >= 5
  expect outcomes.count(each => each is :unchanged(_, :missing_value(_))) >= 5
  expect outcomes.count(each => each is :unchanged(_, :cannot_split(..))) >= 50
  expect outcomes.count(each => each is :unchanged(_, :cannot_write(..))) >= 1
}
