// Rewrites random commands by random tables, and compares each outcome with the plain model's.
import random { Rng }
import reopt { Definition, Form, Outcome, Refusal, Table }
import shlex

import ./drawing { draw_arguments, draw_option, pick }
import ./plain { Call, Given, Options, Rejection, in_canonical_order, in_force }

fn words_of(line: Str) -> List<Text> { (shlex.split(line) else panic("can't split {line}"))[1..] }

fn rejection_of(reason: Refusal) -> Rejection? {
  match reason {
    :unknown_option(name) => :unknown(name)
    :ambiguous(name, _) => :ambiguous(name)
    :missing_value(name) => :missing_value(name)
    :unexpected_value(name) => :unwanted_value(name)
    else => none
  }
}

// An empty optional value can only follow a long name.
fn name_in_form(given: Given, form: Form) -> Text? {
  option = given.option else return ""
  long = option.names.first_where(name => name.starts_with("--"))
  short = option.names.first_where(name => not name.starts_with("--"))
  if option.takes == :optional_value and given.value == "" { return long }
  if form == :short { short else long } else { long else short }
}

// Returns the outcome, once it has been found to be the model's.
fn check(definition: Definition, options: Options, typed: [Text], form: Form) -> Outcome {
  text = "run" + typed.map(word => " {word}").join("")
  outcome = Table(definition).rewrite(text, form)
  Log.line("{text} became {outcome}")

  call = options.read(words_of(text), definition.stops_at_positional) catch rejection {
    expect outcome is :unchanged(same, reason)
      and same == text
      and rejection_of(reason) == rejection
    return outcome
  }

  var given = in_force(call.given)
  if form == :canonical { given = in_canonical_order(given) }
  for edit each in given {
    each.name = name_in_form(each, form) else panic("it has no name")
  }

  :ready(line) = outcome else panic("a good line wasn't ready")
  expect options.read(words_of(line), definition.stops_at_positional)
    == Call { given, rest: call.rest }
  expect line.ends_with(typed.last_items(call.rest.size).map(word => " {word}").join(""))
  outcome
}

fn check_table(edit rng: Rng) -> List<Outcome> {
  var definition = Definition { program: "run", options: [], stops_at_positional: rng.chance(0.3) }
  var options = Options {}
  for _ in 0..=rng.below(5) {
    option = draw_option(options, edit rng)
    options.add(option)
    definition.options.push(option)
  }

  Log.line("{definition}")
  List.filled_by(8, _ => {
    typed = draw_arguments(options, edit rng)
    check(definition, options, typed, pick(Form.all, edit rng))
  })
}

test "any table gives the model's outcomes" (seed: u64) {
  var rng = random.new(seed)
  _ = check_table(edit rng)
}

test "the random commands reach each kind of outcome" {
  var rng = random.new(1)
  outcomes = List.filled_by(500, _ => check_table(edit rng)).join([])
  expect outcomes.count(each => each is :ready(_)) >= 2_000
  expect outcomes.count(each => each is :unchanged(_, :unknown_option(_))) >= 20
  expect outcomes.count(each => each is :unchanged(_, :ambiguous(..))) >= 5
  expect outcomes.count(each => each is :unchanged(_, :missing_value(_))) >= 5
}
