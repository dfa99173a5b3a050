// Steps through one word of a shell line, following its quotes. Nothing is expanded. This is here
// because shlex gives only a word's text, and a rewrite needs to know how the word was typed.
import ./report { Refusal }

pub const line_continuation = "\\\n"

const word_endings = ascii_set(" \t\n|&;)<>")
pub const name_characters = ascii_set_where(c => c.is_letter() or c.is_digit() or c == '_')

const placeholder_characters =
  ascii_set_where(c => c.is_letter() or c.is_digit() or "_-.:/|".has(c))

// After <in>, each of these is taken to begin a target or to go on with the >.
const redirection_characters = ascii_set_where(c => name_characters.has(c) or ">&$~'\"`".has(c))

pub table Quote | mark: Str {
  unquoted      | ""
  single        | "'"
  double        | "\""
}

// A part of a word that goes on to a closing mark. A quoted default is a ${…} in double quotes,
// unless it has a pattern. Escapes are a $'…', and brackets are a $[…].
table Nest       | closing: Char {
  commands       | ')'
  arithmetic     | ')'
  brackets       | ']'
  parameter      | '}'
  quoted_default | '}'
  double_quotes  | '"'
  backquotes     | '`'
  escapes        | '\''
}

pub type Piece =
  | bare(Char)
  | quoted(Char)
  | placeholder(Text)  // Documentation's <file>.
  | expansion(may_split: Bool, may_assign: Bool)
  | punctuation  // A quote mark or a line continuation, which the shell removes.

// Where an expansion may begin. `rest` is the text from its $ or backquote onward, and `is_quoted`
// says that it's directly inside double quotes.
pub data Opening { rest: Str, is_quoted: Bool }

// `openings` are those that it has passed, at any depth, except inside backquotes.
pub type Scanner { pub readonly rest: Str, pub readonly quote: Quote, openings: List<Opening> }

pub fn Scanner.new(text: Str) -> Scanner { Scanner { rest: text, quote: :unquoted, openings: [] } }

// The openings in a word or a redirection that has been read before.
pub fn openings_in(source: Str) -> List<Opening> {
  var scanner = Scanner(source)
  while not scanner.rest.is_empty() {
    piece = scanner.next_piece() catch _ { panic("a word was read before") }

    // A redirection has an operator and blanks between its words.
    if piece is none { _ = scanner.rest.next_char() }
  }

  take scanner.openings
}

// Returns none at the end of the word.
pub fn Scanner.next_piece(edit self) -> Piece? {
  match @quote {
    :unquoted => try @unquoted_piece()
    :single => @single_quoted_piece()
    :double => @double_quoted_piece()
  }
}

// Moves past the next `size` bytes of the word's text.
pub fn Scanner.skip_text(edit self, size: Int) {
  var passed = 0
  while passed < size {
    match @next_piece() else panic("a word's source is shorter than its text") {
      :bare(c) | :quoted(c) => passed += c.utf8_size()
      :placeholder(name) => passed += name.size
      :expansion(..) | :punctuation => {}
    }
  }
}

// Moves to the word's next unquoted < or >, or else to its end.
pub fn Scanner.skip_to_angle_bracket(edit self) {
  while not (@quote == :unquoted and @rest.get(0) is some('<' | '>')) {
    if @next_piece() is none { return }
  }
}

fn Scanner.unquoted_piece(edit self) -> Piece? {
  // To a shell, CR LF isn't a line ending, so the options on a continued line would be missed.
  if @rest.starts_with("\r") or @rest.starts_with("\\\r") {
    fail Refusal.unsupported_shell("a carriage return")
  }

  if @skip(line_continuation) { return :punctuation }
  if @skip("\\") { return :quoted(@take_char("an escape")) }
  if @skip("'") { return @switch_to(:single) }
  if @skip("\"") { return @switch_to(:double) }
  if @expansion() is some(piece) { return piece }

  // These are process substitutions, arrays and extended patterns.
  if @skip("<(") or @skip(">(") or @skip("(") {
    @skip_through(parenthesized(@rest))
    return :expansion(may_split: true, may_assign: false)
  }

  if placeholder_at_start(@rest) is some(placeholder) {
    @rest = @rest[placeholder.size..]
    return :placeholder(placeholder)
  }

  if word_endings.has(try @rest.get(0)) { return none }
  :bare(try @rest.next_char())
}

fn Scanner.single_quoted_piece(edit self) -> Piece {
  if @skip("'") { @switch_to(:unquoted) } else { :quoted(@take_char("a quote")) }
}

fn Scanner.double_quoted_piece(edit self) -> Piece {
  if @skip(line_continuation) { return :punctuation }
  if @skip("\"") { return @switch_to(:unquoted) }
  if @expansion() is some(piece) { return piece }
  if @rest.starts_with("\\") and @rest.get(1) is some('$' | '`' | '"' | '\\') { _ = @skip("\\") }
  :quoted(@take_char("a quote"))
}

fn Scanner.expansion(edit self) -> Piece? {
  start = @rest
  @record_opening(start, is_quoted: @quote == :double)
  if @open_nest(if @quote == :double { :double_quotes } else { none }) is some(nest) {
    @skip_through(nest)
    if nest == :escapes { return :expansion(may_split: false, may_assign: false) }
  } else {
    @rest = @rest[try parameter_size(@rest, @quote)..]
  }

  // "$@" and "${files[@]}" give several arguments, even in quotes, and "${!name}" may stand for
  // either.
  source = joined(start[..start.size - @rest.size])
  is_list =
    source == "$@" or source.starts_with("$\{!") or (source.starts_with("$\{") and source.has('@'))
  :expansion(may_split: @quote == :unquoted or is_list, may_assign: may_assign(source))
}

// ${NAME:=a} and $((n += 1)) set a variable. A command can't, since it runs in a shell of its own.
fn may_assign(source: Str) -> Bool {
  is_command =
    source.starts_with("`") or (source.starts_with("$(") and not source.starts_with("$(("))
  not is_command and (source.has('=') or source.contains("++") or source.contains("--"))
}

// The size of the $NAME, $1 or $? that the text begins with. It goes on over line continuations.
fn parameter_size(text: Str, quote: Quote) -> Int? {
  var rest = after_continuations(try text.strip_prefix("$"))
  next = try rest.get(0)
  if next.is_digit() or "@*#?-$!".has(next) { return text.size - rest.size + 1 }

  // Bash translates $"…".
  if next == '"' and quote == :unquoted { return 1 }
  if not name_characters.has(next) { return none }
  while rest.get(0) is some(c) and name_characters.has(c) {
    decreases rest.size

    rest = after_continuations(rest[1..])
  }

  text.size - rest.size
}

// Moves past the opening of a nested part of a word, if the text begins with one.
fn Scanner.open_nest(edit self, inside: Nest?) -> Nest? {
  if @rest.strip_prefix("$") is some(after_dollar) { refuse_broken_opening(after_dollar) }

  if @skip("`") { return :backquotes }
  if @skip("$(") { return parenthesized(@rest) }
  if @skip("$[") { return :brackets }
  if @skip("$\{") {
    is_quoted = inside is some(:double_quotes | :quoted_default)
    return if is_quoted and not has_pattern(@rest) { :quoted_default } else { :parameter }
  }

  if inside != :double_quotes and @skip("$'") { :escapes } else { none }
}

fn Scanner.record_opening(edit self, rest: Str, is_quoted: Bool) {
  from rest

  if rest.get(0) is some('$' | '`') { @openings.push(Opening { rest, is_quoted }) }
}

fn parenthesized(contents: Str) -> Nest {
  if after_continuations(contents).starts_with("(") { :arithmetic } else { :commands }
}

// Whether it goes on as in ${name#pattern}.
fn has_pattern(parameter: Str) -> Bool {
  parameter.get(parameter.bytes.skip(0, name_characters)) is some('#' | '%' | '/')
}

// Moves past the end of the nest, over whatever is nested in it.
fn Scanner.skip_through(edit self, nest: Nest) {
  var open: List<Nest> = [nest]
  var is_at_word_start = true, is_after_dollar = false
  while open.last() is some(innermost) {
    if @skip(line_continuation) or (innermost == :commands and @skip("<<<")) { continue }
    if innermost is :commands | :arithmetic {
      refuse_unbalanced_syntax(@rest, innermost, is_at_word_start)
    }

    is_opaque = innermost is :backquotes | :escapes

    // The second half of a $$ begins nothing.
    ends_pair = is_after_dollar and @rest.starts_with("$")
    if not is_opaque and not ends_pair {
      @record_opening(@rest, is_quoted: innermost == :double_quotes)
    }

    is_after_dollar = false
    if not is_opaque and @open_nest(innermost) is some(inner) {
      open.push(inner)
      is_at_word_start = true
      continue
    }

    c = @take_char("an expansion")
    is_after_dollar = c == '$' and not ends_pair
    is_at_word_start = c is ' ' | '\t' | '\n' | ';' | '&' | '|' | '(' | ')'
    if c == '\\' {
      _ = @take_char("an expansion")
    } else if c == innermost.closing {
      _ = open.pop()
    } else if is_opaque or innermost == :double_quotes {
      continue
    } else if c == '"' {
      open.push(:double_quotes)
    } else if c == '\'' {
      @skip_single_quotes(innermost)
    } else if (c == '(' and innermost.closing == ')') or (c == '[' and innermost == :brackets) {
      open.push(innermost)
    }
  }
}

fn Scanner.skip_single_quotes(edit self, inside: Nest) {
  (quoted, rest) = @rest.cut('\'')
  @rest = rest else fail Refusal.unclosed("a quote")

  // In "${A:-it's}", the ' opens a quote for bash but not for sh, so they may end the word apart.
  if inside == :quoted_default and nesting_marks.any(mark => quoted.contains(mark)) {
    fail Refusal.unsupported_shell("a single quote in a quoted default")
  }

  // Both expand a parameter there, though bash doesn't join the lines of its name.
  if inside != :quoted_default { return }
  for line in quoted.split('\n') {
    var left = line
    while not left.is_empty() {
      @record_opening(left, is_quoted: false)
      if left.starts_with("\\") or left.starts_with("$$") { left = left[1..] }
      _ = left.next_char()
    }
  }
}

const nesting_marks: List<Text> = ["}", "\"", "`", "$(", "$\{"]

// Each of these may hold a lone bracket or quote, so a substitution's end would be misplaced, and
// its words taken for the outer command's options.
fn refuse_unbalanced_syntax(text: Str, inside: Nest, is_at_word_start: Bool) {
  if inside == :commands and after_joined(text, "<<") is not none {
    fail Refusal.unsupported_shell("a here-document")
  }

  if not is_at_word_start { return }
  if text.starts_with("#") {
    fail Refusal.unsupported_shell("a comment in a substitution")
  }

  if after_joined(text, "case")?.get(0) is some(' ' | '\t') {
    fail Refusal.unsupported_shell("a case in a substitution")
  }
}

// The text after a prefix that may have line continuations in it.
pub fn after_joined(text: Str, prefix: Str) -> Str? {
  var rest = text
  for c in prefix.chars {
    if rest.next_char() != c { return none }
    rest = after_continuations(rest)
  }

  rest
}

// The shell joins continued lines first, so it would see a $( or a $@ that the scanner wouldn't.
fn refuse_broken_opening(after_dollar: Str) {
  joined = after_continuations(after_dollar)
  if joined.size < after_dollar.size and joined.get(0) is some('(' | '{' | '[' | '\'' | '@') {
    fail Refusal.unsupported_shell("a line break at the start of an expansion")
  }
}

// The text without its line continuations, which is how the shell looks for syntax in it.
pub fn joined(text: Str) -> Text { text.replace(line_continuation, "") }

// The text after any line continuations that it begins with.
pub fn after_continuations(text: Str) -> Str {
  var rest = text
  loop {
    decreases rest.size

    rest = rest.strip_prefix(line_continuation) else return rest
  }
}

// A shell would read <file> as two redirections, but that's seldom meant unless a target follows.
fn placeholder_at_start(text: Str) -> Str? {
  if not text.starts_with("<") or not (try text.get(1)).is_letter() { return none }
  end = text.bytes.skip(1, placeholder_characters)
  if text.get(end) != '>' or makes_redirections(text[end + 1..]) { return none }
  text[..end + 1]
}

// Whether a <name> is redirections when this text follows it.
pub fn makes_redirections(following: Str) -> Bool {
  after_continuations(following).get(0) is some(next) and redirection_characters.has(next)
}

fn Scanner.switch_to(edit self, quote: Quote) -> Piece {
  @quote = quote
  :punctuation
}

fn Scanner.skip(edit self, prefix: Str) -> Bool {
  @rest = @rest.strip_prefix(prefix) else return false
  true
}

fn Scanner.take_char(edit self, inside: Str) -> Char {
  @rest.next_char() else fail Refusal.unclosed(inside)
}
