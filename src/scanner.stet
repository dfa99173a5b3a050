// Steps through one word of a shell line, following its quotes. Nothing is expanded. This is here
// because shlex gives only a word's text, and a rewrite needs to know how the word was typed.
import ./placeholder { placeholder_at_start }
import ./report { Refusal }

pub const line_continuation = "\\\n"

const word_endings = ascii_set(" \t\n|&;)<>")
pub const name_characters = ascii_set_where(c => c.is_letter() or c.is_digit() or c == '_')

pub table Quote | mark: Str {
  unquoted      | ""
  single        | "'"
  double        | "\""
}

// A part of a word that goes on to a closing mark. A quoted default is a ${…} in double quotes,
// unless it has a pattern. Escapes are a $'…', and brackets are a $[…].
pub table Nest   | closing: Char {
  commands       | ')'
  arithmetic     | ')'
  brackets       | ']'
  parameter      | '}'
  quoted_default | '}'
  double_quotes  | '"'
  backquotes     | '`'
  escapes        | '\''
}

pub type Piece =
  | bare(Char)
  | quoted(Char)
  | placeholder(Text)  // Documentation's <file>.
  | expansion(may_split: Bool, may_assign: Bool)
  | punctuation  // A quote mark or a line continuation, which the shell removes.

pub type Scanner { pub readonly rest: Str, pub readonly quote: Quote }

pub fn Scanner.new(text: Str) -> Scanner { Scanner { rest: text, quote: :unquoted } }

// Scans text that has been read before, and so can't be refused.
pub fn reread<T>(scan: fn() -> T fails Refusal) -> T {
  scan() catch _ { panic("a word was read before") }
}

// Returns none at the end of the word.
pub fn Scanner.next_piece(edit self) -> Piece? {
  match @quote {
    :unquoted => try @unquoted_piece()
    :single => @single_quoted_piece()
    :double => @double_quoted_piece()
  }
}

// The same, in a word that has been read before.
pub fn Scanner.reread_piece(edit self) -> Piece? { reread(() => @next_piece()) }

// Moves past the next `size` bytes of the text of a word that has been read before.
pub fn Scanner.skip_text(edit self, size: Int) {
  var passed = 0
  while passed < size {
    match @reread_piece() else panic("a word's source is shorter than its text") {
      :bare(c) | :quoted(c) => passed += c.utf8_size()
      :placeholder(name) => passed += name.size
      :expansion(..) | :punctuation => {}
    }
  }
}

// Moves to the word's next unquoted < or >, or else to its end.
pub fn Scanner.skip_to_angle_bracket(edit self) {
  while not (@quote == :unquoted and @rest.get(0) is some('<' | '>')) {
    if @next_piece() is none { return }
  }
}

fn Scanner.unquoted_piece(edit self) -> Piece? {
  // To a shell, CR LF isn't a line ending, so the options on a continued line would be missed.
  if @rest.starts_with("\r") or @rest.starts_with("\\\r") {
    fail Refusal.unsupported_shell("a carriage return")
  }

  if @skip(line_continuation) { return :punctuation }
  if @skip("\\") { return :quoted(@take_char("an escape")) }
  if @skip("'") { return @switch_to(:single) }
  if @skip("\"") { return @switch_to(:double) }
  if @expansion() is some(piece) { return piece }

  if @open_parentheses() is some(nest) {
    @skip_through(nest)
    return :expansion(may_split: true, may_assign: false)
  }

  if placeholder_at_start(@rest) is some(placeholder) {
    @rest = @rest[placeholder.size..]
    return :placeholder(placeholder)
  }

  if word_endings.has(try @rest.get(0)) { return none }
  :bare(try @rest.next_char())
}

fn Scanner.single_quoted_piece(edit self) -> Piece {
  if @skip("'") { @switch_to(:unquoted) } else { :quoted(@take_char("a quote")) }
}

fn Scanner.double_quoted_piece(edit self) -> Piece {
  if @skip(line_continuation) { return :punctuation }
  if @skip("\"") { return @switch_to(:unquoted) }
  if @expansion() is some(piece) { return piece }
  if @rest.starts_with("\\") and @rest.get(1) is some('$' | '`' | '"' | '\\') { _ = @skip("\\") }
  :quoted(@take_char("a quote"))
}

fn Scanner.expansion(edit self) -> Piece? {
  if not may_begin_expansion(@rest) { return none }
  start = @rest
  if @open_expansion(if @quote == :double { :double_quotes } else { none }) is some(nest) {
    @skip_through(nest)
    if nest == :escapes { return :expansion(may_split: false, may_assign: false) }
  } else {
    @rest = @rest[try parameter_size(@rest, @quote)..]
  }

  // "$@" and "${files[@]}" give several arguments, even in quotes, and "${!name}" may stand for
  // either.
  source = joined(start[..start.size - @rest.size])
  is_list =
    source == "$@" or source.starts_with("$\{!") or (source.starts_with("$\{") and source.has('@'))
  :expansion(may_split: @quote == :unquoted or is_list, may_assign: may_assign(source))
}

fn may_begin_expansion(text: Str) -> Bool { text.get(0) is some('$' | '`') }

// ${NAME:=a} and $((n += 1)) set a variable. A command can't, since it runs in a shell of its own.
fn may_assign(source: Str) -> Bool {
  is_command =
    source.starts_with("`") or (source.starts_with("$(") and not source.starts_with("$(("))
  not is_command and (source.has('=') or source.contains("++") or source.contains("--"))
}

// The size of the $NAME, $1 or $? that the text begins with. It goes on over line continuations.
fn parameter_size(text: Str, quote: Quote) -> Int? {
  var rest = after_continuations(try text.strip_prefix("$"))
  next = try rest.get(0)
  if next.is_digit() or "@*#?-$!".has(next) { return text.size - rest.size + 1 }

  // Bash translates $"…".
  if next == '"' and quote == :unquoted { return 1 }
  if not name_characters.has(next) { return none }
  while rest.get(0) is some(c) and name_characters.has(c) {
    decreases rest.size

    rest = after_continuations(rest[1..])
  }

  text.size - rest.size
}

// Moves past the opening of the word's next piece, if that's a nest, for a caller that wants to go
// through it a step at a time.
pub fn Scanner.open_nest(edit self) -> Nest? {
  match @quote {
    :unquoted => @open_expansion(none) else @open_parentheses()
    :double => @open_expansion(:double_quotes)
    :single => none
  }
}

// These are process substitutions, arrays and extended patterns.
fn Scanner.open_parentheses(edit self) -> Nest? {
  if @skip("<(") or @skip(">(") or @skip("(") { parenthesized(@rest) } else { none }
}

// Moves past the opening of an expansion that has a closing mark, if the text begins with one.
fn Scanner.open_expansion(edit self, inside: Nest?) -> Nest? {
  if not may_begin_expansion(@rest) { return none }
  if @rest.strip_prefix("$") is some(after_dollar) { refuse_broken_opening(after_dollar) }

  if @skip("`") { return :backquotes }
  if @skip("$(") { return parenthesized(@rest) }
  if @skip("$[") { return :brackets }
  if @skip("$\{") {
    is_quoted = inside is some(:double_quotes | :quoted_default)
    return if is_quoted and not has_pattern(@rest) { :quoted_default } else { :parameter }
  }

  if inside != :double_quotes and @skip("$'") { :escapes } else { none }
}

fn parenthesized(contents: Str) -> Nest {
  if after_continuations(contents).starts_with("(") { :arithmetic } else { :commands }
}

// Whether it goes on as in ${name#pattern}.
fn has_pattern(parameter: Str) -> Bool {
  parameter.get(parameter.bytes.skip(0, name_characters)) is some('#' | '%' | '/')
}

// Nothing is quoted or nested inside these, as far as finding their end goes.
pub fn Nest.is_opaque(self) -> Bool { self is :backquotes | :escapes }

// The nests that a scanner is inside, with the innermost last.
pub type Nesting { open: List<Nest>, is_at_word_start: Bool }

pub fn Nesting.new(nest: Nest) -> Nesting { Nesting { open: [nest], is_at_word_start: true } }

// It's none once the outermost has closed.
pub fn Nesting.innermost(self) -> Nest? { @open.last() }

// Moves past the end of the nest, over whatever is nested in it.
fn Scanner.skip_through(edit self, nest: Nest) {
  var nesting = Nesting(nest)
  while nesting.innermost() is some(innermost) { @step_inside(innermost, edit nesting) }
}

// Moves past one character of the innermost nest, or else past one opening, escape, <<< or text in
// single quotes. This and take_char are inline since they run for each character.
pub inline fn Scanner.step_inside(edit self, innermost: Nest, edit nesting: Nesting) {
  if @skip(line_continuation) or (innermost == :commands and @skip("<<<")) { return }
  if innermost is :commands | :arithmetic {
    refuse_unbalanced_syntax(@rest, innermost, nesting.is_at_word_start)
  }

  if not innermost.is_opaque() and @open_expansion(innermost) is some(inner) {
    nesting.open.push(inner)
    nesting.is_at_word_start = true
    return
  }

  c = @take_char("an expansion")
  nesting.is_at_word_start = c is ' ' | '\t' | '\n' | ';' | '&' | '|' | '(' | ')'
  if c == '\\' {
    _ = @take_char("an expansion")
  } else if c == innermost.closing {
    _ = nesting.open.pop()
  } else if innermost.is_opaque() or innermost == :double_quotes {
    return
  } else if c == '"' {
    nesting.open.push(:double_quotes)
  } else if c == '\'' {
    @skip_single_quotes(innermost)
  } else if (c == '(' and innermost.closing == ')') or (c == '[' and innermost == :brackets) {
    nesting.open.push(innermost)
  }
}

fn Scanner.skip_single_quotes(edit self, inside: Nest) {
  (quoted, rest) = @rest.cut('\'')
  @rest = rest else fail Refusal.unclosed("a quote")

  // In "${A:-it's}", the ' opens a quote for bash but not for sh, so they may end the word apart.
  if inside == :quoted_default and nesting_marks.any(mark => quoted.contains(mark)) {
    fail Refusal.unsupported_shell("a single quote in a quoted default")
  }
}

const nesting_marks: List<Text> = ["}", "\"", "`", "$(", "$\{"]

// Each of these may hold a lone bracket or quote, so a substitution's end would be misplaced, and
// its words taken for the outer command's options.
fn refuse_unbalanced_syntax(text: Str, inside: Nest, is_at_word_start: Bool) {
  if inside == :commands and after_joined(text, "<<") is not none {
    fail Refusal.unsupported_shell("a here-document")
  }

  if not is_at_word_start { return }
  if text.starts_with("#") {
    fail Refusal.unsupported_shell("a comment in a substitution")
  }

  if after_joined(text, "case")?.get(0) is some(' ' | '\t') {
    fail Refusal.unsupported_shell("a case in a substitution")
  }
}

// The text after a prefix that may have line continuations in it.
pub fn after_joined(text: Str, prefix: Str) -> Str? {
  var rest = text
  for c in prefix.chars {
    if rest.next_char() != c { return none }
    rest = after_continuations(rest)
  }

  rest
}

// The shell joins continued lines first, so it would see a $( or a $@ that the scanner wouldn't.
fn refuse_broken_opening(after_dollar: Str) {
  joined = after_continuations(after_dollar)
  if joined.size < after_dollar.size and joined.get(0) is some('(' | '{' | '[' | '\'' | '@') {
    fail Refusal.unsupported_shell("a line break at the start of an expansion")
  }
}

// The text without its line continuations, which is how the shell looks for syntax in it.
pub fn joined(text: Str) -> Text { text.replace(line_continuation, "") }

// The text after any line continuations that it begins with.
pub fn after_continuations(text: Str) -> Str {
  var rest = text
  loop {
    decreases rest.size

    rest = rest.strip_prefix(line_continuation) else return rest
  }
}

fn Scanner.switch_to(edit self, quote: Quote) -> Piece {
  @quote = quote
  :punctuation
}

fn Scanner.skip(edit self, prefix: Str) -> Bool {
  @rest = @rest.strip_prefix(prefix) else return false
  true
}

inline fn Scanner.take_char(edit self, inside: Str) -> Char {
  @rest.next_char() else fail Refusal.unclosed(inside)
}
