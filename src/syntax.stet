// Reads one line of an export. The names in it are looked up later, by the loader.
//
// Only `null` is reserved. Any other word is a keyword only where it can't be a name, since an
// engine may well have a variable called `ptr` or `use`.
import scan { Scanner }
import ./program { Declaration }

pub type Kind = ptr | int

pub data Variable { kind: Kind, name: Str }

pub type Line =
  | blank
  | declaration(Declaration, names: List<Str>)
  | noreturn(names: List<Str>)
  | function(name: Str, parameters: List<Variable>)
  | variables(List<Variable>)
  | label(Str)
  | statement(Statement)
  | end

// A statement reads its variables, then makes its call, and then takes its action.
pub data Statement { reads: List<Str> = [], callee: Text? = none, action: Action = :nothing }
  where callee is none or action is :nothing | :assign(_)

pub type Action =
  | nothing
  | assign(Str)
  | assign_null(Str)
  | register(Str)
  | unregister(Str)
  | pause
  | resume
  | jump(labels: List<Str>)  // A return is a jump to no label.

const word_bytes = ascii_set_where(c => c is 'a'..='z' | 'A'..='Z' | '0'..='9' | '_' | '$')

// An operator comes before any other that it starts with.
const operators: List<Text> = [
  "==", "!=", "<=", ">=", "<<", ">>", "&&", "||", "<", ">", "+", "-", "*", "/", "%", "&", "|", "^",
]

// Fails with a scan.ParseError.
pub fn parse(text: Str) -> Line {
  var scanner = scan.new(text, scan.Comments { line: "#" })

  // If a CR was meant to end the line, a comment would hide whatever follows it.
  if text.find('\r') is some(at) and not text[at..].is_blank() {
    fail scanner.error_at(at, "a line has to end with LF or CR LF")
  }

  if scanner.skip_to_token() is none { return :blank }
  line: Line = if scanner.eat_token("}") { :end } else { read_line(edit scanner) }
  if scanner.skip_to_token() is not none { fail scanner.error("expected the end of the line") }
  line
}

fn read_line(edit scanner: Scanner) -> Line {
  start = scanner.offset()
  word = read_name(edit scanner)
  if scanner.eat_token(":") { return :label(word) }
  if scanner.eat_token("=") { return :statement(read_assignment(edit scanner, word)) }
  if scanner.skip_to_token() == '.' { return :statement(read_store(edit scanner, word)) }
  if Kind.from_name(word) is some(kind) {
    return :variables(read_names(edit scanner).map(name => Variable { kind, name }))
  }

  if Declaration.from_name(word) is some(declaration) {
    return :declaration(declaration, read_names(edit scanner))
  }

  match word {
    "noreturn" => :noreturn(read_names(edit scanner))
    "function" => read_header(edit scanner)
    "call" => :statement(read_call(edit scanner))
    "use" => :statement(Statement { reads: read_names(edit scanner) })
    "register" => {
      // The collector is handed the pointer's value, so this is a use of it.
      name = read_name(edit scanner)
      :statement(Statement { reads: [name], action: :register(name) })
    }
    "unregister" => :statement(Statement { action: :unregister(read_name(edit scanner)) })
    "pause" => :statement(Statement { action: :pause })
    "resume" => :statement(Statement { action: :resume })
    "goto" => :statement(Statement { action: :jump([read_name(edit scanner)]) })
    "branch" => :statement(read_branch(edit scanner))
    "return" => {
      reads: List<Str> = if scanner.skip_to_token() is none { [] } else { read_value(edit scanner) }
      :statement(Statement { reads, action: :jump([]) })
    }
    else => fail scanner.error_at(start, "`{word}` doesn't begin any statement or declaration")
  }
}

// Reads `f(ptr a, int n) {`.
fn read_header(edit scanner: Scanner) -> Line {
  name = read_name(edit scanner)
  var parameters = List<Variable>()
  scanner.expect_token("(")
  while not scanner.eat_token(")") {
    if not parameters.is_empty() { expect_comma(edit scanner) }
    _ = scanner.skip_to_token()
    start = scanner.offset()
    kind = Kind.from_name(scanner.eat_word(word_bytes))
      else fail scanner.error_at(start, "expected `ptr` or `int`")
    parameters.push(Variable { kind, name: read_name(edit scanner) })
  }

  scanner.expect_token("\{")
  :function(name, parameters)
}

// Reads what follows `target =`.
fn read_assignment(edit scanner: Scanner, target: Str) -> Statement {
  var ahead = copy scanner
  if ahead.eat_keyword("null", word_bytes) and ahead.skip_to_token() is none {
    scanner = ahead
    return Statement { action: :assign_null(target) }
  }

  // Only a call has parentheses, which tells it from a variable that's named `call`.
  if scanner.rest.cut('#').0.has('(') {
    if not scanner.eat_keyword("call", word_bytes) { fail scanner.error("expected `call`") }
    return Statement { ..read_call(edit scanner), action: :assign(target) }
  }

  Statement { reads: read_value(edit scanner), action: :assign(target) }
}

// Reads `.field = value`, which uses the object and doesn't overwrite the pointer to it.
fn read_store(edit scanner: Scanner, object: Str) -> Statement {
  skip_fields(edit scanner)
  scanner.expect_token("=")
  var reads: List<Str> = [object]
  reads.append(read_value(edit scanner))
  Statement { reads }
}

// Reads `f(a, b)`, or `*f(a, b)` for a call through a variable. That callee keeps its `*`, so it's
// always unknown: nothing can be defined or declared by such a name.
fn read_call(edit scanner: Scanner) -> Statement {
  is_indirect = scanner.eat_token("*")
  name = read_name(edit scanner)
  var reads: List<Str> = if is_indirect { [name] } else { [] }, is_first = true
  scanner.expect_token("(")
  while not scanner.eat_token(")") {
    if not is_first { expect_comma(edit scanner) }
    reads.append(read_value(edit scanner))
    is_first = false
  }

  Statement { reads, callee: if is_indirect { "*{name}" } else { "{name}" } }
}

// Reads `value to a, b`.
fn read_branch(edit scanner: Scanner) -> Statement {
  reads = read_value(edit scanner)
  if not scanner.eat_keyword("to", word_bytes) { fail scanner.error("expected `to`") }
  Statement { reads, action: :jump(read_names(edit scanner)) }
}

// Reads operands with operators between them, and returns the variables among them.
fn read_value(edit scanner: Scanner) -> List<Str> {
  var reads = List<Str>()
  loop {
    _ = scanner.eat_token("-") or scanner.eat_token("!") or scanner.eat_token("~")
    if scanner.skip_to_token() is some(byte) and byte.is_digit() {
      skip_number(edit scanner)
    } else if not scanner.eat_keyword("null", word_bytes) {
      reads.push(read_name(edit scanner))
      skip_fields(edit scanner)
    }

    if not eat_operator(edit scanner) { return reads }
  }
}

// It has to be the whole word, or `2p` would hide a use of p.
fn skip_number(edit scanner: Scanner) {
  start = scanner.offset()
  is_hex = scanner.eat("0x") or scanner.eat("0X")
  digits = scanner.eat_while(word_bytes)
  radix = if is_hex { 16 } else { 10 }
  if digits.is_empty() or digits.bytes.any(byte => byte.to_digit(radix) is none) {
    fail scanner.error_at(start, "expected a whole number")
  }
}

fn eat_operator(edit scanner: Scanner) -> Bool {
  for operator in operators {
    if scanner.eat_token(operator) { return true }
  }

  false
}

fn skip_fields(edit scanner: Scanner) {
  while scanner.eat_token(".") { _ = read_name(edit scanner) }
}

fn expect_comma(edit scanner: Scanner) {
  if not scanner.eat_token(",") { fail scanner.error("expected `,` or `)`") }
}

fn read_names(edit scanner: Scanner) -> List<Str> {
  var names: List<Str> = [read_name(edit scanner)]
  while scanner.eat_token(",") { names.push(read_name(edit scanner)) }
  names
}

fn read_name(edit scanner: Scanner) -> Str {
  _ = scanner.skip_to_token()
  start = scanner.offset()
  word = scanner.eat_word(word_bytes)
  if word.is_empty() or word[0].is_digit() or word == "null" {
    fail scanner.error_at(start, "expected a name")
  }

  word
}
