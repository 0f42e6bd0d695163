// Compares the parser with a slow grammar that's written from README.md. They have to accept the
// same lines, and agree on what each means. The parser scans once from the left, while this cuts a
// line into tokens and tries each way of dividing those.
import ./syntax { Line, Statement, Variable }

const binary_operators: List<Text> = [
  "*", "/", "%", "+", "-", "<<", ">>", "<", "<=", ">", ">=", "==", "!=", "&", "^", "|", "&&", "||",
]

const keywords: List<Text> = [
  "collector", "nogc", "function", "ptr", "int", "call", "use", "register", "unregister", "goto",
  "branch", "to", "return", "null", "pause", "resume", "needs_pause", "noreturn",
]

const marks: List<Text> = ["=", ".", ",", ":", "(", ")", "\{", "}", "*", "-", "!"]

fn is_word_byte(byte: u8) -> Bool { byte.is_letter() or byte.is_digit() or byte is '_' | '$' }

// Each token is a word, an operator or any one other character.
fn tokens_of(line: Str) -> List<Str> {
  var tokens = List<Str>(), rest = line.cut('#').0.trim()
  while rest.chars.first() is some(first) {
    word_size = rest.bytes.find_where(byte => not is_word_byte(byte)) else rest.size
    is_pair = binary_operators.any(operator => operator.size == 2 and rest.starts_with(operator))
    size = if is_pair { 2 } else { max(word_size, first.utf8_size()) }
    tokens.push(rest[..size])
    rest = rest[size..].trim()
  }

  tokens
}

fn is_name(token: Str) -> Bool {
  token.bytes.all(byte => is_word_byte(byte)) and not token[0].is_digit() and token != "null"
}

fn is_number(token: Str) -> Bool {
  if token.lower_ascii().strip_prefix("0x") is some(digits) {
    return digits.size > 0 and digits.bytes.all(byte => byte is '0'..='9' | 'a'..='f')
  }

  token.bytes.all(byte => byte.is_digit())
}

// Whether these are names with the separator between them, as in `a, b` or `a.b`.
fn are_names(tokens: [Str], separator: Str) -> Bool {
  tokens.split_where(token => token == separator).all(part => part is [name] and is_name(name))
}

fn is_operand(tokens: [Str]) -> Bool {
  bare = if tokens is ["-" | "!" | "~", ..] { tokens[1..] } else { tokens }
  are_names(bare, ".") or (bare is [token] and (token == "null" or is_number(token)))
}

fn is_value(tokens: [Str]) -> Bool {
  for at, token in tokens {
    if binary_operators.has(token) and is_operand(tokens[..at]) and is_value(tokens[at + 1..]) {
      return true
    }
  }

  is_operand(tokens)
}

// Every name that isn't a field.
fn names_in(tokens: [Str]) -> List<Str> {
  var names = List<Str>()
  for at, token in tokens {
    if is_name(token) and tokens.get(at - 1) != "." { names.push(token) }
  }

  names
}

// The items of `(a, b)`.
fn items_of(tokens: [Str]) -> List<[Str]>? {
  if tokens is ["(", ")"] { return [] }
  if tokens.first() != "(" or tokens.last() != ")" { return none }
  tokens[1..tokens.size - 1].split_where(token => token == ",")
}

fn call_of(tokens: [Str]) -> Statement? {
  (callee, size) = match tokens {
    ["call", "*", name, ..] if is_name(name) => ("*{name}", 3)
    ["call", name, ..] if is_name(name) => ("{name}", 2)
    else => return none
  }

  if not (try items_of(tokens[size..])).all(argument => is_value(argument)) { return none }
  Statement { reads: names_in(tokens[2..]), callee }
}

fn header_of(name: Str, tokens: [Str]) -> Line? {
  var parameters = List<Variable>()
  for item in try items_of(tokens) {
    match item {
      ["ptr", variable] if is_name(variable) =>
        parameters.push(Variable { kind: :ptr, name: variable })
      ["int", variable] if is_name(variable) =>
        parameters.push(Variable { kind: :int, name: variable })
      else => return none
    }
  }

  :function(name, parameters)
}

fn statement_of(tokens: [Str]) -> Statement? {
  for at, token in tokens {
    (left, right) = (tokens[..at], tokens[at + 1..])
    if token == "=" and are_names(left, ".") {
      if left.size > 1 and is_value(right) { return Statement { reads: names_in(tokens) } }
      [target] = left else return none
      if right is ["null"] { return Statement { action: :assign_null(target) } }
      if is_value(right) {
        return Statement { reads: names_in(right), action: :assign(target) }
      }

      return Statement { ..try call_of(right), action: :assign(target) }
    }

    if token == "to" and left is ["branch", ..] and is_value(left[1..]) and are_names(right, ",") {
      return Statement { reads: names_in(left[1..]), action: :jump(names_in(right)) }
    }
  }

  rest = tokens[1..]
  match tokens {
    ["use", ..] if are_names(rest, ",") => Statement { reads: names_in(rest) }
    ["register", name] if is_name(name) => Statement { reads: [name], action: :register(name) }
    ["unregister", name] if is_name(name) => Statement { action: :unregister(name) }
    ["pause"] => Statement { action: :pause }
    ["resume"] => Statement { action: :resume }
    ["goto", label] if is_name(label) => Statement { action: :jump([label]) }
    ["return"] => Statement { action: :jump([]) }
    ["return", ..] if is_value(rest) => Statement { reads: names_in(rest), action: :jump([]) }
    else => call_of(tokens)
  }
}

// Returns none for a line that breaks the format.
pub fn meaning_of(line: Str) -> Line? {
  if line.trim_end().has('\r') { return none }
  tokens = tokens_of(line)
  if tokens.is_empty() { return :blank }
  is_list = are_names(tokens[1..], ",")
  names = names_in(tokens[1..])
  match tokens {
    ["}"] => :end
    [label, ":"] if is_name(label) => :label(label)
    ["collector", ..] if is_list => :declaration(:collector, names)
    ["nogc", ..] if is_list => :declaration(:nogc, names)
    ["needs_pause", ..] if is_list => :declaration(:needs_pause, names)
    ["noreturn", ..] if is_list => :noreturn(names)
    ["ptr", ..] if is_list => :variables(names.map(name => Variable { kind: :ptr, name }))
    ["int", ..] if is_list => :variables(names.map(name => Variable { kind: :int, name }))
    ["function", name, .., "\{"] if is_name(name) => header_of(name, tokens[2..tokens.size - 1])
    else => :statement(try statement_of(tokens))
  }
}

fn is_misread(line: Str) -> Bool {
  parsed: Line? = syntax.parse(line) catch _ { none }
  parsed != meaning_of(line)
}

const samples = """
  collector a, b, c
  nogc a, b, c
  needs_pause a, b, c
  noreturn a, b, c
  function f() \{
  function f(ptr a, int b, ptr c) \{
  }
  ptr a, b, c
  int a, b, c
  top: # x = f(
  a = b
  a = null
  a = null # (
  a = -b.c.d % 10 <= !e && ~0x1f
  a.b.c = d | null | e
  call f()
  call f(a, b + c, 1)
  call *a(b)
  a = call f(b.c)
  a = call *b(c, d)
  use a, b, c
  register a
  unregister a
  pause
  resume
  goto a
  branch a != b to c, d, e
  return
  return a >> b
  """

test "the samples are all accepted" {
  expect samples.lines().filter(sample => meaning_of(sample) is none) == []
}

test "every line of up to three tokens" {
  tokens: List<Text> = keywords + marks + ["a", "1", ""]
  for first in tokens {
    for second in tokens {
      expect tokens.map(third => "{first} {second} {third}").filter(line => is_misread(line)) == []
    }
  }
}

test "every sample with one token added, changed or dropped" {
  others: List<Text> = keywords + marks + binary_operators + ["z", "1", "~", ""]
  for sample in samples.lines() {
    tokens = tokens_of(sample)
    for at in 0..=tokens.size {
      for end in at..=min(at + 1, tokens.size) {
        (before, after) = (tokens[..at].join(" "), tokens[end..].join(" "))
        expect others.map(other => "{before} {other} {after}").filter(line => is_misread(line))
          == []
      }
    }
  }
}

test "every sample with one character added, changed or dropped, or cut short" {
  // The loader splits its text at each LF, so no line has one.
  ascii = List.filled_by(128, byte => "{Char(u8(byte))}").filter(other => other != "\n")
  others = ascii + ["é", "\u{a0}", ""]
  for sample in samples.lines() {
    for at in 0..=sample.size {
      for end in [at, min(at + 1, sample.size), sample.size] {
        lines = others.map(other => "{sample[..at]}{other}{sample[end..]}")
        expect lines.filter(line => is_misread(line)) == []
      }
    }
  }
}

test "a long list or value keeps all of its names" {
  names = List.filled_by(300, i => "a{i}")
  list = names.join(", ")
  start = each("ptr", "int", "nogc", "collector", "needs_pause", "noreturn", "use", "branch a to")
  lines: List<Text> = [
    "{start} {list}",
    "a = call f({list})",
    "function f(ptr {names.join(", ptr ")}) \{",
    "return {names.join(" + ")}",
  ]
  expect lines.filter(line => meaning_of(line) is none or is_misread(line)) == []
}
