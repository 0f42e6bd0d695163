// Makes random exports, each with what it means, so that a model needn't parse them.
import random { Rng }
import ./model_runs { Definition, Row }

// A name that's declared, and the line that does so.
pub data Declared { name: Text, line: Int }

pub data File {
  name: Text,
  lines: List<Text> = [],
  line_ending: Text,
  needs_pause: List<Declared> = [],
}

pub fn File.text(self) -> Text { @lines.join(@line_ending) }

// The files are in the order that they're read in.
pub data Export {
  files: List<File>,
  definitions: List<Definition> = [],
  collectors: List<Text> = [],
  nogc: List<Text> = [],
  needs_pause: List<Text> = [],
  declared_noreturn: List<Text> = [],
}

// Any of these may be defined, declared, both or neither.
const functions: List<Text> = ["f", "F", "f1", "g", "gc", "strlen", "p", "use", "resume"]

// Some of these are keywords, labels or functions too.
const variables: List<Text> = [
  "p", "q", "p1", "_r", "$s", "pause", "nullable", "ptr", "call", "to", "b0", "gc",
]

const operators: List<Text> = [
  "*", "/", "%", "+", "-", "<<", ">>", "<", "<=", ">", ">=", "==", "!=", "&", "^", "|", "&&", "||",
]

pub fn pick(edit rng: Rng, choices: [Text]) -> Text { choices[rng.below(choices.size)] }

// What a statement may name.
data Scope {
  variables: List<Text> = [],
  pointers: List<Text> = [],
  block_count: Int,
  may_pause: Bool,
}

// Adds the value's variables to `reads`.
fn random_value(edit rng: Rng, scope: Scope, edit reads: List<Text>) -> Text {
  var text = ""
  loop {
    text.add(pick(edit rng, ["", "", "", "-", "!", "~"]))
    if scope.variables.is_empty() or rng.below(3) == 0 {
      text.add(pick(edit rng, ["0", "42", "0x1F", "null"]))
    } else {
      name = pick(edit rng, scope.variables)
      text.add(name + pick(edit rng, ["", "", ".next", ".p.q"]))
      reads.push(name)
    }

    if rng.below(5) < 3 { return text }
    space = pick(edit rng, ["", " "])
    text.add("{space}{pick(edit rng, operators)}{space}")
  }
}

fn random_call(edit rng: Rng, scope: Scope) -> Row {
  var reads = List<Text>(), callee = pick(edit rng, functions), arguments = List<Text>()
  if not scope.variables.is_empty() and rng.below(12) == 0 {
    reads.push(pick(edit rng, scope.variables))
    callee = "*{reads[0]}"
  }

  for _ in 0..rng.below(5) { arguments.push(random_value(edit rng, scope, edit reads)) }
  text = "call {callee}({arguments.join(", ")})"
  Row { text, reads, callee, callee_named_like_variable: scope.variables.has(callee) }
}

const pause_row = Row { text: "pause", pauses: true }

fn random_statement(edit rng: Rng, scope: Scope) -> Row {
  if scope.may_pause and rng.below(3) == 0 {
    return if rng.below(2) == 0 { pause_row } else { Row { text: "resume", resumes: true } }
  }

  if scope.variables.is_empty() { return random_call(edit rng, scope) }
  name = pick(edit rng, scope.variables)
  is_pointer = scope.pointers.has(name)
  var reads = List<Text>()
  match rng.below(12) {
    0 => {
      for _ in 0..=rng.below(4) { reads.push(pick(edit rng, scope.variables)) }
      Row { text: "use {reads.join(", ")}", reads }
    }
    1 | 2 => {
      value = random_value(edit rng, scope, edit reads)
      Row { text: "{name} = {value}", reads, writes: name, is_null: value == "null" }
    }
    3 => Row { text: "{name} = null", writes: name, is_null: true }
    4 => {
      value = random_value(edit rng, scope, edit reads)
      Row { text: "{name}.next = {value}", reads: reads + [name] }
    }
    5 | 6 | 7 if is_pointer => Row { text: "register {name}", reads: [name], registers: name }
    8 if is_pointer => Row { text: "unregister {name}", unregisters: name }
    9 => {
      call = random_call(edit rng, scope)
      Row { ..call, text: "{name} = {call.text}", writes: name }
    }
    else => random_call(edit rng, scope)
  }
}

fn random_jump(edit rng: Rng, scope: Scope) -> Row {
  var reads = List<Text>(), blocks = List<Int>()
  value = random_value(edit rng, scope, edit reads)
  for _ in 0..=rng.below(4) { blocks.push(rng.below(scope.block_count)) }
  labels = blocks.map(block => "b{block}")
  match rng.below(8) {
    0 => Row { text: "return", jumps_to: [] }
    1 => Row { text: "return {value}", reads, jumps_to: [] }
    2 | 3 => Row { text: "goto {labels[0]}", jumps_to: [blocks[0]] }
    else => Row { text: "branch {value} to {labels.join(", ")}", reads, jumps_to: blocks }
  }
}

// Adds a line among blanks and comments, and returns its number.
fn add_line(edit lines: List<Text>, edit rng: Rng, text: Str) -> Int {
  if rng.below(10) == 0 { lines.push(pick(edit rng, ["", " ", "# call gc()"])) }
  indent = pick(edit rng, ["", "  ", "\t"])
  lines.push("{indent}{text}{pick(edit rng, ["", "", "", " ", " # use p (or q)"])}")
  lines.size
}

// Adds up to `count` variables of one kind, and returns their names.
fn Scope.declare(edit self, kind: Str, count: Int) -> List<Text> {
  names = variables[@variables.size..].first_items(count)
  @variables.extend(names)
  if kind == "ptr" { @pointers.extend(names) }
  names
}

fn add_definition(edit file: File, edit rng: Rng, name: Str) -> Definition {
  edit lines = file.lines
  var scope = Scope { block_count: 1 + rng.below(6), may_pause: rng.below(2) == 0 }
  var header = List<Text>()
  for _ in 0..rng.below(5) {
    kind = pick(edit rng, ["ptr", "ptr", "int"])
    header.push("{kind} {scope.declare(kind, 1)[0]}")
  }

  parameters = copy scope.variables
  line = add_line(edit lines, edit rng, "function {name}({header.join(", ")}) \{")
  var rows = List<Row>(), block_starts = List<Int>()
  for block in 0..scope.block_count {
    add_locals(edit lines, edit rng, edit scope, odds: if block == 0 { 1 } else { 10 })
    _ = add_line(edit lines, edit rng, "b{block}:")
    block_starts.push(rows.size)
    for left in reverse 0..=rng.below(6) {
      add_locals(edit lines, edit rng, edit scope, odds: 20)
      row = if left > 0 { random_statement(edit rng, scope) } else { random_jump(edit rng, scope) }
      rows.push(Row { ..row, line: add_line(edit lines, edit rng, row.text), block })
    }
  }

  _ = add_line(edit lines, edit rng, "}")
  var definition = Definition {
    name,
    file: file.name,
    line,
    parameters,
    pointers: scope.pointers,
    rows,
    block_starts,
  }

  // A stray `resume` would be refused, so it becomes a `pause`.
  for at in definition.stray_resumes() {
    edit row = definition.rows[at]
    row = Row { ..pause_row, line: row.line, block: row.block }
    lines[row.line - 1] = row.text
  }

  definition
}

// Declares some locals, one time in `odds`.
fn add_locals(edit lines: List<Text>, edit rng: Rng, edit scope: Scope, odds: Int) {
  if rng.below(odds) > 0 { return }
  kind = pick(edit rng, ["ptr", "ptr", "int"])
  names = scope.declare(kind, rng.below(5))
  if not names.is_empty() {
    _ = add_line(edit lines, edit rng, "{kind} {names.join(", ")}")
  }
}

// One time in three, declares some of the names, which may have been declared before.
fn add_declaration(edit file: File, edit rng: Rng, keyword: Str, names: [Text]) -> List<Text> {
  var chosen = List<Text>()
  if names.is_empty() or rng.below(3) > 0 { return chosen }
  for _ in 0..=rng.below(3) { chosen.push(pick(edit rng, names)) }
  line = add_line(edit file.lines, edit rng, "{keyword} {chosen.join(", ")}")
  if keyword == "needs_pause" {
    file.needs_pause.append(chosen.map(name => Declared { name, line }))
  }

  chosen
}

pub fn random_export(seed: u64) -> Export {
  var rng = random.new(seed)
  var file_names: List<Text> = ["a.ir", "b.ir", "B.ir", "a1.ir"], names = copy functions
  rng.shuffle(edit file_names)
  rng.shuffle(edit names)
  var export = Export { files: [] }
  for name in file_names[..1 + rng.below(3)] {
    export.files.push(File { name, line_ending: pick(edit rng, ["\n", "\n", "\r\n"]) })
  }

  // No function is declared in two ways.
  (collectors, rest) = (names[..2], names[2..])
  needs_pause = rest[..rng.below(3)]
  others = rest[needs_pause.size..]
  misspelled: List<Text> = ["q", "b0", "G"]  // No function has these, but variables and labels do.
  for at, name in functions {
    edit file = export.files[rng.below(export.files.size)]
    if rng.below(3) > 0 or (at == functions.size - 1 and export.definitions.is_empty()) {
      export.definitions.push(add_definition(edit file, edit rng, name))
    }

    export.collectors.append(
      add_declaration(edit file, edit rng, "collector", collectors[..rng.below(3)])
    )
    export.nogc.append(add_declaration(edit file, edit rng, "nogc", others))
    export.needs_pause.append(add_declaration(edit file, edit rng, "needs_pause", needs_pause))
    if rng.below(4) == 0 {
      export.needs_pause.append(add_declaration(edit file, edit rng, "needs_pause", misspelled))
    }
  }

  export
}

// Ends each file by declaring some functions `noreturn`, whatever else they're declared. The
// `resume`s stay, since they're accepted as if every call returned.
pub fn Export.with_noreturn(take self, seed: u64) -> Export {
  var export = self, rng = random.new(seed)
  for edit file in export.files {
    names = List.filled_by(1 + rng.below(4), _ => pick(edit rng, functions))
    _ = add_line(edit file.lines, edit rng, "noreturn {names.join(", ")}")
    export.declared_noreturn.append(names)
  }

  export
}

// Adds what the command asks of an export, which a random one may lack: something in each file, a
// collector, and a call of each collector. Those calls can't run, so the hazards stay the same.
pub fn Export.completed(take self) -> Export {
  var export = self
  for edit file in export.files { file.lines.push("# The export ends here.") }
  export.collectors.push("spare")
  edit file = export.files[0]
  file.lines.push("collector spare")
  line = file.lines.size + 1
  file.lines.append(["function idle() \{", "b0:", "return", "b1:"])
  for name in export.collectors { file.lines.push("call {name}()") }
  file.lines.append(["return", "}"])
  export.definitions.push(Definition {
    name: "idle",
    file: file.name,
    line,
    parameters: [],
    pointers: [],
    rows: [Row { text: "return", line: line + 2, jumps_to: [] }],
    block_starts: [0],
  })

  export
}
