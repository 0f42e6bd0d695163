// Tells whether an export is plainly incomplete. What it leaves out could hide a hazard.
import ./program { Declaration, Function, Program }

pub data Incomplete { message: Text }

// An exporter that fails on a source leaves such a file.
pub fn is_empty_file(contents: [u8]) -> Bool {
  claim result == holds_nothing(contents)

  contents.utf8() is some(text) and text.chars.all(c => c is ' ' | '\t' | '\n' | '\r' | '\u{feff}')
}

// Fails unless the program defines a function and has its collectors.
pub fn check(program: Program) {
  claim succeeds == (defines_a_function(program) and has_its_collectors(program))

  if program.functions.all(function => function.body is none) {
    fail Incomplete { message: "the input defines no function" }
  }

  if not program.functions.any(function => function.declared == :collector) {
    fail Incomplete { message: "the input declares no collector" }
  }

  if find_missing(program, :collector).first() is some(id) {
    function = program.functions[id]
    place = function.first_declaration()
    problem = "the collector `{function.name}` is neither defined nor called"
    fail Incomplete { message: "{place.file}:{place.line}: {problem}" }
  }
}

// The functions that have this declaration, but are neither defined nor called. Only their
// declarations name them, so they come in the order that they were first declared.
pub fn find_missing(program: Program, declaration: Declaration) -> List<Size> {
  claim every id in result { id < program.functions.size }
  claim every id, function in program.functions {
    result.has(id)
      == (function.declared == declaration
        and function.body is none
        and not has_call_of(program.functions, id))
  }

  var undefined = List<Size>()
  for id, function in program.functions {
    invariant every other in undefined { other < id }
    invariant every other in 0..id {
      undefined.has(other)
        == (program.functions[other].declared == declaration
          and program.functions[other].body is none)
    }

    if function.declared == declaration and function.body is none { undefined.push(id) }
  }

  if undefined.is_empty() { return [] }
  is_called = called_flags(program)
  undefined.filter(id => not is_called[id])
}

// A flag for each function, which says whether any step calls it.
fn called_flags(program: Program) -> List<Bool> {
  claim result.size == program.functions.size
  claim every id, flag in result { flag == has_call_of(program.functions, id) }

  var flags = List.filled(program.functions.size, false)
  for function in program.functions {
    body = function.body else continue
    for step in body.steps {
      if step.action is :call(callee, _) { flags[callee] = true }
    }
  }

  flags
}

// Whether the bytes are nothing but spaces, tabs, line ends and byte-order marks.
pub spec fn holds_nothing(contents: [u8]) -> Bool {
  contents.utf8() is some(text)
    and every c in text.chars { Int(c) is 0x20 | 0x09 | 0x0a | 0x0d | 0xfeff }
}

pub spec fn defines_a_function(program: Program) -> Bool {
  any function in program.functions { function.body is not none }
}

// Whether a collector is declared, and each one is a function that the export really has.
pub spec fn has_its_collectors(program: Program) -> Bool {
  (any function in program.functions { function.declared == :collector })
    and every id, function in program.functions {
      if function.declared == :collector {
        function.body is not none or has_call_of(program.functions, id)
      }
    }
}

// A call counts whether or not it can run.
spec fn has_call_of(callers: [Function], id: Int) -> Bool {
  any caller in callers {
    caller.body is some(body)
      and any step in body.steps { step.action is :call(callee, _) and callee == id }
  }
}
