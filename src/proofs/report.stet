// What it means for a hazard or an error to be written. Only claims use these.
part of report

// Whether some piece of the report began by naming this hazard's file, line, function and pointer.
spec fn is_hazard_written(program: Program, id: Int, pointer: Size, call: Int) -> Bool {
  any put(piece) returned _ { announces_hazard(piece, program, id, pointer, call) }
}

spec fn announces_hazard(text: [u8], program: Program, id: Int, pointer: Size, call: Int) -> Bool {
  program.functions.get(id) is some(function)
    and function.body is some(body)
    and body.steps.get(call) is some(step)
    and body.pointers.get(pointer) is some(name)
    and text.starts_with("{body.file}:{step.line}: hazard in {function.name}: `{name}` is held")
}

// Whether some piece of the report began by naming this error's file, line, function and callee.
spec fn is_error_written(program: Program, id: Int, call: Int) -> Bool {
  any put(piece) returned _ { announces_error(piece, program, id, call) }
}

spec fn announces_error(text: [u8], program: Program, id: Int, call: Int) -> Bool {
  program.functions.get(id) is some(function)
    and function.body is some(body)
    and body.steps.get(call) is some(step)
    and step.action is :call(called, _)
    and program.functions.get(called) is some(callee)
    and text.starts_with("{body.file}:{step.line}: error: {function.name} calls {callee.name},")
}
