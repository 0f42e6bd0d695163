// Tells whether an export is plainly incomplete. What it leaves out could hide a hazard.
import ./program { Program }

// Whether a collector is declared, and each one is a function that the export really has.
pub spec fn has_its_collectors(program: Program) -> Bool {
  (any function in program.functions { function.declared == :collector })
    and every id, function in program.functions {
      if function.declared == :collector { is_defined_or_called(program, id) }
    }
}

// A call counts whether or not it can run.
pub spec fn is_defined_or_called(program: Program, id: Int) -> Bool {
  program.functions.get(id) is some(function) and function.body is not none
    or any caller in program.functions {
      caller.body is some(body)
        and any step in body.steps { step.action is :call(callee, _) and callee == id }
    }
}
