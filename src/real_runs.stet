// The runs that a function can really have, wherever loading has ended its paths. A run goes on
// from a call to the next step, unless the callee is declared `noreturn` and has no body that can
// return.
import ./program { Body, Program }
import ./search { Path }

// A run of a function's body, as far as a `return`.
pub spec data Return { function: Int, run: Path }

// Shows that some functions can return. Each run may count on those before it.
pub spec data Evidence { shown: List<Return> }

pub spec fn is_real_run(program: Program, body: Body, run: [Int], end: Int) -> Bool {
  run.last() == end and any evidence: Evidence {
    are_real(program, evidence.shown) and is_run_given(program, body, run, evidence.shown)
  }
}

spec fn are_real(program: Program, shown: [Return]) -> Bool {
  last = shown.last() else return true
  earlier = shown[..shown.size - 1]
  are_real(program, earlier)
    and program.functions.get(last.function) is some(function)
    and function.body is some(body)
    and is_run_given(program, body, last.run.nodes, earlier)
    and body.is_return(last.run.nodes[last.run.nodes.size - 1])
}

spec fn is_run_given(program: Program, body: Body, run: [Int], shown: [Return]) -> Bool {
  run.size > 0
    and run[0] == 0
    and every at in run { body.flow.has_node(at) }
    and every i in 1..run.size {
      if body.steps[run[i - 1]].action is :call(callee, _) {
        run[i] == run[i - 1] + 1
          and (not is_declared(program, callee) or any each in shown { each.function == callee })
      } else {
        body.flow.has_edge(run[i - 1], run[i])
      }
    }
}

spec fn is_declared(program: Program, id: Int) -> Bool {
  program.functions.get(id) is some(function) and program.declared_noreturn.has(function.name)
}

// Whether a path ends at a call only if the callee is declared `noreturn`, and has no path to a
// `return`. That's enough to keep every real run.
pub spec fn ends_paths_safely(program: Program) -> Bool {
  every function in program.functions {
    if function.body is some(body) { keeps_returns(program, body) }
  }
}

pub spec fn keeps_returns(program: Program, body: Body) -> Bool {
  every at, step in body.steps {
    if step.action is :call(callee, _) {
      body.flow.has_edge(at, at + 1) or is_dead_end(program, callee)
    }
  }
}

pub spec fn is_dead_end(program: Program, id: Int) -> Bool {
  is_declared(program, id)
    and if program.functions[id].body is some(body) {
      every at in 0..body.steps.size { not (body.is_return(at) and body.can_run(at)) }
    }
}

pub proof fn real_run_is_run(program: Program, body: Body, run: [Int], end: Int) {
  require ends_paths_safely(program) and keeps_returns(program, body)
  require is_real_run(program, body, run, end)
  claim body.is_run(run, end)

  prove every evidence: Evidence {
    if are_real(program, evidence.shown) and is_run_given(program, body, run, evidence.shown) {
      body.is_run(run, end)
    }
  } by {
    no_dead_end_returns(program, evidence.shown)
  }
}

proof fn given_run_is_run(program: Program, body: Body, run: [Int], shown: [Return]) {
  require keeps_returns(program, body) and is_run_given(program, body, run, shown)
  require every each in shown { not is_dead_end(program, each.function) }
  claim body.is_run(run, run[run.size - 1])
}

proof fn no_dead_end_returns(program: Program, shown: [Return]) {
  require ends_paths_safely(program) and are_real(program, shown)
  claim every each in shown { not is_dead_end(program, each.function) }
  decreases shown.size

  if shown.last() is some(last) and program.functions[last.function].body is some(body) {
    no_dead_end_returns(program, shown[..shown.size - 1])
    given_run_is_run(program, body, last.run.nodes, shown[..shown.size - 1])
  }
}
