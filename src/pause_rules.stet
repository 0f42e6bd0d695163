// What a pause means, in terms of the runs of a function. Only claims use these definitions, and
// they share no code with the searches that they judge.
import ./hazard_rules { jumps }
import ./program { Body, Function, Program }
import ./search { Path, Route }

// Whether these steps have passed a `pause`, and no `resume` since.
pub spec fn is_paused(body: Body, run: [Int]) -> Bool {
  last = run.last() else return false
  step = body.steps.get(last) else return false
  if step.action is :pause { return true }
  if step.action is :resume { return false }
  is_paused(body, run[..run.size - 1])
}

// Whether some run takes this step, and then has no pause in force.
pub spec fn runs_unpaused(body: Body, at: Int) -> Bool {
  any run: Path {
    body.is_run(run.nodes, at) and not is_paused(body, run.nodes)
  }
}

// Whether some run takes this step, and then has a pause in force.
pub spec fn runs_paused(body: Body, at: Int) -> Bool {
  any run: Path { body.is_run(run.nodes, at) and is_paused(body, run.nodes) }
}

pub spec fn never_pauses(body: Body) -> Bool {
  every step in body.steps { step.action is not :pause }
}

// Whether this step is a `resume` that can run, but never has a pause to end.
pub spec fn is_stray_resume(body: Body, at: Int) -> Bool {
  body.steps.get(at) is some(step)
    and step.action is :resume
    and body.can_run(at)
    and every from in 0..body.steps.size {
      not (body.flow.has_edge(from, at) and runs_paused(body, from))
    }
}

// Whether this step of the caller is a call of the callee that can run, and isn't paused.
pub spec fn calls_unpaused(caller: Function, at: Int, callee: Int) -> Bool {
  caller.declared != :needs_pause
    and caller.body is some(body)
    and body.steps.get(at) is some(step)
    and step.action is :call(called, _)
    and called == callee
    and runs_unpaused(body, at)
}

// Whether this step of this function is an unpaused call of a `needs_pause` function.
pub spec fn lacks_pause(program: Program, function: Int, call: Int) -> Bool {
  program.functions.get(function) is some(caller) and any id, callee in program.functions {
    callee.declared == :needs_pause and calls_unpaused(caller, call, id)
  }
}

pub spec fn has_its_pauses(program: Program) -> Bool {
  every function in 0..program.functions.size {
    every call: Size { not lacks_pause(program, function, call) }
  }
}

// Whether this path goes to the call from the entry, or from a `resume` that can run, without
// passing a `pause`.
pub spec fn leaves_unpaused(body: Body, path: [Int], call: Int) -> Bool {
  body.flow.has_path(path)
    and (path[0] == 0 or (body.steps[path[0]].action is :resume and body.can_run(path[0])))
    and path[path.size - 1] == call
    and every at in path { body.steps[at].action is not :pause }
}

// Whether the route has the ends and the jumps of an unpaused path to the call.
pub spec fn is_unpaused_route(body: Body, route: Route, call: Int) -> Bool {
  any path: Path {
    leaves_unpaused(body, path.nodes, call) and route.sums_up(path.nodes, jumps(body))
  }
}
