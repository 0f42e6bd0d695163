// What a hazard is, in terms of the runs of a function. Only claims use these definitions, and
// they share no code with the checker that they judge.
import ./collection { caller_leads_to_collection, leads_to_collection }
import ./pause_rules { runs_unpaused }
import ./program { Body, Program, Step }
import ./search { Path, Route }

pub spec fn is_hazard_free(program: Program) -> Bool {
  every function in 0..program.functions.size {
    every pointer: Size, call: Size { not has_hazard(program, function, pointer, call) }
  }
}

// Whether this step of this function is a hazard for this pointer. Every call in a `needs_pause`
// function is paused, so it has none.
pub spec fn has_hazard(program: Program, function: Int, pointer: Size, call: Int) -> Bool {
  0 <= function < program.functions.size
    and program.functions[function].declared != :needs_pause
    and program.functions[function].body is some(body)
    and pointer < body.pointers.size
    and is_hazard(body, collecting(program), pointer, call)
}

// A flag for each function, which says whether it may collect.
pub spec fn collecting(program: Program) -> [Bool] {
  range_list(0, program.functions.size).map(id => leads_to_collection(program, id))
}

pub spec fn is_hazard(body: Body, may_collect: [Bool], pointer: Size, call: Int) -> Bool {
  body.flow.has_node(call)
    and collects(body.steps[call], may_collect)
    and runs_unpaused(body, call)
    and any run: Path {
      body.is_run(run.nodes, call) and not is_registered(body, pointer, run.nodes)
    }
    and any run: Path {
      body.is_run(run.nodes, call) and holds_object(body, pointer, run.nodes)
    }
    and any path: Path { leads_to_use(body, pointer, path.nodes, call) }
}

// Whether the pointer is registered once these steps have run.
pub spec fn is_registered(body: Body, pointer: Size, run: [Int]) -> Bool {
  last = run.last() else return false
  step = body.steps.get(last) else return false
  if step.action == :register(pointer) { return true }
  if step.action == :unregister(pointer) { return false }
  is_registered(body, pointer, run[..run.size - 1])
}

// Whether these steps have assigned the pointer, and the last that did so didn't assign null.
pub spec fn holds_object(body: Body, pointer: Size, run: [Int]) -> Bool {
  last = run.last() else return false
  step = body.steps.get(last) else return false
  if overwrites(step, pointer) { return step.action != :assign_null(pointer) }
  holds_object(body, pointer, run[..run.size - 1])
}

// Whether this path goes from the call to a later use, with nothing overwriting the pointer first.
pub spec fn leads_to_use(body: Body, pointer: Size, path: [Int], call: Int) -> Bool {
  body.flow.has_path(path)
    and path.size > 1
    and path[0] == call
    and body.steps[path[path.size - 1]].reads.has(pointer)
    and every i in 0..path.size - 1 { not overwrites(body.steps[path[i]], pointer) }
}

// Whether this path goes to the call from the entry, or from an `unregister` that can run, without
// registering the pointer.
pub spec fn leaves_unprotected(body: Body, pointer: Size, path: [Int], call: Int) -> Bool {
  body.flow.has_path(path)
    and (path[0] == 0
      or (body.steps[path[0]].action == :unregister(pointer) and body.can_run(path[0])))
    and path[path.size - 1] == call
    and every at in path { body.steps[at].action != :register(pointer) }
}

// Whether the route has the ends and the jumps of a path from the call to a use.
pub spec fn is_route_to_use(body: Body, pointer: Size, route: Route, call: Int) -> Bool {
  any path: Path {
    leads_to_use(body, pointer, path.nodes, call) and route.sums_up(path.nodes, jumps(body))
  }
}

// Whether the route has the ends and the jumps of an unprotected path to the call.
pub spec fn is_unprotected_route(body: Body, pointer: Size, route: Route, call: Int) -> Bool {
  any path: Path {
    leaves_unprotected(body, pointer, path.nodes, call) and route.sums_up(path.nodes, jumps(body))
  }
}

// A flag for each step, which says whether it's a jump.
pub spec fn jumps(body: Body) -> [Bool] { body.steps.map(step => step.action is :jump) }

pub spec fn overwrites(step: Step, pointer: Size) -> Bool {
  step.action == :assign(pointer)
    or step.action == :assign_null(pointer)
    or (step.action is :call(_, target) and target == pointer)
}

pub spec fn collects(step: Step, may_collect: [Bool]) -> Bool {
  step.action is :call(callee, _) and callee < may_collect.size and may_collect[callee]
}

// A function that can't collect has no hazard, so it needn't be checked.
pub proof fn hazard_means_collection(program: Program, function: Int, pointer: Size, call: Int) {
  require has_hazard(program, function, pointer, call)
  claim leads_to_collection(program, function)

  if program.functions[function].body is some(body)
      and body.steps[call].action is :call(callee, _) {
    caller_leads_to_collection(program, function, callee)
  }
}
