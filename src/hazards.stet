// Finds the hazards in one function, a pointer at a time. Each of the three things that make a
// hazard is a search of the function's steps:
// - The pointer is needed, going backward from its uses as far as whatever overwrites it.
// - It's unprotected, going forward from the entry and each `unregister` as far as a `register`.
// - It holds an object, going forward from its assignments as far as an assignment of null.
// Which calls are paused is the same for every pointer, so that's found just once.
import ./hazard_rules as rules
import ./pause_rules { is_unpaused_route, never_pauses, runs_paused, runs_unpaused }
import ./pauses { Pauses }
import ./program {
  Action, Body, Step, is_past_start, reached_means_past_start, run_shows_it_can_run,
}
import ./search { Graph, Overlaps, Path, Query, Route, Routes, Tree }

part proofs/hazards

// What the searches for all of a function's pointers share.
pub type Checker {
  pub readonly body: read Body,
  backward: Graph,
  forward_overlaps: Overlaps,
  backward_overlaps: Overlaps,
  runs: Tree,
  pauses: Pauses?,            // Most functions never pause, and needn't pay for these searches.
  uses: List<List<Size>>,     // For each pointer, the steps that read it.
  changes: List<List<Size>>,  // And those that assign, register or unregister it.
  is_jump: List<Bool>,        // Has a flag for each step.
}
  claim @is_jump == rules.jumps(@body)
  claim is_reversal(@backward, @body.flow)
  claim @forward_overlaps.graph == @body.flow and @backward_overlaps.graph == @backward
  claim every at in 0..@body.steps.size { @runs.has(at) == @body.can_run(at) }
  claim if @pauses is some(pauses) { pauses.body == @body } else { never_pauses(@body) }
  claim lists_uses(@uses, @body, @body.steps.size)
  claim lists_changes(@changes, @body, @body.steps.size)

pub fn Checker.new(body: Body) -> Checker {
  claim result.body == body

  backward = body.flow.reversed()
  backward_overlaps = Overlaps.of(backward, body.pointers.size)
  Checker {
    body,
    backward,
    forward_overlaps: Overlaps.of(body.flow, body.pointers.size),
    backward_overlaps,
    runs: body.search_from_entry(),
    pauses: if body.steps.any(step => step.action is :pause) { Pauses.of(body) } else { none },
    uses: find_uses(body),
    changes: find_changes(body),
    is_jump: body.jump_flags(),
  }
}

// The hazards of one pointer. Their routes are made on request, since together they can be far
// larger than the function. A route's landmarks are its jumps.
pub type Hazards {
  pub readonly body: read Body,
  pub readonly pointer: Size,
  pub readonly calls: List<Size>,  // The steps that the pointer is held across, in order.
  needed: Routes,
  unprotected: Routes,
}
  claim is_reversal(@needed.tree.graph, @body.flow)
    and asks_needed(@needed.tree.query, @body, @pointer)
  claim @unprotected.tree.graph == @body.flow
    and asks_unprotected(@unprotected.tree.query, @body, @pointer)
  claim @needed.is_landmark == rules.jumps(@body) and @unprotected.is_landmark == rules.jumps(@body)
  claim every call in @calls {
    is_needed_after(@needed.tree, @body, @pointer, call)
      and @unprotected.tree.has(call)
      and @body.steps[call].action is :call(_, _)
  }

// `may_collect` has a flag for each function. Returns none if the pointer has no hazard.
pub fn Checker.find(self, pointer: Size, may_collect: [Bool]) -> Hazards? {
  proved require pointer < @body.pointers.size
  claim if result is some(found) { found.body == @body and found.pointer == pointer }
  claim every call: Size {
    (result is some(found) and found.calls.has(call))
      == rules.is_hazard(@body, may_collect, pointer, call)
  }

  needed = @search_needed(pointer)
  held = @calls_held_across(needed, pointer, may_collect)

  // Most pointers stop here, having cost little more than the steps where they're needed.
  if held.is_empty() { return none }

  unprotected = @search_unprotected(pointer)
  exposed = held.filter(call => unprotected.has(call))
  if exposed.is_empty() { return none }

  holding = @search_holding(pointer)
  calls = exposed.filter(call => holding.has(call))
  if calls.is_empty() { return none }
  Hazards {
    body: @body,
    pointer,
    calls,
    needed: Routes.new(needed, @is_jump),
    unprotected: Routes.new(unprotected, @is_jump),
  }
}

// Sums up a shortest path from the call to a use of the pointer.
pub fn Hazards.route_to_use(self, call: Size) -> Route {
  proved require @calls.has(call)
  claim rules.is_route_to_use(@body, @pointer, result, call)

  next = @body.flow.successors[call].first_where(step => @needed.tree.has(step))
    else panic("the pointer is needed after this call")
  back = @needed.to(next)
  route = Route { first: call, landmarks: back.landmarks.reversed(), last: back.first }
  proof search_route_leads_to_use(@needed.tree, @body, @pointer, back, route, next)
  route
}

// Sums up a shortest path to the call from where the pointer begins to be unprotected.
pub fn Hazards.unprotected_route(self, call: Size) -> Route {
  proved require @calls.has(call)
  claim rules.is_unprotected_route(@body, @pointer, result, call)

  @unprotected.to(call)
}

// Sums up a shortest unpaused path to a hazard's call, if some other path gets to it paused.
pub fn Checker.unpaused_route(self, call: Size) -> Route? {
  proved require call < @body.steps.size and runs_unpaused(@body, call)
  claim (result is not none) == runs_paused(@body, call)
  claim if result is some(route) { is_unpaused_route(@body, route, call) }

  pauses = try @pauses
  if pauses.can_be_paused(call) { pauses.unpaused_route(call) } else { none }
}

fn Checker.can_be_unpaused(self, at: Size) -> Bool {
  proved require at < @body.steps.size
  claim result == runs_unpaused(@body, at)

  if @pauses is some(pauses) { pauses.can_be_unpaused(at) } else { @runs.has(at) }
}

fn Checker.search_needed(self, pointer: Size) -> Tree {
  proved require pointer < @body.pointers.size
  claim result.graph == @backward and asks_needed(result.query, @body, pointer)
  claim every at in 0..@body.steps.size { result.has(at) == result.query.reaches(@backward, at) }

  @backward.search_with(@backward_overlaps, Query {
    starts: @uses[pointer],
    barriers: @changes[pointer].filter(at => assigned_by(@body.steps[at].action) == pointer),
  })
}

// The unpaused calls that may collect, and that the pointer's value is still needed after.
fn Checker.calls_held_across(self, needed: Tree, pointer: Size, may_collect: [Bool]) -> List<Size> {
  proved require needed.graph == @backward and asks_needed(needed.query, @body, pointer)
  proved require every at in 0..@body.steps.size {
    needed.has(at) == needed.query.reaches(@backward, at)
  }

  claim every call in result {
    is_needed_after(needed, @body, pointer, call) and rules.collects(@body.steps[call], may_collect)
  }

  claim every call in 0..@body.steps.size {
    result.has(call)
      == (rules.collects(@body.steps[call], may_collect)
        and runs_unpaused(@body, call)
        and any path: Path { rules.leads_to_use(@body, pointer, path.nodes, call) })
  }

  prove every call in 0..@body.steps.size {
    (needed.has(call) and is_needed_after(needed, @body, pointer, call))
      == any path: Path { rules.leads_to_use(@body, pointer, path.nodes, call) }
  } by {
    needed_means_used(needed, @body, pointer, call)
  }

  needed.nodes()
    .filter(at => {
      @body.steps[at].action is :call(callee, target)
        and may_collect[callee]
        and @can_be_unpaused(at)
        and target != pointer
        and @body.flow.successors[at].any(next => needed.has(next))
    })
    .sorted()
}

fn Checker.search_unprotected(self, pointer: Size) -> Tree {
  proved require pointer < @body.pointers.size
  claim result.graph == @body.flow and asks_unprotected(result.query, @body, pointer)
  claim every at in 0..@body.steps.size {
    result.has(at) == any run: Path {
      @body.is_run(run.nodes, at) and not rules.is_registered(@body, pointer, run.nodes)
    }
  }

  var starts =
    @changes[pointer].filter(at => @runs.has(at) and @body.steps[at].action == :unregister(pointer))
  starts.push(0)
  query = Query {
    starts,
    barriers: @changes[pointer].filter(at => @body.steps[at].action == :register(pointer)),
  }

  prove asks_unprotected(query, @body, pointer)
  prove every at in 0..@body.steps.size {
    query.reaches(@body.flow, at) == any run: Path {
      @body.is_run(run.nodes, at) and not rules.is_registered(@body, pointer, run.nodes)
    }
  } by {
    reached_means_unprotected(query, @body, pointer, at)
  }

  @body.flow.search_with(@forward_overlaps, query)
}

fn Checker.search_holding(self, pointer: Size) -> Tree {
  proved require pointer < @body.pointers.size
  claim every at in 0..@body.steps.size {
    result.has(at) == any run: Path {
      @body.is_run(run.nodes, at) and rules.holds_object(@body, pointer, run.nodes)
    }
  }

  query = Query {
    starts: @changes[pointer].filter(
      at => @runs.has(at)
        and assigned_by(@body.steps[at].action) == pointer
        and @body.steps[at].action is not :assign_null(_)
    ),
    barriers: @changes[pointer].filter(at => @body.steps[at].action == :assign_null(pointer)),
  }

  prove asks_holding(query, @body, pointer)
  prove every at in 0..@body.steps.size {
    query.reaches(@body.flow, at) == any run: Path {
      @body.is_run(run.nodes, at) and rules.holds_object(@body, pointer, run.nodes)
    }
  } by {
    reached_means_holding(query, @body, pointer, at)
  }

  @body.flow.search_with(@forward_overlaps, query)
}

fn assigned_by(action: Action) -> Size? {
  match action {
    :assign(pointer) | :assign_null(pointer) => pointer
    :call(_, target) => target
    :nothing | :jump | :register(_) | :unregister(_) | :pause | :resume => none
  }
}

fn changed_by(action: Action) -> Size? {
  if action is :register(pointer) | :unregister(pointer) { pointer } else { assigned_by(action) }
}

fn find_uses(body: Body) -> List<List<Size>> {
  claim lists_uses(result, body, body.steps.size)

  var uses = List.filled(body.pointers.size, List<Size>())
  for at, step in body.steps {
    for pointer in step.reads { uses[pointer].push(at) }
  }

  uses
}

fn find_changes(body: Body) -> List<List<Size>> {
  claim lists_changes(result, body, body.steps.size)

  var changes = List.filled(body.pointers.size, List<Size>())
  for at, step in body.steps {
    if changed_by(step.action) is some(pointer) { changes[pointer].push(at) }
  }

  changes
}
