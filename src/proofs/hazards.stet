// Why the three searches find just what hazard_rules says about runs.
part of hazards

spec fn is_reversal(backward: Graph, flow: Graph) -> Bool {
  backward.successors.size == flow.successors.size and every from in 0..flow.successors.size {
    every to in 0..flow.successors.size { backward.has_edge(to, from) == flow.has_edge(from, to) }
  }
}

// Each pointer's list has just steps that read it, and lacks none of the first `count` that do.
spec fn lists_uses(uses: [List<Size>], body: Body, count: Int) -> Bool {
  uses.size == body.pointers.size and count <= body.steps.size and every pointer, steps in uses {
    (every at in steps { at < body.steps.size and body.steps[at].reads.has(pointer) })
      and every at in 0..count {
        if body.steps[at].reads.has(pointer) { steps.has(at) }
      }
  }
}

spec fn is_change(step: Step, pointer: Size) -> Bool {
  rules.overwrites(step, pointer)
    or step.action == :register(pointer)
    or step.action == :unregister(pointer)
}

// None of the first `count` steps is missing from the list of a pointer that it changes.
spec fn lists_changes(changes: [List<Size>], body: Body, count: Int) -> Bool {
  changes.size == body.pointers.size
    and count <= body.steps.size
    and every steps in changes {
      every at in steps { at < body.steps.size }
    }
    and every pointer in 0..changes.size {
      every at in 0..count {
        if is_change(body.steps[at], pointer) { changes[pointer].has(at) }
      }
    }
}

spec fn asks_needed(query: Query, body: Body, pointer: Size) -> Bool {
  every at, step in body.steps {
    query.is_start(at) == step.reads.has(pointer)
      and query.is_barrier(at) == rules.overwrites(step, pointer)
  }
}

spec fn asks_unprotected(query: Query, body: Body, pointer: Size) -> Bool {
  every at, step in body.steps {
    query.is_start(at) == (at == 0 or (body.can_run(at) and step.action == :unregister(pointer)))
      and query.is_barrier(at) == (step.action == :register(pointer))
  }
}

spec fn asks_holding(query: Query, body: Body, pointer: Size) -> Bool {
  every at, step in body.steps {
    query.is_start(at)
        == (body.can_run(at)
          and rules.overwrites(step, pointer)
          and step.action != :assign_null(pointer))
      and query.is_barrier(at) == (step.action == :assign_null(pointer))
  }
}

spec fn is_needed_after(needed: Tree, body: Body, pointer: Size, call: Int) -> Bool {
  body.flow.has_node(call)
    and not rules.overwrites(body.steps[call], pointer)
    and any next in body.flow.successors[call] { needed.has(next) }
}

proof fn search_path_leads_to_use(
  needed: Tree,
  body: Body,
  pointer: Size,
  path: [Int],
  call: Int,
  next: Int,
) {
  require is_reversal(needed.graph, body.flow) and asks_needed(needed.query, body, pointer)
  require needed.query.allows(needed.graph, path, next)
  require body.flow.has_edge(call, next) and not rules.overwrites(body.steps[call], pointer)
  claim rules.leads_to_use(body, pointer, (path + [call]).reversed(), call)
}

// `back` sums up the search's path from a use to `next`, the step after the call. `route` turns it
// around, and begins at the call.
proof fn search_route_leads_to_use(
  needed: Tree,
  body: Body,
  pointer: Size,
  back: Route,
  route: Route,
  next: Int,
) {
  require is_reversal(needed.graph, body.flow) and asks_needed(needed.query, body, pointer)
  require any found: Path {
    needed.query.allows(needed.graph, found.nodes, next)
      and back.sums_up(found.nodes, rules.jumps(body))
  }

  require route.landmarks == back.landmarks.reversed() and route.last == back.first
  require body.flow.has_edge(route.first, next) and body.steps[route.first].action is :call(_, _)
  require not rules.overwrites(body.steps[route.first], pointer)
  claim rules.is_route_to_use(body, pointer, route, route.first)

  prove every found: Path {
    if needed.query.allows(needed.graph, found.nodes, next)
        and back.sums_up(found.nodes, rules.jumps(body)) {
      rules.is_route_to_use(body, pointer, route, route.first)
    }
  } by {
    spec backward = found.nodes + [route.first]
    search_path_leads_to_use(needed, body, pointer, found.nodes, route.first, next)
    search.landmarks_reverse(backward, rules.jumps(body))
  }
}

proof fn needed_means_used(needed: Tree, body: Body, pointer: Size, call: Int) {
  require is_reversal(needed.graph, body.flow) and asks_needed(needed.query, body, pointer)
  require every at in 0..body.steps.size {
    needed.has(at) == needed.query.reaches(needed.graph, at)
  }

  require body.flow.has_node(call)
  claim (needed.has(call) and is_needed_after(needed, body, pointer, call))
    == any path: Path { rules.leads_to_use(body, pointer, path.nodes, call) }

  prove every next in body.flow.successors[call] {
    every found: Path {
      if needed.query.allows(needed.graph, found.nodes, next)
          and not rules.overwrites(body.steps[call], pointer) {
        any path: Path { rules.leads_to_use(body, pointer, path.nodes, call) }
      }
    }
  } by {
    search_path_leads_to_use(needed, body, pointer, found.nodes, call, next)
  }

  prove every path: Path {
    if rules.leads_to_use(body, pointer, path.nodes, call) {
      needed.has(call) and is_needed_after(needed, body, pointer, call)
    }
  } by {
    prove needed.query.allows(needed.graph, Path { nodes: path.nodes.reversed() }.nodes, call)
    prove needed.query.allows(
      needed.graph,
      Path { nodes: path.nodes[1..].reversed() }.nodes,
      path.nodes[1],
    )
  }
}

proof fn past_start_is_unprotected(query: Query, body: Body, pointer: Size, run: [Int], end: Int) {
  require asks_unprotected(query, body, pointer) and body.is_run(run, end)
  claim is_past_start(query, run) == not rules.is_registered(body, pointer, run)
  decreases run.size

  if run.size > 1 {
    past_start_is_unprotected(query, body, pointer, run[..run.size - 1], run[run.size - 2])
  }
}

proof fn reached_means_unprotected(query: Query, body: Body, pointer: Size, end: Int) {
  require asks_unprotected(query, body, pointer)
  claim query.reaches(body.flow, end) == any run: Path {
    body.is_run(run.nodes, end) and not rules.is_registered(body, pointer, run.nodes)
  }

  run_shows_it_can_run(body, [0], 0)
  reached_means_past_start(query, body, end)
  prove every run: Path {
    if body.is_run(run.nodes, end) {
      is_past_start(query, run.nodes) == not rules.is_registered(body, pointer, run.nodes)
    }
  } by {
    past_start_is_unprotected(query, body, pointer, run.nodes, end)
  }
}

proof fn past_start_is_holding(query: Query, body: Body, pointer: Size, run: [Int], end: Int) {
  require asks_holding(query, body, pointer) and body.is_run(run, end)
  claim is_past_start(query, run) == rules.holds_object(body, pointer, run)
  decreases run.size

  if run.size > 1 {
    past_start_is_holding(query, body, pointer, run[..run.size - 1], run[run.size - 2])
  }
}

proof fn reached_means_holding(query: Query, body: Body, pointer: Size, end: Int) {
  require asks_holding(query, body, pointer)
  claim query.reaches(body.flow, end) == any run: Path {
    body.is_run(run.nodes, end) and rules.holds_object(body, pointer, run.nodes)
  }

  reached_means_past_start(query, body, end)
  prove every run: Path {
    if body.is_run(run.nodes, end) {
      is_past_start(query, run.nodes) == rules.holds_object(body, pointer, run.nodes)
    }
  } by {
    past_start_is_holding(query, body, pointer, run.nodes, end)
  }
}
