// Why the search finds just the declarations that stand.
part of noreturn

// The search has a flag for each step of a declared body, and has reached each one's entry.
spec fn covers(
  functions: [Function],
  declared: Set<Text>,
  reached: [List<Bool>],
  count: Int,
) -> Bool {
  reached.size == functions.size and count <= functions.size and every id, flags in reached {
    if id < count and declared.has(functions[id].name) and functions[id].body is some(body) {
      flags.size == body.steps.size and flags[0]
    } else {
      flags.is_empty()
    }
  }
}

spec fn is_reached(reached: [List<Bool>], point: Point) -> Bool {
  point.function < reached.size
    and point.at < reached[point.function].size
    and reached[point.function][point.at]
}

// Some run gets to each step that was reached, even if all of `standing` end their paths.
spec fn are_justified(functions: [Function], standing: [Bool], reached: [List<Bool>]) -> Bool {
  every id, function in functions {
    if function.body is some(body) and id < reached.size {
      every at, flag in reached[id] {
        if flag { gets_to(body, standing, at) }
      }
    }
  }
}

// Just declared functions are flagged, and no flag has been cleared that could have stayed.
spec fn keeps_enough(functions: [Function], declared: Set<Text>, standing: [Bool]) -> Bool {
  standing.size == functions.size and every id, function in functions {
    if standing[id] { declared.has(function.name) } else { not stands(functions, declared, id) }
  }
}

// The search has gone on from this step, or will if the declaration of its callee falls.
spec fn is_handled(
  body: Body,
  standing: [Bool],
  reached: [List<Bool>],
  waiting: [List<Point>],
  point: Point,
) -> Bool {
  step = body.steps.get(point.at) else return false
  (step.action is :call(callee, _)
      and standing.get(callee) == true
      and callee < waiting.size
      and waiting[callee].has(point))
    or ((not body.is_return(point.at) or standing.get(point.function) == false)
      and every at in body.flow.successors[point.at] {
        is_reached(reached, Point { function: point.function, at })
      })
}

spec fn are_handled(
  functions: [Function],
  standing: [Bool],
  reached: [List<Bool>],
  waiting: [List<Point>],
  to_do: [Point],
  current: Point?,
) -> Bool {
  every point: Point {
    if is_reached(reached, point)
        and point.function < functions.size
        and functions[point.function].body is some(body) {
      current == point or to_do.has(point) or is_handled(body, standing, reached, waiting, point)
    }
  }
}

spec fn are_among(fewer: [Bool], more: [Bool]) -> Bool {
  fewer.size == more.size and every id, flag in fewer {
    if flag { more[id] }
  }
}

proof fn still_justified(
  functions: [Function],
  fewer: [Bool],
  more: [Bool],
  reached: [List<Bool>],
) {
  require are_among(fewer, more) and are_justified(functions, more, reached)
  claim are_justified(functions, fewer, reached)
}

proof fn gets_to_entry(body: Body, standing: [Bool]) {
  claim gets_to(body, standing, 0)

  prove avoids(body, standing, Path { nodes: [0] }.nodes, 0)
}

proof fn gets_to_next(body: Body, standing: [Bool], from: Int, to: Int) {
  require gets_to(body, standing, from)
    and not ends_at(body, standing, from)
    and body.flow.has_edge(from, to)
  claim gets_to(body, standing, to)

  prove every run: Path {
    if avoids(body, standing, run.nodes, from) { gets_to(body, standing, to) }
  } by {
    prove avoids(body, standing, Path { nodes: run.nodes + [to] }.nodes, to)
  }
}

// A function that gets to a `return` past none of the declarations that could stand doesn't stand.
proof fn returning_one_falls(
  functions: [Function],
  declared: Set<Text>,
  standing: [Bool],
  id: Size,
  at: Size,
) {
  require keeps_enough(functions, declared, standing) and id < functions.size
  require functions[id].body is some(body) and body.is_return(at) and gets_to(body, standing, at)
  claim not stands(functions, declared, id)
}

proof fn run_is_reached(
  functions: [Function],
  standing: [Bool],
  reached: [List<Bool>],
  waiting: [List<Point>],
  id: Size,
  run: [Int],
  at: Size,
) {
  require are_handled(functions, standing, reached, waiting, [], none) and id < functions.size
  require is_reached(reached, Point { function: id, at: 0 })
  require functions[id].body is some(body) and avoids(body, standing, run, at)
  claim is_reached(reached, Point { function: id, at })
  decreases run.size

  if run.size > 1 {
    run_is_reached(
      functions,
      standing,
      reached,
      waiting,
      id,
      run[..run.size - 1],
      run[run.size - 2],
    )
  }
}

// Once there's nothing left to do, the declarations that are left can all stand.
proof fn the_rest_stand(
  functions: [Function],
  declared: Set<Text>,
  standing: [Bool],
  reached: [List<Bool>],
  waiting: [List<Point>],
) {
  require covers(functions, declared, reached, functions.size)
  require keeps_enough(functions, declared, standing)
  require are_handled(functions, standing, reached, waiting, [], none)
  claim can_all_stand(functions, declared, standing)

  prove every id, function in functions {
    every at: Size, run: Path {
      if standing[id] and function.body is some(body) and avoids(body, standing, run.nodes, at) {
        not body.is_return(at)
      }
    }
  } by {
    run_is_reached(functions, standing, reached, waiting, id, run.nodes, at)
  }
}
