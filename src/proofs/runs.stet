// Why a forward search of a function's steps finds what holds at the end of some run.
part of program

// Whether the run has passed one of the query's starts, and no barrier since.
pub spec fn is_past_start(query: Query, run: [Int]) -> Bool {
  last = run.last() else return false
  query.is_start(last) or (not query.is_barrier(last) and is_past_start(query, run[..run.size - 1]))
}

proof fn past_start_is_reached(query: Query, body: Body, run: [Int], end: Int) {
  require body.is_run(run, end) and is_past_start(query, run)
  claim query.reaches(body.flow, end)
  decreases run.size

  if query.is_start(end) {
    prove query.allows(body.flow, Path { nodes: [end] }.nodes, end)
  } else {
    past_start_is_reached(query, body, run[..run.size - 1], run[run.size - 2])
    prove every path: Path {
      if query.allows(body.flow, path.nodes, run[run.size - 2]) { query.reaches(body.flow, end) }
    } by {
      prove query.allows(body.flow, Path { nodes: path.nodes + [end] }.nodes, end)
    }
  }
}

proof fn reached_is_past_start(query: Query, body: Body, path: [Int], end: Int) {
  require query.allows(body.flow, path, end) and body.can_run(path[0])
  claim any run: Path {
    body.is_run(run.nodes, end) and is_past_start(query, run.nodes)
  }

  decreases path.size

  if path.size > 1 {
    reached_is_past_start(query, body, path[..path.size - 1], path[path.size - 2])
    prove every before: Path {
      if body.is_run(before.nodes, path[path.size - 2]) and is_past_start(query, before.nodes) {
        any run: Path {
          body.is_run(run.nodes, end) and is_past_start(query, run.nodes)
        }
      }
    } by {
      spec longer = Path { nodes: before.nodes + [end] }
      prove body.is_run(longer.nodes, end) and is_past_start(query, longer.nodes)
    }
  }
}

pub proof fn reached_means_past_start(query: Query, body: Body, end: Int) {
  require every at in 0..body.steps.size {
    if query.is_start(at) { body.can_run(at) }
  }

  claim query.reaches(body.flow, end) == any run: Path {
    body.is_run(run.nodes, end) and is_past_start(query, run.nodes)
  }

  prove every run: Path {
    if body.is_run(run.nodes, end) and is_past_start(query, run.nodes) {
      query.reaches(body.flow, end)
    }
  } by {
    past_start_is_reached(query, body, run.nodes, end)
  }

  prove every path: Path {
    if query.allows(body.flow, path.nodes, end) {
      any run: Path {
        body.is_run(run.nodes, end) and is_past_start(query, run.nodes)
      }
    }
  } by {
    reached_is_past_start(query, body, path.nodes, end)
  }
}

pub proof fn run_shows_it_can_run(body: Body, run: [Int], end: Int) {
  require body.is_run(run, end)
  claim body.can_run(end)
}
