// Why the two searches find just what pause_rules says about runs.
part of pauses

spec fn asks_unpaused(query: Query, body: Body) -> Bool {
  every at, step in body.steps {
    query.is_start(at) == (at == 0 or (body.can_run(at) and step.action is :resume))
      and query.is_barrier(at) == (step.action is :pause)
  }
}

spec fn asks_paused(query: Query, body: Body) -> Bool {
  every at, step in body.steps {
    query.is_start(at) == (body.can_run(at) and step.action is :pause)
      and query.is_barrier(at) == (step.action is :resume)
  }
}

proof fn past_start_is_unpaused(query: Query, body: Body, run: [Int], end: Int) {
  require asks_unpaused(query, body) and body.is_run(run, end)
  claim is_past_start(query, run) == not rules.is_paused(body, run)
  decreases run.size

  if run.size > 1 {
    past_start_is_unpaused(query, body, run[..run.size - 1], run[run.size - 2])
  }
}

proof fn reached_means_unpaused(query: Query, body: Body, end: Int) {
  require asks_unpaused(query, body)
  claim query.reaches(body.flow, end) == rules.runs_unpaused(body, end)

  run_shows_it_can_run(body, [0], 0)
  reached_means_past_start(query, body, end)
  prove every run: Path {
    if body.is_run(run.nodes, end) {
      is_past_start(query, run.nodes) == not rules.is_paused(body, run.nodes)
    }
  } by {
    past_start_is_unpaused(query, body, run.nodes, end)
  }
}

proof fn past_start_is_paused(query: Query, body: Body, run: [Int], end: Int) {
  require asks_paused(query, body) and body.is_run(run, end)
  claim is_past_start(query, run) == rules.is_paused(body, run)
  decreases run.size

  if run.size > 1 {
    past_start_is_paused(query, body, run[..run.size - 1], run[run.size - 2])
  }
}

proof fn reached_means_paused(query: Query, body: Body, end: Int) {
  require asks_paused(query, body)
  claim query.reaches(body.flow, end) == rules.runs_paused(body, end)

  reached_means_past_start(query, body, end)
  prove every run: Path {
    if body.is_run(run.nodes, end) {
      is_past_start(query, run.nodes) == rules.is_paused(body, run.nodes)
    }
  } by {
    past_start_is_paused(query, body, run.nodes, end)
  }
}
