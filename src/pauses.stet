// Finds where collection is switched off in one function.
import ./hazard_rules { jumps }
import ./pause_rules as rules
import ./program { Action, Body, is_past_start, reached_means_past_start, run_shows_it_can_run }
import ./search { Path, Query, Route, Routes, Tree }

part proofs/pauses

// The steps that runs get to with a pause in force, and without one. A step may be in both.
pub type Pauses { pub readonly body: read Body, paused: Tree, unpaused: Routes }
  claim every at in 0..@body.steps.size {
    @paused.has(at) == rules.runs_paused(@body, at)
      and @unpaused.tree.has(at) == rules.runs_unpaused(@body, at)
  }

  claim @unpaused.tree.graph == @body.flow and asks_unpaused(@unpaused.tree.query, @body)
  claim @unpaused.is_landmark == jumps(@body)

pub fn Pauses.of(body: Body) -> Pauses {
  claim result.body == body

  Pauses {
    body,
    paused: search_paused(body),
    unpaused: Routes.new(search_unpaused(body), body.jump_flags()),
  }
}

pub fn Pauses.can_be_paused(self, at: Size) -> Bool {
  proved require at < @body.steps.size
  claim result == rules.runs_paused(@body, at)

  @paused.has(at)
}

pub fn Pauses.can_be_unpaused(self, at: Size) -> Bool {
  proved require at < @body.steps.size
  claim result == rules.runs_unpaused(@body, at)

  @unpaused.tree.has(at)
}

// Sums up a shortest path to the call from where collection is on. Its landmarks are its jumps.
pub fn Pauses.unpaused_route(self, call: Size) -> Route {
  proved require call < @body.steps.size and rules.runs_unpaused(@body, call)
  claim rules.is_unpaused_route(@body, result, call)

  @unpaused.to(call)
}

// Goes forward from the entry and each `resume`, as far as a `pause`.
pub fn search_unpaused(body: Body) -> Tree {
  claim result.graph == body.flow and asks_unpaused(result.query, body)
  claim every at in 0..body.steps.size { result.has(at) == rules.runs_unpaused(body, at) }

  var starts = body.that_can_run(steps_that(body, :resume))
  starts.push(0)
  query = Query { starts, barriers: steps_that(body, :pause) }
  prove asks_unpaused(query, body)
  prove every at in 0..body.steps.size {
    query.reaches(body.flow, at) == rules.runs_unpaused(body, at)
  } by {
    reached_means_unpaused(query, body, at)
  }

  body.flow.search(query)
}

// Goes forward from each `pause`, as far as a `resume`.
fn search_paused(body: Body) -> Tree {
  claim every at in 0..body.steps.size { result.has(at) == rules.runs_paused(body, at) }

  starts = body.that_can_run(steps_that(body, :pause))
  query = Query { starts, barriers: steps_that(body, :resume) }
  prove every at in 0..body.steps.size {
    query.reaches(body.flow, at) == rules.runs_paused(body, at)
  } by {
    reached_means_paused(query, body, at)
  }

  body.flow.search(query)
}

// The `resume` steps that can run but never have a pause to end, in order.
pub fn stray_resumes(body: Body) -> List<Size> {
  claim every at in result { rules.is_stray_resume(body, at) }
  claim every at in 0..body.steps.size {
    if rules.is_stray_resume(body, at) { result.has(at) }
  }

  resumes = body.that_can_run(steps_that(body, :resume))

  // Without this step, the proof only just passes.
  prove every at in 0..body.steps.size {
    if rules.is_stray_resume(body, at) { resumes.has(at) }
  }

  if resumes.is_empty() { return [] }
  paused = search_paused(body)
  backward = body.flow.reversed()

  prove every at in resumes {
    backward.successors[at].any(from => paused.has(from)) == not rules.is_stray_resume(body, at)
  }

  resumes.filter(at => not backward.successors[at].any(from => paused.has(from)))
}

fn steps_that(body: Body, action: Action) -> List<Size> {
  claim every at in result { at < body.steps.size and body.steps[at].action == action }
  claim every at, step in body.steps {
    if step.action == action { result.has(at) }
  }

  var steps = List<Size>()
  for at, step in body.steps {
    if step.action == action { steps.push(at) }
  }

  steps
}
