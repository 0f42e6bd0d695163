// Finds where collection is switched off in one function.
import ./pause_rules as rules
import ./program { Action, Body }
import ./search { Query, Tree }

// Goes forward from the entry and each `resume`, as far as a `pause`.
pub fn search_unpaused(body: Body) -> Tree {
  claim every at in 0..body.steps.size { result.has(at) == rules.runs_unpaused(body, at) }

  var starts = that_can_run(body, steps_that(body, :resume))
  starts.push(0)
  body.flow.search(Query { starts, barriers: steps_that(body, :pause) })
}

// Goes forward from each `pause`, as far as a `resume`.
fn search_paused(body: Body) -> Tree {
  claim every at in 0..body.steps.size { result.has(at) == rules.runs_paused(body, at) }

  starts = that_can_run(body, steps_that(body, :pause))
  body.flow.search(Query { starts, barriers: steps_that(body, :resume) })
}

// The `resume` steps that can run but never have a pause to end, in order.
pub fn stray_resumes(body: Body) -> List<Size> {
  claim every at: Size { result.has(at) == rules.is_stray_resume(body, at) }

  resumes = that_can_run(body, steps_that(body, :resume))
  if resumes.is_empty() { return [] }
  paused = search_paused(body)
  backward = body.flow.reversed()
  resumes.filter(at => not backward.successors[at].any(from => paused.has(from)))
}

fn steps_that(body: Body, action: Action) -> List<Size> {
  var steps = List<Size>()
  for at, step in body.steps {
    if step.action == action { steps.push(at) }
  }

  steps
}

fn that_can_run(body: Body, steps: [Size]) -> List<Size> {
  if steps.is_empty() { return [] }  // Most functions never pause, and needn't pay for a search.
  runs = body.search_from_entry()
  steps.filter(at => runs.has(at))
}
