// Finds where collection is switched off in one function.
import ./pause_rules as rules
import ./program { Action, Body }
import ./search { Query, Tree }

// Goes forward from the entry and each `resume`, as far as a `pause`.
pub fn search_unpaused(body: Body) -> Tree {
  claim every at in 0..body.steps.size { result.has(at) == rules.runs_unpaused(body, at) }

  var starts = that_can_run(body, steps_that(body, :resume))
  starts.push(0)
  body.flow.search(Query { starts, barriers: steps_that(body, :pause) })
}

fn steps_that(body: Body, action: Action) -> List<Size> {
  var steps = List<Size>()
  for at, step in body.steps {
    if step.action == action { steps.push(at) }
  }

  steps
}

fn that_can_run(body: Body, steps: [Size]) -> List<Size> {
  if steps.is_empty() { return [] }  // Most functions never pause, and needn't pay for a search.
  runs = body.search_from_entry()
  steps.filter(at => runs.has(at))
}
