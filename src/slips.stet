// Finds the likely slips in an export, each of which could hide a hazard and gets a warning.
import ./program { Body }

// The first `return` that can run.
pub fn first_return(body: Body) -> Size? {
  claim if result is some(at) { body.is_return(at) and body.can_run(at) }
  claim every at in 0..(result else body.steps.size) {
    not (body.is_return(at) and body.can_run(at))
  }

  runs = body.search_from_entry()
  for at in 0..body.steps.size {
    if body.returns_at(at) and runs.has(at) { return at }
  }

  none
}
