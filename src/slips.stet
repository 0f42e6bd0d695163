// Finds the likely slips in an export, each of which could hide a hazard and gets a warning.
import ./hazard_rules { overwrites }
import ./program { Body, Program }
import ./search { Tree }

// A slip in one function. It gives steps and pointers by their positions in the body.
pub type Slip =
  | wrong_nogc
  | wrong_noreturn(first_return: Size)
  | unfilled_pointer(pointer: Size, first_use: Size)
  | callee_named_like_variable(call: Size)

// A defined function's slips, in the order that they're reported. Most functions have none.
pub fn find_in(program: Program, id: Size, may_collect: Bool) -> List<Slip> {
  function = program.functions[id]
  body = function.defined_body()
  var slips = List<Slip>()
  if function.declared == :nogc and may_collect { slips.push(:wrong_nogc) }
  if program.declared_noreturn.has(function.name) and first_return(body) is some(at) {
    slips.push(:wrong_noreturn(at))
  }

  for pointer, use in first_unfilled_uses(body) {
    if use is some(at) { slips.push(:unfilled_pointer(pointer, at)) }
  }

  for at in calls_named_like_variables(body) { slips.push(:callee_named_like_variable(at)) }
  slips
}

// The first `return` that can run.
fn first_return(body: Body) -> Size? {
  claim if result is some(at) { body.is_return(at) and body.can_run(at) }
  claim every at in 0..(result else body.steps.size) {
    not (body.is_return(at) and body.can_run(at))
  }

  runs = body.search_from_entry()
  for at in 0..body.steps.size {
    if body.returns_at(at) and runs.has(at) { return at }
  }

  none
}

// For each pointer, the first step that uses it, if it's never given an object. A parameter is
// given one by the steps that stand for the caller.
fn first_unfilled_uses(body: Body) -> List<Size?> {
  claim result.size == body.pointers.size
  claim every pointer, use in result {
    if is_filled(body, pointer, body.steps.size) {
      use is none
    } else {
      is_first_use(body, pointer, use, body.steps.size)
    }
  }

  if body.pointers.is_empty() { return [] }
  runs = body.search_from_entry()
  var uses = find_first_uses(body, runs)
  for at, step in body.steps {
    invariant every pointer, use in uses {
      if is_filled(body, pointer, at) {
        use is none
      } else {
        is_first_use(body, pointer, use, body.steps.size)
      }
    }

    if runs.has(at) and step.action is :assign(pointer) | :call(_, some(pointer)) {
      uses[pointer] = none
    }
  }

  uses
}

// The calls by name that can run, and whose callee has the name of a variable, in order.
fn calls_named_like_variables(body: Body) -> List<Size> {
  claim every at in result { at < body.steps.size }
  claim every at, step in body.steps {
    result.has(at) == (step.callee_named_like_variable and body.can_run(at))
  }

  var calls = List<Size>()
  for at, step in body.steps {
    invariant every call in calls { call < at }
    invariant every i in 0..at { calls.has(i) == body.steps[i].callee_named_like_variable }

    if step.callee_named_like_variable { calls.push(at) }
  }

  body.that_can_run(calls)
}

fn find_first_uses(body: Body, runs: Tree) -> List<Size?> {
  proved require every at in 0..body.steps.size { runs.has(at) == body.can_run(at) }
  claim result.size == body.pointers.size
  claim every pointer, use in result { is_first_use(body, pointer, use, body.steps.size) }

  var uses = List<Size?>.filled(body.pointers.size, none)
  for at, step in body.steps {
    if not runs.has(at) { continue }
    for done, pointer in step.reads {
      invariant every other, use in uses {
        is_first_use(body, other, use, at + 1)
          or (is_first_use(body, other, use, at)
            and use is none
            and not step.reads[..done].has(other))
      }

      if uses[pointer] is none { uses[pointer] = at }
    }
  }

  uses
}

spec fn is_use(body: Body, pointer: Size, at: Int) -> Bool {
  body.steps.get(at) is some(step) and step.reads.has(pointer) and body.can_run(at)
}

// Whether `use` is the pointer's first that can run, or is none and the first `count` steps have
// none.
spec fn is_first_use(body: Body, pointer: Size, use: Size?, count: Int) -> Bool {
  (if use is some(at) { is_use(body, pointer, at) })
    and every earlier in 0..(use else count) { not is_use(body, pointer, earlier) }
}

// Whether one of the first `count` steps can run, and assigns the pointer more than a plain `null`.
spec fn is_filled(body: Body, pointer: Size, count: Int) -> Bool {
  any at in 0..count {
    body.steps.get(at) is some(step)
      and overwrites(step, pointer)
      and step.action != :assign_null(pointer)
      and body.can_run(at)
  }
}
