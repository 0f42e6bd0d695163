// Finds the calls that can run and aren't paused. The call graph, the lines that chains show and
// the errors all come from these.
import ./pause_rules { calls_unpaused, lacks_pause }
import ./pauses { search_unpaused }
import ./program { Function, Program }

// `at` is the caller's step.
pub data Call { at: Size, callee: Size }

pub type UnpausedCalls {
  pub readonly program: read Program,
  pub readonly by_caller: List<List<Call>>,
}
  claim @by_caller.size == @program.functions.size
  claim every id, calls in @by_caller { are_calls_of(@program.functions[id], calls) }

pub fn UnpausedCalls.of(program: Program) -> UnpausedCalls {
  claim identical(result.program, program)

  UnpausedCalls { program, by_caller: program.functions.map(function => calls_of(function)) }
}

// The steps of this function that call a `needs_pause` function and aren't paused, in order.
pub fn UnpausedCalls.lacking_pause(self, id: Size) -> List<Size> {
  proved require id < @program.functions.size
  claim every call: Size { result.has(call) == lacks_pause(@program, id, call) }

  @by_caller[id]
    .filter(call => @program.functions[call.callee].declared == :needs_pause)
    .map(call => call.at)
}

fn calls_of(function: Function) -> List<Call> {
  claim are_calls_of(function, result)

  if function.declared == :needs_pause { return [] }
  body = function.body else return []
  unpaused = search_unpaused(body)
  var calls = List<Call>()
  for at, step in body.steps {
    if unpaused.has(at) and step.action is :call(callee, _) { calls.push(Call { at, callee }) }
  }

  calls
}

// Whether these are just the function's unpaused calls, in the order of their steps.
pub spec fn are_calls_of(function: Function, calls: [Call]) -> Bool {
  (every call in calls { calls_unpaused(function, call.at, call.callee) })
    and every at: Size, callee: Size {
      if calls_unpaused(function, at, callee) { calls.has(Call { at, callee }) }
    }
    and every i in 0..calls.size {
      every j in 0..i { calls[j].at < calls[i].at }
    }
}
