// Finds the calls, each with its line, by which a function leads to a collection.
import ./collection { Collection, ends_chain }
import ./pause_rules { calls_unpaused }
import ./program { Program }
import ./unpaused_calls { UnpausedCalls }

// One call of a chain. Its line is in the caller's file.
pub data Link { caller: Size, line: Int, callee: Size }

pub type Chains {
  pub readonly program: read Program,
  pub readonly collection: read Collection,
  call_lines: Map<(Int, Int), Int>,
}
  claim identical(@collection.program, @program) and are_first_calls(@program, @call_lines)

pub fn Chains.new(unpaused: UnpausedCalls, collection: Collection) -> Chains {
  proved require identical(collection.program, unpaused.program)

  Chains { program: unpaused.program, collection, call_lines: first_call_lines(unpaused) }
}

// The calls that lead from a function that may collect down to a collector or an unknown function.
// There are none if it's one of those itself.
pub fn Chains.links_from(self, function: Size) -> List<Link> {
  require function < @collection.may_collect.size and @collection.may_collect[function]
  claim every link in result { is_first_call(@program, link.caller, link.callee, link.line) }
  claim every i, link in result {
    link.caller == if i == 0 { function } else { result[i - 1].callee }
  }

  claim ends_chain(
    @program.functions[if result.last() is some(link) { link.callee } else { function }]
  )

  chain = @collection.chain_from(function)
  List.filled_by(chain.size - 1, i => {
    (caller, callee) = (chain[i], chain[i + 1])
    Link { caller, line: @call_lines[(caller, callee)], callee }
  })
}

// For each caller and callee, the line of the first such call that can run and isn't paused.
fn first_call_lines(unpaused: UnpausedCalls) -> Map<(Int, Int), Int> {
  claim are_first_calls(unpaused.program, result)

  var lines = Map<(Int, Int), Int>()
  for caller, calls in unpaused.by_caller {
    for done, call in calls {
      invariant every i in 0..done { lines.has((caller, calls[i].callee)) }

      if not lines.has((caller, call.callee)) {
        body = unpaused.program.functions[caller].defined_body()
        lines[(caller, call.callee)] = body.steps[call.at].line
      }
    }
  }

  lines
}

spec fn are_first_calls(program: Program, lines: Map<(Int, Int), Int>) -> Bool {
  every (caller, callee), line in lines { is_first_call(program, caller, callee, line) }
}

spec fn is_first_call(program: Program, id: Int, callee: Int, line: Int) -> Bool {
  program.functions.get(id) is some(caller)
    and caller.body is some(body)
    and any at, step in body.steps {
      step.line == line
        and calls_unpaused(caller, at, callee)
        and every earlier in 0..at { not calls_unpaused(caller, earlier, callee) }
    }
}
