// Finds the calls, each with its line, by which a function leads to a collection.
import ./collection { Collection }
import ./pause_rules { calls_unpaused }
import ./pauses { search_unpaused }
import ./program { Function, Program }

// One call of a chain. Its line is in the caller's file.
pub data Link { caller: Size, line: Int, callee: Size }

pub type Chains {
  pub readonly program: read Program,
  pub readonly collection: read Collection,
  call_lines: Map<(Int, Int), Int>,
}

pub fn Chains.new(program: Program, collection: Collection) -> Chains {
  Chains { program, collection, call_lines: first_call_lines(program) }
}

// The calls that lead from a function that may collect down to a collector or an unknown function.
// There are none if it's one of those itself.
pub fn Chains.links_from(self, function: Size) -> List<Link> {
  require function < @collection.may_collect.size and @collection.may_collect[function]

  chain = @collection.chain_from(function)
  List.filled_by(chain.size - 1, i => {
    (caller, callee) = (chain[i], chain[i + 1])
    Link { caller, line: @call_lines[(caller, callee)], callee }
  })
}

// For each caller and callee, the line of the first such call that can run and isn't paused.
fn first_call_lines(program: Program) -> Map<(Int, Int), Int> {
  claim every (caller, callee), line in result {
    0 <= caller < program.functions.size and is_first_call(program.functions[caller], callee, line)
  }

  var lines = Map<(Int, Int), Int>()
  for caller, function in program.functions {
    if function.declared == :needs_pause { continue }
    body = function.body else continue
    unpaused = search_unpaused(body)
    for at, step in body.steps {
      invariant every earlier in 0..at {
        if body.steps[earlier].action is :call(callee, _)
            and calls_unpaused(function, earlier, callee) {
          lines.has((caller, callee))
        }
      }

      if unpaused.has(at) and step.action is :call(callee, _) and not lines.has((caller, callee)) {
        lines[(caller, callee)] = step.line
      }
    }
  }

  lines
}

spec fn is_first_call(caller: Function, callee: Int, line: Int) -> Bool {
  caller.body is some(body) and any at, step in body.steps {
    step.line == line
      and calls_unpaused(caller, at, callee)
      and every earlier in 0..at { not calls_unpaused(caller, earlier, callee) }
  }
}
