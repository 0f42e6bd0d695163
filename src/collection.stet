// Works out which functions can lead to a collection, and by which calls.
import ./pause_rules { calls_unpaused }
import ./program { Function, Program }
import ./search { Graph, Path, Query, Tree }
import ./unpaused_calls { UnpausedCalls }

// Whether a call of this function counts as a collection, whatever it calls in turn.
pub spec fn ends_chain(function: Function) -> Bool {
  function.declared == :collector or (function.body is none and function.declared != :nogc)
}

// A call that's paused, or that no run gets to, doesn't count.
pub spec fn calls(caller: Function, callee: Int) -> Bool {
  caller.body is some(body) and any at in 0..body.steps.size { calls_unpaused(caller, at, callee) }
}

// Whether each function calls the next, from `first` down to a collector or an unknown function.
pub spec fn is_chain(program: Program, chain: [Int], first: Int) -> Bool {
  chain.size > 0
    and every id in chain { 0 <= id < program.functions.size }
    and chain[0] == first
    and every i in 1..chain.size { calls(program.functions[chain[i - 1]], chain[i]) }
    and ends_chain(program.functions[chain[chain.size - 1]])
}

pub spec fn leads_to_collection(program: Program, function: Int) -> Bool {
  any chain: Path { is_chain(program, chain.nodes, function) }
}

pub type Collection {
  pub readonly program: ProofOnly<Program>,
  pub readonly may_collect: List<Bool>,  // Has a flag for each function.
  from_collectors: Tree,
  from_unknowns: Tree,
}
  claim @may_collect.size == @program.functions.size
  claim searches_callers(@program, @from_collectors) and searches_callers(@program, @from_unknowns)
  claim every id, flag in @may_collect {
    flag == (@from_collectors.has(id) or @from_unknowns.has(id))
  }

pub fn Collection.of(unpaused: UnpausedCalls) -> Collection {
  claim identical(result.program, unpaused.program)
  claim every id in 0..unpaused.program.functions.size {
    result.may_collect[id] == leads_to_collection(unpaused.program, id)
  }

  program = unpaused.program
  var collectors = List<Size>(), unknowns = List<Size>()
  for id, function in program.functions {
    invariant every other in 0..id {
      if ends_chain(program.functions[other]) { collectors.has(other) or unknowns.has(other) }
    }

    match function.declared {
      some(:collector) => collectors.push(id)
      some(:nogc) => {}
      some(:needs_pause) | none => if function.body is none { unknowns.push(id) }
    }
  }

  callers = call_graph(unpaused).reversed()
  from_collectors = callers.search(Query { starts: collectors })
  from_unknowns = callers.search(Query { starts: unknowns })
  may_collect =
    List.filled_by(program.functions.size, id => from_collectors.has(id) or from_unknowns.has(id))
  prove every id in 0..program.functions.size {
    if may_collect[id] { leads_to_collection(program, id) }
  } by {
    found_has_chain(program, from_collectors, id)
    found_has_chain(program, from_unknowns, id)
  }

  prove every id in 0..program.functions.size {
    every chain: Path {
      if is_chain(program, chain.nodes, id) { may_collect[id] }
    }
  } by {
    chain_is_found(program, from_collectors, chain.nodes, id)
    chain_is_found(program, from_unknowns, chain.nodes, id)
  }

  Collection { program: proof_only(program), may_collect, from_collectors, from_unknowns }
}

// A shortest chain to a collector, or if there's none, to an unknown function.
pub fn Collection.chain_from(self, function: Size) -> List<Int> {
  proved require function < @may_collect.size and @may_collect[function]
  claim is_chain(@program, result, function)

  tree = if @from_collectors.has(function) { @from_collectors } else { @from_unknowns }
  path = tree.path_to(function)
  path.reversed()
}

fn call_graph(unpaused: UnpausedCalls) -> Graph {
  claim result.successors.size == unpaused.program.functions.size
  claim every id, caller in unpaused.program.functions {
    every callee in 0..unpaused.program.functions.size {
      result.has_edge(id, callee) == calls(caller, callee)
    }
  }

  Graph { successors: unpaused.by_caller.map(made => made.map(call => call.callee)) }
}

// Whether this search went from callees to their callers, starting where chains end.
spec fn searches_callers(program: Program, tree: Tree) -> Bool {
  tree.graph.successors.size == program.functions.size
    and tree.query.barriers.size == 0
    and every start in tree.query.starts {
      start < program.functions.size and ends_chain(program.functions[start])
    }
    and every id, caller in program.functions {
      every callee in 0..program.functions.size {
        tree.graph.has_edge(callee, id) == calls(caller, callee)
      }
    }
}

proof fn path_is_chain(program: Program, tree: Tree, path: [Int], function: Int) {
  require searches_callers(program, tree) and tree.query.allows(tree.graph, path, function)
  claim is_chain(program, path.reversed(), function)
}

proof fn found_has_chain(program: Program, tree: Tree, function: Int) {
  require searches_callers(program, tree)
  claim if tree.query.reaches(tree.graph, function) { leads_to_collection(program, function) }

  prove every path: Path {
    if tree.query.allows(tree.graph, path.nodes, function) {
      leads_to_collection(program, function)
    }
  } by {
    path_is_chain(program, tree, path.nodes, function)
  }
}

proof fn chain_is_found(program: Program, tree: Tree, chain: [Int], function: Int) {
  require searches_callers(program, tree) and is_chain(program, chain, function)
  claim if tree.query.is_start(chain[chain.size - 1]) { tree.query.reaches(tree.graph, function) }

  if tree.query.is_start(chain[chain.size - 1]) {
    prove tree.query.allows(tree.graph, Path { nodes: chain.reversed() }.nodes, function)
  }
}

pub proof fn caller_leads_to_collection(program: Program, caller: Int, callee: Int) {
  require 0 <= caller < program.functions.size and calls(program.functions[caller], callee)
  require leads_to_collection(program, callee)
  claim leads_to_collection(program, caller)

  prove every chain: Path {
    if is_chain(program, chain.nodes, callee) { leads_to_collection(program, caller) }
  } by {
    prove is_chain(program, Path { nodes: [caller] + chain.nodes }.nodes, caller)
  }
}
