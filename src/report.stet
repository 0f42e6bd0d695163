// Checks every function of a program, and words what it finds.
import ./collection { Collection }
import ./hazards { Checker, Hazards }
import ./program { Body, Function, Program }

// Passes the report to `write` a piece at a time, and returns the number of hazards.
pub fn write_report<E>(program: Program, write: fn(Str) fails E) -> Int {
  collection = Collection.of(program)
  chains = Chains { program, collection, call_lines: first_call_lines(program) }
  defined = defined_in_order(program)
  var hazard_count = 0
  for id in defined {
    function = program.functions[id]
    body = body_of(function)
    if not collection.may_collect[id] { continue }
    if function.declared == :nogc { write(chains.describe_wrong_declaration(id)) }

    checker = Checker.new(body)
    for pointer in 0..body.pointers.size {
      found = checker.find(pointer, collection.may_collect) else continue
      for call in found.calls {
        write(describe_hazard(chains, function, found, call))
        hazard_count += 1
      }
    }
  }

  write(summary(hazard_count, defined.size, defined.count(id => collection.may_collect[id])))
  hazard_count
}

fn summary(hazard_count: Int, function_count: Int, collecting_count: Int) -> Text {
  hazards = hazard_count.with_noun("hazard", "hazards")
  functions = function_count.with_noun("function", "functions")
  "{hazards} in {functions}, of which {collecting_count.with_commas()} may collect\n"
}

fn defined_in_order(program: Program) -> List<Size> {
  var ids = List<Size>()
  for id, function in program.functions {
    if function.body is not none { ids.push(id) }
  }

  ids.sort_by(id => {
    body = body_of(program.functions[id])
    (body.file[..], body.steps[0].line)
  })

  ids
}

fn body_of(function: Function) -> read Body {
  function.body else panic("only a defined function is checked, or makes calls")
}

fn describe_hazard(chains: Chains, function: Function, found: Hazards, call: Size) -> Text {
  proved require found.calls.has(call)

  body = found.body
  step = body.steps[call]
  :call(callee, _) = step.action else panic("a hazard is at a call")
  pointer = body.pointers[found.pointer]
  held = "`{pointer}` is held across a call to {chains.program.functions[callee].name}"
  to_use = found.path_to_use(call)
  to_call = found.unprotected_path(call)
  since = if to_call[0] == 0 { "entry" } else { "line {body.steps[to_call[0]].line}" }
  """
    {body.file}:{step.line}: hazard in {function.name}: {held}
      unprotected since {since}: {describe_path(body, to_call)}
      used later at line {body.steps[to_use[to_use.size - 1]].line}: {describe_path(body, to_use)}
    {chains.describe(function, step.line, callee)}

    """
}

// Names the block that the path begins in, and each block that it jumps to.
fn describe_path(body: Body, path: [Int]) -> Text {
  var text = copy body.labels[body.steps[path[0]].block]
  for i in 1..path.size {
    if body.steps[path[i - 1]].action is :jump {
      text.add(" -> {body.labels[body.steps[path[i]].block]}")
    }
  }

  text
}

// What it takes to show the calls that lead to a collection.
type Chains { program: read Program, collection: read Collection, call_lines: Map<(Int, Int), Int> }

// For each caller and callee, the line of the first such call that can run.
fn first_call_lines(program: Program) -> Map<(Int, Int), Int> {
  var lines = Map<(Int, Int), Int>()
  for caller, function in program.functions {
    body = function.body else continue
    runs = body.search_from_entry()
    for at, step in body.steps {
      if runs.has(at) and step.action is :call(callee, _) and not lines.has((caller, callee)) {
        lines[(caller, callee)] = step.line
      }
    }
  }

  lines
}

// Lists a call of a function that may collect, and the calls that lead on from there.
fn Chains.describe(self, caller: Function, line: Int, callee: Size) -> Text {
  require callee < @collection.may_collect.size and @collection.may_collect[callee]

  chain = @collection.chain_from(callee)
  var text = "  calls that lead to a collection:\n"
  text.add(describe_call(caller, line, @program.functions[callee]))
  for i in 1..chain.size {
    next_line = @call_lines[(chain[i - 1], chain[i])]
    text.add("\n")
    text.add(
      describe_call(@program.functions[chain[i - 1]], next_line, @program.functions[chain[i]])
    )
  }

  is_collector = @program.functions[chain[chain.size - 1]].declared == :collector
  ending = if is_collector { "the collector" } else { "which is unknown and assumed to collect" }
  "{text}, {ending}\n"
}

fn Chains.describe_wrong_declaration(self, id: Size) -> Text {
  require id < @collection.may_collect.size and @collection.may_collect[id]

  function = @program.functions[id]
  body = body_of(function)
  callee = @collection.chain_from(id)[1]
  warning = "{function.name} is declared `nogc`, but its body may collect"
  """
    {body.file}:{body.steps[0].line}: warning: {warning}
    {@describe(function, @call_lines[(id, callee)], callee)}

    """
}

fn describe_call(caller: Function, line: Int, callee: Function) -> Text {
  "    {body_of(caller).file}:{line}: {caller.name} calls {callee.name}"
}
