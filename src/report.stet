// Checks every function of a program, and words what it finds.
import ./chains { Chains, Link }
import ./collection { Collection, leads_to_collection }
import ./completeness
import ./hazard_rules as rules
import ./hazards { Checker, Hazards }
import ./pause_rules { has_its_pauses, lacks_pause, runs_unpaused }
import ./pauses { Pauses, calls_lacking_pause }
import ./program { Body, Function, Program }
import ./search { Route }
import ./slips { Slip }

// An error is a call that needs a pause and isn't paused.
pub data Counts { hazards: Size = 0, errors: Size = 0 }

// Passes the report to `write` a piece at a time.
pub fn write_report<E>(program: Program, write: fn(Str) fails E) -> Counts {
  // Every hazard is written, of every pointer in every function.
  claim if succeeds {
    every id in 0..program.functions.size {
      every pointer: Size, call: Size {
        if rules.has_hazard(program, id, pointer, call) { is_written(program, id, pointer, call) }
      }
    }
  }

  // Nothing else is called a hazard.
  claim before write_hazard(id: id, found: found, call: call) {
    rules.has_hazard(program, id, found.pointer, call)
  }

  claim if succeeds {
    result.hazards == write_hazard.calls.size and put never failed
  }

  claim if succeeds { (result.hazards == 0) == rules.is_hazard_free(program) }

  // The same goes for errors.
  claim if succeeds {
    every id in 0..program.functions.size {
      every call: Size {
        if lacks_pause(program, id, call) { is_error_written(program, id, call) }
      }
    }
  }

  claim before write_error(id: id, call: call) { lacks_pause(program, id, call) }
  claim if succeeds { result.errors == write_error.calls.size }
  claim if succeeds { (result.errors == 0) == has_its_pauses(program) }

  write_missing_names(program, write)
  collection = Collection.of(program)
  chains = Chains.new(program, collection)
  defined = defined_in_order(program)
  var hazard_count: Size = 0, error_count: Size = 0
  prove collection.may_collect == rules.collecting(program)
  for done, id in defined {
    invariant hazard_count == write_hazard.calls.size and put never failed
    invariant (hazard_count == 0) == every i in 0..done {
      every pointer: Size, call: Size { not rules.has_hazard(program, defined[i], pointer, call) }
    }

    invariant every i in 0..done {
      every pointer: Size, call: Size {
        if rules.has_hazard(program, defined[i], pointer, call) {
          is_written(program, defined[i], pointer, call)
        }
      }
    }

    invariant error_count == write_error.calls.size
    invariant (error_count == 0) == every i in 0..done {
      every call: Size { not lacks_pause(program, defined[i], call) }
    }

    invariant every i in 0..done {
      every call: Size {
        if lacks_pause(program, defined[i], call) { is_error_written(program, defined[i], call) }
      }
    }

    prove every pointer: Size, call: Size {
      if rules.has_hazard(program, id, pointer, call) { leads_to_collection(program, id) }
    } by {
      rules.hazard_means_collection(program, id, pointer, call)
    }

    write_slips_in(chains, id, write)
    error_count += write_errors_in(program, id, write)
    if collection.may_collect[id] { hazard_count += write_hazards_in(chains, id, write) }
  }

  counts = Counts { hazards: hazard_count, errors: error_count }
  put(summary(counts, defined.size, defined.count(id => collection.may_collect[id])), write)
  counts
}

fn write_missing_names<E>(program: Program, write: fn(Str) fails E) {
  claim if succeeds { put never failed }

  for id in completeness.find_missing(program, :needs_pause) {
    put(describe_missing_name(program.functions[id]), write)
  }
}

fn write_slips_in<E>(chains: Chains, id: Size, write: fn(Str) fails E) {
  claim if succeeds { put never failed }

  for slip in slips.find_in(chains.program, id, chains.collection.may_collect[id]) {
    put(describe_slip(chains, id, slip), write)
  }
}

// Returns the number of errors.
fn write_errors_in<E>(program: Program, id: Size, write: fn(Str) fails E) -> Size {
  proved require id < program.functions.size
  claim if succeeds {
    every call: Size {
      if lacks_pause(program, id, call) { is_error_written(program, id, call) }
    }
  }

  claim before write_error(id: function, call: call) {
    function == id and lacks_pause(program, id, call)
  }

  claim if succeeds { result == write_error.calls.size and put never failed }
  claim if succeeds {
    (result == 0) == every call: Size { not lacks_pause(program, id, call) }
  }

  calls = calls_lacking_pause(program, id)
  if calls.is_empty() { return 0 }
  pauses = Pauses.of(program.functions[id].defined_body())
  for done, call in calls {
    invariant done == write_error.calls.size and put never failed

    write_error(program, id, pauses, call, write)
  }

  calls.size
}

fn write_error<E>(program: Program, id: Size, pauses: Pauses, call: Size, write: fn(Str) fails E) {
  proved require lacks_pause(program, id, call)
  proved require program.functions[id].body is some(body) and body == pauses.body
  claim if succeeds { is_error_written(program, id, call) and put never failed }

  put(describe_error(program, program.functions[id], pauses, call), write)
}

// Returns the number of hazards.
fn write_hazards_in<E>(chains: Chains, id: Size, write: fn(Str) fails E) -> Size {
  proved require chains.collection.may_collect == rules.collecting(chains.program)
  proved require id < chains.program.functions.size
    and chains.program.functions[id].declared != :needs_pause
  claim if succeeds {
    every pointer: Size, call: Size {
      if rules.has_hazard(chains.program, id, pointer, call) {
        is_written(chains.program, id, pointer, call)
      }
    }
  }

  claim before write_hazard(id: function, found: found, call: call) {
    function == id and rules.has_hazard(chains.program, id, found.pointer, call)
  }

  claim if succeeds { result == write_hazard.calls.size and put never failed }
  claim if succeeds {
    (result == 0)
      == every pointer: Size, call: Size { not rules.has_hazard(chains.program, id, pointer, call) }
  }

  body = chains.program.functions[id].defined_body()
  checker = Checker.new(body)
  var hazard_count: Size = 0
  for pointer in 0..body.pointers.size {
    invariant hazard_count == write_hazard.calls.size and put never failed
    invariant (hazard_count == 0) == every earlier: Size, call: Size {
      not (earlier < pointer and rules.has_hazard(chains.program, id, earlier, call))
    }

    invariant every earlier: Size, call: Size {
      if earlier < pointer and rules.has_hazard(chains.program, id, earlier, call) {
        is_written(chains.program, id, earlier, call)
      }
    }

    found = checker.find(pointer, chains.collection.may_collect) else continue
    for done, call in found.calls {
      invariant hazard_count == write_hazard.calls.size and put never failed

      invariant every i in 0..done { is_written(chains.program, id, pointer, found.calls[i]) }

      write_hazard(chains, id, checker, found, call, write)
      hazard_count += 1
    }
  }

  hazard_count
}

fn write_hazard<E>(
  chains: Chains,
  id: Size,
  checker: Checker,
  found: Hazards,
  call: Size,
  write: fn(Str) fails E,
) {
  proved require found.calls.has(call)
  proved require checker.body == found.body and runs_unpaused(found.body, call)
  proved require id < chains.program.functions.size
    and chains.program.functions[id].body is some(body)
    and body == found.body
  claim if succeeds {
    is_written(chains.program, id, found.pointer, call) and put never failed
  }

  put(describe_hazard(chains, id, checker, found, call), write)
}

// A claim can't name the calls of `write`, so it names this function's.
fn put<E>(piece: Str, write: fn(Str) fails E) { write(piece) }

// Whether some piece of the report began by naming this hazard's file, line, function and pointer.
spec fn is_written(program: Program, id: Int, pointer: Size, call: Int) -> Bool {
  any put(piece) returned _ { announces(piece, program, id, pointer, call) }
}

spec fn announces(text: [u8], program: Program, id: Int, pointer: Size, call: Int) -> Bool {
  program.functions.get(id) is some(function)
    and function.body is some(body)
    and body.steps.get(call) is some(step)
    and body.pointers.get(pointer) is some(name)
    and text.starts_with("{body.file}:{step.line}: hazard in {function.name}: `{name}` is held")
}

// Whether some piece of the report began by naming this error's file, line, function and callee.
spec fn is_error_written(program: Program, id: Int, call: Int) -> Bool {
  any put(piece) returned _ { announces_error(piece, program, id, call) }
}

spec fn announces_error(text: [u8], program: Program, id: Int, call: Int) -> Bool {
  program.functions.get(id) is some(function)
    and function.body is some(body)
    and body.steps.get(call) is some(step)
    and step.action is :call(called, _)
    and program.functions.get(called) is some(callee)
    and text.starts_with("{body.file}:{step.line}: error: {function.name} calls {callee.name},")
}

fn summary(counts: Counts, function_count: Int, collecting_count: Int) -> Text {
  hazards = counts.hazards.with_noun("hazard", "hazards")
  functions = function_count.with_noun("function", "functions")
  text = "{hazards} in {functions}, of which {collecting_count.with_commas()} may collect"
  if counts.errors == 0 { return "{text}\n" }
  "{text}; {counts.errors.with_noun("unpaused call", "unpaused calls")}\n"
}

fn defined_in_order(program: Program) -> List<Size> {
  claim every id in result { id < program.functions.size }
  claim every id, function in program.functions { result.has(id) == (function.body is not none) }
  claim every i in 1..result.size {
    program.functions[result[i - 1]].body is some(first)
      and program.functions[result[i]].body is some(second)
      and (first.file < second.file
        or (first.file == second.file and first.steps[0].line <= second.steps[0].line))
  }

  var ids = List<Size>()
  for id, function in program.functions {
    if function.body is not none { ids.push(id) }
  }

  ids.sort_by(id => {
    body = program.functions[id].defined_body()
    (body.file[..], body.steps[0].line)
  })

  ids
}

// Warns of a `needs_pause` name that the export lacks, as when it's misspelled.
fn describe_missing_name(function: Function) -> Text {
  place = function.first_declaration()
  problem = "is declared `needs_pause`, but is neither defined nor called"
  warning(place.file, place.line, function, problem)
}

fn describe_slip(chains: Chains, id: Size, slip: Slip) -> Text {
  function = chains.program.functions[id]
  body = function.defined_body()
  (line, problem) = match slip {
    :wrong_nogc => {
      chain = describe_chain(chains.program, chains.links_from(id))
      (body.steps[0].line, "is declared `nogc`, but its body may collect\n{chain}")
    }
    :wrong_noreturn(at) => {
      (body.steps[0].line, "is declared `noreturn`, but can return at line {body.steps[at].line}")
    }
    :unfilled_pointer(pointer, at) => {
      (body.steps[at].line, "uses `{body.pointers[pointer]}`, which is never given an object")
    }
    :callee_named_like_variable(at) => {
      :call(callee, _) = body.steps[at].action else panic("only a call has a callee")
      name = chains.program.functions[callee].name
      (body.steps[at].line, "calls {name} by name, but has a variable `{name}`")
    }
  }

  warning(body.file, line, function, problem)
}

fn warning(file: Str, line: Int, function: Function, problem: Str) -> Text {
  "{file}:{line}: warning: {function.name} {problem}\n\n"
}

fn describe_hazard(chains: Chains, id: Size, checker: Checker, found: Hazards, call: Size) -> Text {
  proved require found.calls.has(call)
  proved require checker.body == found.body and runs_unpaused(found.body, call)

  function = chains.program.functions[id]
  body = found.body
  step = body.steps[call]
  :call(callee, _) = step.action else panic("a hazard is at a call")
  pointer = body.pointers[found.pointer]
  held = "`{pointer}` is held across a call to {chains.program.functions[callee].name}"
  links = [Link { caller: id, line: step.line, callee }] + chains.links_from(callee)
  to_use = found.route_to_use(call)
  var exposure = "unprotected {describe_since(body, found.unprotected_route(call))}"
  if checker.unpaused_route(call) is some(route) {
    exposure.add("\n  not paused {describe_since(body, route)}")
  }

  """
    {body.file}:{step.line}: hazard in {function.name}: {held}
      {exposure}
      used later at line {body.steps[to_use.last].line}: {describe_route(body, to_use)}
    {describe_chain(chains.program, links)}


    """
}

fn describe_error(program: Program, function: Function, pauses: Pauses, call: Size) -> Text {
  proved require call < pauses.body.steps.size and runs_unpaused(pauses.body, call)

  body = pauses.body
  step = body.steps[call]
  :call(callee, _) = step.action else panic("an error is at a call")
  name = program.functions[callee].name
  """
    {body.file}:{step.line}: error: {function.name} calls {name}, which needs a pause
      not paused {describe_since(body, pauses.unpaused_route(call))}


    """
}

fn describe_since(body: Body, route: Route) -> Text {
  since = if route.first == 0 { "entry" } else { "line {body.steps[route.first].line}" }
  "since {since}: {describe_route(body, route)}"
}

// Names each block that the route goes through. It leaves all but the last by a jump, and may end
// at the last one's jump too.
fn describe_route(body: Body, route: Route) -> Text {
  var labels = route.landmarks.map(jump => body.labels[body.steps[jump].block][..])
  last = body.steps[route.last]
  if last.action is not :jump { labels.push(body.labels[last.block]) }
  labels.join(" -> ")
}

// Takes a line for each call, and leaves the last one open.
fn describe_chain(program: Program, links: [Link]) -> Text {
  var text = "  calls that lead to a collection:"
  for link in links {
    (caller, callee) = (program.functions[link.caller], program.functions[link.callee])
    text.add("\n    {caller.defined_body().file}:{link.line}: {caller.name} calls {callee.name}")
  }

  is_collector = program.functions[links[links.size - 1].callee].declared == :collector
  text.add(
    if is_collector { ", the collector" } else { ", which is unknown and assumed to collect" }
  )
  text
}
