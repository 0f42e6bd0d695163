// Words each paragraph of the report. All but the summary end with a blank line.
import ./chains { Chains, Link }
import ./hazards { Checker, Hazards }
import ./pause_rules { runs_unpaused }
import ./pauses { Pauses }
import ./program { Body, Function, Program }
import ./search { Route }
import ./slips { Slip }

// An error is a call that needs a pause and isn't paused.
pub data Counts { hazards: Size = 0, errors: Size = 0 }

pub fn summary(counts: Counts, function_count: Int, collecting_count: Int) -> Text {
  hazards = counts.hazards.with_noun("hazard", "hazards")
  functions = function_count.with_noun("function", "functions")
  text = "{hazards} in {functions}, of which {collecting_count.with_commas()} may collect"
  if counts.errors == 0 { return "{text}\n" }
  "{text}; {counts.errors.with_noun("unpaused call", "unpaused calls")}\n"
}

// Warns of a `needs_pause` name that the export lacks, as when it's misspelled.
pub fn describe_missing_name(function: Function) -> Text {
  place = function.first_declaration()
  problem = "is declared `needs_pause`, but is neither defined nor called"
  warning(place.file, place.line, function, problem)
}

pub fn describe_slip(chains: Chains, id: Size, slip: Slip) -> Text {
  function = chains.program.functions[id]
  body = function.defined_body()
  (line, problem) = match slip {
    :wrong_nogc => {
      chain = describe_chain(chains.program, chains.links_from(id))
      (body.header_line(), "is declared `nogc`, but its body may collect\n{chain}")
    }
    :wrong_noreturn(at) => {
      (body.header_line(), "is declared `noreturn`, but can return at line {body.steps[at].line}")
    }
    :unfilled_pointer(pointer, at) => {
      (body.steps[at].line, "uses `{body.pointers[pointer]}`, which is never given an object")
    }
    :callee_named_like_variable(at) => {
      :call(callee, _) = body.steps[at].action else panic("only a call has a callee")
      name = chains.program.functions[callee].name
      (body.steps[at].line, "calls {name} by name, but has a variable `{name}`")
    }
  }

  warning(body.file, line, function, problem)
}

fn warning(file: Str, line: Int, function: Function, problem: Str) -> Text {
  "{file}:{line}: warning: {function.name} {problem}\n\n"
}

pub fn describe_hazard(
  chains: Chains,
  id: Size,
  checker: Checker,
  found: Hazards,
  call: Size,
) -> Text {
  proved require found.calls.has(call)
  proved require checker.body == found.body and runs_unpaused(found.body, call)

  function = chains.program.functions[id]
  body = found.body
  step = body.steps[call]
  :call(callee, _) = step.action else panic("a hazard is at a call")
  pointer = body.pointers[found.pointer]
  held = "`{pointer}` is held across a call to {chains.program.functions[callee].name}"
  links = [Link { caller: id, line: step.line, callee }] + chains.links_from(callee)
  to_use = found.route_to_use(call)
  var exposure = "unprotected {describe_since(body, found.unprotected_route(call))}"
  if checker.unpaused_route(call) is some(route) {
    exposure.add("\n  not paused {describe_since(body, route)}")
  }

  """
    {body.file}:{step.line}: hazard in {function.name}: {held}
      {exposure}
      used later at line {body.steps[to_use.last].line}: {describe_route(body, to_use)}
    {describe_chain(chains.program, links)}


    """
}

pub fn describe_error(program: Program, function: Function, pauses: Pauses, call: Size) -> Text {
  proved require call < pauses.body.steps.size and runs_unpaused(pauses.body, call)

  body = pauses.body
  step = body.steps[call]
  :call(callee, _) = step.action else panic("an error is at a call")
  name = program.functions[callee].name
  """
    {body.file}:{step.line}: error: {function.name} calls {name}, which needs a pause
      not paused {describe_since(body, pauses.unpaused_route(call))}


    """
}

fn describe_since(body: Body, route: Route) -> Text {
  since = if route.first == 0 { "entry" } else { "line {body.steps[route.first].line}" }
  "since {since}: {describe_route(body, route)}"
}

// Names each block that the route goes through. It leaves all but the last by a jump, and may end
// at the last one's jump too.
fn describe_route(body: Body, route: Route) -> Text {
  var labels = route.landmarks.map(jump => body.labels[body.steps[jump].block][..])
  last = body.steps[route.last]
  if last.action is not :jump { labels.push(body.labels[last.block]) }
  labels.join(" -> ")
}

// Takes a line for each call, and leaves the last one open.
fn describe_chain(program: Program, links: [Link]) -> Text {
  var text = "  calls that lead to a collection:"
  for link in links {
    (caller, callee) = (program.functions[link.caller], program.functions[link.callee])
    text.add("\n    {caller.defined_body().file}:{link.line}: {caller.name} calls {callee.name}")
  }

  is_collector = program.functions[links[links.size - 1].callee].declared == :collector
  text.add(
    if is_collector { ", the collector" } else { ", which is unknown and assumed to collect" }
  )
  text
}
