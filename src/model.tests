// Compares the report on random exports with a slow model that's written from SPEC.md, README.md
// and NOTES.md. The proofs begin with a loaded program and end before the wording, and this covers
// both ends.
import ./loader { Loader }
import ./model_runs { Definition, Row }
import ./random_exports { Export, random_export }
import ./report
import ./wording { Counts }

// Ends the paths at each call of one of these functions.
fn Definition.end_paths_at(edit self, standing: [Text]) {
  for edit row in @rows {
    row.ends_path = row.callee is some(callee) and standing.has(callee)
  }
}

// Ends the paths at the calls whose `noreturn` stands. It ignores one wrong declaration at a time,
// and then looks at every function again.
fn Export.with_paths_ended(take self) -> Export {
  var export = self
  var standing = copy export.declared_noreturn
  loop {
    for edit function in export.definitions { function.end_paths_at(standing) }
    wrong = export.definitions.first_where(
      function => standing.has(function.name) and function.first_return() is not none
    ) else return export
    standing.retain(name => name != wrong.name)
  }
}

// The function's rows that some run gets to with collection on.
fn Export.unpaused_rows(self, function: Definition) -> List<Int> {
  if @needs_pause.has(function.name) { return [] }
  function.pause_states().filter(state => not state.1).map(state => state.0).sorted()
}

fn Export.callees(self, function: Definition) -> List<Text> {
  @unpaused_rows(function).filter_map(at => function.rows[at].callee)
}

// For each function whose calls can lead to one of the ends, the fewest calls that it takes.
fn Export.distances_to(self, ends: [Text]) -> Map<Text, Int> {
  var distances = Map.of(ends, name => (name, 0))
  for distance in 0..@definitions.size {
    for function in @definitions {
      if not distances.has(function.name)
          and @callees(function).any(callee => distances.get(callee) == distance) {
        distances[function.name] = distance + 1
      }
    }
  }

  distances
}

data Model { export: Export, to_collector: Map<Text, Int>, to_unknown: Map<Text, Int> }

fn Model.of(export: Export) -> Model {
  known = export.definitions.map(function => function.name) + export.collectors + export.nogc
  called = export.definitions.flat_map(function => export.callees(function))
  Model {
    export,
    to_collector: export.distances_to(export.collectors),
    to_unknown: export.distances_to(called.filter(name => not known.has(name))),
  }
}

fn Model.may_collect(self, name: Str) -> Bool { @to_collector.has(name) or @to_unknown.has(name) }

// How many rows after the call is the nearest use of the value that the pointer has there.
fn Definition.distance_to_use(self, pointer: Str, call: Int) -> Int? {
  if @rows[call].writes == pointer or @rows[call].ends_path { return none }
  distances = @distances_from(call + 1, row => row.writes == pointer)
  (try distances.entry_list().first_where(entry => @rows[entry.key].reads.has(pointer))).value + 1
}

data Hazard { pointer: Text, call: Int, callee: Text }

fn Model.hazards_in(self, function: Definition) -> List<Hazard> {
  var hazards = List<Hazard>()
  for pointer in function.pointers {
    states = function.pointer_states(pointer)
    for call in @export.unpaused_rows(function) {
      callee = function.rows[call].callee else continue
      if states.any(state => state.0 == call and not state.1)
          and states.any(state => state.0 == call and state.2)
          and function.distance_to_use(pointer, call) is not none
          and @may_collect(callee) {
        hazards.push(Hazard { pointer, call, callee })
      }
    }
  }

  hazards
}

// The rows that are run in going through blocks such as "b1 -> b0", from one row to another.
fn Definition.rows_along(self, labels: Str, first: Int, last: Int) -> List<Int> {
  blocks = labels.split_text(" -> ").map(label => number(after(label, "b")))
  expect @rows[first].block == blocks[0]
  var path: List<Int> = [first], at = first, entered = 1
  while at != last or entered < blocks.size {
    expect not @rows[at].ends_path
    if @rows[at].jumps_to is some(targets) {
      expect targets.has(blocks[entered])
      at = @block_starts[blocks[entered]]
      entered += 1
    } else {
      at += 1
    }

    path.push(at)
  }

  path
}

fn Definition.row_at(self, line: Str) -> Int {
  @rows.find_where(row => row.line == number(line)) else panic("this line has no statement")
}

fn number(text: Str) -> Int { text.to_int() else panic("`{text}` isn't a number") }

fn after(text: Str, prefix: Str) -> Str {
  from text

  text.strip_prefix(prefix) else panic("`{text}` doesn't begin with `{prefix}`")
}

fn around(text: Str, separator: Str) -> (Str, Str) {
  from text

  (left, some(right)) = text.cut_text(separator) else panic("`{text}` has no `{separator}`")
  (left, right)
}

fn Definition.expect_use(self, hazard: Hazard, line: Str) {
  (use_line, labels) = around(after(line, "  used later at line "), ": ")
  use = @row_at(use_line)
  path = @rows_along(labels, hazard.call, use)
  expect @rows[use].reads.has(hazard.pointer)
    and @distance_to_use(hazard.pointer, hazard.call) == path.size - 1
  expect path[..path.size - 1].all(at => @rows[at].writes != hazard.pointer)
}

// The text should give a shortest path to the call that has no row that `turns_on` a protection. It
// begins at the entry, or at a row that can run and `turns_off` that protection.
fn Definition.expect_path_since(
  self,
  text: Str,
  call: Int,
  turns_on: fn(Row) -> Bool,
  turns_off: fn(Row) -> Bool,
) {
  (since, labels) = around(text, ": ")
  first = if since == "entry" { 0 } else { @row_at(after(since, "line ")) }
  expect since == "entry" or turns_off(@rows[first])
  expect @rows_that_run().has(first)
  path = @rows_along(labels, first, call)
  expect path.all(at => not turns_on(@rows[at]))
  expect @distances_from(first, turns_on)[call] == path.size - 1
}

fn Definition.expect_unprotected(self, hazard: Hazard, line: Str) {
  @expect_path_since(
    after(line, "  unprotected since "),
    hazard.call,
    turns_on: row => row.registers == hazard.pointer,
    turns_off: row => row.unregisters == hazard.pointer,
  )
}

fn Definition.expect_unpaused(self, call: Int, line: Str) {
  @expect_path_since(
    after(line, "  not paused since "),
    call,
    turns_on: row => row.pauses,
    turns_off: row => row.resumes,
  )
}

fn describe_call(caller: Definition, call: Row) -> Text {
  "    {caller.file}:{call.line}: {caller.name} calls {call.callee else panic("there's no call")}"
}

// The lines should be a shortest chain from this function, by each callee's first unpaused call.
fn Model.expect_chain(self, first: Str, lines: [Str]) {
  distances = if @to_collector.has(first) { @to_collector } else { @to_unknown }
  expect lines.size == distances[first]
  var name = copy first
  for line in lines {
    caller = @export.definitions.first_where(function => function.name == name)
      else panic("only a defined function makes calls")
    callee = around(line, " calls ").1
    call = @export.unpaused_rows(caller).first_where(at => caller.rows[at].callee == callee)
      else panic("no such call can run unpaused")
    expect line == describe_call(caller, caller.rows[call])
    name = callee
  }

  expect distances[name] == 0
}

// The calls that end a paragraph, without the words after the last.
fn Model.calls_in(self, first: Str, lines: [Str]) -> List<Str> {
  from lines

  expect lines[0] == "  calls that lead to a collection:"
  (last, ending) = around(lines[lines.size - 1], ", ")
  expect ending
    == if @to_collector.has(first) {
      "the collector"
    } else {
      "which is unknown and assumed to collect"
    }

  lines[1..lines.size - 1] + [last]
}

fn Model.expect_wrong_nogc(self, function: Definition, lines: [Str]) {
  expect lines[0]
    == "{function.file}:{function.line}: warning: {function.name} is declared `nogc`, "
      + "but its body may collect"
  @expect_chain(function.name, @calls_in(function.name, lines[1..]))
}

// The warnings that open the report, in order.
fn Export.opening_warnings(self) -> List<Text> {
  var seen = @definitions.map(function => function.name), warnings = List<Text>()
  for function in @definitions { seen.append(function.rows.filter_map(row => row.callee)) }
  for file in @files {
    for declared in file.needs_pause {
      if seen.has(declared.name) { continue }
      seen.push(declared.name)
      warnings.push(
        "{file.name}:{declared.line}: warning: {declared.name} is declared `needs_pause`, "
          + "but is neither defined nor called"
      )
    }
  }

  warnings
}

// The function's warnings that take one line, in order.
fn Export.short_warnings(self, function: Definition) -> List<Text> {
  var warnings = List<(Int, Text)>()
  if @declared_noreturn.has(function.name) and function.first_return() is some(line) {
    warnings.push((function.line, "is declared `noreturn`, but can return at line {line}"))
  }

  rows = function.rows_that_run().map(at => function.rows[at])
  for local in function.pointers.filter(pointer => not function.parameters.has(pointer)) {
    use_line = rows.filter(row => row.reads.has(local)).map(row => row.line).min() else continue
    if rows.all(row => row.writes != local or row.is_null) {
      warnings.push((use_line, "uses `{local}`, which is never given an object"))
    }
  }

  for row in rows {
    if row.callee_named_like_variable and row.callee is some(callee) {
      warnings.push((row.line, "calls {callee} by name, but has a variable `{callee}`"))
    }
  }

  warnings.map(((line, words)) => "{function.file}:{line}: warning: {function.name} {words}")
}

fn Definition.expect_error(self, call: Int, callee: Str, lines: [Str]) {
  expect lines.size == 2
  expect lines[0]
    == "{@file}:{@rows[call].line}: error: {@name} calls {callee}, which needs a pause"
  @expect_unpaused(call, lines[1])
}

fn Model.expect_hazard(self, function: Definition, hazard: Hazard, lines: [Str]) {
  call = function.rows[hazard.call]
  expect lines[0]
    == "{function.file}:{call.line}: hazard in {function.name}: "
      + "`{hazard.pointer}` is held across a call to {hazard.callee}"
  function.expect_unprotected(hazard, lines[1])
  is_ever_paused = function.pause_states().has((hazard.call, true))
  if is_ever_paused { function.expect_unpaused(hazard.call, lines[2]) }
  rest = lines[(if is_ever_paused { 3 } else { 2 })..]
  function.expect_use(hazard, rest[0])
  calls = @calls_in(hazard.callee, rest[1..])
  expect calls[0] == describe_call(function, call)
  @expect_chain(hazard.callee, calls[1..])
}

// Checks every line of the export's report, and returns the numbers of hazards and errors.
pub fn expect_report(written: Export, text: Str) -> Counts {
  export = written.with_paths_ended()
  model = Model.of(export)
  var paragraphs = text.split_text("\n\n").list(), counts = Counts {}
  for warning in export.opening_warnings() { expect paragraphs.remove(0) == warning }
  for function in export.definitions.sorted_by(each => (each.file[..], each.line)) {
    if export.nogc.has(function.name) and model.may_collect(function.name) {
      model.expect_wrong_nogc(function, paragraphs.remove(0).lines())
    }

    for warning in export.short_warnings(function) { expect paragraphs.remove(0) == warning }
    for call in export.unpaused_rows(function) {
      if function.rows[call].callee is some(callee) and export.needs_pause.has(callee) {
        function.expect_error(call, callee, paragraphs.remove(0).lines())
        counts.errors += 1
      }
    }

    for hazard in model.hazards_in(function) {
      model.expect_hazard(function, hazard, paragraphs.remove(0).lines())
      counts.hazards += 1
    }
  }

  hazards = counts.hazards.with_noun("hazard", "hazards")
  functions = export.definitions.size.with_noun("function", "functions")
  collecting = export.definitions.count(function => model.may_collect(function.name))
  errors: Text = match counts.errors {
    0 => ""
    1 => "; 1 unpaused call"
    else => "; {counts.errors} unpaused calls"
  }

  expect paragraphs.join("\n\n")
    == "{hazards} in {functions}, of which {collecting} may collect{errors}\n"
  counts
}

fn checked_report(export: Export) -> Text {
  var loader = Loader.new(), text = ""
  for file in export.files { loader.add_file(file.name, file.text()) }
  counts = report.write_report(loader.finish(), piece => text.add(piece))
  expect counts == expect_report(export, text)
  text
}

test "the report has just the model's hazards, and its paths are real and shortest" (seed: u64) {
  _ = checked_report(random_export(seed))
}

test "with noreturn, the report is still the model's, and no path goes on past one" (seed: u64) {
  _ = checked_report(random_export(seed).with_noreturn(seed))
}

test "random exports lead to every kind of report" {
  reports = List.filled_by(300, seed => checked_report(random_export(u64(seed))))
  expect reports.count(text => not text.contains("hazard in")) >= 10
  expect reports.count(text => text.count(": hazard in ") > 3) >= 10
  expect reports.count(text => text.count("\na.ir:") > 0 and text.count("\nb.ir:") > 0) >= 10
  expect reports.count(text => text.contains("\n0 hazards") and text.contains("error:")) >= 5
  expect reports.count(text => text.contains("not paused") and not text.contains("error:")) >= 10
  phrases: List<Text> = [
    "its body may collect",
    "never given an object",
    "by name, but has a variable",
    "neither defined nor called",
    "since line",
    "call to *",
    "the collector",
    "is unknown",
    "not paused since entry",
    "not paused since line",
    "; 1 unpaused call",
    "unpaused calls",
  ]
  expect phrases.filter(phrase => reports.count(text => text.contains(phrase)) < 10) == []
}

test "noreturn often changes a random export's report, and leaves paths to show" {
  var changed = 0
  for seed in 0..300 {
    export = random_export(u64(seed))
    text = checked_report(export.with_noreturn(u64(seed)))
    if findings_in(text) != findings_in(checked_report(export)) and text.contains(" -> ") {
      changed += 1
    }
  }

  expect changed >= 50
}

fn findings_in(text: Str) -> List<Str> {
  text.split_text("\n\n").filter(paragraph => not paragraph.contains(": warning: "))
}

test "random noreturn declarations are often right, wrong, or exposed by another" {
  var right = 0, wrong = 0, exposed = 0
  for seed in 0..300 {
    export = random_export(u64(seed)).with_noreturn(u64(seed)).with_paths_ended()
    for function in export.definitions.filter(each => export.declared_noreturn.has(each.name)) {
      var trusting = copy function
      trusting.end_paths_at(export.declared_noreturn)
      if function.first_return() is none {
        right += 1
      } else if trusting.first_return() is none {
        exposed += 1
      } else {
        wrong += 1
      }
    }
  }

  expect right >= 50 and wrong >= 50 and exposed >= 10
}
