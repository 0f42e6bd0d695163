// Compares the report on random exports with a slow model that's written from SPEC.md and NOTES.md.
// The proofs begin with a loaded program and end before the wording, and this covers both ends.
import ./exports { load }
import ./random_exports { Definition, Export, random_export }
import ./report

fn Definition.next(self, at: Int) -> List<Int> {
  blocks = @rows[at].jumps_to else return [at + 1]
  blocks.map(block => @block_starts[block])
}

// Every (row, is registered, holds an object) that a run can arrive at.
fn Definition.states(self, pointer: Str) -> List<(Int, Bool, Bool)> {
  var states: List<(Int, Bool, Bool)> = [(0, false, @parameters.has(pointer))], done = 0
  while done < states.size {
    (at, was_registered, did_hold) = states[done]
    row = @rows[at]
    is_registered = row.registers == pointer or (was_registered and row.unregisters != pointer)
    holds = if row.writes == pointer { not row.is_null } else { did_hold }
    for next in @next(at) { states.push_unique((next, is_registered, holds)) }
    done += 1
  }

  states
}

fn Definition.rows_that_run(self) -> List<Int> { @states("").map(state => state.0).sorted() }

fn Export.may_collect(self, name: Str, depth: Int = 3) -> Bool {
  function = @definitions.first_where(each => each.name == name) else return name != "strlen"
  depth > 0 and function.rows_that_run().any(at => {
    function.rows[at].callee is some(callee) and @may_collect(callee, depth - 1)
  })
}

// The rows that are the next use, on some path, of the value that the pointer has at this call.
fn Definition.later_uses(self, pointer: Str, call: Int) -> List<Int> {
  if @rows[call].writes == pointer { return [] }
  var seen = @next(call), done = 0, uses = List<Int>()
  while done < seen.size {
    at = seen[done]
    if @rows[at].reads.has(pointer) {
      uses.push(at)
    } else if @rows[at].writes != pointer {
      for next in @next(at) { seen.push_unique(next) }
    }

    done += 1
  }

  uses
}

data Hazard { pointer: Text, call: Int, callee: Text }

fn Export.hazards_in(self, function: Definition) -> List<Hazard> {
  var hazards = List<Hazard>()
  for pointer in function.pointers {
    states = function.states(pointer)
    for call, row in function.rows {
      callee = row.callee else continue
      if states.any(state => state.0 == call and not state.1)
          and states.any(state => state.0 == call and state.2)
          and not function.later_uses(pointer, call).is_empty()
          and @may_collect(callee) {
        hazards.push(Hazard { pointer, call, callee })
      }
    }
  }

  hazards
}

// The rows that are run in going through blocks such as "b1 -> b0", from one row to another.
fn Definition.rows_along(self, labels: Str, first: Int, last: Int) -> List<Int> {
  blocks = labels.split_text(" -> ").map(label => number(after(label, "b")))
  expect @rows[first].block == blocks[0]
  var path: List<Int> = [first], at = first, entered = 1
  while at != last or entered < blocks.size {
    if @rows[at].jumps_to is some(targets) {
      expect targets.has(blocks[entered])
      at = @block_starts[blocks[entered]]
      entered += 1
    } else {
      at += 1
    }

    path.push(at)
  }

  path
}

fn Definition.row_at(self, line: Str) -> Int {
  @rows.find_where(row => row.line == number(line)) else panic("this line has no statement")
}

fn number(text: Str) -> Int { text.to_int() else panic("`{text}` isn't a number") }

fn after(text: Str, prefix: Str) -> Str {
  from text

  text.strip_prefix(prefix) else panic("`{text}` doesn't begin with `{prefix}`")
}

fn around(text: Str, separator: Str) -> (Str, Str) {
  from text

  (left, some(right)) = text.cut_text(separator) else panic("`{text}` has no `{separator}`")
  (left, right)
}

fn Definition.expect_use(self, hazard: Hazard, line: Str) {
  (use_line, labels) = around(after(line, "  used later at line "), ": ")
  use = @row_at(use_line)
  path = @rows_along(labels, hazard.call, use)
  expect path.size > 1 and @later_uses(hazard.pointer, hazard.call).has(use)
  expect path[..path.size - 1].all(at => @rows[at].writes != hazard.pointer)
}

fn Definition.expect_unprotected(self, hazard: Hazard, line: Str) {
  (since, labels) = around(after(line, "  unprotected since "), ": ")
  first = if since == "entry" { 0 } else { @row_at(after(since, "line ")) }
  expect since == "entry" or @rows[first].unregisters == hazard.pointer
  expect @rows_that_run().has(first)
  path = @rows_along(labels, first, hazard.call)
  expect path.all(at => @rows[at].registers != hazard.pointer)
}

// The lines go on from a call in this function.
fn Export.expect_chain(self, caller: Definition, call: Int, lines: [Str]) {
  callee = caller.rows[call].callee else panic("this line has no call")
  words = "    x.ir:{caller.rows[call].line}: {caller.name} calls {callee}"
  expect caller.rows_that_run().has(call) and @may_collect(callee)
  if @definitions.first_where(each => each.name == callee) is some(function) {
    expect lines[0] == words
    @expect_chain(
      function,
      function.row_at(around(after(lines[1], "    x.ir:"), ": ").0),
      lines[1..],
    )
  } else {
    ending = if callee == "gc" {
      "the collector"
    } else {
      "which is unknown and assumed to collect"
    }

    expect lines.join("\n") == "{words}, {ending}"
  }
}

// Returns the number of hazards.
fn compare_with_model(seed: u64) -> Int {
  export = random_export(seed)
  var text = ""
  count = report.write_report(load(export.lines.join("\n")), piece => text.add(piece))

  paragraphs = text.split_text("\n\n").list()
  var done = 0
  for function in export.definitions {
    for hazard in export.hazards_in(function) {
      lines = paragraphs[done].lines()
      expect lines[0]
        == "x.ir:{function.rows[hazard.call].line}: hazard in {function.name}: "
          + "`{hazard.pointer}` is held across a call to {hazard.callee}"
      function.expect_unprotected(hazard, lines[1])
      function.expect_use(hazard, lines[2])
      export.expect_chain(function, hazard.call, lines[4..])
      done += 1
    }
  }

  expect count == done and paragraphs.size == done + 1
  collecting = export.definitions.count(function => export.may_collect(function.name))
  expect text.ends_with(" in 3 functions, of which {collecting} may collect\n")
  count
}

test "the report has just the model's hazards, and its paths are real" (seed: u64) {
  _ = compare_with_model(seed)
}

test "random exports come both with and without hazards" {
  counts = List.filled_by(200, seed => compare_with_model(u64(seed)))
  expect counts.count(count => count == 0) >= 10 and counts.count(count => count > 3) >= 10
}
