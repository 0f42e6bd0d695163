// Compares the report on random exports with a slow model that's written from SPEC.md and NOTES.md.
// The proofs begin with a loaded program and end before the wording, and this covers both ends.
import random { Rng }
import ./exports { load }
import ./report

// The first three are defined. Of the rest, one is the collector, one is `nogc` and one is unknown.
const functions: List<Text> = ["f0", "f1", "f2", "gc", "strlen", "mystery"]
const defined_count = 3
const collector = 3
const unknown = 5

// p0 and p1 are parameters, and p2 is a local.
const pointer_count = 3
const block_count = 4

// One line of an export, with what it means.
data Row {
  text: Text,
  reads: List<Int> = [],
  callee: Int? = none,
  writes: Int? = none,
  is_null: Bool = false,
  registers: Int? = none,
  unregisters: Int? = none,
  jumps_to: List<Int>? = none,
}

// `headers` and `labels` hold positions in `rows`, for each function.
data Export { rows: List<Row>, headers: List<Int>, labels: List<List<Int>> }

fn random_statement(edit rng: Rng) -> Row {
  a = rng.below(pointer_count)
  b = rng.below(pointer_count)
  callee = rng.below(functions.size)
  match rng.below(10) {
    0 => Row { text: "use p{a}", reads: [a] }
    1 => Row { text: "p{a} = p{b}.next", reads: [b], writes: a }
    2 => Row { text: "p{a} = null", writes: a, is_null: true }
    3 => Row { text: "p{a}.next = p{b}", reads: [a, b] }
    4 | 5 => Row { text: "register p{a}", reads: [a], registers: a }
    6 => Row { text: "unregister p{a}", unregisters: a }
    7 => Row { text: "p{a} = call {functions[callee]}()", callee, writes: a }
    8 => Row { text: "n = call {functions[callee]}(p{a}, p{b})", reads: [a, b], callee }
    else => Row { text: "call {functions[callee]}(n)", callee }
  }
}

fn random_jump(edit rng: Rng) -> Row {
  a = rng.below(block_count)
  b = rng.below(block_count)
  pointer = rng.below(pointer_count)
  match rng.below(6) {
    0 => Row { text: "return p{pointer}", reads: [pointer], jumps_to: [] }
    1 => Row { text: "goto b{a}", jumps_to: [a] }
    2 => Row { text: "branch p{pointer} to b{a}, b{b}", reads: [pointer], jumps_to: [a, b] }
    else => Row { text: "branch n to b{a}, b{b}", jumps_to: [a, b] }
  }
}

fn random_export(edit rng: Rng) -> Export {
  var rows: List<Row> = [Row { text: "collector gc" }, Row { text: "nogc strlen" }]
  var headers = List<Int>(), labels = List<List<Int>>()
  for function in 0..defined_count {
    headers.push(rows.size)
    labels.push([])
    rows.push(Row { text: "function f{function}(ptr p0, int n, ptr p1) [" })
    rows.push(Row { text: "ptr p2" })
    for block in 0..block_count {
      labels[function].push(rows.size)
      rows.push(Row { text: "b{block}:" })
      for _ in 0..rng.below(5) { rows.push(random_statement(edit rng)) }
      rows.push(random_jump(edit rng))
    }

    rows.push(Row { text: "]" })
  }

  Export { rows, headers, labels }
}

fn Export.next(self, function: Int, at: Int) -> List<Int> {
  blocks = @rows[at].jumps_to else return [at + 1]
  blocks.map(block => @labels[function][block])
}

// Every (row, is registered, holds an object) that a run can arrive at.
fn Export.states(self, function: Int, pointer: Int) -> List<(Int, Bool, Bool)> {
  var states: List<(Int, Bool, Bool)> = [(@headers[function], false, pointer < 2)], done = 0
  while done < states.size {
    (at, was_registered, did_hold) = states[done]
    row = @rows[at]
    is_registered = row.registers == pointer or (was_registered and row.unregisters != pointer)
    holds = if row.writes == pointer { not row.is_null } else { did_hold }
    for next in @next(function, at) { states.push_unique((next, is_registered, holds)) }
    done += 1
  }

  states
}

fn Export.can_run(self, function: Int, at: Int) -> Bool {
  @states(function, 0).any(state => state.0 == at)
}

fn Export.may_collect(self, function: Int, depth: Int = defined_count) -> Bool {
  if function >= defined_count { return function == collector or function == unknown }
  depth > 0 and @states(function, 0).any(state => {
    @rows[state.0].callee is some(callee) and @may_collect(callee, depth - 1)
  })
}

// The rows that are the next use, on some path, of the value that the pointer has at this call.
fn Export.later_uses(self, function: Int, pointer: Int, call: Int) -> List<Int> {
  if @rows[call].writes == pointer { return [] }
  var seen = @next(function, call), done = 0, uses = List<Int>()
  while done < seen.size {
    at = seen[done]
    if @rows[at].reads.has(pointer) {
      uses.push(at)
    } else if @rows[at].writes != pointer {
      for next in @next(function, at) { seen.push_unique(next) }
    }

    done += 1
  }

  uses
}

data Hazard { function: Int, pointer: Int, call: Int }

fn Export.hazards(self) -> List<Hazard> {
  var hazards = List<Hazard>()
  for function in 0..defined_count {
    for pointer in 0..pointer_count {
      states = @states(function, pointer)
      for call, row in @rows {
        callee = row.callee else continue
        if states.any(state => state.0 == call and not state.1)
            and states.any(state => state.0 == call and state.2)
            and not @later_uses(function, pointer, call).is_empty()
            and @may_collect(callee) {
          hazards.push(Hazard { function, pointer, call })
        }
      }
    }
  }

  hazards
}

// The rows that are run in going through blocks such as "b1 -> b0", from one row to another.
fn Export.rows_along(self, function: Int, blocks: Str, first: Int, last: Int) -> List<Int> {
  starts = blocks.split_text(" -> ").map(name => @labels[function][number(name[1..])])
  expect first < starts[0] or @labels[function].last_where(start => start <= first) == starts[0]
  var path: List<Int> = [first], at = first, entered = 1
  while at != last or entered < starts.size {
    if @rows[at].jumps_to is none {
      at += 1
    } else {
      expect @next(function, at).has(starts[entered])
      at = starts[entered]
      entered += 1
    }

    path.push(at)
  }

  path
}

fn number(text: Str) -> Int { text.to_int() else panic("`{text}` isn't a number") }

fn after(text: Str, prefix: Str) -> Str {
  from text

  text.strip_prefix(prefix) else panic("`{text}` doesn't begin with `{prefix}`")
}

fn around(text: Str, separator: Str) -> (Str, Str) {
  from text

  (left, some(right)) = text.cut_text(separator) else panic("`{text}` has no `{separator}`")
  (left, right)
}

fn Export.expect_use(self, hazard: Hazard, line: Str) {
  (use_line, blocks) = around(after(line, "  used later at line "), ": ")
  use = number(use_line) - 1
  path = @rows_along(hazard.function, blocks, hazard.call, use)
  expect path.size > 1 and @later_uses(hazard.function, hazard.pointer, hazard.call).has(use)
  expect path[..path.size - 1].all(at => @rows[at].writes != hazard.pointer)
}

fn Export.expect_unprotected(self, hazard: Hazard, line: Str) {
  (since, blocks) = around(after(line, "  unprotected since "), ": ")
  first = if since == "entry" {
    @headers[hazard.function]
  } else {
    number(after(since, "line ")) - 1
  }

  expect since == "entry" or @rows[first].unregisters == hazard.pointer
  expect @can_run(hazard.function, first)
  path = @rows_along(hazard.function, blocks, first, hazard.call)
  expect path.all(at => @rows[at].registers != hazard.pointer)
}

fn Export.expect_chain(self, hazard: Hazard, lines: [Str]) {
  var caller = hazard.function
  for i, line in lines {
    (call_line, words) = around(after(line, "    x.ir:"), ": ")
    call = number(call_line) - 1
    callee = @rows[call].callee else panic("this line has no call")
    expect @can_run(caller, call) and (i > 0 or call == hazard.call)
    ending = match callee {
      3 => ", the collector"
      5 => ", which is unknown and assumed to collect"
      else => ""
    }

    expect words == "{functions[caller]} calls {functions[callee]}{ending}"
    caller = callee
  }

  expect caller == collector or caller == unknown
}

// Returns the number of hazards.
fn compare_with_model(seed: u64) -> Int {
  var rng = random.new(seed)
  export = random_export(edit rng)
  var text = ""
  count =
    report.write_report(load(export.rows.map(row => row.text).join("\n")), piece => text.add(piece))

  hazards = export.hazards()
  paragraphs = text.split_text("\n\n").list()
  expect count == hazards.size and paragraphs.size == hazards.size + 1
  for i, hazard in hazards {
    lines = paragraphs[i].lines()
    callee = export.rows[hazard.call].callee else panic("a hazard is at a call")
    expect lines[0]
      == "x.ir:{hazard.call + 1}: hazard in f{hazard.function}: "
        + "`p{hazard.pointer}` is held across a call to {functions[callee]}"
    export.expect_unprotected(hazard, lines[1])
    export.expect_use(hazard, lines[2])
    export.expect_chain(hazard, lines[4..])
  }

  collecting = [0, 1, 2].count(function => export.may_collect(function))
  expect text.ends_with(" in 3 functions, of which {collecting} may collect\n")
  count
}

test "the report has just the model's hazards, and its paths are real" (seed: u64) {
  _ = compare_with_model(seed)
}

test "random exports come both with and without hazards" {
  counts = List.filled_by(200, seed => compare_with_model(u64(seed)))
  expect counts.count(count => count == 0) >= 10 and counts.count(count => count > 3) >= 10
}
