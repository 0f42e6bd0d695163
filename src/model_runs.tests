// The part of the slow model that's about one function: its rows, and where its runs can get to.

// One statement. It names its variables, whether they're pointers or not.
pub data Row {
  text: Text,
  line: Int = 0,
  block: Int = 0,
  reads: List<Text> = [],
  callee: Text? = none,
  callee_named_like_variable: Bool = false,  // A variable of that name has been declared by now.
  ends_path: Bool = false,  // The model sets this, at a call whose `noreturn` stands.
  writes: Text? = none,
  is_null: Bool = false,
  registers: Text? = none,
  unregisters: Text? = none,
  pauses: Bool = false,
  resumes: Bool = false,
  jumps_to: List<Int>? = none,
}

// Block n has the label `bn`, and begins at `rows[block_starts[n]]`.
pub data Definition {
  name: Text,
  file: Text,
  line: Int,
  parameters: List<Text>,
  pointers: List<Text>,
  rows: List<Row>,
  block_starts: List<Int>,
}

fn Definition.next(self, at: Int) -> List<Int> {
  if @rows[at].ends_path { return [] }
  blocks = @rows[at].jumps_to else return [at + 1]
  blocks.map(block => @block_starts[block])
}

// The rows that runs get to from `first`, nearest first, each with the number of rows before it.
// They don't go on from a row that `is_last` accepts.
pub fn Definition.distances_from(self, first: Int, is_last: fn(Row) -> Bool) -> Map<Int, Int> {
  var distances = Map.of_pairs([(first, 0)]), waiting: List<Int> = [first]
  while not waiting.is_empty() {
    at = waiting.remove(0)
    if is_last(@rows[at]) { continue }
    for next in @next(at) {
      if distances.has(next) { continue }
      distances[next] = distances[at] + 1
      waiting.push(next)
    }
  }

  distances
}

pub fn Definition.rows_that_run(self) -> List<Int> {
  @distances_from(0, _ => false).keys().sorted()
}

// The line of the first `return` that a run can arrive at.
pub fn Definition.first_return(self) -> Int? {
  rows = @rows_that_run().map(at => @rows[at])
  rows.filter(row => row.text.words().first() == "return").map(row => row.line).min()
}

// Every (row, is registered, holds an object) that a run can arrive at.
pub fn Definition.pointer_states(self, pointer: Str) -> List<(Int, Bool, Bool)> {
  var states: List<(Int, Bool, Bool)> = [(0, false, @parameters.has(pointer))], done = 0
  while done < states.size {
    (at, was_registered, did_hold) = states[done]
    row = @rows[at]
    is_registered = row.registers == pointer or (was_registered and row.unregisters != pointer)
    holds = if row.writes == pointer { not row.is_null } else { did_hold }
    for next in @next(at) { states.push_unique((next, is_registered, holds)) }
    done += 1
  }

  states
}

// Every (row, is paused) that a run can arrive at.
pub fn Definition.pause_states(self) -> List<(Int, Bool)> {
  var states: List<(Int, Bool)> = [(0, false)], done = 0
  while done < states.size {
    (at, was_paused) = states[done]
    is_paused = @rows[at].pauses or (was_paused and not @rows[at].resumes)
    for next in @next(at) { states.push_unique((next, is_paused)) }
    done += 1
  }

  states
}

// The rows of the `resume`s that run but never end a pause.
pub fn Definition.stray_resumes(self) -> List<Int> {
  states = @pause_states()
  @rows_that_run().filter(at => @rows[at].resumes and not states.has((at, true)))
}
