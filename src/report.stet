// Checks every function of a program, and writes what it finds in the report's order.
import ./chains { Chains }
import ./collection { Collection, leads_to_collection }
import ./completeness
import ./hazard_rules as rules
import ./hazards { Checker, Hazards }
import ./pause_rules { has_its_pauses, lacks_pause, runs_unpaused }
import ./pauses { Pauses }
import ./program { Program }
import ./slips
import ./unpaused_calls { UnpausedCalls }
import ./wording { Counts }

part proofs/report

// Passes the report to `write` a piece at a time.
pub fn write_report<E>(program: Program, write: fn(Str) fails E) -> Counts {
  // Every hazard is written, of every pointer in every function.
  claim if succeeds {
    every id in 0..program.functions.size {
      every pointer: Size, call: Size {
        if rules.has_hazard(program, id, pointer, call) {
          is_hazard_written(program, id, pointer, call)
        }
      }
    }
  }

  // Nothing else is called a hazard.
  claim before write_hazard(id: id, found: found, call: call) {
    rules.has_hazard(program, id, found.pointer, call)
  }

  claim if succeeds {
    result.hazards == write_hazard.calls.size and put never failed
  }

  claim if succeeds { (result.hazards == 0) == rules.is_hazard_free(program) }

  // The same goes for errors.
  claim if succeeds {
    every id in 0..program.functions.size {
      every call: Size {
        if lacks_pause(program, id, call) { is_error_written(program, id, call) }
      }
    }
  }

  claim before write_error(id: id, call: call) { lacks_pause(program, id, call) }
  claim if succeeds { result.errors == write_error.calls.size }
  claim if succeeds { (result.errors == 0) == has_its_pauses(program) }

  write_missing_names(program, write)
  unpaused = UnpausedCalls.of(program)
  collection = Collection.of(unpaused)
  chains = Chains.new(unpaused, collection)
  defined = defined_in_order(program)
  var hazard_count: Size = 0, error_count: Size = 0
  for done, id in defined {
    invariant hazard_count == write_hazard.calls.size and put never failed
    invariant (hazard_count == 0) == every i in 0..done {
      every pointer: Size, call: Size { not rules.has_hazard(program, defined[i], pointer, call) }
    }

    invariant every i in 0..done {
      every pointer: Size, call: Size {
        if rules.has_hazard(program, defined[i], pointer, call) {
          is_hazard_written(program, defined[i], pointer, call)
        }
      }
    }

    invariant error_count == write_error.calls.size
    invariant (error_count == 0) == every i in 0..done {
      every call: Size { not lacks_pause(program, defined[i], call) }
    }

    invariant every i in 0..done {
      every call: Size {
        if lacks_pause(program, defined[i], call) { is_error_written(program, defined[i], call) }
      }
    }

    prove every pointer: Size, call: Size {
      if rules.has_hazard(program, id, pointer, call) { leads_to_collection(program, id) }
    } by {
      rules.hazard_means_collection(program, id, pointer, call)
    }

    write_slips_in(chains, id, write)
    error_count += write_errors_in(unpaused, id, write)
    if collection.may_collect[id] { hazard_count += write_hazards_in(chains, id, write) }
  }

  counts = Counts { hazards: hazard_count, errors: error_count }
  collecting_count = defined.count(id => collection.may_collect[id])
  put(wording.summary(counts, defined.size, collecting_count), write)
  counts
}

fn write_missing_names<E>(program: Program, write: fn(Str) fails E) {
  claim if succeeds { put never failed }

  for id in completeness.find_missing(program, :needs_pause) {
    put(wording.describe_missing_name(program.functions[id]), write)
  }
}

fn write_slips_in<E>(chains: Chains, id: Size, write: fn(Str) fails E) {
  claim if succeeds { put never failed }

  for slip in slips.find_in(chains.program, id, chains.collection.may_collect[id]) {
    put(wording.describe_slip(chains, id, slip), write)
  }
}

// Returns the number of errors.
fn write_errors_in<E>(unpaused: UnpausedCalls, id: Size, write: fn(Str) fails E) -> Size {
  proved require id < unpaused.program.functions.size
  claim if succeeds {
    every call: Size {
      if lacks_pause(unpaused.program, id, call) { is_error_written(unpaused.program, id, call) }
    }
  }

  claim before write_error(id: function, call: call) {
    function == id and lacks_pause(unpaused.program, id, call)
  }

  claim if succeeds { result == write_error.calls.size and put never failed }
  claim if succeeds {
    (result == 0) == every call: Size { not lacks_pause(unpaused.program, id, call) }
  }

  program = unpaused.program
  calls = unpaused.lacking_pause(id)
  if calls.is_empty() { return 0 }
  pauses = Pauses.of(program.functions[id].defined_body())
  for call in calls { write_error(program, id, pauses, call, write) }

  calls.size
}

fn write_error<E>(program: Program, id: Size, pauses: Pauses, call: Size, write: fn(Str) fails E) {
  proved require lacks_pause(program, id, call)
  proved require program.functions[id].body is some(body) and body == pauses.body
  claim if succeeds { is_error_written(program, id, call) and put never failed }

  put(wording.describe_error(program, program.functions[id], pauses, call), write)
}

// Returns the number of hazards.
fn write_hazards_in<E>(chains: Chains, id: Size, write: fn(Str) fails E) -> Size {
  proved require chains.collection.may_collect == rules.collecting(chains.program)
  proved require id < chains.program.functions.size
    and chains.program.functions[id].declared != :needs_pause
  claim if succeeds {
    every pointer: Size, call: Size {
      if rules.has_hazard(chains.program, id, pointer, call) {
        is_hazard_written(chains.program, id, pointer, call)
      }
    }
  }

  claim before write_hazard(id: function, found: found, call: call) {
    function == id and rules.has_hazard(chains.program, id, found.pointer, call)
  }

  claim if succeeds { result == write_hazard.calls.size and put never failed }
  claim if succeeds {
    (result == 0)
      == every pointer: Size, call: Size { not rules.has_hazard(chains.program, id, pointer, call) }
  }

  body = chains.program.functions[id].defined_body()
  checker = Checker.new(body)
  var hazard_count: Size = 0
  for pointer in 0..body.pointers.size {
    invariant hazard_count == write_hazard.calls.size and put never failed
    invariant (hazard_count == 0) == every earlier: Size, call: Size {
      not (earlier < pointer and rules.has_hazard(chains.program, id, earlier, call))
    }

    invariant every earlier: Size, call: Size {
      if earlier < pointer and rules.has_hazard(chains.program, id, earlier, call) {
        is_hazard_written(chains.program, id, earlier, call)
      }
    }

    found = checker.find(pointer, chains.collection.may_collect) else continue
    for done, call in found.calls {
      invariant hazard_count == write_hazard.calls.size and put never failed

      invariant every i in 0..done {
        is_hazard_written(chains.program, id, pointer, found.calls[i])
      }

      write_hazard(chains, id, checker, found, call, write)
      hazard_count += 1
    }
  }

  hazard_count
}

fn write_hazard<E>(
  chains: Chains,
  id: Size,
  checker: Checker,
  found: Hazards,
  call: Size,
  write: fn(Str) fails E,
) {
  proved require found.calls.has(call)
  proved require checker.body == found.body and runs_unpaused(found.body, call)
  proved require id < chains.program.functions.size
    and chains.program.functions[id].body is some(body)
    and body == found.body
  claim if succeeds {
    is_hazard_written(chains.program, id, found.pointer, call) and put never failed
  }

  put(wording.describe_hazard(chains, id, checker, found, call), write)
}

// A claim can't name the calls of `write`, so it names this function's.
fn put<E>(piece: Str, write: fn(Str) fails E) { write(piece) }

fn defined_in_order(program: Program) -> List<Size> {
  claim every id in result { id < program.functions.size }
  claim every id, function in program.functions { result.has(id) == (function.body is not none) }

  // They go by file name, and then by the line of step 0, which is the header's.
  claim every i in 1..result.size {
    program.functions[result[i - 1]].body is some(first)
      and program.functions[result[i]].body is some(second)
      and (first.file < second.file
        or (first.file == second.file and first.steps[0].line <= second.steps[0].line))
  }

  var ids = List<Size>()
  for id, function in program.functions {
    if function.body is not none { ids.push(id) }
  }

  ids.sort_by(id => {
    body = program.functions[id].defined_body()
    (body.file[..], body.header_line())
  })

  ids
}
