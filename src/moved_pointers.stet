// The harm that the checker is there to prevent, told as it happens in one run of a function.
import ./call_stacks { Frame, Stack, calls_with_no_pause, frame_is_unpaused_call, needs_pause }
import ./collection { calls, ends_chain, is_chain, leads_to_collection }
import ./hazard_rules {
  collecting, collects, has_hazard, holds_object, is_hazard, is_hazard_free, is_registered,
  leads_to_use, overwrites,
}
import ./pause_rules { is_paused }
import ./program { Body, Program }
import ./real_runs { ends_paths_safely, is_real_run, real_run_is_run }
import ./search { Path }

// What one pointer variable holds. `moved` has the call during which its object first moved.
pub spec type Value = no_object | valid | moved(Int)

// One pointer variable, and whether collection is switched off.
pub spec data State { value: Value, is_root: Bool, is_paused: Bool }

// Plays a run, with a collector that moves every object whenever it can and updates only the roots.
pub spec fn after_run(body: Body, may_collect: [Bool], pointer: Size, run: [Int]) -> State {
  last = run.last() else return State { value: :no_object, is_root: false, is_paused: false }
  before = after_run(body, may_collect, pointer, run[..run.size - 1])
  step = body.steps.get(last) else return before
  match step.action {
    :assign(target) if target == pointer => State { ..before, value: :valid }
    :assign_null(target) if target == pointer => State { ..before, value: :no_object }
    :register(target) if target == pointer => State { ..before, is_root: true }
    :unregister(target) if target == pointer => State { ..before, is_root: false }
    :pause => State { ..before, is_paused: true }
    :resume => State { ..before, is_paused: false }
    :call(_, target) if target == pointer => State { ..before, value: :valid }
    :call(callee, _) if may_collect.get(callee) == true => {
      if before.value is :valid and not before.is_root and not before.is_paused {
        State { ..before, value: :moved(last) }
      } else {
        before
      }
    }
    else => before
  }
}

// A flag for each function, which says whether a call of it can really get to a collection.
spec fn really_collecting(program: Program) -> [Bool] {
  range_list(0, program.functions.size).map(id => really_collects(program, id))
}

spec fn really_collects(program: Program, id: Int) -> Bool {
  any stack: Stack { ends_in_collection(program, stack.frames, id) }
}

// Whether these calls lead from `first` to a collector or an unknown function, with collection on.
spec fn ends_in_collection(program: Program, frames: [Frame], first: Int) -> Bool {
  decreases frames.size

  frame = frames.first()
    else return program.functions.get(first) is some(function) and ends_chain(function)
  frame.function == first
    and not needs_pause(program, first)
    and calls_with_no_pause(program, frame)
    and ends_in_collection(program, frames[1..], frame.callee)
}

// Whether no real run of any function, however long, uses a pointer that has moved. A `needs_pause`
// function is taken to run with collection off.
pub spec fn is_safe(program: Program) -> Bool {
  every function in program.functions {
    if function.declared != :needs_pause and function.body is some(body) {
      every pointer: Size, run: Path { not ends_in_harm(program, body, pointer, run.nodes) }
    }
  }
}

// Whether these steps are a real run that ends by using the pointer after it has moved.
pub spec fn ends_in_harm(program: Program, body: Body, pointer: Size, run: [Int]) -> Bool {
  pointer < body.pointers.size
    and run.last() is some(use)
    and is_real_run(program, body, run, use)
    and body.flow.has_node(use)
    and body.steps[use].reads.has(pointer)
    and after_run(body, really_collecting(program), pointer, run[..run.size - 1]).value is :moved(_)
}

pub proof fn hazard_free_is_safe(program: Program) {
  require ends_paths_safely(program)
  claim if is_hazard_free(program) { is_safe(program) }

  prove every id, function in program.functions {
    every pointer: Size, run: Path {
      if function.declared != :needs_pause
          and function.body is some(body)
          and ends_in_harm(program, body, pointer, run.nodes) {
        not is_hazard_free(program)
      }
    }
  } by {
    harm_is_hazard(program, id, pointer, run)
  }
}

proof fn harm_is_hazard(program: Program, id: Int, pointer: Size, run: Path) {
  require 0 <= id < program.functions.size and program.functions[id].declared != :needs_pause
  require ends_paths_safely(program)
  require program.functions[id].body is some(body)
    and ends_in_harm(program, body, pointer, run.nodes)
  claim not is_hazard_free(program)

  if program.functions[id].body is some(body) {
    spec use = run.nodes[run.nodes.size - 1]
    spec flags = really_collecting(program)
    real_run_is_run(program, body, run.nodes, use)
    no_use_of_a_moved_pointer_is_missed(body, flags, pointer, run, use)
    if after_run(body, flags, pointer, run.nodes[..run.nodes.size - 1]).value is :moved(call)
        and body.steps[call].action is :call(callee, _) {
      prove every stack: Stack {
        if ends_in_collection(program, stack.frames, callee) {
          leads_to_collection(program, callee)
        }
      } by {
        stack_is_chain(program, stack.frames, callee)
      }
    }
  }
}

proof fn stack_is_chain(program: Program, frames: [Frame], first: Int) {
  require ends_paths_safely(program) and ends_in_collection(program, frames, first)
  claim leads_to_collection(program, first)
  decreases frames.size

  if frames.first() is some(frame) {
    stack_is_chain(program, frames[1..], frame.callee)
    frame_is_unpaused_call(program, frame)
    collection.caller_leads_to_collection(program, first, frame.callee)
  } else {
    prove is_chain(program, Path { nodes: [first] }.nodes, first)
  }
}

// If a run of any length ends by using a pointer that has moved, the call that moved it is a
// hazard.
pub proof fn no_use_of_a_moved_pointer_is_missed(
  body: Body,
  may_collect: [Bool],
  pointer: Size,
  run: Path,
  use: Int,
) {
  require body.is_run(run.nodes, use) and body.steps[use].reads.has(pointer)
  claim if after_run(body, may_collect, pointer, run.nodes[..run.nodes.size - 1]).value
      is :moved(call) {
    is_hazard(body, may_collect, pointer, call)
  }

  if run.nodes.size > 1 {
    moved_and_used_is_hazard(body, may_collect, pointer, run.nodes, run.nodes.size - 1)
  }
}

proof fn agrees_with_rules(body: Body, may_collect: [Bool], pointer: Size, run: [Int]) {
  require every at in run { body.flow.has_node(at) }
  claim after_run(body, may_collect, pointer, run).is_root == is_registered(body, pointer, run)
  claim after_run(body, may_collect, pointer, run).is_paused == is_paused(body, run)
  claim (after_run(body, may_collect, pointer, run).value is not :no_object)
    == holds_object(body, pointer, run)
  decreases run.size

  if run.size > 0 {
    agrees_with_rules(body, may_collect, pointer, run[..run.size - 1])
  }
}

// Walks back from the use to the call, over steps that leave the pointer alone.
proof fn moved_and_used_is_hazard(
  body: Body,
  may_collect: [Bool],
  pointer: Size,
  run: [Int],
  count: Int,
) {
  require 0 <= count < run.size and body.is_run(run, run[run.size - 1])
  require body.steps[run[run.size - 1]].reads.has(pointer)
  require every i in count..run.size - 1 { not overwrites(body.steps[run[i]], pointer) }
  claim if after_run(body, may_collect, pointer, run[..count]).value is :moved(call) {
    is_hazard(body, may_collect, pointer, call)
  }

  decreases count

  if count > 0 and after_run(body, may_collect, pointer, run[..count]).value is :moved(call) {
    if after_run(body, may_collect, pointer, run[..count - 1]).value is :moved(_) {
      moved_and_used_is_hazard(body, may_collect, pointer, run, count - 1)
    } else {
      spec to_call = Path { nodes: run[..count] }
      agrees_with_rules(body, may_collect, pointer, to_call.nodes)
      prove leads_to_use(body, pointer, Path { nodes: run[count - 1..] }.nodes, call)
    }
  }
}
