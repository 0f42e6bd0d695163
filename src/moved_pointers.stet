// The harm that the checker is there to prevent, told as it happens in one run of a function.
import ./hazard_rules { collects, holds_object, is_hazard, is_registered, leads_to_use, overwrites }
import ./program { Body }
import ./search { Path }

// What one pointer variable holds. `moved` has the call during which its object first moved.
pub spec type Value = no_object | valid | moved(Int)

pub spec data Variable { value: Value, is_root: Bool }

// Plays a run, with a collector that moves every object whenever it can and updates only the roots.
pub spec fn after_run(body: Body, may_collect: [Bool], pointer: Size, run: [Int]) -> Variable {
  last = run.last() else return Variable { value: :no_object, is_root: false }
  before = after_run(body, may_collect, pointer, run[..run.size - 1])
  step = body.steps.get(last) else return before
  match step.action {
    :assign(target) if target == pointer => Variable { ..before, value: :valid }
    :assign_null(target) if target == pointer => Variable { ..before, value: :no_object }
    :register(target) if target == pointer => Variable { ..before, is_root: true }
    :unregister(target) if target == pointer => Variable { ..before, is_root: false }
    :call(_, target) if target == pointer => Variable { ..before, value: :valid }
    :call(callee, _) if may_collect.get(callee) == true => {
      if before.value is :valid and not before.is_root {
        Variable { ..before, value: :moved(last) }
      } else {
        before
      }
    }
    else => before
  }
}

// If a run of any length ends by using a pointer that has moved, the call that moved it is a
// hazard.
pub proof fn no_use_of_a_moved_pointer_is_missed(
  body: Body,
  may_collect: [Bool],
  pointer: Size,
  run: Path,
  use: Int,
) {
  require body.is_run(run.nodes, use) and body.steps[use].reads.has(pointer)
  claim if after_run(body, may_collect, pointer, run.nodes[..run.nodes.size - 1]).value
      is :moved(call) {
    is_hazard(body, may_collect, pointer, call)
  }

  if run.nodes.size > 1 {
    moved_and_used_is_hazard(body, may_collect, pointer, run.nodes, run.nodes.size - 1)
  }
}

proof fn agrees_with_rules(body: Body, may_collect: [Bool], pointer: Size, run: [Int]) {
  require every at in run { body.flow.has_node(at) }
  claim after_run(body, may_collect, pointer, run).is_root == is_registered(body, pointer, run)
  claim (after_run(body, may_collect, pointer, run).value is not :no_object)
    == holds_object(body, pointer, run)
  decreases run.size

  if run.size > 0 {
    agrees_with_rules(body, may_collect, pointer, run[..run.size - 1])
  }
}

// Walks back from the use to the call, over steps that leave the pointer alone.
proof fn moved_and_used_is_hazard(
  body: Body,
  may_collect: [Bool],
  pointer: Size,
  run: [Int],
  count: Int,
) {
  require 0 <= count < run.size and body.is_run(run, run[run.size - 1])
  require body.steps[run[run.size - 1]].reads.has(pointer)
  require every i in count..run.size - 1 { not overwrites(body.steps[run[i]], pointer) }
  claim if after_run(body, may_collect, pointer, run[..count]).value is :moved(call) {
    is_hazard(body, may_collect, pointer, call)
  }

  decreases count

  if count > 0 and after_run(body, may_collect, pointer, run[..count]).value is :moved(call) {
    if after_run(body, may_collect, pointer, run[..count - 1]).value is :moved(_) {
      moved_and_used_is_hazard(body, may_collect, pointer, run, count - 1)
    } else {
      spec to_call = Path { nodes: run[..count] }
      agrees_with_rules(body, may_collect, pointer, to_call.nodes)
      prove leads_to_use(body, pointer, Path { nodes: run[count - 1..] }.nodes, call)
    }
  }
}
