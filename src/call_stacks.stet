// The harm that `needs_pause` is there to prevent, told as it happens in a stack of calls. Only
// `pause` and `resume` switch collection here, so nothing is taken on trust from a declaration.
import ./pause_rules { calls_unpaused, has_its_pauses, is_paused }
import ./program { Program }
import ./real_runs { ends_paths_safely, is_real_run, real_run_is_run }
import ./search { Path }

// A function that has run as far as a call of `callee`, which hasn't returned.
pub spec data Frame { function: Int, run: Path, callee: Int }

// The outermost frame comes first.
pub spec data Stack { frames: List<Frame> }

// Whether no stack of calls, however deep, enters a `needs_pause` function with collection on.
pub spec fn is_safe(program: Program) -> Bool {
  every stack: Stack { not ends_in_harm(program, stack.frames) }
}

// Whether these calls by name lead from an ordinary function into one that needs a pause, while no
// caller has a pause in force.
spec fn ends_in_harm(program: Program, frames: [Frame]) -> Bool {
  frames.size > 0
    and every frame in frames { calls_with_no_pause(program, frame) }
    and every i in 1..frames.size { frames[i].function == frames[i - 1].callee }
    and not needs_pause(program, frames[0].function)
    and needs_pause(program, frames[frames.size - 1].callee)
}

pub spec fn calls_with_no_pause(program: Program, frame: Frame) -> Bool {
  program.functions.get(frame.function) is some(function)
    and function.body is some(body)
    and frame.run.nodes.last() is some(call)
    and is_real_run(program, body, frame.run.nodes, call)
    and body.flow.has_node(call)
    and body.steps[call].action is :call(callee, _)
    and callee == frame.callee
    and not is_paused(body, frame.run.nodes)
}

pub spec fn needs_pause(program: Program, id: Int) -> Bool {
  program.functions.get(id) is some(function) and function.declared == :needs_pause
}

pub proof fn error_free_is_safe(program: Program) {
  require ends_paths_safely(program)
  claim if has_its_pauses(program) { is_safe(program) }

  prove every stack: Stack {
    if ends_in_harm(program, stack.frames) { not has_its_pauses(program) }
  } by {
    harm_is_error(program, stack.frames)
  }
}

// Walks out to the ordinary function that called the first one that needs a pause.
proof fn harm_is_error(program: Program, frames: [Frame]) {
  require ends_paths_safely(program) and ends_in_harm(program, frames)
  claim not has_its_pauses(program)
  decreases frames.size

  spec last = frames[frames.size - 1]
  if needs_pause(program, last.function) {
    harm_is_error(program, frames[..frames.size - 1])
  } else {
    frame_is_unpaused_call(program, last)
  }
}

pub proof fn frame_is_unpaused_call(program: Program, frame: Frame) {
  require ends_paths_safely(program) and calls_with_no_pause(program, frame)
  require not needs_pause(program, frame.function)
  claim calls_unpaused(
    program.functions[frame.function],
    frame.run.nodes[frame.run.nodes.size - 1],
    frame.callee,
  )

  if program.functions[frame.function].body is some(body) {
    real_run_is_run(program, body, frame.run.nodes, frame.run.nodes[frame.run.nodes.size - 1])
  }
}
