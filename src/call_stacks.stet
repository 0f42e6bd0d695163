// Stacks of calls as they can really happen. src/missing_pauses.stet and src/moved_pointers.stet
// tell their harms in these terms. Only claims use these definitions.
import ./pause_rules { calls_unpaused, is_paused }
import ./program { Program }
import ./real_runs { ends_paths_safely, is_real_run, real_run_is_run }
import ./search { Path }

// A function that has run as far as a call of `callee`, which hasn't returned.
pub spec data Frame { function: Int, run: Path, callee: Int }

// The outermost frame comes first.
pub spec data Stack { frames: List<Frame> }

pub spec fn calls_with_no_pause(program: Program, frame: Frame) -> Bool {
  program.functions.get(frame.function) is some(function)
    and function.body is some(body)
    and frame.run.nodes.last() is some(call)
    and is_real_run(program, body, frame.run.nodes, call)
    and body.flow.has_node(call)
    and body.steps[call].action is :call(callee, _)
    and callee == frame.callee
    and not is_paused(body, frame.run.nodes)
}

pub spec fn needs_pause(program: Program, id: Int) -> Bool {
  program.functions.get(id) is some(function) and function.declared == :needs_pause
}

pub proof fn frame_is_unpaused_call(program: Program, frame: Frame) {
  require ends_paths_safely(program) and calls_with_no_pause(program, frame)
  require not needs_pause(program, frame.function)
  claim calls_unpaused(
    program.functions[frame.function],
    frame.run.nodes[frame.run.nodes.size - 1],
    frame.callee,
  )

  if program.functions[frame.function].body is some(body) {
    real_run_is_run(program, body, frame.run.nodes, frame.run.nodes[frame.run.nodes.size - 1])
  }
}
