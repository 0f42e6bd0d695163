// The harm that `needs_pause` is there to prevent, told as it happens in a stack of calls. Only
// `pause` and `resume` switch collection here, so nothing is taken on trust from a declaration.
import ./call_stacks { Frame, Stack, calls_with_no_pause, frame_is_unpaused_call, needs_pause }
import ./pause_rules { has_its_pauses }
import ./program { Program }
import ./real_runs { ends_paths_safely }

// Whether no stack of calls, however deep, enters a `needs_pause` function with collection on.
pub spec fn is_safe(program: Program) -> Bool {
  every stack: Stack { not ends_in_harm(program, stack.frames) }
}

// Whether these calls by name lead from an ordinary function into one that needs a pause, while no
// caller has a pause in force.
spec fn ends_in_harm(program: Program, frames: [Frame]) -> Bool {
  frames.size > 0
    and every frame in frames { calls_with_no_pause(program, frame) }
    and every i in 1..frames.size { frames[i].function == frames[i - 1].callee }
    and not needs_pause(program, frames[0].function)
    and needs_pause(program, frames[frames.size - 1].callee)
}

pub proof fn error_free_is_safe(program: Program) {
  require ends_paths_safely(program)
  claim if has_its_pauses(program) { is_safe(program) }

  prove every stack: Stack {
    if ends_in_harm(program, stack.frames) { not has_its_pauses(program) }
  } by {
    harm_is_error(program, stack.frames)
  }
}

// Walks out to the ordinary function that called the first one that needs a pause.
proof fn harm_is_error(program: Program, frames: [Frame]) {
  require ends_paths_safely(program) and ends_in_harm(program, frames)
  claim not has_its_pauses(program)
  decreases frames.size

  spec last = frames[frames.size - 1]
  if needs_pause(program, last.function) {
    harm_is_error(program, frames[..frames.size - 1])
  } else {
    frame_is_unpaused_call(program, last)
  }
}
