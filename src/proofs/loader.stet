// What each kind of line has to do to the program that's being loaded. Only claims use these.
part of loader

spec fn is_added(meaning: Line, number: Int) -> Bool {
  Loader.add_inside(parsed: meaning, line: number) returned _
    or Loader.add_outside(parsed: meaning, line: number) returned _
}

spec fn Loader.declares(self, names: [Str], declaration: Declaration) -> Bool {
  every name in names {
    @function_ids.get(name) is some(id) and @functions[id].declared == declaration
  }
}

// Whether this line has changed no declaration or body but those that it gives. `open` is the
// function that the line is in.
spec fn Loader.keeps_others(self, earlier: Loader, parsed: Line, open: Size?) -> Bool {
  earlier.functions.size <= @functions.size
    and every name in earlier.declared_noreturn { @declared_noreturn.has(name) }
    and every name in @declared_noreturn {
      earlier.declared_noreturn.has(name) or (parsed is :noreturn(names) and names.has(name))
    }
    and every id, function in @functions {
      before = earlier.functions.get(id) else Function { name: function.name }
      function.name == before.name
        and (function.declared == before.declared
          or (parsed is :declaration(_, names) and names.has(function.name)))
        and (function.body == before.body or (parsed is :end and open == id))
    }
}

// Whether this is the function that was loaded, less just the edges out of each call whose
// `noreturn` stands.
spec fn Loader.is_finished_as(self, id: Int, function: Function) -> Bool {
  loaded = @functions.get(id) else return false
  written = loaded.body else return function == loaded
  function == Function { ..loaded, body: function.body }
    and function.body is some(body)
    and body.file == written.file
    and body.pointers == written.pointers
    and body.labels == written.labels
    and body.steps == written.steps
    and every at, step in written.steps {
      if @ends_path_at(step) {
        body.flow.successors[at].is_empty()
      } else {
        body.flow.successors[at] == written.flow.successors[at]
      }
    }
}

// Whether this is a path of the function that takes another step after a call whose `noreturn`
// stands.
spec fn Loader.goes_past_an_end(self, function: Function, path: [Int]) -> Bool {
  function.body is some(body)
    and body.flow.has_path(path)
    and any i in 0..path.size - 1 { @ends_path_at(body.steps[path[i]]) }
}

// Whether the step calls a function by a name whose `noreturn` declaration stands.
spec fn Loader.ends_path_at(self, step: Step) -> Bool {
  step.action is :call(id, _) and noreturn.stands(@functions, @declared_noreturn, id)
}

spec fn Draft.declares(self, variables: [Variable]) -> Bool {
  every variable in variables { @pointers.has(variable.name) == (variable.kind is :ptr) }
}

// Whether the steps so far just assign each parameter that's a pointer.
spec fn Draft.begins_with(self, parameters: [Variable]) -> Bool {
  @declares(parameters)
    and @jumps.is_empty()
    and @steps.size == @pointers.size + 1
    and every pointer in 0..@pointers.size { @steps[pointer + 1].action == :assign(pointer) }
}

// Whether all that an earlier draft had is still here.
spec fn Draft.keeps(self, earlier: Draft) -> Bool {
  @function == earlier.function
    and earlier.steps.is_prefix_of(@steps)
    and earlier.pointers.is_prefix_of(@pointers)
    and every label, start in earlier.block_starts { @block_starts.get(label) == start }
    and every at in 0..earlier.steps.size { @jumps.get(at) == earlier.jumps.get(at) }
}

// Whether each step, block and pointer that's new since an earlier draft is one that this line
// gives.
spec fn Draft.adds_nothing_else(self, earlier: Draft, parsed: Line) -> Bool {
  (@steps.size == earlier.steps.size or parsed is :statement(_))
    and every label, _ in @block_starts {
      earlier.block_starts.has(label) or (parsed is :label(name) and name == label)
    }
    and every pointer in earlier.pointers.size..@pointers.size {
      parsed is :variables(variables)
        and any variable in variables { variable.name == @pointers[pointer] }
    }
}

// Whether the last step is this statement, with its call and the labels that it names.
spec fn Draft.ends_with(self, statement: Statement, line: Int, functions: [Function]) -> Bool {
  step = @steps.last() else return false
  calls_it = if step.action is :call(id, _) {
    id < functions.size and statement.callee == functions[id].name
  } else {
    statement.callee is none
  }

  jumps_there = if statement.action is :jump(labels) {
    @jumps.get(@steps.size - 1) is some(kept)
      and kept.size == labels.size
      and every i, label in labels { kept[i] == label }
  } else {
    not @jumps.has(@steps.size - 1)
  }

  step.line == line and calls_it and jumps_there and stands_for(step, statement, @pointers)
}

// Whether the step jumps, pauses and resumes just as the statement does, and does to each pointer
// just what the statement does to the variable of that name.
spec fn stands_for(step: Step, statement: Statement, pointers: [Text]) -> Bool {
  (step.action is :jump) == (statement.action is :jump(_))
    and (step.action is :pause) == (statement.action is :pause)
    and (step.action is :resume) == (statement.action is :resume)
    and every pointer, name in pointers {
      step.reads.has(pointer) == statement.reads.has(name)
        and overwrites(step, pointer)
          == (statement.action == :assign(name) or statement.action == :assign_null(name))
        and (step.action == :assign_null(pointer)) == (statement.action == :assign_null(name))
        and (step.action == :register(pointer)) == (statement.action == :register(name))
        and (step.action == :unregister(pointer)) == (statement.action == :unregister(name))
    }
}

spec fn Draft.is_finished_as(self, body: Body) -> Bool {
  body.steps == @steps and body.pointers == @pointers and every from in 0..@steps.size {
    every to: Size { body.flow.has_edge(from, to) == @leads(from, to) }
  }
}

// A jump leads to each block that it names, and any other step to the next.
spec fn Draft.leads(self, from: Int, to: Int) -> Bool {
  labels = @jumps.get(from) else return to == from + 1
  any label in labels { @block_starts.get(label) is some(start) and start == to }
}

proof fn finished_ends_paths_safely(loader: Loader, program: Program) {
  require program.functions.size == loader.functions.size
  require program.declared_noreturn == loader.declared_noreturn
  require every id, function in program.functions { loader.is_finished_as(id, function) }
  claim ends_paths_safely(program)

  prove every id in 0..program.functions.size {
    if noreturn.stands(loader.functions, loader.declared_noreturn, id) {
      real_runs.is_dead_end(program, id)
    }
  } by {
    prove every standing: noreturn.Standing {
      if noreturn.can_all_stand(loader.functions, loader.declared_noreturn, standing.flags)
          and standing.flags[id] {
        real_runs.is_dead_end(program, id)
      }
    } by {
      standing_one_is_dead_end(loader, program, standing, id)
    }
  }
}

// Each run that's left in the finished body avoids the calls of all that can stand.
proof fn standing_one_is_dead_end(
  loader: Loader,
  program: Program,
  standing: noreturn.Standing,
  id: Size,
) {
  require program.functions.size == loader.functions.size and id < program.functions.size
  require program.declared_noreturn == loader.declared_noreturn
  require loader.is_finished_as(id, program.functions[id])
  require noreturn.can_all_stand(loader.functions, loader.declared_noreturn, standing.flags)
    and standing.flags[id]
  claim real_runs.is_dead_end(program, id)

  if program.functions[id].body is some(body) and loader.functions[id].body is some(written) {
    prove every at: Size, run: Path {
      if body.is_run(run.nodes, at) { noreturn.avoids(written, standing.flags, run.nodes, at) }
    }
  }
}
