// Puts the lines of one or more exports together as a Program, and refuses any that don't add up.
import ./hazard_rules { overwrites }
import ./noreturn
import ./pauses
import ./program { Action, Body, Declaration, Function, Place, Program, Step }
import ./real_runs { ends_paths_safely }
import ./search { Graph, Path }
import ./syntax { Line, Statement, Variable }

part proofs/loader

// What's wrong with the file that's being loaded.
pub data Problem { line: Int, message: Text }

// A `noreturn` declaration gives no name an id, since the order of the ids breaks ties.
pub type Loader {
  functions: List<Function> = [],
  function_ids: Map<Text, Size> = Map(),
  declared_noreturn: Set<Text> = Set(),
}
  // Each name stands for one function.
  claim every id, function in @functions { @function_ids.get(function.name) == id }
  claim every name, id in @function_ids { id < @functions.size and @functions[id].name == name }

  // No path ends at a call until the program is finished.
  claim every function in @functions {
    if function.body is some(body) { body.calls_go_on() }
  }

pub fn Loader.new() -> Loader { Loader {} }

// Functions and declarations may come in any order, and in any of the files.
pub fn Loader.add_file(edit self, file: Str, text: Str) {
  // No line is skipped, and no mistake in one is passed over.
  claim if succeeds {
    every index, source in text.trim_prefix("\u{feff}").lines() {
      any syntax.parse(given) returned meaning { given == source and is_added(meaning, index + 1) }
    }
  }

  var open: Draft? = none
  for index, source in text.trim_prefix("\u{feff}").lines() {
    line = index + 1
    parsed = syntax.parse(source) catch e {
      fail Problem { line, message: "{e.message}, at column {e.column}" }
    }

    if edit open is some(draft) {
      @add_inside(edit draft, parsed, line)
      if parsed is :end { open = none }
    } else {
      open = @add_outside(parsed, file, line)
    }
  }

  if open is some(draft) {
    fail Problem { line: draft.header_line(), message: "this function has no closing `}`" }
  }
}

// Paths are ended only now, since a `noreturn` may come after the calls that it applies to, and
// before the body that contradicts it.
pub fn Loader.finish(take self) -> Program {
  claim result.functions.size == (old @functions).size
  claim every id, function in result.functions { (old self).is_finished_as(id, function) }

  claim result.declared_noreturn == old @declared_noreturn
  claim ends_paths_safely(result)

  // Each path that a report shows is one of its function's, so none goes on past such a call.
  claim every function in result.functions {
    every path: Path { not (old self).goes_past_an_end(function, path.nodes) }
  }

  if not @declared_noreturn.is_empty() {
    standing = noreturn.find_standing(@functions, @declared_noreturn)
    for edit function in @functions {
      if edit function.body is some(body) { body.flow = flow_ending_at(standing, body) }
    }
  }

  // allow(slow-guard): The callees are checked once, for the whole program.
  program = Program { functions: take @functions, declared_noreturn: take @declared_noreturn }
  proof finished_ends_paths_safely(old self, program)
  program
}

// The body's flow, with no edge out of a call whose `noreturn` stands. `standing` has a flag for
// each function.
fn flow_ending_at(standing: [Bool], body: Body) -> Graph {
  claim result.successors.size == body.steps.size
  claim every at, step in body.steps {
    if step.action is :call(callee, _) and standing.get(callee) == true {
      result.successors[at].is_empty()
    } else {
      result.successors[at] == body.flow.successors[at]
    }
  }

  var successors = copy body.flow.successors
  for at, step in body.steps {
    if step.action is :call(callee, _) and standing[callee] { successors[at].clear() }
  }

  Graph { successors }
}

// Returns the function that this line begins, if it begins one.
fn Loader.add_outside(edit self, parsed: Line, file: Str, line: Int) -> Draft? {
  claim if succeeds { @keeps_others(old self, parsed, none) }
  claim if succeeds {
    match parsed {
      :blank => result is none
      :declaration(declaration, names) => result is none and @declares(names, declaration)
      :noreturn(names) => result is none and every name in names { @declared_noreturn.has(name) }
      :function(name, parameters) => {
        result is some(draft)
          and draft.function < @functions.size
          and @functions[draft.function].name == name
          and @functions[draft.function].body is none
          and draft.begins_with(parameters)
      }
      :variables(_) | :label(_) | :statement(_) | :end => false
    }
  }

  match parsed {
    :blank => {}
    :declaration(declaration, names) => for name in names {
      @declare(name, declaration, file, line)
    }
    :noreturn(names) => for name in names { @declared_noreturn.add(name) }
    :function(name, parameters) => {
      function = @id_of(name)
      if @functions[function].body is some(body) {
        fail Problem {
          line,
          message: "`{name}` is already defined at {body.file}:{body.header_line()}",
        }
      }

      return Draft.new(function, file, line, parameters)
    }
    :variables(_) | :label(_) | :statement(_) | :end => {
      fail Problem { line, message: "this line belongs inside a function" }
    }
  }

  none
}

fn Loader.add_inside(edit self, edit draft: Draft, parsed: Line, line: Int) {
  claim if succeeds {
    draft.keeps(old draft)
      and draft.adds_nothing_else(old draft, parsed)
      and @keeps_others(old self, parsed, draft.function)
  }

  claim if succeeds {
    match parsed {
      :blank => true
      :variables(variables) => draft.declares(variables)
      :label(label) => draft.block_starts.get(label) == draft.steps.size
      :statement(statement) => {
        draft.steps.size == (old draft).steps.size + 1
          and draft.ends_with(statement, line, @functions)
      }
      :end => @functions[draft.function].body is some(body) and draft.is_finished_as(body)
      :declaration(_, _) | :noreturn(_) | :function(_, _) => false
    }
  }

  match parsed {
    :blank => {}
    :variables(variables) => for variable in variables { draft.add_variable(variable, line) }
    :label(label) => draft.begin_block(label, line)
    :statement(statement) => {
      callee: Size? = if statement.callee is some(name) { @id_of(name) } else { none }
      draft.add_statement(statement, callee, line)
    }
    :end => @functions[draft.function].body = draft.finish(line)
    :declaration(_, _) | :noreturn(_) | :function(_, _) => {
      fail Problem { line, message: "expected the `}` of the function above" }
    }
  }
}

fn Loader.declare(edit self, name: Str, declaration: Declaration, file: Str, line: Int) {
  id = @id_of(name)
  if @functions[id].declared is some(earlier) and earlier != declaration {
    both = Declaration.all.filter(kind => kind == earlier or kind == declaration)
    words = both.map(kind => "`{kind.name}`").join(" and ")
    fail Problem { line, message: "`{name}` is declared both {words}" }
  }

  @functions[id].declared = declaration
  if @functions[id].declared_at is none { @functions[id].declared_at = Place { file, line } }
}

fn Loader.id_of(edit self, name: Str) -> Size {
  if @function_ids.get(name) is some(id) { return id }
  id = @functions.size
  @function_ids[name] = id
  @functions.push(Function { name })
  id
}

type Slot = pointer(Size) | other

// A function whose `}` is still to come.
type Draft {
  function: Size,
  file: Text,
  steps: List<Step>,
  variables: Map<Text, Slot> = Map(),
  pointers: List<Text> = [],
  block_starts: Map<Text, Size> = Map(),  // The first step of each block, by its label.
  jumps: Map<Size, List<Text>> = Map(),   // The labels that each jump names, by its step.
  is_in_block: Bool = false,
}
  claim every at, _ in @jumps { at < @steps.size and @steps[at].action is :jump }

  // Each name stands for one pointer.
  claim every pointer, name in @pointers { @variables.get(name) == :pointer(pointer) }
  claim every name, slot in @variables {
    if slot is :pointer(pointer) { pointer < @pointers.size and @pointers[pointer] == name }
  }

// The first steps stand for the header, and for the caller, who assigns the parameters. They count
// as part of the first block, but a jump to that block doesn't repeat them.
fn Draft.new(function: Size, file: Str, line: Int, parameters: [Variable]) -> Draft {
  claim if succeeds {
    result.function == function and result.begins_with(parameters)
  }

  var draft = Draft { function, file, steps: [Step { line, block: 0 }] }
  for parameter in parameters { draft.add_variable(parameter, line) }
  for pointer in 0..draft.pointers.size {
    invariant draft.steps.size == pointer + 1

    draft.steps.push(Step { line, block: 0, action: :assign(pointer) })
  }

  draft
}

fn Draft.header_line(self) -> Int { @steps[0].line }

fn Draft.add_variable(edit self, variable: Variable, line: Int) {
  if @variables.has(variable.name) {
    fail Problem { line, message: "`{variable.name}` is already declared" }
  }

  match variable.kind {
    :int => @variables[variable.name] = :other
    :ptr => {
      @variables[variable.name] = :pointer(@pointers.size)
      @pointers.push(variable.name)
    }
  }
}

fn Draft.begin_block(edit self, label: Str, line: Int) {
  @check_block_has_ended(line)
  if @block_starts.has(label) {
    fail Problem { line, message: "there's already a block `{label}`" }
  }

  @block_starts[label] = @steps.size
  @is_in_block = true
}

fn Draft.check_block_has_ended(self, line: Int) {
  if @is_in_block {
    fail Problem { line, message: "the block above has to end with `goto`, `branch` or `return`" }
  }
}

fn Draft.add_statement(edit self, statement: Statement, callee: Size?, line: Int) {
  proved require (callee is none) == (statement.callee is none)
  claim if succeeds {
    @steps.last() is some(step) and stands_for(step, statement, @pointers)
  }

  if not @is_in_block {
    fail Problem { line, message: "expected a label to begin a block" }
  }

  reads = statement.reads.filter_map(name => @pointer_named(name, line))
  action = @action_of(statement, callee, line)
  if statement.action is :jump(labels) {
    @jumps[@steps.size] = labels.map(label => "{label}")
    @is_in_block = false
  }

  callee_named_like_variable = statement.callee is some(name) and @variables.has(name)
  @steps.push(Step {
    line,
    block: @block_starts.size - 1,
    reads,
    action,
    callee_named_like_variable,
  })
}

fn Draft.action_of(self, statement: Statement, callee: Size?, line: Int) -> Action {
  if callee is some(function) {
    :assign(name) = statement.action else return :call(function, none)
    return :call(function, @pointer_named(name, line))
  }

  match statement.action {
    :nothing => :nothing
    :jump(_) => :jump
    :pause => :pause
    :resume => :resume
    :assign(name) => :assign(@pointer_named(name, line) else return :nothing)
    :assign_null(name) => :assign_null(@pointer_named(name, line) else return :nothing)
    :register(name) => :register(@root_named(name, line))
    :unregister(name) => :unregister(@root_named(name, line))
  }
}

// Returns none for an `int`.
fn Draft.pointer_named(self, name: Str, line: Int) -> Size? {
  slot = @variables.get(name)
    else fail Problem { line, message: "`{name}` hasn't been declared `ptr` or `int`" }
  if slot is :pointer(pointer) { pointer } else { none }
}

fn Draft.root_named(self, name: Str, line: Int) -> Size {
  @pointer_named(name, line)
    else fail Problem { line, message: "`{name}` is an `int`, and only a `ptr` can be registered" }
}

fn Draft.finish(self, line: Int) -> Body {
  claim if succeeds { @is_finished_as(result) and result.calls_go_on() }

  @check_block_has_ended(line)
  if @block_starts.is_empty() {
    fail Problem { line, message: "a function needs at least one block" }
  }

  var successors = List<List<Size>>()
  for at, step in @steps {
    invariant successors.size == at
    invariant every from in 0..at {
      every to: Size { successors[from].has(to) == @leads(from, to) }
    }

    if @jumps.get(at) is some(labels) {
      successors.push(labels.map(label => @start_of(label, step.line)))
    } else {
      successors.push([at + 1])
    }
  }

  body = Body {
    file: @file,
    pointers: @pointers,
    labels: @block_starts.keys(),
    steps: @steps,
    flow: Graph { successors },
  }

  if pauses.stray_resumes(body).first() is some(at) {
    fail Problem { line: body.steps[at].line, message: "there's no pause to resume" }
  }

  body
}

fn Draft.start_of(self, label: Str, line: Int) -> Size {
  @block_starts.get(label) else fail Problem { line, message: "there's no block `{label}`" }
}
