// An engine's functions, with each name replaced by its position in a list. Variables that aren't
// object pointers are left out.
import ./search { Graph, Path, Query, Tree }

part proofs/runs

// `functions` has each name that the export defines, calls or gives a `Declaration`, in the order
// that it first does so. A name that's only declared `noreturn` isn't among them.
// `declared_noreturn` has all of the names that are declared so, whether or not that stands.
pub data Program { functions: List<Function>, declared_noreturn: Set<Text> }
  where every function in functions {
    if function.body is some(body) {
      every step in body.steps {
        if step.action is :call(callee, _) { callee < functions.size }
      }
    }
  }

pub data Function {
  name: Text,
  declared: Declaration? = none,
  declared_at: Place? = none,  // Its first declaration, if it has several.
  body: Body? = none,
}

pub fn Function.first_declaration(self) -> read Place {
  @declared_at else panic("the loader keeps the place of each declaration")
}

pub fn Function.defined_body(self) -> read Body {
  @body else panic("only a defined function is checked, or makes calls")
}

// Each is named as the export spells it. A function has at most one, so `noreturn`, which goes with
// any, isn't among them. A message that names two gives them in this order.
pub type Declaration = collector | nogc | needs_pause

pub data Place { file: Text, line: Int }

// A run begins at step 0, which stands for the function's header, and goes on along the edges of
// `flow`. None of them leads back to step 0. Once the program is loaded, none leads on from a call
// whose `noreturn` stands.
pub data Body {
  file: Text,
  pointers: List<Text>,
  labels: List<Text>,
  steps: List<Step>,
  flow: Graph,
}
  where steps.size == flow.successors.size and steps.size > 0 and steps[0].action is :nothing,
    every targets in flow.successors { not targets.has(0) }

// A step reads its pointers before it takes its action. `block` is a position in `labels`.
pub data Step {
  line: Int,
  block: Size,
  reads: List<Size> = [],
  action: Action = :nothing,
  // The step is a call by name, and a `ptr` or `int` that's declared above has that name too.
  callee_named_like_variable: Bool = false,
}

pub type Action =
  | nothing
  | jump
  | assign(Size)
  | assign_null(Size)
  | register(Size)
  | unregister(Size)
  | pause
  | resume
  | call(callee: Size, target: Size?)  // The target is assigned once the callee has returned.

pub fn Body.header_line(self) -> Int { @steps[0].line }

// Whether these steps, in this order, are a run of the function as far as `end`.
pub spec fn Body.is_run(self, run: [Int], end: Int) -> Bool {
  @flow.has_path(run) and run[0] == 0 and run[run.size - 1] == end
}

pub spec fn Body.can_run(self, step: Int) -> Bool {
  any run: Path { @is_run(run.nodes, step) }
}

pub spec fn Body.is_return(self, at: Int) -> Bool {
  @flow.has_node(at) and @steps[at].action is :jump and @flow.successors[at].is_empty()
}

pub fn Body.returns_at(self, at: Size) -> Bool {
  claim result == @is_return(at)

  @steps[at].action is :jump and @flow.successors[at].is_empty()
}

// A flag for each step, which says whether it's a jump.
pub fn Body.jump_flags(self) -> List<Bool> { @steps.map(step => step.action is :jump) }

pub spec fn Body.calls_go_on(self) -> Bool {
  every at, step in @steps {
    if step.action is :call(_, _) { @flow.has_edge(at, at + 1) }
  }
}

// Finds the steps that some run gets to.
pub fn Body.search_from_entry(self) -> Tree {
  claim result.graph == @flow and result.query == Query { starts: [0] }
  claim every step in 0..@steps.size { result.has(step) == @can_run(step) }

  @flow.search(Query { starts: [0] })
}

pub fn Body.that_can_run(self, steps: [Size]) -> List<Size> {
  proved require every at in steps { at < @steps.size }
  claim every at in result { steps.has(at) and @can_run(at) }
  claim every at in steps {
    if @can_run(at) { result.has(at) }
  }

  if steps.is_empty() { return [] }  // Most functions have none, and needn't pay for a search.
  runs = @search_from_entry()
  steps.filter(at => runs.has(at))
}
