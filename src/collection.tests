import ./exports { load }

// Builds a function that makes these calls in turn.
fn calling(name: Str, callees: Str) -> Text {
  lines = callees.words().map(callee => "call {callee}(); ").join("")
  "function {name}() [; int hook; top:; {lines}return; ]; "
}

// The names on the chain from f, or "" if f can't collect.
fn chain_of_f(text: Str) -> Text {
  program = load("collector gc; nogc strlen; {text}")
  collection = Collection.of(UnpausedCalls.of(program))
  id = program.functions.find_where(function => function.name == "f") else panic("there's an f")
  if not collection.may_collect[id] { return "" }
  collection.chain_from(id).map(link => program.functions[link].name).join(" ")
}

test "collection spreads to callers" {
  expect chain_of_f(calling("f", "strlen g") + calling("g", "gc")) == "f g gc"
  expect chain_of_f(calling("f", "strlen g") + calling("g", "strlen")) == ""
  expect chain_of_f(calling("f", "") + calling("g", "f gc")) == ""
}

test "an unknown function collects unless it's declared not to" {
  expect chain_of_f(calling("f", "mystery")) == "f mystery"
  expect chain_of_f(calling("f", "mystery") + "nogc mystery") == ""
  expect chain_of_f(calling("f", "*hook") + "nogc hook") == "f *hook"
}

test "recursion collects only if something on the way does" {
  expect chain_of_f(calling("f", "f g") + calling("g", "f")) == ""
  expect chain_of_f(calling("f", "f g") + calling("g", "f gc")) == "f g gc"
}

test "a call that can't be reached doesn't count" {
  expect chain_of_f("function f() [; top:; return; dead:; call gc(); goto top; ]") == ""
}

test "a collector collects whatever its body, and nogc doesn't overrule a body" {
  expect chain_of_f(calling("f", "gc") + calling("gc", "")) == "f gc"
  expect chain_of_f(calling("f", "strlen") + calling("strlen", "gc")) == "f strlen gc"
}

test "a needs_pause function can't collect if it has a body, and is unknown if it hasn't" {
  expect chain_of_f(calling("f", "g") + calling("g", "gc mystery") + "needs_pause g") == ""
  expect chain_of_f(calling("f", "g") + "needs_pause g") == "f g"
}

test "a noreturn call may collect, but no call after it counts" {
  expect chain_of_f(calling("f", "die gc") + "noreturn die") == "f die"
  expect chain_of_f(calling("f", "die gc") + "noreturn die; nogc die") == ""
  expect chain_of_f(calling("f", "die") + calling("die", "gc") + "noreturn die") == "f die gc"
}

test "a noreturn declaration doesn't change which of two chains is shown" {
  functions = calling("f", "g h") + calling("g", "gc") + calling("h", "gc")
  declared = "noreturn {each("f", "h", "gc")}; "
  expect chain_of_f(declared + functions) == chain_of_f(functions)
}

test "the chain is the shortest that ends at a collector" {
  deep = calling("g", "h") + calling("h", "gc")
  expect chain_of_f(calling("f", "g h") + deep) == "f h gc"
  expect chain_of_f(calling("f", "mystery g") + deep) == "f g h gc"
}
