import ./exports { expand, load }

fn problem(text: Str) -> Text {
  _ = load(text) catch e { return "{e.line}: {e.message}" }
  "accepted"
}

// The function's own lines begin at line 3.
fn problem_inside(lines: Str) -> Text { problem("function f(ptr a, int n) [; top:; {lines}; ]") }

test "a function becomes steps and edges" {
  loaded = load(
    "function f(int n, ptr a) [; ptr b; top:; b = call g(a, n); n = b.size; "
      + "branch n to top, done; done:; return b; ]; nogc g"
  )
  expect loaded.functions[1]
    == Function { name: "g", declared: :nogc, declared_at: Place { file: "x.ir", line: 10 } }
  body = try loaded.functions[0].body
  expect body.pointers == ["a", "b"] and body.labels == ["top", "done"]
  expect body.steps == [
    Step { line: 1, block: 0 },
    Step { line: 1, block: 0, action: :assign(0) },
    Step { line: 4, block: 0, reads: [0], action: :call(1, 1) },
    Step { line: 5, block: 0, reads: [1] },
    Step { line: 6, block: 0, action: :jump },
    Step { line: 8, block: 1, reads: [1], action: :jump },
  ]
  expect body.flow.successors == [[1], [2], [3], [4], [2, 5], []]
}

test "no edge leads on from a call of a noreturn function, wherever it's declared" {
  function = "function f(ptr a, int die) [; top:; call *die(); a = call die(); call g(); return; ]"
  loaded =
    load(if each(true, false) { "noreturn die; {function}" } else { "{function}; noreturn die" })
  expect (try loaded.functions[0].body).flow.successors == [[1], [2], [3], [], [5], []]
}

test "files share their functions, but not their definitions" {
  var loader = Loader.new()
  loader.add_file("a.ir", expand("function f() [; top:; call g(); return; ]"))
  loader.add_file("b.ir", expand("function g() [; top:; return; ]"))
  expect loader.add_file("c.ir", expand("; function g() [")) fails Problem {
    line: 2,
    message: "`g` is already defined at b.ir:1",
  }

  expect loader.finish().functions.map(function => function.body is not none) == [true, true]
}

test "a byte-order mark and CR LF make no difference" {
  expect load("\u{feff}nogc f\r\nnogc g\r\n") == load("nogc f; nogc g")
}

test "a function that's cut short or out of place is refused" {
  expect problem("nogc g; function f() [; top:; return") == "2: this function has no closing `}`"
  expect problem("function f() [; function g() [") == "2: expected the `}` of the function above"
  expect problem("function f() [; ]") == "2: a function needs at least one block"
  expect problem(each("return", "]", "top:", "ptr a")) == "1: this line belongs inside a function"
}

test "a block begins with a label and ends with a jump" {
  expect problem_inside("return; use a") == "4: expected a label to begin a block"
  expect problem_inside(each("use a", "use a; next:; return"))
    == "4: the block above has to end with `goto`, `branch` or `return`"
  expect problem_inside("return; top:; return") == "4: there's already a block `top`"
  expect problem_inside("branch n to top, tip") == "3: there's no block `tip`"
}

test "a resume that can run needs a pause on some path to it" {
  stray = "there's no pause to resume"
  expect problem_inside("resume; resume; pause; return") == "3: {stray}"
  expect problem_inside("pause; pause; resume; resume; return") == "6: {stray}"
  expect problem_inside("goto b; dead:; pause; goto b; b:; resume; return") == "8: {stray}"
  expect problem_inside("goto b; a:; resume; return; b:; resume; goto a") == "5: {stray}"
  expect problem_inside("resume; pause; goto top") == "accepted"
  expect problem_inside("branch n to a, b; a:; pause; goto b; b:; resume; return") == "accepted"
  expect problem_inside("pause; return; dead:; resume; return") == "accepted"
}

test "a resume with no pause is found at the function's end, after a missing block" {
  expect problem_inside("resume; goto tip") == "4: there's no block `tip`"
  expect problem_inside("resume; use b; return") == "4: `b` hasn't been declared `ptr` or `int`"
  expect problem_inside("resume; return; ]; return") == "3: there's no pause to resume"
}

test "the format is checked as if every call returned" {
  start = "noreturn die; function f(int n) [; top:"
  expect problem("{start}; call die(); ]")
    == "5: the block above has to end with `goto`, `branch` or `return`"
  expect problem("{start}; call die(); resume; return; ]") == "5: there's no pause to resume"
  expect problem("{start}; branch n to a, b; a:; pause; call die(); goto b; b:; resume; return; ]")
    == "accepted"
}

test "a variable is declared once, before it's used" {
  expect problem_inside(each("use b", "b = a", "b = null", "b = call g()", "unregister b"))
    == "3: `b` hasn't been declared `ptr` or `int`"
  expect problem_inside("int a") == "3: `a` is already declared"
  expect problem_inside("register n") == "3: `n` is an `int`, and only a `ptr` can be registered"
}

test "declarations may repeat, but not disagree" {
  expect problem("nogc f; nogc f") == "accepted"
  expect problem("nogc f; collector f") == "2: `f` is declared both `collector` and `nogc`"
  expect problem("needs_pause f; needs_pause f") == "accepted"
  expect problem(each("collector f; needs_pause f", "needs_pause f; collector f"))
    == "2: `f` is declared both `collector` and `needs_pause`"
  expect problem(each("nogc f; needs_pause f", "needs_pause f; nogc f"))
    == "2: `f` is declared both `nogc` and `needs_pause`"
}

test "noreturn may repeat, and goes with any other declaration, outside a function" {
  other = each("collector", "nogc", "needs_pause", "noreturn")
  expect problem("noreturn f, f; {other} f; noreturn f") == "accepted"
  expect problem("nogc f; noreturn f; collector f")
    == "3: `f` is declared both `collector` and `nogc`"
  expect problem_inside("noreturn g") == "3: expected the `}` of the function above"
}

test "a syntax error has its line and column" {
  expect problem_inside("goto") == "3: expected a name, at column 5"
}
