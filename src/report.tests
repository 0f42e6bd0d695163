import ./exports { load }
import ./model_runs { Definition }
import ./random_exports { random_export }

fn report_of(text: Str) -> Text {
  var report = ""
  _ = write_report(load(text), piece => report.add(piece))
  report
}

// The first line of each hazard and warning.
fn headings(report: Str) -> List<Text> {
  report.lines().filter(line => line.starts_with("x.ir")).map(line => copy line)
}

test "a hazard comes with its paths and the calls that lead to the collector" {
  report = report_of(
    "function f(ptr p) [; top:; register p; goto again; again:; call g(); branch 1 to more, out; "
      + "more:; unregister p; goto again; out:; return p; ]; "
      + "function g() [; top:; goto live; dead:; call gc(); return; live:; call gc(); return; ]; "
      + "collector gc"
  )
  expect report == """
    x.ir:6: hazard in f: `p` is held across a call to g
      unprotected since line 9: more -> again
      used later at line 12: again -> out
      calls that lead to a collection:
        x.ir:6: f calls g
        x.ir:21: g calls gc, the collector

    1 hazard in 2 functions, of which 2 may collect

    """
}

test "a loop and an unknown function are shown as such" {
  expect report_of("function f(ptr p) [; top:; use p; call mystery(); goto top; ]") == """
    x.ir:4: hazard in f: `p` is held across a call to mystery
      unprotected since entry: top
      used later at line 3: top -> top
      calls that lead to a collection:
        x.ir:4: f calls mystery, which is unknown and assumed to collect

    1 hazard in 1 function, of which 1 may collect

    """
}

test "a nogc that the body contradicts gets a warning" {
  expect report_of("nogc f; collector gc; function f() [; top:; call gc(); return; ]") == """
    x.ir:3: warning: f is declared `nogc`, but its body may collect
      calls that lead to a collection:
        x.ir:5: f calls gc, the collector

    0 hazards in 1 function, of which 1 may collect

    """
  expect report_of("nogc f; function f() [; top:; return; ]")
    == "0 hazards in 1 function, of which 0 may collect\n"
}

test "a function's hazards follow the warning about its nogc" {
  report = report_of("nogc f; function f(ptr p) [; top:; call g(); return p; ]")
  expect headings(report) == [
    "x.ir:2: warning: f is declared `nogc`, but its body may collect",
    "x.ir:4: hazard in f: `p` is held across a call to g",
  ]
}

test "each of a hundred pointers is checked" {
  names = List.filled_by(100, i => "p{i}")
  parameters = names.map(name => "ptr {name}").join(", ")
  report =
    report_of("function f({parameters}) [; top:; call g(); use {names.join(", ")}; return; ]")
  expect headings(report)
    == names.map(name => "x.ir:3: hazard in f: `{name}` is held across a call to g")
}

test "hazards come by function, then by pointer, then by line" {
  rest = "(ptr a, ptr b) [; top:; call gc(); call gc(); use b, a; return; ]"
  report = report_of("collector g; function f{rest}; function g{rest}")
  expect report.lines()
      .filter(line => line.contains("hazard in"))
      .map(line => "{line.cut_text(" is ").0}")
    == [
      "x.ir:4: hazard in f: `a`",
      "x.ir:5: hazard in f: `a`",
      "x.ir:4: hazard in f: `b`",
      "x.ir:5: hazard in f: `b`",
      "x.ir:11: hazard in g: `a`",
      "x.ir:12: hazard in g: `a`",
      "x.ir:11: hazard in g: `b`",
      "x.ir:12: hazard in g: `b`",
    ]
}

test "a chain shows the first call of each callee" {
  report = report_of("nogc f; function f() [; top:; call g(); call g(); return; ]")
  expect report.contains("x.ir:4: f calls g") and not report.contains("x.ir:5")
}

// Keeps just the function's blocks, calls and pauses, with these lines for `pause` and `resume`.
// Each call is to `link`, and each jump uses p.
fn outline(function: Definition, pause: Str, resume: Str) -> Text {
  var text = "function f(ptr p) ["
  for at, row in function.rows {
    if function.block_starts.has(at) { text.add("; b{row.block}:") }
    if row.pauses { text.add("; {pause}") }
    if row.resumes { text.add("; {resume}") }
    if row.callee is not none { text.add("; call link()") }
    blocks = row.jumps_to else continue
    labels = blocks.map(block => "b{block}").join(", ")
    text.add(if blocks.is_empty() { "; return p" } else { "; branch p to {labels}" })
  }

  "{text}; ]"
}

test "a not paused path is chosen as an unprotected one is, even in a tie" (seed: u64) {
  for function in random_export(seed).definitions {
    errors = report_of("needs_pause link; {outline(function, "pause", "resume")}")
      .split_text("\n\n")
      .filter_map(paragraph => paragraph.cut_text("needs a pause\n  not paused ").1)
      .map(path => "{path}")
    hazards = report_of("collector link; {outline(function, "register p", "unregister p")}")
    expect errors == hazards.lines()
      .filter_map(line => line.strip_prefix("  unprotected "))
      .map(path => "{path}")
  }
}

test "a wrong noreturn is shown at the first return that can run" {
  report = report_of(
    "noreturn f, die; nogc die; function f() [; top:; branch 1 to last, bad, ok; dead:; return; "
      + "bad:; call die(); return; ok:; return; last:; return; ]"
  )
  expect headings(report)
    == ["x.ir:3: warning: f is declared `noreturn`, but can return at line 12"]
}

test "a function that's not declared noreturn is taken to return, even to one that is" {
  report = report_of(
    "noreturn f; function f() [; top:; call spin(); return; ]; function spin() [; top:; goto top; ]"
  )
  expect headings(report) == ["x.ir:2: warning: f is declared `noreturn`, but can return at line 5"]
}

test "any assignment that can run gives a local an object, unless it's a plain null" {
  start = "nogc g, die; noreturn die; function f() [; ptr q; top:; register q"
  filled = each("q = 0", "q = null + 1", "q = call g()", "q = call die()")
  expect headings(report_of("{start}; {filled}; return; ]")) == []
  unfilled = each("q = null", "q.next = 1", "call g(q)", "call die(); q = 1")
  expect headings(report_of("{start}; {unfilled}; return; ]"))
    == ["x.ir:6: warning: f uses `q`, which is never given an object"]
}
