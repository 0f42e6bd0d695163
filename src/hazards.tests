import ./exports { load }

// The lines follow the label `top` of a function with a parameter p and a local q, and are numbered
// from 1. Each hazard is given as its pointer, and the lines of the call, the jumps after it and
// the use.
fn hazards_in(lines: Str) -> List<Text> {
  program = load("function f(ptr p, int n) [; ptr q; top:; {lines}; ]")
  body = program.functions[0].body else panic("f comes first")
  may_collect = program.functions.map(function => function.name == "gc")
  checker = Checker.new(body)
  var all = List<Text>()
  for pointer, name in body.pointers {
    found = checker.find(pointer, may_collect) else continue
    for call in found.calls {
      route = found.route_to_use(call)
      steps = [route.first] + route.landmarks.filter(at => at != route.last) + [route.last]
      all.push("{name} {steps.map(at => body.steps[at].line - 3)}")
    }
  }

  all
}

test "a pointer is held across each collecting call before its use" {
  expect hazards_in("call gc(); return p") == ["p [1, 2]"]
  expect hazards_in("call gc(p, p); call gc(p); use p; return") == ["p [1, 2]", "p [2, 3]"]
  expect hazards_in("call strlen(p); return p") == []
  expect hazards_in("call gc(p); return") == []
}

test "any read is a use, even one that overwrites the pointer or stores through it" {
  use = each("q = p", "p = p.next", "p.size = 0", "q.next = p", "p = call strlen(p)", "register p")
  expect hazards_in("call gc(); {use}; return") == ["p [1, 2]"]
}

test "a pointer that's overwritten before its next use is no hazard" {
  expect hazards_in("call gc(); {each("p = null", "p = q", "p = call strlen()")}; return p") == []
  expect hazards_in("p = call gc(p); return p") == []
}

test "overwriting on one path doesn't save another" {
  expect hazards_in("call gc(); branch n to a, b; a:; p = null; goto b; b:; return p")
    == ["p [1, 2, 7]"]
}

test "a use may come before the call, around a loop" {
  expect hazards_in("use p; call gc(); goto top") == ["p [2, 3, 1]"]
  expect hazards_in("call gc(p); goto top") == ["p [1, 2, 1]"]
  expect hazards_in("p = call gc(); use p; call gc(); goto top") == []
}

test "a registration protects its variable until it's unregistered" {
  expect hazards_in("register p; call gc(); unregister p; return p") == []
  expect hazards_in("register p; p = p.next; call gc(); return p") == []
  expect hazards_in("register p; q = p; call gc(); return q") == ["q [3, 4]"]
  expect hazards_in("register p; register p; unregister p; call gc(); return p") == ["p [4, 5]"]
}

test "protection has to hold on every path" {
  rest = "a:; register p; goto c; c:; call gc(); return p"
  expect hazards_in("branch n to a, c; {rest}") == ["p [6, 7]"]
  expect hazards_in("branch n to a, b; b:; register p; goto c; {rest}") == []
}

test "protection has to hold each time around a loop" {
  start = "register p; goto a; a:; call gc(); use p; unregister p"
  expect hazards_in("{start}; goto a") == ["p [4, 5]"]
  expect hazards_in("{start}; goto top") == []
}

test "a variable that holds no object is no hazard" {
  expect hazards_in("call gc(); return q") == []
  expect hazards_in("p = null; call gc(); return p") == []
  expect hazards_in("call gc(); use q; q = call strlen(); goto top") == ["q [1, 2]"]
}

test "code that can't be reached neither has a hazard nor causes one" {
  expect hazards_in("return; a:; q = p; call gc(); return q") == []
  expect hazards_in(
    "register p; goto b; a:; unregister p; q = p; goto b; b:; call gc(); use p, q; return"
  ) == []
}

test "a paused call is no hazard, but still uses its arguments and overwrites its result" {
  expect hazards_in("pause; call gc(); resume; return p") == []
  expect hazards_in("call gc(); pause; call gc(p); resume; return") == ["p [1, 3]"]
  expect hazards_in("call gc(); pause; p = call gc(); resume; return p") == []
  expect hazards_in("pause; q = call gc(); resume; call gc(); return q") == ["q [4, 5]"]
}

test "a pause has to hold on every path, and one resume ends any number" {
  rest = "a:; pause; goto c; c:; call gc(); return p"
  expect hazards_in("branch n to a, b; b:; pause; goto c; {rest}") == []
  expect hazards_in("branch n to a, b; b:; register p; goto c; {rest}") == ["p [9, 10]"]
  expect hazards_in("pause; goto a; a:; call gc(); use p; resume; goto a") == ["p [4, 5]"]
  expect hazards_in("pause; pause; resume; call gc(); return p") == ["p [4, 5]"]
  expect hazards_in("pause; goto b; dead:; resume; goto b; b:; call gc(); return p") == []
}

test "a pause doesn't change what's registered" {
  expect hazards_in("pause; register p; resume; call gc(); return p") == []
  expect hazards_in("register p; pause; unregister p; resume; call gc(); return p") == ["p [5, 6]"]
}

// These are README.md's ways to export `fill(&q, &r)`. A fill that collects is named gc here.
test "pointers that a callee fills in are checked from then on" {
  expect hazards_in("ptr r; call fill(); q = 1; r = 1; call gc(); use q, r; return")
    == ["q [5, 6]", "r [5, 6]"]
  expect hazards_in("ptr r; call gc(); q = 1; r = 1; use q, r; return") == []

  // It warns against these two.
  expect hazards_in("ptr r; call fill(q, r); call gc(); use q, r; return") == []
  expect hazards_in("ptr r; q = call gc(); r = call gc(); use q, r; return") == ["q [3, 4]"]
}

test "the cautious export of a callee that fills in pointers checks that call too" {
  expect hazards_in("ptr r; q = q; r = r; call gc(); use q, r; return") == ["q [4, 5]", "r [4, 5]"]
  expect hazards_in("register q; q = q; call gc(); use q; unregister q; return") == []
  expect hazards_in("q = q; call fill(); use q; call gc(); return q") == ["q [4, 5]"]
}

// This is README.md's way to export a call that can throw.
test "a use in a handler counts if the call branches to it" {
  expect hazards_in(
    "call gc(); branch 1 to next, caught; next:; p = 1; return p; caught:; return p"
  ) == ["p [1, 2, 7]"]
}
