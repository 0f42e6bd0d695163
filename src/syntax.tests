fn statement(text: Str) -> Statement {
  :statement(found) = parse(text) else panic("this line is a statement")
  found
}

fn problem(text: Str) -> Text {
  _ = parse(text) catch e { return "{e.column}: {e.message}" }
  "accepted"
}

test "declarations and the lines around statements" {
  expect parse(each("", " \t", "  # call f()")) == :blank
  expect parse("collector gc, minor_gc") == :declaration(:collector, ["gc", "minor_gc"])
  expect parse("nogc _Z3len$1 # safe") == :declaration(:nogc, ["_Z3len$1"])
  expect parse("needs_pause link, needs_pause")
    == :declaration(:needs_pause, ["link", "needs_pause"])
  expect parse("noreturn abort, noreturn") == :noreturn(["abort", "noreturn"])
  expect parse("function f() \{") == :function("f", [])
  expect parse("function f(ptr a, int n) \{")
    == :function("f", [Variable { kind: :ptr, name: "a" }, Variable { kind: :int, name: "n" }])
  expect parse("  int n") == :variables([Variable { kind: :int, name: "n" }])
  expect parse("entry:") == :label("entry")
  expect parse("}") == :end
}

test "assignments and stores" {
  expect statement("a = b.next.size <= -n + 0x10")
    == Statement { reads: ["b", "n"], action: :assign("a") }
  expect statement("a = null # (for now)") == Statement { action: :assign_null("a") }
  expect statement("a = null || b") == Statement { reads: ["b"], action: :assign("a") }
  expect statement("a = nullable") == Statement { reads: ["nullable"], action: :assign("a") }
  expect statement("a.next.item = b") == Statement { reads: ["a", "b"] }
}

test "calls" {
  expect statement("call f()") == Statement { callee: "f" }
  expect statement("a = call f(b, n + 1, null)")
    == Statement { reads: ["b", "n"], callee: "f", action: :assign("a") }
  expect statement("call *hook(a)") == Statement { reads: ["hook", "a"], callee: "*hook" }
}

test "uses, registrations and jumps" {
  expect statement("use a, b") == Statement { reads: ["a", "b"] }
  expect statement("register a") == Statement { reads: ["a"], action: :register("a") }
  expect statement("unregister a") == Statement { action: :unregister("a") }
  expect statement("goto top") == Statement { action: :jump(["top"]) }
  expect statement("branch !a to x, y, z")
    == Statement { reads: ["a"], action: :jump(["x", "y", "z"]) }
  expect statement("return") == Statement { action: :jump([]) }
  expect statement("return a") == Statement { reads: ["a"], action: :jump([]) }
}

test "pause and resume stand alone" {
  expect statement("pause") == Statement { action: :pause }
  expect statement("resume # collection") == Statement { action: :resume }
  expect problem("pause a") == "7: expected the end of the line"
}

test "a keyword can be a name" {
  expect statement("ptr = call * use # (no call)")
    == Statement { reads: ["call", "use"], action: :assign("ptr") }
  expect statement("branch to to to") == Statement { reads: ["to"], action: :jump(["to"]) }
  expect parse("return:") == :label("return")
  expect parse("pause:") == :label("pause")
  expect statement("needs_pause.next = 0") == Statement { reads: ["needs_pause"] }
  expect statement("noreturn.next = 0") == Statement { reads: ["noreturn"] }
  expect statement("resume = pause") == Statement { reads: ["pause"], action: :assign("resume") }
}

test "a bad line is refused with its column" {
  expect problem("  regster a") == "3: `regster` doesn't begin any statement or declaration"
  expect problem("a = f(b)") == "5: expected `call`"
  expect problem("call f(a b)") == "10: expected `,` or `)`"
  expect problem("call f(a,") == "10: expected a name"
  expect problem("call f(&a)") == "8: expected a name"
  expect problem("a.next = call f()") == "15: expected the end of the line"
  expect problem("entry: return") == "8: expected the end of the line"
  expect problem("branch a x, y") == "10: expected `to`"
  expect problem("function f(a) \{") == "12: expected `ptr` or `int`"
  expect problem("ptr null") == "5: expected a name"
}

test "a word that only begins like a number is refused" {
  expect problem("a = {each("1p", "0x", "0xp", "1_0", "1x0")}") == "5: expected a whole number"
  expect problem("a = {each("0", "007", "0xfF", "0X1", "18446744073709551616")}") == "accepted"
}
