#!/usr/bin/env python3
# Runs the built program, $PROGRAM, on exports as large as a real engine's, in several shapes.
from harness import run_on


def check(shape, lines, summary, exit_code=1):
    run = run_on(["collector gc", "nogc strlen", *lines])
    print(f"{shape}: {run.seconds:.1f} s")
    assert run.exit_code == exit_code, (shape, run.exit_code, run.stderr)
    report = run.report.splitlines()
    assert report[-1] == summary, (shape, report[-1])
    return report


# Each function calls the next, and the last collects. Only the first forgets to register.
def deep_calls(count):
    for i in range(count):
        callee = f"f{i + 1}" if i + 1 < count else "gc"
        yield from (f"function f{i}(ptr p) {{", "ptr q", "top:")
        yield "register p" if i > 0 else "use p"
        yield from (f"q = call {callee}(p)", "q.next = p", "unregister p")
        yield from ("call strlen(q)", "return q", "}")


# An interpreter's loop, with a case and a registered pointer for each opcode. The last case
# unregisters `frame`, which makes a hazard of the call in every case.
def interpreter(count):
    yield from ("function run(ptr frame) {", "top:", "register frame", "goto dispatch", "dispatch:")
    yield "branch frame.opcode to leave, " + ", ".join(f"op{i}" for i in range(count))
    for i in range(count):
        yield from (f"op{i}:", f"ptr t{i}", f"t{i} = frame.top", f"register t{i}", "call gc()")
        yield from (f"frame.top = t{i}", f"unregister t{i}", "goto dispatch")
    yield from ("leave:", "unregister frame", "goto dispatch", "}")


# An interpreter that dispatches by computed `goto`, so each handler ends in a branch to them all.
def threaded_interpreter(count):
    jump = "branch frame.op to " + ", ".join(f"op{i}" for i in range(count))
    yield from ("function run(ptr frame) {", "ptr " + ", ".join(f"t{i}" for i in range(count)))
    yield from ("top:", "register frame", "goto next", "next:", jump)
    for i in range(count):
        yield from (f"op{i}:", f"t{i} = frame.top", f"register t{i}", "call gc()")
        yield from (f"frame.top = t{i}", jump)
    yield "}"


# A long row of blocks, with one pointer that's held from the first to the last.
def long_path(count):
    yield from ("function f(ptr p) {", "top:", "call gc()", "goto b0")
    for i in range(count):
        yield from (f"b{i}:", f"goto b{i + 1}")
    yield from (f"b{count}:", "return p", "}")


# Generated bindings, which define each constant in turn and register nothing.
def bindings(count):
    yield from ("function init(ptr context, ptr module, ptr table) {", "ptr value", "top:")
    for i in range(count):
        yield from (f"value = call new_int(context, {i})", "call define(context, table, value)")
    yield from ("return module", "dead:", "call gc()", "return", "}")


# Builds many objects, each in a pause of its own, and then forgets to pause for one more.
def constructors(count):
    yield from ("needs_pause link", "function build(ptr list) {", "top:", "goto b0")
    for i in range(count):
        yield from (f"b{i}:", "pause", "call gc()", "call link(list)", "resume", f"goto b{i + 1}")
    yield from (f"b{count}:", "call link(list)", "return list", "}")


# Each failed check unregisters the list and calls a `noreturn` function of its own. Only the call
# after the last `unregister` is a hazard.
def failed_checks(count):
    yield from ("function walk(ptr list) {", "top:", "register list", "goto b0")
    for i in range(count):
        yield from (f"b{i}:", "call gc()", f"branch list.size to b{i + 1}, bad{i}")
        yield from (f"bad{i}:", "unregister list", f"call fatal{i}(list)", f"goto b{i + 1}")
    yield from (f"b{count}:", "unregister list", "call gc()", "return list", "}")
    yield from (f"noreturn fatal{i}" for i in range(count))


# Each function is declared `noreturn`, and calls the next. The last returns, so they all can, and
# `main` gets past one call at a time. `step` says whether callers or callees are defined first.
def wrong_declarations(count, step):
    yield from ("noreturn main", "function main(ptr p) {", "top:")
    yield from (f"call f{i}()" for i in reversed(range(count)))
    yield from ("call gc()", "return p", "}")
    for i in range(count)[::step]:
        callee = f"f{i + 1}" if i + 1 < count else "strlen"
        yield from (f"noreturn f{i}", f"function f{i}() {{", "top:", f"call {callee}()")
        yield from ("return", "}")


report = check(
    "deep calls", deep_calls(100_000), "1 hazard in 100,000 functions, of which 100,000 may collect"
)
assert sum(" calls " in line for line in report[4:]) == 100_000

check("interpreter", interpreter(5_000), "5,000 hazards in 1 function, of which 1 may collect")

check(
    "threaded interpreter",
    threaded_interpreter(5_000),
    "0 hazards in 1 function, of which 1 may collect",
    exit_code=0,
)

report = check("long path", long_path(200_000), "1 hazard in 1 function, of which 1 may collect")
assert report[2].count(" -> ") == 200_001

check("bindings", bindings(60_000), "359,998 hazards in 1 function, of which 1 may collect")

report = check(
    "constructors",
    constructors(100_000),
    "1 hazard in 1 function, of which 1 may collect; 1 unpaused call",
)
assert report[1] == "  not paused since line 600005: b99999 -> b100000", report[1]

check("failed checks", failed_checks(100_000), "1 hazard in 1 function, of which 1 may collect")

for step in (1, -1):
    report = check(
        "wrong declarations",
        wrong_declarations(200_000, step),
        "1 hazard in 200,001 functions, of which 1 may collect",
    )
    assert sum("but can return" in line for line in report) == 200_001
