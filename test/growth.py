#!/usr/bin/env python3
# The built program, $PROGRAM, should take time in step with what it reads and prints, wherever the
# hazards, errors and other lines are. Each export here has one pointer, since many in one function
# do cost more (README.md).
import itertools

from harness import run_on

COUNT = 30_000


def seconds_per_byte(lines):
    run = run_on(["collector gc", "needs_pause link", *lines])
    found = run.report.count(": hazard in ") + run.report.count(": error: ")
    assert run.exit_code == 1 and found == COUNT, run.stderr
    return run.seconds / run.size


def small_functions():
    for i in range(COUNT):
        yield from (f"function f{i}(ptr p) {{", "top:", "call gc()", "return p", "}")


# Has all of the hazards or errors in one function, and as many other lines in place of `filled`.
def one_function(start, call, ending, filled):
    outline = (
        f"function f(ptr p, int n) {{; top:; {start}; <first block>; goto calls; "
        f"calls:; <before the calls>; <calls>; <after the calls>; branch n to last, aside; "
        f"last:; <last block>; {ending}; aside:; <other block>; return; }}; "
        f"function g(int n) {{; top:; <callee>; call gc(); return; }}; "
        f"function link() {{; top:; return; }}"
    )
    for line in outline.split("; "):
        if line == "<calls>":
            yield from [call] * COUNT
        elif line == f"<{filled}>":
            yield from ["n = n + 1"] * COUNT
        elif not line.startswith("<"):
            yield line


places = [
    "first block", "before the calls", "after the calls", "last block", "other block", "callee"
]
without_pauses = itertools.product(
    ["use n", "register p; unregister p"],
    ["call g(n)", "call g(p)"],
    ["return p", "use p; goto calls"],
    places,
)

# Each of these calls gets a "not paused" path.
with_pauses = itertools.product(
    ["branch n to off, on; off:; pause; goto calls; on:", "pause; resume"],
    ["call g(n)", "call link()"],
    ["use p; pause; goto calls"],
    places,
)

usual = max(seconds_per_byte(small_functions()) for _ in range(3))
slow = []
for shape in itertools.chain(without_pauses, with_pauses):
    ratio = seconds_per_byte(one_function(*shape)) / usual
    print(f"{shape}: {ratio:.1f} times the usual")
    if ratio > 10:
        slow.append(shape)
assert not slow, f"{len(slow)} shapes are slow, such as {slow[0]}"
