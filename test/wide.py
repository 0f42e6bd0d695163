#!/usr/bin/env python3
# In a function whose lines are very wide, the built program, $PROGRAM, should take about as long
# as to read those lines and to check the same pointers in narrow ones. So nothing may go through
# all of their names again for each pointer.
import random

from harness import run_on

COUNT = 2_000
ops = [f"op{i}" for i in range(COUNT)]
rng = random.Random(1)

# The labels that each handler's branch names.
dispatches = {
    "all": lambda i: ops,
    "all, in any order": lambda i: rng.sample(ops, COUNT),
    "all but itself": lambda i: ops[:i] + ops[i + 1 :],
    "all, and blocks of its own": lambda i: [f"slow{i}", *ops, f"leave{i}"],
    "a random half": lambda i: rng.sample(ops, COUNT // 2),
    "one of two interpreters": lambda i: ops[i % 2 :: 2],
}

# What the first block and a handler do with that handler's pointer, and how many hazards it makes.
habits = {
    "registered by its handler": ("", "T = frame.top; register T; call gc(); use T", 0),
    "never registered": ("", "T = frame.top; call gc(); use T", COUNT),
    "needed everywhere": ("T = frame.top; register T", "call gc(); use T", 0),
}


# A yardstick repeats one pointer's name, which may be declared only once.
def each_once(pointers):
    return dict.fromkeys(pointers)


def interpreter(branches, habit, pointers):
    start, work, _ = habits[habit]
    yield from ("collector gc", "function run(ptr frame) {")
    yield from ("ptr " + ", ".join(each_once(pointers)), "top:", "register frame")
    for pointer in pointers:
        yield from start.replace("T", pointer).split("; ")
    yield "branch frame.op to op0, op1"
    for i, pointer in enumerate(pointers):
        yield from (f"op{i}:", *work.replace("T", pointer).split("; "), branches[i])
        yield from (f"slow{i}:", f"goto op{(i + 1) % COUNT}", f"leave{i}:", "return")
    yield "}"


# Every line uses all of the pointers, as an exporter that lists the live ones at each call might.
def wide_uses(pointers):
    parameters = ", ".join(f"ptr {pointer}" for pointer in each_once(pointers))
    yield from ("collector gc", f"function f({parameters}) {{", "top:")
    yield from ("call gc()", *(f"{pointer} = 1" for pointer in pointers))
    yield from ["use " + ", ".join(pointers)] * len(pointers)
    yield from ("return", "}")


def seconds(lines, hazards):
    run = run_on(lines)
    assert run.exit_code == min(hazards, 1), run.stderr
    assert run.report.count(": hazard in ") == hazards
    return run.seconds


own = [f"t{i}" for i in range(COUNT)]
narrow = ["branch frame.op to " + ", ".join(ops)] + ["goto op0"] * (COUNT - 1)
checking = {habit: seconds(interpreter(narrow, habit, own), habits[habit][2]) for habit in habits}

slow = []
for dispatch, targets in dispatches.items():
    branches = ["branch frame.op to " + ", ".join(targets(i)) for i in range(COUNT)]
    reading = seconds(interpreter(branches, "registered by its handler", ["t"] * COUNT), 0)
    for habit, (_, _, hazards) in habits.items():
        ratio = seconds(interpreter(branches, habit, own), hazards) / (reading + checking[habit])
        print(f"{dispatch}; {habit}: {ratio:.1f} times as long")
        if ratio > 5:
            slow.append((dispatch, habit))

# The yardstick's one pointer has a name of the usual length, so that there's about as much to read.
pointers = [f"t{i}" for i in range(2 * COUNT)]
usual_name = pointers[len(pointers) // 2]
ratio = seconds(wide_uses(pointers), 0) / seconds(wide_uses([usual_name] * len(pointers)), 0)
print(f"wide uses: {ratio:.1f} times as long")
if ratio > 5:
    slow.append("wide uses")
assert not slow, f"{len(slow)} shapes are slow, such as {slow[0]}"
