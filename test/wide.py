#!/usr/bin/env python3
# In a function whose lines are very wide, the built program, $PROGRAM, should take about as long
# as to read those lines and to check the same pointers in narrow ones. So nothing may go through
# all of their names again for each pointer.
import os
import random
import resource
import subprocess

COUNT = 2_000
ops = [f"op{i}" for i in range(COUNT)]
rng = random.Random(1)

# The labels that each handler's branch names.
dispatches = {
    "all": lambda i: ops,
    "all, in any order": lambda i: rng.sample(ops, COUNT),
    "all but itself": lambda i: ops[:i] + ops[i + 1 :],
    "all, and blocks of its own": lambda i: [f"slow{i}", *ops, f"leave{i}"],
    "a random half": lambda i: rng.sample(ops, COUNT // 2),
    "one of two interpreters": lambda i: ops[i % 2 :: 2],
}

# What the first block and a handler do with that handler's pointer, and how many hazards it makes.
habits = {
    "registered by its handler": ("", "T = frame.top; register T; call gc(); use T", 0),
    "never registered": ("", "T = frame.top; call gc(); use T", COUNT),
    "needed everywhere": ("T = frame.top; register T", "call gc(); use T", 0),
}


def interpreter(branches, habit, pointers):
    start, work, _ = habits[habit]
    yield from ("collector gc", "function run(ptr frame) {", "ptr " + ", ".join(set(pointers)))
    yield from ("top:", "register frame")
    for pointer in pointers:
        yield from start.replace("T", pointer).split("; ")
    yield "branch frame.op to op0, op1"
    for i, pointer in enumerate(pointers):
        yield from (f"op{i}:", *work.replace("T", pointer).split("; "), branches[i])
        yield from (f"slow{i}:", f"goto op{(i + 1) % COUNT}", f"leave{i}:", "return")
    yield "}"


# Every line uses all of the pointers, as an exporter that lists the live ones at each call might.
def wide_uses(pointers):
    yield from ("collector gc", "function f(ptr " + ", ptr ".join(set(pointers)) + ") {", "top:")
    yield from ("call gc()", *(f"{pointer} = 1" for pointer in pointers))
    yield from ["use " + ", ".join(pointers)] * len(pointers)
    yield from ("return", "}")


# Processor time, so that other scripts that are running don't count.
def seconds(lines, hazards):
    with open("wide.ir", "w") as export:
        export.writelines(line + "\n" for line in lines)
    before = resource.getrusage(resource.RUSAGE_CHILDREN)
    run = subprocess.run([os.environ["PROGRAM"], "wide.ir"], capture_output=True, timeout=60)
    after = resource.getrusage(resource.RUSAGE_CHILDREN)
    assert run.returncode == min(hazards, 1), run.stderr
    assert run.stdout.count(b": hazard in ") == hazards
    return after.ru_utime + after.ru_stime - before.ru_utime - before.ru_stime


own = [f"t{i}" for i in range(COUNT)]
narrow = ["branch frame.op to " + ", ".join(ops)] + ["goto op0"] * (COUNT - 1)
checking = {habit: seconds(interpreter(narrow, habit, own), habits[habit][2]) for habit in habits}

slow = []
for dispatch, targets in dispatches.items():
    branches = ["branch frame.op to " + ", ".join(targets(i)) for i in range(COUNT)]
    reading = seconds(interpreter(branches, "registered by its handler", ["t"] * COUNT), 0)
    for habit, (_, _, hazards) in habits.items():
        ratio = seconds(interpreter(branches, habit, own), hazards) / (reading + checking[habit])
        print(f"{dispatch}; {habit}: {ratio:.1f} times as long")
        if ratio > 5:
            slow.append((dispatch, habit))

pointers = [f"t{i}" for i in range(2 * COUNT)]
ratio = seconds(wide_uses(pointers), 0) / seconds(wide_uses(["t1000"] * len(pointers)), 0)
print(f"wide uses: {ratio:.1f} times as long")
if ratio > 5:
    slow.append("wide uses")
assert not slow, f"{len(slow)} shapes are slow, such as {slow[0]}"
