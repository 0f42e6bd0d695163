# What the Python scripts share: running the built program, $PROGRAM, on an export, and timing it.
import collections
import os
import resource
import subprocess

# `seconds` is processor time, so that other scripts that are running don't count. `size` is the
# bytes that were read and printed.
Run = collections.namedtuple("Run", "exit_code report stderr seconds size")


def children_seconds():
    usage = resource.getrusage(resource.RUSAGE_CHILDREN)
    return usage.ru_utime + usage.ru_stime


def run_on(lines):
    with open("export.ir", "w") as export:
        export.writelines(line + "\n" for line in lines)
    before = children_seconds()
    run = subprocess.run([os.environ["PROGRAM"], "export.ir"], capture_output=True, timeout=60)
    seconds = children_seconds() - before
    size = os.path.getsize("export.ir") + len(run.stdout)
    return Run(run.returncode, run.stdout.decode(), run.stderr.decode(), seconds, size)
