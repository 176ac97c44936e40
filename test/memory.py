#!/usr/bin/env python3
"""`repair` and `resolve` take under a byte of memory for each mapping, so they can't be keeping them."""

import os
import re
import shutil
import subprocess
import sys

PROGRAM = os.environ["PROGRAM"]


def run(arguments):
    return subprocess.run([PROGRAM, *arguments.split()], stdout=subprocess.PIPE, text=True, check=True).stdout


def peak_bytes(arguments, exit_code):
    child = subprocess.Popen([PROGRAM, *arguments.split()], stdout=subprocess.DEVNULL)
    _, status, usage = os.wait4(child.pid, 0)
    assert os.waitstatus_to_exitcode(status) == exit_code, (arguments, status)
    return usage.ru_maxrss * (1 if sys.platform == "darwin" else 1024)


# Any child starts with some memory, which depends on the machine and on this script's own size.
baseline = peak_bytes("--help", exit_code=0)

run("generate -o pool --size 6000000 --chunks 20000000 --generations 40 --requests 300")
mappings = int(re.search(r"([\d,]+) mappings", run("check pool"))[1].replace(",", ""))
assert mappings > 10_000_000

# Volume 3 is a snapshot of volume 0. Decisions are kept in memory, so each has an allowance too.
BYTES_PER_DECISION = 200
ACTIONS = [(0, "accept"), (0, "borrow 3"), (1, "accept"), (2, "drop"), (3, "borrow 0")]


def check_resolve(lines):
    width = 6_000_000 * len(ACTIONS) // lines
    with open("decisions", "w") as decisions:
        for first in range(0, 6_000_000, width):
            for volume, action in ACTIONS:
                print(volume, first, first + width - 1, action, file=decisions)
    used = peak_bytes("resolve out/metadata decisions -o done", exit_code=1) - baseline
    assert used < mappings + BYTES_PER_DECISION * lines, f"{lines} decisions took {used} bytes"
    shutil.rmtree("done")


# With no label left, every mapping is doubtful, and every stale leaf is read as a witness. The
# last commit can then be set aside, too.
labels = " ".join(f"--block {4**power}" for power in range(9))
for damage, advice in [
    ("--roots --percent 2", ""),
    (f"--roots --percent 10 {labels}", ""),
    (f"--roots --percent 10 {labels}", "--generation 39"),
]:
    run(f"damage pool -o bad {damage}")
    used = peak_bytes(f"repair bad -o out {advice}", exit_code=1) - baseline
    assert used < mappings, f"after {damage}, {mappings} mappings took {used} bytes"
    check_resolve(lines=5)
    check_resolve(lines=100_000)
    os.remove("bad")
    shutil.rmtree("out")
