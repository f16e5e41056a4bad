#!/usr/bin/env python3
"""Has the built program write a report where it can't, which has to give exit code 1."""
import os, subprocess

with open("tape.csv", "w") as tape, open("halts.csv", "w") as halts:
    tape.write("instrument,A,Acme\nend,9\n")
    halts.write("symbol,start,end,reason\n" + "A,5,9,T1\n" * 50_000)

command = [os.environ["PROGRAM"], "--report", "tape.csv", "halts.csv"]
whole = subprocess.run(command, stdin=subprocess.DEVNULL, capture_output=True, timeout=60)
assert whole.returncode == 0 and whole.stdout.count(b"\n") == 50_001, whole.stderr
assert whole.stderr == b"0 agreed, 0 discrepancies, 50,000 unchecked, tolerance 0s\n", whole.stderr

with open("/dev/full", "wb") as full:
    lost = subprocess.run(command, stdout=full, stderr=subprocess.PIPE, timeout=60)
    assert lost.returncode == 1 and b"can't write the report" in lost.stderr, lost
    assert subprocess.run(command, stdout=subprocess.DEVNULL, stderr=full, timeout=60).returncode == 1

# The reader leaves before the report begins, or partway through it.
for size in [0, 100_000]:
    child = subprocess.Popen(command, stdout=subprocess.PIPE, stderr=subprocess.PIPE)
    child.stdout.read(size)
    child.stdout.close()
    assert b"can't write the report" in child.stderr.read()
    assert child.wait(60) == 1, child.returncode
