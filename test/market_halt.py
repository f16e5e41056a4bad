#!/usr/bin/env python3
"""Has the built program report on a market-wide halt that finds every instrument in a limit state.

BUSY goes on being quoted at its limit, so 3,000 halts are rebuilt during its one published halt.
That lasts until the tape's end, and the others have an empty end.
An argument sets the number of instruments, for timing by hand.
"""
import os, subprocess, sys

SECOND = 10**9
START = 1_799_245_800 * SECOND
END = START + 3000 * 400 * SECOND
COUNT = int(sys.argv[1]) if len(sys.argv) > 1 else 10_000
symbols = ["BUSY"] + [f"S{n}" for n in range(COUNT - 1)]

with open("tape.csv", "w") as tape, open("halts.csv", "w") as halts:
    halts.write("symbol,start,end,reason\n")
    for symbol in symbols:
        tape.write(f"instrument,{symbol},\nband,{START},{symbol},95,105\nquote,{START},{symbol},94,95\n")
        halts.write(f"{symbol},{START + 10 * SECOND},{END if symbol == 'BUSY' else ''},MWC3\n")
    for n in range(1, 3000):
        tape.write(f"quote,{START + n * 400 * SECOND},BUSY,94,95\n")
    tape.write(f"end,{END}\n")

report = subprocess.run(
    [os.environ["PROGRAM"], "--report", "tape.csv", "halts.csv"],
    capture_output=True, text=True, timeout=300,
)
rows = [row.split(",") for row in report.stdout.splitlines()[1:]]
assert report.returncode == 0, report.stderr
assert report.stderr == f"0 agreed, 0 discrepancies, {COUNT + 2999:,} unchecked, tolerance 0s\n", report.stderr
assert [row[1] for row in rows] == ["Already halted"] * (COUNT + 2999)
assert sorted(int(row[10]) for row in rows if row[10]) == list(range(2, COUNT + 2))
