#!/usr/bin/env python3
"""Feeds the built program a line that never ends, which it has to refuse without holding it all."""
import os, subprocess

MIB = 1 << 20

with open("tape.csv", "w") as tape:
    tape.write("instrument,A,Acme\n")

os.mkfifo("endless.csv")
for files in [["endless.csv"], ["tape.csv", "endless.csv"]]:
    child = subprocess.Popen([os.environ["PROGRAM"], *files], stderr=subprocess.PIPE, text=True)
    sent = 0
    with open("endless.csv", "wb", buffering=0) as pipe:
        try:
            while sent < 64 * MIB:
                sent += pipe.write(bytes(MIB))
        except BrokenPipeError:
            pass

    message = child.communicate(timeout=60)[1]
    assert message == 'limits: "endless.csv", line 1: the line is longer than 1 MiB\n', message
    assert child.returncode == 1
    assert sent < 8 * MIB, f"it read {sent // MIB} MiB of the line"
