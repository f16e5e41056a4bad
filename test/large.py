#!/usr/bin/env python3
"""Reviews a large session in the built program, on a terminal of its own, and then reports on it.

The tape has 10,000 instruments. BUSY halts 3,000 times and FLAP changes state 200,000 times.
An argument sets the number of ordinary quotes, for timing by hand.
"""
import fcntl, os, pty, re, select, struct, subprocess, sys, termios, time

SECOND = 10**9
START = 1_799_245_800 * SECOND
QUOTES = int(sys.argv[1]) if len(sys.argv) > 1 else 1_000_000

with open("tape.csv", "w") as tape, open("halts.csv", "w") as halts:
    halts.write("symbol,start,end,reason\n")
    for symbol in [f"S{n}" for n in range(9998)] + ["BUSY", "FLAP"]:
        tape.write(f"instrument,{symbol},Company {symbol} Holdings\nband,{START},{symbol},95,105\n")
    for n in range(QUOTES):
        tape.write(f"quote,{START + n * 1000},S{n % 9998},99.{n % 100:02},100.01\n")
    for n in range(200_000):
        tape.write(f"quote,{START + n * SECOND},FLAP,{105 if n % 2 == 0 else 104},106\n")
    for n in range(3000):
        at = START + n * 400 * SECOND
        tape.write(f"quote,{at},BUSY,105,106\nquote,{at + 320 * SECOND},BUSY,99,101\n")
        late = 1 if n == 2999 else 0
        halts.write(f"BUSY,{at + 15 * SECOND + late},{at + 320 * SECOND},LULD\n")

terminal, other_end = pty.openpty()
fcntl.ioctl(other_end, termios.TIOCSWINSZ, struct.pack("4H", 24, 100, 0, 0))
child = subprocess.Popen(
    [os.environ["PROGRAM"], "tape.csv", "halts.csv"],
    stdin=other_end, stdout=other_end, start_new_session=True,
    preexec_fn=lambda: fcntl.ioctl(0, termios.TIOCSCTTY, 0),
)


def expect(keys, text):
    """Types the keys, and waits for the text. It has to be in a row that's sent whole."""
    began, output = time.monotonic(), b""
    os.write(terminal, keys.encode())
    while text.encode() not in re.sub(rb"\x1b\[[0-9;?]*[a-zA-Z]", b"", output):
        if not select.select([terminal], [], [], 120)[0]:
            sys.exit(f"it didn't show {text!r}, but {output[-2000:]!r}")
        output += os.read(terminal, 1 << 16)
    print(f"{time.monotonic() - began:7.3f} s  {text}")


try:
    expect("", "10,000 of 10,000")
    expect("flap\r", "Limit up, state 1 of 200,000")
    expect("\x1b[F", "Normal, state 200,000 of 200,000")
    expect("/busy\rh", "Halted, state 2 of 9,000")
    expect("c", "Matches, halt 1 of 3,000")
    expect("\x1b[F", "published 0.000000001s later than rebuilt")
    expect("/\t", "Start differs, halt 1 of 1")
    expect("a", "Start differs, halt 3,000 of 3,000")
    expect("\x1b[H", "Matches, halt 1 of 3,000")
    os.write(terminal, b"q")
    while child.poll() is None and select.select([terminal], [], [], 1)[0]:
        os.read(terminal, 1 << 16)
    assert child.wait(30) == 0
finally:
    child.kill()

for tolerance, verdict in [("0", "Start differs"), ("0.000000001", "Within tolerance")]:
    report = subprocess.run(
        [os.environ["PROGRAM"], "--report", "--tolerance", tolerance, "tape.csv", "halts.csv"],
        capture_output=True, text=True, timeout=300,
    )
    assert [row.split(",")[1] for row in report.stdout.splitlines()[1:]] == ["Matches"] * 2999 + [verdict]
    assert report.returncode == 3 and "may be cut off" in report.stderr, report.stderr
