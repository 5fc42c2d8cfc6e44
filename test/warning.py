#!/usr/bin/env python3
# Tests the warning that the built program, $PROGRAM, gives before a long wait.
import os
import select
import subprocess


def command(night):
    with open("night", "w") as file:
        file.write(night)
    return [os.environ["PROGRAM"], "night", "--limit", "5%", "--compensation", "180"]


# This is README.md's friday.txt with a slip. The warning comes while the work is still going on.
slip = command("""
grade standard 40
grade deluxe 12
grade suite 4
booking 1 standard 80% x36000
booking 2 standard 92.5% x3
booking 6 standard 70%
booking 1 deluxe 91% x9
booking 1 suite 97% x2
""")
with subprocess.Popen(slip, stdout=subprocess.DEVNULL, stderr=subprocess.PIPE) as run:
    try:
        assert select.select([run.stderr], [], [], 30)[0], "there was no warning"
        line = run.stderr.readline()
        assert line == b"overbook: the night has 36015 bookings, so this may take minutes\n", line
        assert run.poll() is None
    finally:
        run.kill()

# A warning that can't be written changes neither the report nor the exit code.
large = command("grade standard 40\nbooking 1 standard 100% x3001\n")
usual = subprocess.run(large, capture_output=True, check=True)
assert b"3001 bookings" in usual.stderr and b"3001 rooms demanded" in usual.stdout

reader, closed_pipe = os.pipe()
os.close(reader)
broken = [{"stderr": closed_pipe}, {"preexec_fn": lambda: os.close(2)}]
if os.path.exists("/dev/full"):
    broken.append({"stderr": open("/dev/full", "wb")})

for how in broken:
    run = subprocess.run(large, stdout=subprocess.PIPE, **how)
    assert (run.returncode, run.stdout) == (0, usual.stdout), how
