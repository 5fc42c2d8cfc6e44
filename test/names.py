#!/usr/bin/env python3
# Puts each character in a grade's name, and checks the table that the built program, $PROGRAM,
# prints against Python's own copy of Unicode's direction classes.
import os
import subprocess
import unicodedata

MARK = "\u200e"
DIRECTION_CONTROLS = "\u061c\u200e\u200f\u202a\u202b\u202c\u202d\u202e\u2066\u2067\u2068\u2069"
NOT_IN_A_NAME = "# \t\n\v\f\r\x1c\x1d\x1e\x85\u2028\u2029"

chars = [
    char
    for char in map(chr, range(0x110000))
    if unicodedata.category(char) not in ("Cn", "Co", "Cs") and char not in NOT_IN_A_NAME
]

# The number after each character keeps the names apart, and has no direction of its own.
night = "".join(f"grade {char}{ord(char):07} 0\n" for char in chars)
command = [os.environ["PROGRAM"], "--limit", "5%", "--compensation", "1"]
report = subprocess.run(command, input=night.encode(), stdout=subprocess.PIPE, check=True).stdout
rows = report.decode().split("\n\n")[1].split("\n")[1:]
assert len(rows) == len(chars)

wrong = []
for char, row in zip(chars, rows):
    is_replaced = unicodedata.category(char) == "Cc" or char in DIRECTION_CONTROLS
    printed = "\ufffd" if is_replaced else char
    mark = MARK if unicodedata.bidirectional(printed) in ("R", "AL") else ""
    cells = [cell for cell in row.split(" ") if cell]
    if cells != [f"{mark}{printed}{ord(char):07}{mark}", "0", "0", "0"]:
        wrong.append(f"U+{ord(char):04X}")

assert not wrong, f"{len(wrong)} characters are printed wrongly, such as {wrong[:5]}"
