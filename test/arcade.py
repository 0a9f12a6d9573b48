#!/usr/bin/env python3
"""Checks that $PROGRAM turns a wide arcade with many notches just far enough to close its gaps."""
import math

import program

NOTCHES = 3600

lines = ["opening 200 40", "piece arcade", "at 0 0 110", f"turn {NOTCHES}"]
lines += ["|" + "I  " * 66 + "I"] * 40
lines += ["piece ghost", "at 90 -30 220", "fly 30", "secret"] + ["|" + "G" * 20] * 30
lines += ["scene one", "scene two", "set ghost 30"]

# From the front, each post is cos + sin wide, and they're 3 cos apart. So they meet when tan is 2.
closed = math.ceil(math.atan(2) / math.tau * NOTCHES)
sheet = program.run(lines, "plan").text
print(sheet)
assert f"turns counterclockwise from 0 to {closed}\n" in sheet and "0 curtains" in sheet
