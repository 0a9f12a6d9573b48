#!/usr/bin/env python3
"""Checks that $PROGRAM plans for two finely notched turntables that can touch in a few seconds."""
import random

import program

TREE = ["|" + ("#" * (row // 2 * 2 + 2)).center(60) for row in range(60)]
CHECKERBOARD = ["|" + ("# " if row % 2 else " #") * 30 for row in range(60)]


def plan(first, second, scenes):
    lines = ["opening 160 80", "piece a", "at 20 0 40", "turn 3600", *first]
    lines += ["piece b", "at 60 0 40", "turn 3600", *second, *scenes]
    return program.run(lines, "plan", most_seconds=15, timeout=40).text


STILL = " 0-19  SCENE 1: One\n\n20 ticks, 0 curtains\n"
assert plan(TREE, TREE, ["scene One", "set a 900"]) == STILL

board = ["motors A", *CHECKERBOARD]
assert plan(board, board, ["scene One", "set a 900", "scene Two", "set a 0", "set b 900"]) == """\
   0-19    SCENE 1: One

  20-1827  open change, 1,808 ticks
  20-923     A  b        turns counterclockwise from 0 to 900
 924-1827    A  a        turns clockwise from 900 to 0
1828-1847  SCENE 2: Two

1,848 ticks, 0 curtains
"""

# It's as quick with any pictures, from a few dots to nearly solid, and flat or thick.
rng = random.Random(1)
for filled, thickness in (0.02, 1), (0.3, 1), (0.9, 2), (0.1, 12):
    first, second = (
        [f"layer {thickness}"]
        + ["|" + "".join(rng.choices("# ", [filled, 1 - filled], k=59)) + "#" for _ in range(60)]
        for _ in range(2)
    )
    assert plan(first, second, ["scene One", "set a 900"]) == STILL
