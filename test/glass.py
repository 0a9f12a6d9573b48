#!/usr/bin/env python3
"""Checks that $PROGRAM sees through very large pieces of glass, and lets nothing pass through them."""
import program

STAGE = ["opening 4 1", "glass _", "seat left -40 0"]
MOST_SECONDS = 20

# The ghost rises behind glass that's as tall, as wide or as thick as a number can be, or that turns.
ghost = ["piece ghost", "at 1 -1 1000000", "fly 1", "secret", "|G", "scene one", "scene two", "set ghost 1"]
for pane in [
    ["at 0 0 1", "fly 1000000"] + ["|#_#"] * 1_000_000,
    ["at 0 0 1", "fly 1", "|" + "#_" * 500_000],
    ["at 0 0 1", "slide 1000000", "layer 999999", "|___"],
    ["at 0 0 9", "turn 100000", "|___"],
    ["at -99 0 200", "turn 360"] + ["|" + "#_" * 100] * 59 + ["|" + "_" * 200],
]:
    lines = [*STAGE, "piece pane", *pane, *ghost]
    assert "nothing can hide ghost\n" in program.run(lines, "plan", most_seconds=MOST_SECONDS).text
    assert "G" in program.run(lines, "show", "--color", "off", most_seconds=MOST_SECONDS).text
    play = "play", "--tick", "0s", "--color", "off", "--seat", "left"
    assert "_" not in program.run(lines, *play, most_seconds=MOST_SECONDS).text

# A cart can't get past one pane, however long its track is.
lines = [*STAGE, "piece pane", "at 500000 0 1", "|_", "piece cart", "at 0 0 1", "slide 1000000", "|C"]
lines += ["scene one", "scene two", "set cart 1000000"]
refused = program.run(lines, "plan", "--effort", "1000000", exit_code=1, most_seconds=MOST_SECONDS)
assert "no order of moves gets cart" in refused.errors
