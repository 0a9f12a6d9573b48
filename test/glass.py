#!/usr/bin/env python3
"""Checks that $PROGRAM sees through very large pieces of glass, and lets nothing pass through them."""
import os
import resource
import subprocess


def run(lines, *arguments):
    with open("glass.theater", "w") as script:
        script.write("\n".join(["opening 4 1", "glass _", "seat left -40 0", *lines]))

    # This counts the processor's time, so a busy machine makes little difference.
    before = resource.getrusage(resource.RUSAGE_CHILDREN).ru_utime
    command = [os.environ["PROGRAM"], *arguments, "glass.theater"]
    result = subprocess.run(command, capture_output=True, text=True)
    seconds = resource.getrusage(resource.RUSAGE_CHILDREN).ru_utime - before
    print(f"{' '.join(arguments)}: {seconds:.2f} s")
    assert seconds < 20
    return result.stdout + result.stderr


# The ghost rises behind glass that's as tall, as wide or as thick as a number can be, or that turns.
ghost = ["piece ghost", "at 1 -1 1000000", "fly 1", "secret", "|G", "scene one", "scene two", "set ghost 1"]
for pane in [
    ["at 0 0 1", "fly 1000000"] + ["|#_#"] * 1_000_000,
    ["at 0 0 1", "fly 1", "|" + "#_" * 500_000],
    ["at 0 0 1", "slide 1000000", "layer 999999", "|___"],
    ["at 0 0 9", "turn 100000", "|___"],
    ["at -99 0 200", "turn 360"] + ["|" + "#_" * 100] * 59 + ["|" + "_" * 200],
]:
    lines = ["piece pane", *pane, *ghost]
    assert "nothing can hide ghost\n" in run(lines, "plan")
    assert "G" in run(lines, "show", "--color", "off")
    assert "_" not in run(lines, "play", "--tick", "0s", "--color", "off", "--seat", "left")

# A cart can't get past one pane, however long its track is.
lines = ["piece pane", "at 500000 0 1", "|_", "piece cart", "at 0 0 1", "slide 1000000", "|C"]
lines += ["scene one", "scene two", "set cart 1000000"]
assert "no order of moves gets cart" in run(lines, "plan", "--effort", "1000000")
