#!/usr/bin/env python3
"""Checks that $PROGRAM stays quick when a secret piece has many notches.

In each stage the flats are too narrow to hide the piece, so every search spends all its effort.
"""
import program

TOWER = ["|" + ("#" * (20 - 2 * (row % 8))).center(20) for row in range(24)]


def seconds_to_give_up(travel, goal, effort):
    lines = ["opening 64 32", "piece tower", "at 20 0 20", travel, "secret", "layer 4", *TOWER]
    for flat in range(3):
        lines += [f"piece flat{flat}", f"at -6 0 {1 + flat}", "slide 70"] + ["|######"] * 32
    lines += ["scene one", "scene two", f"set tower {goal}"]
    print(travel, end=", ")
    planned = program.run(lines, "plan", "--effort", str(effort))
    assert "gave up" in planned.text
    return planned.seconds


assert seconds_to_give_up("turn 360", 180, 20_000) < 20

# The time that a search takes depends on its effort, and hardly on how far the piece has to go.
for kind in "slide", "fly", "turn":
    few, many = (seconds_to_give_up(f"{kind} {2 * goal}", goal, 1000) for goal in (32, 1000))
    assert many < 5 * few + 1
