#!/usr/bin/env python3
"""Checks that $PROGRAM plans a full stage for four seats in seconds, and keeps its secrets from each."""
import random
import re

import program

SEATS = {"left": "-40 10", "right": "40 10", "balcony": "0 30", "pit": "25 -10"}
SECRETS = "ABCDEF"
rng = random.Random(1)


def output(seats, lines, *arguments):
    seated = [f"seat {name} {place}" for name, place in seats.items()] + lines
    return program.run(seated, *arguments, most_seconds=10).text


# There are 43 flats and a turntable, and behind them 6 secret pieces that are drawn in their names.
lines, tracks = ["opening 64 32"], {"revolve": 23}
for depth in range(1, 44):
    width, height = rng.randint(4, 20), rng.randint(6, 24)
    x, y, kind, cells = rng.choice([(-width, 0, "slide", 64 + width), (rng.randint(0, 44), 32, "fly", -32)])
    lines += [f"piece flat{depth}", f"at {x} {y} {depth}", f"{kind} {cells}"] + ["|" + "#" * width] * height
    tracks[f"flat{depth}"] = abs(cells)
lines += ["piece revolve", "at 26 0 50", "turn 24", "layer 2"] + ["|" + "#" * 12] * 10
for number, name in enumerate(SECRETS):
    y, kind = (0, "slide") if number % 2 else (-5, "fly")
    lines += [f"piece {name}", f"at {rng.randint(10, 45)} {y} {60 + 2 * number}", f"{kind} 8", "secret"]
    lines += ["layer 2"] + ["|" + name * 4] * 5
for scene in range(60):
    lines += [f"scene {scene}", "hold 1"]
    lines += [f"set {name} {rng.choice([0, rng.randint(0, tracks[name])])}" for name in rng.sample(list(tracks), 8)]
    lines += [f"set {name} {rng.randint(0, 8)}" for name in rng.sample(SECRETS, 2)]

sheet = output(SEATS, lines, "plan")
assert sheet.count("SCENE") == 60 and sheet.endswith(" 0 curtains\n")

for options in [[]] + [["--seat", name] for name in SEATS]:
    played = output(SEATS, lines, "play", "--tick", "0s", *options)
    frames = re.findall(r"^\+-+\+\n(.*?)\+-+\+\n(.*?)\n\n", played, re.S | re.M)
    moving = [(name, picture) for picture, captions in frames for name in re.findall(r"(\w) \w+ .*unseen", captions)]
    assert len(moving) > 300 and not any(name in picture for name, picture in moving)
    assert any(name in picture for picture, _ in frames for name in SECRETS)

# The pieces are as thick and as deep as a script allows.
lines = ["opening 64 32", "piece wall", "at 0 0 1", "slide 9", "layer 1000000", "|###", "|# #"]
lines += ["piece ghost", "at 5 -3 2", "fly 8", "secret", "layer 1000000", "|GG"]
lines += ["piece moon", "at -399990 -99990 1000000", "fly 1000000", "secret", "|O"]
lines += ["scene one", "scene two", "set ghost 8", "set moon 1000000"]
assert "nothing can hide ghost\n" in output(SEATS, lines, "plan")
assert "GGG" in output(SEATS, lines, "show", "--seat", "right")

# A level seat has a sightline to every depth of a thick piece that can slide as far.
lines = ["opening 8 2", "piece wall", "at 0 1 1", "layer 1000000", "|###"]
lines += ["piece ghost", "at 5 0 1", "slide -1000000", "secret", "layer 1000000", "|G"]
lines += ["scene one", "scene two", "set ghost 1000000"]
assert "nothing can hide ghost\n" in output({"side": "100 0"}, lines, "plan")
