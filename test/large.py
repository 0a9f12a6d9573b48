#!/usr/bin/env python3
"""Plans, draws and plays a far larger theater than anyone would build, with $PROGRAM.

The stage is a row of bays, one behind another. Each has a turntable that swings across two grooves,
a gate across another, four flats that share a groove, a cloth, and a secret piece.
"""
import random
import sys

import program

BAYS, SCENES = (int(word) for word in sys.argv[1:] or (25, 100))
rng = random.Random(1)


def piece(name, corner, travel, width, height, *settings):
    return [f"piece {name}", "at %d %d %d" % corner, travel, *settings] + ["|" + "#" * width] * height


def bay_pieces(bay):
    z = 1 + 24 * bay
    lines = piece(f"cloth{bay}", (0, 32, z), "fly -32", 64, 12)
    lines += piece(f"revolve{bay}", (24, 0, z + 10), "turn 24", 16, 14, "pace 2", "layer 2")
    for side, depth in ("front", 6), ("back", 15):
        lines += piece(f"{side}left{bay}", (-12, 0, z + depth), "slide 70", 12, 20, "motors A B")
        lines += piece(f"{side}right{bay}", (64, 0, z + depth), "slide -70", 12, 20, "motors B C")
    lines += piece(f"gate{bay}", (30, 0, z + 1), "fly 20", 4, 16)
    lines += piece(f"cart{bay}", (0, 0, z + 1), "slide 56", 8, 6)
    for flat in range(4):
        lines += piece(f"flat{flat}_{bay}", (-8 + 8 * flat, 0, z + 21), "slide 50", 8, 10)
    return lines + piece(f"ghost{bay}", (0, 22, z + 22), "slide 58", 6, 8, "secret")


def bay_places(bay):
    places = {"cloth": rng.choice([0, 0, 0, 32]), "revolve": rng.choice([0, 12])}
    for side in "front", "back":
        places[side + "left"] = rng.randint(0, 64)
        places[side + "right"] = rng.randint(0, 64 - places[side + "left"])
    places.update(gate=0, cart=rng.choice([0, 10, 40, 56]), ghost=rng.randint(0, 58))
    for flat, notch in enumerate(sorted(rng.randint(0, 50) for _ in range(4))):
        places[f"flat{flat}_"] = notch
    return [f"set {name}{bay} {notch}" for name, notch in places.items()]


def script(scene_count, limit_every):
    lines = ["opening 64 32"] + [line for bay in range(BAYS) for line in bay_pieces(bay)]
    for scene in range(scene_count):
        lines += [f"scene {scene}"] + [line for bay in range(BAYS) for line in bay_places(bay)]
        if scene % limit_every == limit_every - 1:
            lines.append("within 10")
    return lines


# Every change can be made in full view, but each tenth is given too little time.
lines = script(SCENES, 10)
sheet = program.run(lines, "plan").text
assert sheet.count("SCENE") == SCENES
assert sheet.count("curtain change") == sheet.count("which is too long") == SCENES // 10
assert program.run(lines, "show").text.count("C  idle") == SCENES

lines = script(2, 10)
ticks = int(program.run(lines, "plan").text.splitlines()[-1].split()[0].replace(",", ""))
assert program.run(lines, "play", "--tick", "0s").text.count("tick ") == ticks
