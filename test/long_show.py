#!/usr/bin/env python3
"""Plans and plays a long show for a full stage with $PROGRAM, and prints the time that each run takes.

The checksums are of shows whose changes are those of the plain planner, in src/plain.
"""
import random

import program

GROOVES = 6


def picture(width, height, symbols, is_air=lambda across, down: False):
    return [
        "".join(" " if is_air(x, y) else symbols[(x // 5 + y // 4) % len(symbols)] for x in range(width))
        for y in range(height)
    ]


def stage(scale):
    rng = random.Random(7)
    lines = [f"opening {160 * scale} {80 * scale}"]
    lines += [f"paint {symbol} {rng.randrange(1 << 24):06x}" for symbol in "#%&*+o~=^@"]

    def add(name, x, y, z, travel, rows, *settings):
        lines.extend([f"piece {name}", f"at {x * scale} {y * scale} {z}", travel, *settings])
        for row in rows:
            lines.extend(["|" + "".join(symbol * scale for symbol in row)] * scale)

    def is_above_hills(across, down):
        return down < abs(across % 10 - 5)

    for groove in range(GROOVES):
        z = 1 + 4 * groove
        for wing in range(6):
            widths = [20 - rng.randrange(4) for _ in range(55)] + [20] * 5
            rows = picture(20, 60, "#%&", lambda across, down: across >= widths[down])
            x, cells = (-60 + 20 * wing, 160) if wing < 3 else (100 + 20 * wing, -160)
            add(f"wing{groove}_{wing}", x, 0, z, f"slide {cells * scale}", rows)
        add(f"cloth{groove}", 0, 80, z + 1, f"fly {-80 * scale}", picture(160, 80, "~*"))
        add(f"row{groove}", 0, -16, z + 2, f"fly {16 * scale}", picture(160, 16, "^=", is_above_hills))
        trap = picture(12, 20, "@o", is_above_hills)
        add(f"trap{groove}", 15 + 22 * groove, -20, z + 3, f"fly {20 * scale}", trap, "secret")

    settings = f"layer {2 * scale}", f"pace {2 * scale}"
    add("turntable", 60, 0, 26 + 21 * scale, "turn 48", picture(40, 30, "+o#"), *settings)
    add("cart", 0, 0, 26 + 33 * scale, f"slide {140 * scale}", picture(20, 12, "o="))
    return lines


def scene(rng, scale):
    places = {}
    for groove in rng.sample(range(GROOVES), 2):
        for wing, x in enumerate(sorted(rng.randint(0, 160 * scale) for _ in range(6))):
            places[f"wing{groove}_{wing}"] = x if wing < 3 else 160 * scale - x
        places[f"cloth{groove}"] = rng.choice([0, 0, 20, 80]) * scale
        places[f"row{groove}"] = rng.choice([0, 8, 16]) * scale
        places[f"trap{groove}"] = rng.choice([0, 20]) * scale
    cart = rng.choice([0, 10, 30, 70, 110, 140])
    places["turntable"] = rng.choice([0, 24]) if cart == 70 else rng.randrange(48)
    places["cart"] = cart * scale
    return [f"within {235 * scale + 20}"] + [f"set {name} {notch}" for name, notch in places.items()]


def script(scene_count, scale):
    rng = random.Random(1)
    lines = stage(scale)
    for number in range(scene_count):
        lines += [f"scene {number}"] + scene(rng, scale)
    return lines


def expect_output(lines, command, checksum):
    found = program.checksum(lines, *command.split())
    assert found == checksum, f"{found:#010x}"


long, wide, short = script(1000, 1), script(300, 4), script(60, 1)
expect_output(long, "plan", 0x5c4ca30f)
expect_output(wide, "plan", 0xd678c827)
expect_output(wide, "show --color off", 0x2541922c)
expect_output(short, "play --tick 0s --color off", 0xfafc3aad)
expect_output(short, "play --tick 0s --color on", 0xc14b2282)
