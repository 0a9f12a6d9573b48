#!/usr/bin/env python3
"""Counts how often $PROGRAM gives up on a full-size stage whose change can be made in full view.

Each change is found by wandering on a small stage, which is then enlarged. README.md's figures are
from `full_size.py 20000`.
"""
import collections
import multiprocessing
import os
import random
import subprocess
import sys

COUNT = int(sys.argv[1]) if sys.argv[1:] else 2000
Piece = collections.namedtuple("Piece", "x y z width height travel cells")


def space(piece, notch):
    """Returns a bit for each cell of a small piece, as seen from the front."""
    x, y = (piece.x + notch, piece.y) if piece.travel == "slide" else (piece.x, piece.y + notch)
    return sum((2**piece.width - 1) << (32 * (y + row) + x) for row in range(piece.height))


def add_if_room(pieces, notches, piece, rng):
    notch = rng.randint(0, piece.cells)
    if not any(it.z == piece.z and space(it, at) & space(piece, notch) for it, at in zip(pieces, notches)):
        pieces.append(piece)
        notches.append(notch)


def wander(pieces, start, rng):
    spaces = [[space(piece, notch) for notch in range(piece.cells + 1)] for piece in pieces]
    level = [[at for at, it in enumerate(pieces) if it is not piece and it.z == piece.z] for piece in pieces]
    notches = list(start)
    for choice in rng.choices(range(2 * len(pieces)), k=3000):
        index = choice // 2
        notch = notches[index] + 2 * (choice % 2) - 1
        if not 0 <= notch <= pieces[index].cells:
            continue
        if any(spaces[index][notch] & spaces[other][notches[other]] for other in level[index]):
            continue
        notches[index] = notch
    return notches


def picture(width, height, edges, rng):
    if edges == "trimmed":
        width, height = width - rng.randint(0, 1), height - rng.randint(0, 1)
    rows = [["#"] * width for _ in range(height)]
    if edges == "ragged":
        for row in rows:
            for x in *range(rng.randint(0, 2)), *range(-rng.randint(0, 2), 0):
                row[x] = " "
        for x in range(width):
            for y in *range(rng.randint(0, 2)), *range(-rng.randint(0, 2), 0):
                rows[y][x] = " "
    return ["|" + "".join(row) for row in rows]


def piece_lines(index, piece, scale, edges, rng):
    lines = [f"piece p{index}", f"at {piece.x * scale} {piece.y * scale} {piece.z}"]
    lines += [f"{piece.travel} {piece.cells * scale}"]
    return lines + picture(piece.width * scale, piece.height * scale, edges, rng)


def scene_lines(notches, scale):
    return ["scene next"] + [f"set p{index} {notch * scale}" for index, notch in enumerate(notches)]


def puzzle(rng, edges, side, piece_count, scale):
    """Returns a script whose pieces all slide and fly at one depth."""
    pieces, start, wanted = [], [], rng.randint(*piece_count)
    for _ in range(200):
        length, lane = rng.choice([1, 2, 2, 2, 3, 3]), rng.randrange(side)
        across = Piece(0, lane, 1, length, 1, "slide", side - length)
        upright = Piece(lane, 0, 1, 1, length, "fly", side - length)
        if len(pieces) < wanted:
            add_if_room(pieces, start, rng.choice([across, upright]), rng)
    goals = wander(pieces, start, rng)
    lines = [f"opening {side * scale} {side * scale}"]
    for index, piece in enumerate(pieces):
        lines += piece_lines(index, piece, scale, edges, rng)
    return lines + scene_lines(start, scale) + scene_lines(goals, scale)


KINDS = {
    "10 to 13 rectangles": lambda rng: puzzle(rng, "straight", 6, (10, 13), 10),
    "the same, trimmed": lambda rng: puzzle(rng, "trimmed", 6, (10, 13), 10),
    "the same, ragged": lambda rng: puzzle(rng, "ragged", 6, (10, 13), 10),
    "14 to 20 ragged pieces": lambda rng: puzzle(rng, "ragged", 8, (14, 20), 7),
}


def outcome(kind, seed):
    script = "\n".join(KINDS[kind](random.Random(seed)))
    command = [os.environ["PROGRAM"], "plan", "/dev/stdin"]
    run = subprocess.run(command, input=script, capture_output=True, text=True)
    if run.returncode == 0 and run.stdout.endswith(" 0 curtains\n"):
        return "open"
    assert "gave up" in run.stdout + run.stderr, (kind, seed, run.stdout, run.stderr)
    return {0: "curtain", 1: "refused"}[run.returncode]


if __name__ == "__main__":
    found = []
    with multiprocessing.Pool() as pool:
        for kind in KINDS:
            counts = collections.Counter(pool.starmap(outcome, [(kind, seed) for seed in range(COUNT)], 20))
            print(f"{kind}: {counts['curtain']} curtains and {counts['refused']} refusals in {COUNT}", flush=True)
            found.append(counts["open"])

    # The planner may give up, but seldom.
    assert min(found) >= 0.998 * COUNT
