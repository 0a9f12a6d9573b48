#!/usr/bin/env python3
"""Counts how often $PROGRAM gives up on a full-size stage whose change can be made in full view.

Most of the changes are found by wandering on a small stage, which is then enlarged. README.md's
figures are from `full_size.py 10`, which tries ten times as many.
"""
import collections
import multiprocessing
import random
import sys

import program

TIMES = int(sys.argv[1]) if sys.argv[1:] else 1
Piece = collections.namedtuple("Piece", "x y z width height travel cells is_secret", defaults=[False])


def space(piece, notch):
    """Returns a bit for each cell of a small piece, as seen from the front, from (-8, -8) on."""
    x, y = (piece.x + notch, piece.y) if piece.travel == "slide" else (piece.x, piece.y + notch)
    return sum((2**piece.width - 1) << (32 * (8 + y + row) + 8 + x) for row in range(piece.height))


def add_if_room(pieces, notches, piece, rng):
    notch = rng.randint(0, piece.cells)
    if not any(it.z == piece.z and space(it, at) & space(piece, notch) for it, at in zip(pieces, notches)):
        pieces.append(piece)
        notches.append(notch)


def wander(pieces, start, width, height, rng):
    spaces = [[space(piece, notch) for notch in range(piece.cells + 1)] for piece in pieces]
    level = [[at for at, it in enumerate(pieces) if it is not piece and it.z == piece.z] for piece in pieces]
    opening = space(Piece(0, 0, 0, width, height, "slide", 0), 0)
    notches = list(start)
    for choice in rng.choices(range(2 * len(pieces)), k=3000):
        index = choice // 2
        notch = notches[index] + 2 * (choice % 2) - 1
        if not 0 <= notch <= pieces[index].cells:
            continue
        if any(spaces[index][notch] & spaces[other][notches[other]] for other in level[index]):
            continue
        if pieces[index].is_secret:
            seen = opening & (spaces[index][notch] | spaces[index][notches[index]])
            for other, cover in enumerate(pieces):
                if cover.z < pieces[index].z:
                    seen &= ~spaces[other][notches[other]]
            if seen:
                continue
        notches[index] = notch
    return notches


def picture(width, height, edges, rng):
    if edges == "trimmed":
        width, height = width - rng.randint(0, 1), height - rng.randint(0, 1)
    rows = [["#"] * width for _ in range(height)]
    if edges == "ragged":
        for row in rows:
            for x in *range(rng.randint(0, 2)), *range(-rng.randint(0, 2), 0):
                row[x] = " "
        for x in range(width):
            for y in *range(rng.randint(0, 2)), *range(-rng.randint(0, 2), 0):
                rows[y][x] = " "
    return ["|" + "".join(row) for row in rows]


def piece_lines(index, piece, scale, edges, rng, margin=0):
    lines = [f"piece p{index}", f"at {piece.x * scale - margin} {piece.y * scale - margin} {piece.z}"]
    lines += [f"{piece.travel} {piece.cells * scale}"] + ["secret"] * piece.is_secret
    return lines + picture(piece.width * scale + 2 * margin, piece.height * scale + 2 * margin, edges, rng)


def scene_lines(notches, scale):
    return ["scene next"] + [f"set p{index} {notch * scale}" for index, notch in enumerate(notches)]


def puzzle(rng, edges, side, piece_count, scale):
    """Returns a script whose pieces all slide and fly at one depth."""
    pieces, start, wanted = [], [], rng.randint(*piece_count)
    for _ in range(200):
        length, lane = rng.choice([1, 2, 2, 2, 3, 3]), rng.randrange(side)
        across = Piece(0, lane, 1, length, 1, "slide", side - length)
        upright = Piece(lane, 0, 1, 1, length, "fly", side - length)
        if len(pieces) < wanted:
            add_if_room(pieces, start, rng.choice([across, upright]), rng)
    goals = wander(pieces, start, side, side, rng)
    lines = [f"opening {side * scale} {side * scale}"]
    for index, piece in enumerate(pieces):
        lines += piece_lines(index, piece, scale, edges, rng)
    return lines + scene_lines(start, scale) + scene_lines(goals, scale)


def crossing(rng, edges, scale):
    """Returns a script whose last piece is secret, and has to move behind the others."""
    start, goals = [0], [0]
    while abs(goals[-1] - start[-1]) < 2:
        pieces, start, count, width = [], [], rng.randint(3, 7), rng.randint(5, 8)
        while len(pieces) < count:
            is_secret = len(pieces) == count - 1
            z, size = 5 if is_secret else rng.randint(1, 4), (rng.randint(1, 3), rng.randint(1, 2))
            across = Piece(rng.randint(-2, 1), rng.randint(0, 1), z, *size, "slide", rng.randint(3, 8), is_secret)
            upright = Piece(rng.randrange(width), rng.randint(-2, 0), z, *size, "fly", rng.randint(2, 4), is_secret)
            add_if_room(pieces, start, rng.choice([across, across, across, upright]), rng)
        goals = wander(pieces, start, width, 2, rng)

    # A ragged cover has to hide as much as a straight one, so it needs room for a fringe.
    lines = [f"opening {width * scale} {2 * scale}"]
    for index, piece in enumerate(pieces):
        has_room = sum(it.z == piece.z for it in pieces) == 1
        margin = 2 if edges == "ragged" and has_room and not piece.is_secret else 0
        lines += piece_lines(index, piece, scale, edges if has_room else "straight", rng, margin)
    return lines + scene_lines(start, scale) + scene_lines(goals, scale)


def leapfrog(rng):
    """Returns a script whose ragged screens are each too narrow for its ghost, but not together."""
    width, height, cells = rng.randint(26, 44), rng.randint(8, 20), rng.randint(40, 110)
    total, count, widths = width + rng.randint(2, 16), rng.randint(2, 3), [0]
    while not 5 <= min(widths) <= max(widths) <= width - 4:
        cuts = [0, *sorted(rng.sample(range(total), count - 1)), total]
        widths = [right - left for left, right in zip(cuts, cuts[1:])]
    track = cells + width + 60
    lines = [f"opening {track - 40} 32"]
    for index, screen in enumerate(widths):
        lines += piece_lines(index, Piece(-40, 4, 1 + index, screen, height, "slide", track), 1, "ragged", rng, 2)
    lines += piece_lines(count, Piece(10, 4, 9, width, height, "slide", cells, True), 1, "ragged", rng)
    for notch in rng.sample([0, cells], 2):
        lines += scene_lines([rng.randint(0, track) for _ in widths] + [notch], 1)
    return lines


# Each kind has a number of stages, and the most of them that the planner may give up on.
KINDS = {
    "10 to 13 rectangles": (2000, 1, lambda rng: puzzle(rng, "straight", 6, (10, 13), 10)),
    "the same, trimmed": (2000, 1, lambda rng: puzzle(rng, "trimmed", 6, (10, 13), 10)),
    "the same, ragged": (2000, 1, lambda rng: puzzle(rng, "ragged", 6, (10, 13), 10)),
    "14 to 20 ragged pieces": (2000, 4, lambda rng: puzzle(rng, "ragged", 8, (14, 20), 7)),
    "a secret piece behind rectangles": (1000, 1, lambda rng: crossing(rng, "straight", 16)),
    "the same, mostly ragged": (1000, 1, lambda rng: crossing(rng, "ragged", 16)),
    "screens that take turns": (100, 2, leapfrog),
}


def outcome(kind, seed):
    planned = program.attempt(KINDS[kind][2](random.Random(seed)), "plan")
    if planned.exit_code == 0 and planned.text.endswith(" 0 curtains\n"):
        return "open"
    assert "gave up" in planned.text + planned.errors, (kind, seed, planned)
    return {0: "curtain", 1: "refused"}[planned.exit_code]


if __name__ == "__main__":
    too_often = []
    with multiprocessing.Pool() as pool:
        for kind, (count, most, _) in KINDS.items():
            found = pool.starmap(outcome, [(kind, seed) for seed in range(TIMES * count)], 10)
            print(f"{kind}: {found.count('curtain')} curtains and {found.count('refused')} refusals in {len(found)}")
            if len(found) - found.count("open") > TIMES * most:
                too_often.append(kind)
    assert not too_often, too_often
