#!/usr/bin/env python3
"""Runs the built program, $PROGRAM, on large linkages that are rounded as README.md allows.

Each has far more joints than it needs, so it only moves because they line up. However it's turned,
ordered and rounded, it has to keep its one degree of freedom, and no joint that moves may be locked.
"""
import math
import random
import sys

from helpers.assemblies import assembly_of, convert, hinge

TRIES = int(sys.argv[1]) if len(sys.argv) > 1 else 40
random.seed(1)


def twin_scissors(part_count, size=None):
    reach, rise, width = size or (random.uniform(40, 200), random.uniform(40, 150), random.uniform(100, 600))
    for k in range(part_count // 4):
        for side in (0, 1):
            yield hinge((k, side, 1), (k, side, -1), (0, rise * (k + 0.5), width * side))
            for lean in (1, -1) if k > 0 else ():
                yield hinge((k - 1, side, lean), (k, side, -lean), (reach * lean, rise * k, width * side))
        for lean in (1, -1):
            yield hinge((k, 0, lean), (k, 1, lean), (reach * lean, rise * (k + 1), width / 2))


def expanding_ring(part_count):
    pairs = part_count // 2
    step = math.tau / pairs
    radius = random.uniform(15, 60) / step

    def at(scale, steps):
        return radius * scale * math.cos(step * steps), radius * scale * math.sin(step * steps), 0

    for k in range(pairs):
        yield hinge((k, 0), (k, 1), at(1 / math.cos(step / 2), k + 0.5))
        yield hinge((k, 0), ((k + 1) % pairs, 1), at(1 + step / 2, k + 1))
        yield hinge((k, 1), ((k + 1) % pairs, 0), at(1 - step / 2, k + 1))


def folded_sheet(part_count):
    def crease(first, second, far_corner):
        start, end = [(40 * i + 15 * (j % 2), 40 * j, 20 * (i % 2)) for i, j in (second, far_corner)]
        along = [b - a for a, b in zip(start, end)]
        return hinge(first, second, start, [each / math.hypot(*along) for each in along])

    for i in range(math.isqrt(part_count)):
        for j in range(math.isqrt(part_count)):
            if i > 0:
                yield crease((i - 1, j), (i, j), (i, j + 1))
            if j > 0:
                yield crease((i, j - 1), (i, j), (i + 1, j))


def louvre(part_count):
    for slat in range(part_count - 2):
        yield hinge("frame", slat, (20 * slat, 0, 0))
        yield hinge(slat, "rod", (20 * slat + 20, 30, 0))


def turned(vector, angles):
    x, y, z = vector
    for angle in angles:
        x, y, z = z, x * math.cos(angle) - y * math.sin(angle), x * math.sin(angle) + y * math.cos(angle)
    return x, y, z


def exported(hinges):
    angles = [random.uniform(0, math.tau) for _ in range(3)]
    connections = [
        {
            "name": f"c{k}", "type": "hinge", "parts": random.sample(joint["parts"], 2),
            "point_mm": [round(each, 2) for each in turned(joint["point_mm"], angles)],
            "axis": [each + random.uniform(-5e-5, 5e-5) for each in turned(joint["axis"], angles)],
        }
        for k, joint in enumerate(hinges)
    ]
    if random.random() < 0.5:
        random.shuffle(connections)
    return connections


def worst_lift():
    """Of some thousands of drawings, this is the one whose errors add up the most."""
    turn = [
        [-0.2755435316, -0.3065273478, 0.911107429],
        [0.8069012773, -0.5889000371, 0.0459028868],
        [0.5224807086, 0.7478219918, 0.4096049044],
    ]

    def rounded(vector, places):
        return [round(sum(a * b for a, b in zip(row, vector)), places) for row in turn]

    hinges = sorted(twin_scissors(480, (80, 100, 300)), key=lambda each: [0, 300, 150].index(each["point_mm"][2]))
    return [hinge(*each["parts"], rounded(each["point_mm"], 2), rounded(each["axis"], 4)) for each in hinges]


def report_on(connections):
    names = list(dict.fromkeys(name for each in connections for name in each["parts"]))
    parts = [{"name": name, "mass_mg": 1000} for name in names]
    return convert(assembly_of("linkage", parts, connections))


assert report_on(worst_lift()).splitlines()[0].endswith(" 238 locked")

failures = []
for shape in (twin_scissors, expanding_ring, folded_sheet, louvre):
    for _ in range(TRIES):
        part_count = random.choice([12, 50, 200, 400])
        counts, _, freedoms = report_on(exported(shape(part_count))).splitlines()[:3]
        # Above the first stage, a scissor's bar and its twin share two axles, and so move as one.
        locked = 2 * (part_count // 4 - 1) if shape is twin_scissors else 0
        if not counts.endswith(f" {locked} locked") or ": 1 in the assembly" not in freedoms:
            failures.append(f"{shape.__name__} {counts}. {freedoms}")
assert not failures, "\n".join([f"{len(failures)} linkages were misjudged", *failures])
