#!/usr/bin/env python3
"""Runs the built program, $PROGRAM, on the shapes of assembly that are the most work for it."""
import math
import os
import sys
import time
import xml.etree.ElementTree as xml

from helpers.assemblies import assembly_of, convert, fixed, hinge

SIZE = int(sys.argv[1]) if len(sys.argv) > 1 else 1000


def expect(name, part_count, connections, summary, welds=0):
    parts = [{"name": str(number), "mass_mg": 1000} for number in range(part_count)]
    assembly = assembly_of(name, parts, connections)
    started = time.monotonic()
    report = convert(assembly, "--mjcf", "robot.xml")
    print(f"{name}: {time.monotonic() - started:.2f} s")
    assert summary in report, report[:300]
    assert len(xml.parse("robot.xml").findall("equality/weld")) == welds

    # A long chain nests deeply, which mustn't make the MJCF grow with the square of its length.
    assert os.path.getsize("robot.xml") < 600 * (part_count + welds)

    # Naming every joint favors none, so it only adds a warning for each that isn't cut.
    joints = [f"c{k}" for k, each in enumerate(connections) if each["type"] != "fixed"]
    started = time.monotonic()
    options = [f"--cut={joint}" for joint in reversed(joints)]
    named = convert(assembly, "--mjcf", "robot.xml", *options)
    print(f"{name}, with every joint named: {time.monotonic() - started:.2f} s")
    cuts = report.partition("\nCut joints\n")[2].partition("\n\n")[0]
    uncut = [joint for joint in joints if f"  {joint}: " not in cuts]
    assert named == report + "".join(f"  Joint {joint} is not cut, though --cut names it.\n" for joint in uncut)


bolts = [fixed(k, k + 1) for k in range(SIZE - 1)]
expect("bolted stack", SIZE, bolts, "1 link, 0 joints kept, 0 cut, 0 locked")

angles = [math.tau * k / SIZE for k in range(SIZE)]
track = [hinge(k, (k + 1) % SIZE, (500 * math.cos(a), 500 * math.sin(a), 0)) for k, a in enumerate(angles)]
expect("track", SIZE, track, f"{SIZE - 3} in the assembly as drawn, {SIZE - 1} in the tree", welds=1)

# Each part is pinned to the two before it, so all the loops are one rigid mechanism.
truss = [hinge(0, 1, (0, -50, 0))]
for k in range(2, SIZE):
    truss += [hinge(k - 1, k, (40 * k, 60 * (k % 2), 0)), hinge(k - 2, k, (40 * k - 20, 150 - 240 * (k % 2), 0))]
expect("truss", SIZE, truss, f"1 link, 0 joints kept, 0 cut, {len(truss)} locked")

# Parts 2k and 2k + 1 cross at their middles, and are pinned at their ends to the pair below.
scissors = []
for k in range(SIZE // 2):
    scissors.append(hinge(2 * k, 2 * k + 1, (0, 100 * k + 50, 0)))
    if k > 0:
        scissors += [hinge(2 * k - 2, 2 * k + 1, (80, 100 * k, 0)), hinge(2 * k - 1, 2 * k, (-80, 100 * k, 0))]
expect("scissor lift", SIZE, scissors, f"0 locked\nMass: {SIZE * 1000:,} mg in the parts", welds=SIZE // 2 - 1)

# Each joint has two more bearings, whose stops meet. The axes are tilted, and rounded differently.
chain = []
for k in range(1, SIZE):
    chain += [
        hinge(k - 1, k, (100 * k, 0, 0), [2, 3, 6]),
        {**hinge(k - 1, k, (100 * k, 0, 0), [0.2857, 0.4286, 0.8571]), "limits_deg": [0, 90]},
        {**hinge(k, k - 1, (100 * k, 0, 0), [-0.3333, -0.5, -1]), "limits_deg": [-90, 0]},
    ]
stuck = "".join(f"  Joint c{k} has no travel, as its stops meet.\n" for k in range(0, len(chain), 3))
expect("stopped chain", SIZE, chain, f"Warnings\n{stuck}")

# One bar rides on many parallel cranks, and has a copy for each but the first.
cranks = [hinge(0, k, (100 * k, 0, 0)) for k in range(2, SIZE // 2)]
pins = [hinge(k, 1, (100 * k + 30, 80, 0)) for k in range(2, SIZE // 2)]
expect("coupled cranks", SIZE // 2, cranks + pins, "Closed again in the MJCF", welds=len(pins) - 1)

# The same cranks, with the last one bolted.
bolt = fixed(0, SIZE // 2 - 1)
expect("bolted cranks", SIZE // 2, cranks + pins + [bolt], f"1 link, 0 joints kept, 0 cut, {2 * len(pins)} locked")

# Each four-bar only becomes a triangle once the one before it is fused.
row = [fixed(0, 1)]
for k in range(3, SIZE, 2):
    x = 50 * k
    row += [hinge(0, k, (x, 0, 0)), hinge(k - 2, k - 1, (x - 100, 50, 0)), hinge(k - 1, k, (x, 50, 0))]
expect("bolted row of four-bars", SIZE, row, f"1 link, 0 joints kept, 0 cut, {len(row) - 1} locked")

# Any two of these arms are joined by their shaft, and each drives the same rocker by a rod.
arms = [hinge(0, 1, (100, 0, 0))]
for k in range(2, SIZE, 2):
    arms += [hinge(0, k, (0, 0, 0)), hinge(k, k + 1, (0, 50, 0)), hinge(k + 1, 1, (100, 80, 0))]
expect("arms on one shaft", SIZE, arms, "0 locked", welds=SIZE // 2 - 1)

# A row of five-bars, each with its first hinge mistyped. Those hinges are all on one axle.
mistyped = []
for k in range(1, SIZE - 3, 4):
    x = 75 * k
    mistyped += [hinge(max(k - 4, 0), k, (x, 0, 0), [1, 0, 0]), hinge(k, k + 1, (x - 40, 90, 0))]
    mistyped += [hinge(k + 1, k + 2, (x + 50, 170, 0)), hinge(k + 2, k + 3, (x + 140, 90, 0))]
    mistyped += [hinge(k + 3, 0, (x + 100, 0, 0))]
count = len(mistyped) // 5
expect("mistyped five-bars", 4 * count + 1, mistyped, f"{count} cut, {count} locked", welds=count)
