#!/usr/bin/env python3
"""Runs the built program, $PROGRAM, on thin and flat links of all sizes, and reads back their inertias.

Unless the report warns of a link, each inertia that's written for it or its copies has to be one that a
body can have, in exact arithmetic. It also has to be close to the link's own.
"""
import collections
import random
import re
import xml.etree.ElementTree as xml
from decimal import Decimal
from fractions import Fraction

from helpers.assemblies import assembly_of, convert, fixed, hinge, triple
from helpers.matrices import AXES, part_moments, shift

random.seed(1)
KEYS = ["xx", "yy", "zz", "xy", "xz", "yz"]
seen = collections.Counter()


def part(position=(0, 0, 0), moments=(0, 0, 0)):
    return {
        "mass_mg": round(10 ** random.uniform(0, 8)), "position_mm": list(position), "center_mm": [0, 0, 0],
        "rotation_deg": random.choice([[0, 0, 0], triple(180)]),
        "inertia_kg_mm2": dict(zip(KEYS, [*moments, 0, 0, 0])),
    }


def wire(scale):
    return [part(moments=random.sample([scale * 10 ** random.uniform(-9.5, -4), scale, scale], 3))]


def plate(scale):
    """It's exactly flat, or is off by up to a little more than the millionth that gets no warning."""
    a, b = random.randint(1, 300), random.randint(1, 300)
    excess = random.choice([0, random.uniform(0, 2.2e-6), 2e-6])
    return [part(moments=[a * scale, b * scale, (a + b) * (1 + excess) * scale])]


def row(_):
    step = triple(20)
    return [part([round(k * each, 2) for each in step]) for k in range(3)]


def three_points(scale):
    return [part(triple(scale ** 0.5)) for _ in range(3)]


def tensor(figures):
    return [[figures[KEYS.index("".join(sorted(row + column)))] for column in "xyz"] for row in "xyz"]


def invariants(m):
    """The eigenvalues' sum, and the sums of their products by twos and by three."""
    return [
        sum(m[i][i] for i in AXES),
        sum(m[i][i] * m[i - 1][i - 1] - m[i][i - 1] ** 2 for i in AXES),
        sum(m[0][j] * (m[1][j - 2] * m[2][j - 1] - m[1][j - 1] * m[2][j - 2]) for j in AXES),
    ]


def is_possible(m):
    # An eigenvalue of `spare` is what two moments have over the third.
    spare = [[invariants(m)[0] * (i == j) - 2 * m[i][j] for j in AXES] for i in AXES]
    return min(invariants(m)) > 0 and min(invariants(spare)) >= 0


def inertia_per_milligram(parts):
    each = [part_moments(part, shift([0, 0, 0])) for part in parts]
    whole = [[sum(Fraction(m[i][j]) for m in each) for j in range(4)] for i in range(4)]
    spread = [[whole[i][j] - whole[i][3] * whole[j][3] / whole[3][3] for j in AXES] for i in AXES]
    mass = sum(part["mass_mg"] for part in parts)
    return [[(invariants(spread)[0] * (i == j) - spread[i][j]) / mass for j in AXES] for i in AXES]


def check(name, kilograms, figures, per_milligram):
    written = tensor([Fraction(each) for each in figures])
    assert is_possible(written), f"{name} has the inertia {figures}"
    true = [[each * int(Decimal(kilograms) * 1_000_000) for each in row] for row in per_milligram]
    allowed = max(invariants(true)[0] / 100_000, Fraction(1, 10 ** 18))
    assert all(abs(written[i][j] - true[i][j]) <= allowed for i in AXES for j in AXES), f"{name} moved"


for shape in [wire, plate, row, three_points] * 4:
    links = {f"{shape.__name__}{k}": shape(10 ** random.uniform(-12, 10)) for k in range(100)}
    parts, connections = [{"name": "base", "mass_mg": 0}], []
    for link, own in links.items():
        own.sort(key=lambda each: -each["mass_mg"])
        parts += [{**each, "name": link + "'" * k} for k, each in enumerate(own)]
        connections += [fixed(link, link + "'" * k) for k in range(1, len(own))]

        # Each pin beside a jammed motor gives the link a copy.
        connections.append({**hinge("base", link, (0, 0, 0)), "motor": {"torque_nm": 1, "speed_deg_s": 1}})
        connections += [hinge("base", link, (10 * k + 10, 0, 0)) for k in range(random.choice([0, 1, 2, 6]))]
    report = convert(assembly_of("thin", parts, connections), "--mjcf", "robot.xml")
    warned = re.findall(r"^  Link (\S+) has", report, re.MULTILINE)
    sound = {link: inertia_per_milligram(own) for link, own in links.items() if link not in warned}
    seen[shape.__name__] += len(sound)

    for link in xml.parse("robot.urdf").findall("link"):
        if (name := link.get("name")) in sound:
            figures = [link.find("inertial/inertia").get(f"i{key}") for key in KEYS]
            check(name, link.find("inertial/mass").get("value"), figures, sound[name])
    for body in xml.parse("robot.xml").iter("body"):
        name, inertial = body.get("name"), body.find("inertial")
        if (link := name.partition("@")[0]) in sound and inertial is not None:
            check(name, inertial.get("mass"), inertial.get("fullinertia").split(), sound[link])
            seen["copies"] += name != link

print(dict(seen))
assert min(seen.values()) >= 50, "too many links were warned of"
