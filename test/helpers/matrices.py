"""Poses and moments as 4 by 4 matrices, for the scripts that read a robot back."""
import math

AXES = range(3)


def times(a, b):
    return [[sum(x * y for x, y in zip(row, column)) for column in zip(*b)] for row in a]


def shift(offset):
    return [[float(i == j) for j in AXES] + [offset[i]] for i in AXES] + [[0, 0, 0, 1]]


def turn(axis, angle):
    x, y, z = axis
    cross = [[0, -z, y], [z, 0, -x], [-y, x, 0]]
    cos, sin = math.cos(angle), math.sin(angle)
    return [
        [cos * (i == j) + sin * cross[i][j] + (1 - cos) * axis[i] * axis[j] for j in AXES] + [0]
        for i in AXES
    ] + [[0, 0, 0, 1]]


def motion(is_slider, axis, travel):
    unit = [each / math.hypot(*axis) for each in axis]
    return shift([each * travel for each in unit]) if is_slider else turn(unit, travel)


def moments(pose, mass, inertia):
    """A body's pseudo-inertia matrix, which holds its mass, balance point and inertia, and adds up."""
    tensor = [[inertia["".join(sorted(row + column))] for column in "xyz"] for row in "xyz"]
    half_trace = sum(tensor[i][i] for i in AXES) / 2
    own = [[half_trace * (i == j) - tensor[i][j] for j in AXES] + [0] for i in AXES]
    return times(times(pose, own + [[0, 0, 0, mass]]), list(zip(*pose)))


def meters(millimeters):
    return [each / 1000 for each in millimeters]


def part_moments(part, moved):
    pose = times(moved, shift(meters(part["position_mm"])))
    for axis in reversed(AXES):
        pose = times(pose, turn([i == axis for i in AXES], math.radians(part["rotation_deg"][axis])))
    inertia = {key: value / 1e6 for key, value in part["inertia_kg_mm2"].items()}
    return moments(times(pose, shift(meters(part["center_mm"]))), part["mass_mg"] / 1e6, inertia)
