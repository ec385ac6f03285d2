#!/usr/bin/env python3
"""Converts random assemblies with loops by the built program, $PROGRAM, and reads each MJCF back.

The MJCF is put in a random pose. Each of its joints has to move a link, or a copy that's welded to
it, just as the assembly's joint does. So the welds hold just when the assembly's loops are closed.
A joint that's left out has to repeat one that's there, whose range has to end at the first stop.
All that has to hold again, with the same links, when random joints are named to be cut.
"""
import collections
import math
import random
import xml.etree.ElementTree as xml
from decimal import Decimal

from helpers.assemblies import convert, random_part, run, triple
from helpers.matrices import AXES, meters, moments, motion, part_moments, shift, times

random.seed(1)
naming = random.Random(1)
STILL = shift([0, 0, 0])
PART_NAMES = ["world", "world_", "a", "a@j", "a@j_", "world@j", "a@j@j", 'भुजा <1/4"> & co']
JOINT_NAMES = ["j", "j_", "j__", "j@j", "j@j_", "world", "a", "<'&>", *"klmnopqrstuv"]
seen = collections.Counter()


def dress(connection):
    """Gives a joint random limits, sides and direction."""
    ends = random.choice([[0, 90], [-120, 0], [-90, 180], [-400, 720]])
    if connection["type"] == "slider":
        connection["limits_mm"] = ends
    elif random.random() < 0.6:
        connection["limits_deg"] = ends
    sign = random.choice([1, -1])
    axis = [sign * each for each in connection["axis"]]
    return {**connection, "parts": random.sample(connection["parts"], 2), "axis": axis}


def random_assembly():
    names = random.sample(PART_NAMES, random.randint(3, len(PART_NAMES)))
    parts = [{**random_part(name), "mesh": f"{name}.stl"} for name in names]
    for part in parts:
        part["mass_mg"] = random.choice([0, 1, 2, 1001] + [part["mass_mg"]] * 4)

    # Most hinges are parallel, and most sliders are across them, so that the loops can move.
    normal = triple(1)
    pairs = [[names[k], random.choice(names[max(k - 2, 0):k])] for k in range(1, len(names))]
    connections = []
    for pair in pairs + [random.sample(names, 2) for _ in range(random.randint(1, 3))]:
        kind = random.choice(["fixed", "slider", "slider"] + ["hinge"] * 7)
        if kind == "fixed":
            connections.append({"type": kind, "parts": pair})
            continue
        axis = triple(1)
        if random.random() < 0.9:
            across = [normal[k - 2] * axis[k - 1] - normal[k - 1] * axis[k - 2] for k in AXES]
            axis = normal if kind == "hinge" else across
        joint = {"type": kind, "parts": pair, "point_mm": triple(400), "axis": axis}
        connections.append(dress(joint))
        if random.random() < 0.3:
            figures = ["torque_nm", "speed_deg_s"] if kind == "hinge" else ["force_n", "speed_mm_s"]
            connections[-1]["motor"] = {key: random.uniform(1, 90) for key in figures}
        if random.random() < 0.3:
            along = [x + 50 * y for x, y in zip(joint["point_mm"], axis)]
            connections.append(dress({**joint, "point_mm": along}))

    random.shuffle(connections)
    joint_names = random.sample(JOINT_NAMES[:max(8, len(connections))], len(connections))
    named = [{"name": name, **each} for name, each in zip(joint_names, connections)]
    return {"name": "random", "base": random.choice(names), "parts": parts, "connections": named}


def numbers(element, name):
    return [float(each) for each in element.get(name).split()]


def is_close(a, b):
    return all(abs(x - y) < 1e-7 for row_a, row_b in zip(a, b) for x, y in zip(row_a, row_b))


def total(matrices):
    return [[sum(each[i][j] for each in matrices) for j in range(4)] for i in range(4)]


# `drawn` and `posed` are the body's frame before and after, and `moved` takes the one to the other.
Body = collections.namedtuple("Body", "element parent drawn posed moved travel")


def read_bodies(element, parent, bodies):
    name, offset = element.get("name"), shift(numbers(element, "pos"))
    assert name not in bodies and name != "world"
    drawn = times(bodies[parent].drawn if parent else STILL, offset)
    posed = times(bodies[parent].posed if parent else STILL, offset)
    travel = random.uniform(0.2, 1)
    assert len(element.findall("joint")) == (1 if parent else 0)
    for joint in element.findall("joint"):
        posed = times(posed, motion(joint.get("type") == "slide", numbers(joint, "axis"), travel))
    moved = times(posed, shift([-drawn[k][3] for k in AXES]))
    bodies[name] = Body(element, parent, drawn, posed, moved, travel)
    for child in element.findall("body"):
        read_bodies(child, name, bodies)
    return bodies


def check_meshes(assembly, model, bodies):
    """Returns the body that each part's mesh is on."""
    files = [(mesh.get("name"), mesh.get("file")) for mesh in model.findall("asset/mesh")]
    assert files == [(part["name"], part["mesh"]) for part in assembly["parts"]]
    body_of = {}
    for part in assembly["parts"]:
        [(name, geom)] = [
            (name, geom) for name, body in bodies.items() for geom in body.element.findall("geom")
            if geom.get("mesh") == part["name"]
        ]
        assert is_close(times(bodies[name].drawn, shift(numbers(geom, "pos"))), shift(meters(part["position_mm"])))
        assert is_close([numbers(geom, "euler")], [map(math.radians, part["rotation_deg"])])
        body_of[part["name"]] = name
    return body_of


def check_masses(parts, bodies):
    """Compares a link's parts with its body, which comes first, and its copies."""
    inertials = [body.element.find("inertial") for body in bodies]
    masses = [0 if each is None else Decimal(each.get("mass")) * 1_000_000 for each in inertials]
    mass = sum(part["mass_mg"] for part in parts)
    assert sum(masses) == mass and all(each == mass // len(bodies) for each in masses[1:])
    whole = total([part_moments(part, STILL) for part in parts])
    for body, inertial, share in zip(bodies, inertials, map(int, masses)):
        assert (inertial is None) == (share == 0)
        if share > 0:
            inertia = dict(zip(["xx", "yy", "zz", "xy", "xz", "yz"], numbers(inertial, "fullinertia")))
            found = moments(times(body.drawn, shift(numbers(inertial, "pos"))), share / 1e6, inertia)
            assert is_close([[each * mass / share for each in row] for row in found], whole)


def in_model_units(connection, value):
    return value / 1000 if connection["type"] == "slider" else math.radians(value)


def travel_rate(connection, body, bodies, is_second):
    """The connection's travel for each unit of the body's, or None if it can't follow the body."""
    point = meters(connection["point_mm"])
    for rate in (1, -1):
        travel = body.travel * (rate if is_second else -rate)
        step = times(shift(point), motion(connection["type"] == "slider", connection["axis"], travel))
        if is_close(body.moved, times(bodies[body.parent].moved, times(step, shift([-x for x in point])))):
            return rate


def check_joints(assembly, model, bodies, body_of, link_of):
    joints = {name: body.element.find("joint") for name, body in bodies.items() if body.parent}
    holder = {joint.get("name"): name for name, joint in joints.items()}
    stops = {name: [] for name in joints}
    assert len(holder) == len(joints)
    for connection in assembly["connections"]:
        first, second = [body_of[part] for part in connection["parts"]]
        if first == second:
            assert connection["name"] not in holder
            continue
        name = holder.pop(connection["name"], None)
        is_left_out = name is None
        if is_left_out:
            [name] = [each for each in joints if {each, bodies[each].parent} == {first, second}]
            seen["second bearings and rails"] += 1
        assert {link_of[name], bodies[name].parent} == {first, second}
        rate = travel_rate(connection, bodies[name], bodies, link_of[name] == second)
        assert rate == 1 or (is_left_out and rate == -1)
        if ends := connection.get("limits_mm") or connection.get("limits_deg"):
            stops[name].append(sorted(rate * in_model_units(connection, end) for end in ends))
    assert not holder

    held = []
    for name, joint in joints.items():
        reach = stops[name] and [max(ends[0] for ends in stops[name]), min(ends[1] for ends in stops[name])]
        if reach == [0, 0]:
            held.append({"joint1": joint.get("name")})
            seen["held joints"] += 1
        if reach in ([], [0, 0]):
            assert joint.get("range") is None
        else:
            assert is_close([numbers(joint, "range")], [reach])
    found = [each.attrib for each in model.findall("equality/joint")]
    assert sorted(found, key=str) == sorted(held, key=str)


def check_motors(assembly, model):
    powered = [each for each in assembly["connections"] if "motor" in each]
    actuators = model.findall("actuator/velocity")
    assert [(each.get("name"), each.get("joint")) for each in actuators] == [(each["name"],) * 2 for each in powered]
    for connection, actuator in zip(powered, actuators):
        assert any(joint.get("name") == connection["name"] for joint in model.findall(".//body/joint"))
        effort, speed = connection["motor"].values()
        speed = in_model_units(connection, speed)
        found = [numbers(actuator, name) for name in ("ctrlrange", "forcerange", "kv")]
        assert is_close(found, [[-speed, speed], [-effort, effort], [effort / speed]])


def check(assembly, model):
    [base] = model.findall("worldbody/body")
    bodies = read_bodies(base, None, {})
    body_of = check_meshes(assembly, model, bodies)
    links = set(body_of.values())
    assert body_of[assembly["base"]] == base.get("name")

    welds = [(weld.get("body1"), weld.get("body2")) for weld in model.findall("equality/weld")]
    assert sorted([*links, *(copy for copy, _ in welds)]) == sorted(bodies)
    assert all(link in links - {base.get("name")} for _, link in welds)
    seen["copies"] += len(welds)
    for copy, _ in welds:
        seen["renamed copies"] += not copy.endswith(bodies[copy].element.find("joint").get("name"))
    for link in links:
        parts = [part for part in assembly["parts"] if body_of[part["name"]] == link]
        check_masses(parts, [bodies[link]] + [bodies[copy] for copy, each in welds if each == link])

    check_joints(assembly, model, bodies, body_of, {**{link: link for link in links}, **dict(welds)})
    check_motors(assembly, model)
    return body_of


for _ in range(500):
    assembly = random_assembly()
    outcome = run(assembly, "--mjcf", "robot.xml")
    if outcome.returncode == 1 and "Unsupported loops" in outcome.stdout:
        continue
    assert outcome.returncode == 0, outcome.stderr
    plain = xml.parse("robot.xml").getroot()

    joints = [each["name"] for each in assembly["connections"] if each["type"] != "fixed"]
    options = [word for name in naming.sample(joints, len(joints) // 2) for word in ("--cut", name)]
    convert(assembly, "--mjcf", "robot.xml", *options)
    named = xml.parse("robot.xml").getroot()
    assert check(assembly, named) == check(assembly, plain)
    seen["moved cuts"] += xml.tostring(named) != xml.tostring(plain)

print(dict(seen))
assert len(seen) == 5 and min(seen.values()) >= 10, "the assemblies don't try enough"
