#!/usr/bin/env python3
"""Converts a random assembly of 900 parts with the built program, $PROGRAM, and reads the URDF back.

The assembly and the robot are then put in the same random pose, each by its own rules. They have to
have the same balance point and inertia, which a wrong origin, axis, sign or fusion would change.
"""
import random
import xml.etree.ElementTree as xml
from decimal import Decimal

from helpers.assemblies import convert, random_part, triple
from helpers.matrices import meters, moments, motion, part_moments, shift, times

random.seed(1)

# Each part hangs from an earlier one. `moved` is how far the pose takes it from where it's drawn.
parts = [random_part(f"भाग <{number}> & co") for number in range(900)]
moved, connections, travels = [shift([0, 0, 0])], [], {}
for number in range(1, len(parts)):
    earlier, name = random.randrange(number), f"c{number}"
    kind = random.choice(["fixed"] * 4 + ["hinge", "slider"])
    sign = random.choice([1, -1])
    ends = [parts[earlier]["name"], parts[number]["name"]][::sign]
    connection = {"name": name, "type": kind, "parts": ends}
    connections.append(connection)
    if kind == "fixed":
        moved.append(moved[earlier])
        continue

    connection.update(point_mm=triple(400), axis=triple(1))
    if kind == "slider":
        connection["limits_mm"] = [-1000, 1000]
    elif random.random() < 0.5:
        # A motor, and a bearing on the same axis, which is to be cut wherever it's listed.
        connections.append({**connection, "name": f"bearing{number}"})
        connection["motor"] = {"torque_nm": 1, "speed_deg_s": 90}
    travels[name] = random.uniform(-1, 1)
    point = meters(connection["point_mm"])
    step = times(shift(point), motion(kind == "slider", connection["axis"], sign * travels[name]))
    moved.append(times(moved[earlier], times(step, shift([-each for each in point]))))

expected = [part_moments(part, pose) for part, pose in zip(parts, moved)]
base = parts[0]["name"]
random.shuffle(parts)
random.shuffle(connections)
report = convert({"name": "random", "base": base, "parts": parts, "connections": connections})

robot = xml.parse("robot.urdf").getroot()
links, joints = robot.findall("link"), robot.findall("joint")
joint_of = {joint.find("child").get("link"): joint for joint in joints}
assert sorted(joint.get("name") for joint in joints) == sorted(travels)
assert sorted([base, *joint_of]) == sorted(link.get("name") for link in links)
assert len(joint_of) == len(joints)
masses = [Decimal(link.find("inertial/mass").get("value")) for link in links]
assert sum(masses) * 1_000_000 == sum(part["mass_mg"] for part in parts)
assert all(report.count(f"  {part['name']}\n") == 1 for part in parts)
bearings = [each["name"] for each in connections if each["name"].startswith("bearing")]
assert all(f"\n  {name}: a hinge" in report for name in bearings)
assert report.count("Constraints lost: none") == len(bearings)


def xyz(element):
    assert element.get("rpy", "0 0 0") == "0 0 0"
    return [float(each) for each in element.get("xyz").split()]


def link_pose(name):
    if name == base:
        return shift([0, 0, 0])
    joint = joint_of[name]
    origin = times(link_pose(joint.find("parent").get("link")), shift(xyz(joint.find("origin"))))
    is_slider = joint.get("type") == "prismatic"
    return times(origin, motion(is_slider, xyz(joint.find("axis")), travels[joint.get("name")]))


actual = []
for link, mass in zip(links, masses):
    pose = times(link_pose(link.get("name")), shift(xyz(link.find("inertial/origin"))))
    inertia = {key[1:]: float(value) for key, value in link.find("inertial/inertia").items()}
    actual.append(moments(pose, float(mass), inertia))
for i in range(4):
    for j in range(4):
        gap = sum(each[i][j] for each in actual) - sum(each[i][j] for each in expected)
        assert abs(gap) < 1e-5, f"entry {i},{j} is off by {gap}"
