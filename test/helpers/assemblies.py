"""Short ways to write an assembly, and to convert it with the built program, $PROGRAM."""
import json
import os
import random
import subprocess


def triple(size):
    return [random.uniform(-size, size) for _ in range(3)]


def random_part(name):
    inertia = {key: random.uniform(900, 1100) for key in ("xx", "yy", "zz")}
    inertia.update({key: random.uniform(-90, 90) for key in ("xy", "xz", "yz")})
    return {
        "name": name, "mass_mg": random.randrange(1, 900_000), "position_mm": triple(400),
        "rotation_deg": triple(180), "center_mm": triple(50), "inertia_kg_mm2": inertia,
    }


def fixed(first, second):
    return {"type": "fixed", "parts": [str(first), str(second)]}


def hinge(first, second, point, axis=(0, 0, 1)):
    return {"type": "hinge", "parts": [str(first), str(second)], "point_mm": point, "axis": axis}


def assembly_of(name, parts, connections):
    """The first part is the base, and connections with no name are named c0, c1 and so on."""
    named = [{"name": f"c{k}", **each} for k, each in enumerate(connections)]
    return {"name": name, "base": parts[0]["name"], "parts": parts, "connections": named}


def run(assembly, *options):
    """Asks for robot.urdf, and returns how the run ended."""
    with open("assembly.json", "w") as file:
        json.dump(assembly, file)
    command = [os.environ["PROGRAM"], "assembly.json", "--out", "robot.urdf", *options]
    return subprocess.run(command, capture_output=True, encoding="utf-8")


def convert(assembly, *options):
    """Returns the report of a run that has to succeed."""
    outcome = run(assembly, *options)
    assert outcome.returncode == 0, outcome.stderr
    return outcome.stdout
