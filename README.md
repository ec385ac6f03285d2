# joint-tree

Turns a mechanical assembly into the tree of rigid links and joints that a simulator needs. It fuses
parts that can't move against each other, combines their masses, balance points and inertias, and
cuts closed loops at unpowered joints. It saves the robot as URDF, and prints a report of what was lost.

    stet build
    tmp/main examples/scoop.json --out tmp/scoop.urdf > tmp/scoop.txt

The report lists each link's parts, the joints that were fused, any warnings, and each cut:

      rocker_pin: a hinge between the parts rocker and bucket
        Rest of its loop: rocker_pivot, lift, crank_pin
        Constraints lost: 2, which kept these points together and these axes in line
        Point in link rocker: 0.1 0 0.1 m
        Point in link bucket: 0 0 0.05 m
        Axis in both links: 0 1 0

The points and the axis are in the URDF's link frames, for closing the loop again in a simulator that
can. A loop is cut at its unpowered joint that comes last in the file, so reorder them to choose.

| Exit code | Meaning |
|-|-|
| 0 | The URDF was saved |
| 1 | A loop has no unpowered joint to cut, or some parts aren't connected to the base. The report names them |
| 2 | The command line or the assembly is invalid, or can't be read |
| 3 | The URDF or the report couldn't be written |

## The assembly file

```json
{
  "name": "arm",
  "base": "stand",
  "parts": [
    {"name": "stand", "mass_mg": 900000, "inertia_kg_mm2": {"xx": 800, "yy": 800, "zz": 1500}},
    {"name": "boom", "mass_mg": 120000, "position_mm": [0, 0, 80], "center_mm": [100, 0, 0],
     "inertia_kg_mm2": {"xx": 8, "yy": 400, "zz": 400}},
    {"name": "hook", "mass_mg": 15000, "position_mm": [200, 0, 70]}
  ],
  "connections": [
    {"name": "screw", "type": "fixed", "parts": ["boom", "hook"]},
    {"name": "shoulder", "type": "hinge", "parts": ["stand", "boom"], "point_mm": [0, 0, 80],
     "axis": [0, 1, 0], "motor": {"torque_nm": 1.5, "speed_deg_s": 180}}
  ]
}
```

A part needs a `name` and a whole `mass_mg`, and may have:

| Field | Meaning |
|-|-|
| `position_mm`, `rotation_deg` | Where its own frame is in the assembly. The rotation is roll, then pitch, then yaw, about the assembly's x, y and z |
| `center_mm` | Its balance point, in its own frame |
| `inertia_kg_mm2` | Its inertia tensor about that point, in its own frame: `xx`, `yy`, `zz`, and optionally `xy`, `xz`, `yz`. As in URDF, `xy` is −∫xy dm, and some CAD programs print the opposite sign. Without it, the part is a point mass |
| `mesh` | A mesh file in millimeters, in its own frame, for the URDF to name |

A connection has a `name`, two `parts`, and a `type`: `fixed`, `hinge` or `slider`. The last two have:

| Field | Meaning |
|-|-|
| `point_mm`, `axis` | The joint's line, in the assembly's frame. A positive travel moves the second part along the axis, or about it by the right-hand rule. Give points to 0.01 mm and axes to four places, or a linkage may seem rigid |
| `limits_deg` or `limits_mm` | The lower and upper travel, where 0 is the pose that's drawn. A slider needs them |
| `motor` | Only on a powered joint: `torque_nm` and `speed_deg_s`, or `force_n` and `speed_mm_s` |

NOTES.md has the finer rules.

## What's proved, and what's tested

These are proved of the tree, for every assembly (src/rules.stet):
- Every part belongs to exactly one link.
- Each link weighs what its parts do, and the total in milligrams is unchanged.
- Every link except the base hangs from exactly one parent, by a joint that the assembly has between
  the two, and following parents leads to the base.
- Every powered joint is in the tree, and only unpowered joints are cut.
- A loop that's called unsupported is a real loop, and has no unpowered joint.
- Parts that are fixed together share a link. Parts only share one if they're joined by a chain of
  fixed connections and joints that were found to be rigid. Finding those is only tested.
- Every joint is kept, or listed as cut or locked.

These are only tested: reading the file, finding unconnected parts, which of a loop's unpowered joints
is cut, all that uses geometry (rigid loops, lost constraints, balance points, inertias and frames),
and the text of the URDF and the report. One test reads back the URDF of 900 random parts, poses it,
and compares it with the assembly in that pose. No test loads it in a real simulator.

A thousand parts take a fraction of a second, or two seconds if they're all pinned into one truss.
