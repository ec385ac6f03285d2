# joint-tree

Turns a mechanical assembly into the tree of rigid links and joints that a simulator needs. It fuses
parts that can't move against each other, combines their masses, balance points and inertias, and
cuts closed loops at unpowered joints. It saves the robot as URDF, and prints a report of what was lost.
With `--mjcf`, it also saves the robot for MuJoCo, with its loops closed again.

    stet build
    tmp/main examples/scoop.json --out tmp/scoop.urdf --mjcf tmp/scoop.xml > tmp/scoop.txt

The report lists each link's parts, the joints that were fused, any warnings, and each cut:

      rocker_pin: a hinge between the parts rocker and bucket
        Rest of its loop: rocker_pivot, lift, crank_pin
        Constraints lost: 2, which kept these points together and these axes in line
        Point in link rocker: 0.1 0 0.1 m
        Point in link bucket: 0 0 0.05 m
        Axis in both links: 0 1 0

The points and the axis are in the URDF's link frames, for closing the loop again in a simulator that
can. A loop is cut at its unpowered joint that comes last in the file, unless you name one with `--cut`.

A second bearing or rail only repeats the motion of a joint that's kept, so its limits pass to that
joint, which then goes only as far as they all allow. The cut's entry gives its own limits, as the
kept joint measures travel:

    Limits passed to shoulder: -0.523598776 to 1.570796327 rad

Any other cut that has limits says `Limits lost`.

Bearings or rails that are within about 0.1 mm and 0.001 radians are in line. Between the same two links,
so are any two that a chain of such steps joins, like a door's outer hinges by way of its middle one.

The report warns of a jammed motor, of a joint whose stops meet, and of a link with no mass, no inertia
about some axis, or an inertia that no real body has. Rounding can cause the last. It's written as it
is, and a strict simulator may refuse it. Any other link and its copies are written with inertias that a body
can have. Where that needs it, the figures get more places, or move by under a hundred-thousandth of the
three moments' sum.

There are some things that joint-tree doesn't find:
- Parts that are kept in step only by a moving linkage, such as two arms that matching parallelograms
  drive from one crank, aren't fused. Their loops are cut and reported.
- In a loop that can move, a stuck joint is only sure to be found if it leaves the plane of the rest, or is a
  hinge whose loop otherwise has only sliders. Others may not be fused, and a motor there gets no warning.
  Examples are two mistyped axes on one loop, one that misses the center of a spherical linkage, and a mast
  that's held by a ball-ended strut, with hinges for its ball ends.
- A rigid loop that's drawn flat, such as a triangle with its pins in a row, looks like a piston at dead
  center, and isn't fused. A large linkage that's only just rigid may not be either, if no small part of it is.
- Stops that meet only through a linkage, such as those on a parallelogram's two cranks, get no warning.
  Only bearings or rails that are in line between the same two links are compared, whether kept or cut.

| Exit code | Meaning |
|-|-|
| 0 | The URDF was saved, and any MJCF |
| 1 | A loop has no unpowered joint to cut, or some parts aren't connected to the base. The report names them |
| 2 | The command line or the assembly is invalid, or can't be read. An output can't be the assembly or the other output |
| 3 | The URDF, the MJCF or the report couldn't be written |

With 1 or 2, nothing is saved.

## Choosing the cuts

The URDF may lose a cut joint's stops. To keep them, cut its loop somewhere else:

    tmp/main examples/scoop.json --out tmp/scoop.urdf --cut crank_pin --cut lid_left

`--cut JOINT` takes a hinge's or slider's exact name, and may be given many times, in any order. A loop is
cut at a named joint ahead of any other. Where they can't all be cut without a link coming loose, those
later in the file are cut first. The same parts share a link, and the MJCF can take the same poses.

A named joint that isn't cut, such as one that's powered, locked or on no loop, gets a warning:

    Joint lift is not cut, though --cut names it.

A name that no hinge or slider has exits with 2.

## The model for MuJoCo

`--mjcf FILE` saves the same links and joints in MJCF, and closes every cut but a second bearing or
rail. The cut joint comes back with its own limits, on a copy of one of its links, and a weld holds the
copy to that link. They share the link's mass and inertia. The report says where each one went:

    Closed again in the MJCF
      rocker_pin: on bucket@rocker_pin, with 93,250 mg of link bucket

The rest of the report still describes the URDF, so limits that it calls lost are kept in the MJCF.

Each motor is a velocity actuator with its joint's name. A joint whose stops meet is held by an equality.
Meshes touch the robot's surroundings, but not the robot itself. A link named `world` is `world_`.

MuJoCo may refuse a body for the mass or inertia that the report warns of. It may also refuse a copy of
0 mg, which a link of only a few milligrams can have.

## The assembly file

```json
{
  "name": "arm",
  "base": "stand",
  "parts": [
    {"name": "stand", "mass_mg": 900000, "inertia_kg_mm2": {"xx": 800, "yy": 800, "zz": 1500}},
    {"name": "boom", "mass_mg": 120000, "position_mm": [0, 0, 80], "center_mm": [100, 0, 0],
     "inertia_kg_mm2": {"xx": 8, "yy": 400, "zz": 400}},
    {"name": "hook", "mass_mg": 15000, "position_mm": [200, 0, 70]}
  ],
  "connections": [
    {"name": "screw", "type": "fixed", "parts": ["boom", "hook"]},
    {"name": "shoulder", "type": "hinge", "parts": ["stand", "boom"], "point_mm": [0, 0, 80],
     "axis": [0, 1, 0], "motor": {"torque_nm": 1.5, "speed_deg_s": 180}}
  ]
}
```

A part needs a `name` and a whole `mass_mg`, and may have:

| Field | Meaning |
|-|-|
| `position_mm`, `rotation_deg` | Where its own frame is in the assembly. The rotation is roll, then pitch, then yaw, about the assembly's x, y and z |
| `center_mm` | Its balance point, in its own frame |
| `inertia_kg_mm2` | Its inertia tensor about that point, in its own frame: `xx`, `yy`, `zz`, and optionally `xy`, `xz`, `yz`. As in URDF, `xy` is −∫xy dm, and some CAD programs print the opposite sign. Without it, the part is a point mass |
| `mesh` | A mesh file in millimeters, in its own frame, for the URDF and the MJCF to name |

A connection has a `name`, two `parts`, and a `type`: `fixed`, `hinge` or `slider`. The last two have:

| Field | Meaning |
|-|-|
| `point_mm`, `axis` | The joint's line, in the assembly's frame. A positive travel moves the second part along the axis, or about it by the right-hand rule. Give points to 0.01 mm and axes to four places, or a linkage may seem rigid |
| `limits_deg` or `limits_mm` | The lower and upper travel, where 0 is the pose that's drawn. A slider needs them |
| `motor` | Only on a powered joint: `torque_nm` and `speed_deg_s`, or `force_n` and `speed_mm_s` |

NOTES.md has the finer rules.

## What's proved, and what's tested

The proofs cover every run that finishes. They don't rule out a panic or an endless loop.

Nothing that's worked out from the geometry is proved. It's only tested which parts are rigid, which motors
are jammed and which bearings or rails are in line. So are the degrees of freedom, lost constraints,
balance points, inertias, and the places and axes of joints. The rules below take those answers as given.

**Reading** (src/assembly_file.stet). If a file is accepted, the assembly has its base, its parts with
their names and masses, and its connections with their names, parts and types, and a motor just where
the file has one. No two parts or connections share a name. The proof starts from the decoded JSON.
Decoding it, converting its other numbers, and accepting a valid file are only tested.

**The tree** (src/rules.stet, claimed in src/conversion.stet):
- Every part belongs to exactly one link.
- Each link weighs what its parts do, and the total in milligrams is unchanged.
- Every link except the base hangs from exactly one parent, by a joint that the assembly has between
  the two, and following parents leads to the base.
- Every powered joint is in the tree, and only unpowered joints are cut.
- Parts that are fixed together share a link. Others only share one if they were found to be rigid
  together. So it's only tested that parts which can move are kept apart, and that rigid loops get fused.
- A joint inside a link is listed once as locked. Any other is either kept once or cut once.
- Once it's read, an assembly is refused just when a part isn't connected to the base, or a loop is
  unsupported, which means that it has a motor and no unpowered joint.
- A refusal names just the parts that aren't connected, or else only unsupported loops. Where those
  overlap it may not list them all, but it names a motor on each.

Which of a loop's unpowered joints is cut is only tested.

**Named joints** (src/conversion.stet, src/report.stet and src/main.stet):
- All that's proved here holds with `--cut` too, so a powered joint is kept even if it's named.
- The names are accepted just when each is a hinge's or a slider's. Which one an error gives is only tested.
- Each named joint is cut or warned of. The report ends with a warning for each one that isn't cut, in the
  file's order. That a joint is never both cut and warned of is only tested, since the proof doesn't read
  the warnings before those.

It's only tested that named joints are cut ahead of others, and that the links and the MJCF's poses stay
the same.

**Limits** (src/stops_rules.stet, claimed in src/stops.stet):
- A cut passes its limits on just when it's a second bearing or rail. That means that the rest of its loop
  is one joint, and it loses no constraints.
- The limits that are worked out for a kept joint allow just the positions that its own and all those
  cuts' allow, mirrored for an opposite axis or swapped sides. Writing them in the URDF is only tested.
  That they include the pose that's drawn is checked at run time. Finding stops that meet is only tested.

**The URDF's text** (src/urdf_rules.stet). Read back, it has just the tree's links and kept joints, with
their names, masses, parents and children. So its masses add up to the parts', every link but the base
is the child of one joint, and every powered joint is there. The proof reads just those five kinds of
line. That no name breaks a line is checked at run time. That the whole is well-formed XML is only
tested, as are each joint's type, limits and motor figures, and the meshes.

**The MJCF's bodies** (src/bodies_rules.stet, claimed in src/bodies.stet, and `actuators_of` in src/mjcf.stet):
- Each link has a body, which hangs from the same parent by the same joint as in the tree.
- Each cut that's not a second bearing or rail has one copy of a link, and there are no other copies. The
  cut's second link is copied, or its first if the second is the base. The copy hangs from the other link
  by the cut joint.
- A link and its copies weigh what the link does, and all the bodies weigh what the parts do, to the
  milligram. That the shares are even is only tested.
- No two bodies share a name, and none is named `world`. Which name each gets is only tested.
- A powered joint has exactly one actuator, and any other has none.

The proof stops at the lists of bodies and actuators. Writing them in the file is only tested, and so are
the welds, ranges, motor figures and meshes. So it's only tested that the MJCF can take just the assembly's
poses.

**Inertias** (src/inertias.stet). That the figures of a link with no warning are possible isn't proved, but is
checked exactly each time that they're written. How little they move is only tested.

**The report's text** (src/report_rules.stet):
- Both totals on its Mass line are the parts' total.
- Its table has each part once, under its link, with the link's mass, parent and joint, by the same
  names as in the URDF. The proof stops at the cells, and lining them up is only tested.
- It lists just the cut joints as cut, and just the locked ones as locked. "Rest of its loop" is a chain
  of distinct joints of the URDF, which leads from one side of the cut to the other.
- The entry of a cut that has limits says "Limits passed to" and the right joint if they pass, and
  "Limits lost" if they don't. That it never says both is only tested, as are the figures.
- A refusal gives just the parts or the loops above.
- The counts on its first line, the rest of each cut's entry, the cuts that are closed again and the
  other warnings are only tested.

**The command** (src/main.stet). A conversion that exits with 0 has saved that URDF and printed that
report, for the file that was named, and with `--mjcf` it has saved the MJCF too. It exits with 1 only for
a refusal, which it has printed. With 1 or 2 it has saved nothing. That an output can't overwrite the
assembly or the other output is only tested.

**The main tests:**
- src/robot.tests compares the cuts with a plain model, with and without named joints.
- src/mobility.tests compares rigid loops, jammed motors, degrees of freedom and lost constraints with a
  model in exact arithmetic, on generated mechanisms of five parts. It also checks that a loose pin or a
  small pinned tab doesn't hide a rigid loop.
- src/bearings.tests hangs a door on bearings or rails that are only just in line, in any order and with any cut.
- src/triangles.tests checks that a triangle locks a louvre of any length and order, however thin it can be alone.
- src/stuck.tests checks that a stuck joint acts as a bolt would, and that one which only pauses stays free.
- test/rounded.py checks that linkages of hundreds of parts still move once they're turned and rounded.
- src/conversion.tests takes generated files with loops and awkward names through to both texts, and
  checks those against the file and each other. It steps each joint to its first stop to check its limits.
- test/inertias.py reads back the inertias of thin and flat links and their copies, in exact arithmetic.
- test/posed.py reads back the URDF of 900 random parts with an XML parser, poses it, and compares it
  with the assembly in that pose.
- test/closed.py reads back the MJCF of hundreds of random assemblies with loops, and poses it. It checks
  that each joint moves and stops as the assembly's does, and checks the masses, motors and meshes.
  It does that again with half of the joints named by `--cut`.

No test loads the URDF or the MJCF in a real simulator.

A thousand parts usually take a fraction of a second. If they're all in one linkage, they can take from a
second to half a minute.
