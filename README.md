# joint-tree

A robot's design has many parts, joined by fixed connections, hinges and sliders. A simulator needs a
tree of rigid links instead. joint-tree is a command that turns the one into the other.

It fuses the parts that can't move against each other, and combines their masses, balance points and
inertias. It cuts each closed loop at an unpowered joint. Then it saves the robot as URDF, and prints a
report of what was lost. It can also save the robot for MuJoCo, with its loops closed again.

A thousand parts usually take a fraction of a second. If they're all in one linkage, they can take from a
second to half a minute.

This page has the main rules, and NOTES.md has the finer ones.

## A first example

An assembly is a JSON file. This one is examples/arm.json, in which a motor swings a boom on a stand, and a
hook is screwed to the boom:

```json
{
  "name": "arm",
  "base": "stand",
  "parts": [
    {"name": "stand", "mass_mg": 900000, "inertia_kg_mm2": {"xx": 800, "yy": 800, "zz": 1500}},
    {"name": "boom", "mass_mg": 120000, "position_mm": [0, 0, 80], "center_mm": [100, 0, 0],
     "inertia_kg_mm2": {"xx": 8, "yy": 400, "zz": 400}},
    {"name": "hook", "mass_mg": 15000, "position_mm": [200, 0, 70]}
  ],
  "connections": [
    {"name": "screw", "type": "fixed", "parts": ["boom", "hook"]},
    {"name": "shoulder", "type": "hinge", "parts": ["stand", "boom"], "point_mm": [0, 0, 80],
     "axis": [0, 1, 0], "motor": {"torque_nm": 1.5, "speed_deg_s": 180}}
  ]
}
```

To build the command and convert that file, run these from the project's folder:

    stet build
    tmp/main examples/arm.json --out tmp/arm.urdf

That saves the robot in tmp/arm.urdf, and prints this report. The boom and the hook have become one link.

```text
arm: 3 parts, 2 links, 1 joint kept, 0 cut, 0 locked
Mass: 1,035,000 mg in the parts, 1,035,000 mg in the links
Degrees of freedom: 1 in the assembly as drawn, 1 in the tree

Link   Parent  Joint           Mass  Parts
stand  -       -         900,000 mg  stand
boom   stand   shoulder  135,000 mg  boom
                                     hook
```

## Writing an assembly

The file has a `name`, the name of its `base` part, a list of `parts` and a list of `connections`.

A part needs a `name` and a `mass_mg`. The mass is written in digits alone, so `1000` is accepted, but
`1000.0` is refused. A part may also have these fields:

| Field | Meaning |
|-|-|
| `position_mm`, `rotation_deg` | Where its own frame is in the assembly. The rotation is roll, then pitch, then yaw, about the assembly's x, y and z |
| `center_mm` | Its balance point, in its own frame |
| `inertia_kg_mm2` | Its inertia tensor about that point, in its own frame: `xx`, `yy`, `zz`, and optionally `xy`, `xz`, `yz`. As in URDF, `xy` is −∫xy dm, and some CAD programs print the opposite sign. Without it, the part is a point mass |
| `mesh` | A mesh file in millimeters, in its own frame, for the URDF and the MJCF to name |

A connection has a `name`, two `parts`, and a `type`, which is `fixed`, `hinge` or `slider`. A hinge or a
slider also has these fields:

| Field | Meaning |
|-|-|
| `point_mm`, `axis` | The joint's line, in the assembly's frame. A positive travel moves the second part along the axis, or about it by the right-hand rule. Give points to 0.01 mm and axes to four places, or a linkage may seem rigid |
| `limits_deg` or `limits_mm` | The lower and upper travel, where 0 is the pose that's drawn. A slider needs them |
| `motor` | Only on a powered joint: `torque_nm` and `speed_deg_s`, or `force_n` and `speed_mm_s` |

## Reading the report

examples/scoop.json has a bucket on a linkage, a lid on two hinges, and a braced mast:

    tmp/main examples/scoop.json --out tmp/scoop.urdf --mjcf tmp/scoop.xml

```text
scoop: 9 parts, 5 links, 4 joints kept, 2 cut, 3 locked
Mass: 2,866,500 mg in the parts, 2,866,500 mg in the links
Degrees of freedom: 2 in the assembly as drawn, 4 in the tree

Link     Parent   Joint                 Mass  Parts
chassis  -        -             2,570,000 mg  chassis
                                              servo
                                              mast
                                              brace
crank    chassis  lift             42,000 mg  crank
bucket   crank    crank_pin       186,500 mg  bucket
                                              tooth
rocker   chassis  rocker_pivot     38,000 mg  rocker
lid      bucket   lid_left         30,000 mg  lid

Cut joints
  rocker_pin: a hinge between the parts rocker and bucket
    Rest of its loop: rocker_pivot, lift, crank_pin
    Constraints lost: 2, which kept these points together and these axes in line
    Point in link rocker: 0.1 0 0.1 m
    Point in link bucket: 0 0 0.05 m
    Axis in both links: 0 1 0
  lid_right: a hinge between the parts bucket and lid
    Rest of its loop: lid_left
    Constraints lost: none, as the rest of the loop allows just the same motion
    Point in link bucket: 0 -0.05 0.06 m
    Point in link lid: 0 -0.1 0 m
    Axis in both links: 0 1 0

Closed again in the MJCF
  rocker_pin: on bucket@rocker_pin, with 93,250 mg of link bucket

Locked joints, whose parts can't move against each other and are fused
  mast_foot: a hinge between the parts chassis and mast
  brace_foot: a hinge between the parts chassis and brace
  brace_top: a hinge between the parts brace and mast
```

**Locked joints.** Parts are fused if they're fixed together, or are in a loop of unpowered joints that
can't move at all, such as the triangle of the chassis, mast and brace. Those joints are listed as locked.

**Cut joints.** A loop that's left is cut at its unpowered joint that comes last in the file. The entry's
points and axis are in the URDF's link frames, so that you can close the loop again in a simulator that
allows it. A fixed connection is never cut, so a motor whose two sides are also bolted together is refused.

**Second bearings and rails.** A cut such as `lid_right` loses no constraints, and the rest of its loop is
one joint, whose motion it only repeats. Its limits pass to that joint, which then goes only as far as they
all allow. The entry says `Limits passed to`, and gives the cut's own limits as the kept joint measures
travel. Any other cut that has limits says `Limits lost`.

Bearings or rails that are within about 0.1 mm and 0.001 radians are in line. Between the same two links,
so are any two that a chain of such steps joins, like a door's outer hinges by way of its middle one.

**Warnings.** The report ends with any warnings. They tell of a jammed motor, of a joint whose stops meet,
and of a link with no mass, no inertia about some axis, or an inertia that no real body has. Rounding can
cause the last. Such an inertia is written as it is, and a strict simulator may refuse it. Any other link is
written with an inertia that a body can have. Where that needs it, the figures get more places, or move by
under a hundred-thousandth of the three moments' sum.

## Choosing the cuts

The URDF may lose a cut joint's stops. To keep them, cut its loop somewhere else:

    tmp/main examples/scoop.json --out tmp/scoop.urdf --cut crank_pin --cut lid_left

`--cut JOINT` takes a hinge's or slider's exact name, and may be given many times, in any order. A loop is
cut at a named joint ahead of any other. Where they can't all be cut without a link coming loose, those
later in the file are cut first. The same parts share a link, and the MJCF can take the same poses.

To cut a linkage at a joint that has two bearings, `--cut` must name both. If it names just one, that one is
cut as a second bearing, the linkage is still cut somewhere else, and there's no warning.

A named joint that isn't cut, such as one that's powered, locked or on no loop, gets a warning:

    Joint lift is not cut, though --cut names it.

A name that no hinge or slider has is refused, with the exit code 2.

## The model for MuJoCo

`--mjcf FILE` saves the same links and joints in MJCF, and closes every cut but a second bearing or rail.
The cut joint comes back with its own limits, on a copy of one of its links, and a weld holds the copy to
that link. They share the link's mass and inertia. The report says where each one went, under `Closed again
in the MJCF`. The rest of the report still describes the URDF, so limits that it calls lost are kept in the
MJCF.

If all of a joint's bearings are cut, each is closed on its own axis. So where they're only just in line,
their welds have to give by that much.

Each motor is a velocity actuator with its joint's name. A joint whose stops meet is held by an equality.
Meshes touch the robot's surroundings, but not the robot itself. A link named `world` is `world_`.

MuJoCo may refuse a body for the mass or inertia that the report warns of. It may also refuse a copy of
0 mg, which a link of only a few milligrams can have.

## Exit codes

| Exit code | Meaning |
|-|-|
| 0 | The URDF was saved, and any MJCF |
| 1 | A loop has no unpowered joint to cut, or some parts aren't connected to the base. The report names them |
| 2 | The command line or the assembly is invalid, or can't be read. An output can't be the assembly or the other output |
| 3 | The URDF, the MJCF or the report couldn't be written |

With 1 or 2, nothing is saved.

## What isn't found

There are some things that joint-tree doesn't find:
- Parts that are kept in step only by a moving linkage, such as two arms that matching parallelograms
  drive from one crank, aren't fused. Their loops are cut and reported.
- In a loop that can move, a stuck joint is only sure to be found if it leaves the plane of the rest, or is a
  hinge whose loop otherwise has only sliders. Others may not be fused, and a motor there gets no warning.
  Examples are two mistyped axes on one loop, one that misses the center of a spherical linkage, and a mast
  that's held by a ball-ended strut, with hinges for its ball ends.
- A rigid loop that's drawn flat, such as a triangle with its pins in a row, looks like a piston at dead
  center, and isn't fused. A large linkage that's only just rigid may not be either, if no small part of it is.
- Stops that meet only through a linkage, such as those on a parallelogram's two cranks, get no warning.
  Only bearings or rails that are in line between the same two links are compared, whether kept or cut.

## What's proved

These statements are proved for every run that finishes, with or without `--cut`. The proofs don't rule out
a panic or an endless loop. They take the geometry's answers as given, such as which parts are rigid and how
many constraints a cut loses. Those answers are only tested.

**Reading** (src/assembly_file.stet). If a file is accepted, the assembly has the decoded JSON's base, its
parts' names and masses, and its connections' names, parts and types. It has a motor just where the file
does. No two parts share a name, nor do two connections.

**The tree** (src/rules.stet):
- Every part belongs to exactly one link.
- Each link weighs what its parts do, and the total in milligrams is unchanged.
- Every link except the base hangs from exactly one parent, by a joint that the assembly has between the
  two, and following parents leads to the base.
- Every powered joint is in the tree, and only unpowered joints are cut.
- Parts that are fixed together share a link. Others only share one if they were found to be rigid together.
- A joint inside a link is listed once as locked. Any other is either kept once or cut once.
- Once it's read, an assembly is refused just when a part isn't connected to the base, or a loop has a motor
  and no unpowered joint. The refusal names just the loose parts, or else only such loops. Where loops
  overlap it may not list them all, but it names a motor on each.

**Named joints** (src/main.stet and src/conversion.stet). The names after `--cut` are accepted just when
each is a hinge's or a slider's. The report ends with a warning for each one that isn't cut, in the file's
order.

**Limits** (src/stops_rules.stet). A cut that has limits passes them on just when it's a second bearing or
rail. The limits that are worked out for a kept joint allow just the positions that its own and all those
cuts' allow, mirrored for an opposite axis or swapped sides.

**The URDF** (src/urdf_rules.stet). The lines that give its links, masses, joints, parents and children
describe just the tree. So its masses add up to the parts', every link but the base is the child of one
joint, and every powered joint is there.

**The lists that the MJCF is written from** (src/bodies_rules.stet and src/mjcf.stet):
- Each link has a body, which hangs from the same parent by the same joint as in the tree.
- Each cut that's not a second bearing or rail has one copy of a link, and there are no other copies. The
  cut's second link is copied, or its first if the second is the base. The copy hangs from the other link
  by the cut joint.
- A link and its copies weigh what the link does, and all the bodies weigh what the parts do, to the
  milligram.
- No two bodies share a name, and none is named `world`.
- A powered joint has exactly one actuator, and any other has none.

**The report** (src/report_rules.stet):
- Both totals on its Mass line are the parts' total.
- Its table's cells give each part once, under its link, with the link's mass, parent and joint, by the same
  names as in the URDF.
- It lists just the cut joints as cut, and just the locked ones as locked. "Rest of its loop" is a chain of
  distinct joints of the URDF, which leads from one side of the cut to the other.
- The entry of a cut that has limits says "Limits passed to" and the right joint if they pass, and "Limits
  lost" if they don't.
- A refusal gives just the parts or the loops above.

**The command** (src/main.stet). A conversion that exits with 0 has saved that URDF and printed that report,
for the file that was named, and with `--mjcf` it has saved the MJCF too. It exits with 1 only for a refusal,
which it has printed. With 1 or 2 it has saved nothing.

## What's only tested

Nothing in this section is proved, and no test loads the URDF or the MJCF in a real simulator.

| Subject | What's only tested | Main tests |
|-|-|-|
| Motion | Which parts are rigid, and so that parts which can move are kept apart. Which motors are jammed, and which bearings are in line. The degrees of freedom and the lost constraints | src/mechanisms.tests, against a model in exact arithmetic. src/rigidity.tests, src/bearings.tests, src/triangles.tests, src/stuck.tests and test/rounded.py |
| Places | Balance points, inertias, and the places and axes of joints. How little an inertia moves as it's written | test/posed.py, which poses 900 random parts, and test/inertias.py |
| Reading | Decoding the JSON, converting its other numbers, and accepting a valid file | src/assembly_file.tests |
| Cuts | Which unpowered joint is cut, and that named ones go first. That `--cut` keeps the links and the MJCF's poses, and that no joint is both cut and warned of | src/robot.tests, against a plain model. src/conversion.tests and test/closed.py |
| The URDF | That it's well-formed XML. Each joint's type, limits and motor figures, and the meshes | src/conversion.tests, src/urdf.tests and test/posed.py |
| The MJCF | All of its text, and so that it can take just the assembly's poses. That the shares of mass are even, and which name each body gets | test/closed.py, which poses hundreds of random assemblies. src/mjcf.tests and src/bodies.tests |
| The report | Its counts, figures and layout, the cuts that are closed again, and the other warnings, such as of stops that meet. That limits are never called both passed and lost | src/conversion.tests and src/report.tests |
| The command | That an output can't overwrite the assembly or the other output, and which error is given | src/main.tests and test/run.sh |

Three more rules aren't proved, but are checked on every run, which panics if one is broken. Limits include
the pose that's drawn. No name breaks a line of the URDF. A link with no warning, and its copies, are written
with inertias that a body can have.

src/cases/ has the worked examples, with a file for each subject, and `stet test --scripts` runs every test.
