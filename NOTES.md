# Notes

## Rules that must always hold
1. Every part belongs to exactly one link.
2. The links together weigh what the parts weigh, to the milligram, and so do the MJCF's bodies.
3. Every link except the base has exactly one parent, and following parents leads to the base.
4. A powered joint is never cut, and has exactly one actuator in the MJCF.
5. A valid assembly is only refused for a part that isn't connected to the base, or for an unsupported
   loop. A loop is unsupported just when it has a motor and no unpowered joint.
6. Parts that are fixed together share a link, and parts that can move against each other never do. A motor
   that can turn is never called jammed. Both hold in a turned and rounded export too.
7. No joint vanishes silently: it's in the robot description, or else the report says what became of it.
8. The robot has its joints, axes and balance points where the assembly has them.
9. Every cut joint that has limits is reported as either passing them on or losing them, never both. A kept
   joint can reach just the positions that it and all the cuts that pass it limits allow in the assembly.
10. With its equalities held, the MJCF can take just the poses that the assembly can, within all its stops.
    Where cut bearings are only just in line, that's as nearly as they are.
11. A link with its copies has the link's balance point and inertia, as nearly as they're written. Unless
    the link has a warning, each inertia that's written for them is one that a body can have.
12. No two bodies share a name.
13. Every joint that `--cut` names is either cut or warned of, never both. The option never changes which
    parts share a link, or the poses that the MJCF can take.

## Other rules

### What's fused
- Parts that hold each other still through loose pins, rollers or rails are fused, even with no connection
  between them. Each loose part stays a link, on one of its joints.
- A misalignment under about 0.001 radians, a thousandth of a loop's size or 0.1 mm counts as none. A large
  linkage is allowed more before it's fused, since the errors of its joints add up. But its triangles are
  judged alone, in any order and even if their pins are loose, and so are the two short loops between any
  three neighboring joints of a link. What's left is then judged again, with each of those as one body.
- A stuck joint in a loop that moves is like any rigid joint. Besides those that README.md gives, a hinge
  is stuck if its loop otherwise has only sliders and hinges that all point one other way. A stuck joint has
  to be off by over 0.002 radians, and by more if the rest of its loop is a little off too.
- Bearings or rails that are in line count as one joint, whatever their order and whichever are cut, and a
  cut one loses no constraints against a kept one. Any others between the same two links hold them still.
- Fusing never loses a motor. A rigid loop with one in it is cut at an unpowered joint, and the motor is
  reported as jammed, though whatever would be rigid even without it is still fused. Nor is a rigid loop
  fused if that would leave a loop of motors alone. So two motors on one axis, whose cranks are pinned
  together twice, are both kept, and the pins are cut. If the cranks are bolted, the loop is unsupported.

### Limits
- Limits pass as the kept joint measures travel. An opposite axis mirrors them, and so does naming the two
  sides in the other order, while both together cancel. The cut's entry gives them whether or not they narrow
  anything, and a continuous hinge that gets some becomes revolute.
- Stops meet if the limits of bearings or rails that are in line overlap in 0 alone. The warning names the
  one that's kept, which stays in the URDF with both limits 0. If they're all cut, it names the first in the
  file that has limits, even if `--cut` names that one.

### Masses and inertias
- An inertia's excess is how far a principal moment is above the other two together, as a share of all three.
  A part is refused for an excess of 1% or more, or a negative xx, yy or zz. Any other inertia is used as it
  is, even on a part of 0 mg. A link is warned of for an excess of over a millionth, unless it already has
  the warning of no mass, or of no inertia about some axis.
- An inertia is written to 12 places of a kg m², or to 18 if xx, yy and zz are all under 1e-6. If its link
  has no warning, and those exact digits have a principal moment of 0 or less, or any excess, it gets at
  least 13 digits of the moments' sum. If it's flat too, each moment gains 2e-6 of the sum.
- In the MJCF, a link shares its mass evenly with its copies, in whole milligrams, and keeps the remainder.
  Each has the link's balance point, and inertia in proportion to its mass.
- A link or a copy of 0 mg has no inertial element. Only the link gets a warning.

### Names, frames and figures
- The base link has the base part's name and the assembly's frame. Any other link has the name of its
  heaviest part, the first in the file if there's a tie. Its frame is at its joint, with the assembly's
  directions.
- A joint keeps its name, its motor and the sign of its travel and limits, whichever of its parts is the
  parent. In the URDF, an unpowered one with limits has an effort of 0 and a velocity of 1000.
- Lengths, angles and motor figures are written to nine places, so one under 5e-10 is written as 0.

### The report
- Motion is judged in the pose that's drawn. A linkage that's drawn at a dead point may show more degrees of
  freedom and fewer lost constraints than it has elsewhere, but isn't fused for that. With hundreds of joints
  in one linkage, the count of its degrees of freedom can be off.
- Cuts are listed in the file's order. Each one's lost constraints are counted for its own loop, so those of
  two cuts may overlap. The degrees of freedom give the total.
- The table follows from the cuts, so a joint that `--cut` names, but that isn't cut, doesn't move its link.
- The section `Closed again in the MJCF` is only there with `--mjcf`, and if a cut is closed.
- Warnings of jammed motors come first, and then those of joints with no travel, each in the file's order.
  Those of links follow, in the table's order. Last are those of named joints that aren't cut, once each
  however often they're named, in the file's order.

### The MJCF
- Its units, places and frames are the URDF's. Each link is a body inside its parent's, in the table's order,
  and the base has no joint.
- A closed cut's joint keeps its name and sign of travel. It's on a copy of its second part's link, or of its
  first's if the second's is the base. The copy is inside the other link's body, after that link's children,
  in the report's order, with its frame at the joint.
- A copy is named `LINK@JOINT`, with `_` added until no link or earlier copy has that name. A link named
  `world` gets `_` likewise, in the MJCF alone, but its copy is `world@JOINT`.
- Any joint whose limits are both written as 0, even a copy's, has an equality in place of a range.
- Actuators are in the file's order. Each one's `kv` is its effort over its speed, before either is rounded.
  A figure that's written as 0 gives a range of 0 to 0.
- A mesh has its part's name, and is on its link's body, never on a copy.

### Refusals
- The file is refused for an unknown field, a blank or unprintable name, a name that two parts or two
  connections share, a part that's connected to itself, an axis of no length, limits that are equal or leave
  out 0, or a motor figure that isn't above 0. A mass can't be negative, and the total has to be under
  2^63 mg. Other numbers are within ±1e15.
- The name after `--cut` may start with a dash. The first on the command line that's no hinge's or slider's
  is the one that's refused. That's checked once the assembly is read, ahead of any exit with 1.
- If some parts aren't connected to the base, unsupported loops aren't looked for until they are.
- An output that would overwrite the assembly or the other output is refused however it's spelled, even if
  the URDF is new. But on a disk that ignores case, two new files whose names differ only in case aren't seen
  to be one.
- The URDF is saved first, then the MJCF, and then the report is printed. So a run that exits with 3 may have
  saved the earlier ones.
