# Notes

## Open questions
- When cut bearings' stops meet, the ticket warns of "the first of them in the file". Does a bearing with
  no limits count? For now it doesn't, since it has none to lose.
- If all of a joint's bearings are cut, the MJCF closes each on its own axis, as the ticket leaves it. Where
  they're only just in line, the welds have to give by that much, which strains rule 15. Should they share
  one axis? For now each stays where the assembly has it, by rule 7.

## Rules that must always hold
1. Every part belongs to exactly one link.
2. The links together weigh what the parts weigh, to the milligram.
3. Every link except the base has exactly one parent, and following parents leads to the base.
4. A powered joint is never cut. A loop is unsupported just when it has a motor and no unpowered joint.
5. Parts that are fixed together share a link, and parts that can move against each other never do. A motor
   that can turn is never called jammed. Both hold in a turned and rounded export too.
6. No joint vanishes silently: it's in the robot description, or else the report says what became of it.
7. The robot has its joints, axes and balance points where the assembly has them.
8. A valid assembly is only refused for an unsupported loop, or a part that isn't connected to the base.
9. Where a cut's limits are passed on, the kept joint can reach just the positions that it and all those
   cuts allow in the assembly.
10. Every cut joint that has limits is reported as either passing them on or losing them, never both.
11. With its equalities held, the MJCF can take just the poses that the assembly can, within all its stops.
12. The MJCF's bodies weigh what the parts weigh, to the milligram, and a link with its copies has the
    link's balance point and inertia, as nearly as they're written.
13. No two bodies share a name, and every powered joint has exactly one actuator.
14. Every joint that `--cut` names is either cut or warned of, never both.
15. `--cut` never changes which parts share a link, or the poses that the MJCF can take.
16. Every inertia that's written for a link with no warning, or for its copies, is one that a body can have.

## Other rules
- A fixed connection is never cut. So a powered joint whose two sides are also bolted together is an
  unsupported loop.
- Parts are fused if they're fixed together, or are in a loop of unpowered joints that can't move at
  all, such as a pinned triangle.
- A triangle that's fused alone is fused in any linkage and in any order, even if its pins are loose. What's
  left is then judged again, with the triangle as one body.
- Even if the rest of its loop moves, a joint is stuck if it leaves the plane that the rest moves in. So is a
  hinge whose loop otherwise has only sliders, or those and hinges that all point one other way. It's then
  like any rigid joint. It has to be off by over 0.002 radians, and by more if the rest is a little off too.
- A rigid loop with a motor in it is cut at an unpowered joint, and the report warns that the motor is
  jammed. Whatever would be rigid even without that motor is still fused, as far as that keeps the motor.
- A rigid loop isn't fused if that would leave a loop of motors alone. So two motors on one axis, whose
  cranks are pinned together twice, are both kept, and the pins are cut. Bolted cranks are unsupported.
- Between the same two links, two bearings or rails are in line if a chain of them joins the two, each in
  line with the next. That doesn't depend on their order, or on which are cut. Those that are in line
  count as one joint, and a cut one loses no constraints against a kept one. Any others hold the links still.
- A cut joint passes its limits on if it loses no constraints and the rest of its loop is one joint. Any
  other cut loses them. The kept joint gets the overlap of its own limits, if any, and all that are
  passed to it, so a continuous hinge becomes revolute.
- Limits pass as the kept joint measures travel. An opposite axis mirrors them, and so does naming the
  two sides in the other order. Both together cancel. The cut's entry gives its own limits, measured
  that way, whether or not they narrow anything.
- If the overlap is 0 alone, the joint stays in the URDF with both limits 0, and gets a warning.
- Cut bearings or rails that are in line between the same two links, and lose their limits, have those
  overlapped in the same way. If that's 0 alone, the first of them in the file gets the warning, even if
  `--cut` names it. Their entries and the MJCF's ranges still give each one's own limits.
- A part's inertia is used as it is if a principal moment is above the other two together by under 1% of
  all three. A part of 0 mg may have an inertia too, but xx, yy and zz can't be negative.
- A misalignment under about 0.001 radians, a thousandth of a loop's size or 0.1 mm counts as none.
  A large linkage is allowed more before it's fused, since the errors of its joints add up. But its triangles
  are judged alone, and so are the two short loops between any three neighboring joints of a link.
  With hundreds of joints in one linkage, the count of its degrees of freedom can be off.
- Motion is judged in the pose that's drawn. A linkage that's drawn at a dead point may show more
  degrees of freedom and fewer lost constraints than it has elsewhere, but isn't fused for that. A
  rigid loop that's drawn at one, such as a flat triangle, is cut and not fused.
- Parts that hold each other still through loose pins, rollers or rails are fused, even with no connection
  between them. Each loose part stays a link, on one of its joints.
- Each cut's lost constraints are counted for its own loop, so those of two cuts may overlap. The
  degrees of freedom give the total.
- The base link has the base part's name and the assembly's frame. Any other link has the name of its
  heaviest part, the first in the file if there's a tie. Its frame is at its joint, with the
  assembly's directions.
- A joint keeps its name, its motor and the sign of its travel and limits, whichever of its parts is
  the parent.
- An unpowered joint with limits is written with an effort of 0 and a velocity of 1000.
- Lengths, angles and motor figures are written to nine places, so one under 5e-10 is written as 0.
- A link with no mass has no inertial element. It gets a warning, as does one with no inertia about
  some axis. Any other link gets one if its combined inertia has a principal moment above the other two
  together by more than a millionth of all three.
- An inertia is written to 12 places of a kg m², or to 18 if xx, yy and zz are all under 1e-6. If its link
  has no warning, and those exact digits have a principal moment of 0 or less, or one above the other two
  together, it gets at least 13 digits of the moments' sum. If it's flat too, each moment gains 2e-6 of the sum.
- Warnings of jammed motors come first, and then those of joints with no travel, each in the file's
  order. Those of links follow, in the table's order. Last are those of named joints that aren't cut,
  once each, in the file's order.
- The file is refused for an unknown field, a blank or unprintable name, a name that two parts or two
  connections share, a part that's connected to itself, an axis of no length, limits that are equal or
  leave out 0, a motor figure that isn't above 0, or an inertia that's impossible beyond the 1% above.
- A mass can't be negative, and the total has to be under 2^63 mg. Other numbers are within ±1e15.
- If some parts aren't connected to the base, unsupported loops aren't looked for until they are.
- A run that exits with 1 or 2 leaves an earlier URDF and MJCF as they were. `--out` can't be the
  assembly itself, and `--mjcf` can't be either of them, however it's spelled, even if the URDF is new.
  But on a disk that ignores case, two new files whose names differ only in case aren't seen to be one.
- The URDF is saved first, then the MJCF, and then the report is printed. So a run that exits with 3 may
  have saved the earlier ones.

## Other rules for `--cut`
- A loop is cut at a named unpowered joint ahead of any other. If named joints can't all be cut without
  a link coming loose, the later ones in the file are cut first. Cuts are listed in the file's order.
- The order of the options doesn't matter, nor does naming a joint twice.
- The outputs follow from the cuts. So a named joint that isn't cut adds its warning, and doesn't move
  its link in the table.
- A named powered joint is kept, and gets the warning that it's not cut.
- A name has to be exactly a hinge's or slider's, and may start with a dash. The first on the command line
  that isn't exits with 2. That's checked once the assembly is read, ahead of any exit with 1.

## Other rules for the MJCF
- Units, places and frames are the URDF's. Each link is a body inside its parent's, in the table's order,
  and the base has no joint.
- Every cut is closed again, unless it loses no constraints and the rest of its loop is one joint.
- A closed cut's joint, with its name, sign of travel and own limits, is on a copy of its second part's
  link, or of its first's if the second's is the base. The copy is welded to its link's body. It's inside
  the other link's body, after that link's children, in the report's order, with its frame at the joint.
- A link shares its mass evenly with its copies, in whole milligrams, and keeps the remainder. Each has
  the link's balance point, and inertia in proportion to its mass. A body of 0 mg has no inertial element,
  and a copy of 0 mg gets no warning.
- A copy is named `LINK@JOINT`, with `_` added until no link or earlier copy has that name. A link named
  `world` gets `_` likewise, in the MJCF alone, but its copy is `world@JOINT`.
- A joint whose limits are both written as 0 has no range, and is held by an equality. That goes for a
  copy's joint too.
- Each motor is a velocity actuator with its joint's name, in the file's order. Its `kv` is its effort
  over its speed, before either is rounded. A figure that's written as 0 gives a range of 0 to 0.
- A mesh has its part's name, and is on its link's body, never on a copy. It touches the surroundings, but
  not the rest of the robot.
- The report only has the section `Closed again in the MJCF` with `--mjcf`, and if a cut is closed.
