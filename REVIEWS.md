# Reviews

Bugs 1 to 6 below have been fixed, and so has the flat link whose largest moment was written too large.

## 2027-01-08, of commit 79ded71

### What was tried
- 12,500 random flat, spherical and spatial mechanisms, as drawn and then turned and rounded, against a
  model in exact arithmetic. Nothing that moves was fused, nor were Bennett or Sarrus linkages from 5 mm
  to 3 m. Some parts that can't move were left apart (bug 2).
- 4,000 more with motors and `--cut`, against a separate model. The links, the cuts and the warnings of
  uncut joints were right. No jam was falsely reported, but 25 of the 1,630 with a jam missed one.
- Sixteen shapes of 300 and 900 parts, such as trusses, lattices, roller chains and a folded sheet.
- Indic, XML-like and dash-led names. Files that are cut short, doubled or deeply nested, or have a
  byte order mark, repeated keys or extreme numbers. Outputs through links, and pipes. Nothing panicked.
- No simulator was at hand, so none loaded the URDF or the MJCF.

### Bugs
Below, connections are in the file's order, and `frame` is the base. Points are in mm, and axes are
[0, 0, 1] unless they're given. Parts weigh 1,000 mg, with xx, yy and zz of 1.

**1. `--cut` can lock a hinge in the MJCF, and lose its stops in the URDF.** Three hinges join `frame` to
`door`: `mid` at [0, 0, 0], `top` at [0.08, 0, 40], and `low` at [-0.08, 0, -40] with `limits_deg` [0, 45].
Run it with `--mjcf`, and then again with `--cut mid`.
- Right: the door turns from 0 to 45 degrees both times. The ticket and rule 15 say that the option never
  changes the poses that the MJCF can take.
- Seen: that holds without the option. With it, the degrees of freedom "in the assembly as drawn" go from
  1 to 0, and the MJCF welds the door to a copy on a second axis, so it can't turn while the weld holds.
  The URDF's joint becomes continuous, and `low` says `Limits lost`. There's no warning.
- NOTES.md has this as an open question about angles, but offsets under 0.1 mm do it too. The file's order
  matters as well: with `mid` last and no option, the door is fused to the frame.

**2. A joint that can't move is missed if other joints of its loop can.** So its motor gets no warning,
or with no motor its parts aren't fused. SPEC.md fuses parts that can't move against each other. README.md
promises the warning, and names just two exceptions. Neither of these has a ball-ended strut.
- A five-bar with one axis mistyped. Hinges: `frame`-`a` at [0, 0, 0] with the axis [1, 0, 0] and a motor,
  `a`-`b` at [-40, 90, 0], `b`-`c` at [50, 170, 0], `c`-`d` at [140, 90, 0], and `frame`-`d` at [100, 0, 0]
  with a motor.
  - Right: the first motor is reported as jammed, since four hinges about z never let `a` turn about x.
  - Seen: exit 0 and no warning. The same goes for a motor whose loop is closed by three sliders in a plane.
- A triangle whose pin may also slide in its hole. Hinges: `frame`-`mast` at [0, 0, 0] and `frame`-`brace`
  at [100, 0, 0]. Then, all at [0, 150, 0]: a hinge `brace`-`bush`, a slider `bush`-`pin` with `limits_mm`
  [-50, 50], and a hinge `pin`-`mast`.
  - Right: 2 links, with `frame`, `mast` and `brace` in one. NOTES.md fuses parts that hold each other
    still through loose pins. The program does give that if the slider and the hinge before it swap types.
  - Seen: 5 links and 0 locked, so the URDF's mast and brace swing freely. With a motor on `frame`-`mast`,
    there's no warning.

**3. A very small moment of inertia is written as 0, with no warning.** This one is minor. Hinge a wire of
60 mg, with `inertia_kg_mm2` xx 3e-7, yy 1.8 and zz 1.8, to `frame`. That's 600 mm long and 0.2 mm thick.
- Right: a moment above 0 in both files, or else the warning that the link has no inertia about some axis.
- Seen: `ixx="0"` in the URDF, `fullinertia="0 0.0000018 0.0000018 0 0 0"` in the MJCF, and no warning.

### For the owner to decide
Each of these was seen. They follow the rules as written, or no rule covers them, but could hurt a user.
- Naming one of a joint's two bearings with `--cut` doesn't move the cut of the four-bar that they're in.
  The rocker still loses its stops, and there's no warning, since the named bearing is cut. Naming both works.
- A mast that's held by a ball-ended strut isn't fused. README.md only says that its motor gets no warning.
  Two arms that parallelograms keep in step aren't fused either, as README.md says.
- A motor in a flat triangle gets no warning of a jam, and the report gives it 1 degree of freedom.
- Two bearings that are 1 m apart and 0.9 mm out of line count as in line, with no warning.
- A link of 1 mg gets a copy of 0 mg and no warning, though README.md says that MuJoCo may refuse that.
- Naming a powered joint with `--cut` exits with 0 and a warning, and the loop is cut somewhere else.
- If the MJCF can't be saved, the exit is 3, but the URDF has already been replaced.
- `--out robot.urdf > robot.urdf` exits with 0, and the report is lost.
- At 1,000 parts, a chain of four-bars that each halve the motion took 11 s. A tilted truss with two
  bearings at each pin took 29 s. At 300 parts, every shape took under a second.

## 2027-01-08, a second review, of commit a82375b

The program is the same as above, so bugs 1 to 3 are still open, and these are numbered after them.

### What was tried
- 5,000 flat linkages of up to about 50 parts, with links from a few millimeters to 3 m, sliders and second
  bearings, as drawn and then turned and rounded, against a model in exact arithmetic. Nothing that moves
  was fused. About 8% kept a rigid loop unfused, and in those that were looked at it was nearly flat.
- 400 each of Stewart platforms, delta robots, Jansen walkers, free and propped scissor lifts, and shafts
  with two universal joints. All had the right degrees of freedom and number of locked joints, and no jam.
- Louvres of 3 to 100 slats with one slat bolted (bug 4), and stops that meet on cut joints (bug 5).
- The written inertias of 12,000 links, checked exactly (bug 6). Turned rods and plates were all sound.
- Tracks, louvres and folded sheets of 100 to 900 parts, with two to five hinges at each joint. The slowest
  took 9 s and 420 MB.
- Odd command lines, a closed standard output, misplaced and null fields, invisible names, UTF-16, the
  program's own outputs as input, and two runs at once. Nothing panicked, and no file was torn.
- There was still no simulator at hand.

### Bugs
The inputs are given in the same way as above.

**4. A long linkage that's locked solid isn't fused, and its jammed motor gets no warning.** Take a louvre
with 24 slats, `s0` to `s23`, and a `rod`. For each k in order, hinge `frame`-`sk` at [100k, 0, 0], and then
`sk`-`rod` at [100k, 15, 0]. But make `frame`-`s23` fixed, as if that slat had been bolted by mistake.
- Right: 1 link, and 47 joints locked. `frame`, `s22` and `rod` are a pinned triangle of 100 by 15 mm, which
  is far from flat, and every other slat is pinned to both `frame` and `rod`. SPEC.md fuses parts that can't
  move against each other. With a motor on `frame`-`s0`, README.md promises a warning of the jam.
- Seen: 25 links, 23 cut and 0 locked, so the URDF's slats all spin freely. With the motor, there's no
  warning. Yet the same report gives 0 degrees of freedom "in the assembly as drawn".
- NOTES.md allows a large linkage more before it's fused, but these numbers are exact, and it doesn't go by
  size. It's wrong with 24 to 53 slats and with 76 to 85, while all other counts from 3 to 100 are fused
  without the motor and warned of with it. The 24 slats are fused if their connections are reversed.
  With slats 200 mm apart and the rod 10 mm from their hinges, 12 slats are enough to go wrong.
- Unlike bug 2, no joint here can move.

**5. Stops that meet get no warning if both of their bearings are cut.** A four-bar has the hinges `drive`,
`frame`-`crank` at [0, 0, 0] with a motor, `elbow`, `crank`-`rod` at [0, 40, 0], and `knee`, `rod`-`rocker`
at [100, 80, 0]. Then two join `frame`-`rocker`: `top` at [100, 0, 20] with `limits_deg` [0, 45], and `low`
at [100, 0, -20] with [-45, 0]. That's what one flipped axis does to a pair of equal stops.
- Right: a warning that the rocker's pivot has no travel. README.md says that the report warns "of a joint
  whose stops meet", with no exception. The ticket that added it only spoke of kept joints, so the owner may
  prefer to narrow README.md.
- Seen: no warning, and two entries that say `Limits lost`. The URDF moves freely, while the MJCF's two
  ranges hold the rocker still. With `top` and `low` ahead of `elbow`, the report does say `Joint top has no
  travel`, and then `--cut top --cut low` makes the warning go away.

**6. An inertia is written with a negative principal moment, and no warning.** This is bug 3's neighbor, but
it takes no unusual part. Hinge `a` to `frame` at [0, 0, 0], and fix `b` and `c` to `a`. None of the three has
an inertia. They lie in a slanted row, to 0.01 mm: `a` is 2,000 mg at [0, 0, 0], `b` is 500 mg at
[-12.59, 15.54, 0], and `c` is 10,000 mg at [-25.17, 31.09, 0].
- Right: the warning that the link has no inertia about some axis, or else an inertia that a body can have.
- Seen: no warning, and both files have xx 0.000001662581, yy 0.000001089629 and xy 0.000001345956. Since
  xy² is above xx times yy, the smallest moment is -3.9e-13 kg m², where the parts give +2.3e-14.
  Of 3,000 such rows, from 20 to 300 mm long, 142 were written as 0 or negative with no warning.

### For the owner to decide
- A link of just three point masses is exactly flat. For a third of 3,000 such links, rounding put the
  largest written moment above the other two together. It's within the millionth that gets no warning, but
  a simulator that allows no excess would refuse the file.
- A parallelogram whose crank has the stops [0, 45] and whose rocker has [-45, 0] can't move. Its motor gets
  no warning, and the report gives it 1 degree of freedom.
- Where a hinge's point is along its axis can change the answer. A triangle of 100 by 2 mm with a motor is
  warned of as jammed, but isn't once one of its points is moved 2 m along the axis.
- A free louvre of 600 slats, turned and rounded, is given 20 degrees of freedom for its 1. NOTES.md says that
  the count can be off, but the report doesn't.
- A `mass_mg` of `1000.0` or `1e3` is refused, though it's whole and an export script may well write it.
  For `1.2e6`, the message says that it "must be a whole number".
- Two runs at once with the same outputs both exit with 0, and can leave one's URDF beside the other's MJCF.
