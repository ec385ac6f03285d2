# Reviews

## 2027-01-08, of commit 79ded71

### What was tried
- 12,500 random flat, spherical and spatial mechanisms, as drawn and then turned and rounded, against a
  model in exact arithmetic. Nothing that moves was fused, nor were Bennett or Sarrus linkages from 5 mm
  to 3 m. Some parts that can't move were left apart (bug 2).
- 4,000 more with motors and `--cut`, against a separate model. The links, the cuts and the warnings of
  uncut joints were right. No jam was falsely reported, but 25 of the 1,630 with a jam missed one.
- Sixteen shapes of 300 and 900 parts, such as trusses, lattices, roller chains and a folded sheet.
- Indic, XML-like and dash-led names. Files that are cut short, doubled or deeply nested, or have a
  byte order mark, repeated keys or extreme numbers. Outputs through links, and pipes. Nothing panicked.
- No simulator was at hand, so none loaded the URDF or the MJCF.

### Bugs
Below, connections are in the file's order, and `frame` is the base. Points are in mm, and axes are
[0, 0, 1] unless they're given. Parts weigh 1,000 mg, with xx, yy and zz of 1.

**1. `--cut` can lock a hinge in the MJCF, and lose its stops in the URDF.** Three hinges join `frame` to
`door`: `mid` at [0, 0, 0], `top` at [0.08, 0, 40], and `low` at [-0.08, 0, -40] with `limits_deg` [0, 45].
Run it with `--mjcf`, and then again with `--cut mid`.
- Right: the door turns from 0 to 45 degrees both times. The ticket and rule 15 say that the option never
  changes the poses that the MJCF can take.
- Seen: that holds without the option. With it, the degrees of freedom "in the assembly as drawn" go from
  1 to 0, and the MJCF welds the door to a copy on a second axis, so it can't turn while the weld holds.
  The URDF's joint becomes continuous, and `low` says `Limits lost`. There's no warning.
- NOTES.md has this as an open question about angles, but offsets under 0.1 mm do it too. The file's order
  matters as well: with `mid` last and no option, the door is fused to the frame.

**2. A joint that can't move is missed if other joints of its loop can.** So its motor gets no warning,
or with no motor its parts aren't fused. SPEC.md fuses parts that can't move against each other. README.md
promises the warning, and names just two exceptions. Neither of these has a ball-ended strut.
- A five-bar with one axis mistyped. Hinges: `frame`-`a` at [0, 0, 0] with the axis [1, 0, 0] and a motor,
  `a`-`b` at [-40, 90, 0], `b`-`c` at [50, 170, 0], `c`-`d` at [140, 90, 0], and `frame`-`d` at [100, 0, 0]
  with a motor.
  - Right: the first motor is reported as jammed, since four hinges about z never let `a` turn about x.
  - Seen: exit 0 and no warning. The same goes for a motor whose loop is closed by three sliders in a plane.
- A triangle whose pin may also slide in its hole. Hinges: `frame`-`mast` at [0, 0, 0] and `frame`-`brace`
  at [100, 0, 0]. Then, all at [0, 150, 0]: a hinge `brace`-`bush`, a slider `bush`-`pin` with `limits_mm`
  [-50, 50], and a hinge `pin`-`mast`.
  - Right: 2 links, with `frame`, `mast` and `brace` in one. NOTES.md fuses parts that hold each other
    still through loose pins. The program does give that if the slider and the hinge before it swap types.
  - Seen: 5 links and 0 locked, so the URDF's mast and brace swing freely. With a motor on `frame`-`mast`,
    there's no warning.

**3. A very small moment of inertia is written as 0, with no warning.** This one is minor. Hinge a wire of
60 mg, with `inertia_kg_mm2` xx 3e-7, yy 1.8 and zz 1.8, to `frame`. That's 600 mm long and 0.2 mm thick.
- Right: a moment above 0 in both files, or else the warning that the link has no inertia about some axis.
- Seen: `ixx="0"` in the URDF, `fullinertia="0 0.0000018 0.0000018 0 0 0"` in the MJCF, and no warning.

### For the owner to decide
Each of these was seen. They follow the rules as written, or no rule covers them, but could hurt a user.
- Naming one of a joint's two bearings with `--cut` doesn't move the cut of the four-bar that they're in.
  The rocker still loses its stops, and there's no warning, since the named bearing is cut. Naming both works.
- A mast that's held by a ball-ended strut isn't fused. README.md only says that its motor gets no warning.
  Two arms that parallelograms keep in step aren't fused either, as README.md says.
- A motor in a flat triangle gets no warning of a jam, and the report gives it 1 degree of freedom.
- Two bearings that are 1 m apart and 0.9 mm out of line count as in line, with no warning.
- A link of 1 mg gets a copy of 0 mg and no warning, though README.md says that MuJoCo may refuse that.
- Naming a powered joint with `--cut` exits with 0 and a warning, and the loop is cut somewhere else.
- If the MJCF can't be saved, the exit is 3, but the URDF has already been replaced.
- `--out robot.urdf > robot.urdf` exits with 0, and the report is lost.
- At 1,000 parts, a chain of four-bars that each halve the motion took 11 s. A tilted truss with two
  bearings at each pin took 29 s. At 300 parts, every shape took under a second.
