// Gives each link a name and a frame. The base has the assembly's frame, and any other link has its
// origin at the joint that it hangs from. As drawn, every frame has the assembly's directions, so a
// point moves from one frame to another by a subtraction, and an axis doesn't change at all.
import ./assembly { Assembly, Joint, Vector }
import ./robot { Robot }
import ./rules

pub data Frame { name: Text, origin: Vector }

// Converts a point from the assembly's frame to this one.
pub fn Frame.local(self, point: Vector) -> Vector { point - @origin }

pub fn joint_at(design: Assembly, connection: Size) -> Joint {
  design.connections[connection].joint else panic("only a joint is mounted, cut or locked")
}

// A simulator's joint moves the child. If that's the link of the first part, the opposite axis
// keeps the joint's sign and limits.
pub fn axis_moving(design: Assembly, built: Robot, connection: Size, child: Size) -> Vector {
  axis = joint_at(design, connection).axis
  if built.link_of[design.connections[connection].second] == child { axis } else { axis * -1.0 }
}

// Returns a frame for each link. A joint is often drawn on a pin or a bearing, so a link is named
// for its heaviest part. Links share no parts, so their names are distinct.
pub fn of_links(design: Assembly, built: Robot) -> List<Frame> {
  proved require rules.has_each_part_once(design, built) and rules.is_tree(design, built)
  claim result.size == built.links.size and result[0].name == design.parts[design.base].name
  claim every number, frame in result { rules.is_link_name(design, built, number, frame.name) }

  var frames: List<Frame> = [Frame { name: design.parts[design.base].name, origin: Vector.zero() }]
  for k, mount in built.mounts {
    heaviest = built.links[k + 1].parts.min_by(part => -design.parts[part].mass)
      else panic("a link has the part that its joint leads to")
    frames.push(Frame {
      name: design.parts[heaviest].name,
      origin: joint_at(design, mount.connection).point,
    })
  }

  frames
}
