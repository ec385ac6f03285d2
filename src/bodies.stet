// The bodies of the MJCF. They have to form a tree too, so a cut joint comes back on a copy of one
// of its links, and a weld between the copy and the link closes the loop.
import ./assembly { Assembly, Milligrams }
import ./frames { Frame }
import ./robot { Loop, Mount, Robot }
import ./stops

// Only the base has no mount. A mount's parent is a link, and never a copy.
pub data Body { name: Text, link: Size, mount: Mount?, mass: Milligrams }

// MuJoCo has a body of its own by this name.
const reserved_name = "world"

// A cut joint that comes back, and the link that's copied for it.
data Closure { link: Size, mount: Mount }

// The base can't move, so it's never copied.
fn closure_of(design: Assembly, built: Robot, cut: Loop) -> Closure? {
  if stops.repeated_joint(design, built, cut) is not none { return none }
  connection = design.connections[cut.connection]
  (first, second) = (built.link_of[connection.first], built.link_of[connection.second])
  (link, parent) = if second == 0 { (first, second) } else { (second, first) }
  Closure { link, mount: Mount { connection: cut.connection, parent } }
}

fn take_free_name(edit taken: Set<Text>, take name: Text) -> Text {
  while taken.has(name) { name.push('_') }
  taken.add(name)
  name
}

// Returns a body for each link, at the link's own number, and then the copies in the order of their
// cuts.
pub fn of_robot(design: Assembly, built: Robot) -> List<Body> {
  link_frames = frames.of_links(design, built)
  var taken: Set<Text> = Set.of(link_frames.map(frame => frame.name)), bodies = List<Body>()
  for link, frame in link_frames {
    name = if frame.name == reserved_name {
      take_free_name(edit taken, frame.name)
    } else {
      frame.name
    }

    bodies.push(Body {
      name,
      link,
      mount: built.mounts.get(link - 1),
      mass: built.links[link].mass,
    })
  }

  closures = built.cuts.filter_map(cut => closure_of(design, built, cut))
  var body_counts = List.filled(built.links.size, 1)
  for closure in closures { body_counts[closure.link] += 1 }
  for Closure { link, mount } in closures {
    joint_name = design.connections[mount.connection].name
    name = take_free_name(edit taken, "{link_frames[link].name}@{joint_name}")
    mass = built.links[link].mass / body_counts[link]
    bodies[link].mass -= mass
    bodies.push(Body { name, link, mount, mass })
  }

  bodies
}
