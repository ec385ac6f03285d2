// The bodies of the MJCF. They have to form a tree too, so a cut joint comes back on a copy of one
// of its links, and a weld between the copy and the link closes the loop.
import ./assembly { Assembly, Milligrams }
import ./bodies_rules
import ./frames
import ./robot { Loop, Mount, Robot }
import ./rules
import ./stops

// Only the base has no mount. A mount's parent is a link, and never a copy.
pub data Body { name: Text, link: Size, mount: Mount?, mass: Milligrams }

// MuJoCo has a body of its own by this name.
const reserved_name = "world"

// A cut joint that comes back, and the link that's copied for it.
data Closure { link: Size, mount: Mount }

// The base can't move, so it's never copied.
fn closure_of(design: Assembly, built: Robot, cut: Loop) -> Closure {
  connection = design.connections[cut.connection]
  (first, second) = (built.link_of[connection.first], built.link_of[connection.second])
  (link, parent) = if second == 0 { (first, second) } else { (second, first) }
  Closure { link, mount: Mount { connection: cut.connection, parent } }
}

fn closures_of(design: Assembly, built: Robot) -> List<Closure> {
  proved require rules.is_faithful(design, built)
  claim result.size == bodies_rules.closed_cuts(design, built, built.cuts).size
  claim every k, cut in bodies_rules.closed_cuts(design, built, built.cuts) {
    bodies_rules.closes(design, built, result[k].link, result[k].mount, cut)
  }

  var closures = List<Closure>()
  for cut in built.cuts {
    if stops.repeated_joint(design, built, cut) is none {
      closures.push(closure_of(design, built, cut))
    }
  }

  closures
}

fn take_free_name(edit taken: Set<Text>, take name: Text) -> Text {
  claim not (old taken).has(result)
  claim every other: Text {
    taken.has(other) == ((old taken).has(other) or other == result)
  }

  while taken.has(name) { name.push('_') }
  taken.add(name)
  name
}

// Returns the names of the links' bodies, and then those of the copies.
fn free_names(link_names: [Text], copy_names: [Text]) -> List<Text> {
  proved require bodies_rules.are_distinct(link_names)
  claim result.size == link_names.size + copy_names.size
  claim bodies_rules.are_distinct(result) and not result.has("world")

  var taken: Set<Text> = Set.of(link_names), names = List<Text>()
  taken.add(reserved_name)
  for name in link_names {
    invariant every each in link_names { taken.has(each) }
    invariant every k, each in names {
      each != reserved_name
        and taken.has(each)
        and (each == link_names[k] or not link_names.has(each))
    }

    names.push(if name == reserved_name { take_free_name(edit taken, name) } else { name })
  }

  for name in copy_names {
    invariant bodies_rules.are_distinct(names) and taken.has(reserved_name)
    invariant every each in names { each != reserved_name and taken.has(each) }

    names.push(take_free_name(edit taken, name))
  }

  names
}

// Gives each copy an even share of its link's mass. The bodies start as just the links.
fn add_copies(edit bodies: List<Body>, closures: [Closure], names: [Text]) {
  proved require every number, body in bodies { body.link == number }
  proved require names.size == closures.size and every each in closures { each.link < bodies.size }
  claim bodies.size == (old bodies).size + closures.size
  claim bodies.sum(body => body.mass) == (old bodies).sum(body => body.mass)
  claim every number, was in old bodies {
    bodies[number] == Body { ..was, mass: bodies[number].mass }
      and bodies_rules.mass_of(bodies, number) == was.mass
  }

  claim every k, closure in closures {
    body = bodies[(old bodies).size + k]
    body.name == names[k] and body.link == closure.link and body.mount == closure.mount
  }

  var body_counts = List.filled(bodies.size, 1)
  for closure in closures { body_counts[closure.link] += 1 }
  shares = bodies.map(body => body.mass / body_counts[body.link])
  for k, Closure { link, mount } in closures {
    bodies[link].mass -= shares[link]
    bodies.push(Body { name: names[k], link, mount, mass: shares[link] })
  }
}

// Returns a body for each link, at the link's own number, and then the copies in the order of their
// cuts.
pub fn of_robot(design: Assembly, built: Robot) -> List<Body> {
  proved require rules.has_good_names(design) and rules.is_faithful(design, built)
  claim bodies_rules.has_free_names(result)
  claim bodies_rules.keeps_mass(design, built, result)
  claim bodies_rules.has_links(built, result)
  claim bodies_rules.closes_loops(design, built, result)

  closures = closures_of(design, built)
  link_names = frames.of_links(design, built).map(frame => frame.name)
  names = free_names(
    link_names,
    closures.map(
      each => "{link_names[each.link]}@{design.connections[each.mount.connection].name}"
    ),
  )
  var bodies = List.filled_by(built.links.size, link => Body {
    name: names[link],
    link,
    mount: built.mounts.get(link - 1),
    mass: built.links[link].mass,
  })

  add_copies(edit bodies, closures, names[built.links.size..])
  bodies
}
