// The rules in NOTES.md about the MJCF's bodies. None of this is ever run.
import ./assembly { Assembly }
import ./bodies { Body }
import ./mobility
import ./robot { Loop, Mount, Robot }
import ./rules

pub spec fn are_distinct(names: [Text]) -> Bool {
  every k, name in names {
    every earlier in 0..k { names[earlier] != name }
  }
}

pub spec fn has_free_names(found: [Body]) -> Bool {
  every number, body in found {
    body.name != "world" and every earlier in 0..number { found[earlier].name != body.name }
  }
}

// What the link weighs together with its copies.
pub spec fn mass_of(found: [Body], link: Int) -> Int {
  found.sum(body => if body.link == link { body.mass } else { 0 })
}

pub spec fn keeps_mass(design: Assembly, built: Robot, found: [Body]) -> Bool {
  found.sum(body => body.mass) == design.parts.sum(part => part.mass)
    and every number, link in built.links { mass_of(found, number) == link.mass }
}

// The links come first, and hang just as they do in the tree.
pub spec fn has_links(built: Robot, found: [Body]) -> Bool {
  built.links.size <= found.size and every number in 0..built.links.size {
    found[number].link == number and found[number].mount == built.mounts.get(number - 1)
  }
}

pub spec fn is_second_bearing(design: Assembly, built: Robot, cut: Loop) -> Bool {
  robot.crossings(built.link_of, cut.way_around).size == 1
    and mobility.constraints_lost(design, built, cut) == 0
}

pub spec fn closed_cuts(design: Assembly, built: Robot, cuts: [Loop]) -> [Loop] {
  cuts.filter(cut => not is_second_bearing(design, built, cut))
}

// Whether this is one of the cut's two links, and the mount hangs it from the other by that joint.
// It's the second part's link, unless that's the base.
pub spec fn closes(design: Assembly, built: Robot, link: Int, mount: Mount, cut: Loop) -> Bool {
  connection = design.connections.get(cut.connection) else return false
  second = built.link_of.get(connection.second) else return false
  mount.connection == cut.connection
    and rules.holds(design, built.link_of, mount, link)
    and link != 0
    and (second == 0 or link == second)
}

// After the links there's a copy for each cut but the second bearings, in order, and nothing else.
pub spec fn closes_loops(design: Assembly, built: Robot, found: [Body]) -> Bool {
  closed = closed_cuts(design, built, built.cuts)
  found.size == built.links.size + closed.size and every k, cut in closed {
    body = found[built.links.size + k]
    body.mount is some(mount) and closes(design, built, body.link, mount, cut)
  }
}
