// Lemmas about the loops of a robot.
part of robot

proof fn crossings_join_up(design: Assembly, link_of: [Size], legs: [Leg], start: Size, end: Size) {
  require link_of.size == design.parts.size and start < link_of.size and end < link_of.size
  require spanning.is_walk(legs, start, end)
  require every leg in legs { rules.crosses(design, leg) }
  claim rules.link_after(design, link_of, link_of[start], crossings(link_of, legs)) == link_of[end]

  if legs.last() is some(last) {
    crossings_join_up(design, link_of, legs[..legs.size - 1], start, last.start)
  }
}

proof fn crossings_are_distinct(link_of: [Size], legs: [Leg]) {
  require spanning.never_repeats(legs)
  claim every joint in crossings(link_of, legs) { crossings(link_of, legs).count_of(joint) == 1 }

  if not legs.is_empty() { crossings_are_distinct(link_of, legs[..legs.size - 1]) }
}

// A loop of parts is also a loop of links, once the steps inside a link are left out.
pub proof fn rest_of_loop_is_real(design: Assembly, built: Robot, cut: Loop) {
  require rules.accounts_for_every_joint(design, built) and rules.cuts_real_loops(design, built)
  require built.cuts.has(cut)
  claim rules.is_rest_of_loop(
    design,
    built,
    cut.connection,
    crossings(built.link_of, cut.way_around),
  )

  closing = design.connections[cut.connection]
  crossings_join_up(design, built.link_of, cut.way_around, closing.first, closing.second)
  crossings_are_distinct(built.link_of, cut.way_around)
}
