// An axle is a chain of hinges on one line, or of parallel sliders. Any two links on it can only
// turn about that line, or slide along it, just as if a joint joined them directly. So the two
// sides of a loose pin or a roller can be still against each other, though each of its joints
// moves.
import ./assembly { Joint }
import ./bearings
import ./linkage { Coupling }
import ./spanning { Leg }

// Rounding can give this much speed to a joint of a small rigid loop. It's safe to be generous,
// since a joint that's slower is only looked at again.
const creep = 0.1

data Axle {
  line: Joint,
  members: List<Size>,  // Positions in the list of couplings.
  legs: List<Leg>,      // How each link but the first is reached from an earlier one.
}

fn follow_axle(
  couplings: [Coupling],
  at_link: Map<Size, List<Size>>,
  start: Size,
  edit is_taken: [Bool],
) -> Axle {
  var axle = Axle { line: couplings[start].joint, members: [], legs: [] }
  var open: List<Size> = [couplings[start].first], reached = Set.of(open)
  while open.pop() is some(link) {
    touching = at_link.get(link) else panic("a coupling led to this link")
    for edge in touching {
      each = couplings[edge]
      if is_taken[edge] or not bearings.is_in_line(axle.line, each.joint) { continue }
      is_taken[edge] = true
      axle.members.push(edge)
      end = if link == each.first { each.second } else { each.first }
      if reached.has(end) { continue }
      reached.add(end)
      axle.legs.push(Leg { edge, start: link, end })
      open.push(end)
    }
  }

  axle
}

// Each coupling is on just one of these.
fn axles_among(couplings: [Coupling]) -> List<Axle> {
  var at_link = Map<Size, List<Size>>()
  for index, each in couplings {
    for link in [each.first, each.second] { at_link.get_or_insert(link, []).push(index) }
  }

  var found = List<Axle>(), is_taken = List.filled(couplings.size, false)
  for start in 0..couplings.size {
    if not is_taken[start] {
      found.push(follow_axle(couplings, at_link, start, edit is_taken))
    }
  }

  found
}

// For each axle, returns a coupling for each two links that it joins by way of others. It leaves
// out a link that's on just one axle, such as a loose pin, since no other loop goes through that.
pub fn shortcuts(couplings: [Coupling]) -> List<List<Coupling>> {
  all = axles_among(couplings)
  var axle_counts = Map<Size, Int>()
  for axle in all {
    axle_counts.increment(axle.legs[0].start)
    for leg in axle.legs { axle_counts.increment(leg.end) }
  }

  all.map(axle => {
    var found = List<Coupling>()
    var earlier = [axle.legs[0].start].filter(link => axle_counts.get(link) != 1)
    for leg in axle.legs {
      if axle_counts.get(leg.end) == 1 { continue }
      for first in earlier {
        if first == leg.start { continue }
        found.push(Coupling { first, second: leg.end, joint: couplings[leg.edge].joint })
      }

      earlier.push(leg.end)
    }

    found
  })
}

// Each link's speed along the line, as seen from the first link.
fn Axle.link_speeds(self, couplings: [Coupling], speeds: [F64]) -> Map<Size, F64> {
  var speed_of = Map<Size, F64>()
  speed_of[@legs[0].start] = 0.0
  for leg in @legs {
    each = couplings[leg.edge]
    before = speed_of.get(leg.start) else panic("a leg starts at an earlier link")
    step = speeds[leg.edge] * each.joint.axis.dot(@line.axis)
    speed_of[leg.end] = if leg.start == each.first { before + step } else { before - step }
  }

  speed_of
}

// Couples the links that have nearly the same speed. The widest gap is always left open.
fn Axle.couple_alike(self, speed_of: Map<Size, F64>) -> List<Coupling> {
  links = speed_of.entry_list().sorted_by(link => link.value)
  gaps = List.filled_by(links.size - 1, k => links[k + 1].value - links[k].value)
  widest = gaps.find_max_by(gap => gap)
  var alike = List<Coupling>()
  for k, gap in gaps {
    if gap < creep and k != widest {
      alike.push(Coupling { first: links[k].key, second: links[k + 1].key, joint: @line })
    }
  }

  alike
}

// Given each coupling's speed, returns couplings for the links that are still against each other.
// If anything moves, there are fewer than were given.
pub fn still_couplings(couplings: [Coupling], speeds: [F64]) -> List<Coupling> {
  var still = List<Coupling>()
  for axle in axles_among(couplings) {
    if axle.members.all(index => speeds[index].abs() < creep) {
      still.append(axle.members.map(index => couplings[index]))
    } else {
      still.append(axle.couple_alike(axle.link_speeds(couplings, speeds)))
    }
  }

  still
}
