// An axle is a chain of hinges on one line, or of parallel sliders. Any two links on it can only
// turn about that line, or slide along it, just as if a joint joined them directly. So the two
// sides of a loose pin or a roller can be still against each other, though each of its joints
// moves.
import ./assembly { Joint }
import ./bearings
import ./mobility { Coupling }

// Rounding can give this much speed to a joint of a small rigid loop. It's safe to be generous,
// since a joint that's slower is only looked at again.
const creep = 0.1

data Axle {
  line: Joint,
  members: List<Size>,       // Positions in the list of couplings.
  speed_of: Map<Size, F64>,  // Each link's speed along the line, as seen from the first link.
}

fn follow_axle(
  couplings: [Coupling],
  speeds: [F64],
  at_link: Map<Size, List<Size>>,
  start: Size,
  edit is_taken: [Bool],
) -> Axle {
  var axle = Axle { line: couplings[start].joint, members: [], speed_of: Map() }
  var open: List<(Size, F64)> = [(couplings[start].first, 0.0)]
  while open.pop() is some((link, speed)) {
    if axle.speed_of.has(link) { continue }
    axle.speed_of[link] = speed
    touching = at_link.get(link) else panic("a coupling led to this link")
    for index in touching {
      each = couplings[index]
      if is_taken[index] or not bearings.is_in_line(axle.line, each.joint) { continue }
      is_taken[index] = true
      axle.members.push(index)
      step = speeds[index] * each.joint.axis.dot(axle.line.axis)
      open.push(
        if link == each.first { (each.second, speed + step) } else { (each.first, speed - step) }
      )
    }
  }

  axle
}

// Couples the links that have nearly the same speed. The widest gap is always left open.
fn Axle.couple_alike(self) -> List<Coupling> {
  links = @speed_of.entry_list().sorted_by(link => link.value)
  gaps = List.filled_by(links.size - 1, k => links[k + 1].value - links[k].value)
  widest = gaps.find_max_by(gap => gap)
  var alike = List<Coupling>()
  for k, gap in gaps {
    if gap < creep and k != widest {
      alike.push(Coupling { first: links[k].key, second: links[k + 1].key, joint: @line })
    }
  }

  alike
}

// Given each coupling's speed, returns couplings for the links that are still against each other.
// If anything moves, there are fewer than were given.
pub fn still_couplings(couplings: [Coupling], speeds: [F64]) -> List<Coupling> {
  var at_link = Map<Size, List<Size>>()
  for index, each in couplings {
    for link in [each.first, each.second] { at_link.get_or_insert(link, []).push(index) }
  }

  var still = List<Coupling>(), is_taken = List.filled(couplings.size, false)
  for start in 0..couplings.size {
    if is_taken[start] { continue }
    axle = follow_axle(couplings, speeds, at_link, start, edit is_taken)
    if axle.members.all(index => speeds[index].abs() < creep) {
      still.append(axle.members.map(index => couplings[index]))
    } else {
      still.append(axle.couple_alike())
    }
  }

  still
}
