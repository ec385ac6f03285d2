// Finds rigid triangles by trying each one alone. The equations of a whole linkage can miss one,
// since they allow for the rounding of all its joints.
import ./bearings
import ./kinematics
import ./linkage { Coupling }

// A close call can depend on the order, which the file mustn't decide.
const orders = [[0, 1, 2], [0, 2, 1], [1, 0, 2], [1, 2, 0], [2, 0, 1], [2, 1, 0]]

fn is_rigid(a: Coupling, b: Coupling, c: Coupling) -> Bool {
  // The link between two joints in line can spin.
  if bearings.is_in_line(a.joint, b.joint)
      or bearings.is_in_line(b.joint, c.joint)
      or bearings.is_in_line(c.joint, a.joint) {
    return false
  }

  sides = [a, b, c]
  orders.any(order => kinematics.is_rigid_loop(order.map(k => sides[k])))
}

// Each coupling under both of its links, as seen from there, and with its line's number.
fn seen_from_links(lines: [List<Coupling>]) -> Map<Size, List<(Size, Coupling)>> {
  var at_link = Map<Size, List<(Size, Coupling)>>()
  for number, line in lines {
    for each in line {
      at_link.get_or_insert(each.first, []).push((number, each))
      flipped = Coupling { ..each, first: each.second, second: each.first }
      at_link.get_or_insert(each.second, []).push((number, flipped))
    }
  }

  at_link
}

// A frame may have hundreds of joints, so each triangle is found from its corner with the fewest.
fn rank(at_link: Map<Size, List<(Size, Coupling)>>, link: Size) -> (Size, Size) {
  (at_link.get(link)?.size else panic("a coupling led to this link"), link)
}

// Returns two sides of each rigid triangle. The couplings come in lists that are each on one line,
// so a triangle has at most one side from each.
pub fn rigid_sides(lines: [List<Coupling>]) -> List<Coupling> {
  at_link = seen_from_links(lines)
  between = lines.flat_map(line => line).group_by(each => linkage.sides(each.first, each.second))
  var rigid = List<Coupling>()
  for corner, own in at_link {
    outward = own
      .filter(((_, side)) => rank(at_link, side.second) > rank(at_link, corner))
      .group_by(((line, _)) => line)
      .values()
    for k, line in outward {
      for (_, a) in outward[..k].flat_map(earlier => earlier) {
        for (_, b) in line {
          closing = between.get(linkage.sides(a.second, b.second)) else continue
          if closing.any(c => is_rigid(a, b, c)) { rigid.extend([a, b]) }
        }
      }
    }
  }

  rigid
}
