// A hub is a link with many joints, such as a louvre's rod. The loops of a whole linkage may go
// between far ends of it, and then a lock that's plain between neighbors can pass for rounding.
import ./linkage { Coupling }

// With fewer joints, a link has only one set of three to look at.
const fewest_joints = 4

// For each joint of each hub, returns two short loops: from it to each of the hub's nearest two.
pub fn neighborhoods(link_count: Size, couplings: [Coupling]) -> List<List<Coupling>> {
  network = linkage.network_of(link_count, couplings)
  var at_link = List.filled(link_count, List<(Size, Size)>())
  for edge, each in couplings {
    at_link[each.first].push((edge, each.second))
    at_link[each.second].push((edge, each.first))
  }

  var found = List<List<Coupling>>()
  for spokes in at_link {
    if spokes.size < fewest_joints { continue }

    // The way from one spoke to another mustn't be through the hub.
    var costs = List.filled(couplings.size, u32(1))
    for (edge, _) in spokes { costs[edge] = u32(couplings.size) }
    for (edge, start) in spokes {
      point = couplings[edge].joint.point
      var others = spokes.filter(((other, _)) => other != edge), edges: Set<Size> = Set.of([edge])
      for _ in 0..2 {
        nearest = others.find_min_by(
          ((other, _)) => (couplings[other].joint.point - point).length_squared()
        ) else panic("a hub has more joints than that")
        (other, end) = others.swap_remove(nearest)
        way = network.shortest_path(start, end, costs) else panic("the hub joins its spokes")
        edges.add(other)
        for step in way.edges { edges.add(step) }
      }

      found.push(edges.keys().map(each => couplings[each]))
    }
  }

  found
}
