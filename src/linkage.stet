// A linkage is a list of couplings. It's all of an assembly that the geometry needs: the joints,
// and which links they join.
import graph
import ./assembly { Assembly, Joint }
import ./frames
import ./loops { Crossing }

// A joint between two links.
pub data Coupling { first: Size, second: Size, joint: Joint }

pub fn couplings_of(design: Assembly, link_of: [Size], joints: [Size]) -> List<Coupling> {
  joints.map(index => Coupling {
    first: link_of[design.connections[index].first],
    second: link_of[design.connections[index].second],
    joint: frames.joint_at(design, index),
  })
}

// Two links, in the same order whichever is given first.
pub fn sides(first: Size, second: Size) -> (Size, Size) { (min(first, second), max(first, second)) }

fn ends_of(couplings: [Coupling]) -> List<(Int, Int)> {
  couplings.map(each => (Int(each.first), Int(each.second)))
}

pub fn network_of(link_count: Size, couplings: [Coupling]) -> graph.Network {
  loops.network(link_count, ends_of(couplings))
}

// Short loops through the couplings, in groups that don't affect each other.
pub fn loop_groups(link_count: Size, couplings: [Coupling]) -> List<List<List<Crossing>>> {
  loops.groups(link_count, ends_of(couplings))
}

// The positions of the couplings on each group of loops, in order.
pub fn on_loops(link_count: Size, couplings: [Coupling]) -> List<List<Size>> {
  loop_groups(link_count, couplings).map(group => {
    Set.of(group.flat_map(crossings => crossings.map(each => each.edge))).keys().sorted()
  })
}
