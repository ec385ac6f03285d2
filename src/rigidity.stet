// Finds the parts that can't move against each other, though no fixed connection joins them, and
// the motors that they jam.
import graph
import ./assembly { Assembly, Connection }
import ./axles
import ./bearings
import ./hubs
import ./kinematics
import ./linkage { Coupling, couplings_of }
import ./robot { Robot, Tie }
import ./stuck
import ./tolerances { safe_rounding }
import ./triangles

// Returns couplings that hold each other still.
//
// A joint that has no velocity in the drawn pose may still move, as a piston does from the end of
// its stroke. So this drops the joints that do have one and solves again, and only calls a
// mechanism rigid when none of its own joints can move.
fn rigid_by_equations(link_count: Size, take suspects: List<Coupling>) -> List<Coupling> {
  var rigid = List<Coupling>()
  while not suspects.is_empty() {
    var still = List<Coupling>()
    for mechanism in kinematics.mechanisms_among(
      link_count,
      bearings.without_repeats(suspects),
      safe_rounding,
    ) {
      if mechanism.solution.rank == mechanism.couplings.size {
        rigid.extend(mechanism.couplings)
      } else {
        still.append(axles.still_couplings(mechanism.couplings, mechanism.solution.example))
      }
    }

    suspects = still
  }

  rigid
}

// Returns the finds of the first search that has any. The smallest loops come first, since they're
// the surest and quickest, and the caller asks again once it has fused what's found.
fn some_rigid(link_count: Size, couplings: [Coupling]) -> List<Coupling> {
  // Two links whose own joints aren't in line. This needs every bearing, since one in the middle
  // may be all that puts two others in line.
  clashes = bearings.clashing(couplings)
  if not clashes.is_empty() { return clashes }

  // `distinct` has one coupling for each set of bearings in line. `indirect` joins the two sides of
  // each loose pin or roller directly, which shortens the loops through it.
  distinct = bearings.without_repeats(couplings)
  shortcuts = axles.shortcuts(distinct)
  indirect = shortcuts.flat_map(axle => axle)

  // The same clash, where a loose pin hides it, as with a plate on two dowels. This needs every
  // bearing too, since a shortcut may be in line with just one of a set.
  hidden_clashes = bearings.clashing(couplings + indirect)
  if not hidden_clashes.is_empty() { return hidden_clashes }

  // A triangle, which a large linkage's equations could excuse as rounding. Any bearing may be a
  // side, since a thin triangle can be rigid with one and not with the next. The shortcuts stay
  // grouped by axle, so that no two from one axle are tried together.
  sides = triangles.rigid_sides(shortcuts + couplings.map(each => [each]))
  if not sides.is_empty() { return sides }

  // A joint that's stuck in a loop that moves, which the equations can't tell from one that pauses.
  // A shortcut may be stuck though its pin spins. But the rest of the loop needs only `distinct`,
  // since neither a shortcut nor a second bearing joins any links that those don't.
  stuck_joints = stuck.among(link_count, distinct, suspects: distinct + indirect)
  if not stuck_joints.is_empty() { return stuck_joints }

  // Anything else that's rigid, of any size. To the equations, a second bearing is one more loop
  // that rounding could lock. They need no shortcuts, as the speeds show which pins only spin.
  whole = rigid_by_equations(link_count, distinct)
  if not whole.is_empty() { return whole }

  // Two short loops that lock each other, where the whole linkage passed that off as rounding. A
  // second bearing would be a joint's nearest neighbor, and so hide the real ones.
  hubs.neighborhoods(link_count, distinct).flat_map(few => rigid_by_equations(link_count, few))
}

// A cluster is a set of parts that are known to move as one. This merges two wherever these joints
// hold one still against the other.
fn merge_rigid(design: Assembly, cluster_count: Size, edit cluster_of: List<Size>, joints: [Size]) {
  // A new cluster may complete an axle, and so hold more parts still.
  loop {
    between = couplings_of(design, cluster_of, joints).filter(each => each.first != each.second)
    rigid = some_rigid(cluster_count, between)
    if rigid.is_empty() { return }
    var merged = graph.UnionFind.new()
    for each in rigid { _ = merged.union(each.first, each.second) }
    labels = merged.labels(cluster_count)
    cluster_of = cluster_of.map(cluster => labels[cluster])
  }
}

// Returns each part's cluster, which it shares with the parts that these joints hold still against
// it.
fn find_clusters(design: Assembly, bolted: Robot, joints: [Size]) -> List<Size> {
  var cluster_of = bolted.link_of
  count = bolted.links.size
  for group in linkage.on_loops(count, couplings_of(design, bolted.link_of, joints)) {
    own = group.map(k => joints[k])

    // A door's middle hinge may be on a bracket, which has to join the frame before the door is
    // judged.
    undecided = bearings.undecided(couplings_of(design, cluster_of, own)).map(k => own[k])
    if not undecided.is_empty() {
      merge_rigid(design, count, edit cluster_of, own.filter(index => not undecided.has(index)))
    }

    merge_rigid(design, count, edit cluster_of, own)
  }

  cluster_of
}

// What can't move at all.
pub data Rigidity {
  ties: List<Tie> = [],     // The parts to fuse.
  jammed: List<Size> = [],  // Powered joints. Fusing their loops would lose them, so those are cut.
}

// `bolted` is the robot with only its fixed connections fused.
pub fn find(design: Assembly, bolted: Robot) -> Rigidity {
  var joints = bolted.moving_joints().sorted(), cluster_of = find_clusters(design, bolted, joints)
  jammed = joints.filter(index => {
    each = design.connections[index]
    each.is_powered() and cluster_of[each.first] == cluster_of[each.second]
  })

  if not jammed.is_empty() {
    joints.retain(index => not jammed.has(index))
    cluster_of = find_clusters(design, bolted, joints)
  }

  // If motors keep a cluster from being one link, earlier ties win. So those along joints come
  // first.
  var ties = List<Tie>()
  for index in joints {
    Connection { first, second, .. } = design.connections[index]
    if cluster_of[first] == cluster_of[second] { ties.push(Tie { first, second }) }
  }

  for _, parts in bolted.links.map(link => link.parts[0]).group_by(part => cluster_of[part]) {
    for second in parts[1..] { ties.push(Tie { first: parts[0], second }) }
  }

  Rigidity { ties, jammed }
}
