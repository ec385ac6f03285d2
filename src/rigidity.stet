// Finds the parts that can't move against each other, though no fixed connection joins them, and
// the motors that they jam.
import graph
import ./assembly { Assembly, Connection }
import ./axles
import ./bearings
import ./hubs
import ./kinematics
import ./linkage { Coupling, couplings_of }
import ./robot { Robot, Tie }
import ./stuck
import ./tolerances { safe_rounding }
import ./triangles

// Returns couplings that hold each other still.
//
// A joint that has no velocity in the drawn pose may still move, as a piston does from the end of
// its stroke. So this drops the joints that do have one and solves again, and only calls a
// mechanism rigid when none of its own joints can move.
fn rigid_among(link_count: Size, take suspects: List<Coupling>) -> List<Coupling> {
  var rigid = List<Coupling>()
  while not suspects.is_empty() {
    var still = List<Coupling>()
    for mechanism in kinematics.mechanisms_among(
      link_count,
      bearings.without_repeats(suspects),
      safe_rounding,
    ) {
      if mechanism.solution.rank == mechanism.couplings.size {
        rigid.extend(mechanism.couplings)
      } else {
        still.append(axles.still_couplings(mechanism.couplings, mechanism.solution.example))
      }
    }

    suspects = still
  }

  rigid
}

// Returns some couplings that are rigid, if any are. The smallest loops are the surest and
// quickest.
fn some_rigid(link_count: Size, couplings: [Coupling]) -> List<Coupling> {
  var rigid = bearings.clashing(couplings)
  if not rigid.is_empty() { return rigid }
  distinct = bearings.without_repeats(couplings)
  shortcuts = axles.shortcuts(distinct)
  indirect = shortcuts.flat_map(axle => axle)
  rigid = bearings.clashing(couplings + indirect)
  if rigid.is_empty() {
    rigid = triangles.rigid_among(shortcuts + couplings.map(each => [each]))
  }

  if rigid.is_empty() {
    rigid = stuck.among(link_count, distinct, distinct + indirect)
  }

  if rigid.is_empty() { rigid = rigid_among(link_count, couplings) }
  if rigid.is_empty() {
    rigid = hubs.neighborhoods(link_count, distinct).flat_map(few => rigid_among(link_count, few))
  }

  rigid
}

// Merges the parts' bodies wherever these joints hold one still against another.
fn merge_rigid(design: Assembly, body_count: Size, edit body_of: List<Size>, joints: [Size]) {
  // A new body may complete an axle, and so hold more parts still.
  loop {
    between = couplings_of(design, body_of, joints).filter(each => each.first != each.second)
    rigid = some_rigid(body_count, between)
    if rigid.is_empty() { return }
    var merged = graph.UnionFind.new()
    for each in rigid { _ = merged.union(each.first, each.second) }
    labels = merged.labels(body_count)
    body_of = body_of.map(body => labels[body])
  }
}

// Gives each part a number, which is shared by the parts that these joints hold still against it.
fn bodies(design: Assembly, bolted: Robot, joints: [Size]) -> List<Size> {
  var body_of = bolted.link_of
  count = bolted.links.size
  for group in linkage.on_loops(count, couplings_of(design, bolted.link_of, joints)) {
    own = group.map(k => joints[k])

    // A door's middle hinge may be on a bracket, which has to join the frame before the door is
    // judged.
    undecided = bearings.undecided(couplings_of(design, body_of, own)).map(k => own[k])
    if not undecided.is_empty() {
      merge_rigid(design, count, edit body_of, own.filter(index => not undecided.has(index)))
    }

    merge_rigid(design, count, edit body_of, own)
  }

  body_of
}

// What can't move at all.
pub data Rigidity {
  ties: List<Tie> = [],     // The parts to fuse.
  jammed: List<Size> = [],  // Powered joints. Fusing their loops would lose them, so those are cut.
}

// `bolted` is the robot with only its fixed connections fused.
pub fn find(design: Assembly, bolted: Robot) -> Rigidity {
  var joints = bolted.moving_joints().sorted(), body_of = bodies(design, bolted, joints)
  jammed = joints.filter(index => {
    each = design.connections[index]
    each.is_powered() and body_of[each.first] == body_of[each.second]
  })

  if not jammed.is_empty() {
    joints.retain(index => not jammed.has(index))
    body_of = bodies(design, bolted, joints)
  }

  // If motors keep a body from being one link, earlier ties win. So those along joints come first.
  var ties = List<Tie>()
  for index in joints {
    Connection { first, second, .. } = design.connections[index]
    if body_of[first] == body_of[second] { ties.push(Tie { first, second }) }
  }

  for _, parts in bolted.links.map(link => link.parts[0]).group_by(part => body_of[part]) {
    for second in parts[1..] { ties.push(Tie { first: parts[0], second }) }
  }

  Rigidity { ties, jammed }
}
