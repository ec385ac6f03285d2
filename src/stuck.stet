// Finds joints that can't move, though the rest of their loop can. Having no speed as drawn isn't
// enough, since a piston pauses too. But joints that all keep to one plane, say, keep to it in
// every pose, so a joint that would take their loop out of it can never move.
import graph
import ./assembly { Joint, Vector }
import ./kinematics
import ./linkage { Coupling }
import ./tolerances { likely_rounding, tolerance }

// The kinds of motion that a chain of joints can never leave, if each of them is within it.
type Confine =
  | sliding          // Along any line, with no turning.
  | flat(Vector)     // Turning about this direction, and sliding across it.
  | upright(Vector)  // Turning about this direction, and sliding along any line.

// A direction is taken from a joint's axis, which may itself be off by the tolerance.
const leeway = 2.0 * tolerance

// How many times as far out of a confine a joint has to be as the rest of its loop, to be plainly
// the odd one. Where axes meet far away, each is tilted by its distance from the others, so they
// only differ this much if one joint is this many times as far off as the rest are apart. The
// figure is a margin, and isn't derived. At the leeway, it leaves the rest 4e-5 radians, which is
// about what four places do to an axis.
const plain_contrast = 50.0

// How far the joint is from being within it, as the sine of an angle.
fn Confine.departure(self, joint: Joint) -> F64 {
  match (self, joint.motion) {
    (:sliding, :hinge) => 1.0
    (:flat(normal) | :upright(normal), :hinge) => joint.axis.cross(normal).length()
    (:flat(normal), :slider) => joint.axis.dot(normal).abs()
    (:sliding | :upright(_), :slider) => 0.0
  }
}

fn Confine.allows(self, joint: Joint) -> Bool { @departure(joint) <= leeway }

// Whether the rest of a loop, which is within it, stops the last joint, which isn't. Axes that meet
// far away are nearly parallel too, and yet their loop can move. So the loop's equations decide,
// unless the rest is only off by rounding, and the last by far more.
fn Confine.stops(self, rest: [Coupling], last: Coupling) -> Bool {
  negligible = min(2.0 * likely_rounding, @departure(last.joint) / plain_contrast)
  rest.all(each => @departure(each.joint) <= negligible) or not kinematics.can_follow(rest, last)
}

// Leaves out most of the directions that only differ by rounding.
fn distinct(directions: [Vector]) -> List<Vector> {
  directions
    .group_by(each => [each.x, each.y, each.z].map(x => (2.0 * x / tolerance).round().to_int()))
    .values()
    .map(alike => alike[0])
}

// A flat loop of sliders alone has no hinge to give its normal, but two of them meet at an angle.
fn slider_normals(link_count: Size, couplings: [Coupling]) -> List<Vector> {
  sliders = couplings.filter(each => each.joint.motion == :slider)
  var normals = List<Vector>()
  for group in linkage.on_loops(link_count, sliders) {
    var axes_at = Map<Size, List<Vector>>()
    for each in group.map(k => sliders[k]) {
      for link in [each.first, each.second] {
        edit axes = axes_at.get_or_insert(link, [])
        normals += axes.filter_map(axis => axis.cross(each.joint.axis).normalize())
        axes.push(each.joint.axis)
      }
    }
  }

  normals
}

fn confines(link_count: Size, couplings: [Coupling]) -> List<Confine> {
  axes = couplings.filter(each => each.joint.motion == :hinge).map(each => each.joint.axis)
  distinct(axes + slider_normals(link_count, couplings)).map(normal => Confine.flat(normal))
    + distinct(axes).map(normal => Confine.upright(normal))
    + [Confine.sliding]
}

fn Confine.stuck_among(
  self,
  link_count: Size,
  couplings: [Coupling],
  suspects: [Coupling],
) -> List<Coupling> {
  within = couplings.filter(each => @allows(each.joint))
  var joined = graph.UnionFind.new()
  for each in within { _ = joined.union(each.first, each.second) }
  closing = suspects.filter(each => {
    not @allows(each.joint) and joined.find(each.first) == joined.find(each.second)
  })

  if closing.is_empty() { return [] }
  (network, costs) = (linkage.network_of(link_count, within), List.filled(within.size, u32(1)))
  var held = graph.UnionFind.new()
  closing.filter(each => {
    if held.find(each.first) == held.find(each.second) { return false }
    way = network.shortest_path(each.first, each.second, costs) else panic("its ends are joined")
    @stops(way.edges.map(edge => within[edge]), each) and held.union(each.first, each.second)
  })
}

// Returns suspects that a loop through `couplings` keeps from moving. It may leave out one whose
// links the others already join.
pub fn among(link_count: Size, couplings: [Coupling], suspects: [Coupling]) -> List<Coupling> {
  confines(link_count, couplings)
    .flat_map(confine => confine.stuck_among(link_count, couplings, suspects))
}
