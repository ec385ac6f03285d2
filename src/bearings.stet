// Says which bearings or rails only repeat each other. Between the same two links, two are in line
// if a chain of them joins the two, each in line with the next. So it doesn't matter which of them
// comes first, or is cut.
import ./assembly { Assembly, Joint }
import ./frames
import ./linkage { Coupling, sides }
import ./robot { Robot }
import ./tolerances { smallest_loop_size, tolerance }

// Each coordinate is measured by itself, as it is in a loop's equations.
fn misalignment(a: Joint, b: Joint) -> F64 {
  if a.motion != b.motion { return F64.infinity() }
  tilt = a.axis.cross(b.axis).max_abs_component()
  if a.motion == :slider { return tilt }
  apart = b.point - a.point
  offset = min(apart.cross(a.axis).max_abs_component(), apart.cross(b.axis).max_abs_component())
  max(tilt, offset / max(smallest_loop_size, apart.length()))
}

// Whether two joints allow the same motion, with no others to help.
pub fn is_in_line(a: Joint, b: Joint) -> Bool { misalignment(a, b) <= tolerance }

// Returns `start`, and then those of `others` that a chain leads to, which it removes.
fn take_chain(start: Size, edit others: List<Size>, joint_of: fn(Size) -> Joint) -> List<Size> {
  var chain: List<Size> = [start], done = 0
  while done < chain.size {
    from = joint_of(chain[done])
    others.retain(other => {
      is_next = is_in_line(from, joint_of(other))
      if is_next { chain.push(other) }
      not is_next
    })

    done += 1
  }

  chain
}

// Splits the couplings' positions into chains, whichever links they're between.
fn chains(couplings: [Coupling]) -> List<List<Size>> {
  var found = List<List<Size>>(), left: List<Size> = List.filled_by(couplings.size, k => k)
  while not left.is_empty() {
    start = left.remove(0)
    found.push(take_chain(start, edit left, k => couplings[k].joint))
  }

  found
}

fn by_sides(couplings: [Coupling]) -> List<List<Coupling>> {
  couplings.group_by(each => sides(each.first, each.second)).values()
}

// The joints that are in line with this one between the same two links, and the joint itself.
pub fn in_line_with(design: Assembly, built: Robot, joint: Size) -> List<Size> {
  own = design.connections[joint]
  links = sides(built.link_of[own.first], built.link_of[own.second])
  var beside = List<Size>()
  for index, each in design.connections {
    if index != joint and sides(built.link_of[each.first], built.link_of[each.second]) == links {
      beside.push(index)
    }
  }

  take_chain(joint, edit beside, index => frames.joint_at(design, index))
}

// Whether a joint is in line with another between the same two links. Most pairs are a chain by
// themselves, and trying that first saves a search through all the connections for each cut.
pub fn repeats(design: Assembly, built: Robot, joint: Size, other: Size) -> Bool {
  is_in_line(frames.joint_at(design, other), frames.joint_at(design, joint))
    or in_line_with(design, built, other).has(joint)
}

// Keeps just the middle one of each set of bearings or rails that are in line.
pub fn without_repeats(couplings: [Coupling]) -> List<Coupling> {
  by_sides(couplings).flat_map(beside => chains(beside).map(chain => {
    middle = chain.min_by(
      k => chain.sum(other => misalignment(beside[k].joint, beside[other].joint))
    ) else panic("a chain has a start")
    beside[middle]
  }))
}

// Returns a coupling for each two links that are held still by joints that aren't in line.
pub fn clashing(couplings: [Coupling]) -> List<Coupling> {
  by_sides(couplings).filter(beside => chains(beside).size > 1).map(beside => beside[0])
}

// The positions of couplings that are only roughly on one line, and aren't all between the same two
// links. They may seem to clash now, and yet be in line once some of those links are fused. A
// loop's equations can make a misalignment look up to twice as large.
pub fn undecided(couplings: [Coupling]) -> List<Size> {
  chains(couplings)
    .filter(chain => without_repeats(chain.map(k => couplings[k])).size > 1)
    .flat_map(chain => chain.filter(k => {
      chain.any(other => misalignment(couplings[k].joint, couplings[other].joint) > tolerance / 2.0)
    }))
}
