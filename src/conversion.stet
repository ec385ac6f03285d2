// The whole conversion, which joins what's known from the connections and from their geometry.
import ./assembly { Assembly }
import ./rigidity
import ./robot { Robot }
import ./rules

pub data Conversion {
  built: Robot,
  jammed: List<Size>,  // The powered joints that can turn in the tree, but not in the assembly.
  uncut: List<Size>,   // The joints that were named to be cut, but aren't, in the file's order.
}

fn uncut_among(design: Assembly, named: Set<Size>, built: Robot) -> List<Size> {
  claim rules.lists_uncut(design, named, built, result)

  var uncut = List<Size>()
  for index in 0..design.connections.size {
    if named.has(index) and built.cuts.all(cut => cut.connection != index) { uncut.push(index) }
  }

  uncut
}

// `named` has the joints to cut ahead of any others, by their positions among the connections.
pub fn convert(design: Assembly, named: Set<Size> = Set()) -> Conversion {
  claim if succeeds { rules.has_each_part_once(design, result.built) }
  claim if succeeds { rules.keeps_mass(design, result.built) }
  claim if succeeds { rules.is_tree(design, result.built) }
  claim if succeeds { rules.keeps_motors(design, result.built) }
  claim if succeeds { rules.keeps_fixed_together(design, result.built.link_of) }
  claim if succeeds {
    rules.fuses_only(design, rigidity.find(design, robot.build(design)).ties, result.built.link_of)
  }

  claim if succeeds { rules.accounts_for_every_joint(design, result.built) }
  claim if succeeds { rules.cuts_real_loops(design, result.built) }
  claim if succeeds { rules.lists_uncut(design, named, result.built, result.uncut) }
  claim if fails robot.Refusal.unattached(parts) {
    rules.lists_loose_parts(design, parts)
  } else {
    rules.is_one_piece(design)
  }

  claim if succeeds {
    every found: robot.Loop { not rules.has_no_choice(design, found) }
  }

  claim if fails robot.Refusal.unsupported(loops) {
    not loops.is_empty() and rules.lists_unsupported(design, loops)
  }

  // What's rigid is judged without the names, since a close call can depend on the links' order.
  bolted = robot.build(design)
  rigid = rigidity.find(design, bolted)
  built = robot.build(design, rigid.ties, named)
  uncut = uncut_among(design, named, built)
  Conversion { built, jammed: rigid.jammed, uncut }
}
