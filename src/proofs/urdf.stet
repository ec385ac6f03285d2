// Lemmas about reading back the URDF's text.
part of urdf

spec fn has_written(
  found: urdf_rules.Description,
  design: Assembly,
  built: Robot,
  link_frames: [Frame],
  link_count: Int,
  joint_count: Int,
) -> Bool {
  not found.is_garbled
    and found.links.size == link_count <= built.links.size
    and found.joints.size == joint_count <= built.mounts.size
    and (every number, link in found.links {
      link_frames.get(number)?.name.bytes == link.name
        and link.milligrams == built.links[number].mass
    })
    and every k, joint in found.joints {
      design.connections.get(built.mounts[k].connection)?.name.bytes == joint.name
        and link_frames.get(built.mounts[k].parent)?.name.bytes == joint.parent
        and link_frames.get(k + 1)?.name.bytes == joint.child
    }
}

proof fn lines_read_back(lines: [[u8]]) {
  require not lines.is_empty() and every line in lines { not line.has('\n') }
  claim lines.join("\n").parts('\n') == lines

  if lines.size > 1 { lines_read_back(lines[..lines.size - 1]) }
}

proof fn value_reads_back(opening: [u8], value: [u8], rest: [u8]) {
  require not value.has('"')
  claim urdf_rules.value_after(opening, opening + value + "\"" + rest) == value
}

proof fn describing_keeps_the_spec(found: urdf_rules.Description, design: Assembly, built: Robot) {
  require rules.has_good_names(design) and rules.is_faithful(design, built)
  require urdf_rules.describes(found, design, built)
  claim urdf_rules.keeps_mass(found, design)
  claim urdf_rules.is_tree(found, design)
  claim urdf_rules.keeps_motors(found, design)

  prove every number, link in found.links {
    every k, joint in found.joints { (joint.child == link.name) == (k + 1 == number) }
  }
}
