import vectors { vec3 }
import ./assembly { Connection }
import ./conversion
import ./samples { assembly_of, four_bar, hinge, slider, x_axis, y_axis, z_axis }

fn lost_by_cuts(part_count: Size, connections: [Connection]) -> List<Int> {
  design = assembly_of(part_count, connections)
  built = robot.build(design)
  built.cuts.map(cut => constraints_lost(design, built, cut))
}

test "cutting a flat linkage loses two constraints" { expect lost_by_cuts(4, four_bar()) == [2] }

test "cutting a door's second hinge or a drawer's second rail loses none" {
  expect lost_by_cuts(2, [hinge(0, 1), hinge(1, 0, vec3(0.0, 0.0, 2.0))]) == [0]
  expect lost_by_cuts(2, [slider(0, 1), slider(0, 1)]) == [0]
}

test "cutting a loop of seven skew hinges loses all five" {
  axes = [x_axis, y_axis, z_axis]
  ring = List.filled_by(7, k => {
    hinge(k, (k + 1) % 7, vec3(F64(k), F64(k * k % 5), F64(k * k * k % 7)), axes[k % 3])
  })

  expect lost_by_cuts(7, ring) == [5]
}

test "a bearing that's only just in line loses no constraints, whichever of the two is cut" {
  tilted = hinge(0, 1, axis: vec3(F64.sin(0.0007), 0.0, F64.cos(0.0007)))
  design = assembly_of(2, [tilted, hinge(0, 1, vec3(-0.0007, 0.0, 1.0))])
  named: Size = each(0, 1)
  built = conversion.convert(design, Set.of([named])).built
  expect built.cuts is [cut]
    and cut.connection == named
    and constraints_lost(design, built, cut) == 0
}
