import vectors { vec3 }
import ./assembly { Connection }
import ./samples { assembly_of, hinge, slider, x_axis, y_axis, z_axis }

// Hinges about z at these points, each joining a part to the next, and the last back to the first.
fn flat_ring(points: [(F64, F64)]) -> List<Connection> {
  List.filled_by(
    points.size,
    k => hinge(k, (k + 1) % points.size, vec3(points[k].0, points[k].1, 0.0)),
  )
}

fn four_bar() -> List<Connection> { flat_ring([(0.0, 0.0), (0.1, 0.2), (0.5, 0.3), (0.4, 0.0)]) }

fn lost_by_cuts(part_count: Size, connections: [Connection]) -> List<Int> {
  design = assembly_of(part_count, connections)
  built = robot.build(design)
  built.cuts.map(cut => constraints_lost(design, built, cut))
}

test "cutting a flat linkage loses two constraints" { expect lost_by_cuts(4, four_bar()) == [2] }

test "cutting a door's second hinge or a drawer's second rail loses none" {
  expect lost_by_cuts(2, [hinge(0, 1), hinge(1, 0, vec3(0.0, 0.0, 2.0))]) == [0]
  expect lost_by_cuts(2, [slider(0, 1), slider(0, 1)]) == [0]
}

test "cutting a loop of seven skew hinges loses all five" {
  axes = [x_axis, y_axis, z_axis]
  ring = List.filled_by(7, k => {
    hinge(k, (k + 1) % 7, vec3(F64(k), F64(k * k % 5), F64(k * k * k % 7)), axes[k % 3])
  })

  expect lost_by_cuts(7, ring) == [5]
}
