import vectors { vec3 }

fn moments_written(x: F64, y: F64, z: F64, share: F64 = 1.0) -> List<Text> {
  written = figures(Matrix.from_scale(vec3(x, y, z)), share)
  [written.xx, written.yy, written.zz]
}

test "figures that are possible stay as they are, even for a plate that's just at the bound" {
  expect moments_written(19e-6, 269e-6, 288e-6) == ["0.000019", "0.000269", "0.000288"]
  expect moments_written(1.0, 1.0, 1.0, 1.0 / 3.0) == List.filled(3, "0.333333333333")
}

test "a wire only needs more places" {
  expect moments_written(3e-13, 1.8e-6, 1.8e-6) == ["0.0000000000003", "0.0000018", "0.0000018"]
}

test "a plate that's a little over the bound gets a little more of each moment" {
  expect moments_written(1.0, 1.0, 2.000002)
    == ["1.000008000004", "1.000008000004", "2.000010000004"]
}

test "a link that's warned of is written as it is" {
  expect moments_written(1.0, 1.0, 2.00001) == ["1", "1", "2.00001"]
  expect moments_written(1e-15, 1.0, 1.0, 0.5) == ["0", "0.5", "0.5"]
}
