// Writes numbers for the robot description and the report, without the noise in their last bits.
import ./assembly { Milligrams, Vector }
import ./urdf_rules

// Nine places of a meter are a nanometer.
pub fn decimal(value: F64, places: Int = 9) -> Text {
  require 1 <= places <= 100

  var digits = value.to_fixed(places)
  while digits.ends_with("0") { _ = digits.pop() }
  if digits == "-0." { "0" } else { digits.trim_suffix(".") }
}

pub fn triple(vector: Vector) -> Text {
  "{decimal(vector.x)} {decimal(vector.y)} {decimal(vector.z)}"
}

// This is exact, since it never goes through a float.
pub fn kilograms(mass: Milligrams) -> Text {
  claim urdf_rules.milligrams_in(result) == mass and not result.bytes.has('"')

  proof number_reads_back(mass % 1_000_000, 6)
  "{mass / 1_000_000}.{(mass % 1_000_000).zero_pad(6)}"
}

expect [0.1 + 0.2, -1e-12, 100.0, -2.5].map(value => decimal(value)) == ["0.3", "0", "100", "-2.5"]
expect kilograms(1) == "0.000001" and kilograms(Int.max_value()) == "9223372036854.775807"
