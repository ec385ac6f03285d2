// Writes an inertia's figures for both robot descriptions. A thin or flat body is at the edge of
// what's possible, so rounding alone can take it past what a simulator accepts.
import big { Integer }
import ./assembly { Matrix }
import ./numbers { decimal }
import ./soundness

pub data Figures { xx: Text, yy: Text, zz: Text, xy: Text, xz: Text, yz: Text }

// An inertia, and how many places it's written to.
data Rounded { inertia: Matrix, places: Int }

fn Rounded.entries(self) -> [F64; 6] {
  [@inertia.x.x, @inertia.y.y, @inertia.z.z, @inertia.y.x, @inertia.z.x, @inertia.z.y]
}

fn Rounded.figures(self) -> Figures {
  [xx, yy, zz, xy, xz, yz] =
    @entries().map(entry => decimal(entry, @places)) else panic("there are six")
  Figures { xx, yy, zz, xy, xz, yz }
}

// A symmetric matrix's eigenvalues are all above 0 just when this is 1, and none is below 0 just
// when it's 0 or 1. It's the lowest sign among their sum, and the sums of their products by twos
// and threes.
fn lowest_sign(entries: [Integer]) -> Int {
  [xx, yy, zz, xy, xz, yz] = entries else panic("a symmetric matrix has six entries")
  minors = [yy.mul(zz).sub(yz.pow(2)), xx.mul(zz).sub(xz.pow(2)), xx.mul(yy).sub(xy.pow(2))]
  determinant = xx.mul(minors[0])
    .sub(yy.mul(xz.pow(2)))
    .sub(zz.mul(xy.pow(2)))
    .add(xy.mul(xz).mul(yz).mul_int(2))
  min(
    xx.add(yy).add(zz).sign(),
    min(minors[0].add(minors[1]).add(minors[2]).sign(), determinant.sign()),
  )
}

// Whether the digits give principal moments that are all above 0, with none above the other two
// together. A flat plate is just at that bound, so this is exact.
fn Rounded.is_possible_as_written(self) -> Bool {
  digits = @entries().map(entry => {
    Integer.parse_decimal(entry.to_fixed(@places).replace(".", ""))
      else panic("an inertia is finite")
  })

  // Each eigenvalue of this is what two of the moments have over the third.
  sum = digits[0].add(digits[1]).add(digits[2])
  spare = List.filled_by(6, k => if k < 3 {
    sum.sub(digits[k].mul_int(2))
  } else {
    digits[k].mul_int(-2)
  })

  lowest_sign(digits) > 0 and lowest_sign(spare) >= 0
}

// A screw's inertia is far below a billionth of a kg m², so a small one gets more places.
fn usual(inertia: Matrix) -> Rounded {
  largest = max(inertia.x.x, max(inertia.y.y, inertia.z.z))
  Rounded { inertia, places: if largest < 1e-6 { 18 } else { 12 } }
}

// A link with no warning has moments above a billionth of their sum, which 13 digits keep. One may
// be above the other two by a millionth of the sum, which adding twice that to each of them mends.
fn mended(inertia: Matrix) -> Rounded {
  sum = soundness.trace(inertia)
  lift = if soundness.is_flat(inertia) { 2e-6 * sum } else { 0.0 }
  magnitude = sum.log10().floor().to_int() else panic("the moments are above 0")
  Rounded { inertia: inertia + Matrix.identity() * lift, places: max(12, 12 - magnitude) }
}

// The figures for a body that has this share of a link's inertia. They're ones that a body can
// have, unless the report warns of the link.
pub fn figures(link: Matrix, share: F64 = 1.0) -> Figures {
  var rounded = usual(link * share)
  if soundness.flaw_of_link(link) is none and not rounded.is_possible_as_written() {
    rounded = mended(link * share)
    if not rounded.is_possible_as_written() { panic("a sound inertia can be mended") }
  }

  rounded.figures()
}
