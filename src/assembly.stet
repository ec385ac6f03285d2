// A mechanical design as it's drawn: parts, and the connections between them. Masses are whole
// milligrams, so that they add up exactly. All else is in meters, radians and kilograms.
import vectors
import extra/space

pub type Vector = vectors.Vec3<F64>
pub type Matrix = space.Mat3<F64>
pub type Milligrams = Int where it >= 0

pub data Part {
  name: Text,
  mass: Milligrams,
  position: Vector = Vector.zero(),  // Where the part's own frame is in the assembly.
  rotation: Vector = Vector.zero(),  // Roll, pitch and yaw about the assembly's x, y and z.
  center: Vector = Vector.zero(),  // The balance point, in the part's own frame.
  inertia: Matrix = Matrix.from_scale(Vector.zero()),  // About `center`, in the part's own frame.
  mesh: Text? = none,
}

pub type Motion = hinge | slider

// How far a joint can travel from where it's drawn. That's never past a stop, so any two overlap.
pub data Limits { lower: F64, upper: F64 } where lower <= 0.0 <= upper

// The most that a motor can do. Its effort is a torque on a hinge, and a force on a slider.
pub data Motor { effort: F64, speed: F64 }

// `point` and `axis` are in the assembly's frame, and `axis` has a length of 1. A positive travel
// moves the connection's second part along or about the axis, as seen from its first.
pub data Joint {
  motion: Motion,
  point: Vector,
  axis: Vector,
  limits: Limits? = none,
  motor: Motor? = none,
}

// `first` and `second` are positions in the list of parts. A fixed connection has no joint.
pub data Connection { name: Text, first: Size, second: Size, joint: Joint? = none }

pub fn Connection.is_fixed(self) -> Bool { @joint is none }

pub fn Connection.is_powered(self) -> Bool { @joint is some(joint) and joint.motor is not none }

pub data Assembly { name: Text, base: Size, parts: List<Part>, connections: List<Connection> }
  where base < parts.size
    and connections.all(each => each.first < parts.size and each.second < parts.size)
