// The arithmetic of poses: composing them, and moving between two along a screw.
//
// A recorded rotation is kept as it was given, so its length may be a little off 1. Each function
// here normalizes the rotations that it uses, or they would stretch whatever they turn.
import vectors
import extra/space

pub type Point = vectors.Vec3<F64>
pub type Rotation = space.Quat<F64>

// Where a frame is within another: its axes are rotated by `turn`, and its origin is at `at`.
// That's also the transform that takes a point from the inner frame to the outer one.
pub type Pose = space.Pose<F64>

// This accepts a quaternion that was written with three decimal places. One that's further off is
// likely to be something else, such as Euler angles, and normalizing it would hide the mistake.
const length_tolerance = 1e-3

// Below this angle, in radians, an arc and its chord are the same to within rounding.
const negligible_angle = 1e-16

pub fn is_rotation(turn: Rotation) -> Bool {
  [x, y, z, w] = turn.parts
  (x * x + y * y + z * z + w * w).sqrt().is_near(1.0, length_tolerance)
}

// Unlike ==, this tells 0.0 from -0.0.
pub fn is_identical(a: Pose, b: Pose) -> Bool {
  claim result == identical(a, b)

  bits(a) == bits(b)
}

fn bits(pose: Pose) -> [u64; 7] {
  [x, y, z, w] = pose.turn.parts
  [x.bits(), y.bits(), z.bits(), w.bits(), pose.at.x.bits(), pose.at.y.bits(), pose.at.z.bits()]
}

fn unit(turn: Rotation) -> Rotation {
  turn.normalize() else panic("a rotation's length is checked when it's recorded")
}

pub fn apply(pose: Pose, point: Point) -> Point { unit(pose.turn).rotate(point) + pose.at }

// Returns the transform that applies `inner`, and then `outer`.
pub fn compose(outer: Pose, inner: Pose) -> Pose {
  turn = unit(outer.turn)
  Pose { turn: turn.times(unit(inner.turn)), at: turn.rotate(inner.at) + outer.at }
}

// Composes a chain of poses, innermost first. A chain of one is that pose, to the bit.
pub fn chain(links: [Pose]) -> Pose {
  claim if links.size == 1 { identical(result, links[0]) }

  var whole = links.first() else return Pose.identity()
  for outer in links[1..] { whole = compose(outer, whole) }
  whole
}

// Given two poses within the same frame, returns `pose` as it's seen from `viewer`. The positions
// are subtracted first, so two frames that are close together but far from the origin lose nothing.
pub fn relative(pose: Pose, viewer: Pose) -> Pose {
  undo = unit(viewer.turn).inverse()
  Pose { turn: undo.times(unit(pose.turn)), at: undo.rotate(pose.at - viewer.at) }
}

// Returns the pose that's `fraction` of the way from `start` to `end`, turning about one line and
// sliding along it, both at a steady rate. It turns the shorter way around.
pub fn screw(start: Pose, end: Pose, fraction: F64) -> Pose {
  start_turn = unit(start.turn)
  spin = unit(end.turn).times(start_turn.inverse()).to_rotation_vector()
  turn = Rotation.from_rotation_vector(spin * fraction).times(start_turn)
  Pose { turn, at: start.at + along_helix(end.at - start.at, spin, fraction) }
}

// Returns how far the origin has moved after `fraction` of a screw motion that moves it by `chord`
// and turns it by the rotation vector `spin`.
//
// This never finds the screw's line, which runs off to infinity as the turn gets small. Seen along
// that line the origin follows a circle, where the chord of part of an arc is the whole arc's
// chord, shortened and turned back by half of the angle that's still to go.
fn along_helix(chord: Point, spin: Point, fraction: F64) -> Point {
  angle = spin.length()
  if angle < negligible_angle { return chord * fraction }

  axis = spin / angle
  slide = axis * axis.dot(chord)
  across = chord - slide
  shortening = (fraction * angle / 2.0).sin() / (angle / 2.0).sin()
  lag = (fraction - 1.0) * angle / 2.0
  slide * fraction + (across * lag.cos() + axis.cross(across) * lag.sin()) * shortening
}
