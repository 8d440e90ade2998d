// Helpers that the other tests share.
import vectors { vec3 }
import ./poses { Point, Pose, Rotation }

pub fn second(n: Int) -> Moment { Moment.from_seconds(n) }

pub fn shifted(x: F64, y: F64, z: F64) -> Pose { placed(x, y, z, 0.0) }

// Returns a pose that's turned about z.
pub fn placed(x: F64, y: F64, z: F64, degrees: F64) -> Pose {
  Pose {
    turn: Rotation.from_rotation_vector(vec3(0.0, 0.0, degrees.to_radians())),
    at: vec3(x, y, z),
  }
}

// Returns the same pose, with a quaternion of another length.
pub fn scaled(pose: Pose, factor: F64) -> Pose {
  [x, y, z, w] = pose.turn.parts
  Pose { ..pose, turn: Rotation { parts: [x * factor, y * factor, z * factor, w * factor] } }
}

// What a test generates in place of a pose, since most floats don't make one.
pub data Seed { at: [i8; 3], spin: [i8; 3] }

pub fn Seed.pose(self) -> Pose {
  Pose { turn: Rotation.from_rotation_vector(vector(@spin) / 7.0), at: vector(@at) / 3.0 }
}

pub fn vector(parts: [i8; 3]) -> Point { vec3(F64(parts[0]), F64(parts[1]), F64(parts[2])) }

pub fn is_near(a: Point, b: Point, tolerance: F64 = 1e-10) -> Bool { (a - b).length() <= tolerance }

pub fn has_same_bits(a: Pose, b: Pose) -> Bool { poses.is_identical(a, b) }

// Two poses are alike if they take the origin and the tip of each axis to the same places.
pub fn is_alike(a: Pose, b: Pose, tolerance: F64 = 1e-10) -> Bool {
  [vec3(0.0, 0.0, 0.0), vec3(1.0, 0.0, 0.0), vec3(0.0, 1.0, 0.0), vec3(0.0, 0.0, 1.0)].all(
    point => is_near(a.transform_point(point), b.transform_point(point), tolerance)
  )
}
