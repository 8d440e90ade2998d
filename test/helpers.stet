// The helpers that every test and script shares.
//
// This folder, test/, has the scripts: whole programs that `stet test --scripts` builds and runs,
// mostly to measure time and memory. The folder tests/ has the ordinary tests that use the package
// from outside. A script can't import a .tests file, so this is a plain module.
import posetree { Answer, LookupError, Point, Pose, Rotation, Tree }
import vectors { vec3 }

pub fn at(time: Duration) -> Moment { Moment.epoch() + time }
pub fn second(n: Int) -> Moment { at(n * 1s) }
pub fn millisecond(n: Int) -> Moment { at(n * 1ms) }
pub fn microsecond(n: Int) -> Moment { at(n * 1us) }

pub fn shifted(x: F64, y: F64 = 0.0, z: F64 = 0.0) -> Pose {
  Pose { turn: Rotation.identity(), at: vec3(x, y, z) }
}

// Returns a pose that's turned about z.
pub fn placed(x: F64, y: F64, z: F64, degrees: F64) -> Pose {
  Pose {
    turn: Rotation.from_rotation_vector(vec3(0.0, 0.0, degrees.to_radians())),
    at: vec3(x, y, z),
  }
}

// Returns the same pose, with a quaternion of another length.
pub fn scaled(pose: Pose, factor: F64) -> Pose {
  [x, y, z, w] = pose.turn.parts
  Pose { ..pose, turn: Rotation { parts: [x * factor, y * factor, z * factor, w * factor] } }
}

// What a test generates in place of a pose, since most floats don't make one.
pub data Seed { at: [i8; 3], spin: [i8; 3] }

pub fn Seed.pose(self) -> Pose {
  Pose { turn: Rotation.from_rotation_vector(vector(@spin) / 7.0), at: vector(@at) / 3.0 }
}

pub fn vector(parts: [i8; 3]) -> Point { vec3(F64(parts[0]), F64(parts[1]), F64(parts[2])) }

pub fn is_near(a: Point, b: Point, tolerance: F64 = 1e-10) -> Bool { (a - b).length() <= tolerance }

pub fn has_same_bits(a: Pose, b: Pose) -> Bool { bits(a) == bits(b) }

fn bits(pose: Pose) -> List<u64> {
  [x, y, z, w] = pose.turn.parts
  [x, y, z, w, pose.at.x, pose.at.y, pose.at.z].map(part => part.bits())
}

// Two poses are alike if they take the origin and the tip of each axis to the same places.
pub fn is_alike(a: Pose, b: Pose, tolerance: F64 = 1e-10) -> Bool {
  [vec3(0.0, 0.0, 0.0), vec3(1.0, 0.0, 0.0), vec3(0.0, 1.0, 0.0), vec3(0.0, 0.0, 1.0)].all(
    point => is_near(a.transform_point(point), b.transform_point(point), tolerance)
  )
}

pub fn is_at(tree: Tree, frame: Str, within: Str, time: Moment, pose: Pose) -> Bool {
  is_alike(tree.lookup(frame, within, time).transform, pose)
}

pub fn route(answer: Answer) -> Text { answer.links.map(link => "{link}").join(", ") }

// Returns why a lookup is refused, or none if it's answered.
pub fn refusal(tree: Tree, source: Str, target: Str, time: Moment) -> LookupError? {
  _ = tree.lookup(source, target, time) catch e { return e }
  none
}
