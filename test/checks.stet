// What the scripts on memory and time share.
import posetree { Pose, Rotation, Tree }
import unix { Process }
import vectors { vec3 }

pub fn at(time: Duration) -> Moment { Moment.epoch() + time }

pub fn shifted(x: F64, y: F64 = 0.0, z: F64 = 0.0) -> Pose {
  Pose { turn: Rotation.identity(), at: vec3(x, y, z) }
}

pub fn check(is_right: Bool, what: Str) {
  if not is_right { panic("{what} is wrong") }
}

pub fn check_place(tree: Tree, frame: Str, within: Str, time: Duration, place: Pose) {
  found = tree.lookup(frame, within, at(time)).transform
  check((found.at - place.at).length() < 1e-6, "{frame}'s place in {within}")
}

pub fn add_zones(edit tree: Tree) {
  for n in 0..2 { tree.fix("zone {n}", "world", shifted(F64(n))) }
}

// The peak is that of the whole process so far, so the scenes with the lowest limits go first.
pub fn check_memory(what: Str, megabytes: Int) {
  :ok(_, _, peak) = Process.resource_usage() else panic("memory can't be measured")
  Console.print("{what}: a peak of {peak / 1_000_000} MB")
  if peak >= megabytes * 1_000_000 { panic("{what} should take under {megabytes} MB") }
}

fn processor_time() -> Duration {
  :ok(user, system, _) = Process.resource_usage() else panic("time can't be measured")
  (user + system) * 1us
}

// This counts the processor's time, so that other work on the machine doesn't fail it.
pub fn check_time<E>(what: Str, work: fn() fails E) fails E {
  start = processor_time()
  work()
  elapsed = processor_time() - start
  Console.print("{what}: {elapsed}")
  if elapsed > 10s { panic("{what} should take a few seconds at most") }
}
