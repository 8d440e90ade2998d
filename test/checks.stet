// What the scripts on memory and time share.
import posetree { Pose, Tree }
import unix { Process }
import ./helpers { at, is_near, shifted }

pub fn check(is_right: Bool, what: Str) {
  if not is_right { panic("{what} is wrong") }
}

pub fn check_position(found: Pose, expected: Pose) {
  check((found.at - expected.at).length() < 1e-6, "a position")
}

pub fn check_place(tree: Tree, frame: Str, within: Str, time: Duration, place: Pose) {
  check_position(tree.lookup(frame, within, at(time)).transform, place)
}

pub fn add_zones(edit tree: Tree) {
  for n in 0..2 { tree.fix("zone {n}", "world", shifted(F64(n))) }
}

// The peak is that of the whole process so far, so the scenes with the lowest limits go first.
pub fn check_memory(what: Str, megabytes: Int) {
  :ok(_, _, peak) = Process.resource_usage() else panic("memory can't be measured")
  Console.print("{what}: a peak of {peak / 1_000_000} MB")
  if peak >= megabytes * 1_000_000 { panic("{what} should take under {megabytes} MB") }
}

fn processor_time() -> Duration {
  :ok(user, system, _) = Process.resource_usage() else panic("time can't be measured")
  (user + system) * 1us
}

// Prints how long some work takes, and how long that is for each of its `count` steps. This counts
// the processor's time, so that other work on the machine doesn't add to it.
pub fn timed<E>(what: Str, count: Int, work: fn() fails E) -> ignorable Duration fails E {
  start = processor_time()
  work()
  elapsed = processor_time() - start
  steps = if count > 1 { " for {count}, or {elapsed.micros() * 1000 / count} ns each" } else { "" }
  Console.print("{what}: {elapsed}{steps}")
  elapsed
}

pub fn check_time<E>(what: Str, work: fn() fails E) fails E {
  if timed(what, 1, work) > 10s { panic("{what} should take a few seconds at most") }
}
