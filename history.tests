import ./test/helpers { Seed, is_alike, microsecond, placed, second, shifted }

// Returns a history whose x at each of those seconds is the square of that second.
fn squares(seconds: [Int]) -> History {
  samples = seconds.map(n => Sample { time: second(n), pose: shifted(F64(n * n), 0.0, 0.0) })
  var history = History.new(samples[0])
  for sample in samples[1..] { expect history.add(sample) }
  history
}

test "a pose is interpolated between its two neighbors, whatever order they came in" {
  history = squares(each([0, 2, 6], [6, 2, 0], [0, 6, 2]))
  expect history.pose_at(second(1)) == shifted(2.0, 0.0, 0.0)
  expect history.pose_at(second(3)) == shifted(12.0, 0.0, 0.0)
}

test "there's no pose even a microsecond outside the history" {
  history = squares([1, 2])
  expect history.pose_at(each(second(1) - 1us, second(2) + 1us)) is none
}

test "a single sample answers for its own moment alone" {
  history = squares([3])
  expect history.pose_at(second(3)) == shifted(9.0, 0.0, 0.0)
  expect history.pose_at(second(3) + each(-1us, 1us)) is none
}

test "a moment can be repeated, but not contradicted" {
  var history = squares([1, 2])
  expect history.add(Sample { time: second(2), pose: shifted(4.0, 0.0, 0.0) })
  expect not history.add(Sample { time: second(2), pose: shifted(4.0, each(1.0, -0.0), 0.0) })
  expect history.samples.items == squares([1, 2]).samples.items
}

test "each pose that was accepted comes back bit for bit" (first: Seed, rest: List<(i8, Seed)>) {
  var accepted: List<Sample> = [Sample { time: second(0), pose: first.pose() }]
  var history = History.new(accepted[0])
  for (n, seed) in rest {
    sample = Sample { time: second(n), pose: seed.pose() }
    if history.add(sample) { accepted.push(sample) }
  }

  for sample in accepted {
    expect poses.is_identical(try history.pose_at(sample.time), sample.pose)
  }
}

test "the ends of time are interpolated to the microsecond" {
  earliest = try Moment.checked_from_micros(-(1 << 59))
  latest = try Moment.checked_from_micros(1 << 59)
  var history = History.new(Sample { time: earliest, pose: shifted(0.0, 0.0, 0.0) })
  expect history.add(Sample { time: latest, pose: placed(0.0, 0.0, 8.0, 90.0) })
  expect is_alike(try history.pose_at(second(0)), placed(0.0, 0.0, 4.0, 45.0))

  expect history.add(Sample { time: latest - 2us, pose: shifted(0.0, 0.0, 6.0) })
  expect is_alike(try history.pose_at(latest - 1us), placed(0.0, 0.0, 7.0, 45.0))
}

type Small = Int where 0 <= it <= 24
type Step = add(Small) | forget_before(Small) | limit(Small)

test "a stretch is the run of moments with a pose, however the history came about" (
  first: Small,
  steps: List<Step>,
) {
  var history = History.new(Sample { time: microsecond(first), pose: shifted(0.0, 0.0, 0.0) }, 2us)
  for step in steps {
    match step {
      :add(n) => {
        time = microsecond(n)
        if history.last_forgotten is some(last) and time <= last { continue }
        expect history.add(Sample { time, pose: shifted(0.0, 0.0, 0.0) })
      }
      :forget_before(n) => history.forget_before(microsecond(n / 2))
      :limit(n) => history.set_gap_limit(GapLimit.of(n / 4 * 1us))
    }
  }

  for sample in history.samples.items {
    var start = sample.time, end = sample.time
    while history.pose_at(start - 1us) is not none { start -= 1us }
    while history.pose_at(end + 1us) is not none { end += 1us }
    expect history.stretch(sample.time.micros()) == (start, end)
  }
}
