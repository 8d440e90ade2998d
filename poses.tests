import vectors { vec3 }
import ./test/helpers { Seed, is_alike, is_near, placed, scaled, shifted, vector }

test "a rotation has to have a length near 1" {
  expect is_rotation(Rotation { parts: [0.0, 0.0, 0.707, 0.707] })
  expect not is_rotation(Rotation {
    parts: [0.0, 0.0, 0.0, each(0.0, 0.998, 1.002, 1e200, F64.nan())],
  })
}

test "composing applies the inner pose first" {
  both = compose(placed(1.0, 0.0, 0.0, 90.0), shifted(2.0, 0.0, 0.0))
  expect is_near(apply(both, vec3(0.0, 0.0, 5.0)), vec3(1.0, 2.0, 5.0))
}

test "relative undoes compose" (outer: Seed, inner: Seed) {
  expect is_alike(relative(compose(outer.pose(), inner.pose()), outer.pose()), inner.pose())
}

test "a rotation whose length is a little off stretches nothing" (
  a: Seed,
  b: Seed,
  point: [i8; 3],
) {
  long = scaled(a.pose(), 1.0009)
  short = scaled(b.pose(), 0.9991)
  expect is_near(apply(long, vector(point)), a.pose().transform_point(vector(point)))
  expect is_alike(compose(long, short), a.pose().times(b.pose()))
  expect is_alike(relative(long, short), b.pose().inverse().times(a.pose()))
  expect is_alike(screw(long, short, 0.3), screw(a.pose(), b.pose(), 0.3))
}

test "a cart that drives a quarter circle stays on the circle" {
  halfway = screw(placed(1.0, 0.0, 0.0, 0.0), placed(0.0, 1.0, 0.0, 90.0), 0.5)
  expect is_alike(halfway, placed(0.5.sqrt(), 0.5.sqrt(), 0.0, 45.0))
}

test "without a turn, the motion is a straight line" {
  expect screw(shifted(1.0, 2.0, 3.0), shifted(5.0, 2.0, -1.0), 0.25) == shifted(2.0, 2.0, 2.0)
}

test "the turn goes the shorter way, whatever the quaternion's sign" {
  end = scaled(placed(0.0, 0.0, 0.0, -170.0), each(1.0, -1.0))
  expect is_alike(screw(placed(0.0, 0.0, 0.0, 170.0), end, 0.5), placed(0.0, 0.0, 0.0, 180.0))
}

test "an exact half turn follows one of its two half circles" {
  end = Pose { turn: Rotation { parts: [0.0, 0.0, 1.0, 0.0] }, at: vec3(-1.0, 0.0, 0.0) }
  expect is_alike(screw(shifted(1.0, 0.0, 0.0), end, 0.5), placed(0.0, 1.0, 0.0, 90.0))
}

// Returns where `start` gets to by turning `angle` about a line through `center`, and sliding
// `slide` along it. That's the definition of a screw motion.
fn screwed(start: Pose, center: Point, axis: Point, angle: F64, slide: F64) -> Pose {
  turn = Rotation.from_rotation_vector(axis * angle)
  Pose { turn: turn.times(start.turn), at: center + turn.rotate(start.at - center) + axis * slide }
}

test "any screw motion is recovered from its ends" (start: Seed, line: Seed, slide: i8, step: u8) {
  axis = vector(line.spin).normalize() else vec3(0.0, 0.0, 1.0)
  center = vector(line.at)
  fraction = F64(step) / 255.0
  for angle in [0.0, 1e-200, 1e-16, 1e-12, 1e-8, 1e-4, 0.1, 1.0, 3.0, 3.141592] {
    end = screwed(start.pose(), center, axis, angle, F64(slide))
    expected = screwed(start.pose(), center, axis, angle * fraction, F64(slide) * fraction)
    expect is_alike(screw(start.pose(), end, fraction), expected, 1e-11)
  }
}

// The test above turns about lines that are close by, where a tiny turn moves almost nothing.
test "a long, gentle bend isn't taken for a straight line" {
  angle = each(1e-14, 1e-11, 1e-8, 1e-5)
  end = Pose {
    turn: Rotation.from_rotation_vector(vec3(0.0, 0.0, angle)),
    at: vec3(1000.0, 0.0, 0.0),
  }

  // This is how far an arc's middle is from its chord.
  bulge = 500.0 * (angle / 4.0).tan()
  expect screw(Pose.identity(), end, 0.5).at.y.is_near(-bulge, bulge * 1e-9)
}

test "map coordinates in the millions keep their detail" {
  halfway = screw(placed(5e6 + 1.0, 4e6, 0.0, 0.0), placed(5e6, 4e6 + 1.0, 0.0, 90.0), 0.5)
  expect is_alike(halfway, placed(5e6 + 0.5.sqrt(), 4e6 + 0.5.sqrt(), 0.0, 45.0), 2e-9)

  seen = relative(placed(5e6, 4e6 + 1.0, 0.0, 90.0), placed(5e6, 4e6, 0.0, 90.0))
  expect is_alike(seen, shifted(1.0, 0.0, 0.0), 1e-15)
}
