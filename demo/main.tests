import system { FakeLog, FakeStdout }

// The cart follows a circle of radius 4 at 15 degrees a second, and the arm turns as fast from 2s
// on.
test "the demo's numbers are those that the geometry gives" {
  var stdout = FakeStdout.new()
  code = with Console = edit stdout, Log = FakeLog.new() { main() }
  expect code == 0

  printed = stdout.out.utf8_lossy()
  expect printed.contains(
    each(
      "at 2s it's at (2.00, 0.54, 0.00)",
      "in the world, that's (3.46, 4.50, 1.00)",
      "at 6s, it's at (0.50, 0.54, 1.00)",
      "the sensor in the cart: (0.13, 0.48, 1.00)",
      "is 1s after the history of cart -> world",
      "world would be its own ancestor",
      "at 2s it's at (3.00, 0.00, 1.00), by box -> table",
      "at 6s it's at (3.00, 2.00, 1.00), by box -> gripper",
      "at 20s it's at (2.00, 5.00, 1.00), by box -> table",
      "it can be found in the world: always",
      "it was last handed over at 1970-01-01T00:00:12.000Z",
    )
  )
}
