// Checks that a span takes seconds at most, when its routes are long and there are many of them.
import posetree { Span, Tree }
import ./checks { at, check, check_time, shifted }

fn check_span(tree: Tree, frame: Str, other: Str, span: Span) {
  check(tree.span(frame, other) == span and tree.span(other, frame) == span, "a span")
}

fn keyframes() {
  var tree = Tree.new()
  tree.fix("key 0", "world", shifted(0.0))
  tree.record("robot", "key 0", at(0s), shifted(0.0))
  for n in 1..=100_000 {
    tree.record("robot", "key {n - 1}", at(n * 1s), shifted(1.0))
    tree.fix("key {n}", "key {n - 1}", shifted(1.0))
    tree.hand_over("robot", "key {n}", at(n * 1s), :moving)
  }

  whole = Span.between(at(0s), at(100_000s))
  check_time("keyframes", () => check_span(tree, "robot", "world", whole))
  check_time("keyframes, from halfway", () => check_span(tree, "robot", "key 50000", whole))

  check(tree.detach("key 0"), "detaching")
  for time in [10s, 90_000s] { tree.record("key 0", "world", at(time), shifted(0.0)) }
  check_time("keyframes with a moving start", () => {
    check_span(tree, "robot", "world", :between(at(10s), at(90_000s)))
    check_span(tree, "robot", "key 0", whole)
  })
}

fn main() { keyframes() }
