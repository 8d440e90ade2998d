// Compares the package with a slow model, which is written from the spec. The model keeps a flat
// list of what it was told and works in 4 by 4 matrices, so it shares no arithmetic with the
// package.
import posetree { Answer, Link, Point, Pose, Tree }
import vectors { vec3 }
import extra/space
import ../helpers { Seed, is_near, scaled, second }

type Matrix = space.Mat4<F64>

// A fixed link has no time.
data Fact { frame: Text, parent: Text, time: Int?, pose: Pose }

type Model { facts: List<Fact> = [], forgotten: List<Fact> = [], names: Set<Text> = Set() }

fn Model.facts_of(self, frame: Str) -> List<Fact> { @facts.filter(fact => fact.frame == frame) }

// Returns the frame, its parent, and so on up to its root.
fn Model.lineage(self, frame: Str) -> List<Text> {
  var names: List<Text> = [frame]
  if @facts_of(frame).first() is some(fact) { names.append(@lineage(fact.parent)) }
  names
}

fn Model.tell(edit self, fact: Fact) -> Bool {
  if @lineage(fact.parent).has(fact.frame) { return false }
  for known in @facts_of(fact.frame) {
    if known.parent != fact.parent or (known.time is none) != (fact.time is none) { return false }
    if fact.time is not none and known.time == fact.time and known.pose != fact.pose {
      return false
    }
  }

  for lost in @forgotten.filter(lost => lost.frame == fact.frame) {
    if fact.time is some(time) and lost.time is some(later) and time <= later { return false }
  }

  @facts.retain(known => known.frame != fact.frame or known.time != fact.time)
  @facts.push(fact)
  @names.extend([fact.frame, fact.parent])
  true
}

fn Model.forget_before(edit self, cutoff: Int) {
  stale = @facts.filter(
    fact => @facts_of(fact.frame).any(
      other => fact.time is some(time) and other.time is some(later) and time < later <= cutoff
    )
  )

  @facts.retain(fact => not stale.has(fact))
  @forgotten.append(stale)
}

// Returns the matrix of a frame's link, or none if that moment is outside its history.
fn Model.link_at(self, frame: Str, time: Int) -> Matrix? {
  facts = @facts_of(frame)
  if facts.first_where(fact => fact.time is none or fact.time == time) is some(fact) {
    return matrix(fact.pose)
  }

  timed = facts.filter_map(fact => fact.time.map(at => (at, matrix(fact.pose))))
  (start_time, start) = try timed.filter(((at, _)) => at < time).max_by(((at, _)) => at)
  (end_time, end) = try timed.filter(((at, _)) => at > time).min_by(((at, _)) => at)
  fraction = F64(time - start_time) / F64(end_time - start_time)
  start.times(exponential(logarithm(inverse(start).times(end)) * fraction))
}

fn matrix(pose: Pose) -> Matrix {
  [x, y, z, w] = pose.turn.parts
  scaled(pose, 1.0 / (x * x + y * y + z * z + w * w).sqrt()).to_affine().to_mat4()
}

fn inverse(m: Matrix) -> Matrix { m.inverse() else panic("a rigid motion can be undone") }

fn exponential(m: Matrix) -> Matrix {
  var sum = Matrix.identity(), term = Matrix.identity()
  for n in 1..40 {
    term = term.times(m) / F64(n)
    sum += term
  }

  sum
}

// The textbook logarithm of a rigid motion, which is the twist that generates it.
fn logarithm(m: Matrix) -> Matrix {
  [x, y, z, shift] = m.columns
  skew = vec3(y[2] - z[1], z[0] - x[2], x[1] - y[0]) / 2.0
  angle = skew.length().atan2((x[0] + y[1] + z[2] - 1.0) / 2.0)
  w = skew.normalize_or_zero() * angle
  t = vec3(shift[0], shift[1], shift[2])
  bend = if angle < 1e-4 {
    1.0 / 12.0
  } else {
    (1.0 - angle / 2.0 / (angle / 2.0).tan()) / (angle * angle)
  }

  v = t - w.cross(t) / 2.0 + w.cross(w.cross(t)) * bend
  Matrix {
    columns: [
      [0.0, w.z, -w.y, 0.0],
      [-w.z, 0.0, w.x, 0.0],
      [w.y, -w.x, 0.0, 0.0],
      [v.x, v.y, v.z, 0.0],
    ],
  }
}

data Path { ancestor: Text, up: List<Text>, down: List<Text> }

fn Model.path(self, source: Str, target: Str) -> Path? {
  if not @names.has(source) or not @names.has(target) { return none }
  above_source = @lineage(source)
  above_target = @lineage(target)
  Path {
    ancestor: try above_source.first_where(name => above_target.has(name)),
    up: above_source.filter(name => not above_target.has(name)),
    down: above_target.filter(name => not above_source.has(name)).reversed(),
  }
}

fn Model.transform(self, source: Str, target: Str, time: Int) -> Matrix? {
  path = try @path(source, target)
  var whole = Matrix.identity()
  for frame in path.up { whole = (try @link_at(frame, time)).times(whole) }
  for frame in path.down { whole = inverse(try @link_at(frame, time)).times(whole) }
  whole
}

// With so few names and moments, generated steps often meet.
type Name = a | b | c | d | e | f
type Time = Int where 0 <= it <= 9

// A pose as a sensor gives it, with a quaternion whose length is a little off.
data Reading { seed: Seed, error: i8 }

fn Reading.pose(self) -> Pose { scaled(@seed.pose(), 1.0 + F64(@error) * 7e-6) }

type Step =
  | record(Name, Name, Time, Reading)
  | fix(Name, Name, Reading)
  | detach(Name)
  | forget_before(Time)

fn take_step(edit tree: Tree, edit model: Model, step: Step) {
  match step {
    :record(frame, parent, time, reading) => tell_both(edit tree, edit model, Fact {
      frame: frame.name,
      parent: parent.name,
      time,
      pose: reading.pose(),
    })
    :fix(frame, parent, reading) => tell_both(edit tree, edit model, Fact {
      frame: frame.name,
      parent: parent.name,
      time: none,
      pose: reading.pose(),
    })
    :detach(frame) => {
      expect tree.detach(frame.name) == not model.facts_of(frame.name).is_empty()
      model.facts.retain(fact => fact.frame != frame.name)
      model.forgotten.retain(fact => fact.frame != frame.name)
    }
    :forget_before(time) => {
      tree.forget_before(second(time))
      model.forget_before(time)
    }
  }
}

fn tell_both(edit tree: Tree, edit model: Model, fact: Fact) {
  expect tell(edit tree, fact) == model.tell(fact)
}

fn tell(edit tree: Tree, fact: Fact) -> Bool {
  match fact.time {
    some(time) => tree.record(fact.frame, fact.parent, second(time), fact.pose) catch _ {
      return false
    }
    none => tree.fix(fact.frame, fact.parent, fact.pose) catch _ { return false }
  }

  true
}

fn moves_points_as(expected: Matrix, convert: fn(Point) -> Point) -> Bool {
  [vec3(0.0, 0.0, 0.0), vec3(9.0, 0.0, 0.0), vec3(0.0, 9.0, 0.0), vec3(0.0, 0.0, 9.0)].all(
    point => is_near(convert(point), expected.transform_point(point), 1e-6)
  )
}

fn compare_lookup(tree: Tree, model: Model, source: Str, target: Str, time: Int) {
  expected = model.transform(source, target, time)
  answer = tree.lookup(source, target, second(time)) catch e {
    expect expected is none
    match e {
      :unknown_frame(name) =>
        expect (name == source or name == target) and not model.names.has(name)
      :disconnected(ends) => {
        expect ends.source_root == model.lineage(source).last()
        expect ends.target_root == model.lineage(target).last()
        expect ends.source_root != ends.target_root
      }
      :outside_history(miss) => {
        path = model.path(source, target) else panic("the model has no such route")
        upward = path.up + path.down.reversed()
        expect miss.link.frame == upward.first_where(frame => model.link_at(frame, time) is none)
        expect miss.link.parent == model.lineage(miss.link.frame)[1]
        expect not tree.span(source, target).has(second(time))

        times = model.facts_of(miss.link.frame).filter_map(fact => fact.time.map(second))
        expect miss.first == times.min() and miss.last == times.max() and miss.time == second(time)
      }
      :overflow => expect false
    }

    return
  }

  path = model.path(source, target) else panic("the model has no such route")
  expect expected is some(whole) and moves_points_as(whole, point => answer.convert(point))
  expect answer.ancestor == path.ancestor
  expect answer.links
    == (path.up + path.down).map(frame => Link { frame, parent: model.lineage(frame)[1] })
  expect answer.span.has(second(time)) and answer.span == tree.span(source, target)
}

fn compare_crossing(tree: Tree, model: Model, ends: [Name; 3], times: [Time; 2]) {
  [source, anchor, target] = ends
  there = model.transform(source.name, anchor.name, times[0])
  back = model.transform(target.name, anchor.name, times[1])
  crossing = tree.lookup_across(
    source.name,
    second(times[0]),
    target.name,
    second(times[1]),
    anchor.name,
  ) catch _ {
    expect there is none or back is none
    return
  }

  expect there is some(first)
    and back is some(last)
    and moves_points_as(inverse(last).times(first), point => crossing.convert(point))
  expect crossing.source_to_anchor == tree.lookup(source.name, anchor.name, second(times[0]))
  expect crossing.anchor_to_target == tree.lookup(anchor.name, target.name, second(times[1]))
}

fn compare_lookups(tree: Tree, model: Model, time: Int) {
  expect Set.of(tree.names()) == model.names
  for source in Name.all {
    for target in Name.all { compare_lookup(tree, model, source.name, target.name, time) }
  }
}

test "any steps leave the tree agreeing with the model" (steps: List<Step>, time: Time) {
  var tree = Tree.new(), model = Model {}
  for step in steps { take_step(edit tree, edit model, step) }
  compare_lookups(tree, model, time)
}

// Random steps seldom build a deep tree whose histories overlap, so this one is given one to fill.
test "a tree of moving links agrees with the model" (
  parents: [u8; 5],
  samples: [[(Time, Reading); 4]; 5],
  ends: [Name; 3],
  times: [Time; 2],
) {
  var tree = Tree.new(), model = Model {}
  for i, frame in Name.all[1..] {
    parent = Name.all[i - Int(parents[i]) % (i + 1)]
    for k, (time, reading) in samples[i] {
      // The first two samples go near the ends of time, so that most lookups are answered.
      at = match k {
        0 => time / 5
        1 => 9 - time / 5
        else => time
      }

      take_step(edit tree, edit model, :record(frame, parent, at, reading))
    }
  }

  compare_lookups(tree, model, times[0])
  compare_crossing(tree, model, ends, times)
}
