// Compares the package with a slow model, which is written from the spec. The model keeps a flat
// list of links, tries every moment in turn and works in 4 by 4 matrices, so it shares no
// arithmetic with the package.
import posetree { Dropout, HandoverReason, Link, LinkKind, Miss, Point, Pose, Span, Tree }
import vectors { vec3 }
import extra/space
import ../test/helpers { Seed, has_same_bits, is_near, microsecond, scaled }

type Matrix = space.Mat4<F64>

// The model's times are microseconds, so that there's no moment between two of them. Nothing
// changes beyond these two.
const dawn = -1
const dusk = 10

// A fixed link has no time.
data Fact { frame: Text, parent: Text, time: Int?, pose: Pose }

// A handover's pose wasn't given.
data Entry { time: Int?, matrix: Matrix, given: Pose? }

// A link, which is in force from `first` to `last`.
data ModelLink {
  frame: Text,
  parent: Text,
  first: Int = dawn,
  last: Int = dusk,
  entries: List<Entry>,
  forgotten_times: List<Int> = [],
}

fn ModelLink.times(self) -> List<Int> { @entries.filter_map(entry => entry.time) }
fn ModelLink.moves(self) -> Bool { not @times().is_empty() }
fn ModelLink.names(self) -> Link { Link { frame: @frame, parent: @parent } }

fn ModelLink.serves(self, time: Int) -> Bool {
  @first <= time <= @last and @matrix_at(time) is not none
}

type Model {
  links: List<ModelLink> = [],
  forgotten_links: List<ModelLink> = [],
  names: Set<Text> = Set(),
  limits: Map<Text, Int> = Map(),
}

fn Model.links_of(self, frame: Str) -> List<ModelLink> {
  @links.filter(link => link.frame == frame)
}

fn Model.find(self, frame: Str, time: Int) -> Int? {
  @links.find_where(link => link.frame == frame and link.first <= time <= link.last)
}

// Returns the frame, its parent, and so on up to its root, or else around a loop for a while.
fn Model.lineage(self, frame: Str, time: Int) -> List<Text> {
  var names: List<Text> = [frame]
  while names.size <= @names.size and @find(names[names.size - 1], time) is some(at) {
    names.push(@links[at].parent)
  }

  names
}

// The second test is for the rule in NOTES.md on forgotten links.
fn Model.has_loop(self) -> Bool {
  for time in dawn..=dusk {
    if @names.any(name => @lineage(name, time)[1..].has(name)) { return true }
    for link in @forgotten_links {
      if link.moves() and time <= link.last and @lineage(link.parent, time).has(link.frame) {
        return true
      }
    }
  }

  false
}

// Adds a link in place of the frame's latest, unless that makes a loop.
fn Model.add(edit self, link: ModelLink) -> Bool {
  var changed = copy self
  if @find(link.frame, dusk) is some(at) { changed.links[at].last = link.first - 1 }
  changed.links.push(link)
  changed.names.extend([link.frame, link.parent])
  if changed.has_loop() { return false }
  self = changed
  true
}

fn Model.tell(edit self, fact: Fact) -> Bool {
  entry = Entry { time: fact.time, matrix: matrix(fact.pose), given: fact.pose }
  if @links_of(fact.frame).is_empty() {
    return @add(ModelLink { frame: fact.frame, parent: fact.parent, entries: [entry] })
  }

  at = @find(fact.frame, fact.time else dusk) else return false
  edit link = @links[at]
  if link.parent != fact.parent or link.moves() != (fact.time is not none) { return false }
  if fact.time is some(time) {
    if link.entries.any(other => other.time == time and other.given != fact.pose) { return false }
    if link.forgotten_times.any(later => time <= later) { return false }
  }

  link.entries.retain(other => other.time != fact.time)
  link.entries.push(entry)
  true
}

// Returns why the handover is refused, given the frame's pose in its new parent.
fn Model.hand_over(
  edit self,
  frame: Str,
  parent: Str,
  time: Int,
  kind: LinkKind,
  pose: Matrix,
) -> HandoverReason? {
  links = @links_of(frame)
  if links.map(link => link.first - 1).max() is some(last) and time <= last {
    return :not_after_handover(microsecond(last))
  }

  if links.flat_map(link => link.times()).max() is some(last) and time < last {
    return :before_pose(microsecond(last))
  }

  entry = Entry { time: if kind is :moving { time } else { none }, matrix: pose, given: none }
  first = if links.is_empty() { dawn } else { time + 1 }
  if @add(ModelLink { frame, parent, first, entries: [entry] }) { none } else { :cycle }
}

fn Model.forget_before(edit self, cutoff: Int) {
  @forgotten_links.append(@links.filter(link => link.last < cutoff))
  @links.retain(link => link.last >= cutoff)
  for edit link in @links {
    times = link.times()
    stale = times.filter(time => times.any(later => time < later <= cutoff))
    link.entries.retain(entry => not (entry.time is some(time) and stale.has(time)))
    link.forgotten_times.append(stale)
  }
}

// Returns the matrix of a link, or none if that moment is outside its history.
fn ModelLink.matrix_at(self, time: Int) -> Matrix? {
  if @entries.first_where(entry => entry.time is none or entry.time == time) is some(entry) {
    return entry.matrix
  }

  timed = @entries.filter_map(entry => entry.time.map(at => (at, entry.matrix)))
  (start_time, start) = try timed.filter(((at, _)) => at < time).max_by(((at, _)) => at)
  (end_time, end) = try timed.filter(((at, _)) => at > time).min_by(((at, _)) => at)
  fraction = F64(time - start_time) / F64(end_time - start_time)
  start.times(exponential(logarithm(inverse(start).times(end)) * fraction))
}

fn matrix(pose: Pose) -> Matrix {
  [x, y, z, w] = pose.turn.parts
  scaled(pose, 1.0 / (x * x + y * y + z * z + w * w).sqrt()).to_affine().to_mat4()
}

fn inverse(m: Matrix) -> Matrix { m.inverse() else panic("a rigid motion can be undone") }

fn exponential(m: Matrix) -> Matrix {
  var sum = Matrix.identity(), term = Matrix.identity()
  for n in 1..40 {
    term = term.times(m) / F64(n)
    sum += term
  }

  sum
}

// The textbook logarithm of a rigid motion, which is the twist that generates it.
fn logarithm(m: Matrix) -> Matrix {
  [x, y, z, shift] = m.columns
  skew = vec3(y[2] - z[1], z[0] - x[2], x[1] - y[0]) / 2.0
  angle = skew.length().atan2((x[0] + y[1] + z[2] - 1.0) / 2.0)
  w = skew.normalize_or_zero() * angle
  t = vec3(shift[0], shift[1], shift[2])
  bend = if angle < 1e-4 {
    1.0 / 12.0
  } else {
    (1.0 - angle / 2.0 / (angle / 2.0).tan()) / (angle * angle)
  }

  v = t - w.cross(t) / 2.0 + w.cross(w.cross(t)) * bend
  Matrix {
    columns: [
      [0.0, w.z, -w.y, 0.0],
      [-w.z, 0.0, w.x, 0.0],
      [w.y, -w.x, 0.0, 0.0],
      [v.x, v.y, v.z, 0.0],
    ],
  }
}

data Path { ancestor: Text, up: List<ModelLink>, down: List<ModelLink> }

fn Model.path(self, source: Str, target: Str, time: Int) -> Path? {
  if not @names.has(source) or not @names.has(target) { return none }
  above_source = @lineage(source, time)
  above_target = @lineage(target, time)
  Path {
    ancestor: try above_source.first_where(name => above_target.has(name)),
    up: @links_at(above_source.filter(name => not above_target.has(name)), time),
    down: @links_at(above_target.filter(name => not above_source.has(name)), time).reversed(),
  }
}

fn Model.links_at(self, frames: [Text], time: Int) -> List<ModelLink> {
  frames.map(frame => @links[@find(frame, time) else panic("it has a parent then")])
}

// At a pose's own moment, that pose is the nearest on both sides.
fn Model.dropout(self, link: ModelLink, time: Int) -> Dropout? {
  limit = try @limits.get(link.frame)
  start = try link.times().filter(at => at <= time).max()
  end = try link.times().filter(at => at >= time).min()
  if end - start <= limit { return none }

  Dropout {
    link: link.names(),
    time: microsecond(time),
    start: microsecond(start),
    end: microsecond(end),
    limit: limit * 1us,
  }
}

fn Model.answers(self, link: ModelLink, time: Int) -> Bool {
  link.serves(time) and @dropout(link, time) is none
}

fn Model.serves(self, path: Path, time: Int) -> Bool {
  (path.up + path.down).all(link => @answers(link, time))
}

fn Model.first_to_fail(self, path: Path, time: Int) -> ModelLink? {
  (path.up + path.down.reversed()).first_where(link => not @answers(link, time))
}

fn Model.transform(self, source: Str, target: Str, time: Int) -> Matrix? {
  path = try @path(source, target, time)
  if (path.up + path.down).any(link => @dropout(link, time) is not none) { return none }

  var whole = Matrix.identity()
  for link in path.up { whole = (try link.matrix_at(time)).times(whole) }
  for link in path.down { whole = inverse(try link.matrix_at(time)).times(whole) }
  whole
}

// Returns the frame's oldest link, if the one for that time has been forgotten.
fn Model.successor(self, frame: Str, time: Int) -> ModelLink? {
  if @find(frame, time) is not none { none } else { @links_of(frame).min_by(link => link.first) }
}

fn Model.root(self, frame: Str, time: Int) -> Text {
  @lineage(frame, time).last() else panic("a lineage starts with its frame")
}

// Returns the last run of times that pass the test.
fn latest_stretch(passes: fn(Int) -> Bool) -> Span {
  var last = dusk
  while last >= dawn and not passes(last) { last -= 1 }
  if last < dawn { return :empty }

  var first = last
  while first > dawn and passes(first - 1) { first -= 1 }
  match (first == dawn, last == dusk) {
    (true, true) => :always
    (true, false) => :until(microsecond(last))
    (false, true) => :since(microsecond(first))
    (false, false) => :between(microsecond(first), microsecond(last))
  }
}

// Returns the run of times that pass the test and includes that one.
fn stretch_around(time: Int, passes: fn(Int) -> Bool) -> Span {
  var last = time
  while last < dusk and passes(last + 1) { last += 1 }
  latest_stretch(at => at <= last and passes(at))
}

// With so few names and moments, generated steps often meet.
type Name = a | b | c | d | e | f
type Time = Int where 0 <= it <= 9
type Limit = Int where -1 <= it <= 5

// A pose as a sensor gives it, with a quaternion whose length is a little off.
data Reading { seed: Seed, error: i8 }

fn Reading.pose(self) -> Pose { scaled(@seed.pose(), 1.0 + F64(@error) * 7e-6) }

type Step =
  | record(Name, Name, Time, Reading)
  | fix(Name, Name, Reading)
  | hand_over(Name, Name, Time, LinkKind)
  | detach(Name)
  | forget_before(Time)
  | set_gap_limit(Name, Limit?)

fn take_step(edit tree: Tree, edit model: Model, step: Step) {
  match step {
    :record(frame, parent, time, reading) => tell_both(edit tree, edit model, Fact {
      frame: frame.name,
      parent: parent.name,
      time,
      pose: reading.pose(),
    })
    :fix(frame, parent, reading) => tell_both(edit tree, edit model, Fact {
      frame: frame.name,
      parent: parent.name,
      time: none,
      pose: reading.pose(),
    })
    :hand_over(frame, parent, time, kind) =>
      hand_both_over(edit tree, edit model, frame.name, parent.name, time, kind)
    :detach(frame) => {
      expect tree.detach(frame.name) == not model.links_of(frame.name).is_empty()
      model.links.retain(link => link.frame != frame.name)
      model.forgotten_links.retain(link => link.frame != frame.name)
    }
    :forget_before(time) => {
      tree.forget_before(microsecond(time))
      model.forget_before(time)
    }
    :set_gap_limit(frame, limit) => limit_both(edit tree, edit model, frame.name, limit)
  }
}

fn limit_both(edit tree: Tree, edit model: Model, frame: Str, limit: Limit?) {
  duration = limit.map(n => n * 1us)
  if limit is some(n) and n <= 0 {
    expect tree.set_gap_limit(frame, duration) fails :not_positive(_)
  } else if not model.names.has(frame) {
    expect tree.set_gap_limit(frame, duration) fails :unknown_frame(_)
  } else {
    tree.set_gap_limit(frame, duration)
    if limit is some(n) { model.limits[frame] = n } else { _ = model.limits.swap_remove(frame) }
  }
}

fn hand_both_over(
  edit tree: Tree,
  edit model: Model,
  frame: Str,
  parent: Str,
  time: Int,
  kind: LinkKind,
) {
  pose = model.transform(frame, parent, time) else {
    expect tree.hand_over(frame, parent, microsecond(time), kind) fails error
      and error.reason is :no_lookup(why)
      and tree.lookup(frame, parent, microsecond(time)) fails same
      and why == same
    return
  }

  if model.hand_over(frame, parent, time, kind, pose) is some(reason) {
    expect tree.hand_over(frame, parent, microsecond(time), kind) fails error
      and error.reason == reason
  } else {
    tree.hand_over(frame, parent, microsecond(time), kind)
  }
}

fn tell_both(edit tree: Tree, edit model: Model, fact: Fact) {
  expect tell(edit tree, fact) == model.tell(fact)
}

fn tell(edit tree: Tree, fact: Fact) -> Bool {
  match fact.time {
    some(time) => tree.record(fact.frame, fact.parent, microsecond(time), fact.pose) catch _ {
      return false
    }
    none => tree.fix(fact.frame, fact.parent, fact.pose) catch _ { return false }
  }

  true
}

fn moves_points_as(expected: Matrix, convert: fn(Point) -> Point) -> Bool {
  [vec3(0.0, 0.0, 0.0), vec3(9.0, 0.0, 0.0), vec3(0.0, 9.0, 0.0), vec3(0.0, 0.0, 9.0)].all(
    point => is_near(convert(point), expected.transform_point(point), 1e-6)
  )
}

fn compare_lookup(tree: Tree, model: Model, source: Str, target: Str, time: Int) {
  expected = model.transform(source, target, time)
  answer = tree.lookup(source, target, microsecond(time)) catch e {
    expect expected is none
    match e {
      :unknown_frame(name) =>
        expect (name == source or name == target) and not model.names.has(name)
      :disconnected(ends) => {
        expect ends.source_root == model.root(source, time)
          and ends.target_root == model.root(target, time)
        expect ends.source_root != ends.target_root
        expect model.links_of(ends.source_root).is_empty()
          and model.links_of(ends.target_root).is_empty()
      }
      :outside_history(miss) => compare_miss(model, miss, source, target, time)
      :dropout(dropout) => expect model.path(source, target, time) is some(path)
        and model.first_to_fail(path, time) is some(link)
        and model.dropout(link, time) == dropout
      :overflow => expect false
    }

    return
  }

  path = model.path(source, target, time) else panic("the model has no such route")
  expect expected is some(whole) and moves_points_as(whole, point => answer.convert(point))
  expect answer.ancestor == path.ancestor
  expect answer.links == (path.up + path.down).map(link => link.names())
  expect answer.span.has(microsecond(time))
  expect answer.span == stretch_around(time, at => model.serves(path, at))
}

fn compare_miss(model: Model, miss: Miss, source: Str, target: Str, time: Int) {
  expect miss.time == microsecond(time)
  if model.path(source, target, time) is some(path) {
    expect model.first_to_fail(path, time) is some(link)
      and not link.serves(time)
      and miss.link == link.names()
      and miss.first == link.times().map(microsecond).min()
      and miss.last == link.times().map(microsecond).max()
    return
  }

  link = model.successor(model.root(source, time), time)
    else model.successor(model.root(target, time), time)
    else panic("the model has forgotten no such link")
  expect describes_successor(model, miss, link)
}

// Whether the refusal runs from the first moment that the link answers for to the last.
fn describes_successor(model: Model, miss: Miss, link: ModelLink) -> Bool {
  times = List.filled_by(dusk - dawn + 1, i => dawn + i)
  answered = times.filter(at => model.answers(link, at))
  miss.link == link.names()
    and times.all(
      at => (miss.first <= microsecond(at) <= miss.last)
        == (answered.any(early => early <= at) and answered.any(late => late >= at))
    )
}

fn compare_span(tree: Tree, model: Model, source: Str, target: Str) {
  paths = List.filled_by(dusk - dawn + 1, i => model.path(source, target, dawn + i))
  if paths.any(path => path is not none) {
    expect tree.span(source, target)
      == latest_stretch(at => paths[at - dawn] is some(path) and model.serves(path, at))
  } else if model.names.has(source) and model.names.has(target) {
    expect tree.span(source, target) fails :disconnected(ends)
      and ends.source_root == model.root(source, dusk)
      and ends.target_root == model.root(target, dusk)
  } else {
    expect tree.span(source, target) fails :unknown_frame(_)
  }
}

fn compare_parents(tree: Tree, model: Model, frame: Str, time: Int) {
  expect tree.parent(frame) == model.lineage(frame, dusk).get(1)
  if model.successor(frame, time) is some(link) {
    expect tree.parent_at(frame, microsecond(time)) fails :outside_history(miss)
      and describes_successor(model, miss, link)
  } else {
    expect tree.parent_at(frame, microsecond(time)) == model.lineage(frame, time).get(1)
  }
}

fn compare_crossing(tree: Tree, model: Model, ends: [Name; 3], times: [Time; 2]) {
  [source, anchor, target] = ends
  there = model.transform(source.name, anchor.name, times[0])
  back = model.transform(target.name, anchor.name, times[1])
  crossing = tree.lookup_across(
    source.name,
    microsecond(times[0]),
    target.name,
    microsecond(times[1]),
    anchor.name,
  ) catch _ {
    expect there is none or back is none
    return
  }

  expect there is some(first)
    and back is some(last)
    and moves_points_as(inverse(last).times(first), point => crossing.convert(point))
  expect crossing.source_to_anchor == tree.lookup(source.name, anchor.name, microsecond(times[0]))
  expect crossing.anchor_to_target == tree.lookup(anchor.name, target.name, microsecond(times[1]))
}

fn compare_lookups(tree: Tree, model: Model, time: Int) {
  expect Set.of(tree.names()) == model.names
  for source in Name.all {
    compare_parents(tree, model, source.name, time)
    for target in Name.all {
      compare_lookup(tree, model, source.name, target.name, time)
      compare_span(tree, model, source.name, target.name)
    }
  }
}

test "any steps leave the tree agreeing with the model" (steps: List<Step>, time: Time) {
  var tree = Tree.new(), model = Model {}
  for step in steps { take_step(edit tree, edit model, step) }
  compare_lookups(tree, model, time)
}

// Random steps seldom build a deep tree whose histories overlap, so this one is given one to fill.
test "a tree of moving links agrees with the model" (
  parents: [u8; 5],
  samples: [[(Time, Reading); 4]; 5],
  ends: [Name; 3],
  times: [Time; 2],
) {
  var tree = Tree.new(), model = Model {}
  for i, frame in Name.all[1..] {
    parent = Name.all[i - Int(parents[i]) % (i + 1)]
    for k, (time, reading) in samples[i] {
      // The first two samples go near the ends of time, so that most lookups are answered.
      at = match k {
        0 => time / 5
        1 => 9 - time / 5
        else => time
      }

      take_step(edit tree, edit model, :record(frame, parent, at, reading))
    }
  }

  compare_lookups(tree, model, times[0])
  compare_crossing(tree, model, ends, times)
}

// Random steps seldom make a handover that's accepted, so here the frames start out fixed together.
// Each round hands one over, gives it another pose, and may then take any step at all.
test "frames that are handed around agree with the model" (
  start: [Reading; 5],
  rounds: [(Name, Name, u8, Time, Reading, Step?); 12],
  ends: [Name; 3],
  times: [Time; 2],
) {
  var tree = Tree.new(), model = Model {}
  for i, frame in Name.all[1..] {
    take_step(edit tree, edit model, :fix(frame, Name.all[i / 2], start[i]))
  }

  for i, (frame, parent, dice, time, reading, other) in rounds {
    // The handovers are roughly in time order.
    at = Time.of(i / 2 + Int(dice) % 4) else panic("that's at most 8")
    kind = if dice % 3 == 0 { LinkKind.moving } else { :fixed }
    take_step(edit tree, edit model, :hand_over(frame, parent, at, kind))
    take_step(edit tree, edit model, :record(frame, parent, time, reading))
    if other is some(step) { take_step(edit tree, edit model, step) }
  }

  compare_lookups(tree, model, times[0])
  compare_crossing(tree, model, ends, times)
}

// Random steps seldom put several dropouts on one route, so here each frame of a chain has a limit
// and poses in any order. It may then be handed over, and go on moving.
test "links with dropouts agree with the model, and with a tree that has no limits" (
  frames: [(Limit, [(Time, Reading); 5], Name?); 3],
  steps: [Step?; 3],
  ends: [Name; 3],
  times: [Time; 2],
) {
  var tree = Tree.new(), model = Model {}
  for i, (limit, samples, heir) in frames {
    frame = Name.all[i + 1]
    var parent = Name.all[i]
    for k, (time, reading) in samples {
      if k == 1 {
        take_step(edit tree, edit model, :set_gap_limit(frame, limit))
      }

      if k == 3 and heir is some(name) {
        parent = Name.all[Int(name) % (i + 1)]
        last = max(samples[0].0, max(samples[1].0, samples[2].0))
        take_step(edit tree, edit model, :hand_over(frame, parent, last, :moving))
      }

      take_step(edit tree, edit model, :record(frame, parent, time, reading))
    }
  }

  for step in steps.filter_map(step => step) { take_step(edit tree, edit model, step) }
  compare_lookups(tree, model, times[0])
  compare_crossing(tree, model, ends, times)

  var unlimited = copy tree
  for name in tree.names() { unlimited.set_gap_limit(name, none) }
  for source in tree.names() {
    for target in tree.names() {
      answer = tree.lookup(source, target, microsecond(times[1])) catch _ { continue }
      plain = unlimited.lookup(source, target, microsecond(times[1]))
      expect has_same_bits(answer.transform, plain.transform)
    }
  }
}

// Random steps seldom forget a link whose successor has dropouts.
test "a link that follows a forgotten one agrees with the model" (
  reading: Reading,
  limit: Limit,
  times: [Time; 3],
  cutoff: Time,
) {
  var tree = Tree.new(), model = Model {}
  take_step(edit tree, edit model, :fix(:b, :a, reading))
  take_step(edit tree, edit model, :set_gap_limit(:b, limit))
  take_step(edit tree, edit model, :hand_over(:b, :a, 1, :moving))
  for time in times {
    take_step(edit tree, edit model, :record(:b, :a, time, reading))
  }

  take_step(edit tree, edit model, :forget_before(cutoff))
  compare_lookups(tree, model, 0)
}
