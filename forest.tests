fn forest_of(parents: [Size?]) -> Forest {
  var forest = Forest.new()
  for parent in parents { forest.add_under(parent) }
  forest
}

fn Forest.add_under(edit self, parent: Size?) {
  @add()
  if parent is some(above) {
    @attach(@timelines.size - 1, Term { start: earliest, parent: above })
  }
}

// 0 has the children 1 and 5. 1 has 2 and 4, and 2 has 3. 6 stands alone.
fn sample() -> Forest { forest_of([none, 0, 1, 2, 1, 0, none]) }

test "a route turns around at the nearest common ancestor" {
  expect sample().route(3, 4, 0) == Route { ancestor: 1, from_source: [3, 2], from_target: [4] }
  expect sample().route(5, 2, 0) == Route { ancestor: 0, from_source: [5], from_target: [2, 1] }
}

test "either end can be the ancestor, or both" {
  expect sample().route(3, 1, 0) == Route { ancestor: 1, from_source: [3, 2], from_target: [] }
  expect sample().route(1, 3, 0) == Route { ancestor: 1, from_source: [], from_target: [3, 2] }
  expect sample().route(2, 2, 0) == Route { ancestor: 2, from_source: [], from_target: [] }
}

test "nodes under different roots have no route" {
  expect sample().route(3, 6, 0) is none and sample().route(6, 0, 0) is none
  expect sample().root(3, 0) == 0 and sample().root(6, 0) == 6
}

test "two branches of any lengths meet where they part, however much is above" {
  above = each(0, 1, 20)
  lengths = [each(0..10), each(0..10)]
  var forest = forest_of([none]), ends = List<Size>()
  for node in 0..above { forest.add_under(node) }
  for length in lengths {
    var end = above
    for _ in 0..length {
      forest.add_under(end)
      end = forest.timelines.size - 1
    }

    ends.push(end)
  }

  expect forest.route(ends[0], ends[1], 0) is some(route)
    and route.ancestor == above
    and [route.from_source.size, route.from_target.size] == lengths
}
