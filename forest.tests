fn forest_of(parents: [Size?]) -> Forest {
  var forest = Forest.new()
  for parent in parents { forest.add(parent) }
  forest
}

test "a node can't go under itself, its child or its grandchild" {
  var forest = forest_of([none, 0, 1])
  expect not forest.attach(0, each(0, 1, 2))
  expect forest.parents == [none, 0, 1]
}

test "a root can go under a node that was added after it" {
  var forest = forest_of([none, 0, none, 2])
  expect forest.attach(0, 3)
  expect forest.parents == [3, 0, none, 2]
  expect not forest.attach(2, 1)
}
