test "a node comes after those that it needs" {
  expect Dependencies.new([[2], [], [1, 3], []]).order() == [1, 3, 2, 0]
}

test "a node that the starts don't lead to comes last, and doesn't bring its needs forward" {
  dependencies = Dependencies.new([[2], [], [], [1, 2]])
  expect dependencies.order() == [2, 0, 1, 3]
  expect dependencies.put_first([3], dependencies.order()) == [1, 2, 3, 0]
}

test "a cycle is given in order, without the nodes that only lead to it" {
  expect Dependencies.new([[1], [3], [1], [2]]).order() fails Cycle { nodes: [1, 3, 2] }
}

test "the check of a cycle turns down what isn't one" {
  dependencies = Dependencies.new([[1], [2], [0]])
  expect dependencies.has_ring([1, 2, 0])
  expect not dependencies.has_ring(each(List<Size>(), [0], [0, 1], [0, 2, 1], [0, 1, 2, 3]))
}

test "a search leaves no marks to mislead the next" {
  dependencies = Dependencies.new([[], [0], [0], [1, 2]])
  var is_marked = List.filled(4, false)
  expect dependencies.reachable([3], edit is_marked) == [3, 1, 2, 0]
  expect dependencies.reachable([2], edit is_marked) == [2, 0]
}
