import ./samples { mold_of, remote_json }

test "a runner, its gate and its cavity are one branch" {
  branches = of(mold_of(remote_json))
  expect branches.map(branch => branch.channels) == [[0], [1], [2], [3, 4], [5, 6], [7, 8], [9, 10]]
  expect branches.map(branch => branch.cavity) == [none, none, none, 0, 1, 2, 3]
  expect branches[..3].map(branch => (branch.first_child, branch.end_child))
    == [(1, 3), (3, 5), (5, 7)]
  expect branches[3..].all(branch => branch.first_child == branch.end_child)
}
