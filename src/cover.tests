const nothing = [false; 3]
const everything = [true; 3]

test "one file of a need is enough, and a file that meets none goes" {
  expect choose([[0, 1]], nothing, nothing) == [false, true, false]
  expect choose([], nothing, everything) == nothing
}

test "the preferred files are the ones to stay, if they're enough" {
  needs: List<Need> = [[0, 1], [0, 2]]
  expect choose(needs, nothing, [true, false, false]) == [true, false, false]
  expect choose(needs, nothing, [false, true, true]) == [false, true, true]
  expect choose(needs, nothing, [false, true, false]) == [false, true, true]
}

test "a held file stays, and can make others spare" {
  expect choose([[0, 1], [0, 2]], [true, false, false], everything) == [true, false, false]
  expect choose([], everything, nothing) == everything
}
