fn frame_needing(take needs: List<Position>) -> Frame {
  Frame { fragment_count: 1, needs, ready_at: 0, due_at: 100 }
}

test "a chain has the frame itself and all that it depends on, however indirectly" {
  needs: List<List<Position>> = [[], [0], [0], [1], [], [3, 4]]
  group = Group(0, :rally, needs.map(each => frame_needing(each)))
  expect group.chains[0][..6] == [true, false, false, false, false, false]
  expect group.chains[2][..6] == [true, false, true, false, false, false]
  expect group.chains[5][..6] == [true, true, false, true, true, true]
}
