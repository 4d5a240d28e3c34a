import ./samples { award_month, diamond, link }

test "the listed decisions that have reopened months are confirmed in the queue's order" {
  expect in_turn(diamond([(1, 1), (4, 2), (3, 1)]), [4, 3, 2, 1]) == [1, 3, 4]

  links = [link((2, 1), (1, 1))]
  case = Casefile(Map(), links, Set.of([1, 2].map(id => award_month(id, 1))))
  expect in_turn(case, [1, 2]) == [2, 1]
}

test "each listed decision has to be in the queue, and one has to have reopened months" {
  case = diamond([(2, 1)])
  expect in_turn(case, [2, 3, 1]) fails :not_queued(1)
  expect in_turn(case, [4]) fails :none_reopened
  expect in_turn(case, []) fails :none_reopened
}

test "a decision isn't confirmed ahead of one that's left out, however far up that is" {
  expect in_turn(diamond([(2, 1), (3, 2), (4, 2)]), [2, 4]) fails :still_waiting(1)
  expect in_turn(diamond([(1, 1), (4, 2)]), [2, 3, 4]) fails :still_waiting(2)
  expect in_turn(diamond([(1, 1), (2, 1), (3, 2)]), [3, 2]) fails :still_waiting(0)
}

test "a list may leave out a ground that's only at risk, or whose other months are reopened" {
  expect in_turn(diamond([(1, 1), (4, 2)]), [4, 1]) == [1, 4]
  expect in_turn(diamond([(2, 2), (4, 1)]), [4]) == [4]
}

test "a listed decision that's only at risk may go on waiting" {
  expect in_turn(diamond([(2, 1), (3, 2)]), [4, 2]) == [2]
}
