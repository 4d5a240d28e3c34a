import ./samples { ground, link }

expect ground(1, 11, 12).links_to(2) == [link((1, 11), (2, 11)), link((1, 12), (2, 12))]

test "a lag carries over into the next year" {
  expect ground(1, 10, 11, lag: 2).links_to(2) == [link((1, 10), (2, 12)), link((1, 11), (2, 13))]
}

test "a decision may rely on a later one" {
  expect ground(3, 1, 1).links_to(2) == [link((3, 1), (2, 1))]
}

test "a lag can't lead past the year 9999" {
  expect ground(1, 1, 1, lag: each(12 * 7974, Int.max_value())).links_to(2) is none
  expect ground(1, 1, 1, lag: 12 * 7974 - 1).links_to(2) is some([_])
}
