import ./samples { diamond, link }

expect diamond([]).unsettled_links().is_empty()
expect diamond([(1, 3), (4, 1)]).unsettled_links().is_empty()

// The fourth decision relied on the second, but not on its second month.
expect diamond([(1, 2)]).unsettled_links() == [link((1, 2), (2, 2))]

test "a reopened month is followed down every branch" {
  expect Set.of(diamond([(1, 1)]).unsettled_links()) == Set.of([
    link((1, 1), (2, 1)),
    link((1, 1), (3, 2)),
    link((2, 1), (4, 1)),
    link((3, 2), (4, 3)),
  ])
}

test "no decision relies on itself, whichever months are linked" {
  expect Casefile(Map(), [link((2, 1), (2, 2))], Set()) fails Circle { .. }
  expect Casefile(Map(), [link((1, 1), (2, 1)), link((2, 2), (1, 3))], Set()) fails Circle { .. }
}
