import ./samples { diamond }

fn readiness(reopened: [(Int, Int)]) -> List<(Int, Bool)> {
  items(diamond(reopened)).map(item => (item.decision_id, item.is_ready()))
}

expect readiness([]).is_empty()
expect readiness([(1, 1)]) == [(1, true), (2, false), (3, false), (4, false)]
expect readiness([(3, 2), (2, 1)]) == [(2, true), (3, true), (4, false)]

test "a reopened decision waits for a ground that may yet be reopened" {
  expect readiness([(4, 2), (1, 1)]).last() == (4, false)
}

test "a decision doesn't wait for months that it never relied on" {
  expect readiness([(4, 1), (2, 2)]) == [(2, true), (4, true)]
}
