import ./samples { award_month, diamond, link }

fn readiness(reopened: [(Int, Int)]) -> List<(Int, Bool)> {
  items(diamond(reopened)).map(item => (item.decision_id, item.is_ready()))
}

expect readiness([]).is_empty()
expect readiness([(1, 1)]) == [(1, true), (2, false), (3, false), (4, false)]
expect readiness([(3, 2), (2, 1)]) == [(2, true), (3, true), (4, false)]

test "a reopened decision waits for a ground that may yet be reopened" {
  expect readiness([(4, 2), (1, 1)]).last() == (4, false)
}

test "a decision doesn't wait for months that it never relied on" {
  expect readiness([(4, 1), (2, 2)]) == [(2, true), (4, true)]
}

test "a decision is queued after a ground that was recorded later, and so are those below it" {
  links = [link((1, 1), (2, 1)), link((4, 1), (1, 1)), link((3, 1), (4, 1)), link((3, 1), (5, 1))]
  case = Casefile(Map(), links, Set.of([award_month(4, 1), award_month(5, 1)]))
  expect items(case).map(item => (item.decision_id, item.is_ready()))
    == [(4, true), (1, false), (2, false), (5, true)]
}

test "a settled ground counts toward the order, and a decision with no links has its place" {
  case = Casefile(Map(), [link((3, 1), (1, 1))], Set.of([1, 2, 4].map(id => award_month(id, 1))))
  expect items(case).map(item => item.decision_id) == [2, 1, 4]
}
