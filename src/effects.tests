import ./periods { by_month }
import ./samples { award_month, diamond, ground, month, rate }

test "only a month whose amount differs reopens others, and only those that relied on it" {
  effect = of_new_amounts(diamond([]), 1, by_month([rate(1, 1, 150), rate(2, 3, 100)]))
  expect effect.changes == Map.of_pairs([(month(1), Change { before: 100, after: 150 })])
  expect effect.reopened == Set.of([award_month(2, 1), award_month(3, 2)])
}

test "an appeal sets the months that already have its amounts, and a review doesn't" {
  (case, amounts) = (diamond([(1, 1)]), by_month([rate(1, 1, 150), rate(2, 2, 100)]))
  review = of_review(case, 1, :amended(amounts))
  expect review.unchanged.is_empty()
  expect of_appeal(case, 1, amounts) == Effect { ..review, unchanged: by_month([rate(2, 2, 100)]) }
}

test "a change to a month that nothing relied on reopens nothing" {
  expect of_new_amounts(diamond([]), 1, by_month([rate(3, 3, 0)])).reopened.is_empty()
}

test "new amounts have to differ, and be for the decision's own months" {
  expect of_new_amounts(diamond([]), 1, by_month([rate(1, 3, 100)])) fails :nothing_changed
  expect of_new_amounts(diamond([]), 1, by_month([rate(3, 4, 150)])) fails :unknown_month
}

test "a confirmed decision passes nothing on, and an amended one only what changed" {
  case = diamond([(2, 1), (2, 2)])
  expect of_review(case, 2, :confirmed) == Effect { changes: Map(), reopened: Set() }
  expect of_review(case, 2, :amended(by_month([rate(2, 2, 50)]))).reopened.is_empty()
  expect of_review(case, 2, :amended(by_month([rate(1, 1, 50)]))).reopened
    == Set.of([award_month(4, 1)])
}

test "a review waits for its grounds, however far up the reopened month is" {
  expect of_review(diamond([each((1, 1), (3, 2)), (4, 2)]), 4, :confirmed) fails :grounds_unsettled
}

test "a review is of reopened months, though it may repeat the amounts of others" {
  case = diamond([(2, 1)])
  expect of_review(case, 3, :confirmed) fails :not_reopened
  expect of_review(case, 2, :amended(by_month([rate(1, 2, 50)]))) fails :month_not_reopened
  expect of_review(case, 2, :amended(by_month([rate(1, 1, 50), rate(2, 3, 100)]))).changes.size == 1
}

test "a correction reopens a month only for a link that it adds, to a month that has changed" {
  // The second decision's first month keeps its link, its second loses one, and its third gains
  // one.
  relied_on = [ground(1, 1, 1), ground(3, 1, 2, lag: 1)]
  changed = Set.of([award_month(1, 1), award_month(1, 2), award_month(3, 2)])
  expect of_correction(diamond([]), 2, relied_on, changed)
    == Effect { changes: Map(), reopened: Set.of([award_month(2, 3)]) }
  expect of_correction(diamond([]), 2, [], changed).reopened.is_empty()
}

test "a correction has to change a link, however its grounds are split or repeated" {
  relied_on = [ground(1, 2, 2), ground(1, 1, each(1, 2))]
  expect of_correction(diamond([]), 2, relied_on, Set()) fails :same_links
  expect of_correction(diamond([]), 1, [], Set()) fails :same_links
}

test "a correction closes no circle, even through months that aren't linked" {
  expect of_correction(
    diamond([]),
    1,
    [ground(each(1, 2, 4), 2, 2, lag: 1)],
    Set(),
  ) fails :circular_grounds
}
