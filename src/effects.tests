import ./periods { by_month }
import ./samples { award_month, diamond, month, rate }

test "only a month whose amount differs reopens others, and only those that relied on it" {
  effect = of_new_amounts(diamond([]), 1, by_month([rate(1, 1, 150), rate(2, 3, 100)]))
  expect effect.changes == Map.of_pairs([(month(1), Change { before: 100, after: 150 })])
  expect effect.reopened == Set.of([award_month(2, 1), award_month(3, 2)])
}

test "a change to a month that nothing relied on reopens nothing" {
  expect of_new_amounts(diamond([]), 1, by_month([rate(3, 3, 0)])).reopened.is_empty()
}

test "new amounts have to differ, and be for the decision's own months" {
  expect of_new_amounts(diamond([]), 1, by_month([rate(1, 3, 100)])) fails :nothing_changed
  expect of_new_amounts(diamond([]), 1, by_month([rate(3, 4, 150)])) fails :unknown_month
}
