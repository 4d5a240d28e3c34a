import ./samples { month, period, rate }

expect covering([]).is_empty()
expect covering([15, 12, 13, 12].map(month)) == [period(12, 13), period(15, 15)]

expect as_rates(by_month([rate(4, 5, 9), rate(1, 3, 9), rate(6, 6, -2)]))
  == [rate(1, 5, 9), rate(6, 6, -2)]

test "an award names each of its months once" {
  expect by_month([]) fails error.Error { code: "empty_award", .. }
  expect by_month([rate(2, 1, 9)]) fails error.Error { code: "bad_period", .. }
  expect by_month([rate(1, 3, 9), rate(3, 4, 9)]) fails error.Error { code: "overlap", .. }
  expect by_month([rate(1, 1200, 9)]).size == 1200
  expect by_month([rate(1, 1201, 9)]) fails error.Error { code: "too_long", .. }
}

type NearMonth = Int where 10 <= it <= 16
type FewKroner = Int where -1 <= it <= 1

test "amounts are the same after they're written as rates" (
  first: NearMonth,
  others: List<(NearMonth, FewKroner)>,
) {
  var amounts = Map.of_pairs([(month(first), 0)])
  for (number, kroner) in others { amounts[month(number)] = kroner }
  expect by_month(as_rates(amounts)) == amounts
}
