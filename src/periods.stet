// Clients speak of periods, and the rules speak of single months. This converts between the two.
import error
import json { Json }
import time { YearMonth }

// Both ends are included, here and in every other type that has `from` and `through`.
pub data Period is Json { from: YearMonth, through: YearMonth }

// The whole kroner for each month of a period. A deduction is negative.
pub data Rate is Json { from: YearMonth, through: YearMonth, kroner: Int }

// A hundred years, which bounds the work that one request can ask for.
const max_months = 1200

// Returns the kroner for each month. Fails with 400 unless the rates name some months, each once.
pub fn by_month(rates: [Rate]) -> Map<YearMonth, Int> {
  error.check(not rates.is_empty(), "an award needs at least one period", code: "empty_award")
  var amounts = Map<YearMonth, Int>()
  for rate in rates {
    error.check(rate.from <= rate.through, "a period ends before it begins", code: "bad_period")
    for month in rate.from.through(rate.through) {
      error.check(not amounts.has(month), "two of the award's periods overlap", code: "overlap")
      error.check(
        amounts.size < max_months,
        "an award can have up to {max_months} months",
        code: "too_long",
      )
      amounts[month] = rate.kroner
    }
  }

  amounts
}

// Returns the fewest rates that give these amounts, earliest first.
pub fn as_rates(amounts: Map<YearMonth, Int>) -> List<Rate> {
  var rates = List<Rate>()
  for month in amounts.keys().sorted() {
    kroner = amounts[month]
    if edit rates.last() is some(last)
        and last.kroner == kroner
        and last.through.months_until(month) == 1 {
      last.through = month
    } else {
      rates.push(Rate { from: month, through: month, kroner })
    }
  }

  rates
}

// Returns the fewest periods that cover these months, which may repeat and be in any order.
pub fn covering(months: [YearMonth]) -> List<Period> {
  as_rates(Map.of(months, month => (month, 0)))
    .map(rate => Period { from: rate.from, through: rate.through })
}
