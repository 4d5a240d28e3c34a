// Clients speak of periods, and the rules speak of single months. This converts between the two.
import error
import json { Json }
import time { YearMonth }

// Both ends are included, here and in every other type that has `from` and `through`.
pub data Period is Json { from: YearMonth, through: YearMonth }

// The whole kroner for each month of a period. A deduction is negative.
pub data Rate is Json { from: YearMonth, through: YearMonth, kroner: Int }

spec fn Rate.covers(self, month: YearMonth) -> Bool { @from <= month <= @through }

// The rates and the amounts name the same months, with the same kroner.
pub spec fn agree(rates: [Rate], amounts: Map<YearMonth, Int>) -> Bool {
  every month: YearMonth {
    amounts.has(month) == (any rate in rates { rate.covers(month) }) and every rate in rates {
      if rate.covers(month) { amounts.get(month) == rate.kroner }
    }
  }
}

// Each rate has some months, and no two share one.
spec fn are_apart(rates: [Rate]) -> Bool {
  every at, rate in rates {
    rate.from <= rate.through
      and every other in rates[..at] { other.through < rate.from or rate.through < other.from }
  }
}

spec fn month_count(rates: [Rate]) -> Int {
  rates.sum(rate => rate.from.months_until(rate.through) + 1)
}

pub spec fn include(periods: [Period], month: YearMonth) -> Bool {
  any period in periods { period.from <= month <= period.through }
}

// A hundred years, which bounds the work that one request can ask for.
const max_months = 1200

// Returns the kroner for each month. Fails with 400 unless the rates name some months, each once.
pub fn by_month(rates: [Rate]) -> Map<YearMonth, Int> {
  claim succeeds == (are_apart(rates) and not rates.is_empty() and month_count(rates) <= 1200)
  claim if succeeds { agree(rates, result) }

  error.check(not rates.is_empty(), "an award needs at least one period", code: "empty_award")
  var amounts = Map<YearMonth, Int>()
  for at, rate in rates {
    invariant agree(rates[..at], amounts)
    invariant are_apart(rates[..at])
    invariant amounts.size == month_count(rates[..at]) and amounts.size <= max_months

    error.check(rate.from <= rate.through, "a period ends before it begins", code: "bad_period")
    spec earlier = amounts
    for offset in 0..rate.from.months_until(rate.through) + 1 {
      invariant amounts.size == earlier.size + offset and amounts.size <= max_months
      invariant every each: YearMonth {
        if 0 <= rate.from.months_until(each) < offset {
          not earlier.has(each) and amounts.get(each) == rate.kroner
        } else {
          amounts.get(each) == earlier.get(each)
        }
      }

      month = rate.from.plus_months(offset) else panic("a period lies within the calendar")
      error.check(not amounts.has(month), "two of the award's periods overlap", code: "overlap")
      error.check(
        amounts.size < max_months,
        "an award can have up to {max_months} months",
        code: "too_long",
      )
      amounts[month] = rate.kroner
    }

    prove every each: YearMonth {
      if rate.covers(each) {
        not earlier.has(each) and amounts.get(each) == rate.kroner
      } else {
        amounts.get(each) == earlier.get(each)
      }
    }

    prove every other in rates[..at] { earlier.has(other.from) and not other.covers(rate.from) }
  }

  amounts
}

// Returns the fewest rates that give these amounts, earliest first.
pub fn as_rates(amounts: Map<YearMonth, Int>) -> List<Rate> {
  claim agree(result, amounts)
  claim are_apart(result)

  var rates = List<Rate>()
  months = amounts.keys().sorted()
  for at, month in months {
    invariant are_apart(rates)
    invariant every rate in rates { at > 0 and rate.through <= months[at - 1] }
    invariant every done in months[..at] {
      any rate in rates { rate.covers(done) }
    }

    prove if at > 0 { months[at - 1] < month }
    kroner = amounts[month]
    if edit rates.last() is some(last)
        and last.kroner == kroner
        and last.through.months_until(month) == 1 {
      last.through = month
    } else {
      rates.push(Rate { from: month, through: month, kroner })
    }
  }

  rates
}

// Returns the fewest periods that cover these months, which may repeat and be in any order.
pub fn covering(months: [YearMonth]) -> List<Period> {
  claim every month: YearMonth { include(result, month) == months.has(month) }

  as_rates(Map.of(months, month => (month, 0)))
    .map(rate => Period { from: rate.from, through: rate.through })
}
