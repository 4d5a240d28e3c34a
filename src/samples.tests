// Short ways for tests to write months, and the values that are made of them.
import format
import time { YearMonth }
import ./casefile { Casefile }
import ./decisions { NewGround }
import ./grounds { AwardMonth, Ground, Lag, Link }
import ./periods { Period, Rate }

// Counts from January 2026, which is month 1.
pub fn month(number: Int) -> YearMonth {
  YearMonth { year: 2026, month: 1 }.plus_months(number - 1) else panic("there's no such month")
}

pub fn period(from: Int, through: Int) -> Period {
  Period { from: month(from), through: month(through) }
}

pub fn rate(from: Int, through: Int, kroner: Int) -> Rate {
  Rate { from: month(from), through: month(through), kroner }
}

pub fn ground(decision_id: Int, from: Int, through: Int, lag: Lag = 0) -> Ground {
  Ground { decision_id, from: month(from), through: month(through), lag }
}

pub fn quoting(version: Int, relied_on: Ground) -> NewGround {
  NewGround { ground: format.Flat(relied_on), version }
}

pub fn award_month(decision_id: Int, number: Int) -> AwardMonth {
  AwardMonth { decision_id, month: month(number) }
}

pub fn link(source: (Int, Int), target: (Int, Int)) -> Link {
  Link { source: award_month(source.0, source.1), target: award_month(target.0, target.1) }
}

// Four decisions of 100 kroner for months 1 to 3. The second and third rely on the first, and the
// fourth relies on both of them.
pub fn diamond(reopened: [(Int, Int)]) -> Casefile {
  var kroner = Map<AwardMonth, Int>()
  for id in 1..=4 {
    for number in 1..=3 { kroner[award_month(id, number)] = 100 }
  }

  Casefile(
    kroner,
    [
      link((3, 2), (4, 3)),
      link((2, 1), (4, 1)),
      link((1, 1), (3, 2)),
      link((1, 1), (2, 1)),
      link((1, 2), (2, 2)),
    ],
    Set.of(reopened.map(((id, number)) => award_month(id, number))),
  )
}
