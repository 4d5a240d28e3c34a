// What a decision relied on, as a caseworker records it and as links between single months.
import json { Json }
import sql { Row }
import time { YearMonth }

// One month of one decision.
pub data AwardMonth is Row { decision_id: Int, month: YearMonth }

// `target` relied on `source`.
pub data Link { source: AwardMonth, target: AwardMonth }

pub type Lag = Int where it >= 0

// Some months of another decision. Each was relied on for the month that's `lag` months later.
pub data Ground is Json { decision_id: Int, from: YearMonth, through: YearMonth, lag: Lag = 0 }

pub Ground is Row {
  decision_id as "ground_id"
  from as "first_month"
  through as "last_month"
}

pub spec fn Ground.describes(self, dependent_id: Int, link: Link) -> Bool {
  link.source.decision_id == @decision_id
    and link.target.decision_id == dependent_id
    and @from <= link.source.month <= @through
    and link.source.month.months_until(link.target.month) == @lag
}

const calendar_end = YearMonth { year: 9999, month: 12 }

spec fn Ground.fits_calendar(self) -> Bool {
  @from > @through or @lag <= @through.months_until(calendar_end)
}

// Returns a link for each of the ground's months. Returns none if the lag leads past the end of
// the calendar.
pub fn Ground.links_to(self, dependent_id: Int) -> List<Link>? {
  claim (result is not none) == @fits_calendar()
  claim if result is some(links) {
    every link: Link { links.has(link) == @describes(dependent_id, link) }
  }

  var links = List<Link>()
  for offset in 0..@from.months_until(@through) + 1 {
    invariant offset == 0 or offset - 1 + @lag <= @from.months_until(calendar_end)
    invariant every link: Link {
      links.has(link)
        == (@describes(dependent_id, link) and @from.months_until(link.source.month) < offset)
    }

    month = try @from.plus_months(offset)
    links.push(Link {
      source: AwardMonth { decision_id: @decision_id, month },
      target: AwardMonth { decision_id: dependent_id, month: try month.plus_months(@lag) },
    })
  }

  links
}

pub spec fn describe(relied_on: [Ground], dependent_id: Int, link: Link) -> Bool {
  any ground in relied_on { ground.describes(dependent_id, link) }
}

// Returns the links of grounds that have been checked. A link repeats if the grounds overlap.
pub fn links_of(relied_on: [Ground], dependent_id: Int) -> List<Link> {
  claim every link: Link { result.has(link) == describe(relied_on, dependent_id, link) }

  relied_on.flat_map(
    ground => ground.links_to(dependent_id) else panic("a ground leads to months of an award")
  )
}
