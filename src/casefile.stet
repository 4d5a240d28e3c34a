// One case as the rules see it, month by month.
import ./grounds { AwardMonth, Link }
import ./ordering { Circle, Places, Reliances }

pub type Casefile {
  pub readonly kroner: Map<AwardMonth, Int>,
  pub readonly links: List<Link>,
  // The months that relied on one that has changed, and haven't been reviewed since.
  pub readonly reopened: Set<AwardMonth>,
  // These leave out a decision with no link or reopened month, which can't affect the others'
  // order.
  reliances: Reliances,
  places: Places,
}
  claim are_reliances_of(@reliances, @links)
  claim every id: Int { @places.has(id) == @reliances.has(id) }
  claim ordering.has_grounds_first(@reliances, @places)
  claim ordering.has_lowest_first(@reliances, @places)
  claim every month in @reopened { @places.has(month.decision_id) }
  // So the links form no circle.
  claim every link in @links {
    ordering.precedes(@places, link.source.decision_id, link.target.decision_id)
  }
  // So the links into a month come before the links out of it, and one pass can follow them all.
  claim every later in 0..@links.size {
    every earlier in 0..later {
      not ordering.precedes(
        @places,
        @links[later].target.decision_id,
        @links[earlier].target.decision_id,
      )
    }
  }

pub fn Casefile.new(
  take kroner: Map<AwardMonth, Int>,
  links: [Link],
  take reopened: Set<AwardMonth>,
) -> Casefile fails Circle {
  claim if succeeds { result.kroner == kroner and result.reopened == reopened }
  claim if succeeds {
    every link: Link { result.links.has(link) == links.has(link) }
  }

  claim if fails Circle(circle) { is_circle(circle.ids, links) }

  reliances = reliances_of(reopened.map(month => month.decision_id), links)
  places = ordering.places_of(reliances)
  in_order = links.sorted_by(link => places[link.target.decision_id])
  Casefile { kroner, links: in_order, reopened, reliances, places }
}

// Each of these decisions relies on one of them, in any month.
pub spec fn is_circle(ids: [Int], links: [Link]) -> Bool {
  not ids.is_empty() and every id in ids {
    any link in links {
      link.target.decision_id == id and ids.has(link.source.decision_id)
    }
  }
}

pub fn check_for_circle(links: [Link]) fails Circle {
  claim if succeeds {
    every ids: List<Int> { not is_circle(ids, links) }
  }

  claim if fails Circle(circle) { is_circle(circle.ids, links) }

  places = ordering.places_of(reliances_of([], links))
  prove every ids: List<Int> { not is_circle(ids, links) } by {
    order_rules_out_circle(places, links, ids)
  }
}

proof fn order_rules_out_circle(places: Places, links: [Link], ids: [Int]) {
  require every link in links {
    ordering.precedes(places, link.source.decision_id, link.target.decision_id)
  }

  claim not is_circle(ids, links)

  // The first of them relies on none of them.
  if ids.min_by(id => places.get(id) else 0) is some(first) {
    prove ids.has(first)
    prove every id in ids { not ordering.precedes(places, id, first) }
  }
}

spec fn are_reliances_of(reliances: Reliances, links: [Link]) -> Bool {
  every id: Int {
    every ground: Int {
      ordering.has_pair(reliances, id, ground) == any link in links {
        link.target.decision_id == id and link.source.decision_id == ground
      }
    }
  }
}

// It has an entry for each of these ids, and for both ends of each link.
fn reliances_of(ids: [Int], links: [Link]) -> Reliances {
  claim are_reliances_of(result, links)
  claim every id in ids { result.has(id) }
  claim every link in links { result.has(link.source.decision_id) }

  var reliances = Map.of(ids, id => (id, Set<Int>()))
  for at, link in links {
    invariant are_reliances_of(reliances, links[..at])
    invariant every id in ids { reliances.has(id) }
    invariant every done in links[..at] { reliances.has(done.source.decision_id) }

    _ = reliances.get_or_insert(link.source.decision_id, Set())
    reliances.get_or_insert(link.target.decision_id, Set()).add(link.source.decision_id)
  }

  reliances
}

pub spec fn Casefile.precedes(self, first_id: Int, second_id: Int) -> Bool {
  ordering.precedes(@places, first_id, second_id)
}

pub fn Casefile.in_order(self, ids: Set<Int>) -> List<Int> {
  claim every id: Int { result.has(id) == ids.has(id) }
  claim every later in 0..result.size {
    every earlier in 0..later { @precedes(result[earlier], result[later]) }
  }

  placed = ids.keys().map(id => (@places[id], id)).sorted_by(each => each.0)
  prove every each in placed { @places.get(each.1) == each.0 }
  prove every later in 0..placed.size {
    every earlier in 0..later { placed[earlier].1 != placed[later].1 }
  }

  prove every id, place in @places {
    every other, other_place in @places { other == id or other_place != place }
  }

  placed.map(each => each.1)
}

pub spec fn Casefile.has_grounds_of(self, other: Casefile) -> Bool {
  identical(@links, other.links) and identical(@places, other.places)
}

pub spec fn Casefile.is_after_confirming(self, earlier: Casefile, ids: [Int]) -> Bool {
  @has_grounds_of(earlier) and every month: AwardMonth {
    @reopened.has(month) == (earlier.reopened.has(month) and not ids.has(month.decision_id))
  }
}

// The case as it would be if these decisions' reopened months were settled with no change.
pub fn Casefile.after_confirming(self, ids: [Int]) -> Casefile {
  claim result.is_after_confirming(self, ids)

  left = @reopened.keys().filter(month => not ids.has(month.decision_id))
  Casefile { ..self, reopened: Set.of(left) }
}

// A review may still change a month that's reopened, or that relied on one through any chain.
pub spec fn Casefile.is_unsettled(self, month: AwardMonth) -> Bool {
  decreases @places.get(month.decision_id) else 0

  @reopened.has(month) or any link in @links { link.target == month and @is_unsettled(link.source) }
}

// Whether a month is unsettled depends only on its own decision and those before it.
pub proof fn later_months_are_ignored(
  case: Casefile,
  other: Casefile,
  limit: Int,
  month: AwardMonth,
) {
  require case.has_grounds_of(other) and case.precedes(month.decision_id, limit)
  require every each: AwardMonth {
    if case.precedes(each.decision_id, limit) {
      case.reopened.has(each) == other.reopened.has(each)
    }
  }

  claim case.is_unsettled(month) == other.is_unsettled(month)
  decreases case.places.get(month.decision_id) else 0

  prove every link in case.links {
    if link.target == month {
      case.is_unsettled(link.source) == other.is_unsettled(link.source)
    }
  } by {
    if link.target == month { later_months_are_ignored(case, other, limit, link.source) }
  }
}

pub spec fn Casefile.is_ready_for_review(self, decision_id: Int) -> Bool {
  (any month in @reopened { month.decision_id == decision_id }) and every link in @links {
    if link.target.decision_id == decision_id { not @is_unsettled(link.source) }
  }
}

// Returns the links along which a change may still come.
pub fn Casefile.unsettled_links(self) -> List<Link> {
  claim every link: Link {
    result.has(link) == (@links.has(link) and @is_unsettled(link.source))
  }

  var unsettled = copy @reopened
  for at, link in @links {
    invariant every month: AwardMonth {
      unsettled.has(month)
        == (@reopened.has(month)
          or any done in @links[..at] { done.target == month and @is_unsettled(done.source) })
    }

    if unsettled.has(link.source) { unsettled.add(link.target) }
  }

  @links.filter(link => unsettled.has(link.source))
}
