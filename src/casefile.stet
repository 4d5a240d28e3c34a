// One case as the rules see it, month by month.
import ./grounds { AwardMonth, Link }

pub type Casefile {
  pub readonly kroner: Map<AwardMonth, Int>,
  pub readonly links: List<Link>,
  // The months that relied on one that has changed, and haven't been reviewed since.
  pub readonly reopened: Set<AwardMonth>,
}
  // So the links into a month come before the links out of it, and one pass can follow them all.
  claim every later in 0..@links.size {
    every earlier in 0..later {
      @links[earlier].target.decision_id <= @links[later].target.decision_id
    }
  }

pub fn Casefile.new(
  take kroner: Map<AwardMonth, Int>,
  links: [Link],
  take reopened: Set<AwardMonth>,
) -> Casefile {
  claim result.kroner == kroner and result.reopened == reopened
  claim every link: Link { result.links.has(link) == links.has(link) }

  Casefile { kroner, links: links.sorted_by(link => link.target.decision_id), reopened }
}

// A review may still change a month that's reopened, or that relied on one through any chain.
pub spec fn Casefile.is_unsettled(self, month: AwardMonth) -> Bool {
  decreases month.decision_id - Int.min_value()

  @reopened.has(month) or any link in @links { link.target == month and @is_unsettled(link.source) }
}

pub spec fn Casefile.is_ready_for_review(self, decision_id: Int) -> Bool {
  (any month in @reopened { month.decision_id == decision_id }) and every link in @links {
    if link.target.decision_id == decision_id { not @is_unsettled(link.source) }
  }
}

// Returns the links along which a change may still come.
pub fn Casefile.unsettled_links(self) -> List<Link> {
  claim every link: Link {
    result.has(link) == (@links.has(link) and @is_unsettled(link.source))
  }

  var unsettled = copy @reopened
  for at, link in @links {
    invariant every month: AwardMonth {
      unsettled.has(month)
        == (@reopened.has(month)
          or any done in @links[..at] { done.target == month and @is_unsettled(done.source) })
    }

    if unsettled.has(link.source) { unsettled.add(link.target) }
  }

  @links.filter(link => unsettled.has(link.source))
}
