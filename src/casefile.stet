// One case as the rules see it, month by month.
import ./grounds { AwardMonth, Link }

pub type Casefile {
  pub readonly kroner: Map<AwardMonth, Int>,
  pub readonly links: List<Link>,
  // The months that relied on one that has changed, and haven't been reviewed since.
  pub readonly reopened: Set<AwardMonth>,
}

pub fn Casefile.new(
  take kroner: Map<AwardMonth, Int>,
  take links: List<Link>,
  take reopened: Set<AwardMonth>,
) -> Casefile {
  claim result.kroner == kroner and result.reopened == reopened
  claim every link: Link { result.links.has(link) == links.has(link) }

  Casefile { kroner, links, reopened }
}
