// What a client is told when the rules refuse an appeal, a review or a correction.
import error
import ./effects { Refusal }

pub fn as_error(refusal: Refusal) -> error.Error {
  match refusal {
    :grounds_unsettled =>
      error.conflict("a ground has to be reviewed first", code: "grounds_unsettled")
    :not_reopened => error.conflict("the decision has no reopened months", code: "not_reopened")
    :month_not_reopened =>
      error.conflict("only reopened months can be amended", code: "month_not_reopened")
    :unknown_month =>
      error.bad_request("a month isn't in the decision's award", code: "unknown_month")
    :nothing_changed =>
      error.conflict("the award already has those amounts", code: "nothing_changed")
    :wrong_overrides => error.conflict(
      "overrides has to name exactly the appeals that set the changed months",
      code: "wrong_overrides",
    )
    :circular_grounds =>
      error.conflict("the decision would rely on itself", code: "circular_grounds")
    :same_links =>
      error.conflict("the decision already relies on just those months", code: "nothing_changed")
  }
}
