import json
import keys
import server/scenarios
import ./office { Desk, test_keys, with_server }
import ./samples { rate }

with scenarios
with Keys, keys.KeyChecks = test_keys()

test "a ruling needs a reason, of up to 4,000 characters" {
  with_server(() => {
    desk = Desk()
    (pension, supplement, _) = desk.record_chain()
    for (reason, status) in [
      (" ".repeat(3), 400),
      ("Å".repeat(4001), 400),
      ("Å".repeat(4000), 201),
    ] {
      appeal = json.object().put("reason", reason).put("version", 1).put("award", [rate(3, 3, 0)])
      expect desk.reviewer.post("/decisions/{pension}/appeals", appeal.finish()).status() == status
      review = json.object().put("reason", reason).put("version", 2).put("outcome", "confirmed")
      expect desk.reviewer.post("/decisions/{supplement}/reviews", review.finish()).status()
        == status
    }
  })
}
