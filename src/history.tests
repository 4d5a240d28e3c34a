import keys
import server/scenarios { kill, start }
import ./office { Desk, test_keys, with_server }
import ./samples { rate }

with scenarios
with Keys, keys.KeyChecks = test_keys()

test "a case's history says who ruled and why, even after a crash" {
  with_server(() => {
    desk = Desk()
    (pension, supplement, _) = desk.record_chain()
    appeal = desk.appeal(pension, [rate(3, 5, 22_000)])
    review = desk.amend(supplement, [rate(5, 5, 700)])
    other = desk.with_new_case()
    _ = other.appeal(other.record([rate(1, 1, 5)]), [rate(1, 1, 6)])
    kill()
    start([])

    listed = desk.caseworker.get("/cases/1/rulings")
    expect listed.int_at("items.size") == 2
    expect listed.text_at("items.0.reason") == "Medhold i Trygderetten"
    expect listed.text_at("items.1.kind") == "amended" and listed.int_at("items.1.reviewer_id") == 3
    expect desk.caseworker.get("/accounts").json_at("items.2")
      == `{"id":3,"name":"ola","role":"reviewer"}`
    expect desk.caseworker.get("/rulings/1").body == appeal.body
    expect desk.caseworker.get("/rulings/2").body == review.body
    expect desk.caseworker.get("/rulings/4").status() == 404
    expect desk.caseworker.get("/cases/3/rulings").status() == 404
  })
}
