// Tests of the server as a whole. Each feature's own tests are beside its module.
import server/scenarios { anonymous }
import ./office { admin, hire, test_keys, with_server }

with scenarios
with Keys, KeyChecks = test_keys()

test "only the admin hands out tokens, and a new token ends the last one" {
  with_server(() => {
    kari = hire("kari", "reviewer")
    expect kari.get("/cases").status() == 200 and anonymous().get("/cases").status() == 401
    expect kari.post("/accounts", `{"name":"ola","role":"admin"}`).status() == 403
    expect kari.post("/accounts/2/token", "").status() == 403
    expect admin().post("/accounts/2/token", "").status() == 201
    expect kari.get("/cases").status() == 401
  })
}
