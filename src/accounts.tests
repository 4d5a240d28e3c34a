import keys
import server/scenarios { TestClient, anonymous }
import ./office { admin, hire, test_keys, with_server, with_token }

with scenarios
with Keys, keys.KeyChecks = test_keys()

test "an account needs a known role, and a name of 1 to 100 characters" {
  with_server(() => {
    for (name, role, status) in [
      ("Ø".repeat(100), "reviewer", 201),
      ("Ø".repeat(101), "reviewer", 400),
      ("Ø".repeat(0), "reviewer", 400),
      ("Ø".repeat(1), "judge", 400),
    ] {
      body = json.object().put("name", name).put("role", role).finish()
      expect admin().post("/accounts", body).status() == status
    }

    expect admin().post("/accounts/99/token", "").status() == 404
  })
}

test "only the admin hands out tokens, and a new token ends the last one" {
  with_server(() => {
    kari = hire("kari", "reviewer")
    expect kari.get("/cases").status() == 200 and anonymous().get("/cases").status() == 401
    expect kari.post("/accounts", `{"name":"ola","role":"admin"}`).status() == 403
    expect kari.post("/accounts/2/token", "").status() == 403
    expect admin().post("/accounts/2/token", "").status() == 201
    expect kari.get("/cases").status() == 401
  })
}

test "the first admin is issued no token, since that couldn't end ADMIN_TOKEN" {
  with_server(() => {
    refused = admin().post("/accounts/1/token", "")
    expect refused.status() == 409 and refused.text_at("code") == "token_is_a_setting"
  })
}

test "an account of any kind has one token that works, which is its newest" {
  with_server(() => {
    // In order of their ids.
    owners = [admin(), hire("kari", "caseworker"), hire("ola", "reviewer"), hire("per", "admin")]
    issuer = hire("berit", "admin")
    for at, owner in owners {
      var holders: List<TestClient> = [owner]
      for _ in 0..2 {
        reply = issuer.post("/accounts/{at + 1}/token", "")
        if reply.status() == 201 { holders.push(with_token("holder", reply.text_at("token"))) }
        expect holders.map(holder => holder.get("/cases").status())
          == List.filled(holders.size - 1, 401) + [200]
      }

      expect at == 0 or holders.size == 3
    }
  })
}

test "a token is issued anew each time, even under one key" {
  with_server(() => {
    _ = hire("kari", "caseworker")
    retrying = admin().with_header("idempotency-key", "k")
    tokens = List.filled_by(2, _ => retrying.post("/accounts/2/token", "").text_at("token"))
    expect tokens.map(token => with_token("kari", token).get("/cases").status()) == [401, 200]
  })
}
