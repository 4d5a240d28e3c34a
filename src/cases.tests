import keys
import server/scenarios
import ./office { Desk, hire, test_keys, with_server }

with scenarios
with Keys, keys.KeyChecks = test_keys()

test "a case that one caseworker opens is seen by another" {
  with_server(() => {
    (kari, ola) = (hire("kari", "caseworker"), hire("ola", "caseworker"))
    expect kari.post("/cases", `{"title":"Familien Ås"}`).status() == 201
    expect kari.post("/cases", `{"title":" "}`).status() == 400
    expect ola.get("/cases").json_at("items") == `[{"id":1,"title":"Familien Ås"}]`
  })
}

test "a title has up to 200 characters, however many bytes they take" {
  with_server(() => {
    kari = hire("kari", "caseworker")
    for (length, status) in [(200, 201), (201, 400)] {
      body = json.object().put("title", "Ø".repeat(length)).finish()
      expect kari.post("/cases", body).status() == status
    }
  })
}

test "the list of cases takes a limit of 1 to 100, and no cursor or filter that it can't read" {
  with_server(() => {
    kari = hire("kari", "caseworker")
    for query in ["limit=0", "limit=101", "after=x", "under_review=maybe"] {
      expect kari.get("/cases?{query}").status() == 400
    }

    expect kari.get("/cases?limit=100").status() == 200
  })
}

test "a key stands for one request of one account" {
  with_server(() => {
    desk = Desk().with_key("k")
    first = desk.caseworker.post("/cases", `{"title":"A"}`)
    expect first.status() == 201
    reused = desk.caseworker.post("/cases", `{"title":"B"}`)
    expect reused.status() == 409 and reused.text_at("code") == "key_reused"

    other = desk.reviewer.post("/cases", `{"title":"A"}`)
    expect other.status() == 201 and other.int_at("id") != first.int_at("id")
    again = desk.caseworker.post("/cases", `{"title":"A"}`)
    expect again.status() == 201 and again.body == first.body
  })
}
