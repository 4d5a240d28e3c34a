import keys
import server/scenarios
import ./office { hire, test_keys, with_server }

with scenarios
with Keys, keys.KeyChecks = test_keys()

test "a case that one caseworker opens is seen by another" {
  with_server(() => {
    (kari, ola) = (hire("kari", "caseworker"), hire("ola", "caseworker"))
    expect kari.post("/cases", `{"title":"Familien Ås"}`).status() == 201
    expect kari.post("/cases", `{"title":" "}`).status() == 400
    expect ola.get("/cases").json_at("items") == `[{"id":1,"title":"Familien Ås"}]`
  })
}

test "a title has up to 200 characters, however many bytes they take" {
  with_server(() => {
    kari = hire("kari", "caseworker")
    for (length, status) in [(200, 201), (201, 400)] {
      body = json.object().put("title", "Ø".repeat(length)).finish()
      expect kari.post("/cases", body).status() == status
    }
  })
}
