import keys
import server/scenarios
import server/test_db
import ./office { test_keys, with_server }

with scenarios
with Keys, keys.KeyChecks = test_keys()
with db.Pool = db.new_pool(), db.Db = test_db.of_scene()

test "the database stores no token for the first admin" {
  with_server(() => {
    db.transaction(tx => tx.execute("update account set token_hash = 'x' where id = 1")) catch e {
      expect e.operator_message().contains("first_admin_has_no_stored_token")
      return
    }

    panic("the write was saved")
  })
}
