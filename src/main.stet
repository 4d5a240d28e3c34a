// After the Appeal follows an overturned benefit decision into the decisions that relied on it.
// NOTES.md lists the rules that must always hold, and README.md says what checks each of them.

import cores
import keys
import settings
import system
import tasks
import server/config
import server/db { Db, Tx }
import server/http
import ./access { Role }
import ./accounts
import ./appeals
import ./cases
import ./confirmations
import ./corrections
import ./database
import ./decisions
import ./history
import ./reviews
import ./ruling_specs
import ./rulings
import ./worklist

// These claims cover every route, including any that's added later.
// A ruling is saved only as the rules decided it, in the same request.
claim before rulings.save(_, ruling, effect) inside db.change {
  ruling_specs.was_decided(ruling, effect) or ruling_specs.is_next_in_list(ruling, effect)
}

// Only these handlers save a ruling, so none is saved outside `db.change` or without their claims.
claim never uses rulings.save except [
  appeals.record_appeal,
  confirmations.record_confirmations,
  corrections.record_correction,
  reviews.record_review,
]

// No ruling of any kind is saved without the test for a stale version.
claim before rulings.save(_, ruling, _) inside db.change { ruling_specs.was_up_to_date(ruling) }

// A decision's months are settled only by a review of it that has just been saved.
claim before rulings.settle(_, settled) inside db.change {
  every review in settled { ruling_specs.was_saved(review) }
}

// A review has to settle months, so no route can get around these handlers' claims.
claim never uses rulings.settle except [reviews.record_review, confirmations.record_confirmations]

// A decision's grounds are replaced only by a correction of it that has just been saved.
claim before rulings.replace_grounds(_, decision_id, correction_id, relied_on) inside db.change {
  ruling_specs.were_accepted(decision_id, relied_on)
    and any rulings.save(_, ruling, _) returned id {
      id == correction_id and ruling.decision_id == decision_id and ruling.kind is :corrected
    }
}

// So no route can replace them without meeting record_correction's claims.
claim never uses rulings.replace_grounds except [corrections.record_correction]

claim never uses cases.use_room except [decisions.record_decision, corrections.record_correction]

// Nothing else writes to the database.
claim never uses Db.write except [
  accounts.add_account,
  accounts.replace_token,
  cases.open_case,
  cases.use_room,
  decisions.record_decision,
  rulings.replace_grounds,
  rulings.save,
  rulings.settle,
]

fn add_routes(edit router: http.Router<Text>) {
  accounts.add_routes(edit router)
  cases.add_routes(edit router)
  decisions.add_routes(edit router)
  appeals.add_routes(edit router)
  reviews.add_routes(edit router)
  corrections.add_routes(edit router)
  confirmations.add_routes(edit router)
  worklist.add_routes(edit router)
  history.add_routes(edit router)
  router.health("/healthz", can_reach_database)
}

// A database that has gone silent has to show within 10 s, like one that refuses connections.
fn can_reach_database() -> Bool {
  _ = tasks.limit_waits(3s, () => db.one<Int>("select 1")) catch _ { return false }
  true
}

// HOSTS lists the names that the server answers to, and DATABASE_URL names the database.
pub fn main() {
  system.private_file_modes()  // so that this machine's other users can't read what it saves
  host = settings.host("HOST") else "127.0.0.1"
  port = settings.port("PORT") else 8080
  admin_token = Keys.get("ADMIN_TOKEN") else fail config.invalid("ADMIN_TOKEN", "it isn't set")
  if not keys.has_min_size(admin_token, 16) {
    fail config.invalid("ADMIN_TOKEN", "it's under 16 bytes, so it could be guessed")
  }

  http_config = http.Config { max_body: 256 << 10, staff_role: Int(Role.admin) }

  // Check the settings first, since a migration can't be undone.
  http_config.validate(host)

  // Transactions behave as if they ran one at a time, across all copies of the server. So what a
  // handler has checked is still true when it commits.
  var opened = db.open_from_settings(db.all_serializable())
  opened.migrate<database.Migrations>()

  // Up to four cores serve requests. They share what's created above, and the database's
  // connections. Each has its own copy of anything that's created inside this call.
  cores.each(config.core_count(port), _ => {
    with Db = opened {
      http.serve(
        host,
        port,
        http_config,
        request => access.sign_in(request, admin_token),
        http.json_errors,
        add_routes,
      )
    }
  })
}
