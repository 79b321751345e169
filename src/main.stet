// A service that builds word lists for priming experiments from word association counts.
// NOTES.md has the rules that it must keep.

import cores
import keys
import settings
import system
import server/config
import server/db { Db, Tx }
import server/http
import server/slots
import ./access { Role }
import ./accounts
import ./database
import ./list_freezing
import ./lists
import ./set_freezing
import ./sets
import ./striking
import ./studies
import ./study_data
import ./uploads

// Only these functions write to the database.
claim never uses Db.write except [
  accounts.add_account,
  accounts.replace_token,
  studies.add_study,
  uploads.replace_words,
  uploads.add_upload,
  uploads.withdraw_upload,
  lists.save_draft,
  striking.strike,
  list_freezing.freeze,
  sets.save_draft,
  set_freezing.freeze,
]

// A study's data never changes without a new revision, which is how a freeze notices.
claim before access.words_to_replace inside db.change { studies.start_revision returned _ }
claim before access.own_uploads inside db.change { studies.start_revision returned _ }
claim before access.uploads_to_withdraw inside db.change { studies.start_revision returned _ }
claim before access.associations inside db.change { studies.start_revision returned _ }

// A study's data takes a connection for seconds, and much memory, so it's only loaded in a slot.
claim before study_data.load inside slots.run_when_free { true }

// No route saves or freezes a list or a set that didn't come from its audit.
claim before lists.save_draft(_, _, new) { lists.draft returned new }
claim before list_freezing.freeze(_, _, outcome) { list_freezing.review returned outcome }
claim before sets.save_draft(_, _, new) { sets.draft returned new }
claim before set_freezing.freeze(_, _, outcome) { set_freezing.review returned outcome }

// A strike is only judged on the data that was loaded for it.
claim before striking.strike(_, _, prepared) { striking.prepare returned prepared }

fn add_routes(edit router: http.Router<Text>) {
  accounts.add_routes(edit router)
  studies.add_routes(edit router)
  uploads.add_routes(edit router)
  lists.add_routes(edit router)
  striking.add_routes(edit router)
  list_freezing.add_routes(edit router)
  sets.add_routes(edit router)
  set_freezing.add_routes(edit router)
  router.health("/healthz", () => true)
}

// HOSTS lists the names that the server answers to, and DATABASE_URL names the database.
fn main() {
  system.private_file_modes()  // so that this machine's other users can't read what it saves
  host = settings.host("HOST") else "127.0.0.1"
  port = settings.port("PORT") else 8080
  admin_token = Keys.get("ADMIN_TOKEN") else fail config.invalid("ADMIN_TOKEN", "it isn't set")
  if not keys.has_min_size(admin_token, 16) {
    fail config.invalid("ADMIN_TOKEN", "it's under 16 bytes, so it could be guessed")
  }

  http_config = http.Config { max_body: 65_536, staff_role: Int(Role.admin) }

  // Check the settings first, since a migration can't be undone.
  http_config.validate(host)

  // A write locks the study or the list that it checks, so what it has checked is still true when
  // it commits. Serializable writes to other studies would keep aborting a large upload.
  var opened = db.open_from_settings(db.all_read_committed())
  opened.migrate<database.Migrations>()

  // Up to four cores serve requests. They share what's created above, and the database's
  // connections. Each has its own copy of anything that's created inside this call.
  with slots.Slots = slots.SlotTable.new() {
    cores.each(config.core_count(port), _ => {
      with Db = opened {
        http.serve(
          host,
          port,
          http_config,
          request => access.sign_in(request, admin_token),
          http.json_errors,
          add_routes,
        )
      }
    })
  }
}
