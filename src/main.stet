// A garment specification service on Postgres. Any number of copies can share the database.
// NOTES.md lists the rules that must always hold, and README.md says what checks each.

import cores
import keys
import settings
import system
import server/config
import server/db { Db }
import server/http
import ./access { Role }
import ./accounts
import ./database
import ./grade_tables
import ./orders
import ./reworks
import ./rules/samples
import ./sizes
import ./style_edits
import ./style_saving
import ./styles
import ./table_saving
import ./writes

// These hold every route, including any that's added later, to rule 3 of NOTES.md. The first lists
// the functions that have a statement which writes. The rest say that a table, a style or an order
// is only changed by a function that's proved to keep that rule. So don't list a new route here,
// but have it call `orders.update`, or a public function of table_saving or style_saving.
claim never uses Db.write except [
  accounts.add_account,
  accounts.replace_token,
  grade_tables.add_table,
  grade_tables.save,
  styles.add_style,
  styles.save,
  orders.add_order,
  orders.save,
  orders.mark_lapsed,
  orders.rename_size,
]

claim never uses grade_tables.save except [table_saving.save]
claim never uses grade_tables.insert_sizes except [grade_tables.add_table, grade_tables.save]

claim never uses table_saving.save except [
  table_saving.add_size,
  table_saving.drop_size,
  table_saving.rename_size,
  table_saving.rework,
]

claim never uses styles.save except [
  table_saving.save,
  style_saving.change_spec,
  style_saving.change_base,
  style_saving.move_style,
]

claim never uses orders.save except [orders.update, style_saving.follow_move]
claim never uses style_saving.follow_move except [style_saving.move_style]
claim never uses orders.rename_size except [table_saving.rename_size]
claim never uses orders.mark_lapsed except [orders.recheck, table_saving.rework]
claim never uses orders.recheck except [table_saving.add_size, style_saving.change_spec]

// For rule 4, only these two handlers, which take a Buyer, may use the rules that decide on a
// sample. A rule that set the status by itself would only be caught by the tests.
claim never uses samples.Sample.approve except [orders.approve]
claim never uses samples.Sample.reject except [orders.reject]

fn add_routes(edit router: http.Router<Text>) {
  accounts.add_routes(edit router)
  grade_tables.add_routes(edit router)
  styles.add_routes(edit router)
  orders.add_routes(edit router)

  // At the quotas, one of these checks thousands of samples, which can take over the usual 250 ms.
  // In a busy room it's also tried several times before it gets to run alone.
  router.with(http.Options { cpu: 20s, time_limit: 2m }, group => {
    sizes.add_routes(edit group)
    reworks.add_routes(edit group)
    style_edits.add_routes(edit group)
  })

  router.health("/healthz", () => true)
}

// HOSTS lists the names that the server answers to, and DATABASE_URL names the database.
fn main() {
  system.private_file_modes()  // so that this machine's other users can't read what it saves
  host = settings.host("HOST") else "127.0.0.1"
  port = settings.port("PORT") else 8080
  admin_token = Keys.get("ADMIN_TOKEN") else fail config.invalid("ADMIN_TOKEN", "it isn't set")
  if not keys.has_min_size(admin_token, 16) {
    fail config.invalid("ADMIN_TOKEN", "it's under 16 bytes, so it could be guessed")
  }

  http_config = http.Config { max_body: 1 << 20, staff_role: Int(Role.technician) }

  // Check the settings first, since a migration can't be undone.
  http_config.validate(host)

  // Transactions behave as if they ran one at a time, across all copies of the server. So what a
  // handler has checked is still true when it commits.
  var opened = db.open_from_settings(db.all_serializable())

  // A transaction that keeps conflicting is run alone while other writes wait, but only if it takes
  // less than this. One that took longer would lose to them on every try.
  opened.max_write_pause = 15s
  opened.migrate<database.Migrations>()

  cores.each(config.core_count(port), _ => {
    with Db = opened {
      http.serve(
        host,
        port,
        http_config,
        request => access.sign_in(request, admin_token),
        http.json_errors,
        add_routes,
        order: writes.RefusingQueries {},
      )
    }
  })
}
