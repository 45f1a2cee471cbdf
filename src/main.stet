// Recommends a clothing size from what comparable shoppers kept. Any number of copies can share the
// database. NOTES.md has the rules that must always hold, and README.md says what checks each.
import cores
import settings
import system
import server/config
import server/db { Db }
import server/http
import server/slots { SlotTable, Slots }
import ./access
import ./catalog
import ./cut_lookup { OpenQuestions, Questions }
import ./cuts
import ./database
import ./fit_report
import ./orders
import ./recommendations
import ./refusals
import ./turns

// Only these handlers write to the database, apart from the migrations.
claim never uses Db.write except [
  catalog.put_product,
  cuts.put_cut,
  orders.put_purchase,
  orders.put_return,
]

fn add_routes(edit router: http.Router<Text>) {
  // Every write is a PUT under the retailer's own id, so a repeat needs no key to be harmless.
  router.ignore_idempotency_keys()

  catalog.add_routes(edit router)
  cuts.add_routes(edit router)
  orders.add_routes(edit router)
  recommendations.add_routes(edit router)
  fit_report.add_routes(edit router)
  router.health("/healthz", () => true)
}

// HOSTS lists the names that the server answers to, and DATABASE_URL names the database.
pub fn main() {
  system.private_file_modes()
  host = settings.host("HOST") else "127.0.0.1"
  port = settings.port("PORT") else 8080
  tokens = access.tokens_from_env()
  pool_size = settings.int("SQL_POOL", min: 1) else 16
  http_config = http.Config { max_body: 65_536 }

  // Check the settings first, since a migration can't be undone.
  http_config.validate(host)

  var opened = database.open(pool_size)
  opened.migrate<database.Migrations>()

  // The cores share the database's connections, so they share the slots and the lookups too.
  with Slots = SlotTable.new(),
      Questions = OpenQuestions.new(),
      settings.Given = settings.give(turns.limits_for(pool_size)) {
    cores.each(config.core_count(port), _ => {
      with Db = opened {
        http.serve(
          host,
          port,
          http_config,
          request => access.sign_in(request, tokens),
          refusals.reply,
          add_routes,
        )
      }
    })
  }
}
