// The settings for Postgres's planner. It plans from statistics that may be stale or lopsided, and
// keeps a plan while tables grow, so these take away the plans that are slow if it guesses wrong.
import settings
import server/db { Tx }

// Every session starts with these, since all requests but the reports find their rows by a key.
// - With `jit`, Postgres compiles any statement that it guesses is long, at every run. That can
//   take a second, for a page that takes milliseconds.
// - With scans, it reads all of a table that it thinks is small.
pub fn for_reads_by_key(url: settings.Postgres) -> settings.Postgres {
  // A pooler keeps no session's settings, so README.md has its operator put them on the role.
  if url.options.has(("pgbouncer", "true")) { return url }

  url
    .with_setting("jit", "off")
    .with_setting("enable_seqscan", "off")
    .with_setting("enable_bitmapscan", "off")
}

// Turns scans back on for the rest of this transaction, and turns nested loops off. Postgres may
// take a table for the one row that it once had, and a nested loop would then go through the
// purchases again for each row that it has now. Its other joins read each side once, however wrong
// its guess. No plan is kept, since the shop may grow.
pub fn switch_to_scans(edit tx: Tx) {
  _ = tx.one<Text>("""
    select set_config('enable_nestloop', 'off', true)
      || set_config('enable_seqscan', 'on', true)
      || set_config('enable_bitmapscan', 'on', true)
      || set_config('plan_cache_mode', 'force_custom_plan', true)
    """)
}
