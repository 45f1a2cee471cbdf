// The connection and the tables. Every statement in the program is checked against those.
import settings
import server/db
import server/db_rules
import ./planner

// Transactions behave as if they ran one at a time, across all copies of the server. So what a
// handler has checked is still true when it commits.
pub fn open(pool_size: Int) -> db.Database {
  url = settings.postgres("DATABASE_URL") else fail settings.invalid("DATABASE_URL", "is required")
  var opened = db.open(planner.for_reads_by_key(url), db.all_serializable())
  opened.set_max_connections(pool_size)
  opened
}

pub type Migrations {}

// At startup the server runs any of these that it hasn't run before. To change a table, add a step
// at the end, and never edit one that has run. A step that reads a whole table should turn scans
// back on, since planner.stet starts each session with them off.
pub Migrations is db.Schema {
  steps = [
    // Another app has another id, so neither starts on the other's database.
    db.app_id("0e9b0e559f8461e4"),
    db.step(
      "create_product",
      "create table product (id text primary key, name text not null, brand text not null)",
    ),
    // A product's sizes, with the smallest at position 1. Two may swap places within a transaction.
    db.step(
      "create_size",
      """
        create table size (
          product_id text not null references product,
          label text not null,
          position int not null,
          primary key (product_id, label),
          unique (product_id, position) deferrable initially deferred)
        """,
    ),
    // A row is one garment. The foreign key also stops a chart from dropping a size that was
    // bought.
    db.step(
      "create_purchase",
      """
        create table purchase (
          id text primary key,
          shopper_id text not null,
          product_id text not null,
          size text not null,
          is_gift boolean not null,
          purchased_at timestamptz not null,
          window_closes_at timestamptz not null,
          constraint window_follows_purchase check (window_closes_at >= purchased_at),
          constraint size_is_listed foreign key (product_id, size) references size)
        """,
    ),
    db.step("add_return_reason", "alter table purchase add column return_reason text"),
    // A recommendation goes from a garment to its buyers, and from each to their other garments.
    db.step(
      "index_purchase",
      """
        create index purchase_by_shopper on purchase (shopper_id, product_id)
          include (size, is_gift, return_reason, window_closes_at, purchased_at);
        create index purchase_by_product on purchase (product_id, shopper_id)
          include (size, is_gift, return_reason, window_closes_at, purchased_at)
        """,
    ),
    // Without its reason, a garment that came back would count as kept.
    db_rules.on_update(
      "return_is_final",
      "purchase",
      "old.return_reason is null or new.return_reason is not null",
    ),
    db.step(
      "add_versions",
      "alter table purchase add column version bigint, add column return_version bigint",
    ),
    // What a numbered report said can only be changed under a higher number.
    db_rules.on_update(
      "purchase_only_advances",
      "purchase",
      """
        old.version is null or new.version > old.version
          or (new.version, new.is_gift, new.purchased_at, new.window_closes_at)
            = (old.version, old.is_gift, old.purchased_at, old.window_closes_at)
        """,
    ),
    db_rules.on_update(
      "return_only_advances",
      "purchase",
      """
        old.return_version is null or new.return_version > old.return_version
          or (new.return_version, new.return_reason) = (old.return_version, old.return_reason)
        """,
    ),
    // A cut's smallest size comes first. A member's key keeps a product to one cut.
    db.step(
      "create_cut",
      """
        create table cut (id text primary key, name text not null, sizes text[] not null);
        create table cut_member (
          product_id text primary key references product,
          cut_id text not null references cut,
          position int not null,
          unique (cut_id, position))
        """,
    ),
  ]
}
