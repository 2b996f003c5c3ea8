// The schema. Every statement in the program is checked against it.
import server/db
import server/idempotency_sql

pub type Migrations {}

// At startup the server runs any of these that it hasn't run before. To change a table, add a step
// at the end, and never edit one that has run.
pub Migrations is db.Schema {
  steps = [
    db.app_id("438d60591c865463"),
    idempotency_sql.create_table,
    db.step(
      "create_account",
      """
        create table account (
          id bigserial primary key,
          name text not null,
          role text not null check (role in ('buyer', 'technician', 'admin')),
          token_hash bytea unique);
        insert into account (name, role) values ('admin', 'admin')
        """,
    ),
    db.step(
      "create_grade_table",
      // What's only read and written whole is json, which unlike jsonb keeps the points in order.
      // The sizes are rows, so that foreign keys can refer to them.
      """
        create table grade_table (id bigserial primary key, name text not null, steps json not null);
        create table table_size (
          table_id bigint not null references grade_table,
          name text not null,
          position int not null,
          primary key (table_id, name),
          unique (table_id, position))
        """,
    ),
    db.step(
      "create_style",
      // The base's key waits for the commit, since a rework rewrites a table's sizes.
      """
        create table style (
          id bigserial primary key,
          name text not null,
          buyer_id bigint not null references account,
          table_id bigint not null references grade_table,
          base_size text not null,
          points json not null,
          unique (table_id, id),
          constraint base_is_a_size foreign key (table_id, base_size)
            references table_size (table_id, name) deferrable initially deferred);
        create index style_by_buyer on style (buyer_id, id)
        """,
    ),
  ]
}
