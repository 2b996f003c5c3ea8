// The schema. Every statement in the program is checked against it.
import server/db
import server/idempotency_sql

pub type Migrations {}

// At startup the server runs any of these that it hasn't run before. To change a table, add a step
// at the end, and never edit one that has run.
pub Migrations is db.Schema {
  steps = [
    db.app_id("438d60591c865463"),
    idempotency_sql.create_table,
    db.step(
      "create_account",
      """
        create table account (
          id bigserial primary key,
          name text not null,
          role text not null check (role in ('buyer', 'technician', 'admin')),
          token_hash bytea unique);
        insert into account (name, role) values ('admin', 'admin')
        """,
    ),
    db.step(
      "create_grade_table",
      // What's only read and written whole is json, which unlike jsonb keeps the points in order.
      // The sizes are rows, so that foreign keys can refer to them.
      """
        create table grade_table (id bigserial primary key, name text not null, steps json not null);
        create table table_size (
          table_id bigint not null references grade_table,
          name text not null,
          position int not null,
          primary key (table_id, name),
          unique (table_id, position))
        """,
    ),
    db.step(
      "create_style",
      // The base's key waits for the commit, since saving a table rewrites its sizes.
      """
        create table style (
          id bigserial primary key,
          name text not null,
          buyer_id bigint not null references account,
          table_id bigint not null references grade_table,
          base_size text not null,
          points json not null,
          unique (table_id, id),
          constraint base_is_a_size foreign key (table_id, base_size)
            references table_size (table_id, name) deferrable initially deferred);
        create index style_by_buyer on style (buyer_id, id)
        """,
    ),
    db.step(
      "create_sample_order",
      // `open_table_id` is null once an order is closed, which turns off the two keys that use it.
      // So an open order is always in a size of its style's table, and a closed one may outlive it.
      """
        create table sample_order (
          id bigserial primary key,
          style_id bigint not null references style,
          table_id bigint not null references grade_table,
          size text not null,
          status text not null default 'ordered' check (
            status in ('ordered', 'measured', 'approved', 'lapsed', 'rejected', 'canceled')),
          measured json not null default '\{}',
          open_table_id bigint generated always as (
            case when status in ('ordered', 'measured') then table_id end) stored,
          constraint open_order_has_size foreign key (open_table_id, size)
            references table_size (table_id, name) deferrable initially deferred,
          constraint open_order_follows_style foreign key (open_table_id, style_id)
            references style (table_id, id) deferrable initially deferred);
        create index order_by_style on sample_order (style_id, id);
        create index order_by_status on sample_order (status, id);
        create index open_order_by_size on sample_order (open_table_id, size)
        """,
    ),
  ]
}
