// The tables, and the rules that the database keeps about their rows.
import server/db
import server/db_rules
import server/idempotency_sql
import server/jobs_sql
import ./triggers

pub type Migrations {}

// At startup the server runs any of these that it hasn't run before. To change a table, add a step
// at the end, and never edit one that has run.
pub Migrations is db.Schema {
  steps = [
    // Another app has another id, so neither starts on the other's database.
    db.app_id("01dabb33558b0573"),
    idempotency_sql.create_table,
    jobs_sql.create_calls_table,
    db.step(
      "create_account",
      """
        create table account (
          id bigserial primary key,
          name text not null,
          role text not null check (role in ('storefront', 'warehouse', 'seller')),
          token_hash bytea unique);
        insert into account (name, role) values ('admin', 'seller')
        """,
    ),
    db.step(
      "create_item",
      """
        create table item (
          id bigserial primary key,
          sku text not null unique,
          name text not null)
        """,
    ),
    db.step(
      "create_movement",
      """
        create table shelf (id bigint primary key check (id = 1));
        insert into shelf (id) values (1);
        alter table item add column on_hand bigint not null default 0 check (on_hand >= 0);
        create table movement (
          id bigserial primary key,
          item_id bigint not null references item,
          kind text not null check (kind in ('receipt', 'breakage')),
          pieces bigint not null check (pieces > 0),
          note text,
          recorded_by bigint not null references account,
          recorded_at timestamptz not null default now());
        create index movement_by_item on movement (item_id, id)
        """,
    ),
    db.step(
      "create_listing",
      """
        create table listing (
          id bigserial primary key,
          storefront_id bigint not null references account,
          code text not null,
          title text not null,
          unique (storefront_id, code));
        create index listing_by_storefront on listing (storefront_id, id);
        create table listing_part (
          listing_id bigint not null references listing,
          item_id bigint not null references item,
          pieces bigint not null check (pieces > 0),
          primary key (listing_id, item_id));
        create index listing_part_by_item on listing_part (item_id)
        """,
    ),
    db.step(
      "add_offers",
      """
        alter table listing
          add column is_paused boolean not null default false,
          add column offered bigint not null default 0,
          add column held bigint not null default 0,
          add column revision bigint not null default 0,
          add constraint offer_is_held check (0 <= offered and offered <= held);
        create table division (id bigint primary key check (id = 1), due_at timestamptz);
        create index division_by_time on division (due_at, id) where due_at is not null;
        insert into division (id) values (1)
        """,
    ),
    db.step(
      "add_confirmations",
      """
        alter table listing
          add column last_displayed bigint,
          add column confirmed_at timestamptz
        """,
    ),
    db.step(
      "create_orders",
      """
        alter table item add column ordered bigint not null default 0 check (ordered >= 0);
        create table orders (
          id bigserial primary key,
          storefront_id bigint not null references account,
          reference text not null,
          listing_id bigint not null references listing,
          quantity bigint not null check (quantity > 0),
          oversold bigint not null check (oversold between 0 and quantity),
          status text not null default 'open' check (status in ('open', 'shipped', 'canceled')),
          reported_at timestamptz not null default now(),
          constraint reported_once unique (reference, storefront_id));
        create index orders_by_storefront on orders (storefront_id, id);
        create index orders_by_status on orders (status, id);
        create index sales_by_time on orders (reported_at) include (listing_id, quantity)
          where status <> 'canceled';
        create table order_part (
          order_id bigint not null references orders,
          item_id bigint not null references item,
          pieces bigint not null check (pieces > 0),
          primary key (order_id, item_id))
        """,
    ),
    db_rules.on_update("order_closes_once", "orders", "old.status = 'open'"),
    db_rules.on_update("order_parts_never_change", "order_part", "false"),
    db_rules.on_delete("order_parts_are_kept", "order_part", "false"),
    db.step("create_refuse", triggers.refuse).ignorable(),
    db.step("check_new_orders", triggers.check_new_orders).ignorable(),
    db_rules.on_update(
      "only_an_orders_status_changes",
      "orders",
      """
        (new.storefront_id, new.reference, new.listing_id, new.quantity, new.oversold, new.reported_at)
          = (old.storefront_id, old.reference, old.listing_id, old.quantity, old.oversold, old.reported_at)
        """,
    ).ignorable(),
    db_rules.on_update("movements_never_change", "movement", "false").ignorable(),
    db_rules.on_delete("movements_are_kept", "movement", "false").ignorable(),
    db.step("tally_counts", triggers.tally_counts).ignorable(),
    db.step("check_holds", triggers.check_holds).ignorable(),
    db_rules.on_insert("listing_begins_with_nothing", "listing", "new.held = 0").ignorable(),
    db_rules.on_update(
      "raise_is_held_and_numbered",
      "listing",
      """
        greatest(new.offered - old.offered, 0) = greatest(new.held - old.held, 0)
          and new.revision = old.revision + (new.offered > old.offered)::int
        """,
    ).ignorable(),
    db.step(
      "paused_offers_nothing",
      "alter table listing add constraint paused_offers_nothing check (not is_paused or offered = 0)",
    ).ignorable(),
    db.step("tally_offers", triggers.tally_offers).ignorable(),
    db_rules.on_update(
      "raises_fit_the_free_stock",
      "item",
      "new.tallied_held <= greatest(old.tallied_held, new.tallied_on_hand - new.tallied_ordered)",
    ).ignorable(),

    // Its token is a setting, and changing that wouldn't end a stored one.
    db.step(
      "admin_has_no_stored_token",
      """
        update account set token_hash = null where id = 1;
        alter table account add constraint admin_has_no_stored_token check (id <> 1 or token_hash is null)
        """,
    ).ignorable(),

    // An older build would offer more than this, so every one of its divisions would be refused.
    db.step(
      "add_max_offer",
      """
        alter table listing
          add column max_offer bigint check (max_offer between 1 and 1000000),
          add constraint offer_is_within_its_maximum check (offered <= max_offer)
        """,
    ).block_rollback(),
    db.step(
      "add_top_ups",
      """
        alter table listing
          add column top_up_at bigint check (top_up_at between 0 and 999999),
          add column is_mid_top_up boolean not null default false,
          add constraint tops_up_below_its_maximum check (top_up_at < max_offer),
          add constraint top_up_has_a_setting check (not is_mid_top_up or top_up_at is not null)
        """,
    ).block_rollback(),

    // Outside a top-up, a listing can't be marked as in one either.
    db_rules.on_update(
      "raised_only_in_a_top_up",
      "listing",
      """
        old.is_mid_top_up or (old.offered <= old.top_up_at) is true
          or (not new.is_mid_top_up and (new.offered <= old.offered or old.top_up_at is null))
        """,
    ),
    db_rules.on_update(
      "held_listing_never_moves",
      "listing",
      "new.storefront_id = old.storefront_id or old.held = 0",
    ).ignorable(),

    // An older build's orders have none.
    db.step("add_unfillable", "alter table orders add column unfillable bigint").ignorable(),
    db.step("check_fillable", triggers.check_fillable).ignorable(),
    db_rules.on_update(
      "unfillable_never_changes",
      "orders",
      "new.unfillable is not distinct from old.unfillable",
    ).ignorable(),
  ]
}
