// The database's rules that compare a row with other rows. Each constant is a migration, so never
// edit one that has run.
//
// server/db_rules could state most of these, but its own notes and locks made an order's statements
// about three times as slow. These rely on the shelf's lock instead. A migration that reads rows
// takes that first, since the last build may still be serving.
//
// now() is the same throughout a transaction, so here it picks out what that transaction wrote.
import sql { Sql }

// Fails with the code that server/db_rules uses, so the call gets a 500 and the log names the rule.
pub const refuse: Sql = """
  create function refuse(rule text) returns void language plpgsql as $$ begin
    raise using errcode = '23R01', constraint = rule,
      message = 'the transaction would break the rule ' || rule;
  end $$
  """

// An order begins open, with exactly its listing's pieces, and is never given more.
pub const check_new_orders: Sql = """
  create function check_new_order() returns trigger language plpgsql as $$ begin
    if (new.status = 'open' and new.reported_at = now()
      and new.storefront_id = (select storefront_id from listing where id = new.listing_id)
      and (select jsonb_object_agg(item_id, pieces) from order_part where order_id = new.id) = (
        select jsonb_object_agg(item_id, pieces * new.quantity) from listing_part
        where listing_id = new.listing_id)) is not true
    then
      perform refuse('order_copies_its_listing');
    end if;
    return null;
  end $$;
  create constraint trigger check_new_order after insert on orders deferrable initially deferred
    for each row execute function check_new_order();

  create function check_new_order_parts() returns trigger language plpgsql as $$ begin
    perform refuse('order_parts_are_never_added') from (select distinct order_id from added) parts
    where (select reported_at from orders where id = order_id) <> now();
    return null;
  end $$;
  create trigger check_new_order_parts after insert on order_part referencing new table as added
    for each statement execute function check_new_order_parts()
  """

// An item's `tallied_` columns are a second set of books, which only triggers write and only rules
// read. These two have what its counts should be, going by the receipts, the breakage and the
// orders. A rule could add those up itself, but then each order would read every earlier one that
// shares an item with it.
//
// The triggers rely on the rules that records are only ever added, and that an order closes once.
pub const tally_counts: Sql = """
  lock table shelf in exclusive mode;
  alter table item
    add column tallied_on_hand bigint not null default 0,
    add column tallied_ordered bigint not null default 0;

  update item set tallied_on_hand = total.on_hand, tallied_ordered = total.ordered from (
    select item_id, sum(on_hand) as on_hand, sum(ordered) as ordered from (
      select item_id, case kind when 'receipt' then pieces else -pieces end, 0 from movement
      union all
      select item_id, -pieces * (status = 'shipped')::int, pieces * (status = 'open')::int
      from order_part join orders on orders.id = order_id) change (item_id, on_hand, ordered)
    group by item_id) total
  where id = item_id;

  create function tally_movements() returns trigger language plpgsql as $$ begin
    update item set tallied_on_hand = tallied_on_hand + change.pieces from (
      select item_id, sum(case kind when 'receipt' then pieces else -pieces end) as pieces
      from added group by item_id) change
    where id = item_id;
    return null;
  end $$;
  create trigger tally_movements after insert on movement referencing new table as added
    for each statement execute function tally_movements();

  create function tally_order_parts() returns trigger language plpgsql as $$ begin
    update item set tallied_ordered = tallied_ordered + change.pieces
    from (select item_id, sum(pieces) as pieces from added group by item_id) change
    where id = item_id;
    return null;
  end $$;
  create trigger tally_order_parts after insert on order_part referencing new table as added
    for each statement execute function tally_order_parts();

  create function tally_closings() returns trigger language plpgsql as $$ begin
    update item set tallied_on_hand = tallied_on_hand - shipped, tallied_ordered = tallied_ordered - closed
    from (
      select item_id, sum(pieces * (status = 'shipped')::int) as shipped, sum(pieces) as closed
      from changed join order_part on order_id = changed.id
      where status <> 'open' group by item_id) change
    where id = item_id;
    return null;
  end $$;
  create trigger tally_closings after update on orders referencing new table as changed
    for each statement execute function tally_closings();

  create function check_counts() returns trigger language plpgsql as $$ begin
    perform refuse('counts_match_the_records') from item
    where id = new.id and (on_hand, ordered) <> (tallied_on_hand, tallied_ordered);
    return null;
  end $$;
  create constraint trigger check_counts after insert or update on item deferrable initially deferred
    for each row when ((new.on_hand, new.ordered) <> (new.tallied_on_hand, new.tallied_ordered))
    execute function check_counts();
  select refuse('counts_match_the_records') from item
  where (on_hand, ordered) <> (tallied_on_hand, tallied_ordered)
  """

// A listing lets go of held stock in two ways: down to what its storefront has just confirmed, or
// by the units that a new order takes. It does so once in a transaction, or one order could excuse
// two falls. Changing its contents would let go of pieces too, so that waits until nothing is held.
pub const check_holds: Sql = """
  create function check_release() returns trigger language plpgsql as $$ begin
    if (new.held <= (select held from listing where id = new.id) and (
      new.confirmed_at = now() and new.held = greatest(new.last_displayed, new.offered)
        and new.last_displayed is not null
      or exists (
        select from orders
        where reported_at = now() and status <> 'canceled' and listing_id = new.id
          and quantity - oversold = old.held - new.held))) is not true
    then
      perform refuse('held_until_confirmed_or_sold');
    end if;
    return null;
  end $$;
  create constraint trigger check_release after update on listing deferrable initially deferred
    for each row when (new.held < old.held) execute function check_release();

  create function check_contents() returns trigger language plpgsql as $$ begin
    perform refuse('held_contents_never_change') from listing
    where id in (old.listing_id, new.listing_id) and held > 0;
    return null;
  end $$;
  create trigger check_contents after insert or update or delete on listing_part
    for each row execute function check_contents()
  """

// Tallies the pieces of each item that listings are offered and hold, and checks at the commit that
// the offers fit in what no order needs. Contents only change while a listing holds nothing, so
// that leaves the tally as it is.
//
// A connection keeps its first plan. The settings stop one that was made for a large division from
// reading every listing's parts at each later order.
pub const tally_offers: Sql = """
  lock table shelf in exclusive mode;
  alter table item
    add column tallied_offered bigint not null default 0,
    add column tallied_held bigint not null default 0;

  update item set tallied_offered = total.offered, tallied_held = total.held from (
    select item_id, sum(offered * pieces) as offered, sum(held * pieces) as held
    from listing join listing_part on listing_id = listing.id group by item_id) total
  where id = item_id;

  create function tally_offers() returns trigger language plpgsql
    set enable_hashjoin = off set enable_mergejoin = off set enable_seqscan = off set jit = off
  as $$ begin
    update item set tallied_offered = tallied_offered + offered, tallied_held = tallied_held + held
    from (
      select item_id, sum(offered * pieces) as offered, sum(held * pieces) as held
      from (
        select id, sum(offered)::bigint as offered, sum(held)::bigint as held
        from (select id, offered, held from changed union all select id, -offered, -held from was) terms
        group by id having sum(offered) <> 0 or sum(held) <> 0) units
      join listing_part on listing_id = units.id group by item_id) change
    where id = item_id;
    return null;
  end $$;
  create trigger tally_offers after update on listing
    referencing old table as was new table as changed
    for each statement execute function tally_offers();

  create function check_offers() returns trigger language plpgsql as $$ begin
    perform refuse('offers_fit_the_stock') from item
    where id = new.id and tallied_offered > greatest(on_hand - ordered, 0);
    return null;
  end $$;
  create constraint trigger check_offers after update on item deferrable initially deferred
    for each row when (new.tallied_offered > greatest(new.on_hand - new.ordered, 0))
    execute function check_offers();
  select refuse('offers_fit_the_stock') from item
  where tallied_offered > greatest(on_hand - ordered, 0)
  """

// The units of a new order that aren't unfillable fit in what's available. The tally doesn't have
// the order yet, since its parts are added after it.
pub const check_fillable: Sql = """
  create function check_fillable() returns trigger language plpgsql as $$ begin
    perform refuse('fillable_units_were_available') from listing_part
    where listing_id = new.listing_id and (new.quantity - new.unfillable) * pieces > (
      select greatest(tallied_on_hand - tallied_ordered, 0) from item where id = item_id);
    return new;
  end $$;
  create trigger check_fillable before insert on orders
    for each row when (new.unfillable is not null) execute function check_fillable()
  """
