// Sends the database what a faulty route might, and expects the rule that's meant for it to refuse.
import keys
import sql
import server/scenarios { kill, wait }
import server/test_db
import ./main
import ./scenes/scene {
  add_item, add_storefronts, close, open_listing, report, seller, with_server,
}

with scenarios
with keys.Keys, keys.KeyChecks = scene.test_keys()

// The server leaves these rows, named here by their ids:
// - Item 1 has 26 soaps on hand and item 2 has 5 boxes. Item 3, a towel, has none.
// - Listing 1 is storefront 2's gift, of 2 soaps and a box. It's offered 3 and holds 3.
// - Order 1 is open, order 2 is canceled and order 3 is shipped. Each is for 2 gifts.
fn with_shelf(steps: fn()) {
  with_server(() => {
    (naver, _) = add_storefronts()
    (soap, box, _) = (add_item("SOAP", 30), add_item("BOX", 7), add_item("TOWEL", 0))
    gift = open_listing(naver, "GIFT", [(soap, 2), (box, 1)])
    for reference in ["1", "2", "3"] { expect report(naver, reference, gift, 2).status() == 201 }
    expect close(seller(), 2, "cancel").status() == 200
    expect close(seller(), 3, "ship").status() == 200
    scene.wait_for_division()
    expect scene.offered([gift]) == [3]
    steps()
  })
}

// Sends the statements in one transaction, and returns why it failed.
fn failure_of(statements: [sql.Statement]) -> Text? {
  _ = scene.execute(statements) catch e { return "{e}" }
  none
}

fn expect_refused(rule: Str, statements: [sql.Statement]) {
  expect failure_of(statements) == "it broke the rule {rule}"
}

// What a check constraint says, which doesn't give its name.
const invalid: Str = "a value is invalid"

// ## Orders

test "an order closes once, and nothing else about it changes" {
  with_shelf(() => {
    expect_refused("order_closes_once", ["update orders set status = 'open' where id = 2"])
    expect_refused("order_closes_once", ["update orders set status = 'canceled' where id = 3"])
    expect_refused("only_an_orders_status_changes", ["update orders set quantity = 1 where id = 1"])
    expect_refused("only_an_orders_status_changes", [
      "update orders set reported_at = now() where id = 1",
    ])
    expect_refused("unfillable_never_changes", ["update orders set unfillable = 1 where id = 1"])
    expect_refused("unfillable_never_changes", ["update orders set unfillable = null where id = 1"])
  })
}

test "an order's pieces are never rewritten, deleted or added to" {
  with_shelf(() => {
    expect_refused("order_parts_never_change", ["update order_part set pieces = 1"])
    expect_refused("order_parts_are_kept", ["delete from order_part"])
    expect_refused("order_parts_are_never_added", ["insert into order_part values (2, 3, 1)"])
  })
}

// Records order 9 for one gift, but with these pieces of soap and of boxes.
fn new_order(soaps: Int, boxes: Int, storefront: Int = 2) -> List<sql.Statement> {
  [
    """
      insert into orders (id, storefront_id, reference, listing_id, quantity, oversold)
      values (9, {storefront}, '9', 1, 1, 0)
      """,
    """
      insert into order_part select 9, * from (values (1, {soaps}::bigint), (2, {boxes})) part (item, pieces)
      where pieces > 0
      """,
    "update item set ordered = ordered + {soaps} where id = 1",
    "update item set ordered = ordered + {boxes} where id = 2",
    "update listing set offered = 2, held = 2",
  ]
}

test "a new order has its listing's storefront, and exactly its pieces" {
  with_shelf(() => {
    for (soaps, boxes) in [(1, 1), (3, 1), (2, 0), (0, 0)] {
      expect_refused("order_copies_its_listing", new_order(soaps, boxes))
    }

    expect_refused("order_copies_its_listing", new_order(2, 1, storefront: 3))
    expect failure_of(new_order(2, 1)) is none
  })
}

// Records an order for 5 gifts, which sells out the listing.
fn large_order(id: Int, oversold: Int, unfillable: Int) -> List<sql.Statement> {
  [
    """
      insert into orders (id, storefront_id, reference, listing_id, quantity, oversold, unfillable)
      values ({id}, 2, {id}::bigint::text, 1, 5, {oversold}, {unfillable})
      """,
    "insert into order_part values ({id}, 1, 10), ({id}, 2, 5)",
    "update item set ordered = ordered + case id when 1 then 10 else 5 end where id <= 2",
    "update listing set offered = 0, held = 0",
  ]
}

test "a new order counts as fillable only what its scarcest item allows" {
  with_shelf(() => {
    rule = "fillable_units_were_available"
    for too_few in 0..2 {
      expect_refused(rule, large_order(8, oversold: 2, unfillable: too_few))
    }

    expect failure_of(large_order(8, oversold: 2, unfillable: 2)) is none

    // More boxes are ordered now than are on hand.
    expect_refused(rule, large_order(9, oversold: 5, unfillable: 4))
    expect failure_of(large_order(9, oversold: 5, unfillable: 5)) is none
  })
}

// ## Counts

// Cancels order 1, whose pieces are 4 soaps and 2 boxes, and frees these.
fn cancellation(soaps: Int, boxes: Int, towels: Int) -> List<sql.Statement> {
  [
    "update orders set status = 'canceled' where id = 1",
    "update item set ordered = ordered - {soaps} where id = 1",
    "update item set ordered = ordered - {boxes} where id = 2",
    "update item set on_hand = on_hand + {towels} where id = 3",
  ]
}

test "a cancellation frees no more and no less than its order's pieces" {
  with_shelf(() => {
    for (soaps, boxes, towels) in [(0, 0, 0), (2, 1, 0), (4, 0, 0), (4, 2, 1)] {
      expect_refused("counts_match_the_records", cancellation(soaps, boxes, towels))
    }

    expect_refused("counts_match_the_records", [
      "update orders set status = 'canceled' where id = 1",
    ])
    expect_refused("counts_match_the_records", ["update item set ordered = 0"])
    expect failure_of(cancellation(4, 2, 0)) is none
  })
}

test "what's on hand is what was received, less what was broken or shipped" {
  with_shelf(() => {
    rule = "counts_match_the_records"
    expect_refused(rule, ["update item set on_hand = on_hand + 1 where id = 1"])
    expect_refused(rule, ["insert into item (sku, name, on_hand) values ('NEW', 'NEW', 1)"])
    expect_refused(rule, [
      "insert into movement (item_id, kind, pieces, recorded_by) values (1, 'breakage', 1, 1)",
    ])
    expect_refused(rule, [
      "update orders set status = 'shipped' where id = 1",
      "update item set ordered = 0",
    ])
    expect_refused("movements_never_change", ["update movement set pieces = 1"])
    expect_refused("movements_are_kept", ["delete from movement"])
  })
}

// ## Offers

test "an offer is never above what's held, and a paused listing has none" {
  with_shelf(() => {
    expect failure_of(["update listing set offered = held + 1"]) == invalid
    expect failure_of(["update listing set is_paused = true"]) == invalid
    expect failure_of(["update listing set is_paused = true, offered = 0"]) is none
  })
}

test "an offer is never above its maximum" {
  with_shelf(() => {
    expect failure_of(["update listing set max_offer = 2"]) == invalid
    expect failure_of(["update listing set max_offer = 0, offered = 0"]) == invalid
    expect failure_of(["update listing set max_offer = 2, offered = 2"]) is none
  })
}

test "a listing with a top_up_at is raised only in a top-up, which begins only when it's low" {
  with_shelf(() => {
    expect scene.change(1, `"top_up_at":2`).status() == 200
    expect scene.record(2, "receipts", 2).status() == 200
    kill()  // before it divides them

    rule = "raised_only_in_a_top_up"
    raise: sql.Statement =
      "update listing set offered = offered + 1, held = held + 1, revision = revision + 1"
    expect_refused(rule, [raise])
    expect_refused(rule, ["update listing set is_mid_top_up = true"])
    expect_refused(rule, ["update listing set top_up_at = 3", raise, raise])
    expect failure_of(["update listing set top_up_at = 3, max_offer = 3"]) == invalid
    expect failure_of([
      "update listing set top_up_at = 3",
      "update listing set is_mid_top_up = true",
      raise,
      raise,
    ]) is none
  })
}

test "held stock is let go only for a confirmation or an order, and only as far as that says" {
  with_shelf(() => {
    expect scene.set_paused(1, true).int_at("offer.held") == 3

    rule = "held_until_confirmed_or_sold"
    expect_refused(rule, ["update listing set held = 0"])
    expect_refused(rule, ["update listing set held = 1"])  // An earlier order was for 2.
    expect_refused(rule, ["update listing set held = 0, confirmed_at = now()"])
    expect_refused(rule, ["update listing set held = 1, last_displayed = 2, confirmed_at = now()"])
    expect failure_of(["update listing set last_displayed = 2, confirmed_at = now()"]) is none

    // That confirmation is in the past now.
    wait(1s)
    expect_refused(rule, ["update listing set held = 2"])
    expect failure_of(["update listing set held = 2, last_displayed = 2, confirmed_at = now()"])
      is none
  })
}

test "an order for one unit doesn't let go of two" {
  with_shelf(() => {
    rule = "held_until_confirmed_or_sold"
    expect_refused(rule, new_order(2, 1) + ["update listing set offered = 1, held = 1"])
    expect_refused(rule, ["update listing set offered = 1, held = 1"] + new_order(2, 1)[..4])
  })
}

test "a raise is newly held under a new revision, and nothing else is" {
  with_shelf(() => {
    expect scene.record(2, "receipts", 1).status() == 200
    kill()  // before it offers that box

    rule = "raise_is_held_and_numbered"
    expect_refused(rule, ["update listing set offered = 4, held = 4"])
    expect_refused(rule, ["update listing set held = 4"])
    expect_refused(rule, ["update listing set revision = revision - 1"])
    expect_refused(rule, [
      "update listing set offered = 2",
      "update listing set offered = 3, revision = revision + 1",
    ])
    expect_refused("listing_begins_with_nothing", [
      "insert into listing (storefront_id, code, title, held) values (2, 'NEW', 'NEW', 1)",
    ])
    expect failure_of(["update listing set offered = 4, held = 4, revision = revision + 1"]) is none
  })
}

test "a raise has to fit in the free stock, which leaves out a cut that isn't confirmed" {
  with_shelf(() => {
    expect_refused("offers_fit_the_stock", [
      "update listing set offered = 4, held = 4, revision = revision + 1",
    ])

    // Listing 2 is a box by itself. The gift is cut to nothing, but still holds the last three.
    expect scene.set_paused(1, true).int_at("offer.held") == 3
    expect open_listing(scene.add_account("Gmarket", "storefront"), "BOX", [(2, 1)]) == 2
    expect_refused("raises_fit_the_free_stock", [
      "update listing set offered = 1, held = 1, revision = 1 where id = 2",
    ])
  })
}

test "a loss can't be saved without cutting the offers to what's left" {
  with_shelf(() => {
    breakage: List<sql.Statement> = [
      "insert into movement (item_id, kind, pieces, recorded_by) values (1, 'breakage', 17, 1)",
      "update item set on_hand = on_hand - 17 where id = 1",
    ]
    expect_refused("offers_fit_the_stock", breakage)

    // This order leaves the listing's offer alone.
    expect_refused("offers_fit_the_stock", new_order(2, 1)[..4])
    expect failure_of(breakage + ["update listing set offered = 2"]) is none
  })
}

test "a listing's contents don't change while it holds stock" {
  with_shelf(() => {
    expect scene.set_paused(1, true).int_at("offer.held") == 3

    rule = "held_contents_never_change"
    expect_refused(rule, ["update listing_part set pieces = 1"])
    expect_refused(rule, ["delete from listing_part where item_id = 2"])
    expect_refused(rule, ["insert into listing_part values (1, 3, 1)"])
  })
}

// ## Codes and moves

test "a storefront can't have two listings with one code" {
  with_shelf(() => {
    expect failure_of(["insert into listing (storefront_id, code, title) values (2, 'NEW', 'NEW')"])
      is none
    expect failure_of(["update listing set code = 'GIFT' where code = 'NEW'"])
      == "it already exists"
    expect failure_of([
      "insert into listing (storefront_id, code, title) values (3, 'GIFT', 'GIFT')",
    ]) is none
    expect failure_of(["update listing set storefront_id = 2"]) == "it already exists"
  })
}

test "a listing doesn't move while it holds stock, and its orders never do" {
  with_shelf(() => {
    expect scene.set_paused(1, true).int_at("offer.held") == 3

    move: sql.Statement = "update listing set storefront_id = 3"
    expect_refused("held_listing_never_moves", [move])
    expect_refused("only_an_orders_status_changes", [
      "update orders set storefront_id = 3 where id = 1",
    ])
    expect failure_of([
      "update listing set held = 0, last_displayed = 0, confirmed_at = now()",
      move,
    ]) is none
  })
}

// ## Upgrading

// The steps of the first release, which had no tally.
const first_release = 13

// 30 soaps were received and 3 broke. Orders for 2, 4 and 8 are open, canceled and shipped. A box
// has no records at all.
const old_rows: Sql = """
  insert into account (name, role) values ('Naver', 'storefront');
  insert into item (sku, name, on_hand, ordered) values ('SOAP', 'SOAP', 19, 2), ('BOX', 'BOX', 0, 0);
  insert into movement (item_id, kind, pieces, recorded_by)
    values (1, 'receipt', 30, 1), (1, 'breakage', 3, 1);
  insert into listing (storefront_id, code, title, offered, held, revision)
    values (2, '1+1', '1+1', 5, 8, 1);
  insert into listing_part values (1, 1, 2);
  insert into orders (storefront_id, reference, listing_id, quantity, oversold, status)
    values (2, 'A', 1, 1, 0, 'open'), (2, 'B', 1, 2, 0, 'canceled'), (2, 'C', 1, 4, 0, 'shipped');
  insert into order_part values (1, 1, 2), (2, 1, 4), (3, 1, 8)
  """

// The database has `old_rows`, and then those `changes`. The server upgrades it as it starts.
fn with_old_database(changes: [Sql] = [], autostart: Bool = true, steps: fn()) {
  migrations = Migrations.steps[..first_release]
  test_db.run(main.main, migrations, autostart, inserts: [old_rows] + changes, steps)
}

test "the tally starts from the rows that the first release left" {
  with_old_database(() => {
    tallies = test_db.rows("""
      select concat_ws(' ', tallied_on_hand, tallied_ordered, tallied_offered, tallied_held)
      from item order by id
      """)
    expect tallies == [["19 2 10 16"], ["0 0 0 0"]]
    expect close(seller(), 1, "cancel").status() == 200
    expect scene.record(2, "receipts", 1).status() == 200
  })
}

test "an older listing has no max_offer or top_up_at, and is raised as it was" {
  with_old_database(() => {
    expect scene.change(1, `"title":"비누"`).contains(`"max_offer":null,"top_up_at":null`)
    _ = scene.record(1, "receipts", 3)
    naver = scene.sign_in("Naver", 2)
    _ = scene.confirm(naver, 1, 5)
    scene.wait_for_division()
    expect scene.offered([1]) == [10]
  })
}

test "an older listing moves once it's confirmed at 0, and leaves its orders behind" {
  with_old_database(() => {
    naver = scene.sign_in("Naver", 2)
    coupang = scene.add_account("Coupang", "storefront")
    _ = scene.set_paused(1, true)
    _ = scene.confirm(naver, 1, 0)
    expect scene.move_to(coupang, 1).int_at("storefront_id") == coupang.id
    expect close(naver.client, 1, "cancel").status() == 200
  })
}

test "an older order shows no unfillable, and can still be canceled or shipped" {
  how = each("cancel", "ship")
  with_old_database(() => {
    expect seller().get("/orders/1").contains(`"unfillable":null`)
    closed = close(seller(), 1, how)
    expect closed.status() == 200 and closed.contains(`"unfillable":null`)
  })
}

test "an upgrade ends the first account's stored token, and no other" {
  tokens: Sql = "update account set token_hash = sha256(name::bytea)"
  with_old_database(changes: [tokens], () => {
    expect scene.with_token("thief", "admin").get("/listings").status() == 401
    expect scene.with_token("Naver", "Naver").get("/listings").status() == 200
    expect failure_of(["update account set token_hash = sha256('new') where id = 1"]) == invalid
  })
}

test "an upgrade stops if the counts don't match the records" {
  wrong: Sql = "update item set ordered = 3 where id = 1"
  with_old_database(changes: [wrong], autostart: false, () => {
    with db.Pool = db.new_pool() {
      var opened = test_db.of_scene()
      opened.migrate<Migrations>() catch e {
        expect "{e}".contains("counts_match_the_records")
        return
      }
    }

    panic("the migrations ran")
  })
}
