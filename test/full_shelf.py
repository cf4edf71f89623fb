#!/usr/bin/env python3
# The largest shelf that the limits allow: 20,000 listings of 20 items each, which all share one box.
import os
import subprocess
import sys
import time

sys.dont_write_bytecode = True
from server import SELLER, running, wait_until

BOX = 1

# Adding these through the API would take minutes. The first 200,000 orders are the recent sales.
# Each listing held just a box when they were made, and gets its other items afterward.
FILL = """
begin;
insert into item (sku, name, on_hand)
  select 'SKU-' || n, '상품 ' || n, case when n = 1 then 999999999 else n * 7919 % 5000 * 100000 end
  from generate_series(1, 5000) n;
insert into listing (storefront_id, code, title)
  select {shop}, 'L-' || n, repeat('선', 200) from generate_series(1, 19999) n;
insert into listing_part (listing_id, item_id, pieces) select id, 1, 1 from listing;
insert into orders (storefront_id, reference, listing_id, quantity, oversold)
  select {shop}, 'O-' || n, 1 + n::bigint * n % 19999, 1 + n % 3, 1 + n % 3
  from generate_series(1, 200000) n;
insert into order_part (order_id, item_id, pieces) select id, 1, quantity from orders;
update orders set status = 'shipped';
insert into movement (item_id, kind, pieces, recorded_by)
  select id, 'receipt', on_hand, 1 from item where on_hand > 0
  union all select 1, 'receipt', sum(quantity), 1 from orders;
analyze item, listing, listing_part, orders, order_part;
commit;
insert into listing_part (listing_id, item_id, pieces)
  select id, 2 + (id * 31 + k * (1 + id % 200)) % 4999, 1 + id * k % 1000
  from listing, generate_series(1, 19) k;
analyze listing_part
"""

# Every storefront confirms 0, and every listing gets both settings. Listing 1 has the largest.
GIVE_SETTINGS = """
update listing set held = 0, last_displayed = 0, confirmed_at = now(),
  max_offer = case when id = 1 then 1000000 else 2 + id * 7919 % 3000 end,
  top_up_at = case when id = 1 then 999999 else id * 7919 % 3000 / 4 end
"""


def run_sql(statements):
    subprocess.run(["psql", "-qX", "-v", "ON_ERROR_STOP=1", os.environ["DATABASE_URL"], "-c", statements], check=True)


with running() as server:
    def timed(token, method, path, body=None):
        start = time.monotonic()
        reply = server.call(token, method, path, body)
        print(f"{time.monotonic() - start:6.3f} s  {method} {path}", flush=True)
        return reply

    shop, token = server.add_storefront("Naver")
    run_sql(FILL.format(shop=shop))

    contents = [{"item_id": item, "pieces": 1000} for item in range(1, 21)]
    new = {"storefront_id": shop, "code": "LAST", "title": "선" * 200, "contents": contents}
    last = f"/listings/{timed(SELLER, 'POST', '/listings', new)['id']}"
    status, refusal = server.send(SELLER, "POST", "/listings", {**new, "code": "EXTRA"})
    assert (status, refusal["code"]) == (409, "too_many_listings")

    start = time.monotonic()
    wait_until(lambda: server.call(token, "GET", last)["offer"]["offered"] > 0)
    print(f"{time.monotonic() - start:6.3f} s  until the first offers", flush=True)

    assert all(item["free"] >= 0 for item in timed(SELLER, "GET", "/items")["items"])
    assert len(timed(token, "GET", "/listings")["items"]) == 500
    assert len(timed(token, "GET", "/orders")["items"]) == 500
    assert len(timed(SELLER, "GET", f"/orders?storefront_id={shop}&status=shipped")["items"]) == 500
    assert timed(SELLER, "GET", "/orders?storefront_id=999")["items"] == []
    assert timed(token, "GET", "/listings?awaits_confirmation=true")["items"] == []
    assert timed(SELLER, "GET", "/bottlenecks")["items"][0]["listings_limited"] > 1

    order = timed(token, "POST", "/orders", {"reference": "A", "listing_id": 1, "quantity": 1})
    assert order["unfillable"] == 0
    timed(SELLER, "POST", f"/orders/{order['id']}/ship", {})
    order = timed(token, "POST", "/orders", {"reference": "B", "listing_id": 20000, "quantity": 100000})
    items = [server.call(SELLER, "GET", f"/items/{part['item_id']}") for part in contents]
    fillable = min(item["on_hand"] - item["ordered"] + 100_000_000 for item in items) // 1000
    assert order["oversold"] > 0 and order["unfillable"] == max(100000 - fillable, 0)
    assert server.send(token, "POST", f"/orders/{order['id']}/cancel", {"note": "x" * 65_000})[0] == 400
    timed(token, "POST", f"/orders/{order['id']}/cancel")

    # Every offer has to be cut before this is answered.
    boxes = server.call(SELLER, "GET", f"/items/{BOX}")["on_hand"]
    timed(SELLER, "POST", f"/items/{BOX}/breakage", {"pieces": boxes})
    assert all(listing["offer"]["offered"] == 0 for listing in server.call(token, "GET", "/listings")["items"])
    assert timed(SELLER, "GET", "/bottlenecks")["items"][0]["listings_limited"] == 20000

    # A paused listing makes room once it holds nothing, and then can't come back over the quota.
    revision = timed(SELLER, "PATCH", last, {"is_paused": True})["offer"]["revision"]
    timed(token, "POST", f"{last}/confirmations", {"revision": revision, "displayed": 0})
    timed(SELLER, "PUT", f"{last}/contents", {"contents": contents})
    timed(SELLER, "POST", "/listings", {**new, "code": "EXTRA"})
    status, refusal = server.send(SELLER, "PATCH", last, {"is_paused": False})
    assert (status, refusal["code"]) == (409, "too_many_listings")

    # A listing moves once it holds nothing. Naver has every other code.
    other, other_token = server.add_storefront("Coupang")
    status, refusal = server.send(SELLER, "PATCH", "/listings/1", {"storefront_id": other})
    assert (status, refusal["code"]) == (409, "still_on_sale")
    timed(SELLER, "PATCH", last, {"storefront_id": other, "code": "L-19999"})
    assert [listing["code"] for listing in timed(other_token, "GET", "/listings")["items"]] == ["L-19999"]
    assert timed(other_token, "GET", "/orders")["items"] == []
    status, refusal = server.send(SELLER, "PATCH", last, {"storefront_id": shop})
    assert (status, refusal["code"]) == (409, "code_taken")
    timed(SELLER, "PATCH", last, {"storefront_id": shop, "code": "X" * 100})

    # All of the listings top up at once.
    run_sql(GIVE_SETTINGS)
    timed(SELLER, "POST", f"/items/{BOX}/receipts", {"pieces": 1_000_000_000})
    start = time.monotonic()
    wait_until(lambda: server.call(token, "GET", "/listings/1")["offer"]["offered"] > 1)
    print(f"{time.monotonic() - start:6.3f} s  until they're topped up", flush=True)

    listings = server.call(token, "GET", "/listings")["items"]
    assert max(listing["offer"]["offered"] - listing["max_offer"] for listing in listings) == 0
    assert timed(SELLER, "PATCH", "/listings/1", {"max_offer": 1, "top_up_at": 0})["offer"]["offered"] == 1
    assert 0 < timed(SELLER, "GET", "/bottlenecks")["items"][0]["listings_limited"] < 20000

    page = timed(SELLER, "GET", "/shortfalls?limit=20")
    ids = [item["item_id"] for item in page["items"] + timed(SELLER, "GET", f"/shortfalls?after={page['next']}")["items"]]
    assert len(ids) > 20 and ids == sorted(set(ids)) and BOX not in ids

    timed(SELLER, "POST", f"/items/{BOX}/breakage", {"pieces": 1_000_000_000})
    assert timed(SELLER, "GET", "/shortfalls")["items"][0]["item_id"] == BOX
