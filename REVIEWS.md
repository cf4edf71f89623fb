# Reviews

## 2027-01-07, at a74f905
**No bug was found.** All of this was tried on the built program, with Postgres:
- README.md's walkthrough, the move included. Every reply is as it says.
- 12,000 random steps (receipts, breakage, orders, confirmations, settings, contents and moves) through
  two copies of the server, with kills. After each, the offers, counts, bottlenecks and shortfalls
  matched a new model that was written from NOTES.md and hands out one unit at a time.
- Sixteen callers ordering, canceling, shipping, confirming and moving at once for a minute, retrying
  while either copy was killed. There was no 500, and the counts matched the callers' own books.
  Offers also caught up within a second after the database's connections were cut during a division.
- Strangers and the wrong roles, repeated references and keys, a page's `next` after a restart, odd
  text (NUL, half a surrogate pair, emoji, decomposed Hangul), and numbers at and past their limits.
- 20,000 listings made through the API (30 s), and 20,000 over 380,001 items. The slowest request,
  breakage that cut every offer, took 4.2 s. The first offers on that shelf took 5.7 s.

Not tried: waiting for sales to age past 14 days, and upgrading an older database.

### For the owner to decide
NOTES.md names each of these, so none is counted as a bug. Each was seen, and could hurt. Worst first:

1. **After breakage, a site can be told to keep selling stock that another may still sell.** Naver and
   Coupang hold 10 soaps each. Pause Naver's listing, and break 10. Coupang is still offered 10, with
   `free` at -10. Naver then sells its 10, none marked `oversold`, and only that cuts Coupang to 0.
   Should Coupang be cut until Naver confirms?
2. **A late order can be recorded as the wrong goods.** A listing of one soap sells out, and its
   contents are changed to two towels. Once those are offered, the site reports one more sale of the
   soap. It's recorded as two towels with `oversold` 0, so nothing warns the warehouse. Should an order
   be able to say which contents it was for?
3. **A late order can't be recorded after a move.** Naver sells all 3 soaps, and the listing moves to
   Coupang. Naver reports a fourth sale, and gets the ticket's 404. When 5 more arrive, Coupang is
   offered all 5, though Naver's customer is owed one, and the seller sees no sign of it. Should the old
   storefront be able to report it?
4. **A listing that's entered under the wrong storefront can't simply be moved,** though the ticket
   asks for that. With 100 in stock it holds all 100 within a second, and the move gets a 409
   `still_on_sale`. Paused, it keeps them, and a new listing on the right storefront is offered 0,
   until the wrong one confirms 0. The seller's own confirmation gets a 403, and taking over the
   account ends that storefront's token. This is the open question in NOTES.md. Should the seller be
   able to confirm 0 for a storefront? That would also free the stock of one that has gone silent.
5. **One mistyped order takes other storefronts off sale.** Naver and Coupang hold 10 each, and Naver
   reports 100,000. Coupang is cut to 0 at once. After the order is canceled, Coupang stays at 0 until
   it has confirmed. Should an order that far over its hold wait for the seller?

## 2027-01-07, second review, at e80eb2c
**One bug was found.** This review looked where the first didn't, on the built program with Postgres.

### Bug: a fast clock on the server stalls the offers, even after the clock is corrected
**Input.** Make a storefront, an item and one listing of a single piece, with no stock. Run the server
with its clock ahead of the database's, as can happen when they're on different machines, and record a
receipt of 100. (The program is linked statically, so its clock was shifted by ptrace.)

**The right answer.** The listing is offered 100 within about a second, as NOTES.md says. Rule 10 says
that wanted stock doesn't sit idle, and nothing asks for the two clocks to agree. At the least, offers
should follow changes again once the clock is right.

**What it did.**
- With the clock 30 s fast, the offer took 30.8 s. With it 30 s slow, it took 0.8 s.
- With it 9 hours fast, as when Korean time is taken for UTC, the offer stayed at 0.
- It stayed at 0 after a restart **with the right clock**. Another receipt of 50, a new listing,
  breakage of 1, pausing and resuming, a second restart and the hourly job changed no offer. When the
  trial ended, three minutes later, 149 pieces were `free` and both listings were offered 0. The
  database had the next division due in nearly 9 hours.
- Nothing warned of it. Every request succeeded, `/healthz` said `ok`, and the log had no complaint.

### Also tried, with no bug
- Upgrades from the builds at 28c8410, 1f19193 and 51dbdfe, each after 250 random steps, and then 350
  more through the old and new builds side by side. Records, tokens and an `Idempotency-Key` carried
  over, with no 500. Account 1's stored token was ended, and the two oldest builds wouldn't restart.
- Sales aging, by backdating an order and the hourly timer. The sale counted until it was 14 days old,
  and then offers of 90 and 10 settled at 50 each.
- Odd `PATCH` bodies (repeated or unknown fields, EUC-KR), references with URL characters, another
  caller's `next`, and one key across items, routes, accounts and a replaced token.
- 20,000 listings with five orders a second and four storefronts confirming. No order or confirmation
  took over 0.4 s. With 2,000,000 old orders and 200,000 retired listings added, a page of `GET /items`
  took 15 s, and each other request tried took under a second.
- `GET /bottlenecks` with 200,000 shared items that are all sold out. It answers in 2 s if their names
  have 100 Hangul characters, but gets a 507 if they have 200, and it has no pages. The limits allow
  that shelf, but no real seller would have it.

Not tried: a database failover, and a connection pooler.

### More for the owner to decide
Each was seen, and none breaks a written rule. Worst first:

6. **Canceling part of an order cancels all of it, for good.** Order 5, and cancel it with the body
   `{"quantity":1}`. The reply is a 200, and all 5 are offered again while the customer is owed 4.
   Reporting it again doesn't reopen it. Shipping with that body ships all 5. Should those two routes
   refuse a body, as the others refuse an unknown field?
7. **A mistyped receipt goes on sale at once, and can only be corrected as breakage.** With 20 on hand
   and two listings, enter 1,000 for 100, and then break 900. Each still holds 510 until it confirms.
   An order for 300, with 120 on hand, shows `oversold` 0. Should such an order be marked, and should a
   correction be told apart from breakage?
8. **Reducing an order as NOTES.md says can take another storefront off sale.** Naver and Coupang hold
   10 each. Naver sells 10, and reduces that to 9. The new order shows `oversold` 9, and Coupang is cut
   to 0 until it confirms, though 11 are left. Should an order's quantity be reducible?
9. **One unconfirmed unit idles half of a delivery.** Naver is cut from 10 to 9 and doesn't confirm.
   1,000 arrive, and 499 stay free until it does, or the seller pauses its listing. Should they be lent?
10. **A top-up can end just before the delivery that it needed.** A listing with `top_up_at` 10 and
    `max_offer` 500 gets 11 of the first 22. When 1,000 more arrive, it stays at 11 and the other listing
    gets 1,011. Should a receipt begin a top-up?
11. **The shortfalls warn too late for listings with no `max_offer`.** Two such listings sell 998 of
    1,000, and the shortfalls are empty. Should recent sales count toward `needed`?
12. **A run of oversold orders is slow on the largest shelf.** With 20,000 listings that share a box,
    1,000 one-unit orders took 17 to 63 s when oversold, and under 3 s when held. With 2,000 listings it
    was 6 s at most. On another full shelf, 2,000 orders from 300 callers, 1,355 of them oversold, took
    129 s, and 55 got a 503. Is that fast enough for a flash sale?
13. **`GET /orders?storefront_id=3` gives the seller every storefront's orders,** with no error, though
    that filter works on `/listings`. Should it filter, or be refused?
