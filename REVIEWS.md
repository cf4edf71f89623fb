# Reviews

## 2027-01-07, at a74f905
**No bug was found.** All of this was tried on the built program, with Postgres:
- README.md's walkthrough, the move included. Every reply is as it says.
- 12,000 random steps (receipts, breakage, orders, confirmations, settings, contents and moves) through
  two copies of the server, with kills. After each, the offers, counts, bottlenecks and shortfalls
  matched a new model that was written from NOTES.md and hands out one unit at a time.
- Sixteen callers ordering, canceling, shipping, confirming and moving at once for a minute, retrying
  while either copy was killed. There was no 500, and the counts matched the callers' own books.
  Offers also caught up within a second after the database's connections were cut during a division.
- Strangers and the wrong roles, repeated references and keys, a page's `next` after a restart, odd
  text (NUL, half a surrogate pair, emoji, decomposed Hangul), and numbers at and past their limits.
- 20,000 listings made through the API (30 s), and 20,000 over 380,001 items. The slowest request,
  breakage that cut every offer, took 4.2 s. The first offers on that shelf took 5.7 s.

Not tried: waiting for sales to age past 14 days, and upgrading an older database.

### For the owner to decide
NOTES.md names each of these, so none is counted as a bug. Each was seen, and could hurt. Worst first:

1. **After breakage, a site can be told to keep selling stock that another may still sell.** Naver and
   Coupang hold 10 soaps each. Pause Naver's listing, and break 10. Coupang is still offered 10, with
   `free` at -10. Naver then sells its 10, none marked `oversold`, and only that cuts Coupang to 0.
   Should Coupang be cut until Naver confirms?
2. **A late order can be recorded as the wrong goods.** A listing of one soap sells out, and its
   contents are changed to two towels. Once those are offered, the site reports one more sale of the
   soap. It's recorded as two towels with `oversold` 0, so nothing warns the warehouse. Should an order
   be able to say which contents it was for?
3. **A late order can't be recorded after a move.** Naver sells all 3 soaps, and the listing moves to
   Coupang. Naver reports a fourth sale, and gets the ticket's 404. When 5 more arrive, Coupang is
   offered all 5, though Naver's customer is owed one, and the seller sees no sign of it. Should the old
   storefront be able to report it?
4. **A listing that's entered under the wrong storefront can't simply be moved,** though the ticket
   asks for that. With 100 in stock it holds all 100 within a second, and the move gets a 409
   `still_on_sale`. Paused, it keeps them, and a new listing on the right storefront is offered 0,
   until the wrong one confirms 0. The seller's own confirmation gets a 403, and taking over the
   account ends that storefront's token. This is the open question in NOTES.md. Should the seller be
   able to confirm 0 for a storefront? That would also free the stock of one that has gone silent.
5. **One mistyped order takes other storefronts off sale.** Naver and Coupang hold 10 each, and Naver
   reports 100,000. Coupang is cut to 0 at once. After the order is canceled, Coupang stays at 0 until
   it has confirmed. Should an order that far over its hold wait for the seller?
