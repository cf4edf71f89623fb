# Notes

## Rules that must always hold
The top of src/main.stet says what enforces each of these.

### Offers
1. I never newly advertise what I don't have: raised offers, broken down into their pieces, fit in
   the free stock.
2. Stock that's taken from one listing is offered elsewhere only after that storefront has confirmed
   the lower number.
3. After breakage or an oversold order, my offers are cut at once to what's left.
4. No listing is ever offered more than its `max_offer`.
5. A listing with a `top_up_at` is never raised outside a top-up.
6. Stock doesn't sit idle while it's wanted. Once offers have settled and every cut is confirmed, no
   listing on sale could have another unit, unless it's at its `max_offer` or between top-ups.
7. Offers keep following changes, whatever a server's clock says.

### Storefronts and their listings
8. A storefront never sees or changes another's listings or orders.
9. No storefront ever has two listings with the same code.
10. Moving a listing changes no order, and no count of pieces on hand or ordered.

### Counts and orders
11. What's on hand is what was received, less what was broken or shipped. What's ordered is the pieces
    of the open orders.
12. An order counts once, however often it's reported, and its pieces leave the shelf once.
13. A canceled bundle frees exactly the pieces that it held when it was ordered, and only once.
14. A request whose body asks to cancel or ship part of an order never closes it.
15. No new order shows `unfillable` 0 unless all of its pieces were available.

## Other rules

### Shares
- Every listing gets one unit while stock lasts, best sellers first and then oldest first. The rest
  goes in proportion to recent units sold, plus one: each further unit goes to the listing that has
  the fewest for its sales, in that same order in a tie. A listing stops when one of its items runs
  short, at its `max_offer`, or between top-ups at its present offer, and the others go on.
- Recent sales are the orders that were reported in the last 14 days and aren't canceled.
- If too little is free to bring every listing up to its share, it goes by the same rule, counting
  what each is already offered. So a listing with none is served first.
- Part of a listing's share stays free while it waits for its own confirmation, or for another of
  its items. It isn't lent to other listings.

### Top-ups
- A top-up begins whenever the offer is at or below `top_up_at`, for whatever reason, and at no other
  time. So a receipt or a higher `max_offer` doesn't begin one, even if the last ended on a small
  share. Nor does a first `top_up_at` below the offer, even if the listing was still short of its share.
- It ends when the offer reaches its share, when `top_up_at` is cleared, or when `max_offer` is lowered
  to the offer or below. It goes on through any other change of settings, toward the new share.

### When offers change
- Offers follow a change within about a second, and follow aging sales within an hour. Pausing a
  listing cuts its offer before the reply.
- If the database's clock is set back, or an older build with a fast clock has stalled the offers,
  they catch up within about two seconds, and the log says so.

### Held stock
- A listing whose storefront never confirms a lower number keeps the stock, with no time limit. The
  seller can take over its account with a new token, and confirm for it.
- Breakage doesn't cut offers to fit beside an unconfirmed cut. If two listings hold 10 each, one is
  paused and 10 break, the other is still offered 10, and `free` shows -10 until the first confirms.

### Moves
- A listing that was entered under the wrong storefront waits like any other until it holds nothing,
  since a site may display an offer that it has never confirmed.
- A moved listing keeps its `revision`, even if it moves back. An oversold order that its old
  storefront hadn't reported by the move gets a 404, so it isn't counted.
- A move that's wrong in several ways gets `unknown_storefront` before `code_taken`, and that before
  `still_on_sale`.

### Orders
- An order is for one listing, so report each line of a cart under its own reference. One for a
  paused listing is still recorded.
- A mistaken order can cut every offer that shares its items to 0. Canceling it frees its pieces for
  any listing, but the listings that were cut still have to confirm before they're raised.
- To reduce an order, take the smaller one's units off the display as for any sale, report it, and then
  cancel the first. The smaller one counts as a new sale, so it uses up that much of the listing's
  hold, or is marked `oversold` and may cut other offers.
- An order that's reported again after it's canceled stays canceled. A return of a shipped order is
  a receipt.
- The warehouse chooses which orders ship first in a shortage.
- A body that's refused on canceling or shipping gets its 400 before any 404 or 409 about the order.
  One of only spaces is refused too.

### Bottlenecks
- The bottlenecks go by the shares that listings would have if all were topping up, and every cut had
  been confirmed. An item limits a listing if too few are left when the listing's turn for another
  unit comes, and if several are short by then, each counts. So even when stock is plentiful, each
  listing has a limiting item unless it reaches its `max_offer`, and then it still counts as using
  its items. Paused listings are left out, and so are items that only one listing on sale contains.

### Accounts
- Account 1 is the seller's, and asking for its token gets a 409. To end that token, change
  `ADMIN_TOKEN` and restart each copy of the server.
- Asking for a token ignores the request's body. A request that's already under way when its token is
  replaced may still be saved.
- A storefront can tell how busy the others are. Listings and orders are numbered in one sequence for
  all of them, and its own offers move with their sales. Rule 8 is about what's in their listings and
  orders.

### Records
- SKUs, listing codes and order references are 1 to 100 ASCII characters with no spaces, and case
  matters. Names, titles and notes have 1 to 200 characters in any language.
- Breakage can't be more than what's on hand. A receipt that's too large goes on sale like any other,
  and can only be corrected as breakage.
- Nothing is deleted. To retire a listing, pause it. It counts toward the 20,000 until it holds
  nothing.
- A saved request that's retried within a day under its `Idempotency-Key` gets its first reply again,
  and changes nothing. That goes for a confirmation from before a move, and for a cancellation or
  shipment that an older build answered, whose reply has no `unfillable`. Reporting an order and asking
  for a token ignore that header.
- A database from the first release is checked as it's upgraded. If its counts don't match its
  records, or its offers don't fit its stock, the server doesn't start until they're corrected.
