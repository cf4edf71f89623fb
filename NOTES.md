# Notes

## Open questions
- **Should canceling or shipping refuse a quantity in the query string?** The ticket says that both work
  as before with no body, and that an unlisted query name is ignored. So rule 14 is taken to be about the
  body, and `POST /orders/1/cancel?quantity=1` cancels the whole order.
- **Should `POST /accounts/:id/token` refuse a body too?** It's the only other write that ignores one.
  The ticket doesn't name it, and a token can be replaced again, so it still does.

## Rules that must always hold
1. I never newly advertise what I don't have: raised offers, broken down into their pieces, fit in
   the free stock.
2. Stock that's taken from one listing is offered elsewhere only after that storefront has confirmed
   the lower number.
3. A canceled bundle frees exactly the pieces that it held when it was ordered, and only once.
4. An order counts once, however often it's reported, and its pieces leave the shelf once.
5. After breakage or an oversold order, my offers are cut at once to what's left.
6. A storefront never sees or changes another's listings or orders.
7. What's on hand is what was received, less what was broken or shipped. What's ordered is the pieces
   of the open orders.
8. No listing is ever offered more than its `max_offer`.
9. A listing with a `top_up_at` is never raised outside a top-up.
10. Stock doesn't sit idle while it's wanted. Once offers have settled and every cut is confirmed, no
    listing on sale could have another unit, unless it's at its `max_offer` or between top-ups.
11. Moving a listing changes no order, and no count of pieces on hand or ordered.
12. No storefront ever has two listings with the same code.
13. Offers keep following changes, whatever a server's clock says.
14. A request to cancel or ship part of an order never closes it.
15. No new order shows `unfillable` 0 unless all of its pieces were available.

## Other rules
- Offers follow a change within about a second, and follow aging sales within an hour. Pausing a
  listing, lowering its `max_offer` below its offer, or a loss that leaves too little for the offers,
  cuts them before the reply.
- Records are dated by the database's clock. If that's set back, or an older build with a fast
  clock has stalled the offers, they catch up within about two seconds, and the log says so.
- Every listing gets one unit while stock lasts, best sellers first and then oldest first. The rest
  goes in proportion to recent units sold, plus one: each further unit goes to the listing that has
  the fewest for its sales, in that same order in a tie. What a bundle can't use goes to the others.
- A listing's share is what that gives it. It stops at its `max_offer`, or between top-ups at its
  present offer, and the others go on. What nobody can take stays free.
- A top-up begins whenever the offer is at or below `top_up_at`, for whatever reason, and ends when
  the offer reaches its share. So one that ends on a small share above `top_up_at` isn't taken up
  again when more stock arrives. Raising `max_offer` doesn't begin one.
- A top-up that's under way goes on through a change of settings, toward the new share, even if
  `top_up_at` is lowered or `max_offer` is raised. Clearing `top_up_at` ends it, and so does lowering
  `max_offer` to the offer or below. Giving a listing its first `top_up_at` begins one only if its
  offer is at or below that number, even if it was still waiting for its share.
- "Recent" is the last 14 days, counted from when each order was reported.
- If too little is free to bring every listing up to its share, it goes by the same rule, counting
  what each is already offered. So a listing with none is served first.
- A canceled order isn't a sale. Its pieces become free for any listing.
- Part of a listing's share stays free while it waits for its own confirmation, or for another of
  its items. It isn't lent to other listings.
- A listing whose storefront never confirms a lower number keeps the stock, with no time limit. The
  seller can take over its account with a new token, and confirm for it.
- Breakage doesn't cut offers to fit beside an unconfirmed cut. If two listings hold 10 each, one is
  paused and 10 break, the other is still offered 10, and `free` shows -10 until the first confirms.
- A bundle's contents change only while no stock is held for it. Any order that's reported after the
  change is taken to be for the new contents.
- A listing doesn't move while stock is held for it. That goes for one entered under the wrong
  storefront too, since a site may display an offer that it has never confirmed.
- A moved listing keeps its `revision`, even if it moves back. An oversold order that its old
  storefront hadn't reported by the move gets a 404, so it isn't counted.
- A move that's wrong in several ways gets `unknown_storefront` before `code_taken`, and that before
  `still_on_sale`.
- A confirmation from before a move that's retried under its `Idempotency-Key` gets its first reply
  again, and changes nothing.
- An order for more units than were held for its listing is recorded, with the extra units marked
  `oversold`. So a mistaken one can cut every offer that shares its items to 0, until it's canceled.
- An order is for one listing, and is canceled or shipped whole. Report each line of a cart under its
  own reference. To reduce an order, take the smaller one's units off the display as for any sale,
  report it, and then cancel the first. The smaller one counts as a new sale, so it uses up that much
  of the listing's hold, or is marked `oversold`.
- A body that's refused on canceling or shipping gets its 400 before any 404 or 409 about the order.
  One of only spaces is refused too.
- A cancellation or shipment that an older build answered, and that's retried within a day under its
  `Idempotency-Key`, gets its first reply again, which has no `unfillable`.
- Ordered pieces leave the shelf when the warehouse marks the order as shipped. After that it can't
  be canceled, and a return is a receipt.
- An order for a paused listing is still recorded. One that's reported again after it's canceled
  stays canceled.
- Breakage can't be more than what's on hand, and an order ships only if all its pieces are there.
  The warehouse chooses which orders go first in a shortage.
- An item limits a listing if, as the stock is divided, too few are left when the listing's turn for
  another unit comes. If several of its items are short by then, each counts. A listing whose
  share reaches its `max_offer` is limited by nothing, though it counts as using its items. Every
  other listing on sale has a limiting item, even when stock is plentiful.
- The bottlenecks go by the shares that listings would have if all were topping up, and every cut
  had been confirmed.
- The bottlenecks leave out paused listings, and items that only one listing on sale contains.
- An item is in the shortfalls if less of it is available than it would take for every listing that
  isn't paused to have its `max_offer`, or one unit if it has none. It needn't be shared, or in any
  listing.
- A storefront can tell how busy the others are. Listings and orders are numbered in one sequence for
  all of them, and its own offers move with their sales. Rule 6 is about what's in their listings and
  orders.
- SKUs, listing codes and order references are 1 to 100 ASCII characters with no spaces, and case
  matters. Names, titles and notes have up to 200 characters in any language.
- Account 1 is the seller's, and only `ADMIN_TOKEN` opens it. Asking for its token gets a 409. To end
  that token, change the setting and restart each copy of the server.
- A request that's already under way when its token is replaced may still be saved.
- Nothing is deleted. To retire a listing, pause it. It counts toward the 20,000 until it holds
  nothing.
- A database from the first release is checked as it's upgraded. If its counts don't match its
  records, or its offers don't fit its stock, the server doesn't start until they're corrected.
