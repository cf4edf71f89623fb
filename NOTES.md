# Notes

## Open questions
SPEC.md is a short brief, so these were decided here. The owner may want them otherwise.

- **What if a storefront reports more units than were held for its listing?** The sale has already
  happened, so it's recorded, with the extra units marked `oversold`. It isn't refused. So one
  mistaken order for 100,000 cuts every offer that shares its items to 0, until it's canceled.
- **What is "recent"?** The last 14 days, counted from when each order was reported.
- **What if a storefront never confirms a lower number?** Its listing keeps the stock, with no time
  limit. The seller can take over its account with a new token, and confirm for it. Until then
  the rest of its share of new stock is offered to nobody: with two listings, that was 450 of a
  receipt of 1,000. It could be lent to the others, who would then have to confirm to give it back.
- **Should breakage cut offers to fit beside an unconfirmed cut?** It doesn't. Two listings hold 10
  each, one is paused, and 10 break. The other is still offered 10, so 20 may be on display until
  the first confirms, and `free` shows -10. Cutting it too is safer, but stops its sales meanwhile.
- **Should an order be reducible in place?** It isn't. The smaller order that replaces it counts as a
  new sale, so it uses up that much of the listing's hold, or is marked `oversold`.
- **When may a bundle's contents change?** Only while no stock is held for it, as when it's paused
  and its storefront has confirmed zero. Otherwise an order could be for either version. An oversold
  order that's reported after the change is still taken to be for the new contents.
- **When do ordered pieces leave the shelf?** The brief has no such step, so the warehouse marks an
  order as shipped. After that it can't be canceled, and a return is a receipt.
- **May a storefront tell how busy the others are?** It can. Listings and orders are numbered in one
  sequence for all of them, and its own offers move with their sales. Rule 6 is taken to be about
  what's in their listings and orders.

## Rules that must always hold
1. I never newly advertise what I don't have: raised offers, broken down into their pieces, fit in
   the free stock.
2. Stock that's taken from one listing is offered elsewhere only after that storefront has confirmed
   the lower number.
3. A canceled bundle frees exactly the pieces that it held when it was ordered, and only once.
4. An order counts once, however often it's reported, and its pieces leave the shelf once.
5. After breakage or an oversold order, my offers are cut at once to what's left.
6. A storefront never sees or changes another's listings or orders.
7. What's on hand is what was received, less what was broken or shipped. What's ordered is the pieces
   of the open orders.

## Other rules
- Offers follow a change within about a second, and follow aging sales within an hour. Pausing a
  listing, or a loss that leaves too little for the offers, cuts them before the reply.
- Every listing gets one unit while stock lasts, best sellers first and then oldest first. The rest
  goes in proportion to recent units sold, plus one: each further unit goes to the listing that has
  the fewest for its sales, in that same order in a tie. What a bundle can't use goes to the others.
- If too little is free to bring every listing up to its share, it goes by the same rule, counting
  what each is already offered. So a listing with none is served first.
- A canceled order isn't a sale. Its pieces become free for any listing.
- Part of a listing's share stays free while it waits for its own confirmation, or for another of
  its items. It isn't lent to other listings.
- An order is for one listing, and is canceled or shipped whole. Report each line of a cart under its
  own reference. To reduce an order, take the smaller one's units off the display as for any sale,
  report it, and then cancel the first.
- An order for a paused listing is still recorded. One that's reported again after it's canceled
  stays canceled.
- Breakage can't be more than what's on hand, and an order ships only if all its pieces are there.
  The warehouse chooses which orders go first in a shortage.
- An item limits a listing if, as the stock is divided, too few are left when the listing's turn for
  another unit comes. If several of its items are short by then, each counts. So every listing on
  sale has a limiting item, even when stock is plentiful.
- The bottlenecks go by each listing's share, as if every cut had been confirmed.
- The bottlenecks leave out paused listings, and items that only one listing on sale contains.
- SKUs, listing codes and order references are 1 to 100 ASCII characters with no spaces, and case
  matters. Names, titles and notes have up to 200 characters in any language.
- Account 1 is the seller's, and only `ADMIN_TOKEN` opens it. Asking for its token gets a 409. To end
  that token, change the setting and restart each copy of the server.
- A request that's already under way when its token is replaced may still be saved.
- Nothing is deleted. To retire a listing, pause it. It counts toward the 20,000 until it holds
  nothing.
- A database from the first release is checked as it's upgraded. If its counts don't match its
  records, or its offers don't fit its stock, the server doesn't start until they're corrected.
