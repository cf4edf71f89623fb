# Notes

## Open questions
SPEC.md is a short brief, so these were decided here. The owner may want them otherwise.

- **What if a storefront reports more units than were held for its listing?** The sale has already
  happened, so it's recorded, with the extra units marked `oversold`. It isn't refused.
- **What is "recent"?** The last 14 days, counted from when each order was reported.
- **What if a storefront never confirms a lower number?** Its listing keeps the stock, with no time
  limit. The seller can take over its account with a new token, and confirm for it.
- **When may a bundle's contents change?** Only while no stock is held for it, as when it's paused
  and its storefront has confirmed zero. Otherwise an order could be for either version.
- **When do ordered pieces leave the shelf?** The brief has no such step, so the warehouse marks an
  order as shipped. After that it can't be canceled, and a return is a receipt.

## Rules that must always hold
1. I never newly advertise what I don't have: raised offers, broken down into their pieces, fit in
   the free stock.
2. Stock that's taken from one listing is offered elsewhere only after that storefront has confirmed
   the lower number.
3. A canceled bundle frees exactly the pieces that it held when it was ordered, and only once.
4. An order counts once, however often it's reported, and its pieces leave the shelf once.
5. After breakage or an oversold order, my offers are cut at once to what's left.
6. A storefront never sees or changes another's listings or orders.
