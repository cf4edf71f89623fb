# One Shelf, Many Listings

An HTTP service, on Postgres, that decides how many singles, multipacks and bundles each storefront
may advertise when they all draw on the same stock. It divides the stock by recent sales, takes it
back from slow listings, and shows the seller which shared item is limiting the most of them, and
what to reorder.

## Running it
Postgres 14 or later has to be installed. This runs on a development database of its own, unless
`DATABASE_URL` names one. `HOST` and `PORT` default to 127.0.0.1 and 8080, and several copies may
share a database. Offers and records go by its clock, and not by theirs.

    export ADMIN_TOKEN=$(openssl rand -hex 16)    # the seller's token
    stet build && kit/bin/with-database tmp/main

In another shell, with the same `ADMIN_TOKEN`:

    api() { curl -s "127.0.0.1:8080$2" -H "Authorization: Bearer $1" ${3:+--json "$3"}; echo; }

    api $ADMIN_TOKEN /accounts '{"name":"Naver","role":"storefront"}'
    NAVER=$(api $ADMIN_TOKEN /accounts/2/token '{}' | cut -d'"' -f4)
    api $ADMIN_TOKEN /items '{"sku":"SOAP","name":"쌀겨 비누"}'
    api $ADMIN_TOKEN /listings '{"storefront_id":2,"code":"S1","title":"비누","contents":[{"item_id":1,"pieces":1}]}'
    api $ADMIN_TOKEN /listings '{"storefront_id":2,"code":"S2","title":"비누 1+1","contents":[{"item_id":1,"pieces":2}]}'
    api $ADMIN_TOKEN /items/1/receipts '{"pieces":90}'
    sleep 2; api $NAVER /listings      # 30 singles and 30 two-for-ones are offered

    api $NAVER /orders '{"reference":"N-1","listing_id":1,"quantity":6}'
    sleep 2; api $NAVER /listings/2    # cut to 10, with 30 still held
    api $NAVER /listings/2/confirmations '{"revision":1,"displayed":10}'
    sleep 2; api $NAVER /listings/1    # now raised to 64
    api $ADMIN_TOKEN /bottlenecks

## Keeping offers steady, and reordering
By default every piece is handed out, so each sale moves the other offers. Two settings on a listing
say how much is enough. Both count its units, and are null unless the seller gives them. A `PATCH`
clears one by null, and keeps one that it leaves out.

- `max_offer`, from 1 to 1,000,000, is the most that it's offered. The others may have the rest, and
  what nobody can take stays free. Lowering it below the offer cuts that at once, and the stock is
  freed as the storefront confirms.
- `top_up_at`, from 0 to 999,999 and below any `max_offer`, holds raises back until the offer is at or
  below that number. The listing is then topped up until it reaches its share. Between top-ups it can
  still be cut.

`GET /shortfalls` lists each item of which more is `needed` than is `available`. What's needed is the
pieces for every listing that isn't paused to have its `max_offer`, or one unit if it has none.
What's available is on hand less ordered, and may be negative. Going on from above:

    api $ADMIN_TOKEN /items '{"sku":"TOWEL","name":"수건"}'
    api $ADMIN_TOKEN /items/2/receipts '{"pieces":100}'
    api $ADMIN_TOKEN /listings '{"storefront_id":2,"code":"T1","title":"수건","contents":[{"item_id":2,"pieces":1}],"max_offer":50,"top_up_at":10}'
    sleep 2; api $NAVER /listings/3    # 50 are offered, and the other 50 stay free

    api $NAVER /orders '{"reference":"N-2","listing_id":3,"quantity":39}'
    sleep 2; api $NAVER /listings/3    # 11, under the same revision
    api $NAVER /orders '{"reference":"N-3","listing_id":3,"quantity":1}'
    sleep 2; api $NAVER /listings/3    # topped up to 50

    api $ADMIN_TOKEN /items/2/breakage '{"pieces":25}'
    api $ADMIN_TOKEN /shortfalls
    # {"items":[{"item_id":2,"sku":"TOWEL","name":"수건","needed":50,"available":35,"short":15}]}

## Changing a listing's contents
`PUT /listings/:id/contents` works only while no stock is held for the listing, and otherwise gets a 409
`still_on_sale`. Orders that are already recorded keep their pieces.

An order can't say which contents it was for, so it always takes the listing's present ones. If a soap
sells out, you change its listing to two towels, and the site then reports one more sale of the soap,
that's recorded as two towels, with no warning. So different goods are safer in a new listing.

## Moving a listing
`PATCH /listings/:id` takes a new `code`, a new `storefront_id`, or both. A code can be corrected at
any time. A listing moves only while no stock is held for it, since its old storefront may still be
selling that, and otherwise the reply is a 409 `still_on_sale`. So pause it, and wait for that
storefront to report its sales and confirm 0. Going on from above:

    api $ADMIN_TOKEN /accounts '{"name":"Coupang","role":"storefront"}'
    COUPANG=$(api $ADMIN_TOKEN /accounts/3/token '{}' | cut -d'"' -f4)
    change() { curl -s -X PATCH "127.0.0.1:8080$1" -H "Authorization: Bearer $ADMIN_TOKEN" --json "$2"; echo; }

    change /listings/3 '{"is_paused":true}'
    api $NAVER /listings/3/confirmations '{"revision":2,"displayed":0}'
    change /listings/3 '{"storefront_id":3,"code":"C1","is_paused":false}'
    sleep 2; api $COUPANG /listings/3    # the last 35 towels are offered here
    api $NAVER /listings/3               # 404
    api $NAVER /orders                   # N-2 and N-3 are still Naver's

The listing keeps its id, title, contents, settings and recent sales, and has no `last_displayed` or
`confirmed_at` until its new storefront confirms. Earlier orders stay with the storefront that
reported them, which can still read, repeat and cancel them. A code that another listing has on that
storefront gets a 409 `code_taken`, and one that's been left behind can be used again.

## Connecting a storefront
Each listing has an `offer`. `offered` is the quantity to display, `held` is the quantity that has
stock set aside for it, and `revision` goes up whenever the offer is raised. Repeat these steps:

1. Report each new order. Repeating a `reference` is safe.
2. Read `GET /listings`, and display each `offered`, less anything sold that it doesn't yet reflect.
3. Once the site shows that number, confirm it, with the `revision` that you read. Count as
   `displayed` any units that are sold but not yet reported. Don't then display more until you read
   a later revision.

A 409 for `wrong_revision` or `more_than_held` means that you should start again from step 1. A listing
whose offer was cut isn't raised again until it has confirmed.

## Orders that may not be filled
An order is recorded even if there's too little stock for it. Two of its fields warn of that. Both count
its units, and neither changes afterward.

- `oversold` is how many weren't held for its listing. They may still be on the shelf.
- `unfillable` is how many couldn't be made from what was available just before the order was recorded.
  That's on hand less ordered, whatever listings hold, and a bundle goes by its scarcest item. So with
  120 available, an order for 300 shows 180, even if its listing held 510 and `oversold` is 0. It's null
  on an order that an older build recorded.

## Routes
Send a bearer token. The seller may also do all that the warehouse does, and a storefront reaches only
its own listings and orders.

| Route | Who | Body or filters |
|-|-|-|
| `POST /accounts`, `GET /accounts` | seller | `name`, `role` (`storefront`, `warehouse` or `seller`) |
| `POST /accounts/:id/token` | seller | Returns a new token, and ends the last. Account 1's is always `ADMIN_TOKEN` |
| `POST /items` | seller | `sku`, `name` |
| `GET /items`, `/items/:id` | warehouse | Shows the pieces `on_hand`, `ordered`, `held` and `free` |
| `POST /items/:id/receipts`, `/items/:id/breakage` | warehouse | `pieces`, and optionally `note` |
| `GET /items/:id/movements` | warehouse | Its receipts and breakage |
| `POST /listings` | seller | `storefront_id`, `code`, `title`, `contents`, and optionally `max_offer` and `top_up_at` |
| `PATCH /listings/:id` | seller | `code`, `title`, `is_paused`, `max_offer`, `top_up_at`, and `storefront_id`, which changes only while nothing is held |
| `PUT /listings/:id/contents` | seller | `contents`, while nothing is held |
| `GET /listings`, `/listings/:id` | all | `?storefront_id=`, `?awaits_confirmation=true` |
| `POST /listings/:id/confirmations` | storefront | `revision`, `displayed` |
| `POST /orders` | storefront | `reference`, `listing_id`, `quantity` |
| `GET /orders`, `/orders/:id` | all | `?storefront_id=`, `?status=` (`open`, `shipped` or `canceled`), `?reference=` |
| `POST /orders/:id/cancel` | storefront, seller | No body, or `{}` |
| `POST /orders/:id/ship` | warehouse | No body, or `{}` |
| `GET /bottlenecks` | seller | Shared items, with the one that limits the most listings first. A listing whose share would reach its `max_offer` in a top-up isn't limited |
| `GET /shortfalls` | seller | Items to reorder, by id, with the pieces `needed`, `available` and `short` |
| `GET /healthz` | no token | |

Filters can be combined. A query name that isn't listed here for its route is ignored, so a misspelled
filter filters nothing. On orders, `storefront_id` is the storefront that reported them, even if their
listing has since moved. An id that matches nothing gets an empty list, and so does a storefront that
asks for another's.

Lists other than the bottlenecks come in pages of up to 500 (`?limit=`). Pass a page's `next` as
`?after=`. Send an `Idempotency-Key` header with a receipt or breakage, so that a retry within a day
counts once.

An order is canceled or shipped whole. On those routes any body but an empty object, such as
`{"quantity":1}`, gets a 400 and changes nothing.

Up to 20,000 listings can be on sale, each with up to 20 items and 1,000 pieces of each. The shelf
holds up to a billion of an item, and an order has up to 100,000 units.

On a large shelf, a run of oversold orders is much slower than a run of held ones, since each may have
to divide the stock again before it's answered. With 20,000 listings that share a box, 1,000 orders of
one unit took 17 to 63 seconds when they were oversold, and under 3 seconds when they were held. If
many arrive at once, some may get a 503.

## What's proved, and what's tested
After a change, the service divides the stock again. This *division* works out each listing's
*share*, which is what it would be offered if no storefront had to confirm anything, and moves the
offers toward those shares.

**Proved,** of the functions that work out offers (src/offers.stet), for any stock and listings:
- A division's raises, broken down into pieces, fit in the stock that was free. Each has a new
  revision.
- After a division, all of the offers together fit in the stock that no order needs. What's held may
  not: after a loss, storefronts may be displaying more than there is until they confirm their cuts.
- After a division, a paused listing is offered nothing, and no offer is above its `max_offer`. A new
  `max_offer` cuts a higher offer to just that number.
- Dividing, pausing and lowering `max_offer` free no held stock. An order frees no more held units
  than it takes.
- A confirmation is accepted exactly when it has the current revision and is no more than what's
  held. The listing then holds what's displayed or what's offered, whichever is more.
- A division doesn't raise a listing that's between top-ups. It ends a top-up exactly when the offer
  reaches its share.
- A division cuts no offer below its share. It raises each to its share, unless the listing has a cut
  to confirm or too few of one of its items are free.
- No wanted stock sits idle. If a division leaves no cut to confirm on any listing, too little is left
  to offer any listing another unit, unless it's paused, at its `max_offer` or between top-ups.
- Working out a division never loops forever.

That the shares are fair isn't proved: giving everything to one listing would meet these rules. It's
only tested that each gets one unit first, and that the rest follows recent sales.

**Proved,** of the functions that work out an order's pieces (src/counts.stet):
- An order sets aside its quantity times each of its listing's pieces, and keeps that list.
- Its `unfillable` is exactly the units that the available pieces can't make. If that's 0, then once
  it's placed, no more of any of its items is ordered than is on hand.
- Canceling an open order frees exactly those pieces, whatever has been ordered since. Canceling it
  again frees nothing, and only a shipped order can't be canceled.
- An open order ships exactly when all of its pieces are on hand. They leave the shelf once, and
  what's left for listings stays the same.

These proofs cover the answers that those functions work out. They don't show that a request always
gets an answer, that the right rows are read, or that the answer is saved. One step of saving is
proved: a division's offers are sent to the database in order, each with its own listing's id.

**Checked by the database, on every write by any route or job.** These aren't proved. A change that
breaks one is rolled back, and src/database.tests sends such changes.
- An item's `on_hand` is its receipts less its breakage and shipments, and its `ordered` is the
  pieces of its open orders. So a cancellation that frees any other pieces is refused.
- A new order has exactly its listing's pieces, and they never change. It's closed once, and nothing
  else about it changes. Receipts and breakage are never rewritten.
- A new order's units, less its `unfillable`, fit in the available stock. The database allows a null
  there, since an older build may still be serving.
- A raise is newly held, under a new revision. The pieces that listings hold of an item rise only
  within its free stock.
- All of the offers together fit in the stock that no order needs. An offer is never above what's
  held or its `max_offer`, and a paused listing has none.
- A listing with a `top_up_at` is raised only if its offer is at or below that, or it's marked as
  partway through a top-up. It can gain that mark only while its offer is that low. The database
  can't tell when the mark should be cleared.
- What a listing holds falls only with a confirmation or an order in the same transaction, and only
  as far as that says. Its contents and its storefront don't change while it holds anything.
- No count of pieces on hand is negative. A storefront's reference names one order, and its code names
  one listing.

Those checks count on each writer taking the shelf's lock. They can't tell who sent a confirmation,
or for which revision. And nothing here can tell whether a storefront has counted its unreported
sales, or displays what it confirms.

**Only tested:** that shares and raises follow recent sales; the bottleneck ranking; the shortfalls;
what a change of settings does to a top-up; what a move keeps and clears; that a division follows each
change that needs one, whatever the clocks say; which bodies canceling and shipping accept; the
lists' filters; that the routes accept valid requests, and reply with what was saved; loading and
locking; who may call what; and that a storefront can't learn another's codes, titles or references.
The tests include:
- Generated shelves, on which the shares are compared with handing out one unit at a time, and the
  bottlenecks with the offers.
- Random orders, receipts, confirmations, settings and moves, after which the offers, the shortfalls
  and each order's `unfillable` are compared with a plain model's.
- Slow storefronts, played against separate books. They report sales late, lose replies, and
  sometimes oversell. In some plays the seller keeps trying to move their listings.
- Two copies of the server whose clocks, and the database's, jump forward and back around receipts.
- Each single fault that the simulator has during an order and during a cancellation, under
  `stet test --thorough`.
- Generated runs of requests, none of which may trip one of the database's checks.
- Two copies of the server selling out one shelf, and the largest shelf that the limits allow.
