# One Shelf, Many Listings

This is an HTTP service for a seller who lists the same goods as singles, multipacks and bundles on
several shopping sites. They all draw on one shelf, so the service decides how many of each a site may
advertise. It divides the stock by recent sales, and takes it back from slow listings. It also shows
the seller which shared item is limiting the most listings, and what to reorder. It keeps its data in
Postgres.

## The words that it uses
There are three kinds of account. The *seller* sets up the goods, the *warehouse* records what arrives,
breaks and ships, and each shopping site is a *storefront*, which reports its orders.

- An *item* is one kind of goods, such as a soap. A *piece* is one of them.
- A *listing* is something that one storefront sells. A *unit* is one of those, and the listing's
  *contents* say which pieces it takes. One unit of a gift bundle might be three soaps and a box.
- A listing is *offered* the units that its storefront should display.
- Units are *held* for a listing while stock is set aside for them. All that's offered is held. When an
  offer is cut, the rest stays held until it's sold or the storefront *confirms* the lower number.
- An item's *available* pieces are those on hand, less those that open orders need.
- Its *free* pieces are those that are available and aren't held. Only these can be newly offered.
  Both counts can be negative if more has been promised than there is.

After a change, the service divides the stock again. This *division* works out each listing's
*share*, which is what it would be offered if no storefront had to confirm anything, and moves the
offers toward those shares.

## Running it
You need Stet, and Postgres 14 or later. These commands make a token for the seller, and start the
service on a development database of its own:

    export ADMIN_TOKEN=$(openssl rand -hex 16); echo "export ADMIN_TOKEN=$ADMIN_TOKEN"
    stet build && kit/bin/with-database tmp/main

Set `DATABASE_URL` to use another database. `HOST` and `PORT` default to 127.0.0.1 and 8080. Several
copies may share a database. Offers and records go by its clock, and not by theirs.

## From a receipt to a shipment
The examples on this page follow one another. They need a new database, and curl 7.82 or later. Open
another shell, and paste in the `export` line that was printed. Then add two storefronts and two items,
and list a single, a two-for-one and a gift bundle:

    api() { curl -s "127.0.0.1:8080$2" -H "Authorization: Bearer $1" ${3:+--json} ${3:+"$3"}; echo; }

    api $ADMIN_TOKEN /accounts '{"name":"Naver","role":"storefront"}'
    api $ADMIN_TOKEN /accounts '{"name":"Coupang","role":"storefront"}'
    NAVER=$(api $ADMIN_TOKEN /accounts/2/token '{}' | cut -d'"' -f4)
    COUPANG=$(api $ADMIN_TOKEN /accounts/3/token '{}' | cut -d'"' -f4)
    api $ADMIN_TOKEN /items '{"sku":"SOAP","name":"쌀겨 비누"}'
    api $ADMIN_TOKEN /items '{"sku":"BOX","name":"선물 상자"}'
    api $ADMIN_TOKEN /listings '{"storefront_id":2,"code":"S1","title":"비누","contents":[{"item_id":1,"pieces":1}]}'
    api $ADMIN_TOKEN /listings '{"storefront_id":3,"code":"S2","title":"비누 1+1","contents":[{"item_id":1,"pieces":2}]}'
    api $ADMIN_TOKEN /listings '{"storefront_id":3,"code":"G1","title":"선물 세트","contents":[{"item_id":1,"pieces":3},{"item_id":2,"pieces":1}]}'

Five boxes and 105 soaps arrive, and the offers follow within about a second. The seller may do all
that the warehouse does, so these examples use the seller's token for both.

    api $ADMIN_TOKEN /items/2/receipts '{"pieces":5}'
    api $ADMIN_TOKEN /items/1/receipts '{"pieces":105}'
    sleep 2; api $ADMIN_TOKEN /listings    # 30 singles, 30 two-for-ones and 5 gifts are offered

Coupang sells two gifts. Their pieces stay on the shelf until the order is shipped.

    api $COUPANG /orders '{"reference":"C-1","listing_id":3,"quantity":2}'    # 6 soaps and 2 boxes
    api $ADMIN_TOKEN /items/1              # 105 on hand, and 6 ordered
    api $ADMIN_TOKEN /orders/1/ship '{}'
    api $ADMIN_TOKEN /items/1              # 99 on hand, and none ordered

Naver sells six singles, which makes that listing the best seller. It gets the two-for-ones' soap only
once Coupang has confirmed their lower number.

    api $NAVER /orders '{"reference":"N-1","listing_id":1,"quantity":6}'
    sleep 2; api $COUPANG /listings/2      # cut to 10, with 30 still held
    api $COUPANG /listings/2/confirmations '{"revision":1,"displayed":10}'
    sleep 2; api $NAVER /listings/1        # now raised to 64

Naver's customer cancels, which frees the six soaps. The seller then asks what's limiting the listings.

    api $NAVER /orders/2/cancel '{}'
    api $ADMIN_TOKEN /bottlenecks          # the soap limits listings 1 and 2

## Connecting a storefront
Each listing has an `offer`, which shows the units that are `offered` and `held`. Its `revision` goes up
whenever the offer is raised. A storefront repeats these steps:

1. Report each new order. Repeating a `reference` is safe.
2. Read `GET /listings`, and display each `offered`, less anything sold that it doesn't yet reflect.
3. Once the site shows that number, confirm it, with the `revision` that you read. Count as
   `displayed` any units that are sold but not yet reported. Don't then display more until you read
   a later revision.

A 409 for `wrong_revision` or `more_than_held` means that you should start again from step 1. A listing
whose offer was cut isn't raised again until it has confirmed.

## Orders that may not be filled
An order is recorded even if there's too little stock for it. Two of its fields warn of that. Both count
its units, and neither changes afterward.

- `oversold` is how many weren't held for its listing. They may still be on the shelf.
- `unfillable` is how many couldn't be made from what was available just before the order was recorded.
  That's on hand less ordered, whatever listings hold, and a bundle goes by its scarcest item. So with
  120 available, an order for 300 shows 180, even if its listing held 510 and `oversold` is 0. It's null
  on an order that an older build recorded.

## Canceling and shipping
An order is canceled or shipped whole. On those routes any body but an empty object, such as
`{"quantity":1}`, gets a 400 and changes nothing.

**A quantity in the query string is ignored.** `POST /orders/1/cancel?quantity=1` cancels the whole
order, and shipping with `?quantity=1` ships all of it.

## Keeping offers steady, and reordering
By default every piece is handed out, so each sale moves the other offers. Two settings on a listing
say how much is enough. Both count its units, and are null unless the seller gives them. A `PATCH`
clears one by null, and keeps one that it leaves out.

- `max_offer`, from 1 to 1,000,000, is the most that it's offered. The others may have the rest, and
  what nobody can take stays free. Lowering it below the offer cuts that at once, and the stock is
  freed as the storefront confirms.
- `top_up_at`, from 0 to 999,999 and below any `max_offer`, holds raises back until the offer is at or
  below that number. The listing is then topped up until it reaches its share. Between top-ups it can
  still be cut.

`GET /shortfalls` lists each item of which more is `needed` than is `available`. What's needed is the
pieces for every listing that isn't paused to have its `max_offer`, or one unit if it has none.
Recent sales don't count toward it. This adds a towel with both settings, and then runs short of it:

    api $ADMIN_TOKEN /items '{"sku":"TOWEL","name":"수건"}'
    api $ADMIN_TOKEN /items/3/receipts '{"pieces":100}'
    api $ADMIN_TOKEN /listings '{"storefront_id":2,"code":"T1","title":"수건","contents":[{"item_id":3,"pieces":1}],"max_offer":50,"top_up_at":10}'
    sleep 2; api $NAVER /listings/4    # 50 are offered, and the other 50 stay free

    api $NAVER /orders '{"reference":"N-2","listing_id":4,"quantity":39}'
    sleep 2; api $NAVER /listings/4    # 11, under the same revision
    api $NAVER /orders '{"reference":"N-3","listing_id":4,"quantity":1}'
    sleep 2; api $NAVER /listings/4    # topped up to 50

    api $ADMIN_TOKEN /items/3/breakage '{"pieces":25}'
    api $ADMIN_TOKEN /shortfalls
    # {"items":[{"item_id":3,"sku":"TOWEL","name":"수건","needed":50,"available":35,"short":15}]}

## Changing a listing's contents
`PUT /listings/:id/contents` works only while no stock is held for the listing, and otherwise gets a 409
`still_on_sale`. Orders that are already recorded keep their pieces.

An order can't say which contents it was for, so it always takes the listing's present ones. If a soap
sells out, you change its listing to two towels, and the site then reports one more sale of the soap,
that's recorded as two towels, with no warning. So different goods are safer in a new listing.

## Moving a listing
`PATCH /listings/:id` takes a new `code`, a new `storefront_id`, or both. A code can be corrected at
any time. A listing moves only while no stock is held for it, since its old storefront may still be
selling that, and otherwise the reply is a 409 `still_on_sale`. So pause it, and wait for that
storefront to report its sales and confirm 0. This moves the towel to Coupang:

    change() { curl -s -X PATCH "127.0.0.1:8080$1" -H "Authorization: Bearer $ADMIN_TOKEN" --json "$2"; echo; }

    change /listings/4 '{"is_paused":true}'
    api $NAVER /listings/4/confirmations '{"revision":2,"displayed":0}'
    change /listings/4 '{"storefront_id":3,"code":"C1","is_paused":false}'
    sleep 2; api $COUPANG /listings/4    # the last 35 towels are offered here
    api $NAVER /listings/4               # 404
    api $NAVER /orders                   # N-2 and N-3 are still Naver's

The listing keeps its id, title, contents, settings and recent sales, and has no `last_displayed` or
`confirmed_at` until its new storefront confirms. Earlier orders stay with the storefront that
reported them, which can still read, repeat and cancel them. A code that another listing has on that
storefront gets a 409 `code_taken`, and one that's been left behind can be used again.

## Routes
Send a bearer token. The seller may also do all that the warehouse does, and a storefront reaches only
its own listings and orders.

| Route | Who | Body or filters |
|-|-|-|
| `POST /accounts`, `GET /accounts` | seller | `name`, `role` (`storefront`, `warehouse` or `seller`) |
| `POST /accounts/:id/token` | seller | Returns a new token, and ends the last. Account 1's is always `ADMIN_TOKEN` |
| `POST /items` | seller | `sku`, `name` |
| `GET /items`, `/items/:id` | warehouse | Shows the pieces `on_hand`, `ordered`, `held` and `free` |
| `POST /items/:id/receipts`, `/items/:id/breakage` | warehouse | `pieces`, and optionally `note` |
| `GET /items/:id/movements` | warehouse | Its receipts and breakage |
| `POST /listings` | seller | `storefront_id`, `code`, `title`, `contents`, and optionally `max_offer` and `top_up_at` |
| `PATCH /listings/:id` | seller | `code`, `title`, `is_paused`, `max_offer`, `top_up_at`, and `storefront_id`, which changes only while nothing is held |
| `PUT /listings/:id/contents` | seller | `contents`, while nothing is held |
| `GET /listings`, `/listings/:id` | all | `?storefront_id=`, `?awaits_confirmation=true` |
| `POST /listings/:id/confirmations` | storefront | `revision`, `displayed` |
| `POST /orders` | storefront | `reference`, `listing_id`, `quantity` |
| `GET /orders`, `/orders/:id` | all | `?storefront_id=`, `?status=` (`open`, `shipped` or `canceled`), `?reference=` |
| `POST /orders/:id/cancel` | storefront, seller | No body, or `{}` |
| `POST /orders/:id/ship` | warehouse | No body, or `{}` |
| `GET /bottlenecks` | seller | Shared items, with the one that limits the most listings first. A listing whose share would reach its `max_offer` in a top-up isn't limited |
| `GET /shortfalls` | seller | Items to reorder, by id, with the pieces `needed`, `available` and `short` |
| `GET /healthz` | no token | |

Filters can be combined. A query name that isn't listed here for its route is ignored, so a misspelled
filter filters nothing. On orders, `storefront_id` is the storefront that reported them, even if their
listing has since moved. An id that matches nothing gets an empty list, and so does a storefront that
asks for another's.

Lists other than the bottlenecks come in pages of up to 500 (`?limit=`). Pass a page's `next` as
`?after=`. Send an `Idempotency-Key` header with a receipt or breakage, so that a retry within a day
counts once.

## Limits
Up to 20,000 listings can be on sale, each with up to 20 items and 1,000 pieces of each. The shelf
holds up to a billion of an item, and an order has up to 100,000 units.

On a large shelf, a run of oversold orders is much slower than a run of held ones, since each may have
to divide the stock again before it's answered. With 20,000 listings that share a box, 1,000 orders of
one unit took 17 to 63 seconds when they were oversold, and under 3 seconds when they were held. If
many arrive at once, some may get a 503.

## What's proved, and what's tested
**These rules are proved** of the functions that work out offers (src/offers.stet and
src/division.stet), for any stock and listings:
- A division's raises, broken down into pieces, fit in the stock that was free. Each has a new
  revision.
- After a division, all of the offers together fit in the stock that no order needs. What's held may
  not: after a loss, storefronts may be displaying more than there is until they confirm their cuts.
- After a division, a paused listing is offered nothing, and no offer is above its `max_offer`. A new
  `max_offer` cuts a higher offer to just that number.
- Dividing, pausing and lowering `max_offer` free no held stock. An order frees no more held units
  than it takes.
- A confirmation is accepted exactly when it has the current revision and is no more than what's
  held. The listing then holds what's displayed or what's offered, whichever is more.
- A division doesn't raise a listing that's between top-ups. It ends a top-up exactly when the offer
  reaches its share.
- A division cuts no offer below its share. It raises each to its share, unless the listing has a cut
  to confirm or too few of one of its items are free.
- No wanted stock sits idle. If a division leaves no cut to confirm on any listing, too little is left
  to offer any listing another unit, unless it's paused, at its `max_offer` or between top-ups.
- Working out a division never loops forever.

That the shares are fair isn't proved: giving everything to one listing would meet these rules. It's
only tested that each gets one unit first, and that the rest follows recent sales.

**These rules are proved** of the functions that work out an order's pieces (src/counts.stet):
- An order sets aside its quantity times each of its listing's pieces, and keeps that list.
- Its `unfillable` is exactly the units that the available pieces can't make. If that's 0, then once
  it's placed, no more of any of its items is ordered than is on hand.
- Canceling an open order frees exactly those pieces, whatever has been ordered since. Canceling it
  again frees nothing, and only a shipped order can't be canceled.
- An open order ships exactly when all of its pieces are on hand. They leave the shelf once, and
  what's left for listings stays the same.

These proofs cover the answers that those functions work out. They don't show that a request always
gets an answer, that the right rows are read, or that the answer is saved. One step of saving is
proved: a division's offers are sent to the database in order, each with its own listing's id.

**The database checks these rules** on every write by any route or job. They aren't proved. A change
that breaks one is rolled back, and src/database.tests sends such changes.
- An item's `on_hand` is its receipts less its breakage and shipments, and its `ordered` is the
  pieces of its open orders. So a cancellation that frees any other pieces is refused.
- A new order has exactly its listing's pieces, and they never change. It's closed once, and nothing
  else about it changes. Receipts and breakage are never rewritten.
- A new order's units, less its `unfillable`, fit in the available stock. The database allows a null
  there, since an older build may still be serving.
- A raise is newly held, under a new revision. The pieces that listings hold of an item rise only
  within its free stock.
- All of the offers together fit in the stock that no order needs. An offer is never above what's
  held or its `max_offer`, and a paused listing has none.
- A listing with a `top_up_at` is raised only if its offer is at or below that, or it's marked as
  partway through a top-up. It can gain that mark only while its offer is that low. The database
  can't tell when the mark should be cleared.
- What a listing holds falls only with a confirmation or an order in the same transaction, and only
  as far as that says. Its contents and its storefront don't change while it holds anything.
- No count of pieces on hand is negative. A storefront's reference names one order, and its code names
  one listing.

Those checks count on each writer taking the shelf's lock. They can't tell who sent a confirmation,
or for which revision. And nothing here can tell whether a storefront has counted its unreported
sales, or displays what it confirms.

**The rest is only tested:**
- Shares and raises follow recent sales, and the bottlenecks and the shortfalls are right.
- A change of settings keeps or ends a top-up as it should, and a move keeps and clears what it should.
- A division follows each change that needs one, whatever the clocks say.
- The routes accept valid requests, load and lock the right rows, and reply with what was saved.
  Canceling and shipping refuse the wrong bodies, and the lists' filters work.
- Each role may call only its own routes, and a storefront can't learn another's codes, titles or
  references.

To check all of this, run `stet prove --thorough` and then `stet test --thorough --scripts`. The tests
include:
- Generated shelves, on which the shares are compared with handing out one unit at a time, and the
  bottlenecks with the offers.
- Random orders, receipts, confirmations, settings and moves, after which the offers, the shortfalls
  and each order's `unfillable` are compared with a plain model's.
- Slow storefronts, played against separate books. They report sales late, lose replies, and
  sometimes oversell. In some plays the seller keeps trying to move their listings.
- Two copies of the server whose clocks, and the database's, jump forward and back around receipts.
- Each single fault that the simulator has during an order and during a cancellation, under
  `stet test --thorough`.
- Generated runs of requests, none of which may trip one of the database's checks.
- Two copies of the server selling out one shelf, and the largest shelf that the limits allow.
