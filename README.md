# One Shelf, Many Listings

An HTTP service, on Postgres, that decides how many singles, multipacks and bundles each storefront
may advertise when they all draw on the same stock. It divides the stock by recent sales, takes it
back from slow listings, and shows the seller which shared item is limiting the most of them.

## Running it
Postgres 14 or later has to be installed. This runs on a development database of its own, unless
`DATABASE_URL` names one. `HOST` and `PORT` default to 127.0.0.1 and 8080, and several copies may
share a database.

    export ADMIN_TOKEN=$(openssl rand -hex 16)    # the seller's token
    stet build && kit/bin/with-database tmp/main

In another shell, with the same `ADMIN_TOKEN`:

    api() { curl -s "127.0.0.1:8080$2" -H "Authorization: Bearer $1" ${3:+--json "$3"}; echo; }

    api $ADMIN_TOKEN /accounts '{"name":"Naver","role":"storefront"}'
    NAVER=$(api $ADMIN_TOKEN /accounts/2/token '{}' | cut -d'"' -f4)
    api $ADMIN_TOKEN /items '{"sku":"SOAP","name":"쌀겨 비누"}'
    api $ADMIN_TOKEN /listings '{"storefront_id":2,"code":"S1","title":"비누","contents":[{"item_id":1,"pieces":1}]}'
    api $ADMIN_TOKEN /listings '{"storefront_id":2,"code":"S2","title":"비누 1+1","contents":[{"item_id":1,"pieces":2}]}'
    api $ADMIN_TOKEN /items/1/receipts '{"pieces":90}'
    sleep 2; api $NAVER /listings      # 30 singles and 30 two-for-ones are offered

    api $NAVER /orders '{"reference":"N-1","listing_id":1,"quantity":6}'
    sleep 2; api $NAVER /listings/2    # cut to 10, with 30 still held
    api $NAVER /listings/2/confirmations '{"revision":1,"displayed":10}'
    sleep 2; api $NAVER /listings/1    # now raised to 64
    api $ADMIN_TOKEN /bottlenecks

## Connecting a storefront
Each listing has an `offer`. `offered` is the quantity to display, `held` is the quantity that has
stock set aside for it, and `revision` goes up whenever the offer is raised. Repeat these steps:

1. Report each new order. Repeating a `reference` is safe.
2. Read `GET /listings`, and display each `offered`, less anything sold that it doesn't yet reflect.
3. Once the site shows that number, confirm it, with the `revision` that you read. Count as
   `displayed` any units that are sold but not yet reported. Don't then display more until you read
   a later revision.

A 409 for `wrong_revision` or `more_than_held` means that you should start again from step 1. A listing
whose offer was cut isn't raised again until it has confirmed.

## Routes
Send a bearer token. The seller may also do all that the warehouse does, and a storefront reaches only
its own listings and orders.

| Route | Who | Body or filters |
|-|-|-|
| `POST /accounts`, `GET /accounts` | seller | `name`, `role` (`storefront`, `warehouse` or `seller`) |
| `POST /accounts/:id/token` | seller | Returns a new token, and ends the last |
| `POST /items` | seller | `sku`, `name` |
| `GET /items`, `/items/:id` | warehouse | Shows the pieces `on_hand`, `ordered`, `held` and `free` |
| `POST /items/:id/receipts`, `/items/:id/breakage` | warehouse | `pieces`, and optionally `note` |
| `GET /items/:id/movements` | warehouse | Its receipts and breakage |
| `POST /listings` | seller | `storefront_id`, `code`, `title`, `contents` |
| `PATCH /listings/:id` | seller | `title`, `is_paused` |
| `PUT /listings/:id/contents` | seller | `contents`, while nothing is held |
| `GET /listings`, `/listings/:id` | all | `?storefront_id=`, `?awaits_confirmation=true` |
| `POST /listings/:id/confirmations` | storefront | `revision`, `displayed` |
| `POST /orders` | storefront | `reference`, `listing_id`, `quantity` |
| `GET /orders`, `/orders/:id` | all | `?status=` (`open`, `shipped` or `canceled`), `?reference=` |
| `POST /orders/:id/cancel` | storefront, seller | |
| `POST /orders/:id/ship` | warehouse | |
| `GET /bottlenecks` | seller | Shared items, with the one that limits the most listings first |
| `GET /healthz` | no token | |

Lists other than the bottlenecks come in pages of up to 500 (`?limit=`). Pass a page's `next` as
`?after=`. Send an `Idempotency-Key` header with a receipt or breakage, so that a retry counts once.

Up to 20,000 listings can be on sale, each with up to 20 items and 1,000 pieces of each. The shelf
holds up to a billion of an item, and an order has up to 100,000 units.

## What's proved, and what's tested
**Proved,** of the functions that work out offers (src/offers.stet), for any stock and listings:
- A division's raises, broken down into pieces, fit in the stock that was free.
- After a division, all of the offers together fit in the stock that no order needs, and a paused
  listing is offered nothing.
- A division never lets go of held stock, and every raise has a new revision.
- A confirmation is accepted exactly when it has the current revision and is no more than what's
  held. It leaves held the larger of what's displayed and what's offered.
- An order lets go of no more held units than it takes.

**Checked by the database on every write:** an offer is never above what's held, no count of pieces
on hand is negative, a storefront's reference names one order, an order is closed once, and its
pieces are never rewritten or deleted.

**Only tested:** that stock is handed out at all, and in proportion to sales; the bottleneck ranking;
that a cancellation frees exactly its order's pieces; that a division follows each change that needs
one; loading, saving and locking; and who may call what. The tests include slow storefronts played
against separate books, crashes during an order, two copies of the server selling out one shelf, and
the largest shelf that the limits allow.
