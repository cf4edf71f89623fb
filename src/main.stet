// Decides how many singles, multipacks and bundles each storefront may advertise from one shelf of
// stock. offers.stet has the rules for one offer, and counts.stet those for an order's pieces.
// division.stet works out all of the offers, from the shares of shares.stet and levels.stet.
// schedule.stet decides when, shelf.stet loads what it needs, and offer_rows.stet saves the result.
//
// What enforces each of the rules in NOTES.md. Claims cover what's worked out, and the database's
// rules, in database.stet and triggers.stet, cover what's saved.
// 1. Raises fit in the free stock: the claims of division.revise, and raises_fit_the_free_stock.
// 2. Stock moves only after a confirmation: the claims in offers.stet and division.stet,
//    held_until_confirmed_or_sold, held_contents_never_change and held_listing_never_moves.
// 3. A loss cuts the offers at once: schedule.after_loss, and offers_fit_the_stock.
// 4. No offer is above its maximum: the claims of division.revise and Offer.within, and
//    offer_is_within_its_maximum.
// 5. Raises wait for a top-up: top_ups.stet, the claims of division.revise, and
//    raised_only_in_a_top_up.
// 6. Stock that's wanted isn't idle: the claims of division.revise, and tests that a division
//    follows each change.
// 7. Offers follow changes under any clock: package.stet's limit on Clock.now,
//    schedule.watch_for_stalls, and scenes/clocks.tests.
// 8. Storefronts are kept apart: access.stet, and tests that try each route.
// 9. A storefront's codes differ: a unique key on the two.
// 10. A move leaves orders and counts alone: only_an_orders_status_changes,
//     counts_match_the_records, and tests that compare them before and after.
// 11. The counts follow the records: counts_match_the_records.
// 12. An order counts once: a unique key on its reference, order_closes_once, and the claims of
//     Counts.ship.
// 13. A cancellation frees its order's pieces: the claims in counts.stet,
//     cancellation_leaves_no_trace in proofs/, counts_match_the_records, and the rules that an
//     order's parts are its listing's and never change.
// 14. No body closes part of an order: orders.check_whole_order, and scenes/orders.tests.
// 15. An order that can't be filled says so: the claims of Counts.unfillable,
//     fillable_order_is_on_the_shelf in proofs/, fillable_units_were_available and
//     unfillable_never_changes.

import cores
import keys
import settings
import system
import server/config
import server/db { Db }
import server/http
import ./access { Role }
import ./accounts
import ./bottlenecks
import ./database
import ./items
import ./listings
import ./orders
import ./schedule
import ./shortfalls

fn add_routes(edit router: http.Router<Text>) {
  accounts.add_routes(edit router)
  items.add_routes(edit router)
  listings.add_routes(edit router)
  orders.add_routes(edit router)
  bottlenecks.add_routes(edit router)
  shortfalls.add_routes(edit router)
  schedule.add_background_work(edit router)
  router.health("/healthz", () => true)
}

// HOSTS lists the names that the server answers to, and DATABASE_URL names the database.
fn main() {
  system.private_file_modes()  // so that this machine's other users can't read what it saves
  host = settings.host("HOST") else "127.0.0.1"
  port = settings.port("PORT") else 8080
  admin_token = Keys.get("ADMIN_TOKEN") else fail config.invalid("ADMIN_TOKEN", "it isn't set")
  if not keys.has_min_size(admin_token, 16) {
    fail config.invalid("ADMIN_TOKEN", "it's under 16 bytes, so it could be guessed")
  }

  http_config = http.Config { max_body: 65_536, staff_role: Int(Role.seller) }

  // Check the settings first, since a migration can't be undone.
  http_config.validate(host)

  // Changes take turns by a lock (access.take_turn), across all copies of the server. Most touch
  // the same rows, so serializable transactions would keep conflicting.
  var opened = db.open_from_settings(db.all_read_committed())
  opened.migrate<database.Migrations>()

  // Up to four cores serve requests. They share what's created above, and the database's
  // connections. Each has its own copy of anything that's created inside this call
  // (`stet doc SERVICE.cores`).
  cores.each(config.core_count(port), _ => {
    with Db = opened {
      http.serve(
        host,
        port,
        http_config,
        request => access.sign_in(request, admin_token),
        http.json_errors,
        add_routes,
      )
    }
  })
}
