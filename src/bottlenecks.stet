// Shows the seller which shared items are limiting the most listings.
import json { Json }
import sql { Row }
import server/db { Tx }
import server/http
import server/verbs { Verbs }
import ./access { Seller }
import ./levels
import ./pieces { ItemId }
import ./shelf { Shelf }

pub fn add_routes(edit router: http.Router<Text>) {
  router.with(shelf.route_options, group => { group.query("GET /bottlenecks", show_bottlenecks) })
}

// `used_by` counts the listings that contain the item, and `limited` has the ids of those that it
// keeps from having another unit.
data Bottleneck { item_id: ItemId, used_by: Int = 0, limited: List<Int> = [] }

// Paused listings don't count. An item is shared if at least two of the others contain it. A
// listing that reaches its maximum has no turn at which an item could stop it.
fn ranked(shelf: Shelf) -> List<Bottleneck> {
  listings = shelf.listings.filter(listing => not listing.is_paused)
  filled = levels.fill(
    shelf.available,
    listings.map(listing => listing.demand(has: 0, most: listing.settings.most())),
  )

  var by_item = Map<ItemId, Bottleneck>()
  for at, listing in listings {
    for item_id, _ in listing.contents {
      by_item.get_or_insert(item_id, Bottleneck { item_id }).used_by += 1
    }

    for item_id in filled[at].limited_by { by_item[item_id].limited.push(listing.id) }
  }

  by_item.values()
    .filter(item => item.used_by >= 2 and not item.limited.is_empty())
    .sorted_by(item => (-item.limited.size, item.item_id))
}

data Label is Row { id: ItemId, sku: Text, name: Text }

data Entry {
  item_id: ItemId,
  sku: Text,
  name: Text,
  available: Int,
  listings_using: Int,
  listings_limited: Int,
  limited_listing_ids: List<Int>,
}

data Report is Json { items: List<Entry> }

fn show_bottlenecks(seller: Seller, edit tx: Tx) -> Report {
  survey = access.survey_for(seller)
  shelf = shelf.load(edit tx, survey)
  bottlenecks = ranked(shelf)

  ids = bottlenecks.map(item => item.item_id)
  found = tx.all<Label>("select id, sku, name from {survey.items()} where id = any({ids})")
  labels = Map.of(found, label => (label.id, label))
  Report {
    items: bottlenecks.map(item => Entry {
      item_id: item.item_id,
      sku: labels[item.item_id].sku,
      name: labels[item.item_id].name,
      available: shelf.available.count(item.item_id),
      listings_using: item.used_by,
      listings_limited: item.limited.size,
      limited_listing_ids: item.limited,
    }),
  }
}
