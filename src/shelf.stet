// Loads the whole shelf, for a division or for the bottlenecks.
import sql { Row }
import server/db { Tx }
import server/http
import ./access { Survey }
import ./division { Listing }
import ./offers { Offer }
import ./pieces { ItemId, Pieces, Stock }
import ./settings { Settings }

const recent_sales_period = 14 * 24h

// For a route that may read and divide the whole shelf. At the largest size that takes over 100 ms,
// which is too near the usual limit.
pub const route_options = http.Options { cpu: 5s }

// `listings` is in order of id, so the oldest wins a tie.
pub data Shelf { listings: List<Listing>, available: Stock }

data ListingRow is Row {
  id: Int,
  is_paused: Bool,
  sales: Size,
  offer: Offer,
  settings: Settings,
  is_mid_top_up: Bool,
  item_ids: List<ItemId>,
  pieces: List<Pieces>,
}

data Available is Row { id: ItemId, pieces: Int }

pub fn load(edit tx: Tx, survey: Survey) -> Shelf {
  rows = tx.all<ListingRow>("""
    select listing.id, is_paused, offered, held, revision, max_offer, top_up_at, is_mid_top_up,
      item_ids, pieces, coalesce(sales, 0) as sales
    from {survey.listings_in_play()}
      join (
        select listing_id, array_agg(item_id) as item_ids, array_agg(pieces) as pieces
        from {survey.parts()} group by listing_id) contents on contents.listing_id = listing.id
      left join (
        select listing_id, sum(quantity)::bigint as sales from {survey.orders()}
        where status <> 'canceled' and reported_at > now() - {recent_sales_period}
        group by listing_id) recent on recent.listing_id = listing.id
    order by listing.id
    """)
  available = tx.all<Available>("select id, on_hand - ordered as pieces from {survey.items()}")

  listings = rows.map(row => Listing {
    id: row.id,
    contents: Map.of_pairs(
      List.filled_by(row.pieces.size, at => (row.item_ids[at], row.pieces[at]))
    ),
    sales: row.sales,
    is_paused: row.is_paused,
    offer: row.offer,
    settings: row.settings,
    is_mid_top_up: row.is_mid_top_up,
  })

  Shelf { listings, available: Stock { counts: Map.of(available, item => (item.id, item.pieces)) } }
}
