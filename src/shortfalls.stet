// Shows the seller what to reorder.
import json { Json }
import sql { Row }
import server/db { Page, Tx }
import server/http
import server/verbs { Verbs }
import ./access { Seller }
import ./fields { Paging }

pub fn add_routes(edit router: http.Router<Text>) {
  router.query("GET /shortfalls", list_shortfalls)
}

// `needed` is the pieces for every listing on sale to have its max_offer, or one unit if it has
// none. `available` is negative while more is ordered than is on hand.
data Shortfall is Json, Row {
  item_id: Int,
  sku: Text,
  name: Text,
  needed: Int,
  available: Int,
  short: Int,
}

fn list_shortfalls(seller: Seller, edit tx: Tx, paging: Paging) -> Page<Shortfall> {
  survey = access.survey_for(seller)
  rows: sql.Rows<Shortfall> = """
    select *, needed - available as short from (
      select id as item_id, sku, name, coalesce(needed, 0) as needed, on_hand - ordered as available
      from {survey.items()} left join (
        select item_id, sum(coalesce(max_offer, 1) * pieces)::bigint as needed
        from {survey.parts()} join {survey.listings_in_play()} on listing.id = listing_id
        where not is_paused group by item_id) wanted on wanted.item_id = item.id) counted
    where needed > available
    """
  tx.page<Shortfall>(rows, "item_id", paging.page())
}
