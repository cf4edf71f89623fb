// The goods on the shelf, which are counted in pieces.
import error
import json { Json }
import sql { Row }
import server/db { Tx }
import server/http { Created }
import server/row_ids { Id }
import server/verbs { Verbs }
import ./access { Items, Seller }
import ./fields { Code, Name }

pub fn add_routes(edit router: http.Router<Text>) { router.change("POST /items", add_item) }

data NewItem is Json { sku: Code, name: Name }
data Item is Json, Row { id: Id<Items>, sku: Text, name: Text }

fn add_item(seller: Seller, edit tx: Tx, new: NewItem) -> Created<Item> {
  added = tx.execute_one<Item>("""
    insert into {access.catalog(seller)} (sku, name) values ({new.sku}, {new.name})
    on conflict (sku) do nothing returning *
    """)
  Created(added else fail error.conflict("Another item has that SKU.", code: "sku_taken"))
}
