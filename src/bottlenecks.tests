import ./division { Listing }
import ./generated { Count, Drawn, stock_of }
import ./offers { Offer }
import ./pieces { Stock }
import ./settings { Settings }

const soap = 1
const towel = 2
const box = 3

// Each listing has one piece of each of its items, and its position as its id.
fn shelf_of(stock: [(ItemId, Int)], listings: [List<ItemId>]) -> Shelf {
  Shelf {
    available: Stock { counts: Map.of_pairs(stock) },
    listings: List.filled_by(listings.size, id => Listing {
      id,
      contents: Map.of(listings[id], item => (item, pieces.Pieces(1))),
      sales: 0,
      is_paused: false,
      offer: Offer {},
    }),
  }
}

test "a scarce box limits the bundles, though singles use up the rest of their contents" {
  shelf =
    shelf_of([(soap, 100), (towel, 100), (box, 4)], [[soap], [towel], [soap, box], [towel, box]])
  expect ranked(shelf) == [
    Bottleneck { item_id: box, used_by: 2, limited: [2, 3] },
    Bottleneck { item_id: soap, used_by: 2, limited: [0] },
    Bottleneck { item_id: towel, used_by: 2, limited: [1] },
  ]
}

test "items that run out together each limit the bundle" {
  shelf = shelf_of([(soap, 0), (box, -2)], [[soap], [soap, box], [box]])
  expect ranked(shelf).map(item => item.limited) == [[0, 1], [1, 2]]
}

test "an item that one listing uses isn't shared, and a paused listing doesn't count" {
  var shelf = shelf_of([(soap, 100), (box, 1)], [[soap], [soap, box], [box]])
  shelf.listings[2].is_paused = true
  expect ranked(shelf) == [Bottleneck { item_id: soap, used_by: 2, limited: [0] }]
  expect ranked(shelf_of([], [])) == []
}

test "soap that's too little for another large pack doesn't limit the gifts" {
  var shelf = shelf_of([(soap, 59), (box, 10)], [[soap], [soap, box], [soap, box]])
  shelf.listings[0].contents[soap] = 30
  expect ranked(shelf) == [
    Bottleneck { item_id: box, used_by: 2, limited: [1, 2] },
    Bottleneck { item_id: soap, used_by: 3, limited: [0] },
  ]
}

test "a listing that reaches its maximum is limited by nothing, even by taking the last piece" {
  var shelf = shelf_of([(soap, 10)], [[soap], [soap]])
  shelf.listings[0].settings.max_offer = 6
  expect ranked(shelf) == [Bottleneck { item_id: soap, used_by: 2, limited: [0, 1] }]

  shelf.listings[0].settings.max_offer = 5
  expect ranked(shelf) == [Bottleneck { item_id: soap, used_by: 2, limited: [1] }]

  shelf.listings[1].settings.max_offer = 5
  expect ranked(shelf) == []
}

// ## Generated shelves

type FewUnits = Int where 1 <= it <= 20

fn listing_of(drawn: Drawn<FewUnits>, id: Int) -> Listing {
  Listing {
    id,
    contents: drawn.contents(),
    sales: drawn.sales,
    is_paused: false,
    offer: Offer {},
    settings: Settings { max_offer: drawn.most.map(most => settings.MaxOffer(most)) },
  }
}

// Where a listing that has `units` stands in the line for another, as NOTES.md gives it.
fn place_in_line(listing: Listing, units: Int) -> (F64, Int, Int) {
  (F64(units) / F64(listing.sales + 1), -listing.sales, listing.id)
}

test "an item limits the listings whose next unit the offers ahead of it leave no room for" (
  counts: [Count; 4],
  drawn: List<Drawn<FewUnits>>,
) {
  available = stock_of(counts)
  listings = division.revise(List.filled_by(drawn.size, id => listing_of(drawn[id], id)), available)
  report = ranked(Shelf { listings, available })
  expect report.map(entry => -entry.limited.size).is_sorted()

  for item in 0..4 {
    users = listings.filter(listing => listing.contents.has(item))
    short = users.filter(listing => {
      var left = available.count(item)
      for other in users {
        for units in 0..other.offer.offered {
          if place_in_line(other, units) < place_in_line(listing, listing.offer.offered) {
            left -= other.contents[item]
          }
        }
      }

      left < listing.contents[item] and listing.settings.max_offer != listing.offer.offered
    })

    named = report.filter(entry => entry.item_id == item).flat_map(entry => entry.limited)
    expect named == if users.size >= 2 { short.map(listing => listing.id) } else { [] }
  }
}
