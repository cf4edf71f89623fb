const soap = 1
const box = 2

fn single(sales: Size, offer: Offer = Offer {}) -> Listing {
  Listing { id: 0, contents: Map.of_pairs([(soap, 1)]), sales, is_paused: false, offer }
}

fn settled(units: Size) -> Offer { Offer { offered: units, held: units, revision: 1 } }

fn offers_after(listings: [Listing], soaps: Int, boxes: Int = 0) -> List<Offer> {
  available = Stock { counts: Map.of_pairs([(soap, soaps), (box, boxes)]) }
  revise(listings, available).map(listing => listing.offer)
}

test "free stock is offered at once" {
  gift = Listing { ..single(0), contents: Map.of_pairs([(soap, 2), (box, 1)]) }
  expect offers_after([single(0), gift], 20, 4) == [settled(12), settled(4)]
}

test "a slow listing is cut, but what it holds isn't offered to another" {
  expect offers_after([single(9, settled(21)), single(29, settled(21))], 42)
    == [Offer { offered: 11, held: 21, revision: 1 }, settled(21)]
}

test "free stock that's too little for all is divided by sales" {
  offers = offers_after([single(0, settled(1_000)), single(9), single(29)], 1_042)
  expect offers[1..] == [settled(11), settled(31)]
}

test "an offer that awaits confirmation isn't raised" {
  waiting = Offer { offered: 2, held: 10, revision: 1 }
  expect offers_after([single(0, waiting)], 50) == [waiting]
}

test "in a shortage offers are cut, and none is raised" {
  expect offers_after([single(0, settled(20)), single(0, settled(2))], 12)
    == [Offer { offered: 6, held: 20, revision: 1 }, settled(2)]
  expect offers_after([single(0, settled(5))], -1) == [Offer { offered: 0, held: 5, revision: 1 }]
}

test "a paused listing is offered nothing, and has no share" {
  paused = Listing { ..single(50, settled(4)), is_paused: true }
  expect offers_after([paused, single(0)], 10)
    == [Offer { offered: 0, held: 4, revision: 1 }, settled(6)]
}

test "a listing stops at its maximum, and what nobody can take stays free" {
  best = Listing { ..single(99), settings: Settings { max_offer: 4 } }
  expect offers_after([best, single(0)], 50) == [settled(4), settled(46)]
  expect offers_after([best, best], 50) == [settled(4), settled(4)]
}

// ## Generated shelves

type FewPieces = Int where 1 <= it <= 3
type FewUnits = Int where 0 <= it <= 20
data Drawn { soaps: FewPieces, boxes: FewPieces?, sales: u8, offered: FewUnits, cut: FewUnits? }

fn Drawn.listing(self) -> Listing {
  var listing = single(@sales, Offer { offered: @offered, held: @offered + (@cut else 0) })
  listing.contents[soap] = @soaps
  if @boxes is some(count) { listing.contents[box] = count }
  listing
}

test "no listing waits for its share while one that has more for its sales is raised" (
  drawn: List<Drawn>,
  free: [FewUnits; 2],
) {
  before = drawn.map(each => each.listing())
  free_at_first = Stock { counts: Map.of_pairs([(soap, Int(free[0])), (box, Int(free[1]))]) }
  var available = copy free_at_first
  for listing in before { available.set_aside(listing.contents, -listing.offer.held) }

  after = revise(before, available)
  for at, share in fair_shares(before, available) {
    offered = after[at].offer.offered
    if offered == share or not before[at].offer.may_rise() { continue }

    // Cut the others' raises back to the fewest units that leave them ahead of this one.
    var left = copy free_at_first
    for other_at, other in after {
      kept = min(other.offer.offered, offered * (other.sales + 1) / (after[at].sales + 1) + 1)
      left.set_aside(other.contents, max(kept - before[other_at].offer.offered, 0))
    }

    expect left.units_of(after[at].contents, 1) == 0
  }
}
