import ./generated { Count, Drawn, stock_of }
import ./pieces { Contents }

const soap = 1
const towel = 2
const box = 3

data Listing { contents: Contents, sales: Size = 0, has: Size = 0, most: Int = 1_000_000_000 }

fn listing(contents: [(ItemId, pieces.Pieces)], sales: Size = 0) -> Listing {
  Listing { contents: Map.of_pairs(contents), sales }
}

fn demands_of(listings: [Listing]) -> List<Demand> {
  listings.map(each => Demand {
    contents: each.contents,
    sales: each.sales,
    has: each.has,
    most: each.most,
  })
}

fn units(stock: [(ItemId, Int)], listings: [Listing]) -> List<Int> {
  divide(Stock { counts: Map.of_pairs(stock) }, demands_of(listings))
}

test "listings with no sales get the same number of units" {
  expect units([(soap, 90)], [listing([(soap, 1)]), listing([(soap, 2)])]) == [30, 30]
}

test "after one unit each, stock follows sales" {
  expect units([(soap, 42)], [listing([(soap, 1)], 9), listing([(soap, 1)], 29)]) == [11, 31]
  expect units([(soap, 10)], [listing([(soap, 1)], 0), listing([(soap, 1)], 900)]) == [1, 9]
}

test "the last piece goes to the best seller, or in a tie to the earlier listing" {
  expect units([(soap, 1)], [listing([(soap, 1)], 1), listing([(soap, 1)], 2)]) == [0, 1]
  expect units([(soap, 1)], [listing([(soap, 1)]), listing([(soap, 1)])]) == [1, 0]
}

test "singles get what a bundle can't use" {
  listings = [listing([(soap, 2), (box, 1)], 500), listing([(soap, 1)])]
  expect units([(soap, 100), (box, 3)], listings) == [3, 94]
  expect units([(soap, 100), (box, -3)], listings) == [0, 100]
}

test "what's too little for a large pack is shared, and isn't given to one listing" {
  listings = [listing([(soap, 1_000)], 5_000), listing([(soap, 1)]), listing([(soap, 1)])]
  expect units([(soap, 2_900)], listings) == [2, 450, 450]
}

test "a bundle gets what a large pack can't use, before a single takes its other item" {
  listings = [listing([(soap, 24)]), listing([(soap, 1), (towel, 1)]), listing([(towel, 1)])]
  expect units([(soap, 71), (towel, 100)], listings) == [2, 23, 77]
}

test "boxes that don't divide evenly aren't left over while a single takes all the soap" {
  listings = List.filled(10, listing([(soap, 1), (box, 1)])) + [listing([(soap, 1)])]
  expect units([(soap, 1_000), (box, 19)], listings) == [2, 2, 2, 2, 2, 2, 2, 2, 2, 1, 981]
}

test "what one listing doesn't want goes to the others" {
  listings = [Listing { ..listing([(soap, 1)], 99), most: 4 }, listing([(soap, 1)])]
  expect units([(soap, 50)], listings) == [4, 46]
}

test "an empty shelf, and the largest numbers" {
  expect units([], []) == []
  expect units([], [listing([(soap, 1)])]) == [0]

  best = listing([(soap, 1_000), (towel, 1)], 1_000_000_000_000)
  expect units([(soap, 1_000_000_000), (towel, 1_000_000_000)], [best, best]) == [500_000, 500_000]

  eager = Listing { ..best, most: Int.max_value() }
  expect units([(soap, 1_000_000_000), (towel, 1_000_000_000)], [eager, listing([(towel, 1)])])
    == [1_000_000, 999_000_000]
}

// ## Generated shelves

fn listing_of(drawn: Drawn<u8>) -> Listing {
  most = if drawn.most is some(units) { Int(units) } else { 1_000 }
  Listing { contents: drawn.contents(), sales: drawn.sales, most }
}

test "a division fits the stock, and leaves nothing that a listing could use" (
  counts: [Count; 4],
  drawn: List<Drawn<u8>>,
) {
  listings = drawn.map(each => listing_of(each))
  given = divide(stock_of(counts), demands_of(listings))

  var left = counts.map(count => max(Int(count), 0))
  for at, each in listings {
    for item, count in each.contents { left[item] -= given[at] * count }
  }

  expect left.all(count => count >= 0)
  for at, each in listings {
    expect 0 <= given[at] <= each.most
    expect given[at] == each.most or each.contents.any((item, count) => left[item] < count)
  }
}

test "of two listings with the same contents, the slower never gets more" (
  counts: [Count; 4],
  drawn: List<Drawn<u8>>,
  twin: Drawn<u8>,
  more_sales: u8,
) {
  slower = listing_of(twin)
  faster = Listing { ..copy slower, sales: slower.sales + more_sales + 1 }
  given =
    divide(stock_of(counts), demands_of([slower, faster] + drawn.map(each => listing_of(each))))
  expect given[0] <= given[1]
}

fn expect_in_proportion(counts: [Int], listings: [Listing]) {
  given = units(List.filled_by(4, item => (item, counts[item])), listings)
  for at, each in listings {
    // Cut the others back to the fewest units that leave them ahead of this one.
    var left = copy counts
    for other_at, other in listings {
      kept = min(given[other_at], given[at] * (other.sales + 1) / (each.sales + 1) + 1)
      for item, count in other.contents { left[item] -= kept * count }
    }

    expect given[at] == each.most or each.contents.any((item, count) => left[item] < count)
  }
}

test "no listing goes short for the sake of one that has more for its sales" (
  counts: [Count; 4],
  drawn: List<Drawn<u8>>,
) {
  expect_in_proportion(counts.map(count => Int(count)), drawn.map(each => listing_of(each)))
}

type LargeCount = Int where 0 <= it <= 1_000_000_000

test "no listing goes short with the largest stock and sales either" (
  counts: [LargeCount; 4],
  drawn: List<(Drawn<u8>, u32)>,
) {
  listings =
    drawn.map(((each, sales)) => Listing { ..listing_of(each), sales, most: Int.max_value() })
  expect_in_proportion(counts.map(count => Int(count)), listings)
}

// Hands out one unit at a time.
fn plain_units(counts: [Count; 4], listings: [Listing]) -> List<Int> {
  var left = counts.map(count => Int(count)), given = listings.map(_ => 0)
  var open = List.filled_by(listings.size, at => at)
  loop {
    at = copy open.min_by(at => {
      (F64(listings[at].has + given[at]) / F64(listings[at].sales + 1), -listings[at].sales)
    }) else return given

    if given[at] == listings[at].most
        or listings[at].contents.any((item, count) => left[item] < count) {
      open.retain(other => other != at)
      continue
    }

    given[at] += 1
    for item, count in listings[at].contents { left[item] -= count }
  }
}

test "a division is the same as handing out a unit at a time" (
  counts: [Count; 4],
  drawn: List<(Drawn<u8>, u8?)>,
) {
  listings = drawn.map(((each, has)) => Listing { ..listing_of(each), has: has else 0 })
  expected = plain_units(counts, listings)
  expect levels.fill(stock_of(counts), demands_of(listings)).map(share => share.units) == expected
  expect divide(stock_of(counts), demands_of(listings)) == expected
}

test "no listing has a second unit before each has had its chance at one, best sellers first" (
  counts: [Count; 4],
  drawn: List<Drawn<u8>>,
) {
  listings = drawn.map(each => listing_of(each))
  given = divide(stock_of(counts), demands_of(listings))

  var left = counts.map(count => Int(count))
  for at in List.filled_by(listings.size, at => at).sorted_by(at => (-listings[at].sales, at)) {
    has_one =
      listings[at].most > 0 and listings[at].contents.all((item, count) => count <= left[item])
    expect (given[at] > 0) == has_one
    if has_one {
      for item, count in listings[at].contents { left[item] -= count }
    }
  }
}
