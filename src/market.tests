// Plays storefronts and a warehouse against the server, and keeps its own books of what's on the
// shelf, on order and on display. The storefronts are honest but slow: they display old offers, and
// their confirmations arrive late, twice and out of order.
import random
import ./scene { Account }

const item_count = 3

// `contents` has the pieces of each item, by the item's position, with 0 for one that isn't used.
data Page {
  shop: Account,
  id: Int,
  contents: [Int; item_count],
  is_paused: Bool = false,
  displayed: Int = 0,
  // Each revision and quantity that it has ever been set to.
  confirmations: List<(Int, Int)> = [],
}

data OpenOrder { id: Int, pieces: List<Int> }

pub type Market {
  rng: random.Rng,
  items: List<Int>,
  on_hand: [Int; item_count],
  pages: List<Page>,
  orders: List<OpenOrder> = [],
  references: Int = 0,
}

const recipes: List<[Int; item_count]> = [[1, 0, 0], [2, 0, 0], [0, 1, 0], [2, 1, 1], [0, 3, 1]]

fn parts(items: [Int], contents: [Int; item_count]) -> List<(Int, Int)> {
  List.filled_by(item_count, at => (items[at], contents[at])).filter(((_, pieces)) => pieces > 0)
}

pub fn open(seed: u64) -> Market {
  (naver, coupang) = scene.add_storefronts()
  items = ["SOAP", "TOWEL", "BOX"].map(sku => scene.add_item(sku, 40))
  pages = List.filled_by(recipes.size, at => {
    shop = if at % 2 == 0 { copy naver } else { copy coupang }
    id = scene.add_listing(shop, "L{at}", parts(items, recipes[at]))
    Page { shop, id, contents: recipes[at] }
  })

  Market { rng: random.new(seed), items, on_hand: [40; item_count], pages }
}

// Does one thing at random, and checks the rules.
pub fn Market.step(edit self) {
  (page, item, pieces) = (@rng.below(@pages.size), @rng.below(item_count), @rng.below(12) + 1)
  var allowed = @shortages()
  match @rng.below(20) {
    0..=4 => @display(page)
    5..=7 => @confirm(page)
    8..=11 => @sell(page)
    12 => @close("cancel")
    13 => @close("ship")
    14 => @record(item, "receipts", pieces)
    15 => {
      @record(item, "breakage", -pieces)
      allowed[item] += pieces
    }
    16 => @set_paused(page, @rng.below(3) == 0)
    17 => @swap_contents(page)
    else => scene.wait_for_division()
  }

  // Only breakage makes a shortage, or adds to one.
  for at, shortage in @shortages() { expect shortage <= allowed[at] }
  @check_books()
}

fn Market.display(edit self, at: Int) {
  edit page = @pages[at]
  listing = page.shop.client.get("/listings/{page.id}")
  page.displayed = listing.int_at("offer.offered")
  page.confirmations.push((listing.int_at("offer.revision"), page.displayed))
}

fn Market.confirm(edit self, at: Int) {
  page = @pages[at]
  (revision, displayed) = @rng.choice(page.confirmations.last_items(3)) else return
  expect scene.confirm_at(page.shop, page.id, revision, displayed).status() is 200 | 409
}

fn Market.sell(edit self, at: Int) {
  edit page = @pages[at]
  if page.displayed == 0 { return }

  quantity = @rng.below(min(page.displayed, 3)) + 1
  page.displayed -= quantity
  @references += 1
  order = scene.report(page.shop, "{@references}", page.id, quantity)
  expect order.int_at("oversold") == 0

  pieces = page.contents.map(count => count * quantity)
  @orders.push(OpenOrder { id: order.int_at("id"), pieces })
}

fn Market.close(edit self, how: Str) {
  if @orders.is_empty() { return }

  at = @rng.below(@orders.size)
  order = @orders[at]
  is_refused = how == "ship" and [0, 1, 2].any(item => order.pieces[item] > @on_hand[item])
  expect scene.close(scene.seller(), order.id, how).status() == if is_refused { 409 } else { 200 }
  if is_refused { return }

  if how == "ship" {
    for item, pieces in order.pieces { @on_hand[item] -= pieces }
  }

  _ = @orders.remove(at)
}

fn Market.record(edit self, item: Int, kind: Str, change: Int) {
  is_refused = @on_hand[item] + change < 0
  status = scene.record(@items[item], kind, change.abs()).status()
  expect status == if is_refused { 409 } else { 200 }
  if not is_refused { @on_hand[item] += change }
}

fn Market.set_paused(edit self, at: Int, is_paused: Bool) {
  expect scene.set_paused(@pages[at].id, is_paused).status() == 200
  @pages[at].is_paused = is_paused
}

fn Market.swap_contents(edit self, at: Int) {
  @set_paused(at, true)
  @comply(at)
  @pages[at].contents = recipes[@rng.below(recipes.size)]
  expect scene.put_contents(@pages[at].id, parts(@items, @pages[at].contents)).status() == 200
  @set_paused(at, false)
}

// Displays the current offer, and confirms it at once.
fn Market.comply(edit self, at: Int) {
  @display(at)
  page = @pages[at]
  (revision, displayed) = page.confirmations[page.confirmations.size - 1]
  reply = scene.confirm_at(page.shop, page.id, revision, displayed)

  // A division raised the offer in between.
  if page.shop.client.get("/listings/{page.id}").int_at("offer.revision") > revision {
    return @comply(at)
  }

  expect reply.status() == 200
}

fn Market.available(self, item: Int) -> Int {
  @on_hand[item] - @orders.sum(order => order.pieces[item])
}

// `number` is "offered" or "held".
fn Market.units(self, number: Str) -> List<Int> {
  listings = scene.seller().get("/listings")
  List.filled_by(@pages.size, at => listings.int_at("items.{at}.offer.{number}"))
}

fn Market.pieces_in(self, units: [Int], item: Int) -> Int {
  List.filled_by(@pages.size, at => units[at] * @pages[at].contents[item]).sum()
}

fn Market.shortages(self) -> List<Int> {
  held = @units("held")
  List.filled_by(item_count, item => max(@pieces_in(held, item) - @available(item), 0))
}

fn Market.check_books(self) {
  (offered, held, items) = (@units("offered"), @units("held"), scene.seller().get("/items"))

  // A division ran between those reads, so they can't be compared.
  if @units("held") != held { return @check_books() }

  for at, page in @pages { expect page.displayed <= held[at] }
  for item in 0..item_count {
    expect items.int_at("items.{item}.on_hand") == @on_hand[item]
    expect items.int_at("items.{item}.free") == @available(item) - @pieces_in(held, item)
    expect @pieces_in(offered, item) <= max(@available(item), 0)
  }
}

// Once the storefronts catch up, no stock is stuck: no listing could be offered another unit.
pub fn Market.settle(edit self) {
  for _ in 0..2 {
    scene.wait_for_division()
    for at in 0..@pages.size { @comply(at) }
  }

  offered = @units("offered")
  expect offered == @units("held")

  left = List.filled_by(item_count, item => max(@available(item), 0) - @pieces_in(offered, item))
  for page in @pages {
    expect page.is_paused or [0, 1, 2].any(item => left[item] < page.contents[item])
  }
}
