// Plays storefronts and a warehouse against the server, and keeps its own books of what's on the
// shelf, on order and on display. The storefronts follow README.md's steps, but slowly: they
// display old offers, report sales late and lose the replies, and their confirmations arrive late,
// twice and out of order. Now and then a site sells more than it was displaying.
import json
import keys
import random
import server/scenarios
import server/test_db
import ./scene { Account }

with scenarios
with keys.Keys, keys.KeyChecks = scene.test_keys()

const item_count = 3
const opening_stock = 40

// `contents` has the pieces of each item, by the item's position, with 0 for one that isn't used.
data Page {
  shop: Account,
  id: Int,
  contents: [Int; item_count],
  is_paused: Bool = false,
  max_offer: Int? = none,
  top_up_at: Int? = none,
  displayed: Int = 0,
  revision: Int = 0,
  // The offer that it last read, less what it has sold that the offer may not reflect.
  reading: Reading? = none,
  unreported: List<Sale> = [],
  // Each revision and quantity that it has ever been set to.
  confirmations: List<(Int, Int)> = [],
}

data Reading { revision: Int, units: Int }

// If a report's reply was lost, the server has `recorded` a sale that the storefront still counts.
data Sale { reference: Text, quantity: Int, is_recorded: Bool = false }

fn Page.unreported_units(self) -> Int { @unreported.sum(sale => sale.quantity) }

// The units that it may yet need stock for.
fn Page.exposure(self) -> Int {
  @displayed + @unreported.sum(sale => if sale.is_recorded { 0 } else { sale.quantity })
}

data OpenOrder { id: Int, pieces: List<Int> }

type Market {
  rng: random.Rng,
  shops: List<Account>,
  items: List<Int>,
  on_hand: [Int; item_count],
  pages: List<Page>,
  orders: List<OpenOrder> = [],
  references: Int = 0,
  // The page that the last step was about.
  page: Int = 0,
  reached: Set<Rarity> = Set(),
}

// What a play has to run into, or it tests less than it seems to.
type Rarity = held_for_unreported_sales | repeated_report | oversold_order

const recipes: List<[Int; item_count]> = [[1, 0, 0], [2, 0, 0], [0, 1, 0], [2, 1, 1], [0, 3, 1]]

fn parts(items: [Int], contents: [Int; item_count]) -> List<(Int, Int)> {
  List.filled_by(item_count, at => (items[at], contents[at])).filter(((_, pieces)) => pieces > 0)
}

fn open(seed: u64) -> Market {
  (naver, coupang) = scene.add_storefronts()
  items = ["SOAP", "TOWEL", "BOX"].map(sku => scene.add_item(sku, opening_stock))
  pages = List.filled_by(recipes.size, at => {
    shop = if at % 2 == 0 { copy naver } else { copy coupang }
    id = scene.add_listing(shop, "L{at}", parts(items, recipes[at]))
    Page { shop, id, contents: recipes[at] }
  })

  Market {
    rng: random.new(seed),
    shops: [naver, coupang],
    items,
    on_hand: [opening_stock; item_count],
    pages,
  }
}

// Does one thing at random, and checks the rules.
fn Market.step(edit self) {
  // The hard cases take several steps on one page.
  if @rng.below(5) == 0 { @page = @rng.below(@pages.size) }
  (page, item, pieces) = (@page, @rng.below(item_count), @rng.below(12) + 1)
  var allowed = @shortages()
  match @rng.below(32) {
    0..=1 => @read_offer(page)
    2..=5 => @display(page)
    6..=8 => @confirm(page)
    9..=10 => @comply(page)
    11..=17 => @sell(page)
    18..=20 => @report_oldest(page, is_reply_lost: @rng.below(2) == 0)
    21 => {
      oversold = @oversell(page, @rng.below(3) + 1)
      for at, count in @pages[page].contents { allowed[at] += oversold * count }
    }
    22 => @close("cancel")
    23 => @close("ship")
    24..=25 => @record(item, "receipts", pieces)
    26 => {
      @record(item, "breakage", -pieces)
      allowed[item] += pieces
    }
    27..=28 => @set_paused(page, @rng.below(3) == 0)
    29 => @swap_contents(page)
    else => scene.wait_for_division()
  }

  // Only breakage or an oversold order makes a shortage, or adds to one.
  for at, shortage in @shortages() { expect shortage <= allowed[at] }
  @check_books()
}

fn Market.read_offer(edit self, at: Int) {
  edit page = @pages[at]
  listing = page.shop.client.get("/listings/{page.id}")
  page.reading = Reading {
    revision: listing.int_at("offer.revision"),
    units: max(listing.int_at("offer.offered") - page.unreported_units(), 0),
  }
}

// Displays the offer that it last read, however long ago that was.
fn Market.display(edit self, at: Int) {
  if @pages[at].reading is none { @read_offer(at) }

  edit page = @pages[at]
  Reading { revision, units } = page.reading.take() else panic("it has just read one")
  page.displayed = if revision > page.revision { units } else { min(units, page.displayed) }
  page.revision = revision
  page.confirmations.push((revision, page.displayed + page.unreported_units()))
}

fn Market.confirm(edit self, at: Int) {
  (revision, displayed) = @rng.choice(@pages[at].confirmations.last_items(3)) else return
  expect @send_confirmation(at, revision, displayed) is 200 | 409
}

// Returns the reply's status.
fn Market.send_confirmation(edit self, at: Int, revision: Int, displayed: Int) -> Int {
  page = @pages[at]
  reply = scene.confirm_at(page.shop, page.id, revision, displayed)
  if reply.status() == 200
      and page.exposure() > max(page.displayed, reply.int_at("offer.offered")) {
    @reached.add(:held_for_unreported_sales)
  }

  reply.status()
}

fn Market.sell(edit self, at: Int) {
  displayed = @pages[at].displayed
  if displayed == 0 { return }

  sale = @new_sale(at, @rng.below(min(displayed, 3)) + 1)
  @pages[at].unreported.push(sale)
}

fn Market.new_sale(edit self, at: Int, quantity: Int) -> Sale {
  edit page = @pages[at]
  page.displayed = max(page.displayed - quantity, 0)
  if edit page.reading is some(reading) { reading.units = max(reading.units - quantity, 0) }
  @references += 1
  Sale { reference: "{@references}", quantity }
}

// Returns the units that were oversold.
fn Market.report(edit self, at: Int, sale: Sale) -> Int {
  page = @pages[at]
  order = scene.report(page.shop, sale.reference, page.id, sale.quantity)
  expect order.status() == if sale.is_recorded { 200 } else { 201 }
  if sale.is_recorded {
    @reached.add(:repeated_report)
  } else {
    pieces = page.contents.map(count => count * sale.quantity)
    @orders.push(OpenOrder { id: order.int_at("id"), pieces })
  }

  order.int_at("oversold")
}

// However late it's reported, a sale of what was on display has stock held for it.
fn Market.report_oldest(edit self, at: Int, is_reply_lost: Bool) {
  sale = copy @pages[at].unreported.first() else return
  expect @report(at, sale) == 0
  if is_reply_lost {
    @pages[at].unreported[0].is_recorded = true
  } else {
    _ = @pages[at].unreported.remove(0)
  }
}

fn Market.report_all(edit self, at: Int) {
  while not @pages[at].unreported.is_empty() { @report_oldest(at, is_reply_lost: false) }
}

// The site sells `extra` more than it's displaying. Returns the units that had no stock held.
fn Market.oversell(edit self, at: Int, extra: Int) -> Int {
  @report_all(at)
  scene.wait_for_division()  // so that none changes what's held before the order arrives

  held = @units("held")[at]
  sale = @new_sale(at, @pages[at].displayed + extra)
  oversold = @report(at, sale)
  expect oversold == max(sale.quantity - held, 0)
  if oversold > 0 { @reached.add(:oversold_order) }
  oversold
}

fn Market.close(edit self, how: Str) {
  if @orders.is_empty() { return }

  at = @rng.below(@orders.size)
  order = @orders[at]
  is_refused = how == "ship" and [0, 1, 2].any(item => order.pieces[item] > @on_hand[item])
  expect scene.close(scene.seller(), order.id, how).status() == if is_refused { 409 } else { 200 }
  if is_refused { return }

  if how == "ship" {
    for item, pieces in order.pieces { @on_hand[item] -= pieces }
  }

  _ = @orders.remove(at)
}

fn Market.record(edit self, item: Int, kind: Str, change: Int) {
  is_refused = @on_hand[item] + change < 0
  status = scene.record(@items[item], kind, change.abs()).status()
  expect status == if is_refused { 409 } else { 200 }
  if not is_refused { @on_hand[item] += change }
}

fn Market.set_paused(edit self, at: Int, is_paused: Bool) {
  expect scene.set_paused(@pages[at].id, is_paused).status() == 200
  @pages[at].is_paused = is_paused
}

// Gives one listing a new max_offer and top_up_at, either of which may be null.
fn Market.change_settings(edit self) {
  (at, low, gap) = (@rng.below(@pages.size), @rng.below(5), @rng.below(10) + 1)
  edit page = @pages[at]
  page.max_offer = if @rng.below(4) == 0 { none } else { low + gap }
  page.top_up_at = if @rng.below(4) == 0 { none } else { low }
  settings =
    "\"max_offer\":{json.encode(page.max_offer)},\"top_up_at\":{json.encode(page.top_up_at)}"
  expect scene.change(page.id, settings).status() == 200
  @check_books()
}

type MoveOutcome = moved | still_displayed | sales_unreported | only_held

// Tries to move the last step's listing to the other storefront. Half of the time it's taken off
// display first, though some of its sales may still be unreported.
fn Market.try_move(edit self) -> MoveOutcome {
  at = @page
  if @rng.below(2) == 0 {
    @set_paused(at, true)
    @comply(at)
  }

  page = copy @pages[at]
  shop = copy @shops.first_where(shop => shop.id != page.shop.id) else panic("there are two")
  reply = scene.move_to(shop, page.id, `"is_paused":false`)
  if reply.status() != 200 {
    expect reply.text_at("code") == "still_on_sale" and @units("held")[at] > 0
    @set_paused(at, false)
    if page.displayed > 0 { return :still_displayed }
    return if page.exposure() > 0 { :sales_unreported } else { :only_held }
  }

  // The old site has nothing left to sell or report, though it may repeat a report.
  expect page.exposure() == 0
  @report_all(at)
  @pages[at] = Page {
    shop,
    id: page.id,
    contents: page.contents,
    max_offer: page.max_offer,
    top_up_at: page.top_up_at,
  }

  @check_books()
  :moved
}

fn Market.swap_contents(edit self, at: Int) {
  @set_paused(at, true)
  @comply(at)
  contents = recipes[@rng.below(recipes.size)]

  // A sale that's still to be reported was of the old contents.
  if @pages[at].exposure() > 0 {
    expect scene.put_contents(@pages[at].id, parts(@items, contents)).contains("still_on_sale")
  }

  @report_all(at)
  @comply(at)
  @pages[at].contents = contents
  expect scene.put_contents(@pages[at].id, parts(@items, @pages[at].contents)).status() == 200
  @set_paused(at, false)
}

// Displays the current offer, and confirms it at once.
fn Market.comply(edit self, at: Int) {
  @read_offer(at)
  @display(at)
  (revision, displayed) = @pages[at].confirmations[@pages[at].confirmations.size - 1]
  if @send_confirmation(at, revision, displayed) == 200 { return }

  // Either a division raised the offer in between, or it counted a sale that the server has too.
  page = @pages[at]
  expect page.shop.client.get("/listings/{page.id}").int_at("offer.revision") > revision
    or page.unreported.any(sale => sale.is_recorded)
  @report_all(at)
  @comply(at)
}

fn Market.available(self, item: Int) -> Int {
  @on_hand[item] - @orders.sum(order => order.pieces[item])
}

// `number` is "offered" or "held".
fn Market.units(self, number: Str) -> List<Int> {
  listings = scene.seller().get("/listings")
  List.filled_by(@pages.size, at => listings.int_at("items.{at}.offer.{number}"))
}

fn Market.pieces_in(self, units: [Int], item: Int) -> Int {
  List.filled_by(@pages.size, at => units[at] * @pages[at].contents[item]).sum()
}

fn Market.shortages(self) -> List<Int> {
  held = @units("held")
  List.filled_by(item_count, item => max(@pieces_in(held, item) - @available(item), 0))
}

fn Market.check_books(self) {
  (offered, held, items) = (@units("offered"), @units("held"), scene.seller().get("/items"))

  // A division ran between those reads, so they can't be compared.
  if @units("held") != held { return @check_books() }

  for at, page in @pages {
    expect page.exposure() <= held[at]
    if page.max_offer is some(most) { expect offered[at] <= most }
  }

  for item in 0..item_count {
    expect items.int_at("items.{item}.on_hand") == @on_hand[item]
    expect items.int_at("items.{item}.ordered") == @orders.sum(order => order.pieces[item])
    expect items.int_at("items.{item}.free") == @available(item) - @pieces_in(held, item)
    expect @pieces_in(offered, item) <= max(@available(item), 0)
  }
}

// Once the storefronts catch up, no stock is stuck: no listing could be offered another unit,
// unless it's at its maximum or between top-ups.
fn Market.settle(edit self) {
  for at in 0..@pages.size { @report_all(at) }
  for _ in 0..2 {
    scene.wait_for_division()
    for at in 0..@pages.size { @comply(at) }
  }

  offered = @units("offered")
  expect offered == @units("held")

  // The database's tally hasn't drifted from these books.
  for item, row in test_db.rows("select tallied_offered, tallied_held from item order by id") {
    expect row.all(tallied => tallied == "{@pieces_in(offered, item)}")
  }

  left = List.filled_by(item_count, item => max(@available(item), 0) - @pieces_in(offered, item))
  for at, page in @pages {
    has_enough = page.max_offer == offered[at] or page.top_up_at is some(low) and offered[at] > low
    expect page.is_paused or has_enough or [0, 1, 2].any(item => left[item] < page.contents[item])
  }
}

// Little happens on an empty shelf, so this brings each item back up to what it opened with.
fn Market.restock(edit self) {
  for item in 0..item_count {
    if @available(item) < opening_stock {
      @record(item, "receipts", opening_stock - @available(item))
    }
  }

  @settle()
}

// ## Plays

test "slow storefronts never have more on display or unreported than is held for them" {
  set_time_limit(5m)
  seed = u64(each(1, 2, 3, 4))
  scene.with_server(() => {
    var played = open(seed)
    for _ in 0..6 {
      for _ in 0..70 { played.step() }
      played.settle()
      played.restock()
    }

    expect played.reached == Set.of(Rarity.all)
  })
}

test "slow storefronts are as safe while the seller keeps changing max_offer and top_up_at" {
  set_time_limit(5m)
  seed = u64(each(5, 6))
  scene.with_server(() => {
    var played = open(seed)
    for _ in 0..6 {
      for _ in 0..7 {
        played.change_settings()
        for _ in 0..10 { played.step() }
      }

      played.settle()
      played.restock()
    }
  })
}

test "a move never leaves a slow storefront with units on display or sales that it can't report" {
  set_time_limit(5m)
  seed = u64(each(7, 8))
  scene.with_server(() => {
    var played = open(seed), outcomes = Set<MoveOutcome>()
    for _ in 0..5 {
      for _ in 0..10 {
        for _ in 0..6 { played.step() }
        outcomes.add(played.try_move())
      }

      played.settle()
      played.restock()
    }

    expect outcomes == Set.of(MoveOutcome.all)
  })
}
