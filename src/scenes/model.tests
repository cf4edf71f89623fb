// Plays the server against a plain model of the rules for offers, which hands out one unit at a
// time. Offers settle after each step. market.tests has the storefronts that don't wait.
import json
import keys
import random
import server/scenarios
import ./scene { Account }

with scenarios
with keys.Keys, keys.KeyChecks = scene.test_keys()

// The pieces of item 1 and of item 2 in listings 1 to 4.
const recipes: List<[Int; 2]> = [[1, 0], [2, 0], [2, 1], [0, 1]]

data Listing {
  code: Text,
  shop: Int = 0,  // its position in Model.shops
  last_displayed: Int? = none,
  max_offer: Int? = none,
  top_up_at: Int? = none,
  is_paused: Bool = false,
  is_topping_up: Bool = false,
  sales: Int = 0,
  offered: Int = 0,
  held: Int = 0,
  revision: Int = 0,
}

fn Listing.begin_top_up_if_low(edit self) {
  @is_topping_up = @top_up_at is some(low) and (@is_topping_up or @offered <= low)
}

fn Listing.stops_at(self) -> Int {
  if @is_paused { return 0 }
  if @top_up_at is not none and not @is_topping_up { return @offered }
  @max_offer else Int.max_value()
}

// What a play has to run into, or it tests less than it seems to.
type Rarity =
  | raise_short_of_share
  | cut_between_top_ups
  | idle_between_top_ups
  | cut_by_maximum
  | move_with_sales
  | move_while_held
  | taken_code
  | held_but_unfillable
  | oversold_but_fillable

type Model {
  rng: random.Rng,
  shops: List<Account>,
  listings: List<Listing>,
  on_hand: [Int; 2] = [0, 0],
  ordered: [Int; 2] = [0, 0],
  orders: Int = 0,
  reached: Set<Rarity> = Set(),
}

fn Model.available(self, item: Int) -> Int { @on_hand[item] - @ordered[item] }

fn Model.free(self, item: Int) -> Int {
  @available(item) - [0, 1, 2, 3].sum(at => @listings[at].held * recipes[at][item])
}

fn fits(at: Int, left: [Int]) -> Bool {
  [0, 1].all(item => recipes[at][item] == 0 or recipes[at][item] <= left[item])
}

// Takes each listing from its `start` toward its `goal`.
fn Model.hand_out(self, stock: [Int], start: [Int], goal: [Int]) -> List<Int> {
  var left = copy stock, units = copy start
  loop {
    waiting = [0, 1, 2, 3].filter(at => units[at] < goal[at] and fits(at, left))
    at = copy waiting.min_by(
      at => (F64(units[at]) / F64(@listings[at].sales + 1), -@listings[at].sales)
    ) else return units
    units[at] += 1
    for item in 0..2 { left[item] -= recipes[at][item] }
  }
}

fn Model.divide(edit self) {
  for edit listing in @listings { listing.begin_top_up_if_low() }
  shares =
    @hand_out([@available(0), @available(1)], [0, 0, 0, 0], @listings.map(each => each.stops_at()))
  offers = @listings.map(each => each.offered)
  goals = [0, 1, 2, 3].map(at => if @listings[at].held > offers[at] { 0 } else { shares[at] })
  raised = @hand_out([@free(0), @free(1)], offers, goals)

  for at in 0..4 {
    edit listing = @listings[at]
    is_between = listing.top_up_at is not none and not listing.is_topping_up
    if is_between and shares[at] < offers[at] { @reached.add(:cut_between_top_ups) }
    if listing.is_topping_up
        and offers[at] < raised[at] < shares[at]
        and raised[at] > (listing.top_up_at else 0) {
      @reached.add(:raise_short_of_share)
    }

    listing.offered = min(raised[at], shares[at])
    listing.held += raised[at] - offers[at]
    if raised[at] > offers[at] { listing.revision += 1 }
    if listing.offered == shares[at] { listing.is_topping_up = false }
    listing.begin_top_up_if_low()
  }
}

fn Model.step(edit self) {
  (at, item, pieces) = (@rng.below(4), @rng.below(2), @rng.below(30) + 1)
  match @rng.below(20) {
    0..=4 => @sell(at, @rng.below(@listings[at].offered + 1) + 1)
    5..=10 => @confirm(at)
    11..=13 => @record(item, pieces)
    14 => @record(item, -min(pieces, @on_hand[item]))
    15 => @pause(at, @rng.below(4) == 0)
    16..=17 => @change_setting(at, "max_offer", if @rng.below(5) == 0 { none } else { pieces })
    else => @change_setting(at, "top_up_at", if @rng.below(5) == 0 { none } else { @rng.below(6) })
  }

  if @rng.below(4) == 0 { @place(at, @rng.below(2), "L{@rng.below(5)}") }
  @settle()
}

// A step's breakage is seldom enough to leave a listing holding more than there is.
fn Model.sell_after_large_loss(edit self) {
  (at, item) = (@rng.below(4), @rng.below(2))
  @record(item, 30)
  @settle()
  @record(item, -max(@available(item) - @rng.below(5), 0))
  @settle()
  @sell(at, @rng.below(@listings[at].held + 1) + 1)
  @settle()
}

fn Model.settle(edit self) {
  scene.wait_for_division()
  @divide()
  @compare()
}

fn Model.sell(edit self, at: Int, quantity: Int) {
  @orders += 1
  order = scene.report(@shops[@listings[at].shop], "{@orders}", at + 1, quantity)
  var unfillable = 0
  for _ in 0..quantity {
    if not fits(at, [@available(0), @available(1)]) { unfillable += 1 }
    for item in 0..2 { @ordered[item] += recipes[at][item] }
  }

  expect order.status() == 201 and order.int_at("unfillable") == unfillable
  if unfillable > order.int_at("oversold") { @reached.add(:held_but_unfillable) }
  if unfillable < order.int_at("oversold") { @reached.add(:oversold_but_fillable) }

  edit listing = @listings[at]
  listing.sales += quantity
  listing.offered = max(listing.offered - quantity, 0)
  listing.held = max(listing.held - quantity, 0)
}

// Now and then it confirms only part of a cut.
fn Model.confirm(edit self, at: Int) {
  edit listing = @listings[at]
  listing.held = if @rng.below(3) == 0 {
    (listing.offered + listing.held) / 2
  } else {
    listing.offered
  }

  listing.last_displayed = listing.held
  expect scene.confirm_at(@shops[listing.shop], at + 1, listing.revision, listing.held).status()
    == 200
}

fn Model.record(edit self, item: Int, change: Int) {
  if change == 0 { return }

  kind = if change > 0 { "receipts" } else { "breakage" }
  expect scene.record(item + 1, kind, change.abs()).status() == 200
  @on_hand[item] += change
}

fn Model.pause(edit self, at: Int, is_paused: Bool) {
  expect scene.set_paused(at + 1, is_paused).status() == 200
  @listings[at].is_paused = is_paused
  if is_paused { @listings[at].offered = 0 }
}

fn Model.change_setting(edit self, at: Int, name: Str, value: Int?) {
  var changed = @listings[at]
  if name == "max_offer" { changed.max_offer = value } else { changed.top_up_at = value }
  reply = scene.change(at + 1, "\"{name}\":{json.encode(value)}")
  if changed.max_offer is some(most) {
    if changed.top_up_at is some(low) and low >= most {
      expect reply.status() == 400
      return
    }

    if most < changed.offered { @reached.add(:cut_by_maximum) }
    changed.offered = min(changed.offered, most)
  }

  expect reply.int_at("offer.offered") == changed.offered
  @listings[at] = changed
}

// The storefront and the code may each be the ones that the listing already has.
fn Model.place(edit self, at: Int, shop: Int, code: Str) {
  reply = scene.move_to(@shops[shop], at + 1, "\"code\":\"{code}\"")
  if [0, 1, 2, 3].any(
    other => other != at and @listings[other].shop == shop and @listings[other].code == code
  ) {
    expect reply.text_at("code") == "code_taken"
    @reached.add(:taken_code)
    return
  }

  edit listing = @listings[at]
  if shop != listing.shop {
    if listing.held > 0 {
      expect reply.text_at("code") == "still_on_sale"
      @reached.add(:move_while_held)
      return
    }

    if listing.sales > 0 { @reached.add(:move_with_sales) }
    listing.last_displayed = none
  }

  expect reply.status() == 200
  listing.shop = shop
  listing.code = code
}

fn Model.compare(edit self) {
  shown = scene.seller().get("/listings")
  is_confirmed = @listings.all(each => each.held == each.offered)
  for at, listing in @listings {
    expect ["offered", "held", "revision"].map(name => shown.int_at("items.{at}.offer.{name}"))
      == [listing.offered, listing.held, listing.revision]
    row = json.parse(shown.json_at("items.{at}"))
    expect row.at("storefront_id").int() == @shops[listing.shop].id
    expect row.at("code").text() == listing.code
    expect row.at("last_displayed").opt_int() == listing.last_displayed

    could_have_more = not listing.is_paused
      and listing.max_offer != listing.offered
      and fits(at, [@free(0), @free(1)])
    if is_confirmed and could_have_more {
      expect listing.top_up_at is some(low) and listing.offered > low
      @reached.add(:idle_between_top_ups)
    }
  }

  expected = [0, 1].filter_map(item => {
    needed = [0, 1, 2, 3].sum(at => if @listings[at].is_paused {
      0
    } else {
      (@listings[at].max_offer else 1) * recipes[at][item]
    })

    if needed > @available(item) {
      some([item + 1, needed, @available(item), needed - @available(item)])
    } else {
      none
    }
  })

  expect scene.shortfalls() == expected.map(row => copy row[..])
}

test "offers and shortfalls are those of the plain model, whatever the settings" {
  set_time_limit(5m)
  seed = u64(each(1, 2, 3))
  scene.with_server(() => {
    (naver, coupang) = scene.add_storefronts()
    for sku in ["SOAP", "BOX"] { _ = scene.add_item(sku, 0) }
    for at, recipe in recipes {
      _ = scene.add_listing(
        naver,
        "L{at}",
        [(1, recipe[0]), (2, recipe[1])].filter(part => part.1 > 0),
      )
    }

    var model = Model {
      rng: random.new(seed),
      shops: [naver, coupang],
      listings: List.filled_by(4, at => Listing { code: "L{at}" }),
    }

    for _ in 0..300 { model.step() }
    for _ in 0..10 { model.sell_after_large_loss() }
    expect model.reached == Set.of(Rarity.all)
  })
}
