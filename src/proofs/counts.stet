// Lemmas about several of the rules together. Nothing calls them: `stet prove` shows that each
// returns true for any arguments. They're public functions because a `proof fn` can't make a call
// that edits the counts.
part of counts

// A bundle is ordered, and then ordered again with other contents. The first order is canceled
// twice, and someone tries to ship it. The counts are as if only the second had been made.
pub fn cancellation_leaves_no_trace(
  counts: Counts,
  first: (Contents, Size),
  second: (Contents, Size),
  item: ItemId,
) -> Bool {
  claim succeeds and result

  var with_first = copy counts, without_first = copy counts
  var order = with_first.place(first.0, first.1)
  _ = with_first.place(second.0, second.1)
  _ = without_first.place(second.0, second.1)
  with_first.cancel(edit order)
  with_first.cancel(edit order)
  with_first.ship(edit order) catch _ {}

  with_first.on_hand.count(item) == without_first.on_hand.count(item)
    and with_first.ordered.count(item) == without_first.ordered.count(item)
}

// After an order with nothing unfillable, the shelf has enough of its items for every open order.
pub fn fillable_order_is_on_the_shelf(
  counts: Counts,
  contents: Contents,
  quantity: Size,
  item: ItemId,
) -> Bool {
  claim result

  var after = copy counts
  order = after.place(contents, quantity)
  counts.unfillable(contents, quantity) > 0
    or order.pieces.count(item) == 0
    or after.ordered.count(item) <= after.on_hand.count(item)
}
