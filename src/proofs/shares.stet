// A lemma for the claim that a handout adds up.
part of shares

proof fn pieces_after_giving(
  demands: [Demand],
  before: [Int],
  after: [Int],
  at: Int,
  given: Int,
  item: ItemId,
) {
  require 0 <= at < min(demands.size, before.size),
    after == before.with_item_at(at, before[at] + given)
  claim pieces_for(demands, after, item)
    == pieces_for(demands, before, item) + given * (demands[at].contents.get(item) else 0)

  sum_differs_at(
    range_list(0, demands.size),
    at,
    other => (before.get(other) else 0) * (demands[other].contents.get(item) else 0),
    other => (after.get(other) else 0) * (demands[other].contents.get(item) else 0),
  )
}
