// Works out shares in proportion to sales, in whole units.
//
// A listing's level is its units divided by its weight. The answer is that of handing out one unit
// at a time, each to the listing at the lowest level, and in a tie to the best seller and then the
// earliest. A listing stops when its turn comes and one of its items has too few left.
//
// There can be a billion units, so this hands them out in batches wherever their order can't
// matter. shares.tests compares it with the plain way.
import ./pieces { Contents, ItemId, Stock }

// A listing that already `has` some units, wants up to `most` more, and has recently sold `sales`.
pub data Demand { contents: read Contents, sales: Size, has: Size, most: Int }

// The extra one lets listings with no sales share what they have in common.
fn Demand.weight(self) -> Int { @sales + 1 }

// `units` is on top of what the listing had. `limited_by` has the items that had too few left when
// it stopped.
pub data Share { units: Int, limited_by: List<ItemId> }

pub fn fill(stock: Stock, demands: [Demand]) -> List<Share> {
  // No listing can be given this many units, or gain this many levels.
  too_many = max(stock.counts.values().max() else 0, 0) + 1
  var filling = Filling.new(stock, demands, too_many)
  highest_start = demands.map(demand => demand.has).max() else 0
  end = i128(highest_start + too_many) * filling.marks_per_level
  filling.advance(List.filled_by(demands.size, at => at), 0, end)

  List.filled_by(demands.size, at => {
    taker = filling.takers[at]
    Share { units: taker.units - demands[at].has, limited_by: taker.limited_by }
  })
}

// `slot` is the item's place in Filling.left, which keeps Map lookups out of the inner loops.
type Part { item: ItemId, slot: Int, pieces: Int }

// A listing that stops has its `most` lowered to its `units`.
type Taker { parts: List<Part>, weight: Int, most: Int, units: Int, limited_by: List<ItemId> = [] }

// Levels are measured in marks, which are so close that no listing has two turns between one and
// the next.
type Filling { takers: List<Taker>, left: List<Int>, marks_per_level: Int }

fn Filling.new(stock: Stock, demands: [Demand], too_many: Int) -> Filling {
  var slots = Map<ItemId, Int>(), takers = List<Taker>()
  for demand in demands {
    var parts = List<Part>()
    for item, pieces in demand.contents {
      parts.push(Part { item, slot: slots.get_or_insert(item, slots.size), pieces })
    }

    // Even with the shelf to itself, it would be stopped by this turn.
    last_turn = stock.units_of(demand.contents, too_many) + 1
    takers.push(Taker {
      parts,
      weight: demand.weight(),
      most: demand.has + min(demand.most, last_turn),
      units: demand.has,
    })
  }

  Filling {
    left: slots.map((item, _) => max(stock.count(item), 0)),
    marks_per_level: takers.map(taker => taker.weight).max() else 1,
    takers,
  }
}

// Gives the `open` listings their turns from the mark `start` up to, but not including, `end`.
fn Filling.advance(edit self, open: [Int], start: i128, end: i128) {
  decreases end - start

  var batch = open.map(at => (at, @turns_before(at, end)))
  batch.retain(((_, units)) => units > 0)
  for (at, units) in batch { @give(at, units) }

  // Order only matters to those who share an item that's now overdrawn, so take theirs back.
  batch.retain(((at, _)) => @takers[at].parts.any(part => @is_overdrawn(part)))
  for (at, units) in batch { @give(at, -units) }

  contested = batch.map(((at, _)) => at)
  if end - start <= 1 or batch.all(((_, units)) => units == 1) { return @take_turns(contested) }

  middle = (start + end) / 2

  // allow(deep-input): each call halves the range, so it's under 128 deep.
  @advance(contested, start, middle)
  @advance(contested, middle, end)
}

// How many more turns a listing has before that mark, if it isn't stopped.
fn Filling.turns_before(self, at: Int, mark: i128) -> Int {
  taker = @takers[at]
  units = (mark * taker.weight + @marks_per_level - 1) / @marks_per_level
  max(Int(min(units, taker.most)) - taker.units, 0)
}

// Gives each of these listings one turn.
fn Filling.take_turns(edit self, take waiting: List<Int>) {
  waiting.sort_with((first, second) => @goes_before(first, second))
  for at in waiting {
    @give(at, 1)
    short = @takers[at].parts.filter(part => @is_overdrawn(part))
    if not short.is_empty() {
      @give(at, -1)
      @takers[at].limited_by = short.map(part => part.item)
      @takers[at].most = @takers[at].units
    }
  }
}

fn Filling.goes_before(self, first: Int, second: Int) -> Bool {
  (a, b) = (@takers[first].weight, @takers[second].weight)
  (i128(@takers[first].units) * b, -a, first) < (i128(@takers[second].units) * a, -b, second)
}

fn Filling.give(edit self, at: Int, units: Int) {
  @takers[at].units += units
  for part in @takers[at].parts { @left[part.slot] -= units * part.pieces }
}

fn Filling.is_overdrawn(self, part: Part) -> Bool { @left[part.slot] < 0 }
