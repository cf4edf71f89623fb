// Shelves for tests to draw at random. There are only four items, so listings often share them.
import ./pieces { Contents, Stock }

pub type FewItems = Int where 0 <= it <= 3
pub type FewPieces = Int where 1 <= it <= 8
pub type Count = Int where -5 <= it <= 300

// A listing that may want at `most` some number of units. `Most` is that number's range.
pub data Drawn<Most> {
  first: (FewItems, FewPieces),
  more: List<(FewItems, FewPieces)>,
  sales: u8,
  most: Most?,
}

pub fn Drawn.contents(self) -> Contents {
  var contents: Contents = Map()
  for (item, count) in [@first] + @more.first_items(2) { contents[item] = count }
  contents
}

pub fn stock_of(counts: [Count; 4]) -> Stock {
  Stock { counts: Map.of_pairs(List.filled_by(4, item => (item, Int(counts[item])))) }
}
