// The small things that the tests of several features need.
import best_partners { Range }

pub type Margin = Int where 0 <= it <= 12

// How a cost function fails. For a stretch, the pair is its start and its end.
pub data NoQuote { pair: (Int, Int) }

pub fn distance(site: Int, depot: Int) -> Int { (site - depot).abs() }
pub fn never_priced(_first: Int, _second: Int) -> Int { panic("nothing may be priced") }

pub fn range(start: Int, end: Int) -> Range { Range { start, end } }

pub fn ranges_of(ends: [(Int, Int)]) -> List<Range> {
  ends.map(((start, end)) => range(start, end))
}

pub type Pairs = List<(Int, Int)>

// Notes that a pair was priced, and passes its cost on.
pub fn logged(edit priced: Pairs, first: Int, second: Int, cost: Int) -> Int {
  priced.push((first, second))
  cost
}
