// Remembers which of the stock may lie beside pearls that have been rejected many times.
//
// Thousands of partial strands may end in the same such pearl, and each would otherwise go through
// all the pearls that it can't touch. A shortlist only skips what the search would have turned
// down, and keeps the order of the rest, so it doesn't change what's found.
import ./palette { Coloring }
import ./stock { LotIndex, Match, Matches, PearlIndex, ShelfIndex, Stock }

// A pearl with fewer rejections isn't worth a shortlist. Leaving it out lets more partial strands
// share one.
const many_rejections = 256

// This limits their memory, if hundreds of pearls have that many.
const max_shortlists = 256

pub type Shortlists {
  everything: Shortlist,  // For the usual rank, with no such pearl beside it.
  by_neighbors: Map<(List<PearlIndex>, List<PearlIndex>), Shortlist> = Map(),
}

pub fn Shortlists.new() -> Shortlists {
  Shortlists { everything: Shortlist { left: Side([]), right: Side([]) } }
}

// Returns the shortlist for a rank whose left and right places have these pearls beside them.
pub fn Shortlists.beside(
  edit self,
  stock: Stock,
  left: [PearlIndex],
  right: [PearlIndex],
) -> edit Shortlist {
  key = (much_rejected(stock, left), much_rejected(stock, right))
  if key.0.is_empty() and key.1.is_empty() { return @everything }
  if @by_neighbors.size >= max_shortlists and not @by_neighbors.has(key) { @by_neighbors.clear() }
  @by_neighbors.get_or_insert_by(key, () => Shortlist { left: Side(key.0), right: Side(key.1) })
}

fn much_rejected(stock: Stock, pearls: [PearlIndex]) -> List<PearlIndex> {
  pearls.filter(pearl => stock.rejection_counts[pearl] >= many_rejections)
}

pub type Shortlist {
  pub left: Side,
  pub right: Side,
  by_matches: Map<((ShelfIndex, ShelfIndex), Coloring), Sieve> = Map(),
}

// Returns the nth of the matches in which each lot has a pearl for its side.
pub fn Shortlist.nth_match(edit self, stock: Stock, matches: Matches, n: Size) -> Match? {
  if @left.neighbors.is_empty() and @right.neighbors.is_empty() { return matches.best_first.get(n) }
  @by_matches.get_or_insert((matches.shelves, matches.coloring), Sieve {}).nth(
    matches.best_first,
    n,
    lots => @left.has_any(stock, lots.left) and @right.has_any(stock, lots.right),
  )
}

// The members of each lot that may touch some neighbors.
pub type Side { neighbors: List<PearlIndex>, by_lot: Map<LotIndex, Sieve> = Map() }

pub fn Side.new(neighbors: [PearlIndex]) -> Side { Side { neighbors } }

// Returns up to `limit` of a lot's usable members that differ in a way that matters.
pub fn Side.choices(
  edit self,
  stock: Stock,
  index: LotIndex,
  limit: Int,
  is_usable: fn(PearlIndex) -> Bool,
) -> List<PearlIndex> {
  claim every member in result { is_usable(member) }

  lot = stock.lots[index]
  var found = List<PearlIndex>()
  if lot.members[..lot.plain_count].first_where(is_usable) is some(plain) { found.push(plain) }
  for n in 0..lot.members.size - lot.plain_count {
    if found.size >= limit { break }
    member = @nth_with_rejections(stock, index, n) else break
    if is_usable(member) { found.push(member) }
  }

  found
}

fn Side.has_any(edit self, stock: Stock, index: LotIndex) -> Bool {
  stock.lots[index].plain_count > 0 or @nth_with_rejections(stock, index, 0) is not none
}

fn Side.nth_with_rejections(edit self, stock: Stock, index: LotIndex, n: Size) -> PearlIndex? {
  lot = stock.lots[index]
  if @neighbors.is_empty() { return lot.members.get(lot.plain_count + n) }
  @by_lot.get_or_insert(index, Sieve {})
    .nth(lot.members[lot.plain_count..], n, member => stock.may_touch(member, @neighbors))
}

// Filters a list only as far as it's asked to, and never tests an item twice.
type Sieve { passed: List<Size> = [], tested: Size = 0 }

// Every call has to give it the same items and the same test.
fn Sieve.nth<T: Copy>(edit self, items: [T], n: Size, passes: fn(T) -> Bool) -> T? {
  while @passed.size <= n and @tested < items.size {
    if passes(items[@tested]) { @passed.push(@tested) }
    @tested += 1
  }

  items[try @passed.get(n)]
}
