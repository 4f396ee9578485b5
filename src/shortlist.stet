// Remembers which of the stock may lie beside pearls that have been rejected many times.
//
// Thousands of partial strands may end in the same such pearl, and each would otherwise go through
// all the pearls that it can't touch. A shortlist only skips what the search would have turned
// down, and keeps the order of the rest, so it doesn't change what's found.
import ./palette { Coloring }
import ./stock { LotIndex, Match, Matches, PearlIndex, ShelfIndex, Stock }

// A pearl with fewer rejections isn't worth a shortlist. Leaving it out lets more partial strands
// share one.
const many_rejections = 256

// These limit their memory, if hundreds of pearls have that many.
const max_sides = 1_024
const max_match_sieves = 4_096

// The positions of the Sides for a rank's two places. Position 0 is for the usual place, with no
// such pearl beside it.
pub data Shortlist { left: Size, right: Size }

// A Side serves every shortlist that has its neighbors on either hand.
pub type Shortlists {
  pub sides: List<Side> = [Side([])],
  side_by_neighbors: Map<List<PearlIndex>, Size> = Map(),
  by_matches: Map<(Size, Size, (ShelfIndex, ShelfIndex), Coloring), Sieve> = Map(),
}

pub fn Shortlists.new() -> Shortlists { Shortlists {} }

// Returns the shortlist for a rank whose left and right places have these pearls beside them. It's
// good until the next call.
pub fn Shortlists.beside(
  edit self,
  stock: Stock,
  left: [PearlIndex],
  right: [PearlIndex],
) -> Shortlist {
  if @sides.size >= max_sides { self = Shortlists() }
  if @by_matches.size >= max_match_sieves { @by_matches.clear() }
  Shortlist { left: @side_for(stock, left), right: @side_for(stock, right) }
}

fn Shortlists.side_for(edit self, stock: Stock, neighbors: [PearlIndex]) -> Size {
  much_rejected = neighbors.filter(pearl => stock.rejection_counts[pearl] >= many_rejections)
  if much_rejected.is_empty() { return 0 }
  if @side_by_neighbors.get(much_rejected) is some(known) { return known }
  @sides.push(Side(much_rejected))
  @side_by_neighbors[much_rejected] = @sides.size - 1
  @sides.size - 1
}

// Returns the nth of the matches in which each lot has a pearl for its side.
pub fn Shortlists.nth_match(
  edit self,
  stock: Stock,
  shortlist: Shortlist,
  matches: Matches,
  n: Size,
) -> Match? {
  Shortlist { left, right } = shortlist
  if left == 0 and right == 0 { return matches.best_first.get(n) }
  @by_matches.get_or_insert((left, right, matches.shelves, matches.coloring), Sieve {}).nth(
    matches.best_first,
    n,
    lots => @sides[left].has_any(stock, lots.left) and @sides[right].has_any(stock, lots.right),
  )
}

// The members of each lot that may touch some neighbors.
pub type Side { neighbors: List<PearlIndex>, by_lot: Map<LotIndex, Sieve> = Map() }

pub fn Side.new(neighbors: [PearlIndex]) -> Side { Side { neighbors } }

// Returns up to `limit` of a lot's usable members that differ in a way that matters.
pub fn Side.choices(
  edit self,
  stock: Stock,
  index: LotIndex,
  limit: Int,
  is_usable: fn(PearlIndex) -> Bool,
) -> List<PearlIndex> {
  claim every member in result { is_usable(member) }

  lot = stock.lots[index]
  var found = List<PearlIndex>()
  if lot.members[..lot.plain_count].first_where(is_usable) is some(plain) { found.push(plain) }
  for n in 0..lot.members.size - lot.plain_count {
    if found.size >= limit { break }
    member = @nth_with_rejections(stock, index, n) else break
    if is_usable(member) { found.push(member) }
  }

  found
}

fn Side.has_any(edit self, stock: Stock, index: LotIndex) -> Bool {
  stock.lots[index].plain_count > 0 or @nth_with_rejections(stock, index, 0) is not none
}

fn Side.nth_with_rejections(edit self, stock: Stock, index: LotIndex, n: Size) -> PearlIndex? {
  lot = stock.lots[index]
  if @neighbors.is_empty() { return lot.members.get(lot.plain_count + n) }
  @by_lot.get_or_insert(index, Sieve {})
    .nth(lot.members[lot.plain_count..], n, member => stock.may_touch(member, @neighbors))
}

// Filters a list only as far as it's asked to, and never tests an item twice.
type Sieve { passed: List<Size> = [], tested: Size = 0 }

// Every call has to give it the same items and the same test.
fn Sieve.nth<T: Copy>(edit self, items: [T], n: Size, passes: fn(T) -> Bool) -> T? {
  while @passed.size <= n and @tested < items.size {
    if passes(items[@tested]) { @passed.push(@tested) }
    @tested += 1
  }

  items[try @passed.get(n)]
}
