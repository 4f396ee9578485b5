// Remembers which of the stock may lie beside pearls that have been rejected many times.
//
// Thousands of partial strands may end in the same such pearl, and each would otherwise go through
// all the pearls that it can't touch. A shortlist only skips what the search would have turned
// down, and keeps the order of the rest, so it doesn't change what's found.
import ./budget { Budget }
import ./palette { Coloring }
import ./stock { LotIndex, Match, Matches, PearlIndex, ShelfIndex, Stock }

// A pearl with fewer rejections isn't worth a shortlist. Leaving it out lets more partial strands
// share one.
const many_rejections = 256

// These limit their memory, if hundreds of pearls have that many.
const max_sides = 1_024
const max_match_sieves = 4_096

// The positions of the Sides for a rank's two places. Position 0 is for the usual place, with no
// such pearl beside it.
pub data Shortlist { left: Size, right: Size }

// A Side serves every shortlist that has its neighbors on either hand.
pub type Shortlists {
  pub sides: List<Side> = [Side([])],
  side_by_neighbors: Map<List<PearlIndex>, Size> = Map(),
  by_matches: Map<(Size, Size, (ShelfIndex, ShelfIndex), Coloring), Sieve> = Map(),
}

pub fn Shortlists.new() -> Shortlists { Shortlists {} }

// Returns the shortlist for a rank whose left and right places have these pearls beside them. It's
// good until the next call.
pub fn Shortlists.beside(
  edit self,
  stock: Stock,
  left: [PearlIndex],
  right: [PearlIndex],
) -> Shortlist {
  if @sides.size >= max_sides { self = Shortlists() }
  if @by_matches.size >= max_match_sieves { @by_matches.clear() }
  Shortlist { left: @side_for(stock, left), right: @side_for(stock, right) }
}

fn Shortlists.side_for(edit self, stock: Stock, neighbors: [PearlIndex]) -> Size {
  much_rejected = neighbors.filter(pearl => stock.rejection_counts[pearl] >= many_rejections)
  if much_rejected.is_empty() { return 0 }
  if @side_by_neighbors.get(much_rejected) is some(known) { return known }
  @sides.push(Side(much_rejected))
  @side_by_neighbors[much_rejected] = @sides.size - 1
  @sides.size - 1
}

// Returns the nth of the matches in which each lot has a pearl for its side.
pub fn Shortlists.nth_match(
  edit self,
  stock: Stock,
  shortlist: Shortlist,
  matches: Matches,
  n: Size,
  edit budget: Budget,
) -> Match? {
  Shortlist { left, right } = shortlist
  if left == 0 and right == 0 { return matches.best_first.get(n) }
  @by_matches.get_or_insert((left, right, matches.shelves, matches.coloring), Sieve {}).nth(
    matches.best_first,
    n,
    lots => @sides[left].has_any(stock, lots.left, edit budget)
      and @sides[right].has_any(stock, lots.right, edit budget),
  )
}

// The members of each lot that may touch some neighbors.
pub type Side { neighbors: List<PearlIndex>, by_lot: Map<LotIndex, Sieve> = Map() }

pub fn Side.new(neighbors: [PearlIndex]) -> Side { Side { neighbors } }

// Returns up to `limit` of a lot's members that are free, may touch the pearls `beside` the place,
// and differ in a way that matters.
pub fn Side.choices(
  edit self,
  stock: Stock,
  index: LotIndex,
  limit: Int,
  beside: [PearlIndex],
  edit budget: Budget,
  is_free: fn(PearlIndex) -> Bool,
) -> List<PearlIndex> {
  claim every member in result { stock.may_touch(member, beside) }

  lot = stock.lots[index]
  var found = List<PearlIndex>()
  for plain in lot.members[..lot.plain_count] {
    budget.spend(:look)
    if is_free(plain) and may_touch(stock, plain, beside, edit budget) {
      found.push(plain)
      break
    }
  }

  for n in 0..lot.members.size - lot.plain_count {
    if found.size >= limit { break }
    member = @nth_with_rejections(stock, index, n, edit budget) else break
    budget.spend(:look)
    if is_free(member) and may_touch(stock, member, beside, edit budget) { found.push(member) }
  }

  found
}

fn Side.has_any(edit self, stock: Stock, index: LotIndex, edit budget: Budget) -> Bool {
  stock.lots[index].plain_count > 0
    or @nth_with_rejections(stock, index, 0, edit budget) is not none
}

fn Side.nth_with_rejections(
  edit self,
  stock: Stock,
  index: LotIndex,
  n: Size,
  edit budget: Budget,
) -> PearlIndex? {
  lot = stock.lots[index]
  if @neighbors.is_empty() { return lot.members.get(lot.plain_count + n) }
  budget.spend(:test)
  @by_lot.get_or_insert(index, Sieve {}).nth(
    lot.members[lot.plain_count..],
    n,
    member => may_touch(stock, member, @neighbors, edit budget),
  )
}

fn may_touch(stock: Stock, pearl: PearlIndex, others: [PearlIndex], edit budget: Budget) -> Bool {
  budget.spend(:test)
  stock.may_touch(pearl, others)
}

// Filters a list only as far as it's asked to, and never tests an item twice.
type Sieve { passed: List<Size> = [], tested: Size = 0 }

// Every call has to give it the same items and the same test.
fn Sieve.nth<T: Copy>(edit self, items: [T], n: Size, passes: fn(T) -> Bool) -> T? {
  while @passed.size <= n and @tested < items.size {
    if passes(items[@tested]) { @passed.push(@tested) }
    @tested += 1
  }

  items[try @passed.get(n)]
}
