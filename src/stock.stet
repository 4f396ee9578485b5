// The pearls that a search may use, sorted so that matches are quick to find.
//
// Pearls with the same grades are interchangeable, and form a lot. Lots with the same diameter
// share a shelf. Matching lots and not pearls keeps the work small however large the harvest is.
import ./design { Blend, Brief, Design, Tolerance }
import ./palette { Coloring, Palette }
import ./pearl { Color, Luster, Mm, Name, Neighbors, Pearl, Shape, has_no_repeats }

// These say what looks best. Each is a cost, in the same units as search.stet's.
const cost_per_luster_grade = 6      // for each grade below excellent
const cost_per_size_gap_squared = 4  // between mirrored pearls, in tenths of a millimeter
const cost_per_color_step = 12
const cost_per_luster_step = 6

// A repair would rather bring in a loose pearl than move one, which leaves another place to fill.
const cost_per_move = 5_000

// Two full shelves have thousands of matches. Only each lot's best ones are kept.
const matches_per_lot = 8

// These are positions in a Stock's lists.
pub type PearlIndex = Size
pub type LotIndex = Size
pub type ShelfIndex = Size

// The first `plain_count` members are in no rejection, so any one of them is as good as another.
pub data Lot { members: List<PearlIndex>, plain_count: Size, cost: Int }

pub data Shelf { diameter: Mm, lots: List<LotIndex> }

// Two lots whose pearls may mirror each other.
pub data Match { left: LotIndex, right: LotIndex, cost: Int }

// The best matches between two shelves that have one coloring.
pub data Matches { shelves: (ShelfIndex, ShelfIndex), coloring: Coloring, best_first: List<Match> }

// What the harvest has to offer.
pub data Pool { loose: List<Pearl>, rejected: List<Neighbors> = [] }

pub spec fn Pool.rejects(self, a: Name, b: Name) -> Bool {
  @rejected.has((a, b)) or @rejected.has((b, a))
}

pub spec fn Pool.keeps_apart(self, pearls: [Pearl]) -> Bool {
  every i in 1..pearls.size { not @rejects(pearls[i - 1].id, pearls[i].id) }
}

// It has no pearl twice, and none of these.
pub spec fn Pool.is_distinct_from(self, pearls: [Pearl]) -> Bool {
  has_no_repeats(@loose) and every loose in @loose {
    every pearl in pearls { loose.id != pearl.id }
  }
}

// How a repair regards the pearl in a place. A `stand_in` fills a place whose own pearl has been
// pinned elsewhere, so that place has changed whichever pearl it ends up with.
pub type Hold = pinned | unpinned | stand_in

// What a place has before a repair.
pub data Seat { pearl: Pearl, hold: Hold }

// A seat's pearl has a shelf to itself, so that the search can tell keeping it from replacing it.
pub data SeatShelf { shelf: ShelfIndex, pearl: PearlIndex, hold: Hold }

pub type Stock {
  pub readonly tolerance: Tolerance,
  pub readonly palette: Palette,
  pub readonly pearls: List<Pearl>,
  pub readonly lots: List<Lot> = [],
  pub readonly shelves: List<Shelf> = [],
  pub readonly seats: List<SeatShelf> = [],       // For the middle places. A repair has them all.
  pub readonly rejection_counts: List<Int> = [],  // One for each pearl.
  shelf_by_diameter: Map<Mm, ShelfIndex> = Map(),
  rejected: Set<(PearlIndex, PearlIndex)> = Set(),  // Has each rejection both ways round.
  known_matches: Map<(ShelfIndex, ShelfIndex), Frozen<List<Frozen<Matches>>>> = Map(),
}

pub spec fn Stock.supplies(self, pearls: [Pearl]) -> Bool {
  every pearl in pearls { @pearls.has(pearl) }
}

pub spec fn Stock.forbids(self, a: PearlIndex, b: PearlIndex) -> Bool { @rejected.has((a, b)) }

// It forbids the pearls with these names to touch, whichever way round.
pub spec fn Stock.rejects(self, first: Name, second: Name) -> Bool {
  every a in 0..@pearls.size {
    every b in 0..@pearls.size {
      if @pearls[a].id == first and @pearls[b].id == second { @forbids(a, b) and @forbids(b, a) }
    }
  }
}

pub spec fn Stock.keeps_apart(self, pearls: [Pearl]) -> Bool {
  every i in 1..pearls.size { not @rejects(pearls[i - 1].id, pearls[i].id) }
}

pub fn Stock.new(brief: Brief, pool: Pool, seats: [Seat] = [], blend: Blend = none) -> Stock {
  claim result.pearls
    == pool.loose.filter(pearl => brief.selection.has(pearl)) + seats.map(seat => seat.pearl)
  claim if pool.is_distinct_from(seats.map(seat => seat.pearl))
      and has_no_repeats(seats.map(seat => seat.pearl)) {
    every a: Name {
      every b: Name {
        if pool.rejects(a, b) { result.rejects(a, b) }
      }
    }
  }

  pearls = pool.loose.filter(pearl => brief.selection.has(pearl))
  var alike = Map<(Mm, Shape, Color, Luster), List<PearlIndex>>()
  for index, pearl in pearls {
    alike.get_or_insert((pearl.diameter, pearl.shape, pearl.color, pearl.luster), []).push(index)
  }

  var stock = Stock { tolerance: brief.tolerance, palette: Palette(blend), pearls }
  for grades, members in alike {
    shelf = stock.shelf_for(grades.0)
    stock.add_lot(shelf, members)
  }

  for seat in seats { stock.add_seat(seat) }
  stock.add_rejections(pool.rejected)
  stock
}

fn Stock.add_rejections(edit self, rejected: [Neighbors]) {
  claim if has_no_repeats(@pearls) {
    every pair in rejected { @rejects(pair.0, pair.1) }
  }

  var index_of = Map<Name, PearlIndex>(), counts = List.filled(@pearls.size, 0)
  for index, pearl in @pearls {
    invariant if has_no_repeats(@pearls) {
      every i in 0..index { index_of.get(@pearls[i].id) == i }
    }

    index_of[pearl.id] = index
  }

  for done, (first, second) in rejected {
    invariant if has_no_repeats(@pearls) {
      every i in 0..done { @rejects(rejected[i].0, rejected[i].1) }
    }

    (some(a), some(b)) = (index_of.get(first), index_of.get(second)) else continue
    @rejected.extend([(a, b), (b, a)])
    counts[a] += 1
    counts[b] += 1
  }

  for edit lot in @lots {
    lot.members.sort_by(member => counts[member] > 0)
    lot.plain_count = lot.members.count(member => counts[member] == 0)
  }

  @rejection_counts = counts
}

pub fn Stock.may_touch(self, pearl: PearlIndex, others: [PearlIndex]) -> Bool {
  claim result == every other in others { not @forbids(pearl, other) }

  not others.any(other => @rejected.has((pearl, other)))
}

// A new piece has no seats, or just one for its center.
pub fn Stock.seat_at(self, design: Design, place: Int) -> SeatShelf? {
  @seats.get(place - (design.place_count() - @seats.size) / 2)
}

fn Stock.add_seat(edit self, seat: Seat) {
  (pearl, own_shelf) = (@pearls.size, @shelves.size)
  @pearls.push(seat.pearl)
  @shelves.push(Shelf { diameter: seat.pearl.diameter, lots: [] })
  @add_lot(own_shelf, [pearl])
  @seats.push(SeatShelf { shelf: own_shelf, pearl, hold: seat.hold })
  if seat.hold is not :pinned {
    @add_lot(@shelf_for(seat.pearl.diameter), [pearl], cost_per_move)
  }
}

fn Stock.shelf_for(edit self, diameter: Mm) -> ShelfIndex {
  if @shelf_by_diameter.get(diameter) is some(shelf) { return shelf }
  @shelf_by_diameter[diameter] = @shelves.size
  @shelves.push(Shelf { diameter, lots: [] })
  @shelves.size - 1
}

fn Stock.add_lot(edit self, shelf: ShelfIndex, take members: List<PearlIndex>, surcharge: Int = 0) {
  cost = surcharge + cost_per_luster_grade * @pearls[members[0]].luster.steps_to(:excellent)
  @shelves[shelf].lots.push(@lots.size)
  @lots.push(Lot { plain_count: members.size, members, cost })
}

// Both limits are included.
pub fn Stock.shelves_between(self, smallest: Mm, largest: Mm) -> List<ShelfIndex> {
  var found = List<ShelfIndex>()
  for tenths in smallest.units..=largest.units {
    if @shelf_by_diameter.get(Mm.units(tenths)) is some(shelf) { found.push(shelf) }
  }

  found
}

// Any member will do to tell a lot's grades.
fn Stock.sample(self, lot: LotIndex) -> read Pearl { @pearls[@lots[lot].members[0]] }

pub fn Stock.coloring(self, left: LotIndex, right: LotIndex) -> Coloring {
  @palette.coloring(@sample(left).color, @sample(right).color)
}

// Returns the best matches between two shelves, for each coloring that has any.
pub fn Stock.matches(
  edit self,
  left: ShelfIndex,
  right: ShelfIndex,
) -> Frozen<List<Frozen<Matches>>> {
  if @known_matches.get((left, right)) is some(known) { return known }
  var groups = List<Frozen<Matches>>()
  for coloring, found in @find_matches(@shelves[left], @shelves[right]) {
    if found.is_empty() { continue }
    groups.push(Frozen.of(Matches {
      shelves: (left, right),
      coloring,
      best_first: best_of_each_lot(found),
    }))
  }

  shared_groups = Frozen.of(groups)
  @known_matches[(left, right)] = shared_groups
  shared_groups
}

// Returns a list for each coloring, best first, or no lists if the sizes are too far apart.
fn Stock.find_matches(self, left_shelf: Shelf, right_shelf: Shelf) -> List<List<Match>> {
  if (left_shelf.diameter - right_shelf.diameter).abs() > @tolerance.size { return [] }
  var by_shape = List.filled(Shape.all.size, List<LotIndex>())
  for lot in right_shelf.lots { by_shape[Int(@sample(lot).shape)].push(lot) }

  var by_coloring = List.filled(@palette.size(), List<Match>())
  for left in left_shelf.lots {
    a = @sample(left)
    for right in by_shape[Int(a.shape)] {
      b = @sample(right)
      if not @tolerance.allows(a, b) { continue }
      if left == right and @lots[left].members.size < 2 { continue }
      cost = @lots[left].cost + @lots[right].cost + mismatch_cost(a, b)
      by_coloring[@palette.coloring(a.color, b.color)].push(Match { left, right, cost })
    }
  }

  for edit found in by_coloring { found.sort_by_int(candidate => candidate.cost) }
  by_coloring
}

// Every lot keeps some matches, however dull it is, since a long strand may need most of a shelf.
fn best_of_each_lot(best_first: [Match]) -> List<Match> {
  var kept = List<Match>(), as_left = Map<LotIndex, Int>(), as_right = Map<LotIndex, Int>()
  for candidate in best_first {
    fewest = min(as_left.get(candidate.left) else 0, as_right.get(candidate.right) else 0)
    if fewest >= matches_per_lot { continue }
    as_left.increment(candidate.left)
    as_right.increment(candidate.right)
    kept.push(candidate)
  }

  kept
}

fn mismatch_cost(a: Pearl, b: Pearl) -> Int {
  color_steps = a.color.steps_to(b.color) else panic("the pearls are within a tolerance")
  cost_per_size_gap_squared * (a.diameter - b.diameter).units.pow(2)
    + cost_per_color_step * color_steps
    + cost_per_luster_step * a.luster.steps_to(b.luster)
}
