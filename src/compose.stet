// Proposes and repairs pieces, by setting up a search and checking what it finds.
import ./design { Blend, Brief, Design, Length, Taper, leeway }
import ./pearl { Color, Diameter, Mm, Pearl, has_no_repeats, max_diameter, min_diameter }
import ./piece { Piece }
import ./search
import ./stock { Pool, Seat, Stock }

// A pearl this near to a place's ideal diameter counts toward that place's supply.
const close_fit: Mm = 0.2

// A strand's `center` is a loose pearl, which is pinned there. With no size, a strand takes that
// pearl's, or else is made where the harvest is richest, and a pair is made where it matches best.
// Returns none if nothing was found.
pub fn propose(
  brief: Brief,
  size: Diameter?,
  take pool: Pool,
  center: Pearl? = none,
  blend: Blend = none,
) -> Piece? {
  claim if result is some(piece) {
    piece.is_proposal_for(brief, size, center) and piece.blend == blend
  }

  claim if result is some(piece) {
    every pearl in piece.pearls { center == pearl or (old pool).loose.has(pearl) }
  }

  claim if result is some(piece) and has_no_repeats((old pool).loose) {
    (old pool).keeps_apart(piece.pearls)
  }

  // A larger pearl could have no place, and would only make the supply look richer than it is.
  var seats = List<Seat>()
  if center is some(pearl) {
    pool.loose.retain(other => other.id != pearl.id and other.diameter <= pearl.diameter)
    seats.push(Seat { pearl, hold: :pinned })
  }

  prove every pearl in pool.loose { (old pool).loose.has(pearl) }
  prove has_no_repeats(seats.map(seat => seat.pearl))
  prove if has_no_repeats((old pool).loose) { pool.is_distinct_from(seats.map(seat => seat.pearl)) }

  var stock = Stock(brief, pool, seats, blend)
  prove every pearl in stock.pearls { center == pearl or (old pool).loose.has(pearl) }

  chosen_size = size else center?.diameter
  sizes: List<Diameter> = if chosen_size is some(chosen) {
    [chosen]
  } else {
    all_sizes_largest_first()
  }

  found = try match brief.form {
    :pair => closest_pair(edit stock, brief, sizes)
    :strand(length, taper) => {
      designs = designs_to_try(supplies_of(stock, center), brief, length, taper, sizes)
      search.arrange(edit stock, designs)
    }
  }

  prove every pearl in found.pearls { center == pearl or (old pool).loose.has(pearl) }
  prove if has_no_repeats((old pool).loose) { (old pool).keeps_apart(found.pearls) }

  var piece =
    Piece.of(found.design, found.pearls) else panic("the search broke a rule of the design")
  if not piece.set_blend(blend) { panic("the search broke the blend") }
  if center is some(pearl) {
    middle = piece.design.left_place(0)
    if piece.pearls[middle] != pearl { panic("the search moved the center") }
    piece.pin(middle)
  }

  piece
}

fn closest_pair(edit stock: Stock, brief: Brief, sizes: [Diameter]) -> search.Arrangement? {
  claim if result is some(pair) { pair.design.brief == brief and sizes.has(pair.design.size) }
  claim if result is some(pair) {
    (old stock).supplies(pair.pearls) and (old stock).keeps_apart(pair.pearls)
  }

  var pairs = List<search.Arrangement>()
  for size in sizes {
    design = Design { brief, size, ranks: 1 }
    if search.arrange(edit stock, [design]) is some(pair) { pairs.push(pair) }
  }

  pairs.min_by(pair => pair.cost)
}

// Puts a pearl in a place and pins it there, changing as few others as it can. The pearl is loose
// or elsewhere in the piece, and neither it nor the place may be pinned already. Returns false, and
// changes nothing, if no repair was found.
pub fn seat_and_pin(edit piece: Piece, pearl: Pearl, place: Int, take pool: Pool) -> Bool {
  claim piece.is_revision_of(old piece)
  claim every used in piece.pearls {
    used == pearl or (old piece).pearls.has(used) or (old pool).loose.has(used)
  }

  claim if result { piece.pearls.get(place) == pearl and piece.pinned.has(place) }
  claim every other in (old piece).pinned { piece.pinned.has(other) }
  claim if result and (old pool).is_distinct_from(old piece.pearls) {
    (old pool).keeps_apart(piece.pearls)
  }

  var seats = seats_of(piece)
  pool.loose.retain(other => other.id != pearl.id)
  displaced = seats[place].pearl
  if piece.place_of(pearl.id) is some(vacated) {
    seats[vacated] = Seat { pearl: displaced, hold: :stand_in }
  } else {
    pool.loose.push(displaced)
  }

  seats[place] = Seat { pearl, hold: :pinned }

  prove has_no_repeats(seats.map(seat => seat.pearl))
  prove if (old pool).is_distinct_from(piece.pearls) {
    pool.is_distinct_from(seats.map(seat => seat.pearl))
  }

  if not repair(edit piece, Stock(piece.design.brief, pool, seats, piece.blend)) { return false }
  if piece.pearls[place] != pearl { panic("the search moved the new pin") }
  piece.pin(place)
  true
}

// Separates any neighbors that the pool rejects, changing as few pearls as it can. Returns false,
// and changes nothing, if no repair was found.
pub fn separate_rejected(edit piece: Piece, pool: Pool) -> Bool {
  claim piece.is_revision_of(old piece) and identical(piece.pinned, old piece.pinned)
  claim every used in piece.pearls { (old piece).pearls.has(used) or pool.loose.has(used) }
  claim if result and pool.is_distinct_from(old piece.pearls) { pool.keeps_apart(piece.pearls) }
  claim result or piece.pearls == old piece.pearls

  stock = Stock(piece.design.brief, pool, seats_of(piece), piece.blend)
  repair(edit piece, stock)
}

// Repairs a strand to a blend that's tighter than its own, changing as few pearls as it can.
// Returns false, and changes nothing, if no repair was found.
pub fn tighten_blend(edit piece: Piece, blend: Blend, pool: Pool) -> Bool {
  claim piece.is_revision_of(old piece) and identical(piece.pinned, old piece.pinned)
  claim every used in piece.pearls { (old piece).pearls.has(used) or pool.loose.has(used) }
  claim if result and pool.is_distinct_from(old piece.pearls) { pool.keeps_apart(piece.pearls) }
  claim piece.blend == if result { blend } else { old piece.blend }

  stock = Stock(piece.design.brief, pool, seats_of(piece), blend)
  if not repair(edit piece, stock) { return false }
  if not piece.set_blend(blend) { panic("the search broke the blend") }
  true
}

fn seats_of(piece: Piece) -> List<Seat> {
  claim result.map(seat => seat.pearl) == piece.pearls

  List.filled_by(piece.pearls.size, place => Seat {
    pearl: piece.pearls[place],
    hold: if piece.pinned.has(place) { :pinned } else { :unpinned },
  })
}

fn repair(edit piece: Piece, take stock: Stock) -> Bool {
  claim piece.is_revision_of(old piece) and identical(piece.pinned, old piece.pinned)
  claim if result {
    (old stock).supplies(piece.pearls) and (old stock).keeps_apart(piece.pearls)
  } else {
    piece.pearls == old piece.pearls
  }

  found = search.arrange(edit stock, [piece.design]) else return false
  if not piece.rearrange(found.pearls) { panic("the search broke a rule of the piece") }
  true
}

// ## Choosing a design

fn all_sizes_largest_first() -> List<Diameter> {
  var sizes = List<Diameter>()
  for tenths in reverse min_diameter.units..=max_diameter.units { sizes.push(Mm.units(tenths)) }
  sizes
}

// Returns the strands that one of the supplies could fill, with the most promising first.
fn designs_to_try(
  supplies: [Supply],
  brief: Brief,
  length: Length,
  taper: Taper,
  sizes: [Diameter],
) -> List<Design> {
  claim every design in result { design.brief == brief and sizes.has(design.size) }

  var scored = List<(Design, F64)>()
  for design in sizes.flat_map(center => strand_designs(brief, length, taper, center)) {
    scarcities = supplies.filter_map(supply => if supply.could_fill(design) {
      supply.scarcity(design)
    } else {
      none
    })

    if scarcities.min_by(scarcity => scarcity) is some(least) { scored.push((design, least)) }
  }

  scored
    .sorted_by(((design, scarcity)) => (distance_from_length(design), scarcity))
    .map(entry => entry.0)
}

// Returns a design for each number of ranks that could come near enough to the length. Pearls that
// are all a little under the even taper need more ranks than it does, and those over it fewer.
fn strand_designs(brief: Brief, length: Length, taper: Taper, size: Diameter) -> List<Design> {
  claim every design in result { design.brief == brief and design.size == size }

  if size - taper + leeway < min_diameter { return [] }

  var designs = List<Design>()
  largest_center = size + leeway
  for ranks in 1..=(length + largest_center).units / (2 * min_diameter.units) {
    even_length = size * (2 * ranks + 1) - taper * (ranks + 1)
    play = (leeway + 0.1) * (2 * ranks + 1)  // The 0.1 covers the rounding of the taper.
    if (even_length - length).abs() <= largest_center + play {
      designs.push(Design { brief, size, ranks })
    }
  }

  designs
}

// How far the even taper is from the length, in halves of the center pearl. It's 0 for up to one
// half. Beyond two halves, the pearls have to leave that taper.
fn distance_from_length(design: Design) -> Int {
  var length: Mm = 0
  for place in 0..design.place_count() { length += design.ideal_diameter(place) }
  max(2 * design.excess(length).units.abs() - 1, 0) / design.size.units
}

// How many pearls there are of each diameter, in tenths of a millimeter.
data Supply { counts: Map<Int, Int> }

fn Supply.new(pearls: [Pearl], colors: [Color]) -> Supply {
  var counts = Map<Int, Int>()
  for pearl in pearls {
    if colors.has(pearl.color) { counts.increment(pearl.diameter.units) }
  }

  Supply { counts }
}

// Returns one for each family of colors that a strand could keep to. With no blend, that's all.
fn supplies_of(stock: Stock, center: Pearl?) -> List<Supply> {
  colors = Color.all.filter(color => stock.pearls.any(pearl => pearl.color == color))
  stock.palette.families(colors)
    .filter(family => center is none or family.any(color => color == center?.color))
    .map(family => Supply(stock.pearls, family))
}

fn Supply.count_between(self, smallest: Mm, largest: Mm) -> Int {
  var count = 0
  for tenths in smallest.units..=largest.units { count += @counts.get(tenths) else 0 }
  count
}

// Returns false if, whatever their colors, the pearls of the sizes that it needs are too few, or
// can't add up to its length.
fn Supply.could_fill(self, design: Design) -> Bool {
  longest = @extreme_length(design, :longest) else return false
  shortest = @extreme_length(design, :shortest) else return false
  largest_center = design.size + leeway
  design.excess(longest) >= -largest_center and design.excess(shortest) <= largest_center
}

type Extreme = longest | shortest

// Hands out the largest pearls from the center outward, or the smallest from the ends inward.
// Returns none if they run out.
fn Supply.extreme_length(self, design: Design, extreme: Extreme) -> Mm? {
  var left = copy @counts, length: Mm = 0
  for turn in 0..=design.ranks {
    rank = if extreme is :longest { turn } else { design.ranks - turn }
    ideal = design.ideal_diameter(design.left_place(rank))
    var needed = if rank == 0 { 1 } else { 2 }
    for offset in -leeway.units..=leeway.units {
      tenths = if extreme is :longest { ideal.units - offset } else { ideal.units + offset }
      edit available = left.get(tenths) else continue
      taken = min(needed, available)
      available -= taken
      needed -= taken
      length += Mm.units(tenths) * taken
    }

    if needed > 0 { return none }
  }

  length
}

// This is lowest when there are few ranks to fill, and each has many pearls to choose from.
fn Supply.scarcity(self, design: Design) -> F64 {
  var total = 0.0
  for rank in 0..=design.ranks {
    ideal = design.ideal_diameter(design.left_place(rank))
    total += 1.0 / F64(1 + @count_between(ideal - close_fit, ideal + close_fit))
  }

  total
}
