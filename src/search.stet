// Fills a design's places, one rank at a time, outward from the center.
//
// This is a beam search. It only proposes, and piece.stet checks what it finds. It may miss an
// arrangement that exists, since it keeps only some of the partial strands at each rank.
import ./budget { Budget }
import ./design { Design, leeway }
import ./outlook { Outlook, Reach, size_count }
import ./palette { Coloring }
import ./pearl { Color, Mm, Pearl }
import ./plenty { Plenty }
import ./shortlist { Shortlists, Side }
import ./stock { Hold, Matches, PearlIndex, SeatShelf, ShelfIndex, Stock }

// About how many partial strands are kept at each rank. The wider beam is tried if the narrow one
// finds nothing, which can happen when there's hardly a pearl to spare.
const beam_widths = [256, 2_048]
const tries_per_partial = 64

// Once a beam has worked through this many partial strands and offers, it begins no more designs.
// That leaves time for the other beam.
const max_effort = 300_000

// Among many rejections, even one design could take far too long. So the two beams stop wherever
// they are after this much work, which takes one or two seconds. The plentiful designs get what's
// left and a little more.
const work_for_beams = 1_000_000_000
const work_for_plenty = 300_000_000

// The cost of each tenth of a millimeter by which a strand is heading well away from its length.
const cost_per_drift = 2

// The grader has already looked at the strand, so in a repair one changed place outweighs all the
// other costs of the longest strand together, including stock.stet's for moving every pearl.
const cost_per_change = 10_000_000

// If it changes no more places, a pearl that's pinned elsewhere swaps with the one that was there.
const cost_of_declining_a_swap = 10_000

pub data Arrangement { design: Design, pearls: List<Pearl>, cost: Int }

// The middle of a strand. Its pearls are in the order C, L1, R1, L2, R2 and so on.
data Partial { pearls: List<PearlIndex> = [], length: Mm = 0, cost: Int = 0 }

// The matches of one coloring that a rank could take from two shelves, what their sizes would cost
// there, and what the ranks beyond them could add.
data Offer { left: Mm, right: Mm, matches: Frozen<Matches>, cost: Int, beyond: Reach }

// One way to add a rank to a partial strand.
data Step {
  parent: Size,
  left: PearlIndex,
  right: PearlIndex,
  length: Mm,
  cost: Int,
  score: Int,      // The cost, plus penalties for what it leaves to the ranks further out.
  spent: Int,      // How many pearls have been used that would still be small enough to come next.
  signature: u64,  // The same for steps that have used the same pearls, in whatever order.
}

// Fills the first of the designs that it can. If it gives up before it has tried them all, it turns
// to those of the rest that have the most pearls to spare.
pub fn arrange(edit stock: Stock, designs: [Design]) -> Arrangement? {
  claim if result is some(found) { designs.has(found.design) and stock.supplies(found.pearls) }
  claim if result is some(found) { (old stock).keeps_apart(found.pearls) }
  claim stock.pearls == old stock.pearls

  var tried: Size = 0, budget = Budget(work_for_beams)
  for width in beam_widths {
    if fill_first(edit stock, designs, width, edit tried, edit budget) is some(found) {
      return found
    }
  }

  if tried == designs.size { return none }
  plenty = Plenty(stock.pearls, stock.tolerance, stock.palette.blend)
  budget.add(work_for_plenty)
  fill_first(
    edit stock,
    plenty.best_first(designs[tried..]),
    beam_widths[0],
    edit tried,
    edit budget,
  )
}

// Raises `tried` to the number of designs that it began.
fn fill_first(
  edit stock: Stock,
  designs: [Design],
  width: Int,
  edit tried: Size,
  edit budget: Budget,
) -> Arrangement? {
  claim if result is some(found) { designs.has(found.design) and stock.supplies(found.pearls) }
  claim if result is some(found) { (old stock).keeps_apart(found.pearls) }
  claim stock.pearls == old stock.pearls

  var effort = 0
  for at, design in designs {
    if effort >= max_effort or budget.is_spent() { break }
    tried = max(tried, at + 1)
    if fill(edit stock, design, width, edit effort, edit budget) is some(found) { return found }
  }

  none
}

fn fill(
  edit stock: Stock,
  design: Design,
  width: Int,
  edit effort: Int,
  edit budget: Budget,
) -> Arrangement? {
  claim if result is some(found) { found.design == design and stock.supplies(found.pearls) }
  claim if result is some(found) { (old stock).keeps_apart(found.pearls) }
  claim stock.pearls == old stock.pearls

  offers_by_rank = try all_offers(edit stock, design, edit effort)
  var beam = centers(stock, design, width, edit budget), shortlists = Shortlists()
  for rank in 1..design.ranks + 1 {
    // No strand in the beam ever has rejected neighbors, so the one that's chosen has none.
    invariant every partial in beam { partial.is_sound(stock, design, rank - 1) }

    if beam.is_empty() { return none }
    effort += beam.size
    offers = offers_by_rank[rank]
    if is_crowded(offers) { beam.sort_by_int(partial => partial.cost) }
    beam = extend(
      stock,
      design,
      rank,
      beam,
      offers,
      width_for(design, offers, width),
      edit shortlists,
      edit budget,
    )
  }

  best = try beam.min_by(partial => partial.cost)
  Arrangement { design, pearls: in_stringing_order(stock, design, best), cost: best.cost }
}

fn in_stringing_order(stock: Stock, design: Design, partial: Partial) -> List<Pearl> {
  proved require partial.is_sound(stock, design, design.ranks)
  claim stock.supplies(result) and stock.keeps_apart(result)

  // The two ends were the last to be added.
  last = design.place_count() - 1
  order = List.filled_by(last + 1, place => {
    turns_from_last = if place < design.ranks { 2 * place + 1 } else { 2 * (last - place) }
    partial.pearls[last - turns_from_last]
  })

  order.map(index => stock.pearls[index])
}

// ## What each place may take

// Returns each shelf that could fill a place, with what it costs to use it there.
fn shelves_for(stock: Stock, design: Design, place: Int) -> List<(ShelfIndex, Int)> {
  ideal = design.ideal_diameter(place)
  var shelves = stock.shelves_between(ideal - leeway, ideal + leeway)
  seat = stock.seat_at(design, place)
  if seat is some(own) {
    if own.hold is :pinned { shelves.clear() }
    if design.admits(stock.pearls[own.pearl], place) { shelves.push(own.shelf) }
  }

  shelves.map(shelf => {
    miss = (stock.shelves[shelf].diameter - ideal).units
    (shelf, miss * miss + change_cost(seat, shelf))
  })
}

fn change_cost(seat: SeatShelf?, shelf: ShelfIndex) -> Int {
  own = seat else return 0
  if shelf == own.shelf { return 0 }
  if own.hold is :stand_in { cost_of_declining_a_swap } else { cost_per_change }
}

fn centers(stock: Stock, design: Design, width: Int, edit budget: Budget) -> List<Partial> {
  claim every partial in result { partial.is_sound(stock, design, 0) }

  if not design.has_center() { return [Partial {}] }

  var found = List<Partial>()
  shelves = shelves_for(stock, design, design.left_place(0))
  pins =
    pinned_at(stock, design, design.left_place(1)) + pinned_at(stock, design, design.right_place(1))
  var side = Side(pins)
  for (index, cost) in shelves {
    shelf = stock.shelves[index]

    // Each color gets a share, since the most lustrous may have nothing to blend with.
    by_color = shelf.lots.group_by(lot => stock.coloring(lot, lot))
    for _, lots in by_color {
      goal = found.size + max(width / (shelves.size * by_color.size), 1)
      for lot in lots.sorted_by(lot => stock.lots[lot].cost) {
        if found.size >= goal { break }
        for center in side.choices(stock, lot, goal - found.size, pins, edit budget, _ => true) {
          found.push(Partial {
            pearls: [center],
            length: shelf.diameter,
            cost: cost + stock.lots[lot].cost,
          })
        }
      }
    }
  }

  found
}

// Returns each rank's offers, or none if a rank has none. It works inward from the ends, so that
// each offer knows what can follow it, given the pins and the sizes and colors that there are.
fn all_offers(edit stock: Stock, design: Design, edit effort: Int) -> List<List<Offer>>? {
  var by_rank = List.filled(design.ranks + 1, List<Offer>()), next: Outlook? = none
  for rank in reverse 1..=design.ranks {
    offers = offers_for(edit stock, design, rank, next)
    if offers.is_empty() { return none }
    effort += offers.size
    next = outlook_of(stock, offers, design.ideal_diameter(design.left_place(rank)))
    by_rank[rank] = offers
  }

  by_rank
}

fn outlook_of(stock: Stock, offers: [Offer], ideal: Mm) -> Outlook {
  var outlook = Outlook(ideal, stock.palette.size())
  for offer in offers {
    length = offer.left + offer.right
    reach = Reach {
      least: length + offer.beyond.least,
      most: length + offer.beyond.most,
      cost: offer.cost + offer.matches.best_first[0].cost + offer.beyond.cost,
    }

    outlook.add(offer.left, offer.right, offer.matches.coloring, reach)
  }

  outlook.finish()
  outlook
}

// `next` is the outlook of the next rank out, unless this is the last.
fn offers_for(edit stock: Stock, design: Design, rank: Int, next: Outlook?) -> List<Offer> {
  var offers = List<Offer>()
  left_shelves = shelves_for(stock, design, design.left_place(rank))
  right_shelves = shelves_for(stock, design, design.right_place(rank))
  for (left_shelf, left_cost) in left_shelves {
    for (right_shelf, right_cost) in right_shelves {
      (left, right) = (stock.shelves[left_shelf].diameter, stock.shelves[right_shelf].diameter)
      groups = stock.matches(left_shelf, right_shelf)
      for matches in groups {
        beyond =
          reach_beyond(left, right, stock.palette.beside(matches.coloring), next) else continue
        offers.push(Offer { left, right, matches, cost: left_cost + right_cost, beyond })
      }
    }
  }

  offers
}

// ## Adding a rank

fn extend(
  stock: Stock,
  design: Design,
  rank: Int,
  beam: [Partial],
  offers: [Offer],
  width: Int,
  edit shortlists: Shortlists,
  edit budget: Budget,
) -> List<Partial> {
  proved require 1 <= rank <= design.ranks
  proved require every partial in beam { partial.is_sound(stock, design, rank - 1) }
  claim every partial in result { partial.is_sound(stock, design, rank) }

  // A scarce harvest has few offers, so each is explored further.
  tries = max(tries_per_partial * width / (beam.size * offers.size), 1)
  var steps_by_offer = List.filled(offers.size, List<Step>())
  var is_used = List.filled(stock.pearls.size, false)
  ideal_beyond = ideal_length_beyond(design, rank)
  outer = OuterSeats(stock, design, rank)
  followers = offers_after_each_coloring(stock, beam, offers)
  smallest = design.ideal_diameter(design.left_place(rank)) - leeway
  var rations = List.filled(offers.size, Ration(offers, width))

  for parent, partial in beam {
    invariant are_sound(steps_by_offer, stock, beam)

    if budget.is_spent() { return [] }
    budget.spend(:rank, rank)
    for index in partial.pearls { is_used[index] = true }
    signature = partial.signature()
    around = Surroundings(stock, design, rank, partial)
    slack = partial.length_slack(stock)
    spent_by_size = partial.spent_by_size(stock, smallest)
    for at in followers[partial.coloring(stock)] {
      if rations[at].is_closed() { continue }
      offer = offers[at]
      if not partial.can_take(stock, offer) { continue }
      spent = spent_by_size[(max(offer.left, offer.right) - smallest).units]
      if not rations[at].admits(spent) { continue }
      length = partial.length + offer.left + offer.right
      if not can_finish(design, length, offer.beyond, slack) { continue }
      drift = drift_cost(design, length + ideal_beyond)

      drawn =
        draw_sparing(stock, offer, is_used, around, outer, tries, edit shortlists, edit budget)
      for (left, right, match_cost) in drawn {
        rations[at].spend(spent)
        cost = partial.cost + offer.cost + match_cost
        steps_by_offer[at].push(Step {
          parent,
          left,
          right,
          length,
          cost,
          score: cost + drift + cost_per_change * outer.count_ousted(stock, left, right),
          spent,
          signature: signature +% scramble(left) +% scramble(right),
        })
      }
    }

    for index in partial.pearls { is_used[index] = false }
  }

  if is_crowded(offers) { thin_out(stock, edit steps_by_offer, offers, width) }
  survivors(steps_by_offer, width).map(step => Partial {
    pearls: beam[step.parent].pearls + [step.left, step.right],
    length: step.length,
    cost: step.cost,
  })
}

// For each coloring that the beam ends in, returns the positions of the offers that blend with it.
fn offers_after_each_coloring(
  stock: Stock,
  beam: [Partial],
  offers: [Offer],
) -> Map<Coloring, List<Size>> {
  var by_coloring = List.filled(stock.palette.size(), List<Size>())
  for at, offer in offers { by_coloring[offer.matches.coloring].push(at) }

  var followers = Map<Coloring, List<Size>>()
  for partial in beam {
    coloring = partial.coloring(stock)
    if followers.has(coloring) { continue }
    followers[coloring] = stock.palette.beside(coloring).flat_map(next => by_coloring[next])
  }

  followers
}

spec fn are_sound(steps_by_offer: [List<Step>], stock: Stock, beam: [Partial]) -> Bool {
  every steps in steps_by_offer {
    every step in steps {
      beam.get(step.parent) is some(partial) and partial.may_add(stock, step.left, step.right)
    }
  }
}

// The pearls that are already known to be beside a rank's two places.
data Surroundings { left: List<PearlIndex>, right: List<PearlIndex>, is_pair: Bool }

fn Surroundings.new(stock: Stock, design: Design, rank: Int, partial: Partial) -> Surroundings {
  var left = pinned_at(stock, design, design.left_place(rank + 1))
  var right = pinned_at(stock, design, design.right_place(rank + 1))
  if partial.ends() is some((inner_left, inner_right)) {
    left.push(inner_left)
    right.push(inner_right)
  }

  Surroundings { left, right, is_pair: not design.has_center() }
}

spec fn Surroundings.allow(self, stock: Stock, left: PearlIndex, right: PearlIndex) -> Bool {
  stock.may_touch(left, @left)
    and if @is_pair { not stock.forbids(right, left) } else { stock.may_touch(right, @right) }
}

fn pinned_at(stock: Stock, design: Design, place: Int) -> List<PearlIndex> {
  held_at(stock, design, place, :pinned)
}

fn held_at(stock: Stock, design: Design, place: Int, hold: Hold) -> List<PearlIndex> {
  if stock.seat_at(design, place) is some(seat) and seat.hold == hold { [seat.pearl] } else { [] }
}

// The unpinned pearls that are just outside a rank's two places. A repair may replace them, but
// would rather not.
data OuterSeats { left: List<PearlIndex>, right: List<PearlIndex> }

fn OuterSeats.new(stock: Stock, design: Design, rank: Int) -> OuterSeats {
  OuterSeats {
    left: held_at(stock, design, design.left_place(rank + 1), :unpinned),
    right: held_at(stock, design, design.right_place(rank + 1), :unpinned),
  }
}

// Returns how many of them would have to go, because they were rejected beside these two.
fn OuterSeats.count_ousted(self, stock: Stock, left: PearlIndex, right: PearlIndex) -> Int {
  Int(not stock.may_touch(left, @left)) + Int(not stock.may_touch(right, @right))
}

// Returns what `draw` does. If some of that would oust an outer pearl, it adds ways that wouldn't.
fn draw_sparing(
  stock: Stock,
  offer: Offer,
  is_used: [Bool],
  around: Surroundings,
  outer: OuterSeats,
  limit: Int,
  edit shortlists: Shortlists,
  edit budget: Budget,
) -> List<(PearlIndex, PearlIndex, Int)> {
  claim every (left, right, _) in result { around.allow(stock, left, right) }

  drawn = draw(stock, offer, is_used, around, limit, edit shortlists, edit budget)
  if drawn.all(((left, right, _)) => outer.count_ousted(stock, left, right) == 0) { return drawn }
  wider = Surroundings {
    ..around,
    left: around.left + outer.left,
    right: around.right + outer.right,
  }

  drawn + draw(stock, offer, is_used, wider, limit, edit shortlists, edit budget)
}

// Returns up to `limit` ways to take two unused pearls from an offer, best first, each with its
// cost. None of them puts rejected neighbors side by side.
fn draw(
  stock: Stock,
  offer: Offer,
  is_used: [Bool],
  around: Surroundings,
  limit: Int,
  edit shortlists: Shortlists,
  edit budget: Budget,
) -> List<(PearlIndex, PearlIndex, Int)> {
  claim every (left, right, _) in result { around.allow(stock, left, right) }

  var drawn = List<(PearlIndex, PearlIndex, Int)>()
  shortlist = shortlists.beside(stock, around.left, around.right)
  budget.spend(:draw)
  for n in 0..offer.matches.best_first.size {
    lots = shortlists.nth_match(stock, shortlist, offer.matches, n, edit budget) else break
    budget.spend(:lots)
    lefts = shortlists.sides[shortlist.left].choices(
      stock,
      lots.left,
      limit,
      around.left,
      edit budget,
      left => not is_used[left],
    )
    for left in lefts {
      beside = if around.is_pair { [left][..] } else { around.right[..] }
      rights = shortlists.sides[shortlist.right].choices(
        stock,
        lots.right,
        limit - drawn.size,
        beside,
        edit budget,
        right => not is_used[right] and right != left,
      )

      for right in rights { drawn.push((left, right, lots.cost)) }
      if drawn.size >= limit or budget.is_spent() { return drawn }
    }
  }

  drawn
}

// Every offer keeps some steps, so that a strand which shrinks too early can't crowd out one that
// doesn't. Each keeps its best-looking ones, and those that leave the most pearls for later.
fn survivors(take steps_by_offer: List<List<Step>>, width: Int) -> List<Step> {
  claim every step in result {
    any steps in old steps_by_offer { steps.has(step) }
  }

  steps_by_offer.retain(steps => not steps.is_empty())
  share = max(width / max(2 * steps_by_offer.size, 1), 1)
  var kept = List<Step>()
  for edit steps in steps_by_offer {
    var seen = Set<(PearlIndex, PearlIndex, u64)>()
    steps.sort_by_int(step => step.score)
    keep_first(steps, share, edit seen, edit kept)
    steps.sort_by_int(step => step.spent)
    keep_first(steps, share, edit seen, edit kept)
  }

  kept
}

fn keep_first(
  steps: [Step],
  count: Int,
  edit seen: Set<(PearlIndex, PearlIndex, u64)>,
  edit kept: List<Step>,
) {
  claim every step in kept { (old kept).has(step) or steps.has(step) }

  goal = kept.size + count
  for step in steps {
    if kept.size == goal { return }
    if seen.add((step.left, step.right, step.signature)) { kept.push(step) }
  }
}

// ## Crowded ranks
// A blend can give a rank thousands of offers. That's too many to try after every partial strand,
// or to keep steps from them all.

const max_crowded_work = 100_000_000  // The beam's width, times the offers, times the ranks.
const crowded_steps_per_partial = 16

// With no blend there's one offer at most for each two shelves, counting the seats' own.
fn is_crowded(offers: [Offer]) -> Bool { offers.size > (size_count + 1) * (size_count + 1) }

// The wide beam is narrowed for a crowded rank of a long strand, which has plenty of choice anyway.
fn width_for(design: Design, offers: [Offer], width: Int) -> Int {
  if not is_crowded(offers) { return width }
  (max_crowded_work / (design.ranks * offers.size)).clamp(beam_widths[0], width)
}

// An offer in a crowded rank follows the best-looking partial strands until it has its share of
// steps, and then only one that has left more pearls for later than any of those.
data Ration { steps_left: Int, least_spent: Int = Int.max_value() }

fn Ration.new(offers: [Offer], width: Int) -> Ration {
  if not is_crowded(offers) { return Ration { steps_left: Int.max_value() } }
  Ration { steps_left: crowded_steps_per_partial * width / offers.size }
}

fn Ration.admits(self, spent: Int) -> Bool { @steps_left > 0 or spent < @least_spent }
fn Ration.is_closed(self) -> Bool { not @admits(0) }

fn Ration.spend(edit self, spent: Int) {
  @steps_left -= 1
  @least_spent = min(@least_spent, spent)
}

// Leaves steps only to the offers that promise the best whole strands, and to the best one for each
// coloring and for each size of each color, since any color may run out.
fn thin_out(stock: Stock, edit steps_by_offer: List<List<Step>>, offers: [Offer], width: Int) {
  claim every steps in steps_by_offer { steps.is_empty() or (old steps_by_offer).has(steps) }

  var promises = List<(Size, Int)>(), colorings = Set<Coloring>(), kinds = Set<(Mm, Color)>()
  for at, steps in steps_by_offer {
    best = steps.min_by(step => step.score) else continue
    promises.push((at, best.score + offers[at].beyond.cost))
  }

  promises.sort_by_int(promise => promise.1)
  for position, (at, _) in promises {
    offer = offers[at]
    color = stock.pearls[steps_by_offer[at][0].left].color
    is_new_kind = kinds.add((min(offer.left, offer.right), color))
    is_new_coloring = colorings.add(offer.matches.coloring)
    if position >= width / 4 and not is_new_kind and not is_new_coloring {
      steps_by_offer[at].clear()
    }
  }
}

// ## Partial strands

// It has this many ranks, and no pearl is rejected beside the next one in. That was added two turns
// before it, unless it's the center or the other earring.
spec fn Partial.is_sound(self, stock: Stock, design: Design, ranks: Int) -> Bool {
  @pearls.size == 2 * ranks + Int(design.has_center()) and every turn in 1..@pearls.size {
    not stock.forbids(@pearls[turn], @pearls[max(turn - 2, 0)])
  }
}

spec fn Partial.may_add(self, stock: Stock, left: PearlIndex, right: PearlIndex) -> Bool {
  if @pearls.is_empty() { return not stock.forbids(right, left) }
  not stock.forbids(left, @pearls[max(@pearls.size - 2, 0)])
    and not stock.forbids(right, @pearls[@pearls.size - 1])
}

// Returns the outermost pearl on each side, or none before a pair's only rank.
fn Partial.ends(self) -> (PearlIndex, PearlIndex)? {
  right = try @pearls.last()
  (@pearls[max(@pearls.size - 2, 0)], right)
}

// That of its ends. A pair has none yet, and no blend either.
fn Partial.coloring(self, stock: Stock) -> Coloring {
  (left, right) = @ends() else return 0
  stock.palette.coloring(stock.pearls[left].color, stock.pearls[right].color)
}

fn Partial.can_take(self, stock: Stock, offer: Offer) -> Bool {
  (left, right) = @ends() else return true
  offer.left <= stock.pearls[left].diameter and offer.right <= stock.pearls[right].diameter
}

// A strand may miss its length by its center pearl. A pair has neither.
fn Partial.length_slack(self, stock: Stock) -> Mm {
  if @pearls.first() is some(center) { stock.pearls[center].diameter } else { 0 }
}

// For each diameter from `smallest` up, returns how many of its pearls are no larger.
fn Partial.spent_by_size(self, stock: Stock, smallest: Mm) -> List<Int> {
  var spent = List.filled(size_count, 0)
  for index in @pearls {
    size = max((stock.pearls[index].diameter - smallest).units, 0)
    if size < size_count { spent[size] += 1 }
  }

  for size in 1..size_count { spent[size] += spent[size - 1] }
  spent
}

fn Partial.signature(self) -> u64 {
  var sum: u64 = 0
  for index in @pearls { sum = sum +% scramble(index) }
  sum
}

fn scramble(index: PearlIndex) -> u64 {
  mixed = u64(index + 1) *% 0x9e37_79b9_7f4a_7c15
  (mixed ^ (mixed >> 32)) *% 0xbf58_476d_1ce4_e5b9
}

// ## Length

// Returns none if nothing can follow pearls of these sizes, and have one of these colorings.
fn reach_beyond(left: Mm, right: Mm, colorings: [Coloring], next: Outlook?) -> Reach? {
  outlook = next else return Reach { least: 0, most: 0, cost: 0 }
  outlook.beyond(left, right, colorings)
}

// Returns whether a strand whose middle has this length can still come near enough its target.
fn can_finish(design: Design, length: Mm, beyond: Reach, slack: Mm) -> Bool {
  design.excess(length + beyond.least) <= slack and design.excess(length + beyond.most) >= -slack
}

// Returns the length of the places beyond a rank, if each has its ideal size.
fn ideal_length_beyond(design: Design, rank: Int) -> Mm {
  var length: Mm = 0
  for place in 0..design.left_place(rank) { length += design.ideal_diameter(place) * 2 }
  length
}

fn drift_cost(design: Design, expected_length: Mm) -> Int {
  cost_per_drift * max(design.excess(expected_length).units.abs() - design.size.units / 2, 0)
}
