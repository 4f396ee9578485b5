import random
import ./design { ColorSteps }
import ./pearl { Color, Luster, Neighbors, Shape, neighbors }
import ./samples

fn ids(piece: Piece?) -> List<Text> {
  found = piece else return []
  found.pearls.map(pearl => Text(pearl.id)).sorted()
}

test "a rich harvest gives an even taper, near to the length, at any size that it has" {
  brief = samples.brief(:strand(450, 3))
  size: Diameter? = each(none, some(12.0), some(12.3), some(12.6))
  piece = propose(brief, size, Pool { loose: samples.harvest(1, 3_000) })
    else panic("no strand was found")

  expect size is none or size == piece.design.size
  expect (piece.length() - 450).abs() <= 10
  for place, pearl in piece.pearls {
    expect (pearl.diameter - piece.design.ideal_diameter(place)).abs() <= 0.2
    expect pearl.color == piece.pearls[piece.pearls.size - 1 - place].color
  }
}

// Has `count` like pearls of each diameter from `smallest` to `largest`.
fn plenty(smallest: Mm, largest: Mm, count: Size) -> List<Pearl> {
  samples.pearls(
    List.filled_by(count * ((largest - smallest).units + 1), i => smallest.units + i / count)
  )
}

test "with plenty of every size, a strand has a count at which its taper meets its length" {
  pool = Pool { loose: plenty(7.5, 11.5, 50) }
  for seed in 0..100 {
    var rng = random.new(u64(seed))
    (length, taper) = (Mm.units(1000 + rng.below(4000)), Mm.units([0, 0, 10, 30][rng.below(4)]))
    piece = propose(samples.brief(:strand(length, taper)), some(11.0), pool)
      else panic("no strand was found")

    even = List.filled_by(piece.pearls.size, place => piece.design.ideal_diameter(place))
    expect (even.sum() - length).abs() <= 11
    for place, pearl in piece.pearls { expect (pearl.diameter - even[place]).abs() <= 0.2 }
  }
}

test "a strand is found if the harvest has its pearls, wherever they are within the leeway" {
  set_time_limit(120s)
  var planted = 0
  for seed in 0..150 {
    var rng = random.new(u64(seed))
    (end, taper) = (35 + rng.below(80), [0, 10, 30][rng.below(3)])
    (ranks, offset) = (5 + rng.below(50), rng.below(11) - 5)
    size = Diameter.of(Mm.units(end + taper)) else continue
    tenths = List.filled_by(
      2 * ranks + 1,
      place => max(size.units - taper * (place - ranks).abs() / ranks + offset, 40),
    )

    miss = rng.below(2 * tenths[ranks] + 1) - tenths[ranks]
    length = Length.of(Mm.units(tenths.sum() + miss)) else continue
    brief = samples.brief(:strand(length, Mm.units(taper)))
    if not piece.meets(Design { brief, size, ranks }, samples.pearls(tenths)) { continue }

    pool = Pool { loose: samples.pearls(tenths + tenths) }
    expect (seed, propose(brief, size, pool) is not none) == (seed, true)
    expect (seed, propose(brief, none, pool) is not none) == (seed, true)
    planted += 1
  }

  expect planted > 100
}

test "a small harvest still gives a strand" {
  for seed in 0..10 {
    expect propose(samples.brief(:strand(450, 2)), none, Pool {
      loose: samples.harvest(u64(seed), 250),
    }) is not none
  }
}

test "nothing is proposed if the pearls aren't there" {
  pool = Pool { loose: samples.harvest(1, 500) }
  expect propose(samples.brief(:strand(450, 2)), some(18.0), pool) is none
  expect propose(samples.brief(:strand(450, 21)), none, pool) is none
  expect propose(samples.brief(each(design.Form.pair, :strand(100, 0))), none, Pool { loose: [] })
    is none
}

test "the shortest and longest strands can be made from the smallest and largest pearls" {
  length: Length = each(100, 1500)
  tenths = each(40, 250)
  pool = Pool { loose: samples.pearls(List.filled(400, tenths)) }
  expect propose(samples.brief(:strand(length, 0)), none, pool) is not none
}

test "a strand is within its own center pearl of the length, even if that's under the size" {
  // Five of these are 19.9 mm short, which is less than the size but more than a pearl.
  pool = Pool { loose: samples.pearls(List.filled(7, 195)) }
  expect propose(samples.brief(:strand(117.4, 0)), some(20.0), pool)?.length() == 136.5
}

test "pearls that are all a little under the size make a strand, with more of them" {
  pool = Pool { loose: samples.pearls(List.filled(400, 96)) }
  expect propose(samples.brief(:strand(500, 0)), some(10.0), pool)?.pearls.size == 53
}

test "a taper may end just under the smallest diameter, since its pearls needn't" {
  pool = Pool { loose: plenty(4, 6.5, 10) }
  expect propose(samples.brief(:strand(400, 2.2)), some(6.0), pool) is not none
}

test "a strand isn't bent to reach its length, if two more pearls would reach it evenly" {
  // 35 of 11 mm are 15 mm short, and 37 are 7 mm over.
  pool = Pool { loose: samples.pearls(List.filled(40, 110) + List.filled(40, 112)) }
  expect propose(samples.brief(:strand(400, 0)), some(11.0), pool)?.length() == 407.0
}

test "a long uniform strand goes on to duller pearls when the bright ones run out" {
  var loose = samples.pearls(List.filled(900, 40)), rng = random.new(0)
  for edit pearl in loose {
    pearl.shape = Shape.all[rng.below(Shape.all.size)]
    pearl.color = Color.all[rng.below(Color.all.size)]
    pearl.luster = Luster.all[rng.below(Luster.all.size)]
  }

  var brief = samples.brief(:strand(1500, 0))
  brief.tolerance.color = 2
  expect propose(brief, none, Pool { loose }) is not none
}

test "any pearl of a rich harvest can be the center, whatever its luster" {
  pool = Pool { loose: samples.harvest(1, 3_000) }
  fitting = pool.loose.filter(pearl => 11.5 <= pearl.diameter <= 12.5 and pearl.luster is not :dull)
  center = fitting[each(0..6)]
  piece = propose(samples.brief(:strand(450, each(0, 3))), none, pool, center)
    else panic("no strand was found")
  expect piece.pearls[piece.design.ranks] == center and piece.design.size == center.diameter
  expect piece.pinned.keys() == [piece.design.ranks]
}

// Has `count` pearls of each diameter from `smallest` to `largest`.
fn plenty_of(color: Color, luster: Luster, smallest: Mm, largest: Mm, count: Size) -> List<Pearl> {
  plenty(smallest, largest, count)
    .map(pearl => Pearl { ..pearl, id: samples.name("{color.name}-{pearl.id}"), color, luster })
}

// The colors from the left end to the right, as in "green gold green".
fn color_runs(piece: Piece?) -> Text {
  found = piece else return "none"
  var colors = found.pearls.map(pearl => pearl.color.name)
  colors.dedup()
  colors.join(" ")
}

test "a blend goes by duller colors, if the lustrous ones don't come small enough for the ends" {
  golds = plenty_of(:gold, :excellent, 10, 12, 60)
  var loose = golds + plenty_of(:gray, :excellent, 8, 10, 60) + plenty_of(:green, :fair, 8, 12, 60)
  brief = samples.brief(:strand(450, 3))
  expect color_runs(propose(brief, some(11.5), Pool { loose }, blend: 1)) == "green"

  center = golds.first_where(pearl => pearl.diameter == 11.5) else panic("there are 60")
  expect propose(brief, some(11.5), Pool { loose }, center, 1) is none

  loose.append(plenty_of(:pistachio, :fair, 10.5, 10.5, 2))
  bridged = propose(brief, some(11.5), Pool { loose }, center, 1)
  expect color_runs(bridged) == "green pistachio gold pistachio green"
}

test "a blend goes by duller colors, if there are too few of the lustrous ones" {
  golds = plenty_of(:gold, :excellent, 9.5, 10.5, 3)
  loose =
    golds + plenty_of(:pistachio, :excellent, 10, 10, 2) + plenty_of(:green, :fair, 9.5, 10.5, 9)
  brief = samples.brief(:strand(450, 0))
  expect color_runs(propose(brief, some(10.0), Pool { loose }, blend: 0)) == "green"
  expect color_runs(propose(brief, some(10.0), Pool { loose }, golds.last(), 1))
    == "green pistachio gold pistachio green"
}

test "a blended strand is made where one family of colors is rich, and not the whole harvest" {
  var loose = plenty_of(:green, :fair, 14, 15, 12)
  for color in Color.all { loose.append(plenty_of(color, :excellent, 5, 12, 2)) }
  expect color_runs(propose(samples.brief(:strand(450, 0)), none, Pool { loose }, blend: 0))
    == "green"
}

test "plentiful grays aren't missed because one pearl seems to link the lustrous colors" {
  set_time_limit(120s)
  count = each(20, 60)
  var loose = plenty_of(:gray, :fair, 5, 10, count) + plenty_of(:pistachio, :good, 12, 12, 1)
  for color in [Color.gold, :bronze, :cherry] {
    loose.append(plenty_of(color, :excellent, 12, 16, count))
  }

  for color in [Color.blue, :peacock, :green] {
    loose.append(plenty_of(color, :excellent, 8, 11.9, count))
  }

  (length, size, color) = each<(Length, Mm, Int)>((450, 0.5, 2), (900, 0.2, 1))
  var brief = samples.brief(:strand(length, 5))
  brief.tolerance = design.Tolerance { size, color, luster: 1 }
  expect color_runs(propose(brief, none, Pool { loose }, blend: 1)) == "gray"
}

// Returns a strand whose colors wander from its center, in fair pearls.
fn wandering_strand(edit rng: random.Rng, design: Design, blend: Int) -> List<Pearl> {
  var colors: List<Color> = [Color.all[rng.below(Color.all.size)]]
  for rank in 0..design.ranks {
    near = Color.all.filter(color => color.is_near(colors[rank], blend))
    colors.push(if rng.below(4) == 0 { near[rng.below(near.size)] } else { colors[rank] })
  }

  List.filled_by(design.place_count(), place => Pearl {
    ..samples.pearl("p{place}", design.ideal_diameter(place)),
    color: colors[design.rank_of(place)],
    luster: :fair,
  })
}

test "a blended strand that's planted twice over is found, among any lustrous decoys" {
  set_time_limit(120s)
  for seed in 0..40 {
    var rng = random.new(u64(seed))
    (blend, taper) = (rng.below(3), [0, 10, 30][rng.below(3)])
    var brief = samples.brief(:strand(Mm.units(120 * 25 - taper * 13), Mm.units(taper)))
    brief.tolerance = design.Tolerance {
      size: Mm.units(rng.below(11)),
      color: rng.below(3),
      luster: 1,
    }

    planted = wandering_strand(edit rng, Design { brief, size: 12, ranks: 12 }, blend)

    var loose =
      planted + planted.map(pearl => Pearl { ..pearl, id: samples.name("twin-{pearl.id}") })
    for color in Color.all {
      if rng.below(2) == 0 { continue }
      smallest = Mm.units(115 - taper + rng.below(taper + 11))
      largest = smallest + Mm.units(rng.below(12))
      loose.append(plenty_of(color, :excellent, smallest, largest, 1 + rng.below(4)))
    }

    center: Pearl? = if rng.below(2) == 0 { planted[12] } else { none }
    found = propose(brief, some(12.0), Pool { loose }, center, blend)
    expect (seed, found is not none) == (seed, true)
  }
}

// Returns two groups of lustrous hues, each with too few of the sizes for the taper. The hue that
// would join them has just one pearl, or else only comes in another size.
fn lustrous_dead_end(edit rng: random.Rng, taper: Mm, has_one_link: Bool) -> List<Pearl> {
  (first_hue, count, span) = (rng.below(8), 15 + rng.below(30), taper - 1.2)
  hues = List.filled_by(7, step => Color.all[(first_hue + step) % 8])
  edge = 12.1 + span + Mm.units(rng.below(20))
  larger = hues[..3].flat_map(hue => plenty_of(hue, :excellent, edge, edge + span, count))
  smaller = hues[4..].flat_map(hue => plenty_of(hue, :excellent, edge - span, edge - 0.1, count))
  link = if has_one_link {
    plenty_of(hues[3], :good, edge, edge, 1)
  } else {
    plenty_of(hues[3], :good, 25, 25, count)
  }

  larger + link + smaller
}

test "a dull strand that's planted five times over is found, among richer colors that run out" {
  set_time_limit(120s)
  seed = each(0..8)
  var rng = random.new(u64(seed))
  (taper, ranks) = (Mm.units(50 + rng.below(10)), 80 + rng.below(10))
  size = taper + Mm.units(45 + rng.below(10))
  var brief = samples.brief(:strand(size * (2 * ranks + 1) - taper * (ranks + 1), taper))
  brief.tolerance = design.Tolerance { size: Mm.units(5 + rng.below(6)), color: 2, luster: 1 }

  planted = wandering_strand(edit rng, Design { brief, size, ranks }, 1)
  var loose = lustrous_dead_end(edit rng, taper, has_one_link: seed % 2 == 0)
  for turn in 0..5 {
    loose.append(planted.map(pearl => Pearl { ..pearl, id: samples.name("{turn}-{pearl.id}") }))
  }

  expect propose(brief, none, Pool { loose }, blend: 1) is not none
}

test "a pair is the closest match, and the largest of equally close ones" {
  pool = Pool { loose: samples.pearls([90, 90, 110, 110, 130, 132]) }
  expect ids(propose(samples.brief(:pair), none, pool)) == ["p2", "p3"]
  expect ids(propose(samples.brief(:pair), some(13.0), pool)) == ["p4", "p5"]
}

// Returns a strand of about 40, and the pearls that are left.
fn strand_and_rest() -> (Piece, Pool) {
  harvest = samples.harvest(2, 2_000)
  piece = propose(samples.brief(:strand(450, 3)), none, Pool { loose: harvest })
    else panic("no strand was found")
  (piece, Pool { loose: harvest.filter(pearl => piece.place_of(pearl.id) is none) })
}

fn changed_places(before: Piece, after: Piece) -> List<Int> {
  List
    .filled_by(before.pearls.size, place => place)
    .filter(place => before.pearls[place] != after.pearls[place])
}

test "pinning a newcomer changes only what it has to" {
  (original, pool) = strand_and_rest()
  (place, mirror) = (5, original.pearls.size - 6)
  twin = Pearl { ..original.pearls[place], id: "twin" }

  var piece = copy original
  expect seat_and_pin(edit piece, twin, place, pool)
  expect changed_places(original, piece) == [place] and piece.pinned.has(place)

  piece = copy original
  other_color = Pearl { ..twin, color: if twin.color is :gold { :blue } else { :gold } }
  expect seat_and_pin(edit piece, other_color, place, pool)
  expect changed_places(original, piece) == [place, mirror]

  piece = copy original
  piece.pin(mirror)
  expect not seat_and_pin(edit piece, other_color, place, pool)
  expect piece.pearls == original.pearls and not piece.pinned.has(place)
}

test "a pinned pearl that's larger than its inner neighbors has them replaced" {
  (original, pool) = strand_and_rest()
  large = Pearl {
    ..original.pearls[5],
    id: "large",
    diameter: original.design.ideal_diameter(5) + 0.5,
  }

  var piece = copy original
  expect seat_and_pin(edit piece, large, 5, pool)
  expect piece.pearls[6].diameter >= large.diameter
  expect 2 < changed_places(original, piece).size <= 8
}

test "a pin that shortens the ends is made up for with larger pearls in the middle" {
  harvest = plenty(10.5, 11.5, 50)
  var piece = propose(samples.brief(:strand(460, 0)), some(11.0), Pool { loose: harvest })
    else panic("no strand was found")
  pool = Pool { loose: harvest.filter(pearl => piece.place_of(pearl.id) is none) }
  expect seat_and_pin(edit piece, samples.pearl("small", 10.6), piece.design.left_place(10), pool)
}

// Returns a strand that sits anywhere in the leeway, and has a length that it only just meets.
fn strand_at_its_limit(edit rng: random.Rng) -> Piece {
  (ranks, taper) = (12 + rng.below(10), [0, 10][rng.below(2)])
  sizes = List
    .filled_by(ranks + 1, rank => 110 - taper * rank / ranks - 4 + rng.below(9))
    .sorted()
    .reversed()
  tenths = List.filled_by(2 * ranks + 1, place => sizes[(place - ranks).abs()])
  miss = [-sizes[0], sizes[0]][rng.below(2)]
  brief = samples.brief(:strand(Mm.units(tenths.sum() + miss), Mm.units(taper)))
  pearls = List.filled_by(tenths.size, i => samples.pearl("wish{i}", Mm.units(tenths[i])))
  Piece.of(Design { brief, size: 11, ranks }, pearls) else panic("it's made to meet the design")
}

test "with plenty of every size, any pins that a strand could have are accepted" {
  set_time_limit(120s)
  harvest = plenty(9.5, 11.5, 45)
  for seed in 0..12 {
    var rng = random.new(u64(seed))
    wish = strand_at_its_limit(edit rng)
    var stock = Stock(wish.design.brief, Pool { loose: harvest })
    found = search.arrange(edit stock, [wish.design]) else panic("no strand was found")
    var piece = Piece.of(wish.design, found.pearls) else panic("it broke a rule")
    for _ in 0..4 {
      place = rng.below(piece.pearls.size)
      if piece.pinned.has(place) { continue }
      pool = Pool { loose: harvest.filter(pearl => piece.place_of(pearl.id) is none) }
      expect (seed, seat_and_pin(edit piece, wish.pearls[place], place, pool)) == (seed, true)
    }
  }
}

test "rejecting two neighbors in a rich harvest replaces just one of them" {
  var (piece, pool) = strand_and_rest()
  for place in 0..piece.pearls.size - 1 by 3 {
    before = copy piece
    pool.rejected.push(neighbors(piece.pearls[place].id, piece.pearls[place + 1].id))
    expect separate_rejected(edit piece, pool)
    changed = changed_places(before, piece)
    expect changed == [place] or changed == [place + 1]
    pool.loose.retain(pearl => piece.place_of(pearl.id) is none)
    pool.loose.push(before.pearls[changed[0]])
  }
}

test "a replacement isn't one that was rejected beside the next pearl out" {
  tenths = List.filled(41, 110)
  design = Design { brief: samples.brief(:strand(451, 0)), size: 11, ranks: 20 }
  original = Piece.of(design, samples.pearls(tenths)) else panic("they're alike")

  var piece = copy original
  piece.pin(11)
  pool = Pool {
    loose: [graded("bright", 11, :excellent), graded("duller", 11, :good)]
      + plenty(10.5, 10.9, 2).map(pearl => Pearl { ..pearl, id: samples.name("small-{pearl.id}") })
      + plenty(11.1, 11.5, 2).map(pearl => Pearl { ..pearl, id: samples.name("large-{pearl.id}") }),
    rejected: [("p10", "p11"), ("bright", "p9")],
  }

  expect separate_rejected(edit piece, pool)
  expect changed_places(original, piece) == [10] and piece.pearls[10].id == "duller"
}

// Returns whether one loose pearl in this place would leave a valid piece with no rejected pair.
fn one_spare_would_do(strand: Piece, pool: Pool, place: Int) -> Bool {
  rejected = Set.of(pool.rejected)
  pool.loose.any(spare => {
    if not strand.design.admits(spare, place) { return false }
    var pearls = copy strand.pearls
    pearls[place] = spare
    Piece.of(strand.design, pearls) is some(repaired)
      and not repaired.all_neighbors().any(pair => rejected.has(pair))
  })
}

test "whatever was rejected before, a REJECT changes one pearl if one spare would do" {
  set_time_limit(120s)
  (original, rest) = strand_and_rest()
  var checked = 0
  for seed in 0..80 {
    var rng = random.new(u64(seed)), piece = copy original, pool = copy rest
    place = rng.below(piece.pearls.size - 1)
    pool.rejected.push(neighbors(piece.pearls[place].id, piece.pearls[place + 1].id))
    for pearl in piece.pearls[max(place - 1, 0)..].first_items(4) {
      for spare in rest.loose {
        if rng.below(2) == 0 { pool.rejected.push(neighbors(pearl.id, spare.id)) }
      }
    }

    (kept, replaced) = if rng.below(2) == 0 { (place, place + 1) } else { (place + 1, place) }
    piece.pin(kept)
    if not one_spare_would_do(piece, pool, replaced) { continue }
    expect separate_rejected(edit piece, pool)
    expect (seed, changed_places(original, piece).size) == (seed, 1)
    checked += 1
  }

  expect checked > 30
}

fn graded(id: Str, diameter: Diameter, luster: Luster) -> Pearl {
  Pearl { ..samples.pearl(id, diameter), luster }
}

test "a pearl that's pinned elsewhere isn't swapped, if that would change a third place" {
  pearls: List<Pearl> = [
    graded("a", 20.9, :excellent),
    graded("b", 21.0, :fair),
    graded("c", 21.2, :good),
    graded("d", 21.0, :good),
    graded("e", 21.0, :excellent),
  ]
  design = Design { brief: samples.brief(:strand(105, 0)), size: 21, ranks: 2 }
  var piece = Piece.of(design, pearls) else panic("they meet the design")

  // e can't mirror b, so swapping it with d would replace b too.
  expect seat_and_pin(edit piece, pearls[3], 4, Pool { loose: [graded("spare", 21.2, :good)] })
  expect piece.pearls.map(pearl => pearl.id).join(" ") == "a b c spare d"
}

test "swapping two pearls is a smaller repair than replacing three" {
  pearls: List<Pearl> = [
    graded("a", 20.5, :excellent),
    graded("b", 20.5, :fair),
    graded("c", 21.0, :fair),
    graded("d", 21.1, :good),
    graded("e", 21.1, :fair),
    graded("f", 20.7, :fair),
    graded("g", 20.5, :good),
  ]
  design = Design { brief: samples.brief(:strand(145.4, 0.4)), size: 21, ranks: 3 }
  var piece = Piece.of(design, pearls) else panic("they meet the design")
  piece.pin(6)

  pool = Pool {
    loose: [graded("x", 21, :fair), graded("y", 20.9, :excellent), graded("z", 20.7, :excellent)],
    rejected: [("c", "y"), ("e", "y"), ("b", "x"), ("f", "g")],
  }

  expect separate_rejected(edit piece, pool)
  expect piece.pearls.map(pearl => pearl.id).join(" ") == "a f c d e b g"
}

// What any repair of a piece has to work with.
data Puzzle {
  piece: Piece,
  loose: List<Pearl>,
  fits: List<List<Pearl>>,  // For each place, the pearls of the harvest that it admits.
  rejected: List<Neighbors>,
  pins: Map<Int, Pearl>,
  blend: Blend,
}

fn Puzzle.new(piece: Piece, harvest: [Pearl], rejected: [Neighbors]) -> Puzzle {
  Puzzle {
    piece,
    loose: harvest.filter(pearl => piece.place_of(pearl.id) is none),
    fits: List.filled_by(
      piece.pearls.size,
      place => harvest.filter(pearl => piece.design.admits(pearl, place)),
    ),
    rejected,
    pins: Map.of(piece.pinned.keys(), place => (place, piece.pearls[place])),
    blend: piece.blend,
  }
}

fn Puzzle.pool(self) -> Pool { Pool { loose: @loose, rejected: @rejected } }

// Tries every way to fill the places after `chosen`, and returns the fewest pearls that a valid one
// changes. It judges by `admits`, `meets` and `meets_blend`, which are proved to follow the brief.
fn Puzzle.fewest_changes(self, take chosen: List<Pearl> = []) -> Int? {
  place = chosen.size
  if not design.meets_blend(chosen, @blend) { return none }
  if place == @piece.pearls.size {
    if not piece.meets(@piece.design, chosen) { return none }
    return List.filled_by(place, i => chosen[i] != @piece.pearls[i]).count(differs => differs)
  }

  mirror = chosen.get(@piece.pearls.size - 1 - place)
  candidates = @fits[place].filter(pearl => {
    if chosen.has(pearl) { return false }
    if mirror is some(other) and not @piece.design.brief.tolerance.allows(pearl, other) {
      return false
    }

    if @pins.get(place) is some(pinned) and pinned != pearl { return false }
    not (chosen.last() is some(last) and @rejected.has(neighbors(last.id, pearl.id)))
  })

  candidates.filter_map(pearl => @fewest_changes(chosen + [pearl])).min()
}

test "in a small harvest, a repair is found whenever there is one, and changes the fewest pearls" {
  set_time_limit(120s)
  var repaired = 0, impossible = 0
  for seed in 0..80 {
    var rng = random.new(u64(seed))
    harvest = samples.pearls(List.filled_by(7, _ => 200 + rng.below(4)))
      .map(pearl => Pearl { ..pearl, color: Color.all[rng.below(4) / 3] })
    form: design.Form = if seed % 4 == 0 { :pair } else { :strand(100, 0) }
    var piece = propose(samples.brief(form), some(20.1), Pool { loose: harvest }) else continue
    if rng.below(2) == 0 { piece.pin(rng.below(piece.pearls.size)) }

    var rejected = List<Neighbors>()
    loop {
      place = rng.below(piece.pearls.size - 1)
      rejected.push(neighbors(piece.pearls[place].id, piece.pearls[place + 1].id))
      before = copy piece
      fewest = Puzzle(before, harvest, rejected).fewest_changes()
      loose = harvest.filter(pearl => piece.place_of(pearl.id) is none)
      expect separate_rejected(edit piece, Pool { loose, rejected }) == (fewest is not none)
      if fewest is none { break }
      expect changed_places(before, piece).size == fewest
      repaired += 1
    }

    impossible += 1
  }

  expect repaired > 200 and impossible > 60
}

// Returns a pair, or a strand of five or seven with a taper of up to 3 mm, and a harvest that has a
// few pearls to spare for it. One that's `colorful` is a strand with any blend, from more colors.
fn small_piece_and_harvest(edit rng: random.Rng, colorful: Bool = false) -> (Piece, List<Pearl>)? {
  (ranks, taper) = (1 + rng.below(3), [0, 4, 10, 30][rng.below(4)])
  if colorful and ranks == 1 { return none }
  length = 210 * (2 * ranks + 1) - taper * (ranks + 1)
  form: design.Form = if ranks == 1 {
    :pair
  } else {
    :strand(Mm.units(max(length, 1000)), Mm.units(taper))
  }

  var brief = samples.brief(form), blend: Blend = none
  if colorful {
    brief.tolerance.color = 1 + rng.below(2)
    blend = ColorSteps.of(rng.below(4))
  }

  outline = Design { brief, size: 21, ranks }
  places = outline.place_count()
  tenths = List.filled_by(places + 4, i => {
    outline.ideal_diameter(if i < places { i } else { rng.below(places) }).units - 2 + rng.below(5)
  })

  harvest = samples.pearls(tenths).map(pearl => Pearl {
    ..pearl,
    color: Color.all[if colorful { [0, 1, 1, 1, 2, 3][rng.below(6)] } else { rng.below(6) / 5 }],
    luster: Luster.all[1 + rng.below(3)],
  })

  (try propose(outline.brief, outline.size, Pool { loose: harvest }, blend: blend), harvest)
}

// Expects a repair to have done as well as brute force, and returns how many pearls it changed.
fn Puzzle.expect_solved(self, was_repaired: Bool, after: Piece) -> Int {
  fewest = @fewest_changes()
  expect was_repaired == (fewest is not none)
  expect changed_places(@piece, after).size == (fewest else 0)
  if was_repaired {
    expect @pins.all((place, pearl) => after.pearls[place] == pearl)
    expect after.pinned == Set.of(@pins.keys()) and after.blend == @blend
    expect not after.all_neighbors().any(pair => @rejected.has(pair))
  } else {
    expect after == @piece
  }

  fewest else 0
}

test "whatever the taper and the blend, PINs and REJECTs are repaired as well as by brute force" {
  set_time_limit(120s)
  colorful = each(false, true)
  var pins_by_changes = Map<Int, Int>(), rejections_by_changes = Map<Int, Int>()
  for seed in 0..200 {
    var rng = random.new(u64(seed)), rejected = List<Neighbors>()
    var (piece, harvest) = small_piece_and_harvest(edit rng, colorful) else continue
    for _ in 0..8 {
      var puzzle = Puzzle(piece, harvest, rejected)
      place = rng.below(piece.pearls.size)
      if rng.below(2) == 0 {
        if piece.pinned.has(place) { continue }
        taken = puzzle.pins.values() + [piece.pearls[place]]
        free = puzzle.fits[place].filter(pearl => not taken.has(pearl))
        pearl = rng.choice(free) else continue
        puzzle.pins[place] = pearl
        was_repaired = seat_and_pin(edit piece, pearl, place, puzzle.pool())
        pins_by_changes.increment(puzzle.expect_solved(was_repaired, piece))
      } else if place > 0 {
        puzzle.rejected.push(neighbors(piece.pearls[place - 1].id, piece.pearls[place].id))
        was_repaired = separate_rejected(edit piece, puzzle.pool())
        rejections_by_changes.increment(puzzle.expect_solved(was_repaired, piece))
        if was_repaired { rejected = puzzle.rejected }
      }
    }
  }

  // The cases include refusals, and repairs that reach well beyond the place.
  for changes in 0..=4 {
    expect pins_by_changes.has(changes) and rejections_by_changes.has(changes)
  }
}

test "several rejections are parted at once as well as by brute force, or not at all" {
  set_time_limit(120s)
  var outcomes = Set<(Bool, Int)>()
  for seed in 0..200 {
    var rng = random.new(u64(seed))
    var (piece, harvest) = small_piece_and_harvest(edit rng) else continue
    if rng.below(2) == 0 { piece.pin(rng.below(piece.pearls.size)) }
    puzzle = Puzzle(piece, harvest, piece.all_neighbors().filter(_ => rng.below(2) == 0))
    was_repaired = separate_rejected(edit piece, puzzle.pool())
    outcomes.add((was_repaired, puzzle.expect_solved(was_repaired, piece)))
  }

  expect outcomes.has((false, 0))
  for changes in 1..=4 { expect outcomes.has((true, changes)) }
}

test "in a rich harvest, rejections all along a necklace are parted with one spare each" {
  (original, rest) = strand_and_rest()
  var piece = copy original, pool = copy rest
  for place in each(0..5)..piece.pearls.size - 1 by 5 {
    pool.rejected.push(neighbors(piece.pearls[place].id, piece.pearls[place + 1].id))
  }

  expect separate_rejected(edit piece, pool)
  expect changed_places(original, piece).size == pool.rejected.size
}

test "a blend is tightened as well as by brute force, with any pins and rejections" {
  set_time_limit(120s)
  var outcomes = Set<(Bool, Int)>()
  for seed in 0..400 {
    var rng = random.new(u64(seed))
    var (piece, harvest) = small_piece_and_harvest(edit rng, colorful: true) else continue
    blend = rng.below(3)
    if design.meets_blend(piece.pearls, blend) { continue }
    if rng.below(2) == 0 { piece.pin(rng.below(piece.pearls.size)) }
    var puzzle = Puzzle(piece, harvest, piece.all_neighbors().filter(_ => rng.below(6) == 0))
    puzzle.blend = blend
    was_repaired = tighten_blend(edit piece, blend, puzzle.pool())
    outcomes.add((was_repaired, puzzle.expect_solved(was_repaired, piece)))
  }

  expect outcomes.has((false, 0))
  for changes in 1..=4 { expect outcomes.has((true, changes)) }
}

// With such loose tolerances, each rank has thousands of offers.
test "in a crowded search, a repair still changes no more than it has to" {
  set_time_limit(120s)
  var brief = samples.brief(:strand(150, 1))
  brief.tolerance = design.Tolerance { size: 1, color: 2, luster: 1 }
  harvest = samples.harvest(3, 4_000)
  original =
    propose(brief, some(11.5), Pool { loose: harvest }, blend: 1) else panic("no strand was found")
  pool = Pool { loose: harvest.filter(pearl => original.place_of(pearl.id) is none) }

  place = each(0, 4, 9)
  var piece = copy original
  rejected = [neighbors(piece.pearls[place].id, piece.pearls[place + 1].id)]
  expect separate_rejected(edit piece, Pool { ..pool, rejected })
  expect changed_places(original, piece).size == 1

  // Just the pearls that aren't of the pinned one's color have to go.
  piece = copy original
  piece.pin(place)
  expect tighten_blend(edit piece, 0, pool)
  expect changed_places(original, piece).size
    == original.pearls.count(pearl => pearl.color != original.pearls[place].color)
}
