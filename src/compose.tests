import ./samples

fn ids(piece: Piece?) -> List<Text> {
  found = piece else return []
  found.pearls.map(pearl => Text(pearl.id)).sorted()
}

test "a rich harvest gives an even taper, near to the length, at any size that it has" {
  brief = samples.brief(:strand(450, 3))
  size: Diameter? = each(none, some(12.0), some(12.3), some(12.6))
  piece = propose(brief, size, samples.harvest(1, 3_000)) else panic("no strand was found")

  expect size is none or size == piece.design.size
  expect (piece.length() - 450).abs() <= 10
  for place, pearl in piece.pearls {
    expect (pearl.diameter - piece.design.ideal_diameter(place)).abs() <= 0.2
    expect pearl.color == piece.pearls[piece.pearls.size - 1 - place].color
  }
}

test "a small harvest still gives a strand" {
  for seed in 0..10 {
    expect propose(samples.brief(:strand(450, 2)), none, samples.harvest(u64(seed), 250))
      is not none
  }
}

test "nothing is proposed if the pearls aren't there" {
  loose = samples.harvest(1, 500)
  expect propose(samples.brief(:strand(450, 2)), some(18.0), loose) is none
  expect propose(samples.brief(:strand(450, 21)), none, loose) is none
  expect propose(samples.brief(each(design.Form.pair, :strand(100, 0))), none, []) is none
}

test "the shortest and longest strands can be made from the smallest and largest pearls" {
  length: Length = each(100, 1500)
  tenths = each(40, 250)
  loose = samples.pearls(List.filled(400, tenths))
  expect propose(samples.brief(:strand(length, 0)), none, loose) is not none
}

test "a pair is the closest match, and the largest of equally close ones" {
  loose = samples.pearls([90, 90, 110, 110, 130, 132])
  expect ids(propose(samples.brief(:pair), none, loose)) == ["p2", "p3"]
  expect ids(propose(samples.brief(:pair), some(13.0), loose)) == ["p4", "p5"]
}

// Returns a strand of about 40, and the pearls that are left.
fn strand_and_rest() -> (Piece, List<Pearl>) {
  harvest = samples.harvest(2, 2_000)
  piece = propose(samples.brief(:strand(450, 3)), none, harvest) else panic("no strand was found")
  (piece, harvest.filter(pearl => piece.place_of(pearl.id) is none))
}

fn changed_places(before: Piece, after: Piece) -> List<Int> {
  List
    .filled_by(before.pearls.size, place => place)
    .filter(place => before.pearls[place] != after.pearls[place])
}

test "pinning a newcomer changes only what it has to" {
  (original, loose) = strand_and_rest()
  (place, mirror) = (5, original.pearls.size - 6)
  twin = Pearl { ..original.pearls[place], id: "twin" }

  var piece = copy original
  expect seat_and_pin(edit piece, twin, place, loose)
  expect changed_places(original, piece) == [place] and piece.pinned.has(place)

  piece = copy original
  other_color = Pearl { ..twin, color: if twin.color is :gold { :blue } else { :gold } }
  expect seat_and_pin(edit piece, other_color, place, loose)
  expect changed_places(original, piece) == [place, mirror]

  piece = copy original
  piece.pin(mirror)
  expect not seat_and_pin(edit piece, other_color, place, loose)
  expect piece.pearls == original.pearls and not piece.pinned.has(place)
}

test "a pinned pearl that's larger than its inner neighbors has them replaced" {
  (original, loose) = strand_and_rest()
  large = Pearl {
    ..original.pearls[5],
    id: "large",
    diameter: original.design.ideal_diameter(5) + 0.5,
  }

  var piece = copy original
  expect seat_and_pin(edit piece, large, 5, loose)
  expect piece.pearls[6].diameter >= large.diameter
  expect 2 < changed_places(original, piece).size <= 8
}
