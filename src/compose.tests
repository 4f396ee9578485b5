import ./samples

fn ids(piece: Piece?) -> List<Text> {
  found = piece else return []
  found.pearls.map(pearl => Text(pearl.id)).sorted()
}

test "a rich harvest gives an even taper, near to the length, at any size that it has" {
  brief = samples.brief(:strand(450, 3))
  size: Diameter? = each(none, some(12.0), some(12.3), some(12.6))
  piece = propose(brief, size, samples.harvest(1, 3_000)) else panic("no strand was found")

  expect size is none or size == piece.design.size
  expect (piece.length() - 450).abs() <= 10
  for place, pearl in piece.pearls {
    expect (pearl.diameter - piece.design.ideal_diameter(place)).abs() <= 0.2
    expect pearl.color == piece.pearls[piece.pearls.size - 1 - place].color
  }
}

test "a small harvest still gives a strand" {
  for seed in 0..10 {
    expect propose(samples.brief(:strand(450, 2)), none, samples.harvest(u64(seed), 250))
      is not none
  }
}

test "nothing is proposed if the pearls aren't there" {
  loose = samples.harvest(1, 500)
  expect propose(samples.brief(:strand(450, 2)), some(18.0), loose) is none
  expect propose(samples.brief(:strand(450, 21)), none, loose) is none
  expect propose(samples.brief(each(design.Form.pair, :strand(100, 0))), none, []) is none
}

test "the shortest and longest strands can be made from the smallest and largest pearls" {
  length: Length = each(100, 1500)
  tenths = each(40, 250)
  loose = samples.pearls(List.filled(400, tenths))
  expect propose(samples.brief(:strand(length, 0)), none, loose) is not none
}

test "a pair is the closest match, and the largest of equally close ones" {
  loose = samples.pearls([90, 90, 110, 110, 130, 132])
  expect ids(propose(samples.brief(:pair), none, loose)) == ["p2", "p3"]
  expect ids(propose(samples.brief(:pair), some(13.0), loose)) == ["p4", "p5"]
}
