import ./samples

test "places are named and sized outward from the center" {
  (strand, pair) = (samples.five_places(), samples.earrings())
  outline = List.filled_by(5, place => "{strand.label(place)} {strand.ideal_diameter(place)}")
  expect outline.join(", ") == "L2 19.0, L1 20.0, C 21.0, R1 20.0, R2 19.0"
  expect pair.label(0) == "L1" and pair.label(1) == "R1"
}

test "sizes have to be graduated, mirrored and near the taper" {
  design = samples.five_places()
  expect meets(design, samples.pearls([190, 200, 210, 202, 188]))
  expect meets(design, samples.pearls([195, 195, 215, 195, 195]))
  expect not meets(design, samples.pearls([190, 200, 210, 203, 190]))
  expect not meets(design, samples.pearls([190, 200, 216, 200, 190]))
  expect not meets(design, samples.pearls([200, 210, 200]))

  uniform = Design { ..design, brief: samples.brief(:strand(100, 0)), size: 20 }
  expect meets(uniform, samples.pearls([200, 200, 200, 200, 200]))
  for larger in [0, 1, 3, 4] {
    var tenths = [200, 200, 200, 200, 200]
    tenths[larger] = 201
    expect not meets(uniform, samples.pearls(tenths))
  }
}

test "a strand's length is within one center pearl of its target" {
  pearls = samples.pearls([190, 200, 210, 200, 190])
  expect meets(Design { ..samples.five_places(), brief: samples.brief(:strand(120, 2)) }, pearls)
  expect not meets(
    Design { ..samples.five_places(), brief: samples.brief(:strand(120.1, 2)) },
    pearls,
  )
}

test "earrings are two different pearls that match in shape, color and luster" {
  (design, left, right) = (samples.earrings(), samples.pearl("a", 10), samples.pearl("b", 10.2))
  expect Piece.of(design, [left, right]) is not none and Piece.of(design, [right, left]) is not none
  expect meets(design, [left, Pearl { ..right, luster: :fair }])
  expect not meets(design, [left, left])
  expect not meets(design, [left, Pearl { ..right, shape: :drop }])
  expect not meets(design, [left, Pearl { ..right, color: :peacock }])
  expect not meets(design, [Pearl { ..left, luster: :excellent }, Pearl { ..right, luster: :fair }])
  expect not meets(design, [Pearl { ..left, luster: :dull }, Pearl { ..right, luster: :dull }])
}

test "a new arrangement has to meet the design, and keep the pinned pearls" {
  (a, b, c) = (samples.pearl("a", 10), samples.pearl("b", 10), samples.pearl("c", 10))
  var piece = Piece.of(samples.earrings(), [a, b]) else panic("they're alike")
  piece.pin(0)
  expect not piece.rearrange([b, a]) and not piece.rearrange([a, a])
  expect piece.rearrange([a, c])
  piece.unpin(0)
  expect piece.rearrange([b, a])
}

test "a blend is only set if every two neighbors meet it, and then every arrangement has to" {
  var pearls = samples.pearls([190, 200, 210, 200, 190])
  for place in [0, 4] { pearls[place].color = :blue }
  var piece = Piece.of(samples.five_places(), pearls) else panic("they meet the design")
  expect not piece.set_blend(1) and piece.blend is none
  expect piece.set_blend(2) and piece.blend == 2

  too_far = each(pearl.Color.aubergine, :gray)
  for place in [0, 4] { pearls[place].color = too_far }
  expect not piece.rearrange(pearls)
  expect piece.set_blend(none) and piece.rearrange(pearls)
}
