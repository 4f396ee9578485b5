import random
import ./design { ColorSteps, meets_blend }
import ./samples

test "only pearls with a mirror of their own color count" {
  var pearls = samples.pearls([100, 100, 100, 101, 103, 106, 106, 106, 106])
  pearls[5].shape = :drop
  pearls[6].color = :gold
  pearls[7].luster = :dull
  counted = count_mirrored(pearls, Tolerance { size: 0.2, color: 2, luster: 1 })
  expect counted.map((diameter, counts) => "{diameter}: {counts.sum()}") == ["10.0: 3", "10.1: 1"]
}

// Tries every pearl for each rank from this one out.
fn Plenty.slowly(self, design: Design, pearls: [Pearl], blend: Blend, way: List<Pearl>) -> Int {
  if way.size > design.ranks {
    return way.map(pearl => @by_diameter[pearl.diameter][Int(pearl.color)]).min() else 0
  }

  next = pearls.filter(pearl => {
    design.admits(pearl, design.left_place(way.size))
      and way.all(inner => inner.diameter >= pearl.diameter)
      and meets_blend(way + [pearl], blend)
  })

  next.map(pearl => @slowly(design, pearls, blend, way + [pearl])).max() else 0
}

test "the narrowest point of the best way is the one that trying every way finds" {
  var answers = Set<Int>()
  for seed in 0..200 {
    var rng = random.new(u64(seed)), pearls = List<Pearl>()
    blend = ColorSteps.of(rng.below(4))
    kinds = samples.pearls(List.filled_by(2 + rng.below(13), _ => 195 + rng.below(21)))
      .map(pearl => Pearl { ..pearl, color: Color.all[rng.below(4)] })
    for kind in kinds { pearls.grow_by(2 * (1 + rng.below(4)), kind) }

    outline = Design {
      brief: samples.brief(:strand(100, Mm.units(rng.below(16)))),
      size: 21,
      ranks: 2,
    }

    plenty = Plenty(pearls, Tolerance { size: 0, color: 0, luster: 0 }, blend)
    expect (seed, plenty.at_narrowest(outline)) == (seed, plenty.slowly(outline, kinds, blend, []))
    answers.add(plenty.at_narrowest(outline))
  }

  expect answers.has(0) and answers.size > 5
}
