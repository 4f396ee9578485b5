import random

data Added { left: Mm, right: Mm, coloring: Coloring, reach: Reach }

test "an outlook says what going through all of a rank's offers would" {
  var rng = random.new(u64(each(0..40))), outlook = Outlook(10, 3), offers = List<Added>()
  for _ in 0..rng.below(12) {
    (left, right) = (Mm.units(95 + rng.below(11)), Mm.units(95 + rng.below(11)))
    reach = Reach {
      least: Mm.units(rng.below(100)),
      most: Mm.units(100 + rng.below(100)),
      cost: rng.below(100),
    }

    coloring = rng.below(3)
    outlook.add(left, right, coloring, reach)
    offers.push(Added { left, right, coloring, reach })
  }

  outlook.finish()
  for _ in 0..100 {
    (left, right) = (Mm.units(93 + rng.below(15)), Mm.units(93 + rng.below(15)))
    colorings: List<Coloring> = List.filled_by(rng.below(4), _ => rng.below(3))
    open = offers
      .filter(
        offer => offer.left <= left and offer.right <= right and colorings.has(offer.coloring)
      )
      .map(offer => offer.reach)
    found = outlook.beyond(left, right, colorings)
    expect found?.least == open.map(reach => reach.least).min()
    expect found?.most == open.map(reach => reach.most).max()
    expect found?.cost == open.map(reach => reach.cost).min()
  }
}
