import random

test "an outlook says what going through all of a rank's offers would" {
  var rng = random.new(u64(each(0..40))), outlook = Outlook(10), offers = List<(Mm, Mm, Reach)>()
  for _ in 0..rng.below(12) {
    (left, right) = (Mm.units(95 + rng.below(11)), Mm.units(95 + rng.below(11)))
    reach = Reach { least: Mm.units(rng.below(100)), most: Mm.units(100 + rng.below(100)) }
    outlook.add(left, right, reach)
    offers.push((left, right, reach))
  }

  outlook.finish()
  for _ in 0..100 {
    (left, right) = (Mm.units(93 + rng.below(15)), Mm.units(93 + rng.below(15)))
    open = offers.filter(offer => offer.0 <= left and offer.1 <= right).map(offer => offer.2)
    found = outlook.beyond(left, right)
    expect found?.least == open.map(reach => reach.least).min()
    expect found?.most == open.map(reach => reach.most).max()
  }
}
