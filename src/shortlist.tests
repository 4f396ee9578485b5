import random
import ./pearl { Color, Neighbors, Pearl, neighbors }
import ./samples
import ./stock { Pool }

// The members of a lot that are worth trying beside these pearls, found the slow way.
fn plain_choices(stock: Stock, index: LotIndex, beside: [PearlIndex]) -> List<PearlIndex> {
  lot = stock.lots[index]
  lot.members.first_items(min(lot.plain_count, 1)).map(member => member)
    + lot.members[lot.plain_count..].filter(member => stock.may_touch(member, beside))
}

test "shortlists skip just what can't lie beside their pearls, in whatever order they're asked" {
  var rng = random.new(u64(each(0..5))), rejected = List<Neighbors>()
  loose = samples.pearls(List.filled(600, 100))
    .map(pearl => Pearl { ..pearl, color: Color.all[rng.below(Color.all.size)] })

  // Each of the first four is rejected beside every pearl of two colors, and most of the others.
  for picky in loose[..4] {
    colors = List.filled_by(2, _ => Color.all[rng.below(Color.all.size)])
    for pearl in loose[4..].filter(pearl => colors.has(pearl.color) or rng.below(3) > 0) {
      rejected.push(neighbors(picky.id, pearl.id))
    }
  }

  var stock = Stock(samples.brief(:pair), Pool { loose, rejected }, blend: each(none, some(1)))
  var shortlists = Shortlists(), budget = Budget(0)
  [shelf] = stock.shelves_between(10, 10) else panic("there's one diameter")
  groups = stock.matches(shelf, shelf)
  for turn in 0..50 {
    matches = groups[turn % groups.size]
    left: List<PearlIndex> = List.filled_by(rng.below(3), _ => rng.below(4))
    right: List<PearlIndex> = List.filled_by(rng.below(3), _ => rng.below(4))
    shortlist = shortlists.beside(stock, left, right)

    usable = matches.best_first.filter(lots => {
      not plain_choices(stock, lots.left, left).is_empty()
        and not plain_choices(stock, lots.right, right).is_empty()
    })

    n = rng.below(matches.best_first.size + 1)
    expect shortlists.nth_match(stock, shortlist, matches, n, edit budget) == usable.get(n)

    (lot, limit) = (rng.below(stock.lots.size), 1 + rng.below(40))
    expect shortlists.sides[shortlist.left].choices(stock, lot, limit, [], edit budget, _ => true)
      == plain_choices(stock, lot, left).first_items(limit)
    expect shortlists.sides[shortlist.right].choices(stock, lot, limit, [], edit budget, _ => true)
      == plain_choices(stock, lot, right).first_items(limit)
  }
}
