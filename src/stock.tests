import ./samples

fn Stock.ids(self, lot: LotIndex) -> Text {
  @lots[lot].members.map(member => @pearls[member].id).join("+")
}

test "pearls with the same grades share a lot, and the best matches come first" {
  base = samples.pearl("a", 10)
  loose: List<Pearl> = [
    base,
    Pearl { ..base, id: "b" },
    Pearl { ..base, id: "bright", luster: :excellent },
    Pearl { ..base, id: "blue", color: :blue },
    Pearl { ..base, id: "unselected", luster: :dull },
    Pearl { ..base, id: "near", diameter: 10.2 },
    Pearl { ..base, id: "far", diameter: 10.3 },
  ]
  var stock = Stock(samples.brief(:pair), Pool { loose })
  [ten, near, far] = stock.shelves_between(10, 10.3) else panic("there are three diameters")
  expect stock.pearls.size == 6

  [same_size] = stock.matches(ten, ten)[..] else panic("with no blend, there's one coloring")
  expect same_size.best_first.map(found => "{stock.ids(found.left)} {stock.ids(found.right)}")
    == ["a+b a+b", "a+b bright", "bright a+b"]
  expect stock.matches(ten, near).map(matches => matches.best_first.size) == [2]
  expect stock.matches(ten, far).is_empty()
}
