import random
import ./design { Blend, Brief, Tolerance, meets_blend }
import ./pearl { Color, Luster }
import ./piece
import ./samples
import ./stock { Pool }

fn diameters(design: Design, loose: [Pearl], blend: Blend = none) -> Text {
  var stock = Stock(design.brief, Pool { loose }, blend: blend)
  found = arrange(edit stock, [design]) else return "none"
  expect piece.meets(design, found.pearls) and meets_blend(found.pearls, blend)
  found.pearls.map(pearl => "{pearl.diameter}").join(" ")
}

test "the pearls nearest to an even taper are chosen" {
  loose = samples.pearls([204, 190, 200, 213, 187, 210, 204, 200, 190, 187])
  expect diameters(samples.five_places(), loose) == "19.0 20.0 21.0 20.0 19.0"
  expect diameters(samples.five_places(), loose[..4]) == "none"
  expect diameters(samples.five_places(), []) == "none"
}

test "a uniform strand begins with larger pearls if it would otherwise run out" {
  design = Design { brief: samples.brief(:strand(170, 0)), size: 10, ranks: 8 }
  loose = samples.pearls(List.filled(7, 104) + List.filled(10, 100))
  expect diameters(design, loose) == "{"10.0 ".repeat(5)}{"10.4 ".repeat(7)}{"10.0 ".repeat(4)}10.0"
}

test "a pearl isn't paired with itself" {
  expect diameters(samples.earrings(), samples.pearls([100])) == "none"
  expect diameters(samples.earrings(), samples.pearls([100, 104, 104])) == "10.4 10.4"
}

fn random_pearl(edit rng: random.Rng, id: Str, tenths: Int) -> Pearl {
  Pearl {
    ..samples.pearl(id, Mm.units(tenths)),
    color: Color.all[rng.below(3)],
    luster: Luster.all[1 + rng.below(3)],
  }
}

// Tries every order of every choice of pearls.
fn has_arrangement(
  design: Design,
  edit chosen: List<Pearl>,
  loose: [Pearl],
  blend: Blend = none,
) -> Bool {
  if not meets_blend(chosen, blend) { return false }
  if chosen.size == design.place_count() { return piece.meets(design, chosen) }
  for pearl in loose {
    if chosen.has(pearl) or not design.admits(pearl, chosen.size) { continue }
    chosen.push(pearl)
    if has_arrangement(design, edit chosen, loose, blend) { return true }
    _ = chosen.pop()
  }

  false
}

test "in a small harvest, a strand is found whenever there is one" {
  var possible = 0
  for seed in 0..300 {
    var rng = random.new(u64(seed))
    tolerance = Tolerance {
      size: Mm.units(rng.below(5)),
      color: rng.below(2),
      luster: rng.below(3),
    }

    brief = Brief { ..samples.brief(:strand(Mm.units(1000 + rng.below(200)), 0.4)), tolerance }
    design = Design { brief, size: 20.2, ranks: 2 }
    loose = List.filled_by(8, i => random_pearl(edit rng, "p{i}", 196 + rng.below(9)))

    var chosen = List<Pearl>()
    is_possible = has_arrangement(design, edit chosen, loose)
    expect (diameters(design, loose) != "none") == is_possible
    if is_possible { possible += 1 }
  }

  expect 75 < possible < 225
}

test "in a small harvest, a blended strand is found whenever there is one" {
  var possible = 0, spoiled_by_the_blend = 0
  for seed in 0..300 {
    var rng = random.new(u64(seed))
    tolerance = Tolerance { size: Mm.units(2 + rng.below(5)), color: rng.below(3), luster: 2 }
    brief = Brief { ..samples.brief(:strand(Mm.units(1000 + rng.below(200)), 0.4)), tolerance }
    (design, blend) = (Design { brief, size: 20.2, ranks: 2 }, rng.below(3))
    loose = List.filled_by(9, i => Pearl {
      ..random_pearl(edit rng, "p{i}", 196 + rng.below(9)),
      color: [Color.blue, :peacock, :peacock, :peacock, :green, :pistachio, :silver][rng.below(7)],
    })

    var chosen = List<Pearl>()
    is_possible = has_arrangement(design, edit chosen, loose, blend)
    expect (seed, diameters(design, loose, blend) != "none") == (seed, is_possible)
    if is_possible {
      possible += 1
    } else if diameters(design, loose) != "none" {
      spoiled_by_the_blend += 1
    }
  }

  expect possible > 75 and spoiled_by_the_blend > 50
}

test "a harvest with just the pearls for one long strand gives that strand" {
  set_time_limit(120s)
  for seed in 0..200 {
    var rng = random.new(u64(seed))
    taper = [0, 10, 30][rng.below(3)]
    design = Design {
      brief: samples.brief(:strand(Mm.units(120 * 41 - taper * 21), Mm.units(taper))),
      size: 12,
      ranks: 20,
    }

    sizes = List
      .filled_by(21, rank => design.ideal_diameter(20 - rank).units - 2 + rng.below(5))
      .sorted()
      .reversed()

    var loose: List<Pearl> = [random_pearl(edit rng, "c", sizes[0])]
    for rank in 1..=20 {
      left = random_pearl(edit rng, "l{rank}", sizes[rank])
      loose.append([left, Pearl { ..left, id: samples.name("r{rank}"), luster: :good }])
    }

    rng.shuffle(edit loose)
    expect (seed, diameters(design, loose) != "none") == (seed, true)
  }
}
