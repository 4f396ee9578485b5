// Pearls and designs for the tests of other modules.
import random
import ./design { Brief, Design, Form, Selection, Tolerance }
import ./pearl { Color, Diameter, Luster, Mm, Name, Pearl, Shape }

pub fn name(text: Str) -> Name { Name.of(text) else panic("{text} isn't a name") }

// A good round green pearl.
pub fn pearl(id: Str, diameter: Diameter) -> Pearl {
  Pearl { id: name(id), tray: "t1", diameter, shape: :round, color: :green, luster: :good }
}

// Such pearls, called p0, p1 and so on, with diameters in tenths of a millimeter.
pub fn pearls(tenths: [Int]) -> List<Pearl> {
  List.filled_by(tenths.size, i => pearl("p{i}", Mm.units(tenths[i])))
}

pub fn brief(form: Form) -> Brief {
  Brief {
    form,
    tolerance: Tolerance { size: 0.2, color: 0, luster: 1 },
    selection: Selection {
      shapes: copy Shape.all[..],
      colors: copy Color.all[..],
      min_luster: :fair,
    },
  }
}

// Its ideal diameters are 19, 20, 21, 20 and 19 mm.
pub fn five_places() -> Design { Design { brief: brief(:strand(100, 2)), size: 21, ranks: 2 } }

pub fn earrings() -> Design { Design { brief: brief(:pair), size: 10, ranks: 1 } }

// Round pearls of every color and luster, from 8 to 14 mm and mostly near the middle.
pub fn harvest(seed: u64, count: Size) -> List<Pearl> {
  var rng = random.new(seed), found = List<Pearl>()
  for i in 0..count {
    found.push(Pearl {
      ..pearl("p{i}", Mm.units(80 + rng.below(31) + rng.below(31))),
      tray: name("t{1 + rng.below(12)}"),
      color: Color.all[rng.below(Color.all.size)],
      luster: Luster.all[rng.below(Luster.all.size)],
    })
  }

  found
}
