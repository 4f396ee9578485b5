// Pearls and designs for the tests of other modules.
import random
import ./design { Brief, Design, Form, Selection, Tolerance }
import ./pearl { Color, Diameter, Luster, Mm, Name, Pearl, Shape }

pub fn name(text: Str) -> Name { Name.of(text) else panic("{text} isn't a name") }

// A good round green pearl.
pub fn pearl(id: Str, diameter: Diameter) -> Pearl {
  Pearl { id: name(id), tray: "t1", diameter, shape: :round, color: :green, luster: :good }
}

// Such pearls, called p0, p1 and so on, with diameters in tenths of a millimeter.
pub fn pearls(tenths: [Int]) -> List<Pearl> {
  List.filled_by(tenths.size, i => pearl("p{i}", Mm.units(tenths[i])))
}

pub fn brief(form: Form) -> Brief {
  Brief {
    form,
    tolerance: Tolerance { size: 0.2, color: 0, luster: 1 },
    selection: Selection {
      shapes: copy Shape.all[..],
      colors: copy Color.all[..],
      min_luster: :fair,
    },
  }
}

// Its ideal diameters are 19, 20, 21, 20 and 19 mm.
pub fn five_places() -> Design { Design { brief: brief(:strand(100, 2)), size: 21, ranks: 2 } }

pub fn earrings() -> Design { Design { brief: brief(:pair), size: 10, ranks: 1 } }

// Round pearls of every color and luster, from 8 to 14 mm and mostly near the middle.
pub fn harvest(seed: u64, count: Size) -> List<Pearl> {
  var rng = random.new(seed), found = List<Pearl>()
  for i in 0..count {
    found.push(Pearl {
      ..pearl("p{i}", Mm.units(80 + rng.below(31) + rng.below(31))),
      tray: name("t{1 + rng.below(12)}"),
      color: Color.all[rng.below(Color.all.size)],
      luster: Luster.all[rng.below(Luster.all.size)],
    })
  }

  found
}

// README.md's session as far as its STRAND, which strings g e b a c f h and leaves d loose.
pub const moana: List<Text> = [
  "ADD a t1 16.0 round peacock excellent",
  "ADD b t1 15.0 round green good",
  "ADD c t2 15.0 round green good",
  "ADD d t2 14.9 round green good",
  "ADD e t1 14.3 round blue good",
  "ADD f t2 14.4 round blue good",
  "ADD g t3 13.5 round gray good",
  "ADD h t3 13.5 round gray good",
  open_moana,
]

pub const open_moana = "STRAND moana length=100 taper=2.5 tolerance=0.2 shape=round size=16"

// Two drops with no spare, proposed as earrings with x at L1 and y at R1.
pub const ears: List<Text> = [
  "ADD x t1 10.0 drop green good",
  "ADD y t1 10.0 drop green good",
  open_ears,
]

pub const open_ears = "PAIR ears tolerance=0 shape=drop"

// Eleven pearls for a strand of five. Only the greens and pistachios blend by single steps from c.
pub const lagoon: List<Text> = [
  "ADD c t1 20.0 round peacock good",
  "ADD g1 t1 19.0 round green good",
  "ADD g2 t1 19.0 round green good",
  "ADD o1 t1 19.0 round gold good",
  "ADD o2 t1 19.0 round gold good",
  "ADD p1 t1 18.0 round pistachio good",
  "ADD p2 t1 18.0 round pistachio good",
  "ADD b1 t1 18.0 round blue good",
  "ADD b2 t1 18.0 round blue good",
  "ADD y1 t1 18.0 round gray good",
  "ADD y2 t1 18.0 round gray good",
]

pub const open_lagoon = "STRAND s length=100 taper=2 tolerance=0 shape=round"
pub const lagoon_summary = "s draft strand: 5 pearls, 18.0 to 20.0 mm, 94.0 mm long"
pub const blended: List<Text> = lagoon + ["{open_lagoon} center=c blend=1"]

// Six pearls, of which `open_bags` strings all but x, with c pinned at C.
pub const bags: List<Text> = [
  "ADD c t1 20.0 round peacock good",
  "ADD g1 t1 19.0 round green good",
  "ADD g2 t2 19.0 round green good",
  "ADD p1 t1 18.0 round pistachio good",
  "ADD p2 t2 18.0 round pistachio good",
  "ADD x t1 10.0 drop gray fair",
]

pub const open_bags = "{open_lagoon} center=c blend=1"
