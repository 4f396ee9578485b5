import ./design { Design }
import ./samples

// A test's pearls are spread over these, which are in the order that they have to be listed.
type Tray = z | t1 | t2 | t10

test "a picking list has each tray once, with its own pearls under it" (trays: [Tray; 11]) {
  pearls = List.filled_by(11, place => Pearl {
    ..samples.pearl("p{10 - place}", 10),
    tray: samples.name(trays[place].name),
  })

  design = Design { brief: samples.brief(:strand(110, 0)), size: 10, ranks: 5 }
  piece = Piece.of(design, pearls) else panic("they're alike")

  labels = "R5 R4 R3 R2 R1 C L1 L2 L3 L4 L5".words().list()  // for p0 to p10
  var rows = List<Text>()
  for tray in Tray.all {
    count = trays.count(own => own == tray)
    if count == 0 { continue }
    rows.push("tray {tray.name}: {count} {if count == 1 { "pearl" } else { "pearls" }}")
    for number, label in labels {
      if trays[10 - number] == tray { rows.push("  p{number} {label} 10.0 round green good") }
    }
  }

  expect picking_list("moana", piece).rows == rows
}
