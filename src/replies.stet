// The wording of replies.
import ./pearl { Name, Pearl }
import ./piece { Piece }

// A reply is any number of rows, each indented, and then one line that begins with OK.
pub data Reply { rows: List<Text> = [], summary: Text }

pub fn Reply.text(self) -> Text {
  var text = ""
  for row in @rows { text.add("  {row}\n") }
  text + "OK {@summary}\n"
}

pub fn pearl_row(pearl: Pearl, holder: Name?) -> Text {
  whereabouts: Text = if holder is some(name) { "in {name}" } else { "loose" }
  "{pearl.id} {pearl.tray} {pearl.grades()} {whereabouts}"
}

pub fn piece_summary(name: Name, piece: Piece, to_part: [(Name, Name)]) -> Text {
  summary = "{name} {piece.status.name} {measurements(piece)}"
  if to_part.is_empty() { return summary }
  "{summary}; still to part: {to_part.map(((left, right)) => "{left} {right}").join(", ")}"
}

fn measurements(piece: Piece) -> Text {
  (end, other_end) = (piece.pearls[0].diameter, piece.pearls[piece.pearls.size - 1].diameter)
  if not piece.design.has_center() { return "pair: {end} and {other_end} mm" }

  center = piece.pearls[piece.design.left_place(0)].diameter
  sizes = "{min(end, other_end)} to {center} mm"
  blend: Text = if piece.blend is some(steps) { ", blend {steps}" } else { "" }
  "strand: {piece.pearls.size} pearls, {sizes}, {piece.length()} mm long{blend}"
}

// Has a row for each place, in stringing order.
pub fn whole_piece(name: Name, piece: Piece, to_part: [(Name, Name)]) -> Reply {
  rows = List.filled_by(piece.pearls.size, place => place_row(piece, place))
  Reply { rows, summary: piece_summary(name, piece, to_part) }
}

// Has a row for each place whose pearl or pin is different.
pub fn changed_places(name: Name, before: Piece, after: Piece, to_part: [(Name, Name)]) -> Reply {
  var rows = List<Text>()
  for place, was in before.pearls {
    if after.pearls[place] != was {
      rows.push("{place_row(after, place)} replaces {was.id}")
    } else if after.pinned.has(place) != before.pinned.has(place) {
      rows.push(place_row(after, place))
    }
  }

  Reply { rows, summary: piece_summary(name, after, to_part) }
}

fn place_row(piece: Piece, place: Int) -> Text {
  pearl = piece.pearls[place]
  pin = if piece.pinned.has(place) { " pinned" } else { "" }
  "{piece.design.label(place)} {pearl.id} {pearl.tray} {pearl.grades()}{pin}"
}

// Has a heading for each tray, and under it the pearls to take and the place where each goes.
pub fn picking_list(name: Name, piece: Piece) -> Reply {
  var rows = List<Text>()
  for visit in piece.tray_visits() {
    rows.push("tray {visit.tray}: {visit.places.size.with_noun("pearl", "pearls")}")
    for place in visit.places {
      pearl = piece.pearls[place]
      rows.push("  {pearl.id} {piece.design.label(place)} {pearl.grades()}")
    }
  }

  Reply { rows, summary: piece_summary(name, piece, to_part: []) }
}
