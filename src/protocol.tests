fn refusal_of(line: Str) -> Text {
  _ = parse(line) catch e { return "{e.code.name} {e.message}" }
  "accepted"
}

test "a pearl's grades are checked as they come in" {
  for (line, refusal) in [
    ("", "unknown no such command"),
    ("ADD p1", "bad usage: ADD pearl tray mm shape color luster"),
    ("ADD p1 t1 4 round green good", "accepted"),
    ("  add  P1\tT1 25.0 Round GREEN good ", "accepted"),
    ("ADD p1 t1 3.9 round green good", "bad a diameter is 4 to 25 mm"),
    ("ADD p1 t1 25.1 round green good", "bad a diameter is 4 to 25 mm"),
    ("ADD p1 t1 10.25 round green good", "bad write millimeters to one decimal place, as in 10.4"),
    ("ADD pé t1 10 round green good", "bad a name is 1 to 24 letters, digits, - or _"),
    ("ADD p1 t1 10 round green shiny", "bad luster is one of: dull fair good excellent"),
  ] {
    expect refusal_of(line) == refusal
  }
}

test "any bytes are either parsed or refused" (line: List<u8>) {
  _ = parse(line) catch _ { return }
}
