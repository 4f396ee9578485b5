// Handles a line as talk.stet does, but without a disk. A refused command's draft is discarded.
fn send(edit state: State, line: Str) -> Text {
  var draft = copy state
  reply = respond(edit draft, line) catch refusal { return refusal.line().trim_end() }
  state = draft
  reply.text().trim_end()
}

fn respond(edit state: State, line: Str) -> Reply {
  match protocol.parse(line) {
    :query(query) => answer(state, query)
    :command(command) => run(edit state, command)
    :quit => panic("talk.stet handles QUIT")
  }
}

fn state_after(lines: [Str]) -> State {
  var state = State.new()
  for line in lines { expect not send(edit state, line).starts_with("ERR") }
  state
}

test "pearls are listed tray by tray, in the order that a person counts" {
  var state = state_after([
    "ADD p1 t10 9 drop blue fair",
    "ADD p10 t2 10.5 round green good",
    "ADD p9 t2 11 oval gray dull",
  ])
  expect send(edit state, "PEARLS") == """
      p9 t2 11.0 oval gray dull loose
      p10 t2 10.5 round green good loose
      p1 t10 9.0 drop blue fair loose
    OK 3 pearls
    """
  expect send(edit state, "PEARLS t10") == "  p1 t10 9.0 drop blue fair loose\nOK 1 pearl"
  expect send(edit state, "PEARLS t3") == "OK 0 pearls"
}

test "a pearl is regraded by removing it and entering it again" {
  var state = state_after(["ADD p1 t1 9 drop blue fair"])
  expect send(edit state, "ADD P1 t1 9.1 drop blue fair").starts_with("ERR exists ")
  expect send(edit state, "REMOVE p1") == "OK removed p1"
  expect send(edit state, "REMOVE p1").starts_with("ERR missing ")
  expect send(edit state, "ADD p1 t1 9.1 drop blue fair") == "OK added p1"
}

const open_strand = "STRAND moana length=100 taper=2 tolerance=0.2 shape=round size=21"

// Has the pearls for one strand of five, and a spare for each of its ranks.
fn small_harvest() -> State {
  state_after([
    "ADD a t1 21.0 round peacock good",
    "ADD a2 t1 21.3 round green good",
    "ADD b t2 20.0 round blue good",
    "ADD c t10 20.0 round blue good",
    "ADD b2 t2 20.1 round blue good",
    "ADD d t1 19.0 round gray good",
    "ADD e t2 19.0 round gray good",
    "ADD d2 t2 19.2 round gray good",
  ])
}

test "a proposed strand holds its pearls" {
  var state = small_harvest()
  expect send(edit state, open_strand) == """
      L2 d t1 19.0 round gray good
      L1 b t2 20.0 round blue good
      C a t1 21.0 round peacock good
      R1 c t10 20.0 round blue good
      R2 e t2 19.0 round gray good
    OK moana strand: 5 pearls, 19.0 to 21.0 mm, 99.0 mm long
    """
  expect send(edit state, "PEARL b") == "OK b t2 20.0 round blue good in moana"
  expect send(edit state, "REMOVE b") == "ERR held b is in moana"
  expect send(edit state, open_strand).starts_with("ERR exists ")
  expect send(edit state, "PAIR hina tolerance=0.2 shape=round").starts_with("ERR nomatch ")

  expect send(edit state, "ADD f t3 20.2 round blue fair") == "OK added f"
  expect send(edit state, "PAIR hina tolerance=0.2 shape=round").contains(" f t3 ")
  expect send(edit state, "PIECES").ends_with("\nOK 2 pieces")
}
