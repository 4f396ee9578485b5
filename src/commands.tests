// Handles a line as talk.stet does, but without a disk. A refused command's draft is discarded.
fn send(edit state: State, line: Str) -> Text {
  var draft = copy state
  reply = respond(edit draft, line) catch refusal { return refusal.line().trim_end() }
  state = draft
  reply.text().trim_end()
}

fn respond(edit state: State, line: Str) -> Reply {
  match protocol.parse(line) {
    :query(query) => answer(state, query)
    :command(command) => run(edit state, command)
    :quit => panic("talk.stet handles QUIT")
  }
}

fn state_after(lines: [Str]) -> State {
  var state = State.new()
  for line in lines { expect not send(edit state, line).starts_with("ERR") }
  state
}

test "pearls are listed tray by tray, in the order that a person counts" {
  var state = state_after([
    "ADD p1 t10 9 drop blue fair",
    "ADD p10 t2 10.5 round green good",
    "ADD p9 t2 11 oval gray dull",
  ])
  expect send(edit state, "PEARLS") == """
      p9 t2 11.0 oval gray dull
      p10 t2 10.5 round green good
      p1 t10 9.0 drop blue fair
    OK 3 pearls
    """
  expect send(edit state, "PEARLS t10") == "  p1 t10 9.0 drop blue fair\nOK 1 pearl"
  expect send(edit state, "PEARLS t3") == "OK 0 pearls"
}

test "a pearl is regraded by removing it and entering it again" {
  var state = state_after(["ADD p1 t1 9 drop blue fair"])
  expect send(edit state, "ADD P1 t1 9.1 drop blue fair").starts_with("ERR exists ")
  expect send(edit state, "REMOVE p1") == "OK removed p1"
  expect send(edit state, "REMOVE p1").starts_with("ERR missing ")
  expect send(edit state, "ADD p1 t1 9.1 drop blue fair") == "OK added p1"
}
