// These tests run the real main on a simulated network, disk and clock.
import random
import tasks
import server/scenarios {
  checkpoint, close, power_loss, send_sigterm, set_disk_fault, start, write_bytes,
}
import ./model { Model, ModelPiece }
import ./protocol
import ./samples

with scenarios

const greeting = "OK pearl matching table; HELP lists the commands\n"

fn with_server(scenario: fn()) {
  scenarios.run(main, settings: ["--listen", "127.0.0.1:8090"], scenario)
}

// Sends a line on the named connection, which stays open. Returns the reply without the greeting,
// which is empty if there wasn't one.
fn send(connection: Str, line: Str) -> Text {
  reply = write_bytes(connection, "{line}\n", 10s).bytes().utf8_lossy()
  reply.trim_prefix(greeting).trim_end()
}

test "a pearl that was entered survives a power failure" {
  with_server(() => {
    expect send("before", "ADD P1 T1 10.4 round peacock good") == "OK added p1"
    power_loss()
    start([])
    expect send("after", "pearl p1") == "OK p1 t1 10.4 round peacock good loose"
  })
}

test "a first line that isn't a command closes the connection, and a later one doesn't" {
  with_server(() => {
    reply = write_bytes("stranger", "HELO\nADD p1 t1 10 round green good\n", 1s)
    expect reply.bytes() == "{greeting}ERR unknown no such command\n"
    expect reply.is_closed()

    expect send("grader", "PEARL p1") == "ERR missing there is no pearl p1"
    expect send("grader", "PAERL p1") == "ERR unknown no such command"
    expect not write_bytes("grader", "", 1s).is_closed()
  })
}

test "HELP lists the commands, and QUIT ends the connection" {
  with_server(() => {
    help = send("grader", "HELP")
    expect help.starts_with("  ADD pearl tray mm shape color luster\n")
    expect help.contains("\n  RENAME pearl new-name\n")
    expect help.contains("\n  BLEND 0|1|2|off\n") and help.contains(" blend=0..2 center=pearl\n")
    reply = write_bytes("grader", "QUIT\n", 1s)
    expect reply.bytes() == "BYE\n" and reply.is_closed()
  })
}

test "a line that's too long ends the connection" {
  with_server(() => {
    expect send("grader", "x".repeat(2_000)) == "BYE the line is too long"
  })
}

test "when two graders enter the same pearl at once, only one succeeds" {
  with_server(() => {
    replies = simulate(only: [], () => {
      tasks.map_index(2, i => send("grader-{i}", "ADD p1 t{i} 10 round green good"))
    })

    expect replies.sorted() == ["ERR exists there is already a pearl p1", "OK added p1"]
  })
}

test "a change that can't be saved isn't seen by later reads" {
  with_server(() => {
    expect send("writer", "ADD p1 t1 10 round green good") == "OK added p1"
    set_disk_fault(:full)
    expect send("writer", "ADD p2 t1 10 round green good").starts_with("ERR down ")
    expect send("reader", "PEARL p2").starts_with("ERR missing ")
  })
}

test "a shutdown doesn't wait for an idle grader" {
  with_server(() => {
    expect send("grader", "PEARL p1").starts_with("ERR missing ")
    since = checkpoint()
    send_sigterm()
    expect since.exit_codes() == [0]
    expect checkpoint().at - since.at < 1000
  })
}

test "graders who compose at once never get the same pearl" {
  with_server(() => {
    for i in 0..5 {
      expect send("owner", "ADD p{i} t1 10 round green good") == "OK added p{i}"
    }

    replies = simulate(only: [], () => {
      tasks.map_index(3, i => send("grader-{i}", "PAIR pair{i} tolerance=0 shape=round"))
    })

    expect replies.count(reply => reply.starts_with("ERR nomatch ")) == 1
    for i in 0..4 { expect replies.count(reply => reply.contains(" p{i} ")) == 1 }
  })
}

fn send_all(connection: Str, lines: [Text]) {
  for line in lines { expect not send(connection, line).starts_with("ERR") }
}

test "a CONFIRM that's sent along with a refused PAIR doesn't confirm the piece before" {
  with_server(() => {
    send_all("grader", samples.moana)
    expect send("grader", "PAIR ears tolerance=0 shape=drop\nCONFIRM")
      == "ERR nomatch found no match among the loose pearls\nERR mode INSPECT a piece first"
    expect send("grader", "PIECES").starts_with("  moana draft ")

    send_all("grader", ["INSPECT moana"])
    expect send("grader", "CONFIRM").contains("\nOK moana confirmed ")
  })
}

test "a refused STRAND, PAIR or INSPECT ends just that inspection, and no other refusal does" {
  (line, code, ends_inspection) = each(
    ("INSPECT moanna", "missing", true),
    ("INSPECT", "bad", true),
    ("pair ears tolerance=0 shape=rond", "bad", true),
    (samples.open_moana, "exists", true),
    ("PIAR ears", "unknown", false),
    ("PIN zz", "missing", false),
  )
  with_server(() => {
    send_all("grader", samples.moana + ["PIN a"])
    shown = send("other", "INSPECT moana")
    expect shown.contains(" C a t1 16.0 round peacock excellent pinned\n")

    expect send("grader", line).starts_with("ERR {code} ")
    if ends_inspection {
      expect send("grader", "DISCARD") == "ERR mode INSPECT a piece first"
    } else {
      expect send("grader", "SHOW") == shown
    }

    expect send("other", "SHOW") == shown
    expect send("grader", "INSPECT moana") == shown
  })
}

fn open_a_pair(connection: Str) {
  for id in ["a", "b"] {
    expect send(connection, "ADD {id} t1 10 drop blue good") == "OK added {id}"
  }

  expect send(connection, "PAIR hina tolerance=0 shape=drop").contains("\nOK hina draft ")
}

test "however a command is mistyped, only a STRAND, PAIR or INSPECT ends the inspection" {
  verbs =
    protocol.help().map(row => Text(row.cut(' ').0)).filter(word => word == word.upper_ascii())
  expect verbs.has("STRAND") and verbs.has("CONFIRM")
  with_server(() => {
    open_a_pair("grader")
    for verb in verbs + ["PAIRS", "INSPECT,", ""] {
      for line in ["{verb} ?", " \t{verb.lower_ascii()}\thina é", "{verb} ? PAIR INSPECT\r"] {
        shown = send("grader", "INSPECT hina")
        expect send("grader", line).starts_with("ERR ")
        if ["STRAND", "PAIR", "INSPECT"].has(verb) {
          for next in ["SHOW", "CONFIRM", "DISCARD", "PIN a", "REJECT a b"] {
            expect (line, send("grader", next).starts_with("ERR mode ")) == (line, true)
          }
        } else {
          expect (line, send("grader", "SHOW")) == (line, shown)
        }
      }
    }
  })
}

test "when one grader confirms as another discards, only one succeeds" {
  with_server(() => {
    open_a_pair("first")
    _ = send("second", "INSPECT hina")
    (confirmed, discarded) = simulate(only: [], () => {
      tasks.all(() => send("first", "CONFIRM"), () => send("second", "DISCARD"))
    })

    if discarded == "OK discarded hina" {
      expect confirmed.starts_with("ERR missing ") and send("first", "PEARL a").ends_with(" loose")
    } else {
      expect discarded.starts_with("ERR final ") and send("first", "PICK hina") == confirmed
    }
  })
}

test "whatever fails, a picking list is only issued for a piece that stays confirmed" {
  with_server(() => {
    open_a_pair("grader")
    reply = simulate(() => send("grader", "CONFIRM"))

    reprint = send("reader", "PICK hina")

    // A server that's stopped just then says goodbye after the list.
    list = reply.trim_suffix("\nBYE the server is stopping")
    if list.contains("tray t1") { expect reprint == list }
    expect reprint.contains("tray t1: 2 pearls") or reprint.starts_with("ERR draft ")
    expect send("reader", "PEARL a").ends_with(" in hina")
  })
}

test "whatever fails, a rejection and its repair are saved together or not at all" {
  with_server(() => {
    open_a_pair("grader")
    expect send("grader", "ADD c t2 10 drop blue good") == "OK added c"
    reply = simulate(() => send("grader", "REJECT a b"))

    // If the grader was cut off, the REJECT may still be on its way to the disk. This waits for it.
    expect send("reader", "ADD later t3 20 oval gray dull") == "OK added later"
    is_repaired = send("reader", "PEARL c").ends_with(" in hina")
    if reply.contains("OK hina draft ") { expect is_repaired }

    // Without c, there's only a pair to be had if the rejection wasn't saved.
    for line in ["INSPECT hina", "DISCARD", "REMOVE c"] {
      expect not send("reader", line).starts_with("ERR")
    }

    pair = send("reader", "PAIR hina tolerance=0 shape=drop")
    expect pair.starts_with(if is_repaired { "ERR nomatch " } else { "  L1 " })
  })
}

test "when one grader rejects two pearls as another pairs them, only one succeeds" {
  with_server(() => {
    for id in ["a", "b"] {
      expect send("owner", "ADD {id} t1 10 drop blue good") == "OK added {id}"
    }

    (rejected, paired) = simulate(only: [], () => {
      tasks.all(
        () => send("first", "REJECT a b"),
        () => send("second", "PAIR hina tolerance=0 shape=drop"),
      )
    })

    if rejected.starts_with("OK ") {
      expect paired.starts_with("ERR nomatch ")
    } else {
      expect rejected.starts_with("ERR mode ") and paired.contains("\nOK hina draft ")
    }
  })
}

test "when one grader confirms as another repairs, what's confirmed is what was shown" {
  with_server(() => {
    open_a_pair("first")
    for line in ["ADD c t2 10 drop blue good", "INSPECT hina"] { _ = send("second", line) }
    (confirmed, pinned) = simulate(only: [], () => {
      tasks.all(() => send("first", "CONFIRM"), () => send("second", "PIN c L1"))
    })

    if pinned.starts_with("ERR final ") {
      expect confirmed.starts_with("  tray t1: 2 pearls\n")
        and send("first", "PICK hina") == confirmed
    } else {
      expect pinned.starts_with("  L1 c ") and confirmed.starts_with("ERR changed ")
    }
  })
}

test "when one grader confirms as another rejects with no spare, only one succeeds" {
  with_server(() => {
    open_a_pair("first")
    send_all("second", ["INSPECT hina"])
    (confirmed, rejected) = simulate(only: [], () => {
      tasks.all(() => send("first", "CONFIRM"), () => send("second", "REJECT a b"))
    })

    if rejected.starts_with("ERR final ") {
      expect confirmed.contains("\nOK hina confirmed ")
    } else {
      expect rejected.ends_with("; still to part: a b") and confirmed.starts_with("ERR rejected ")
    }
  })
}

test "a draft, its pins and its rejections survive a power failure" {
  with_server(() => {
    open_a_pair("before")
    for line in ["ADD c t2 10 drop blue good", "PIN a", "REJECT a b"] { _ = send("before", line) }
    shown = send("before", "SHOW")
    expect shown.contains(" pinned\n") and shown.contains(" c t2 ")

    power_loss()
    start([])
    expect send("after", "INSPECT hina") == shown
    expect send("after", "REJECT a c") == "OK hina draft pair: 10.0 and 10.0 mm; still to part: a c"
  })
}

test "a rejection with no repair stops every grader's CONFIRM, and survives a power failure" {
  summary = "ears draft pair: 10.0 and 10.0 mm; still to part: x y"
  refusal = "ERR rejected x and y are still side by side"
  with_server(() => {
    send_all("first", samples.ears)
    send_all("second", ["INSPECT ears"])
    expect send("first", "REJECT y x") == "OK {summary}"
    expect send("second", "CONFIRM") == refusal

    power_loss()
    start([])
    expect send("after", "PIECES") == "  {summary}\nOK 1 piece"
    send_all("after", ["INSPECT ears"])
    expect send("after", "CONFIRM") == refusal
  })
}

test "only a different blend is a change for other graders, and it survives a power failure" {
  with_server(() => {
    send_all("first", samples.blended)
    send_all("second", ["INSPECT s"])
    send_all("first", ["BLEND 1"])
    send_all("second", ["PIN c"])
    send_all("first", ["BLEND 2"])
    expect send("second", "CONFIRM").starts_with("ERR changed ")

    power_loss()
    start([])
    shown = send("after", "INSPECT s")
    expect shown.contains("  C c t1 20.0 round peacock good pinned\n")
    expect shown.ends_with("\nOK {samples.lagoon_summary}, blend 2")
    expect send("after", "PIN y1 L2").starts_with("ERR nomatch ")
  })
}

test "when one grader tightens a blend as another pins a pearl outside it, only one succeeds" {
  with_server(() => {
    send_all("first", samples.blended + ["BLEND 2"])
    send_all("second", ["INSPECT s"])
    (tightened, pinned) = simulate(only: [], () => {
      tasks.all(() => send("first", "BLEND 1"), () => send("second", "PIN b1 L2"))
    })

    shown = send("reader", "INSPECT s")
    if tightened.starts_with("OK ") {
      expect pinned.starts_with("ERR changed ")
      expect shown.ends_with(", blend 1") and not shown.contains(" blue ")
    } else {
      expect tightened.starts_with("ERR changed ")
      expect shown.ends_with(", blend 2") and shown.starts_with("  L2 b1 ")
    }
  })
}

test "when two graders name the same center at once, only one gets it" {
  with_server(() => {
    send_all("owner", samples.lagoon)
    replies = simulate(only: [], () => {
      tasks.map_index(2, i => {
        send("grader-{i}", "STRAND s{i} length=100 taper=2 tolerance=0 shape=round center=c")
      })
    })

    expect replies.count(reply => reply.contains("  C c ")) == 1
    expect replies.count(reply => reply.starts_with("ERR held c is in ")) == 1
  })
}

test "new names, and the pins and rejections under them, survive a power failure" {
  with_server(() => {
    send_all("before", samples.bags + [samples.open_bags, "RENAME c queen", "RENAME x c"])
    power_loss()
    start([])
    expect send("after", "INSPECT s").contains("  C queen t1 20.0 round peacock good pinned\n")
    expect send("after", "PEARL c") == "OK c t1 10.0 drop gray fair loose"
    send_all("after", ["DISCARD"])
    expect send("after", "PEARL queen") == "OK queen t1 20.0 round peacock good loose"
    expect send("after", "PEARLS").ends_with("\nOK 6 pearls")

    send_all("after", ["REJECT queen g1", "RENAME queen k"])
    power_loss()
    start([])
    expect send("later", "{samples.open_lagoon} center=k").starts_with("ERR nomatch ")
  })
}

test "the names of removed pearls with rejections are still kept after a power failure" {
  with_server(() => {
    send_all("before", samples.bags + ["REJECT c g1", "REMOVE g1", "REMOVE c"])
    power_loss()
    start([])
    for id in ["g1", "c"] {
      expect send("after", "RENAME x {id}").starts_with("ERR exists ")
    }

    send_all("after", samples.bags[..2])
    expect send("after", samples.open_bags).starts_with("ERR nomatch ")
  })
}

test "when graders want the same name at once, only one gets it" {
  with_server(() => {
    send_all("grader-0", samples.bags + [samples.open_bags])
    lines = ["RENAME c queen", "RENAME x queen", "ADD queen t3 9.0 oval blue dull"]
    replies = simulate(only: [], () => tasks.map_index(3, i => send("grader-{i}", lines[i])))

    expect replies.count(reply => reply.starts_with("ERR exists ")) == 2
    winner = replies.find_where(reply => reply.starts_with("OK ")) else panic("one is accepted")
    expect send("reader", "PEARL queen")
      .starts_with(["OK queen t1 20.0", "OK queen t1 10.0", "OK queen t3"][winner])
    expect send("reader", "PEARLS")
      .ends_with(if winner == 2 { "OK 7 pearls" } else { "OK 6 pearls" })
  })
}

test "when one grader confirms as another renames, the picking list has the names that were shown" {
  with_server(() => {
    open_a_pair("first")
    send_all("second", ["INSPECT hina"])
    (confirmed, renamed) = simulate(only: [], () => {
      tasks.all(() => send("first", "CONFIRM"), () => send("second", "RENAME a z"))
    })

    if renamed.starts_with("ERR final ") {
      expect confirmed.contains("    a L1 ") and send("first", "PICK hina") == confirmed
    } else {
      expect renamed == "OK renamed a to z" and confirmed.starts_with("ERR changed ")
    }
  })
}

test "when one grader rejects two pearls as another moves their names, it lands on those or none" {
  with_server(() => {
    send_all("first", samples.bags + [samples.open_bags])
    send_all("second", ["INSPECT s"])
    (rejected, _) = simulate(only: [], () => {
      tasks.all(
        () => send("first", "REJECT c g1"),
        () => send_all("second", ["RENAME g1 g7", "RENAME x g1"]),
      )
    })

    shown = send("reader", "INSPECT s")
    if rejected.starts_with("ERR changed ") {
      expect shown.ends_with(", blend 1")
      send_all("reader", ["REMOVE g1", "RENAME g7 g1"])
    } else {
      expect shown.ends_with("; still to part: g7 c")
    }
  })
}

test "whatever fails, a pearl, its place and its rejections are renamed together or not at all" {
  with_server(() => {
    send_all("grader", samples.ears + ["PIN x", "REJECT x y"])
    reply = simulate(() => send("grader", "RENAME x z"))

    // If the grader was cut off, the RENAME may still be on its way to the disk. This waits for it.
    expect send("reader", "ADD later t3 20 oval gray dull") == "OK added later"
    id = if send("reader", "PEARL x").starts_with("ERR missing ") { "z" } else { "x" }
    if reply.contains("OK renamed ") { expect id == "z" }

    expect send("reader", "PEARLS t1").ends_with("\nOK 2 pearls")
    expect send("reader", "PEARL {id}") == "OK {id} t1 10.0 drop green good in ears"
    shown = send("reader", "INSPECT ears")
    expect shown.starts_with("  L1 {id} t1 10.0 drop green good pinned\n")
    expect shown.ends_with("; still to part: {id} y")
  })
}

// Returns a piece as a grader is shown it.
fn inspect(name: Str) -> ModelPiece? {
  reply = send("observer", "INSPECT {name}")
  if reply.starts_with("ERR missing ") { return none }
  var piece = ModelPiece { ids: [], is_confirmed: reply.contains("OK {name} confirmed ") }
  if reply.cut_text(" mm long, blend ").1 is some(rest) { piece.blend = rest[..1].to_int() }
  for row in reply.lines().filter(line => line.starts_with("  ")) {
    id = row.words().list()[1]
    piece.ids.push(id)
    if row.ends_with(" pinned") { piece.pins.add(id) }
  }

  piece
}

// If the line is a piece's summary, it has to end with the neighbors that are still to part.
fn expect_to_name_unparted(table: Model, line: Str) {
  [name, "draft" | "confirmed", ..] = line.trim_prefix("OK").words().list() else return
  to_part = table.to_part(table.pieces[name])
  (_, ending) = line.cut_text("; still to part: ")
  expect (ending is none) == to_part.is_empty() and (ending else "") == to_part.join(", ")
}

// Has the server and the model take the same action, and returns the reply's "OK" or its code.
fn act_on_both(edit table: Model, grader: Str, action: model.Action) -> Text {
  last_line = send(grader, action.line()).lines().last() else ""
  order = table.act(grader, action) catch refused {
    expect (action.line(), last_line.cut_text(" {refused.code} ").0) == (action.line(), "ERR")
    return refused.code
  }

  expect (action.line(), last_line.cut(' ').0) == (action.line(), "OK")
  if order is some(wanted) {
    table.arrange(grader, wanted, inspect(wanted.name)?.ids else [])
  }

  expect_to_name_unparted(table, last_line)
  "OK"
}

fn expect_to_agree(table: Model) {
  for name in model.piece_names { expect inspect(name) == table.pieces.get(name) }
  for row in send("observer", "PIECES").lines().filter(line => line.starts_with("  ")) {
    expect_to_name_unparted(table, row)
  }

  rows = table.pearls.keys().sorted().map(id => {
    whereabouts: Text = if table.holder_of(id) is some(name) { "in {name}" } else { "loose" }
    "  {id} t1 20.0 round {table.color_of(id)} good {whereabouts}\n"
  })

  expect send("observer", "PEARLS").cut_text("OK ").0 == rows.join("")
}

test "two graders get the answers that a plain model gives, between power failures" {
  set_time_limit(120s)
  seed = each(0..12)
  with_server(() => {
    var table = Model {}, rng = random.new(u64(seed)), outcomes = Map<Text, Int>()
    for id in model.ids { _ = act_on_both(edit table, "owner", :add(id)) }
    for step in 1..=120 {
      grader = ["ana", "ana", "teva"][rng.below(3)]
      outcomes.increment(act_on_both(edit table, grader, table.draw_action(grader, edit rng)))
      if step % 40 == 0 {
        power_loss()
        start([])
        for connection in ["ana", "teva", "observer"] { close(connection) }
        table.views.clear()
      }

      expect_to_agree(table)
    }

    expect (outcomes.get("OK") else 0) >= 20
  })
}

test "two graders who often rename pearls get the model's answers" {
  set_time_limit(120s)
  var outcomes = Set<Text>()
  for seed in 0..8 {
    with_server(() => {
      var table = Model {}, rng = random.new(u64(seed))
      for id in model.ids { _ = act_on_both(edit table, "owner", :add(id)) }
      for _ in 0..200 {
        grader = ["ana", "teva"][rng.below(2)]
        action = if rng.below(3) == 0 {
          table.draw_renaming(edit rng)
        } else {
          table.draw_action(grader, edit rng)
        }

        outcome = act_on_both(edit table, grader, action)
        if action is :rename(_, new_id) {
          is_in_draft = outcome == "OK" and table.holder_of(new_id) is not none
          outcomes.add(if is_in_draft { "draft" } else { outcome })
        }

        expect_to_agree(table)
      }
    })
  }

  expect outcomes.keys().sorted()
    == ["OK", "changed", "draft", "exists", "final", "missing", "mode"]
}

// These pearls are all alike, so a pair that's made again often looks just as it did.
test "a grader whose pair is remade behind their back gets the model's answers" {
  set_time_limit(120s)
  names = model.ids[..4]
  var outcomes = Set<Text>()
  for seed in 0..6 {
    with_server(() => {
      var table = Model {}, rng = random.new(u64(seed))
      for id in names[..3] { _ = act_on_both(edit table, "owner", :add(id)) }
      _ = act_on_both(edit table, "teva", :open("hina", 2, none, none))
      for round in 1..=30 {
        for grader in ["ana", "teva"] { _ = act_on_both(edit table, grader, :inspect("hina")) }
        shown = copy table.pieces.get("hina")
        _ = act_on_both(edit table, "teva", :discard)
        for _ in 0..rng.below(12) {
          (id, other) = (names[rng.below(4)], names[rng.below(4)])
          action: model.Action = match rng.below(8) {
            0 => :remove(id)
            1 | 2 => :add(id)
            else => :rename(id, other)
          }

          _ = act_on_both(edit table, "teva", action)
        }

        _ = act_on_both(edit table, "teva", :open("hina", 2, none, none))
        seen = shown else continue
        looks_alike = table.pieces.get("hina") == seen

        // Rejections are for good, so they're left for the last rounds.
        (id, other) = (seen.ids[0], names.filter(name => not seen.ids.has(name))[rng.below(2)])
        action: model.Action = if round > 25 { :reject(id, other) } else { :rename(id, other) }
        outcome = act_on_both(edit table, "ana", action)
        if looks_alike { outcomes.add(outcome) }
        expect_to_agree(table)
      }
    })
  }

  expect outcomes.has("changed") and outcomes.has("OK")
}

test "a grader who keeps working on one strand gets the model's answers to BLEND" {
  set_time_limit(120s)
  with_server(() => {
    var table = Model {}, rng = random.new(0), outcomes = Set<Text>()
    for id in model.ids { _ = act_on_both(edit table, "owner", :add(id)) }
    expect act_on_both(edit table, "ana", :open("moana", 5, "f", none)) == "OK"
    for _ in 0..1_600 {
      before = copy table.pieces["moana"].ids
      action: model.Action = if rng.below(4) == 0 {
        :unpin(before[rng.below(5)])
      } else {
        table.draw_action("ana", edit rng)
      }

      // Rejections are for good, so many of them would soon leave no repairs.
      is_rare_rejection = action is :reject(_, _) and rng.below(32) == 0
      if action is not :pin(_, _) | :unpin(_) | :blend(_) and not is_rare_rejection { continue }
      outcome = act_on_both(edit table, "ana", action)
      if action is :blend(_) {
        outcomes.add(if table.pieces["moana"].ids == before { outcome } else { "moved" })
      }

      expect_to_agree(table)
    }

    expect outcomes == Set.of(["OK", "moved", "pinned", "nomatch"].map(word => Text(word)))
  })
}
