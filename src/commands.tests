import ./samples { bags, blended, lagoon, lagoon_summary, open_bags, open_lagoon }

// A State with two graders at it, and no disk.
type Bench { state: State = State.new(), sessions: [Session; 2] = [Session(), Session()] }

fn Bench.send(edit self, line: Str) -> Text { @send_as(0, line) }
fn Bench.send_as_other(edit self, line: Str) -> Text { @send_as(1, line) }

// Handles a line as talk.stet does.
fn Bench.send_as(edit self, grader: Int, line: Str) -> Text {
  if protocol.asks_for_a_piece(line) { @sessions[grader].leave() }
  var draft = copy @state, session = copy @sessions[grader]
  reply = {
    match protocol.parse(line) {
      :query(query) => answer(draft, edit session, query)
      :command(command) => run(edit draft, edit session, command)
      :quit => panic("talk.stet handles QUIT")
    }
  } catch refusal {
    return refusal.line().trim_end()
  }

  @state = draft
  @sessions[grader] = session
  reply.text().trim_end()
}

fn bench_after(lines: [Text]) -> Bench {
  var bench = Bench {}
  for line in lines { expect not bench.send(line).starts_with("ERR") }
  bench
}

test "pearls are listed tray by tray, in the order that a person counts" {
  var bench = bench_after([
    "ADD p1 t10 9 drop blue fair",
    "ADD p10 t2 10.5 round green good",
    "ADD p9 t2 11 oval gray dull",
  ])
  expect bench.send("PEARLS") == """
      p9 t2 11.0 oval gray dull loose
      p10 t2 10.5 round green good loose
      p1 t10 9.0 drop blue fair loose
    OK 3 pearls
    """
  expect bench.send("PEARLS t10") == "  p1 t10 9.0 drop blue fair loose\nOK 1 pearl"
  expect bench.send("PEARLS t3") == "OK 0 pearls"
}

test "a pearl is regraded by removing it and entering it again" {
  var bench = bench_after(["ADD p1 t1 9 drop blue fair"])
  expect bench.send("ADD P1 t1 9.1 drop blue fair").starts_with("ERR exists ")
  expect bench.send("REMOVE p1") == "OK removed p1"
  expect bench.send("REMOVE p1").starts_with("ERR missing ")
  expect bench.send("ADD p1 t1 9.1 drop blue fair") == "OK added p1"
}

const open_strand = "STRAND moana length=100 taper=2 tolerance=0.2 shape=round size=21"

// Has the pearls for one strand of five, and a spare for each of its ranks.
fn small_harvest() -> Bench {
  bench_after([
    "ADD a t1 21.0 round peacock good",
    "ADD a2 t1 21.3 round green good",
    "ADD b t2 20.0 round blue good",
    "ADD c t10 20.0 round blue good",
    "ADD b2 t2 20.1 round blue good",
    "ADD d t1 19.0 round gray good",
    "ADD e t2 19.0 round gray good",
    "ADD d2 t2 19.2 round gray good",
  ])
}

test "a proposed strand holds its pearls" {
  var bench = small_harvest()
  expect bench.send(open_strand) == """
      L2 d t1 19.0 round gray good
      L1 b t2 20.0 round blue good
      C a t1 21.0 round peacock good
      R1 c t10 20.0 round blue good
      R2 e t2 19.0 round gray good
    OK moana draft strand: 5 pearls, 19.0 to 21.0 mm, 99.0 mm long
    """
  expect bench.send("PEARL b") == "OK b t2 20.0 round blue good in moana"
  expect bench.send("REMOVE b") == "ERR held b is in moana"
  expect bench.send(open_strand).starts_with("ERR exists ")
  expect bench.send("PAIR hina tolerance=0.2 shape=round").starts_with("ERR nomatch ")

  expect bench.send("ADD f t3 20.2 round blue fair") == "OK added f"
  expect bench.send("PAIR hina tolerance=0.2 shape=round").contains(" f t3 ")
  expect bench.send("PIECES").ends_with("\nOK 2 pieces")
}

test "a draft can be left, inspected again and discarded, which frees its pearls" {
  var bench = small_harvest()
  for line in ["SHOW", "LEAVE", "DISCARD"] {
    expect bench.send(line) == "ERR mode INSPECT a piece first"
  }

  proposal = bench.send(open_strand)
  expect bench.send("SHOW") == proposal
  expect bench.send("LEAVE") == "OK left moana"
  expect bench.send("DISCARD").starts_with("ERR mode ")
  expect bench.send("INSPECT hina").starts_with("ERR missing ")
  expect bench.send("INSPECT moana") == proposal
  expect bench.send("DISCARD") == "OK discarded moana"
  expect bench.send("SHOW").starts_with("ERR mode ")
  expect bench.send("REMOVE b") == "OK removed b"
}

test "a grader can't discard a different piece that has taken the name" {
  var bench = small_harvest()
  _ = bench.send(open_strand)
  _ = bench.send_as_other("INSPECT moana")
  expect bench.send("DISCARD") == "OK discarded moana"
  expect bench.send_as_other("DISCARD").starts_with("ERR missing ")

  pair = bench.send("PAIR moana tolerance=0 shape=round")
  expect bench.send_as_other("DISCARD").starts_with("ERR changed ")
  expect bench.send_as_other("SHOW") == pair
  expect bench.send_as_other("DISCARD") == "OK discarded moana"
}

test "confirming gives a picking list, tray by tray, and is final" {
  var bench = small_harvest()
  _ = bench.send(open_strand)
  _ = bench.send_as_other("INSPECT moana")
  expect bench.send("PICK moana") == "ERR draft CONFIRM moana first"

  list = bench.send("CONFIRM")
  expect list == """
      tray t1: 2 pearls
        a C 21.0 round peacock good
        d L2 19.0 round gray good
      tray t2: 2 pearls
        b L1 20.0 round blue good
        e R2 19.0 round gray good
      tray t10: 1 pearl
        c R1 20.0 round blue good
    OK moana confirmed strand: 5 pearls, 19.0 to 21.0 mm, 99.0 mm long
    """
  expect bench.send("PICK moana") == list
  expect bench.send("REMOVE a").starts_with("ERR held ")
  for line in ["CONFIRM", "DISCARD"] { expect bench.send_as_other(line).starts_with("ERR final ") }
}

test "a favorite is pinned where it is, or brought in from its tray or another place" {
  var bench = small_harvest()
  _ = bench.send(open_strand)
  expect bench.send("PIN a").starts_with("  C a t1 21.0 round peacock good pinned\nOK moana ")
  expect bench.send("PIN a c").starts_with("OK moana ")
  expect bench.send("PIN d2 r2") == """
      R2 d2 t2 19.2 round gray good pinned replaces e
    OK moana draft strand: 5 pearls, 19.0 to 21.0 mm, 99.2 mm long
    """
  expect bench.send("PEARL e").ends_with(" loose")
  expect bench.send("PIN b R1") == """
      L1 c t10 20.0 round blue good replaces b
      R1 b t2 20.0 round blue good pinned replaces c
    OK moana draft strand: 5 pearls, 19.0 to 21.0 mm, 99.2 mm long
    """

  expect bench.send("PIN a2 C") == "ERR pinned a is pinned at C"
  expect bench.send("PIN b L1") == "ERR pinned b is pinned at R1"
  expect bench.send("UNPIN a").starts_with("  C a t1 21.0 round peacock good\nOK moana ")
  expect bench.send("PIN a2 C").contains(" pinned replaces a\n")
}

test "a pin that can't be honored is refused, and changes nothing" {
  var bench = small_harvest()
  for line in ["ADD drop t1 20 drop blue good", "ADD gold t1 20 round gold good"] {
    _ = bench.send(line)
  }

  for id in ["x", "y"] { _ = bench.send("ADD {id} t1 10 round blue good") }
  _ = bench.send("PAIR hina tolerance=0 shape=round size=10")
  proposal = bench.send(open_strand)

  expect bench.send("PIN b2") == "ERR missing b2 isn't in this piece"
  expect bench.send("UNPIN b2") == "ERR missing b2 isn't in this piece"
  expect bench.send("PIN b2 L3") == "ERR missing this piece has no such place"
  expect bench.send("PIN nobody L1") == "ERR missing there is no pearl nobody"
  expect bench.send("PIN x L1") == "ERR held x is in hina"
  expect bench.send("PIN b2 C") == "ERR unfit b2 is 20.1 mm, and C takes 20.5 to 21.5"
  expect bench.send("PIN drop L1").starts_with("ERR unfit ")
  expect bench.send("PIN gold L1").starts_with("ERR nomatch ")
  expect bench.send("SHOW") == proposal
}

test "a grader can't confirm a strand that another has changed, until they've seen it" {
  var bench = small_harvest()
  _ = bench.send(open_strand)
  _ = bench.send_as_other("INSPECT moana")
  _ = bench.send_as_other("PIN a2 C")
  expect bench.send("CONFIRM") == "ERR changed another grader has changed moana, so SHOW it again"
  _ = bench.send("SHOW")
  expect bench.send("CONFIRM").contains(" a2 C ")
}

test "a rejection repairs the strand around its pins, and outlasts it" {
  var bench = small_harvest()
  _ = bench.send(open_strand)
  _ = bench.send("PIN b")
  expect bench.send("REJECT b a") == """
      C a2 t1 21.3 round green good replaces a
    OK moana draft strand: 5 pearls, 19.0 to 21.3 mm, 99.3 mm long
    """
  expect bench.send("PIN a C").starts_with("ERR nomatch ")

  for line in ["DISCARD", "REMOVE a2", "REMOVE a", "ADD a t1 21.0 round peacock good"] {
    expect bench.send(line).starts_with("OK ")
  }

  proposal = bench.send(open_strand)
  expect proposal.contains(" C a ") and not proposal.contains(" b ")
}

test "a rejection that can't be honored is refused, and changes nothing" {
  var bench = small_harvest()
  _ = bench.send(open_strand)
  for line in ["PIN a", "PIN b", "REMOVE d2", "PIN c"] { _ = bench.send(line) }
  expect bench.send("REJECT a A") == "ERR bad usage: REJECT pearl other-pearl"
  expect bench.send("REJECT a nobody") == "ERR missing there is no pearl nobody"
  expect bench.send("REJECT a b") == "ERR pinned a and b are both pinned"
  expect bench.send_as_other("REJECT b d").starts_with("ERR mode ")
  expect bench.send_as_other("REJECT e b") == "OK e and b are apart, and will stay apart"
  expect bench.send("CONFIRM").contains(" d L2 ")
  expect bench.send("REJECT b d").starts_with("ERR final ")
}

test "earrings that were rejected aren't paired again" {
  var bench = bench_after(["ADD a t1 9 drop blue good", "ADD b t1 9 drop blue good"])
  expect bench.send("REJECT b a").starts_with("OK ")
  expect bench.send("PAIR hina tolerance=0.1 shape=drop").starts_with("ERR nomatch ")
  _ = bench.send("ADD c t1 9.1 drop blue good")
  expect bench.send("PAIR hina tolerance=0.1 shape=drop").contains(" c t1 ")
}

const ears_to_part = "ears draft pair: 10.0 and 10.0 mm; still to part: x y"

test "a rejection counts even when there's no spare" {
  var bench = bench_after(samples.ears)
  expect bench.send("REJECT x y") == "OK {ears_to_part}"
  expect bench.send("CONFIRM") == "ERR rejected x and y are still side by side"
  expect bench.send("DISCARD") == "OK discarded ears"
  expect bench.send(samples.open_ears).starts_with("ERR nomatch ")
}

test "a spare that's entered later is only used when the REJECT is repeated" {
  var bench = bench_after(samples.ears + ["REJECT x y", "PIN x", "ADD z t1 10.0 drop green good"])
  expect bench.send("SHOW") == """
      L1 x t1 10.0 drop green good pinned
      R1 y t1 10.0 drop green good
    OK {ears_to_part}
    """
  for line in ["UNPIN x", "PIN x L1"] {
    expect bench.send(line).lines()[1..] == ["OK {ears_to_part}"]
  }

  expect bench.send("REJECT z y") == "OK z and y are apart, and will stay apart"
  expect bench.send("LEAVE") == "OK left ears"
  expect bench.send("INSPECT ears").ends_with(ears_to_part)
  expect bench.send("REJECT x y") == """
      R1 z t1 10.0 drop green good replaces y
    OK ears draft pair: 10.0 and 10.0 mm
    """
  expect bench.send("CONFIRM").contains("\nOK ears confirmed ")
}

test "a repair parts all of a draft's rejected neighbors, or moves nothing" {
  var bench = bench_after(samples.moana)
  summary = "OK moana draft strand: 7 pearls, 13.5 to 16.0 mm, 101.7 mm long"
  expect bench.send("REJECT e g") == """
      L3 h t3 13.5 round gray good replaces g
      R3 g t3 13.5 round gray good replaces h
    {summary}
    """
  expect bench.send("REJECT f g") == "{summary}; still to part: f g"
  expect bench.send("PIN d L1").starts_with("ERR nomatch ")
  expect bench.send("REJECT a b") == "{summary}; still to part: b a, f g"
  expect bench.send("CONFIRM") == "ERR rejected b and a are still side by side"

  expect bench.send("ADD i t3 13.5 round gray good") == "OK added i"
  (line, pin) = each(("REJECT f g", ""), ("PIN d L1", " pinned"))
  expect bench.send(line) == """
      L1 d t2 14.9 round green good{pin} replaces b
      R3 i t3 13.5 round gray good replaces g
    OK moana draft strand: 7 pearls, 13.5 to 16.0 mm, 101.6 mm long
    """
}

test "a REJECT of two pinned pearls is refused, and isn't remembered" {
  var bench = bench_after(samples.ears + ["PIN x", "PIN y"])
  expect bench.send("REJECT x y") == "ERR pinned x and y are both pinned"
  expect bench.send("CONFIRM").contains("\nOK ears confirmed ")
}

test "rejected neighbors can both be pinned, and CONFIRM's other refusals come first" {
  var bench = bench_after(samples.ears + ["REJECT x y"])
  expect bench.send_as_other("CONFIRM").starts_with("ERR mode ")
  _ = bench.send_as_other("INSPECT ears")
  for line in ["PIN x", "PIN y"] { expect bench.send(line).ends_with("\nOK {ears_to_part}") }
  expect bench.send_as_other("CONFIRM").starts_with("ERR changed ")
  expect bench.send("REJECT x y").starts_with("ERR pinned ")
  expect bench.send("CONFIRM").starts_with("ERR rejected ")
}

test "a named center is pinned at C, and gives its size, until it's unpinned" {
  var bench = bench_after(lagoon + ["ADD bright t1 20.5 round blue excellent"])
  proposal = bench.send("{open_lagoon} center=c").lines()
  expect proposal.filter(row => row.ends_with(" pinned"))
    == ["  C c t1 20.0 round peacock good pinned"]
  expect proposal.last() == "OK {lagoon_summary}"
  expect bench.state.piece("s").design.size == 20

  expect bench.send("PIN bright C") == "ERR pinned c is pinned at C"
  expect bench.send("UNPIN c") == "  C c t1 20.0 round peacock good\nOK {lagoon_summary}"
  expect bench.send("PIN bright C").contains(" pinned replaces c\n")
}

test "a center has to be loose, and to suit the line" {
  var bench = bench_after(lagoon + ["PAIR e tolerance=0 shape=round color=gold"])
  for (options, refusal) in [
    ("center=zz", "missing there is no pearl zz"),
    ("center=o1 color=blue size=4", "held o1 is in e"),
    ("center=c color=green,pistachio", "unfit c isn't of a shape, color and luster"),
    ("center=c luster=excellent", "unfit c isn't of a shape, color and luster"),
    ("center=c size=19.4", "unfit c is 20.0 mm, and C takes 18.9 to 19.9"),
    ("center=c size=20.6", "unfit c is 20.0 mm, and C takes 20.1 to 21.1"),
    ("center=p1", "nomatch "),
  ] {
    expect bench.send("{open_lagoon} {options}").starts_with("ERR {refusal}")
  }

  expect bench.send("STRAND e length=100 taper=2 tolerance=0 shape=round center=zz")
    .starts_with("ERR exists ")
  size = each(19.5, 20.5)
  expect bench.send("{open_lagoon} center=c size={size}")
    .contains("  C c t1 20.0 round peacock good pinned\n")
  expect "{bench.state.piece("s").design.size}" == "{size}"
}

test "a named center isn't put beside a pearl that it was rejected with" {
  var bench = bench_after(lagoon + ["REJECT c g1"])
  expect bench.send("{open_lagoon} center=c").count(" gold ") == 2
  for line in ["DISCARD", "REJECT o2 c"] { expect bench.send(line).starts_with("OK ") }
  expect bench.send("{open_lagoon} center=c").starts_with("ERR nomatch ")
}

// The pearls of the piece under inspection. Twins may lie either way round, so they lose their
// numbers.
fn Bench.kinds(edit self) -> Text {
  rows = @send("SHOW").lines().filter(row => row.starts_with("  ")).map(row => Text(row))
  rows.map(row => Text(row.words().list()[1][..1])).join(" ")
}

test "a blended strand steps from color to color, and every summary has its blend" {
  var bench = bench_after(lagoon)
  expect bench.send("{open_lagoon} center=c blend=0").starts_with("ERR nomatch ")
  expect bench.send("PEARL c").ends_with(" loose")

  proposal = bench.send("{open_lagoon} center=c blend=1 {each("", "size=19.5")}")
  expect proposal.contains("  C c t1 20.0 round peacock good pinned\n")
  expect proposal.ends_with("\nOK {lagoon_summary}, blend 1")
  expect bench.kinds() == "p g c g p"

  summary = "{lagoon_summary.replace("draft", "confirmed")}, blend 1"
  for line in ["CONFIRM", "PICK s", "INSPECT s"] {
    expect bench.send(line).ends_with("\nOK {summary}")
  }

  expect bench.send("PIECES") == "  {summary}\nOK 1 piece"
  expect bench.send("BLEND 2").starts_with("ERR final ")
}

test "a PIN keeps the blend, or is refused" {
  var bench = bench_after(blended)
  expect bench.send("PIN b1 L2").starts_with("ERR nomatch ")
  for id in ["k1", "k2"] { _ = bench.send("ADD {id} t1 19.0 round blue good") }
  expect bench.send("PIN b1 L2").count(" replaces ") == 4
  expect bench.kinds() == "b k c k b" and bench.send("SHOW").starts_with("  L2 b1 ")
}

test "a REJECT with no blended repair is saved, with the two still to part" {
  var bench = bench_after(blended + ["PIN g1 L1", "UNPIN g1"])
  expect bench.send("REJECT c g1") == "OK {lagoon_summary}, blend 1; still to part: g1 c"

  // A BLEND that the draft meets tries for no repair.
  expect bench.send("BLEND off") == "OK {lagoon_summary}; still to part: g1 c"
  expect bench.send("REJECT c g1").count(" replaces ") == 2 and bench.kinds() == "p o c o p"
  expect bench.send("BLEND 2").starts_with("ERR nomatch ")
}

test "a blend is eased without moving a pearl, and tightened by a repair or not at all" {
  var bench = bench_after(blended)
  expect bench.send("BLEND 2") == "OK {lagoon_summary}, blend 2"
  expect bench.send("PIN b1 L2").count(" replaces ") == 2 and bench.kinds() == "b g c g b"

  shown = bench.send("SHOW")
  expect bench.send("BLEND 1").starts_with("ERR nomatch ")
  expect bench.send("SHOW") == shown and shown.ends_with(", blend 2")

  _ = bench.send("UNPIN b1")
  expect bench.send("BLEND 1") == """
      L2 p1 t1 18.0 round pistachio good replaces b1
      R2 p2 t1 18.0 round pistachio good replaces b2
    OK {lagoon_summary}, blend 1
    """
}

test "a BLEND names the first two pinned neighbors that are too far apart" {
  var bench = bench_after(lagoon)
  expect bench.send("{open_lagoon} center=c").ends_with("\nOK {lagoon_summary}")
  for line in ["PIN g1 L1", "PIN y1 L2"] { expect not bench.send(line).starts_with("ERR") }
  expect bench.send("BLEND 2") == "ERR pinned y1 and g1 are both pinned"
  expect bench.send("BLEND 0") == "ERR pinned y1 and g1 are both pinned"

  _ = bench.send("UNPIN g1")
  expect bench.send("BLEND 2").starts_with("ERR nomatch ")
  _ = bench.send("UNPIN y1")
  expect bench.send("BLEND 1").count(" replaces ") == 2 and bench.kinds() == "p g c g p"

  _ = bench.send("PIN g2")
  expect bench.send("BLEND 0") == "ERR pinned c and g2 are both pinned"
}

test "a BLEND that moves pearls also parts those that were still to part" {
  var bench = bench_after(lagoon + ["{open_lagoon} center=c blend=2", "PIN g1 L1", "PIN b1 L2"])
  for line in ["UNPIN g1", "UNPIN b1"] { _ = bench.send(line) }
  expect bench.send("REJECT c g1").ends_with(", blend 2; still to part: g1 c")
  expect bench.send("BLEND 1").starts_with("ERR nomatch ")

  _ = bench.send("ADD g3 t1 19.0 round green good")
  expect bench.send("BLEND 2") == "OK {lagoon_summary}, blend 2; still to part: g1 c"
  reply = bench.send("BLEND 1")
  expect reply.count(" replaces ") == 3 and reply.ends_with("\nOK {lagoon_summary}, blend 1")
}

test "BLEND is only for a strand under inspection, as it was last shown" {
  var bench = bench_after(lagoon)
  for line in ["BLEND 3", "BLEND", "BLEND 01", "BLEND on", "BLEND 1 2"] {
    expect bench.send(line) == "ERR bad usage: BLEND 0|1|2|off"
  }

  line = each("BLEND 1", "blend OFF")
  expect bench.send(line).starts_with("ERR mode ")
  _ = bench.send("PAIR e tolerance=0 shape=round color=gold")
  expect bench.send(line) == "ERR unfit a pair of earrings has no blend"

  for other_line in ["INSPECT e", "PIN o1"] { _ = bench.send_as_other(other_line) }
  expect bench.send(line).starts_with("ERR changed ")
  _ = bench.send_as_other("DISCARD")
  expect bench.send(line).starts_with("ERR missing ")
}

test "a renamed pearl is listed and addressed by its new name, and its old one is free" {
  var bench = bench_after(bags)
  expect bench.send("RENAME X A7") == "OK renamed x to a7"
  expect bench.send("PEARL a7") == "OK a7 t1 10.0 drop gray fair loose"
  expect bench.send("PEARL x").starts_with("ERR missing ")
  expect bench.send("PEARLS t1") == """
      c t1 20.0 round peacock good loose
      a7 t1 10.0 drop gray fair loose
      g1 t1 19.0 round green good loose
      p1 t1 18.0 round pistachio good loose
    OK 4 pearls
    """
  expect bench.send("ADD x t2 9.0 oval blue dull") == "OK added x"
  expect bench.send("PEARL a7") == "OK a7 t1 10.0 drop gray fair loose"
}

test "a RENAME needs a pearl and an unused name, and a refusal leaves the inspection going" {
  var bench = bench_after(bags + [open_bags])
  listed = bench.send("PEARLS")
  for (line, refusal) in [
    ("RENAME x", "bad usage: RENAME pearl new-name"),
    ("RENAME x y z", "bad usage: RENAME pearl new-name"),
    ("RENAME zz a.b", "bad a name is 1 to 24 letters, digits, - or _"),
    ("RENAME a.b c", "bad a name is 1 to 24 letters, digits, - or _"),
    ("RENAME zz c", "missing there is no pearl zz"),
    ("RENAME s t", "missing there is no pearl s"),
    ("RENAME t1 t9", "missing there is no pearl t1"),
    ("RENAME x c", "exists there is already a pearl c"),
    ("RENAME x X", "exists there is already a pearl x"),
  ] {
    expect bench.send(line) == "ERR {refusal}"
  }

  expect bench.send("PEARLS") == listed
  expect bench.send("CONFIRM").contains("\nOK s confirmed ")
}

fn add_drop(id: Str) -> Text { "ADD {id} t1 10.0 drop green good" }

// Returns whether the loose drops make a pair, and leaves them loose.
fn Bench.can_pair(edit self) -> Bool {
  if @send(samples.open_ears).starts_with("ERR nomatch ") { return false }
  expect @send("DISCARD") == "OK discarded ears"
  true
}

test "a renamed pearl takes its rejections with it, and leaves none for its old name" {
  (id, new_id) = (each("b", "y"), each("a", "m", "z"))
  var bench = bench_after([add_drop("b"), add_drop("y"), "REJECT b y", "RENAME {id} {new_id}"])
  expect not bench.can_pair()

  for line in ["REMOVE {new_id}", add_drop(id)] { expect bench.send(line).starts_with("OK ") }
  expect bench.can_pair()

  for line in ["REMOVE {id}", add_drop(new_id)] { expect bench.send(line).starts_with("OK ") }
  expect not bench.can_pair()
}

test "two pearls that swap names keep their own rejections" {
  var bench = bench_after(["a", "b", "c"].map(id => add_drop(id)) + ["REJECT a c", "REJECT a b"])
  for line in ["RENAME a spare", "RENAME b a", "RENAME spare b"] {
    expect bench.send(line).starts_with("OK renamed ")
  }

  removed = each("a", "b", "c")
  expect bench.send("REMOVE {removed}") == "OK removed {removed}"
  expect bench.can_pair() == (removed == "b")
}

test "a rejection with a removed pearl holds if either is renamed before they meet again" {
  var bench = bench_after([add_drop("a"), add_drop("b"), "REJECT a b", "REMOVE b"])
  lines: List<Text> = each(
    ["RENAME a c", add_drop("b")],
    [add_drop("b"), "RENAME b c"],
    ["RENAME a c", "RENAME c a", add_drop("b")],
    [add_drop("c"), "REJECT a c", "REMOVE c", "RENAME a d", add_drop("c")],
  )
  for line in lines { expect bench.send(line).starts_with("OK ") }
  expect not bench.can_pair()
}

test "a pearl can't take the name of a removed one that it was rejected with" {
  var bench = bench_after([add_drop("a"), add_drop("b"), "REJECT a b", "REMOVE b"])
  expect bench.send("RENAME a b") == refusal_of_removed("b")
  expect bench.send(add_drop("b")) == "OK added b"
  expect not bench.can_pair()
}

test "a draft's pearl keeps its place and its pin under its new name" {
  var bench = bench_after(bags + [open_bags])
  shown = bench.send("SHOW")
  expect bench.send("RENAME c queen") == "OK renamed c to queen"
  expect bench.send("SHOW") == shown.replace("  C c ", "  C queen ")
  expect bench.send("SHOW").contains("\n  C queen t1 20.0 round peacock good pinned\n")
  expect shown.ends_with("\nOK s draft strand: 5 pearls, 18.0 to 20.0 mm, 94.0 mm long, blend 1")

  expect bench.send("UNPIN c").starts_with("ERR missing ")
  expect bench.send("REMOVE queen").starts_with("ERR held ")
  expect bench.send("UNPIN queen").starts_with("  C queen t1 20.0 round peacock good\nOK ")
}

test "a draft needn't be shown again after a RENAME, and once confirmed it keeps its names" {
  var bench = bench_after(bags + [open_bags, "RENAME c queen"])
  list = bench.send("CONFIRM")
  expect list.lines().map(row => Text(row.words().list()[0]))
    == ["tray", "g1", "p1", "queen", "tray", "g2", "p2", "OK"]
  expect list.starts_with("  tray t1: 3 pearls\n")

  expect bench.send("RENAME queen x").starts_with("ERR exists ")
  expect bench.send("RENAME queen c") == "ERR final s is already confirmed"
  expect bench.send("RENAME x c") == "OK renamed x to c"
  expect bench.send("PICK s") == list
}

test "a draft's pearl is only renamed under inspection, which is a change for other graders" {
  var bench = bench_after(bags + [open_bags])
  shown = bench.send("SHOW")
  expect bench.send_as_other("RENAME g1 g9") == "ERR mode g1 is in s, so INSPECT it first"
  _ = bench.send_as_other("INSPECT s")
  expect bench.send_as_other("RENAME g1 g9") == "OK renamed g1 to g9"

  for line in ["RENAME p1 p9", "RENAME p1 x", "CONFIRM"] {
    expect bench.send(line).starts_with("ERR changed ")
  }

  expect bench.send("RENAME x y") == "OK renamed x to y"
  expect bench.send("CONFIRM").starts_with("ERR changed ")
  expect bench.send("SHOW") == shown.replace(" g1 ", " g9 ")
  expect bench.send("RENAME p1 y").starts_with("ERR exists ")
  expect bench.send("RENAME p1 p9") == "OK renamed p1 to p9"
}

test "inspecting one draft doesn't allow a RENAME in another" {
  var bench = bench_after(bags[..5] + [open_bags] + samples.ears)
  expect bench.send("RENAME c queen").starts_with("ERR mode ")
  expect bench.send("CONFIRM").contains("\nOK ears confirmed ")
}

test "neighbors that are still to part stay so under a new name, and no pearl moves" {
  var bench = bench_after(samples.ears + ["REJECT x y", add_drop("spare")])
  expect bench.send("RENAME x z") == "OK renamed x to z"
  expect bench.send("CONFIRM") == "ERR rejected z and y are still side by side"
  expect bench.send("SHOW").ends_with("; still to part: z y")
  expect bench.send("REJECT z y").contains(" spare ")
}

fn refusal_of_removed(id: Str) -> Text { "ERR exists {id} was removed, and still has rejections" }

test "a removed pearl's rejections can't be taken by a RENAME, so they're there when it's back" {
  var bench = bench_after(bags + ["REJECT c g1", "REMOVE g1"])
  expect bench.send("RENAME x g1") == refusal_of_removed("g1")
  expect bench.send("PEARL x") == "OK x t1 10.0 drop gray fair loose"
  expect bench.send("RENAME zz g1").starts_with("ERR missing ")

  expect bench.send("REMOVE c") == "OK removed c"
  for id in ["g1", "c"] { expect bench.send("RENAME x {id}") == refusal_of_removed(id) }
  for line in bags[..2] { expect bench.send(line).starts_with("OK added ") }
  expect bench.send(open_bags).starts_with("ERR nomatch ")
}

test "a pearl that's entered again takes its rejections along, and a name with none is free" {
  var bench = bench_after(bags + ["REJECT c g1", "REMOVE g1", bags[1]])
  expect bench.send("RENAME g1 g7") == "OK renamed g1 to g7"
  expect bench.send(open_bags).starts_with("ERR nomatch ")
  for line in ["RENAME x g1", "REMOVE p1", "RENAME g1 p1"] {
    expect bench.send(line).starts_with("OK ")
  }
}

test "a piece's pearl can't take a removed pearl's rejections, and that refusal comes first" {
  var bench = bench_after(bags + ["REJECT c x", "REMOVE x", open_bags])
  for id in ["g1", "c"] {
    expect bench.send("RENAME {id} x") == refusal_of_removed("x")
  }

  expect bench.send_as_other("RENAME g1 x") == refusal_of_removed("x")
  expect bench.send("CONFIRM").contains("\nOK s confirmed ")
  expect bench.send("RENAME g1 x") == refusal_of_removed("x")
}

fn Bench.let_other_send(edit self, lines: [Text]) {
  for line in lines { expect not @send_as_other(line).starts_with("ERR") }
}

test "a REJECT or a RENAME doesn't land on a pearl that another grader has given a shown name" {
  var bench = bench_after(bags + [open_bags])
  _ = bench.send_as_other("INSPECT s")
  for renaming in ["RENAME g1 g7", "RENAME x g1"] {
    bench.let_other_send([renaming])
    for line in ["REJECT c g1", "RENAME g1 g9"] {
      expect bench.send(line) == "ERR changed another grader has changed s, so SHOW it again"
    }

    expect bench.send("REJECT c c").starts_with("ERR bad ")
  }

  _ = bench.send("SHOW")
  expect bench.send("REJECT c g7").ends_with("; still to part: g7 c")
  for line in ["REMOVE g1", "RENAME p1 g1"] { expect bench.send(line).starts_with("OK ") }
}

test "only a REJECT or a RENAME of a pearl that was shown has to wait for a SHOW" {
  var bench = bench_after(bags + ["ADD y t1 10.0 drop gray fair", open_bags])
  bench.let_other_send(["INSPECT s", "PIN g2"])
  shown = bench.send_as_other("SHOW")
  for line in ["REJECT x y", "RENAME x z"] { expect bench.send(line).starts_with("OK ") }
  for line in ["REJECT y c", "REJECT p1 p2", "REJECT c nobody"] {
    expect bench.send(line).starts_with("ERR changed ")
  }

  expect bench.send("RENAME z c").starts_with("ERR exists ")
  _ = bench.send("SHOW")
  for line in ["REJECT y c", "REJECT p1 p2"] { expect bench.send(line).starts_with("OK ") }
  expect bench.send("SHOW") == shown
}

test "a shown pearl isn't rejected or renamed after another grader has ended its draft" {
  (ending, code, afterward) = each(
    ("CONFIRM", "final", ["SHOW", "REJECT c p1", "RENAME g1 g9"]),
    ("DISCARD", "missing", ["LEAVE", "REJECT c g7", "RENAME g1 g9"]),
  )
  var bench = bench_after(bags + [open_bags])
  bench.let_other_send(["INSPECT s", "RENAME g1 g7", "RENAME x g1", ending])
  refusal = bench.send("CONFIRM")
  expect refusal.starts_with("ERR {code} ")
  for line in ["REJECT c g1", "RENAME g1 g9"] { expect bench.send(line) == refusal }
  for line in afterward { expect not bench.send(line).starts_with("ERR") }
}

test "a draft has changed if a like pearl has taken a shown one's name and place" {
  var bench = bench_after(bags + ["ADD twin t1 19.0 round green good", open_bags])
  shown = bench.send("SHOW")
  bench.let_other_send(["INSPECT s", "DISCARD"])
  bench.let_other_send(
    each<List<Text>>(
      ["RENAME g1 g7", "RENAME twin g1", "REMOVE g7"],
      ["RENAME g1 g7", bags[1], "REMOVE g7"],
      ["REMOVE g1", "RENAME twin g1"],
      [
        "REMOVE g1",
        "RENAME twin g1",
        "ADD twin t1 19.0 round green good",
        "REMOVE g1",
        "RENAME twin g1",
      ],
    )
  )
  expect bench.send_as_other(open_bags) == shown
  for line in ["REJECT c g1", "RENAME g1 g9", "CONFIRM"] {
    expect bench.send(line).starts_with("ERR changed ")
  }

  expect bench.send("SHOW") == shown
  expect bench.send("RENAME g1 g9") == "OK renamed g1 to g9"
}

test "a draft that's back as it was shown, with the very same pearls, hasn't changed" {
  var bench = bench_after(bags + [open_bags])
  _ = bench.send_as_other("INSPECT s")
  bench.let_other_send(
    each<List<Text>>(
      ["RENAME g1 g7", "RENAME g7 g1"],
      ["PIN g2", "UNPIN g2"],
      ["DISCARD", "REMOVE g1", bags[1], open_bags],
    )
  )
  expect not bench.send(each("REJECT c g1", "RENAME g1 g9", "CONFIRM")).starts_with("ERR")
}
