// These tests break each rule in `State.rules` on purpose, which the commands never do.
import ./samples
import ./design

fn pair_of(left: Str, right: Str) -> Piece {
  pearls: List<Pearl> = [samples.pearl(left, 10), samples.pearl(right, 10)]
  Piece.of(samples.earrings(), pearls) else panic("they're alike")
}

// Returns whether the rules allow this edit. At the start, a and b are in a draft with a pinned,
// c and d are in a confirmed pair, and e, f and g are loose, with f rejected beside g.
fn is_allowed(make_edit: fn(edit State) fails Refusal, also_rejected: [Neighbors] = []) -> Bool {
  var before = State.new(), draft = pair_of("a", "b"), sold = pair_of("c", "d")
  for id in ["a", "b", "c", "d", "e", "f", "g"] { before.add_pearl(samples.pearl(id, 10)) }
  before.add_rejection(("f", "g"))
  draft.pin(0)
  sold.confirm()
  before.save_piece("draft", draft)
  before.save_piece("sold", sold)
  for pair in also_rejected { before.add_rejection(pair) }

  var after = copy before, tx = saved_state.fake_tx("", Moment.epoch())
  make_edit(edit after)
  saved_state.run_rules(before, after, edit tx)
  tx.broken_rule is none
}

test "a piece can only have loose pearls from the harvest" {
  expect is_allowed(state => state.save_piece("new", pair_of("e", "f")))
  expect not is_allowed(state => state.save_piece("new", pair_of("e", "z")))
  expect not is_allowed(state => state.save_piece("new", pair_of("e", "a")))
  expect not is_allowed(state => state.save_piece("new", pair_of("e", "c")))
}

test "only a loose pearl can be removed" {
  expect is_allowed(state => state.pearls.remove("e"))
  expect not is_allowed(state => state.pearls.remove("a"))
}

test "only a draft can be changed or removed" {
  expect is_allowed(state => state.remove_piece("draft"))
  expect not is_allowed(state => state.remove_piece("sold"))
  expect not is_allowed(state => state.save_piece("sold", pair_of("c", "d")))
}

test "a pinned pearl can't be replaced" {
  expect is_allowed(state => state.save_piece("draft", pair_of("a", "e")))
  expect not is_allowed(state => state.save_piece("draft", pair_of("e", "b")))
  expect not is_allowed(state => state.save_piece("draft", pair_of("b", "a")))
}

test "a draft can't be given another design" {
  draft = pair_of("a", "b")
  resized = Piece.of(design.Design { ..draft.design, size: 10.1 }, draft.pearls)
    else panic("they still fit")
  expect is_allowed(state => state.save_piece("draft", draft))
  expect not is_allowed(state => state.save_piece("draft", resized))
}

test "rejected neighbors can't be put side by side, and only a draft can be left so" {
  expect is_allowed(state => state.add_rejection(("a", "e")))
  expect is_allowed(state => state.add_rejection(("a", "b")))
  expect not is_allowed(state => state.add_rejection(("c", "d")))
  expect not is_allowed(state => state.save_piece("new", pair_of("g", "f")))
  expect not is_allowed(state => state.rejections.remove(("f", "g")))
}

test "a draft with rejected neighbors can be unpinned, but not confirmed, or moved with them" {
  var confirmed = pair_of("a", "b")
  confirmed.confirm()
  expect is_allowed(state => state.save_piece("draft", confirmed))

  rejected: List<Neighbors> = [("a", "b"), ("a", "e")]
  expect is_allowed(state => state.save_piece("draft", pair_of("a", "b")), rejected)
  expect is_allowed(state => state.save_piece("draft", pair_of("a", "f")), rejected)
  expect not is_allowed(state => state.save_piece("draft", pair_of("a", "e")), rejected)
  expect not is_allowed(state => state.save_piece("draft", confirmed), rejected)
}

test "a rejection only gives way to the same one under a pearl's new name" {
  id: Name = each("f", "g")
  expect is_allowed(state => state.rename_pearl(id, "z"))
  expect not is_allowed(state => {
    state.rename_pearl(id, "z")
    for pair in state.rejections.all().keys() { state.rejections.remove(pair) }
  })

  // It can't be handed to another pearl, whether that's an old one, a new one or a renamed one.
  expect not is_allowed(state => {
    state.remove_pearl(id)
    state.move_rejections(id, "e")
  })

  expect not is_allowed(state => {
    state.add_pearl(samples.pearl("z", 10))
    state.move_rejections(id, "z")
  })

  expect not is_allowed(state => {
    state.rename_pearl("e", "z")
    state.move_rejections(id, "z")
  })

  // Nor can it go to one with other grades that arrives as this one is removed.
  expect not is_allowed(state => {
    state.remove_pearl(id)
    state.add_pearl(samples.pearl("z", 11))
    state.move_rejections(id, "z")
  })
}

// Renames a, which is pinned at the draft's first place.
fn rename_a(edit state: State, pearls: (Str, Str)) {
  state.rename_pearl("a", "z")
  state.save_piece("draft", pair_of(pearls.0, pearls.1))
}

test "a renamed pearl stays in its draft and at its pin, even beside one that it's rejected with" {
  rejected: List<Neighbors> = [("a", "b"), ("a", "e")]
  expect is_allowed(state => rename_a(edit state, ("z", "b")), rejected)
  expect not is_allowed(state => state.rename_pearl("a", "z"))
  expect not is_allowed(state => rename_a(edit state, ("b", "z")))
  expect not is_allowed(state => rename_a(edit state, ("e", "b")))
  expect not is_allowed(state => rename_a(edit state, ("z", "e")), rejected)
}

test "a confirmed piece's pearl can't be renamed" {
  expect not is_allowed(state => {
    var sold = state.piece("sold")
    sold.rename("c", "z")
    state.save_piece("sold", sold)
    state.rename_pearl("c", "z")
  })
}
