// The commands that change the draft under inspection.
import ./compose
import ./design { Blend, is_blended, leeway, meets_blend }
import ./pearl { Name, neighbors }
import ./piece { Piece }
import ./protocol { Verdict }
import ./refusal { Refusal }
import ./replies { Reply }
import ./session { Session }
import ./state { State }

pub fn apply(edit state: State, edit session: Session, verdict: Verdict) -> Reply {
  claim if succeeds and (old state).is_valid() {
    state.is_valid() and state.has_arranged_apart_since(old state)
  }

  claim every name: Name {
    if succeeds and (old state).saved_piece(name) is some(was) and state.saved_piece(name) != was {
      (old session).last_seen(name) == was
        and (state.saved_piece(name) is not none or verdict is :discard)
    }
  }

  claim every name: Name {
    if succeeds
        and (old state).saved_piece(name) is some(was)
        and state.saved_piece(name) is some(piece) {
      if verdict is :blend(blend) and (old session).last_seen(name) is not none {
        piece.blend == blend
      } else {
        piece.blend == was.blend
      }
    }
  }

  name = session.piece_name()
  before = session.current_draft(state)
  var piece = copy before
  match verdict {
    :pin(id, none) => piece.pin(place_in(piece, id))
    :pin(id, some(label)) => pin_at(state, edit piece, id, label)
    :unpin(id) => piece.unpin(place_in(piece, id))
    :blend(blend) => reblend(state, edit piece, blend)
    :confirm => {
      if state.still_to_part(piece).first() is some((left, right)) {
        fail Refusal(:rejected, "{left} and {right} are still side by side")
      }

      piece.confirm()
      state.save_piece(name, piece)
      session.leave()
      return replies.picking_list(name, piece)
    }
    :discard => {
      state.remove_piece(name)
      session.leave()
      return Reply { summary: "discarded {name}" }
    }
  }

  save_revision(edit state, edit session, before, piece)
}

// Any two pearls can be rejected. If they're side by side now, that has to be in the draft under
// inspection, which is then repaired if it can be. The rejection is saved either way.
pub fn reject(edit state: State, edit session: Session, a: Name, b: Name) -> Reply {
  claim if succeeds and (old state).is_valid() {
    state.is_valid() and state.has_arranged_apart_since(old state)
  }

  claim every name: Name {
    if succeeds and (old state).saved_piece(name) is some(was) and state.saved_piece(name) != was {
      (old session).last_seen(name) == was and state.saved_piece(name) is not none
    }
  }

  claim every name: Name {
    state.saved_piece(name)?.status == (old state).saved_piece(name)?.status
      and state.saved_piece(name)?.blend == (old state).saved_piece(name)?.blend
  }

  claim every name: Name {
    if succeeds and (old state).saved_piece(name) is some(was) {
      state.saved_piece(name) is some(piece) and every place in was.pinned {
        piece.pinned.has(place) and piece.pearls.get(place) == was.pearls.get(place)
      }
    }
  }

  claim every first: Name {
    every second: Name {
      is_named = (first == a and second == b) or (first == b and second == a)
      if succeeds {
        state.rejects(first, second) == (is_named or (old state).rejects(first, second))
      }
    }
  }

  claim if (old session).has_no_piece() { session.has_no_piece() }
  claim every name: Name {
    if succeeds and (old state).joins(name, (a, b)) {
      (old session).last_seen(name) == (old state).saved_piece(name)
    }
  }

  claim if succeeds {
    (old session).knows_pearl(old state, a) and (old session).knows_pearl(old state, b)
  }

  session.check_as_shown(state, a)
  session.check_as_shown(state, b)
  for id in [a, b] { _ = state.pearl(id) }
  state.add_rejection(neighbors(a, b))
  name = state.piece_joining(neighbors(a, b))
    else return Reply { summary: "{a} and {b} are apart, and will stay apart" }
  if state.piece(name).status is :confirmed { fail Refusal(:final, "{name} is already confirmed") }
  if not session.is_inspecting(name) {
    fail Refusal(:mode, "{a} and {b} are side by side in {name}, so INSPECT it first")
  }

  before = session.current_draft(state)
  if [a, b].all(id => before.pinned.has(place_in(before, id))) {
    fail Refusal(:pinned, "{a} and {b} are both pinned")
  }

  var piece = copy before
  _ = compose.separate_rejected(edit piece, state.pool())
  save_revision(edit state, edit session, before, piece)
}

// Any loose pearl can be renamed. If it's in a piece, that has to be the draft under inspection.
pub fn rename(edit state: State, edit session: Session, id: Name, new_id: Name) -> Reply {
  claim if succeeds and (old state).is_valid() {
    state.is_valid() and state.has_arranged_apart_since(old state)
  }

  claim every name: Name {
    if succeeds and (old state).saved_piece(name) is some(was) {
      state.saved_piece(name) is some(piece) and piece.is_renaming_of(was, id, new_id)
    }
  }

  claim if succeeds { state.has_rejections_of(old state, id, new_id) }
  claim every other: Name {
    if succeeds { not (old state).rejects(new_id, other) }
  }

  claim if (old session).has_no_piece() { session.has_no_piece() }
  claim if succeeds { (old session).knows_pearl(old state, id) }

  session.check_as_shown(state, id)
  _ = state.pearl(id)
  state.check_new_name(new_id)
  holder = state.holder_of(id)
  if holder is some(name) {
    if state.piece(name).status is :confirmed {
      fail Refusal(:final, "{name} is already confirmed")
    }

    if not session.is_inspecting(name) {
      fail Refusal(:mode, "{id} is in {name}, so INSPECT it first")
    }

    var piece = session.current_draft(state)
    piece.rename(id, new_id)  // allow(slow-guard): a design has 401 places at most.
    state.save_piece(name, piece)
  }

  state.rename_pearl(id, new_id)
  if holder is some(name) { session.look_at(state, name, state.piece(name)) }
  Reply { summary: "renamed {id} to {new_id}" }
}

fn save_revision(edit state: State, edit session: Session, before: Piece, after: Piece) -> Reply {
  claim if succeeds
      and (old session).piece_name() returns name
      and (old state).is_valid()
      and (old state).could_save(name, after) {
    state.is_valid() and state.has_arranged_apart_since(old state)
  }

  claim every a: Name {
    every b: Name { state.rejects(a, b) == (old state).rejects(a, b) }
  }

  name = session.piece_name()
  state.save_piece(name, after)
  session.look_at(state, name, after)
  replies.changed_places(name, before, after, state.still_to_part(after))
}

fn place_in(piece: Piece, id: Name) -> Int {
  piece.place_of(id) else fail Refusal(:missing, "{id} isn't in this piece")
}

fn pin_at(state: State, edit piece: Piece, id: Name, label: Str) {
  claim piece.is_revision_of(old piece)
  claim every place in (old piece).pinned { piece.pinned.has(place) }
  claim if succeeds and state.is_valid() {
    any place in piece.pinned {
      piece.has_pinned(id, place) and label == piece.design.label(place)
    }
  }

  claim every name: Name {
    if succeeds
        and state.is_valid()
        and state.saved_piece(name) == old piece
        and piece.status is :draft {
      state.could_save(name, piece)
    }
  }

  place =
    piece.design.place_called(label) else fail Refusal(:missing, "this piece has no such place")
  from = piece.place_of(id)
  if from == place { return piece.pin(place) }

  pearl = if from is some(old_place) { piece.pearls[old_place] } else { state.loose_pearl(id) }
  for disturbed in [place, from else place] {
    if piece.pinned.has(disturbed) {
      fail Refusal(
        :pinned,
        "{piece.pearls[disturbed].id} is pinned at {piece.design.label(disturbed)}",
      )
    }
  }

  if not piece.design.brief.selection.has(pearl) {
    fail Refusal(:unfit, "{id} isn't of a shape, color and luster that this piece takes")
  }

  if not piece.design.admits(pearl, place) {
    ideal = piece.design.ideal_diameter(place)
    fail Refusal(
      :unfit,
      "{id} is {pearl.diameter} mm, and {label} takes {ideal - leeway} to {ideal + leeway}",
    )
  }

  if not compose.seat_and_pin(edit piece, pearl, place, state.pool()) {
    fail Refusal(:nomatch, "found no repair with {id} at {label}, so nothing has changed")
  }
}

// No pearl moves if the draft already meets the blend, even if some are still to part.
fn reblend(state: State, edit piece: Piece, blend: Blend) {
  claim piece.is_revision_of(old piece) and identical(piece.pinned, old piece.pinned)
  claim if succeeds { piece.blend == blend }
  claim if is_blended(old piece.pearls, blend) { piece.pearls == old piece.pearls }
  claim every name: Name {
    if succeeds
        and state.is_valid()
        and state.saved_piece(name) == old piece
        and piece.status is :draft {
      state.could_save(name, piece)
    }
  }

  if not piece.design.has_center() { fail Refusal(:unfit, "a pair of earrings has no blend") }
  if piece.set_blend(blend) { return }

  for place in 1..piece.pearls.size {
    two = piece.pearls[place - 1..=place]
    if piece.pinned.has(place - 1) and piece.pinned.has(place) and not meets_blend(two, blend) {
      fail Refusal(:pinned, "{two[0].id} and {two[1].id} are both pinned")
    }
  }

  if not compose.tighten_blend(edit piece, blend, state.pool()) {
    fail Refusal(:nomatch, "found no repair with that blend, so nothing has changed")
  }
}
