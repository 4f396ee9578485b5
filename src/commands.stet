// Carries out requests. A command edits copies of the State and the Session, which are discarded
// if it's refused.
import ./compose
import ./design { Brief, is_blended, leeway }
import ./pearl { Diameter, Name, Pearl }
import ./protocol { Command, Query }
import ./refusal { Refusal }
import ./replies { Reply }
import ./session { Session }
import ./state { State }
import ./verdicts

pub fn answer(state: State, edit session: Session, query: Query) -> Reply {
  claim if (old session).has_no_piece() and query is not :inspect(_) { session.has_no_piece() }

  match query {
    :help => Reply { rows: protocol.help(), summary: "help" }
    :pearl(id) => Reply { summary: replies.pearl_row(state.pearl(id), state.holder_of(id)) }
    :pearls(tray) => {
      var pearls = state.all_pearls()
      if tray is some(name) { pearls.retain(pearl => pearl.tray == name) }
      pearls.sort_by(pearl => pearl.tray_order())
      rows = pearls.map(pearl => replies.pearl_row(pearl, state.holder_of(pearl.id)))
      Reply { rows, summary: rows.size.with_noun("pearl", "pearls") }
    }
    :pieces => {
      rows = state.all_pieces()
        .map(((name, piece)) => replies.piece_summary(name, piece, state.still_to_part(piece)))
      Reply { rows, summary: rows.size.with_noun("piece", "pieces") }
    }
    :inspect(name) => show(state, edit session, name)
    :show => show(state, edit session, session.piece_name())
    :leave => {
      name = session.piece_name()
      session.leave()
      Reply { summary: "left {name}" }
    }
    :pick(name) => {
      piece = state.piece(name)
      if piece.status is :draft { fail Refusal(:draft, "CONFIRM {name} first") }
      replies.picking_list(name, piece)
    }
  }
}

fn show(state: State, edit session: Session, name: Name) -> Reply {
  piece = state.piece(name)
  session.look_at(state, name, piece)
  replies.whole_piece(name, piece, state.still_to_part(piece))
}

pub fn run(edit state: State, edit session: Session, command: Command) -> Reply {
  claim if succeeds and (old state).is_valid() {
    state.is_valid() and state.has_arranged_apart_since(old state)
  }

  // **The harvest.** ADD saves the pearl that it was given. That keeps its tray and its grades
  // until REMOVE names it, and its name until RENAME does.
  claim if succeeds and command is :add(pearl) { state.saved_pearl(pearl.id) == pearl }
  claim every id: Name {
    if succeeds and (old state).saved_pearl(id) is some(was) and command != :remove(id) {
      if command is :rename(renamed, new_id) and renamed == id {
        state.saved_pearl(new_id) == Pearl { ..was, id: new_id }
      } else {
        state.saved_pearl(id) == was
      }
    }
  }

  // **Renaming.** RENAME frees a pearl's name, and never takes one that's in use.
  claim if succeeds and command is :rename(id, new_id) {
    (old state).saved_pearl(id) is not none
      and (old state).saved_pearl(new_id) is none
      and state.saved_pearl(id) is none
  }

  // Every piece keeps its places and pins, and a grader who had seen one as it is still has.
  claim every name: Name {
    if succeeds and command is :rename(id, new_id) and (old state).saved_piece(name) is some(was) {
      state.saved_piece(name) is some(piece)
        and piece.is_renaming_of(was, id, new_id)
        and ((old session).last_seen(name) != was or session.last_seen(name) == piece)
    }
  }

  // **Other graders' work.** A piece is only changed by a grader who last saw it just as it is, and
  // only DISCARD removes it.
  claim every name: Name {
    if succeeds and (old state).saved_piece(name) is some(was) {
      (state.saved_piece(name) == was or (old session).last_seen(name) == was)
        and (state.saved_piece(name) is not none or command is :judge(:discard))
    }
  }

  // With no piece under inspection, no verdict is accepted, and only STRAND or PAIR begins one.
  claim if succeeds and (old session).has_no_piece() {
    command is not :judge(_) and (session.has_no_piece() or command is :open(_, _, _, _, _))
  }

  // **The brief.** What STRAND or PAIR saves is what was asked for.
  claim if succeeds and command is :open(name, brief, size, none, _) {
    state.saved_piece(name) is some(piece) and piece.is_proposal_for(brief, size, none)
  }

  // **The center.** A pearl that's named for it is pinned there, and so stays as any pin does.
  claim if succeeds
      and (old state).is_valid()
      and command is :open(name, brief, size, some(id), _) {
    state.saved_piece(name) is some(piece)
      and (old state).saved_pearl(id) is some(center)
      and piece.is_proposal_for(brief, size, center)
  }

  // **The blend.** A strand begins with the one that was asked for.
  claim if succeeds and command is :open(name, _, _, _, blend) {
    state.saved_piece(name) is some(piece) and piece.blend == blend
  }

  // Only a BLEND changes it, in the piece under inspection, and then to the one that was asked for.
  claim every name: Name {
    if succeeds
        and (old state).saved_piece(name) is some(was)
        and state.saved_piece(name) is some(piece) {
      if command is :judge(:blend(blend)) and (old session).last_seen(name) is not none {
        piece.blend == blend
      } else {
        piece.blend == was.blend
      }
    }
  }

  // If the draft already meets that blend, no pearl moves.
  claim every name: Name {
    if succeeds
        and command is :judge(:blend(blend))
        and (old state).saved_piece(name) is some(was)
        and is_blended(was.pearls, blend) {
      state.saved_piece(name)?.pearls == was.pearls
    }
  }

  // **Rejections.** A REJECT that's accepted is remembered, and nothing else is rejected.
  claim if succeeds and command is :reject(a, b) { state.rejects(a, b) }
  claim every a: Name {
    every b: Name {
      if succeeds
          and command != :reject(a, b)
          and command != :reject(b, a)
          and command is not :rename(_, _) {
        state.rejects(a, b) == (old state).rejects(a, b)
      }
    }
  }

  // A renamed pearl's rejections go with it.
  claim if succeeds and command is :rename(id, new_id) {
    state.has_rejections_of(old state, id, new_id)
  }

  // So no command lets two pearls that were rejected come together, whatever they're now called.
  claim every a: Name {
    every b: Name {
      if succeeds and a != b and (old state).rejects(a, b) {
        state.rejects(name_after(command, a), name_after(command, b))
      }
    }
  }

  // And only a REJECT sets two pearls against each other.
  claim every a: Name {
    every b: Name {
      if succeeds
          and command is not :reject(_, _)
          and (old state).saved_pearl(a) is not none
          and (old state).saved_pearl(b) is not none
          and state.rejects(name_after(command, a), name_after(command, b)) {
        (old state).rejects(a, b)
      }
    }
  }

  // A removed pearl's rejections wait under its name, which no pearl gets except by an ADD.
  claim every id: Name {
    every other: Name {
      if succeeds and (old state).saved_pearl(id) is none and (old state).rejects(id, other) {
        state.rejects(id, name_after(command, other))
          and (state.saved_pearl(id) is none or command is :add(_))
      }
    }
  }

  // Even if no pearl moves, a piece's neighbors are only rejected by a grader who last saw it just
  // as it is.
  claim every name: Name {
    if succeeds and command is :reject(a, b) and (old state).joins(name, (a, b)) {
      (old session).last_seen(name) == (old state).saved_piece(name)
    }
  }

  // **The pearl that was shown.** If a REJECT or a RENAME names a pearl of the draft that the
  // grader last saw, that draft is still just as it was, so the name still means that pearl.
  claim if succeeds and command is :reject(a, b) {
    (old session).knows_pearl(old state, a) and (old session).knows_pearl(old state, b)
  }

  claim if succeeds and command is :rename(id, _) { (old session).knows_pearl(old state, id) }

  // A pearl keeps its tag, whatever it's called.
  claim every id: Name {
    if succeeds and (old state).saved_pearl(id) is not none {
      state.tag_of(name_after(command, id)) == (old state).tag_of(id)
    }
  }

  // **Pins.** A PIN that's accepted pins that pearl, at the place that was named, if one was.
  claim every name: Name {
    if succeeds
        and (old state).is_valid()
        and command is :judge(:pin(id, label))
        and (old session).last_seen(name) is not none {
      state.saved_piece(name) is some(piece) and any place in piece.pinned {
        piece.has_pinned(id, place) and (label is none or label == piece.design.label(place))
      }
    }
  }

  // It stays pinned there until a grader who's inspecting that piece unpins it, or discards the
  // piece.
  claim every name: Name {
    if succeeds and (old state).saved_piece(name) is some(was) {
      every place, pearl in was.pearls {
        is_let_go = (old session).last_seen(name) is not none
          and command is :judge(verdict)
          and (verdict is :discard or verdict == :unpin(pearl.id))
        if was.pinned.has(place) and not is_let_go {
          state.saved_piece(name) is some(piece)
            and piece.has_pinned(name_after(command, pearl.id), place)
        }
      }
    }
  }

  // No command moves a pinned pearl, not even its UNPIN. `State.rules` relies on this.
  claim every name: Name {
    if succeeds
        and (old state).saved_piece(name) is some(was)
        and state.saved_piece(name) is some(piece) {
      if command is :rename(id, new_id) {
        piece.is_renaming_of(was, id, new_id)
      } else {
        every place in was.pinned { piece.pearls.get(place) == was.pearls.get(place) }
      }
    }
  }

  // **Confirming.** A piece is confirmed by CONFIRM alone, and has the pearls that the grader last
  // saw.
  claim every name: Name {
    if succeeds
        and state.saved_piece(name) is some(piece)
        and (old state).saved_piece(name)?.status != :confirmed {
      is_asked_for = command is :judge(:confirm) and (old session).last_seen(name) is not none
      (piece.status is :confirmed) == is_asked_for
        and (not is_asked_for or (old session).last_seen(name)?.pearls == piece.pearls)
    }
  }

  match command {
    :add(pearl) => {
      state.add_pearl(pearl)
      Reply { summary: "added {pearl.id}" }
    }
    :remove(id) => {
      state.remove_pearl(id)
      Reply { summary: "removed {id}" }
    }
    :rename(id, new_id) => verdicts.rename(edit state, edit session, id, new_id)
    :open(name, brief, size, center_id, blend) => {
      if state.has_piece(name) { fail Refusal(:exists, "there is already a piece {name}") }
      center: Pearl? = if center_id is some(id) { center_for(state, brief, size, id) } else { none }
      piece = compose.propose(brief, size, state.pool(), center, blend)
        else fail Refusal(:nomatch, "found no match among the loose pearls")
      state.save_piece(name, piece)
      show(state, edit session, name)
    }
    :reject(a, b) => verdicts.reject(edit state, edit session, a, b)
    :judge(verdict) => verdicts.apply(edit state, edit session, verdict)
  }
}

spec fn name_after(command: Command, name: Name) -> Name {
  if command is :rename(id, new_id) and id == name { new_id } else { name }
}

fn center_for(state: State, brief: Brief, size: Diameter?, id: Name) -> Pearl {
  pearl = state.loose_pearl(id)
  if not brief.selection.has(pearl) {
    fail Refusal(:unfit, "{id} isn't of a shape, color and luster that this piece takes")
  }

  if size is some(ideal) and (pearl.diameter - ideal).abs() > leeway {
    fail Refusal(
      :unfit,
      "{id} is {pearl.diameter} mm, and C takes {ideal - leeway} to {ideal + leeway}",
    )
  }

  pearl
}
