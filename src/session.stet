// What one connection is looking at. Several graders may inspect the same piece, so a session
// remembers it as it was last shown, and a grader can't act on a piece that they haven't seen.
import ./pearl { Name }
import ./piece { Piece }
import ./refusal { Refusal }
import ./state { State, Tag }

data Inspection { name: Name, seen: Piece, tags: List<Tag> }

pub type Session { inspection: Inspection? = none }

pub fn Session.new() -> Session { Session {} }

// Call this with each version of a piece that the grader is shown.
pub fn Session.look_at(edit self, state: State, name: Name, piece: Piece) {
  @inspection = Inspection { name, seen: piece, tags: state.tags_in(piece) }
}

pub spec fn Session.last_seen(self, name: Name) -> Piece? {
  if @inspection is some(current) and current.name == name { current.seen } else { none }
}

// If the grader last saw this name in a draft, that's still just as it was, and the name has the
// tag that it had.
pub spec fn Session.knows_pearl(self, state: State, id: Name) -> Bool {
  current = @inspection else return true
  every place, pearl in current.seen.pearls {
    if current.seen.status is :draft and pearl.id == id {
      state.saved_piece(current.name) == current.seen
        and current.tags.get(place) == state.tag_of(id)
    }
  }
}

pub spec fn Session.has_no_piece(self) -> Bool { @inspection is none }

pub fn Session.leave(edit self) { @inspection = none }

pub fn Session.is_inspecting(self, name: Name) -> Bool { @inspection?.name == name }

pub fn Session.piece_name(self) -> Name {
  @inspection?.name else fail Refusal(:mode, "INSPECT a piece first")
}

// Returns the piece under inspection, provided that it's a draft, and still as the grader saw it.
pub fn Session.current_draft(self, state: State) -> Piece {
  name = @piece_name()
  piece = state.piece(name)
  if piece.status is :confirmed { fail Refusal(:final, "{name} is already confirmed") }
  if @inspection?.seen != piece or @inspection?.tags != state.tags_in(piece) {
    fail Refusal(:changed, "another grader has changed {name}, so SHOW it again")
  }

  piece
}

// If the grader was shown this name in a draft, it has to mean the same pearl now. So this fails
// as `current_draft` does.
pub fn Session.check_as_shown(self, state: State, id: Name) {
  claim if succeeds { @knows_pearl(state, id) }

  seen = @inspection?.seen else return
  if seen.status is :draft and seen.place_of(id) is not none { _ = @current_draft(state) }
}
