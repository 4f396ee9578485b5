// What one connection is looking at. Several graders may inspect the same piece, so a session
// remembers it as it was last shown, and a grader can't act on a piece that they haven't seen.
import ./pearl { Name }
import ./piece { Piece }
import ./refusal { Refusal }
import ./state { State }

data Inspection { name: Name, seen: Piece }

pub type Session { inspection: Inspection? = none }

pub fn Session.new() -> Session { Session {} }

// Call this with each version of a piece that the grader is shown.
pub fn Session.look_at(edit self, name: Name, piece: Piece) {
  @inspection = Inspection { name, seen: piece }
}

pub spec fn Session.last_seen(self, name: Name) -> Piece? {
  if @inspection is some(current) and current.name == name { current.seen } else { none }
}

pub spec fn Session.has_no_piece(self) -> Bool { @inspection is none }

pub fn Session.leave(edit self) { @inspection = none }

pub fn Session.is_inspecting(self, name: Name) -> Bool { @inspection?.name == name }

pub fn Session.piece_name(self) -> Name {
  @inspection?.name else fail Refusal(:mode, "INSPECT a piece first")
}

// Returns the piece under inspection, provided that it's a draft, and still as the grader saw it.
pub fn Session.current_draft(self, state: State) -> Piece {
  name = @piece_name()
  piece = state.piece(name)
  if piece.status is :confirmed { fail Refusal(:final, "{name} is already confirmed") }
  if @inspection?.seen != piece {
    fail Refusal(:changed, "another grader has changed {name}, so SHOW it again")
  }

  piece
}
