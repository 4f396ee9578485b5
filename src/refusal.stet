// Why a command was refused. The client gets "ERR", the code's name and the message.

pub type Code =
  | unknown   // There's no such command.
  | bad       // An argument is missing, malformed or out of range.
  | missing   // There's no such pearl, piece or place.
  | exists    // The name is in use, or is kept for a removed pearl's rejections.
  | held      // The pearl is in a piece.
  | nomatch   // The search found no arrangement.
  | mode      // The command is only for inspection mode.
  | changed   // Another grader has changed the piece since this one was shown it.
  | final     // The piece is confirmed, so it can't be changed.
  | draft     // The piece isn't confirmed, so it has no picking list.
  | pinned    // A pinned pearl would have to move.
  | rejected  // The draft still has rejected neighbors side by side.
  | unfit     // The pearl doesn't suit the place, or a BLEND is for a pair of earrings.
  | full      // One of the server's quotas is used up.

pub data Refusal { code: Code, message: Text }

pub fn Refusal.new(code: Code, message: Str) -> Refusal { Refusal { code, message } }

pub fn Refusal.line(self) -> Text { "ERR {@code.name} {@message}\n" }
