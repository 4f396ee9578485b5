// Handles one connection. A command gets its reply only once its change is on disk.
import error
import net
import server/listener
import server/rules
import ./commands
import ./protocol
import ./refusal { Refusal }
import ./replies { Reply }
import ./session { Session }
import ./state { database }

const max_line_size = 1_024
const listing_bytes_per_pearl = 500  // About how much memory it takes to build a listing.

pub const options: listener.Options = listener.Options {
  idle_timeout: 2h,  // A grader may look at a strand for a long time.
  request_read_timeout: 5m,
  shutdown_timeout: 10s,
}

pub fn handle_connection(edit connection: listener.Connection) {
  connection.send("OK pearl matching table; HELP lists the commands\n")
  var session = Session(), is_first_line = true
  loop {
    connection.mark_idle()  // A shutdown doesn't wait for a connection that is between requests.
    line = connection.read_line(max_line_size)
    reply = {
      respond(edit connection, edit session, line) else break
    } catch e {
      match e {
        // The client may be speaking another protocol, so its later lines mustn't be run.
        Refusal(refusal) if is_first_line and refusal.code is :unknown =>
          return connection.send(refusal.line())
        Refusal(refusal) => refusal.line()
        listener.EndReason(reason) => fail reason
        error.Error(failure) => {
          Log.line("can't save a change: {failure}")
          return connection.send("ERR down the change may or may not have been saved\n")
        }
      }
    }

    connection.send(reply)
    is_first_line = false
  }

  connection.send("BYE\n")
}

// Returns the reply, or none for QUIT.
fn respond(edit connection: listener.Connection, edit session: Session, line: [u8]) -> Text? {
  // **The wrong piece.** A refused STRAND, PAIR or INSPECT leaves nothing under inspection, so a
  // verdict that was typed ahead can't land on the piece before. Other refusals leave it as it was.
  claim if fails {
    if protocol.asks_for_a_piece(line) { session.has_no_piece() } else { session == old session }
  }

  if protocol.asks_for_a_piece(line) { session.leave() }
  match protocol.parse(line) {
    :query(query) => {
      if query is :pearls(_) | :pieces {
        connection.reserve_memory(database.state().pearl_count() * listing_bytes_per_pearl)
      }

      commands.answer(database.state(), edit session, query).text()
    }
    :command(command) => save(edit session, command).text()
    :quit => none
  }
}

// The whole command is one change, search included, so the pearls that it finds are still loose
// when it takes them. The session only moves on if that change is saved.
fn save(edit session: Session, command: protocol.Command) -> Reply {
  (reply, next_session) = database.change(rules.no_caller(), (state, _) => {
    var draft = copy session
    outcome = commands.run(edit state, edit draft, command)
    (outcome, draft)
  })

  session = next_session
  reply
}

// The listener calls this whenever a connection ends, unless handle_connection returned normally.
pub fn send_goodbye(socket: net.Conn, reason: listener.EndReason) {
  match reason {
    :full => _ = Net.write(socket, "BYE the server is full\n")
    :draining => _ = Net.write(socket, "BYE the server is stopping\n")
    :idle => _ = Net.write(socket, "BYE idle for too long\n")
    :too_long => _ = Net.write(socket, "BYE the line is too long\n")
    :stopped(_) | :closed | :aborted => {}
  }
}
