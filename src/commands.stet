// Carries out requests. A command edits a draft of the State, which is discarded if it's refused.
import ./compose
import ./protocol { Command, Query }
import ./refusal { Refusal }
import ./replies { Reply }
import ./state { State }

pub fn answer(state: State, query: Query) -> Reply {
  match query {
    :help => Reply { rows: protocol.help(), summary: "help" }
    :pearl(id) => Reply { summary: replies.pearl_row(state.pearl(id), state.holder_of(id)) }
    :pearls(tray) => {
      var pearls = state.all_pearls()
      if tray is some(name) { pearls.retain(pearl => pearl.tray == name) }
      pearls.sort_by(pearl => pearl.tray_order())
      rows = pearls.map(pearl => replies.pearl_row(pearl, state.holder_of(pearl.id)))
      Reply { rows, summary: rows.size.with_noun("pearl", "pearls") }
    }
    :pieces => {
      rows = state.all_pieces().map(((name, piece)) => replies.piece_summary(name, piece))
      Reply { rows, summary: rows.size.with_noun("piece", "pieces") }
    }
  }
}

pub fn run(edit state: State, command: Command) -> Reply {
  match command {
    :add(pearl) => {
      state.add_pearl(pearl)
      Reply { summary: "added {pearl.id}" }
    }
    :remove(id) => {
      state.remove_pearl(id)
      Reply { summary: "removed {id}" }
    }
    :open(name, brief, size) => {
      if state.has_piece(name) { fail Refusal(:exists, "there is already a piece {name}") }
      piece = compose.propose(brief, size, state.loose_pearls())
        else fail Refusal(:nomatch, "found no match among the loose pearls")
      state.save_piece(name, piece)
      replies.whole_piece(name, piece)
    }
  }
}
