// Carries out requests. A command edits a draft of the State, which is discarded if it's refused.
import ./protocol { Command, Query }
import ./state { State }

// A reply is any number of rows, each indented, and then one line that begins with OK.
pub data Reply { rows: List<Text> = [], summary: Text }

pub fn Reply.text(self) -> Text {
  var text = ""
  for row in @rows { text.add("  {row}\n") }
  text + "OK {@summary}\n"
}

pub fn answer(state: State, query: Query) -> Reply {
  match query {
    :pearl(id) => {
      pearl = state.pearl(id)
      Reply { summary: "{id} {pearl.tray} {pearl.grades()}" }
    }
  }
}

pub fn run(edit state: State, command: Command) -> Reply {
  match command {
    :add(pearl) => {
      state.add_pearl(pearl)
      Reply { summary: "added {pearl.id}" }
    }
  }
}
