// Carries out requests. A command edits a draft of the State, which is discarded if it's refused.
import ./pearl { Pearl }
import ./protocol { Command, Query }
import ./state { State }

// A reply is any number of rows, each indented, and then one line that begins with OK.
pub data Reply { rows: List<Text> = [], summary: Text }

pub fn Reply.text(self) -> Text {
  var text = ""
  for row in @rows { text.add("  {row}\n") }
  text + "OK {@summary}\n"
}

pub fn answer(state: State, query: Query) -> Reply {
  match query {
    :help => Reply { rows: protocol.help(), summary: "help" }
    :pearl(id) => Reply { summary: describe_pearl(state.pearl(id)) }
    :pearls(tray) => {
      var pearls = state.all_pearls()
      if tray is some(name) { pearls.retain(pearl => pearl.tray == name) }
      pearls.sort_by(pearl => pearl.tray_order())
      Reply { rows: pearls.map(describe_pearl), summary: pearls.size.with_noun("pearl", "pearls") }
    }
  }
}

fn describe_pearl(pearl: Pearl) -> Text { "{pearl.id} {pearl.tray} {pearl.grades()}" }

pub fn run(edit state: State, command: Command) -> Reply {
  match command {
    :add(pearl) => {
      state.add_pearl(pearl)
      Reply { summary: "added {pearl.id}" }
    }
    :remove(id) => {
      state.remove_pearl(id)
      Reply { summary: "removed {id}" }
    }
  }
}
