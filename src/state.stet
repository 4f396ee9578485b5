// The stored data, and the rules that every change to it has to follow.
import server/saved_state
import server/store
import ./pearl { Name, Pearl }
import ./refusal { Refusal }

const max_pearls = 100_000

pub type State { pearls: store.Table<Name, Pearl> = store.Table(max_rows: max_pearls) }

pub State is store.Tables

pub const database = saved_state.Database<State>.new()

pub fn State.new() -> State { State {} }

pub State is saved_state.Stored {
  fn rules(_before: State, _after: State, edit _tx: saved_state.Tx) {}
}

// ## Pearls

pub fn State.pearl(self, id: Name) -> Pearl {
  @pearls.get(id) else fail Refusal(:missing, "there is no pearl {id}")
}

pub fn State.all_pearls(self) -> List<Pearl> { @pearls.all().values() }

pub fn State.add_pearl(edit self, pearl: Pearl) {
  if @pearls.has(pearl.id) { fail Refusal(:exists, "there is already a pearl {pearl.id}") }
  if @pearls.size() >= max_pearls { fail Refusal(:full, "the harvest has {max_pearls} pearls") }
  @pearls.insert(pearl.id, pearl)
}

pub fn State.remove_pearl(edit self, id: Name) {
  _ = @pearl(id)
  @pearls.remove(id)
}
