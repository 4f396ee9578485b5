// The stored data, and the rules that every change to it has to follow.
import server/saved_state
import server/store
import ./pearl { Name, Neighbors, Pearl, are_side_by_side, has_no_repeats, neighbors }
import ./piece { Piece, meets }
import ./refusal { Refusal }
import ./stock { Pool }

const max_pearls = 100_000
const max_rejections = 100_000

data Rejection {}

// Tells a pearl from any other that has had its name, even one with the same tray and grades. Each
// name has a different tag, which an ADD or a REMOVE leaves alone. A RENAME takes it along.
pub data Tag { first_name: Name, generation: Int = 0 }

data PieceIndexes { pearl: store.Index<Name> }

PieceIndexes is store.Indexes<Name, Piece> {
  fn add_keys(edit self, _name: Name, piece: Piece) {
    claim every id: Name { @pearl.has(id) == ((old @pearl).has(id) or piece.holds(id)) }

    for place, pearl in piece.pearls {
      invariant every id: Name {
        @pearl.has(id) == ((old @pearl).has(id) or any i in 0..place { piece.pearls[i].id == id })
      }

      @pearl.add_unique(pearl.id)
    }
  }
}

pub type State {
  pearls: store.Table<Name, Pearl> = store.Table(max_rows: max_pearls),
  pieces: store.Table<Name, Piece, store.InMemory, PieceIndexes> = store.Table(),
  rejections: store.Table<Neighbors, Rejection> = store.Table(max_rows: max_rejections),

  // Has the names that a RENAME has touched. Only sessions compare tags, and none outlives a start.
  tags: store.Table<Name, Tag, store.Unsaved> = store.Table(),
}

pub State is store.Tables

pub const database = saved_state.Database<State>.new()

pub fn State.new() -> State { State {} }

pub State is saved_state.Stored {
  // This runs after every change, and nothing is saved if a rule is broken. A `proved require`
  // shows that no command can break one, including any that's added later.
  fn rules(before: State, after: State, edit tx: saved_state.Tx) {
    // A piece has its own copy of each pearl, so that its claims can speak of their grades.
    copies_are_true = after.pieces.all_changes(before.pieces, (_, _, changed) => {
      piece = changed else return true
      piece.pearls.all(pearl => after.pearls.get(pearl.id) == pearl)
    })

    tx.guard_rule("a piece's pearls are in the harvest", copies_are_true)

    nothing_is_shared = after.pieces.all_changes(before.pieces, (_, _, changed) => {
      piece = changed else return true
      piece.pearls.all(pearl => after.pieces.count_by(it => it.pearl, pearl.id) == 1)
    })

    tx.guard_rule("no pearl is in two pieces", nothing_is_shared)

    only_loose_change = after.pearls.all_old_rows(before.pearls, pearl => after.is_loose(pearl.id))
    tx.guard_rule("a pearl in a piece isn't changed or removed", only_loose_change)

    only_drafts_change = after.pieces.all_old_rows(before.pieces, piece => piece.status is :draft)
    kept_confirmed =
      tx.keeps_rule("a confirmed piece is never changed or removed", only_drafts_change)
    proved require kept_confirmed

    pins_stay = after.pieces.all_changes(before.pieces, (_, was, now) => {
      (some(old_piece), some(piece)) = (was, now) else return true
      old_piece.pinned.all(place => after.has_same_pearl(before, old_piece, piece, place))
    })

    kept_pins = tx.keeps_rule("a pinned pearl stays in its place", pins_stay)
    proved require kept_pins

    designs_are_met = after.pieces.all_changes(before.pieces, (_, was, now) => {
      piece = now else return true
      if was is some(old_piece) {
        if piece.design != old_piece.design { return false }
        if after.has_same_pearls(before, old_piece, piece) { return true }
      }

      meets(piece.design, piece.pearls)
    })

    kept_designs =
      tx.keeps_rule("a piece meets the design that it was opened with", designs_are_met)
    proved require kept_designs

    rejections_last = after.rejections.all_changes(before.rejections, (pair, _, now) => {
      now is not none or after.has_moved_rejection(before, pair)
    })

    kept_rejections = tx.keeps_rule("a rejection is never forgotten", rejections_last)
    proved require kept_rejections

    pieces_keep_apart = after.pieces.all_changes(before.pieces, (_, was, now) => {
      piece = now else return true
      if piece.status is :draft
          and was is some(old_piece)
          and after.has_same_pearls(before, old_piece, piece) {
        return true
      }

      not piece.all_neighbors().any(pair => after.rejections.has(pair))
    })

    rejected_are_apart = after.rejections.all_changes(before.rejections, (pair, _, _) => {
      // A RENAME can move all the rejections there are, so most are settled without reading a
      // piece.
      if not after.are_in_one_piece(pair) { return true }
      name = after.piece_joining(pair) else return true
      after.pieces.get(name)?.status == :draft
    })

    tx.guard_rule(
      "rejected neighbors are only side by side in a draft that hasn't moved",
      pieces_keep_apart and rejected_are_apart,
    )

    // The guarded rules above depend on rows that a change doesn't read, so they're proved of the
    // whole State. Only tests may skip this, as package.stet says.
    if not tx.skips_proof {
      proved require if before.is_valid() { after.is_valid() }
      proved require if before.is_valid() { only_loose_change }
      proved require if before.is_valid() { after.has_arranged_apart_since(before) }
    }
  }
}

// ## What's true of everything that's saved
// A new State is valid, and every change keeps it so. None of this relies on the index.

pub spec fn State.is_valid(self) -> Bool {
  @has_true_copies() and @shares_no_pearl() and @confirms_no_rejected()
}

pub proof fn new_state_is_valid() { claim State.new().is_valid() }

// **One piece.** No pearl is in two pieces, whether they're drafts or confirmed.
spec fn State.shares_no_pearl(self) -> Bool {
  every name: Name {
    every other: Name {
      every id: Name {
        if @has_in(name, id) and @has_in(other, id) { name == other }
      }
    }
  }
}

// **Rejections.** No confirmed piece has two pearls side by side that have been rejected as
// neighbors.
spec fn State.confirms_no_rejected(self) -> Bool {
  every name: Name {
    if @pieces.row(name) is some(piece) and piece.status is :confirmed {
      @keeps_apart(piece.pearls)
    }
  }
}

// Nor has any piece that was just proposed, or in which a pearl has just moved. So a draft only
// gets such neighbors when they're rejected where they lie.
pub spec fn State.has_arranged_apart_since(self, before: State) -> Bool {
  every name: Name {
    if @pieces.row(name) is some(piece) and before.pieces.row(name)?.pearls != piece.pearls {
      @keeps_apart(piece.pearls) or @has_only_renamed(before, name)
    }
  }
}

// Each place has the pearl that it had, under the same name, or under one that was unused.
spec fn State.has_only_renamed(self, before: State, name: Name) -> Bool {
  (some(was), some(piece)) = (before.pieces.row(name), @pieces.row(name)) else return false
  piece.pearls.size == was.pearls.size and every place, pearl in piece.pearls {
    old_id = was.pearls[place].id
    is_renamed = @pearls.row(old_id) is none and before.pearls.row(pearl.id) is none
    pearl == Pearl { ..was.pearls[place], id: pearl.id } and (pearl.id == old_id or is_renamed)
  }
}

pub spec fn State.keeps_apart(self, pearls: [Pearl]) -> Bool {
  every i in 1..pearls.size { not @rejects(pearls[i - 1].id, pearls[i].id) }
}

pub spec fn State.rejects(self, a: Name, b: Name) -> Bool {
  @rejections.row((a, b)) is not none or @rejections.row((b, a)) is not none
}

// A piece's pearls are in the harvest, with the grades that they were entered with.
spec fn State.has_true_copies(self) -> Bool {
  (every id: Name {
    if @pearls.row(id) is some(pearl) { pearl.id == id }
  })
    and every name: Name {
      if @pieces.row(name) is some(piece) {
        every pearl in piece.pearls { @pearls.row(pearl.id) == pearl }
      }
    }
}

spec fn State.has_in(self, name: Name, id: Name) -> Bool {
  @pieces.row(name) is some(piece) and piece.holds(id)
}

pub spec fn State.is_free(self, pearl: Pearl) -> Bool {
  @pearls.row(pearl.id) == pearl and every name: Name { not @has_in(name, pearl.id) }
}

// The piece could be saved under this name. Each pearl is loose or already there, and none is
// beside one that it was rejected with, unless it's a draft in which nothing has moved.
pub spec fn State.could_save(self, name: Name, piece: Piece) -> Bool {
  is_unmoved_draft = piece.status is :draft and @pieces.row(name)?.pearls == piece.pearls
  (is_unmoved_draft or @keeps_apart(piece.pearls)) and every pearl in piece.pearls {
    @is_free(pearl) or (@pieces.row(name) is some(saved) and saved.pearls.has(pearl))
  }
}

// ## Pearls

pub spec fn State.saved_pearl(self, id: Name) -> Pearl? { @pearls.row(id) }

pub fn State.pearl(self, id: Name) -> Pearl {
  @pearls.get(id) else fail Refusal(:missing, "there is no pearl {id}")
}

pub fn State.pearl_count(self) -> Size { @pearls.size() }

pub fn State.all_pearls(self) -> List<Pearl> {
  claim if @has_true_copies() {
    has_no_repeats(result) and every pearl in result { @pearls.row(pearl.id) == pearl }
  }

  spec rows = @pearls.entries()
  pearls = @pearls.all().values()
  prove pearls.size == rows.size and every i in 0..rows.size { pearls[i] == rows[i].1 }

  pearls
}

// Returns the name of the piece that has this pearl, whether it's a draft or confirmed.
pub fn State.holder_of(self, id: Name) -> Name? {
  claim every name: Name { @has_in(name, id) == (result == name) }

  @pieces.find(it => it.pearl, id).map(row => row.0)
}

fn State.is_loose(self, id: Name) -> Bool {
  claim result == every name: Name { not @has_in(name, id) }

  @pieces.count_by(it => it.pearl, id) == 0
}

pub fn State.pool(self) -> Pool {
  claim if @has_true_copies() {
    has_no_repeats(result.loose) and every pearl in result.loose { @is_free(pearl) }
  }

  claim every a: Name {
    every b: Name { result.rejects(a, b) == @rejects(a, b) }
  }

  claim every name: Name {
    if @has_true_copies() and @pieces.row(name) is some(piece) {
      result.is_distinct_from(piece.pearls)
    }
  }

  Pool {
    loose: @all_pearls().filter(pearl => @is_loose(pearl.id)),
    rejected: @rejections.all().keys(),
  }
}

pub fn State.loose_pearl(self, id: Name) -> Pearl {
  claim if succeeds and @is_valid() { result.id == id and @is_free(result) }

  if @holder_of(id) is some(name) { fail Refusal(:held, "{id} is in {name}") }
  @pearl(id)
}

pub fn State.check_unused(self, id: Name) {
  if @pearls.has(id) { fail Refusal(:exists, "there is already a pearl {id}") }
}

pub fn State.add_pearl(edit self, pearl: Pearl) {
  claim if (old self).is_valid() { @is_valid() }

  @check_unused(pearl.id)
  if @pearls.size() >= max_pearls { fail Refusal(:full, "the harvest has {max_pearls} pearls") }
  @pearls.insert(pearl.id, pearl)
}

pub fn State.remove_pearl(edit self, id: Name) {
  claim if (old self).is_valid() { @is_valid() }

  _ = @loose_pearl(id)
  @pearls.remove(id)
}

// ## Renaming

// A removed pearl's name is kept for it as long as it has rejections.
pub fn State.check_new_name(self, id: Name) {
  claim if succeeds {
    @pearls.row(id) is none and every other: Name { not @rejects(id, other) }
  }

  @check_unused(id)
  if @rejections.all().keys().any(pair => has_name(pair, id)) {
    fail Refusal(:exists, "{id} was removed, and still has rejections")
  }
}

// The new name has to pass `check_new_name`. The pearl's rejections go with it, but a piece that
// has it has to be saved too.
pub fn State.rename_pearl(edit self, id: Name, new_id: Name) {
  claim if succeeds { @has_rejections_of(old self, id, new_id) }

  pearl = @pearl(id)
  @pearls.remove(id)
  @pearls.insert(new_id, Pearl { ..pearl, id: new_id })
  @move_rejections(id, new_id)

  // The freed name is for a new pearl, so it gets a tag that no pearl has had.
  (tag, retired) = (@tag_of(id), @tag_of(new_id))
  @tags.put(new_id, tag)
  @tags.put(id, Tag { ..retired, generation: retired.generation + 1 })
}

pub fn State.tag_of(self, id: Name) -> Tag { @tags.get(id) else Tag { first_name: id } }

pub fn State.tags_in(self, piece: Piece) -> List<Tag> {
  piece.pearls.map(pearl => @tag_of(pearl.id))
}

// An old data folder may have a name that's rejected with itself, where a pearl took the name of a
// removed one that it was rejected with. That becomes a rejection between the two names again.
fn State.move_rejections(edit self, id: Name, new_id: Name) {
  claim @has_rejections_of(old self, id, new_id)

  // `State.rules` relies on this.
  claim every pair: Neighbors {
    if (old @rejections).row(pair) is not none {
      @rejections.row(if has_name(pair, id) { moved_pair(pair, id, new_id) } else { pair })
        is not none
    }
  }

  moved = @rejections.all().keys().filter(pair => has_name(pair, id))
  prove every pair: Neighbors {
    moved.has(pair) == (has_name(pair, id) and @rejections.row(pair) is not none)
  }

  for done, pair in moved {
    invariant every key: Neighbors {
      (@rejections.row(key) is not none)
        == ((old @rejections).row(key) is not none and not moved[..done].has(key))
    }

    @rejections.remove(pair)
  }

  for done, pair in moved {
    invariant every key: Neighbors {
      is_kept = (old @rejections).row(key) is not none and not has_name(key, id)
      (@rejections.row(key) is not none)
        == (is_kept or any i in 0..done { moved_pair(moved[i], id, new_id) == key })
    }

    @rejections.put(moved_pair(pair, id, new_id), Rejection {})
  }
}

fn has_name(pair: Neighbors, id: Name) -> Bool { pair.0 == id or pair.1 == id }

fn moved_pair(pair: Neighbors, id: Name, new_id: Name) -> Neighbors {
  neighbors(new_id, if pair.0 == id { pair.1 } else { pair.0 })
}

// The old name's rejections have all gone to the new one, and no others have changed.
pub spec fn State.has_rejections_of(self, before: State, id: Name, new_id: Name) -> Bool {
  every a: Name {
    every b: Name {
      is_moved = (a == new_id and before.rejects(id, b)) or (b == new_id and before.rejects(a, id))
      @rejects(a, b) == (is_moved or (a != id and b != id and before.rejects(a, b)))
    }
  }
}

// A pearl has left one name for another that was unused, with the same tray and grades.
fn State.has_renamed(self, before: State, id: Name, new_id: Name) -> Bool {
  pearl = before.pearls.get(id) else return false
  not @pearls.has(id)
    and not before.pearls.has(new_id)
    and @pearls.get(new_id) == Pearl { ..pearl, id: new_id }
}

// Two versions of a piece have the same pearl in this place, though it may have been renamed.
fn State.has_same_pearl(self, before: State, was: Piece, now: Piece, place: Int) -> Bool {
  if now.pearls.get(place) == was.pearls.get(place) { return true }
  (some(old_pearl), some(pearl)) = (was.pearls.get(place), now.pearls.get(place)) else return false
  pearl == Pearl { ..old_pearl, id: pearl.id } and @has_renamed(before, old_pearl.id, pearl.id)
}

fn State.has_same_pearls(self, before: State, was: Piece, now: Piece) -> Bool {
  now.pearls.size == was.pearls.size
    and every place in 0..now.pearls.size { @has_same_pearl(before, was, now, place) }
}

// One of the two has been renamed, and they're rejected under its new name.
fn State.has_moved_rejection(self, before: State, pair: Neighbors) -> Bool {
  not @pearls.all_changes(before.pearls, (new_id, _, _) => {
    not (@has_renamed(before, pair.0, new_id) and @rejections.has(neighbors(new_id, pair.1)))
      and not (@has_renamed(before, pair.1, new_id) and @rejections.has(neighbors(new_id, pair.0)))
  })
}

// ## Pieces

pub spec fn State.saved_piece(self, name: Name) -> Piece? { @pieces.row(name) }

pub fn State.has_piece(self, name: Name) -> Bool { @pieces.has(name) }

pub fn State.piece(self, name: Name) -> Piece {
  @pieces.get(name) else fail Refusal(:missing, "there is no piece {name}")
}

pub fn State.all_pieces(self) -> List<(Name, Piece)> { @pieces.all().to_list() }

pub fn State.save_piece(edit self, name: Name, piece: Piece) {
  claim if (old self).is_valid() and (old self).could_save(name, piece) {
    @is_valid() and @has_arranged_apart_since(old self)
  }

  @pieces.put(name, piece)
}

pub fn State.remove_piece(edit self, name: Name) {
  claim if (old self).is_valid() { @is_valid() }

  @pieces.remove(name)
}

// ## Rejections

pub spec fn State.joins(self, name: Name, pair: Neighbors) -> Bool {
  @pieces.row(name) is some(piece) and are_side_by_side(piece.pearls, pair.0, pair.1)
}

fn State.are_in_one_piece(self, pair: Neighbors) -> Bool {
  holders = @pieces.all_with_key(it => it.pearl, pair.0).keys()
  @pieces.all_with_key(it => it.pearl, pair.1).keys().any(name => holders.has(name))
}

// Returns the name of the piece in which these two are side by side.
pub fn State.piece_joining(self, pair: Neighbors) -> Name? {
  claim every name: Name {
    if pair.0 <= pair.1 { (result == name) == @joins(name, pair) }
  }

  (name, piece) = try @pieces.find(it => it.pearl, pair.0)
  if piece.all_neighbors().has(pair) { name } else { none }
}

// Returns a draft's neighbors that have been rejected, all in stringing order.
pub fn State.still_to_part(self, piece: Piece) -> List<(Name, Name)> {
  claim result.is_empty() == @keeps_apart(piece.pearls)

  var found = List<(Name, Name)>()
  for place in 1..piece.pearls.size {
    (left, right) = (piece.pearls[place - 1].id, piece.pearls[place].id)
    if @rejections.has((left, right)) or @rejections.has((right, left)) {
      found.push((left, right))
    }
  }

  found
}

pub fn State.add_rejection(edit self, pair: Neighbors) {
  claim if succeeds { @rejects(pair.0, pair.1) }
  claim every a: Name {
    every b: Name {
      if pair != (a, b) and pair != (b, a) { @rejects(a, b) == (old self).rejects(a, b) }
    }
  }

  claim if (old self).is_valid() {
    @is_valid() or any name: Name {
      @joins(name, pair) and @saved_piece(name)?.status == :confirmed
    }
  }

  if @rejections.has(pair) { return }
  if @rejections.size() >= max_rejections {
    fail Refusal(:full, "there are {max_rejections} rejections")
  }

  @rejections.insert(pair, Rejection {})
}
