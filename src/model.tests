// A slow, plain model of the table, written from README.md and NOTES.md. It uses none of the
// server's code. Its pearls differ only in color, and any two may mirror each other, so it can tell
// just which commands have to be accepted. It has only eight names, so that a RENAME often meets
// what a removed pearl left behind.
import random

pub const ids: List<Text> = ["a", "b", "c", "d", "e", "f", "g", "h"]
pub const piece_names: List<Text> = ["hina", "moana"]

// These are one step after another on the wheel.
const colors: List<Text> = ["green", "pistachio", "gold"]

// The shade that a pearl has if it's entered under this name.
fn first_shade(id: Str) -> Int {
  if id == "h" { 2 } else if id == "f" or id == "g" { 1 } else { 0 }
}

pub fn Model.color_of(self, id: Str) -> Text { colors[@pearls[id]] }

fn Model.are_too_far_apart(self, a: Str, b: Str, blend: Int?) -> Bool {
  blend is some(steps) and (@pearls[a] - @pearls[b]).abs() > steps
}

// A pair has two pearls, and a strand has five.
pub data ModelPiece {
  ids: List<Text>,
  pins: Set<Text> = Set(),
  is_confirmed: Bool = false,
  blend: Int? = none,
}

fn labels(size: Int) -> List<Text> {
  if size == 2 { ["L1", "R1"] } else { ["L2", "L1", "C", "R1", "R2"] }
}

pub type Action =
  | add(id: Text)
  | remove(id: Text)
  | rename(id: Text, new_id: Text)
  | open(name: Text, size: Int, center: Text?, blend: Int?)
  | inspect(name: Text)
  | pin(id: Text, label: Text)
  | unpin(id: Text)
  | reject(a: Text, b: Text)
  | blend(steps: Int?)
  | confirm
  | discard

const settings = "tolerance=0 color-tolerance=2 shape=round size=20"

pub fn Action.line(self) -> Text {
  match self {
    :add(id) => "ADD {id} t1 20 round {colors[first_shade(id)]} good"
    :remove(id) => "REMOVE {id}"
    :rename(id, new_id) => "RENAME {id} {new_id}"
    :open(name, 2, _, _) => "PAIR {name} {settings}"
    :open(name, _, center, blend) => {
      var line = "STRAND {name} length=100 taper=0 {settings}"
      if center is some(id) { line.add(" center={id}") }
      if blend is some(steps) { line.add(" blend={steps}") }
      line
    }
    :inspect(name) => "INSPECT {name}"
    :pin(id, label) => "PIN {id} {label}"
    :unpin(id) => "UNPIN {id}"
    :reject(a, b) => "REJECT {a} {b}"
    :blend(some(steps)) => "BLEND {steps}"
    :blend(none) => "BLEND off"
    :confirm => "CONFIRM"
    :discard => "DISCARD"
  }
}

// What a change calls for. The server may choose any `size` pearls that `allows` accepts.
pub data Order {
  name: Text,
  size: Int,
  pins: Map<Int, Text>,
  rejected: Set<(Text, Text)>,
  blend: Int?,
}

// What a grader was last shown, and which pearls its names meant then.
pub data View { name: Text, piece: ModelPiece, serials: List<Int> }

pub data Model {
  pearls: Map<Text, Int> = Map(),  // Each one's shade.
  pieces: Map<Text, ModelPiece> = Map(),
  rejected: Set<(Text, Text)> = Set(),  // Has each rejection both ways round.
  views: Map<Text, View> = Map(),

  // Each pearl has a number of its own, which stays under its name while it's removed.
  serials: Map<Text, Int> = Map(),
  add_count: Int = 0,
}

fn Model.show(edit self, grader: Str, name: Str) {
  piece = @pieces.get(name) else refuse("missing")
  @views[grader] = View { name, piece, serials: piece.ids.map(id => @serials[id]) }
}

pub data Refused { code: Text }

// Most actions are about the piece that the grader is looking at, so that many are accepted.
pub fn Model.draw_action(self, grader: Str, edit rng: random.Rng) -> Action {
  name = piece_names[rng.below(piece_names.size)]
  if not @views.has(grader) and rng.below(3) > 0 {
    return if @pieces.has(name) { :inspect(name) } else { draw_open(name, edit rng) }
  }

  if @views.get(grader) is some(view) and not @to_part(view.piece).is_empty() {
    if rng.below(4) == 0 { return :confirm }
  }

  seen = if @views.get(grader) is some(view) { copy view.piece.ids } else { copy ids[..5] }
  (any_id, at) = (ids[rng.below(ids.size)], rng.below(seen.size - 1))
  match rng.below(48) {
    0..=3 => :add(any_id)
    4..=5 => :remove(any_id)
    6..=8 => draw_open(name, edit rng)
    9..=12 => :inspect(name)
    13..=22 => :pin(any_id, labels(seen.size)[rng.below(seen.size)])
    23..=26 => :unpin(seen[at])
    27..=34 => :reject(seen[at], seen[at + 1])
    35..=36 if any_id != seen[at] => :reject(any_id, seen[at])
    37 => :confirm
    40..=47 => :blend(draw_blend(edit rng))
    else => :discard
  }
}

// The new name is usually an unused one. If there's none, a pearl is removed to make one.
pub fn Model.draw_renaming(self, edit rng: random.Rng) -> Action {
  (id, unused) = (ids[rng.below(ids.size)], ids.filter(name => not @pearls.has(name)))
  if rng.below(4) == 0 { return :rename(id, ids[rng.below(ids.size)]) }
  if unused.is_empty() { :remove(id) } else { :rename(id, unused[rng.below(unused.size)]) }
}

fn draw_open(name: Text, edit rng: random.Rng) -> Action {
  if rng.below(2) == 0 { return :open(name, 2, none, none) }
  center: Text? = if rng.below(2) == 0 { ids[rng.below(ids.size)] } else { none }
  :open(name, 5, center, draw_blend(edit rng))
}

fn draw_blend(edit rng: random.Rng) -> Int? {
  steps = rng.below(4)
  if steps < 3 { steps } else { none }
}

pub fn Model.holder_of(self, id: Str) -> Text? {
  @pieces.keys().first_where(name => @pieces[name].ids.has(id))
}

// Returns each two neighbors that have been rejected, as in "b a", in stringing order.
pub fn Model.to_part(self, piece: ModelPiece) -> List<Text> {
  var found = List<Text>()
  for place in 1..piece.ids.size {
    (left, right) = (piece.ids[place - 1], piece.ids[place])
    if @rejected.has((left, right)) { found.push("{left} {right}") }
  }

  found
}

// Fails with the code that the server has to give. If the server has pearls to choose, this returns
// the order, and `arrange` finishes the change.
pub fn Model.act(edit self, grader: Str, action: Action) -> Order? {
  @carry_out(grader, action) catch refused {
    if action is :open(_, _, _, _) | :inspect(_) { _ = @views.swap_remove(grader) }
    fail refused
  }
}

fn Model.carry_out(edit self, grader: Str, action: Action) -> Order? {
  match action {
    :add(id) => {
      if @pearls.has(id) { refuse("exists") }
      @pearls[id] = first_shade(id)
      @add_count += 1
      if not @serials.has(id) { @serials[id] = @add_count }
    }
    :remove(id) => {
      @expect_loose(id)
      _ = @pearls.swap_remove(id)
    }
    :rename(id, new_id) => @rename(grader, id, new_id)
    :open(name, size, center, blend) => {
      if @pieces.has(name) { refuse("exists") }
      var order = Order { name, size, pins: Map(), rejected: @rejected, blend }
      if center is some(id) {
        @expect_loose(id)
        order.pins[2] = id
      }

      return @possible(order)
    }
    :inspect(name) => @show(grader, name)
    :pin(id, label) => {
      var order = @repair_order(grader)
      place = labels(order.size).find(label) else refuse("missing")
      if @holder_of(id) != order.name { @expect_loose(id) }
      if order.pins.any((at, pinned) => (at == place) != (pinned == id)) { refuse("pinned") }
      order.pins[place] = id
      edit piece = @pieces[order.name]
      if piece.ids[place] != id { return @possible(order) }
      piece.pins.add(id)
      @show(grader, order.name)
    }
    :unpin(id) => {
      var (name, piece) = @draft(grader)
      if not piece.ids.has(id) { refuse("missing") }
      piece.pins.swap_remove(id)
      @pieces[name] = piece
      @show(grader, name)
    }
    :reject(a, b) => return @reject(grader, a, b)
    :blend(steps) => return @blend(grader, steps)
    :confirm | :discard => {
      (name, piece) = @draft(grader)
      if action is :confirm and not @to_part(piece).is_empty() { refuse("rejected") }
      @pieces[name] = ModelPiece { ..piece, is_confirmed: true }
      if action is :discard { _ = @pieces.swap_remove(name) }
      _ = @views.swap_remove(grader)
    }
  }

  none
}

pub fn Model.arrange(edit self, grader: Str, order: Order, chosen: List<Text>) {
  expect chosen.size == order.size and @allows(order, chosen)
  piece = ModelPiece { ids: chosen, pins: Set.of(order.pins.values()), blend: order.blend }
  @pieces[order.name] = piece
  @show(grader, order.name)
  @rejected = order.rejected
}

fn refuse(code: Str) -> never { fail Refused { code } }

fn Model.expect_loose(self, id: Str) {
  if not @pearls.has(id) { refuse("missing") }
  if @holder_of(id) is not none { refuse("held") }
}

fn Model.draft(self, grader: Str) -> (Text, ModelPiece) {
  view = @views.get(grader) else refuse("mode")
  piece = @pieces.get(view.name) else refuse("missing")
  if piece.is_confirmed { refuse("final") }
  if piece != view.piece or piece.ids.map(id => @serials[id]) != view.serials { refuse("changed") }
  (view.name, piece)
}

// A grader who names a pearl of the draft that they were shown is refused as their CONFIRM would
// be.
fn Model.expect_as_shown(self, grader: Str, id: Text) {
  view = @views.get(grader) else return
  if not view.piece.is_confirmed and view.piece.ids.has(id) { _ = @draft(grader) }
}

fn Model.repair_order(self, grader: Str) -> Order {
  (name, piece) = @draft(grader)
  var pins = Map<Int, Text>()
  for place, id in piece.ids {
    if piece.pins.has(id) { pins[place] = id }
  }

  Order { name, size: piece.ids.size, pins, rejected: @rejected, blend: piece.blend }
}

fn Model.reject(edit self, grader: Str, a: Text, b: Text) -> Order? {
  for id in [a, b] { @expect_as_shown(grader, id) }
  if not @pearls.has(a) or not @pearls.has(b) { refuse("missing") }
  for name, piece in @pieces {
    (some(at_a), some(at_b)) = (piece.ids.find(a), piece.ids.find(b)) else continue
    if (at_a - at_b).abs() != 1 { continue }
    if piece.is_confirmed { refuse("final") }
    if @views.get(grader)?.name != name { refuse("mode") }
    var order = @repair_order(grader)
    if piece.pins.has(a) and piece.pins.has(b) { refuse("pinned") }
    order.rejected.extend([(a, b), (b, a)])
    if @can_finish(order, []) { return order }
  }

  @rejected.extend([(a, b), (b, a)])
  none
}

fn Model.rename(edit self, grader: Str, id: Text, new_id: Text) {
  @expect_as_shown(grader, id)
  if not @pearls.has(id) { refuse("missing") }
  if @pearls.has(new_id) or ids.any(other => @rejected.has((new_id, other))) { refuse("exists") }
  if @holder_of(id) is some(name) {
    if @pieces[name].is_confirmed { refuse("final") }
    if @views.get(grader)?.name != name { refuse("mode") }
    var (_, piece) = @draft(grader)
    piece.ids = piece.ids.map(other => if other == id { new_id } else { other })
    if piece.pins.swap_remove(id) { piece.pins.add(new_id) }
    @pieces[name] = piece
  }

  @pearls[new_id] = @pearls[id]
  @serials[new_id] = @serials[id]
  _ = @pearls.swap_remove(id)
  _ = @serials.swap_remove(id)
  if @holder_of(new_id) is some(name) { @show(grader, name) }
  partners = ids.filter(other => @rejected.has((id, other)))
  @rejected.retain(((a, b)) => a != id and b != id)
  for other in partners { @rejected.extend([(new_id, other), (other, new_id)]) }
}

fn Model.blend(edit self, grader: Str, blend: Int?) -> Order? {
  var (name, piece) = @draft(grader)
  if piece.ids.size == 2 { refuse("unfit") }

  var is_met = true
  for place in 1..piece.ids.size {
    (left, right) = (piece.ids[place - 1], piece.ids[place])
    if not @are_too_far_apart(left, right, blend) { continue }
    if piece.pins.has(left) and piece.pins.has(right) { refuse("pinned") }
    is_met = false
  }

  if not is_met { return @possible(Order { ..@repair_order(grader), blend }) }
  piece.blend = blend
  @pieces[name] = piece
  @show(grader, name)
  none
}

// Returns whether these could be the first pearls of the piece.
fn Model.allows(self, order: Order, chosen: [Text]) -> Bool {
  for place, id in chosen {
    if not @pearls.has(id) or (@holder_of(id) else order.name) != order.name { return false }
    if chosen[..place].has(id) { return false }
    if order.pins.any((at, pinned) => (at == place) != (pinned == id)) { return false }
    if place > 0 and order.rejected.has((chosen[place - 1], id)) { return false }
    if place > 0 and @are_too_far_apart(chosen[place - 1], id, order.blend) { return false }
  }

  true
}

fn Model.possible(self, order: Order) -> Order {
  if not @can_finish(order, []) { refuse("nomatch") }
  order
}

fn Model.can_finish(self, order: Order, chosen: List<Text>) -> Bool {
  if not @allows(order, chosen) { return false }
  chosen.size == order.size or ids.any(id => @can_finish(order, chosen + [id]))
}
