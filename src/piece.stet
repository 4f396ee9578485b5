// A strand or a pair of earrings. Other modules can't write its fields, so whatever the search
// proposes has to pass the checks here.
import server/store
import ./design { Design }
import ./pearl { Mm, Name, Neighbors, Pearl, neighbors }

pub type Status = draft | confirmed

// The pearls are in stringing order, from the left end.
pub type Piece {
  pub readonly design: Design,
  pub readonly pearls: List<Pearl>,
  pub readonly pinned: Set<Int> = Set(),  // The places whose pearls have to stay.
  pub readonly status: Status = :draft,
}
  claim @pearls.size == @design.place_count()

  // **Graduation.** Sizes never increase away from the center.
  claim every i in 1..@pearls.size {
    if 2 * i < @pearls.size { @pearls[i - 1].diameter <= @pearls[i].diameter }
  }
  claim every i in 1..@pearls.size {
    if 2 * i > @pearls.size { @pearls[i - 1].diameter >= @pearls[i].diameter }
  }

  // **Mirroring.** Mirrored pearls meet the chosen tolerance.
  claim every i in 0..@pearls.size {
    @design.brief.tolerance.allows(@pearls[i], @pearls[@pearls.size - 1 - i])
  }

  // No pearl is in two places.
  // allow(slow-guard): a design has 401 places at most.
  claim every i in 0..@pearls.size {
    every j in 0..i { @pearls[i].id != @pearls[j].id }
  }

pub Piece is store.Row, Equal

// Returns none if the pearls don't meet the design.
pub fn Piece.of(design: Design, take pearls: List<Pearl>) -> Piece? {
  claim (result is not none) == design.is_met_by(pearls)
  claim if result is some(piece) { piece.pearls == pearls and piece.design == design }

  if not meets(design, pearls) { return none }
  Piece { design, pearls }
}

pub fn meets(design: Design, pearls: [Pearl]) -> Bool {
  claim result == design.is_met_by(pearls)

  if pearls.size != design.place_count() { return false }
  for place, pearl in pearls {
    invariant every i in 0..place {
      design.is_suited_by(pearls[i], i)
        and design.brief.tolerance.is_met_by(pearls[i], pearls[pearls.size - 1 - i])
    }

    invariant every i in 0..place {
      every j in 0..i { pearls[i].id != pearls[j].id }
    }

    if not design.admits(pearl, place) { return false }
    if not design.brief.tolerance.allows(pearl, pearls[pearls.size - 1 - place]) { return false }
    if pearls[..place].any(earlier => earlier.id == pearl.id) { return false }
  }

  if not design.has_center() { return true }

  for place in 0..design.ranks {
    invariant every i in 1..=place { pearls[i - 1].diameter <= pearls[i].diameter }

    if pearls[place].diameter > pearls[place + 1].diameter { return false }
  }

  for place in design.ranks + 1..pearls.size {
    invariant every i in design.ranks + 1..place { pearls[i - 1].diameter >= pearls[i].diameter }

    if pearls[place].diameter > pearls[place - 1].diameter { return false }
  }

  // Pearls are added two at a time, so a strand can't be expected to come nearer than one pearl.
  design.excess(length_of(pearls)).abs() <= pearls[design.ranks].diameter
}

fn length_of(pearls: [Pearl]) -> Mm { pearls.sum(pearl => pearl.diameter) }

pub fn Piece.length(self) -> Mm { length_of(@pearls) }

// Returns false, and changes nothing, if the new pearls would break a rule.
pub fn Piece.rearrange(edit self, pearls: List<Pearl>) -> Bool {
  // **Pins.** Pinned pearls stay put.
  claim @pinned == old @pinned and @design == old @design
  claim every place in 0..@pearls.size {
    if @pinned.has(place) { @pearls[place] == (old @pearls)[place] }
  }

  claim @pearls == if result { pearls } else { old @pearls }

  // Nothing else is refused.
  spec keeps_pins = every place in 0..(old @pearls).size {
    if (old @pinned).has(place) { pearls.get(place) == (old @pearls)[place] }
  }

  claim result == ((old @design).is_met_by(pearls) and keeps_pins)

  checked = Piece.of(@design, pearls) else return false
  for place, pearl in @pearls {
    if @pinned.has(place) and pearls[place] != pearl { return false }
  }

  @pearls = checked.pearls
  true
}

pub fn Piece.place_of(self, id: Name) -> Int? { @pearls.find_where(pearl => pearl.id == id) }

// A strand's two ends aren't neighbors, since the clasp is between them.
pub fn Piece.all_neighbors(self) -> List<Neighbors> {
  List.filled_by(@pearls.size - 1, left => neighbors(@pearls[left].id, @pearls[left + 1].id))
}

pub fn Piece.pin(edit self, place: Int) { @pinned.add(place) }
pub fn Piece.unpin(edit self, place: Int) { @pinned.swap_remove(place) }

pub fn Piece.confirm(edit self) {
  claim @status is :confirmed and @pearls == old @pearls

  @status = :confirmed
}

// Returns the places in the order that their pearls are taken from the trays.
pub fn Piece.picking_order(self) -> List<Int> {
  // **Picking.** Every place is listed exactly once.
  claim result.size == @pearls.size
  claim every place in 0..@pearls.size { result.count(listed => listed == place) == 1 }

  List.filled_by(@pearls.size, place => place).sorted_by(place => @pearls[place].tray_order())
}
