// A strand or a pair of earrings. Other modules can't write its fields, so whatever the search
// proposes has to pass the checks here.
import server/store
import ./design { Blend, Brief, Design, is_blended, meets_blend }
import ./pearl { Diameter, Mm, Name, Neighbors, Pearl, neighbors }

pub type Status = draft | confirmed

// The pearls are in stringing order, from the left end.
pub type Piece {
  pub readonly design: Design,
  pub readonly pearls: List<Pearl>,
  pub readonly pinned: Set<Int> = Set(),  // The places whose pearls have to stay.
  pub readonly status: Status = :draft,
  pub readonly blend: Blend = none,
}
  claim @pearls.size == @design.place_count()

  // **Graduation.** Sizes never increase away from the center.
  claim every i in 1..@pearls.size {
    if 2 * i < @pearls.size { @pearls[i - 1].diameter <= @pearls[i].diameter }
  }
  claim every i in 1..@pearls.size {
    if 2 * i > @pearls.size { @pearls[i - 1].diameter >= @pearls[i].diameter }
  }

  // **Mirroring.** Mirrored pearls meet the chosen tolerance.
  claim every i in 0..@pearls.size {
    @design.brief.tolerance.allows(@pearls[i], @pearls[@pearls.size - 1 - i])
  }

  // **Blending.** No two neighbors are further apart in color than the blend.
  claim every i in 1..@pearls.size {
    if @blend is some(steps) { @pearls[i - 1].color.is_near(@pearls[i].color, steps) }
  }

  // No pearl is in two places.
  // allow(slow-guard): a design has 401 places at most.
  claim every i in 0..@pearls.size {
    every j in 0..i { @pearls[i].id != @pearls[j].id }
  }

pub Piece is store.Row, Equal

// Returns none if the pearls don't meet the design.
pub fn Piece.of(design: Design, take pearls: List<Pearl>) -> Piece? {
  claim (result is not none) == design.is_met_by(pearls)
  claim if result is some(piece) { piece.pearls == pearls and piece.design == design }

  if not meets(design, pearls) { return none }
  Piece { design, pearls }
}

// It's a new draft that meets the brief, at the size that was chosen, if one was. A pearl that was
// chosen for the center is its only pin, and gives the size if none was chosen.
pub spec fn Piece.is_proposal_for(self, brief: Brief, size: Diameter?, center: Pearl?) -> Bool {
  has_center = if center is some(pearl) {
    @pearls.get(@pearls.size / 2) == pearl
      and (size is not none or pearl.diameter == @design.size)
      and every place: Int { @pinned.has(place) == (place == @pearls.size / 2) }
  } else {
    @pinned.is_empty()
  }

  @design.brief == brief
    and (size is none or size == @design.size)
    and @design.is_met_by(@pearls)
    and @status is :draft
    and has_center
}

pub fn meets(design: Design, pearls: [Pearl]) -> Bool {
  claim result == design.is_met_by(pearls)

  if pearls.size != design.place_count() { return false }
  for place, pearl in pearls {
    invariant every i in 0..place {
      design.is_suited_by(pearls[i], i)
        and design.brief.tolerance.is_met_by(pearls[i], pearls[pearls.size - 1 - i])
    }

    invariant every i in 0..place {
      every j in 0..i { pearls[i].id != pearls[j].id }
    }

    if not design.admits(pearl, place) { return false }
    if not design.brief.tolerance.allows(pearl, pearls[pearls.size - 1 - place]) { return false }
    if pearls[..place].any(earlier => earlier.id == pearl.id) { return false }
  }

  if not design.has_center() { return true }

  for place in 0..design.ranks {
    invariant every i in 1..=place { pearls[i - 1].diameter <= pearls[i].diameter }

    if pearls[place].diameter > pearls[place + 1].diameter { return false }
  }

  for place in design.ranks + 1..pearls.size {
    invariant every i in design.ranks + 1..place { pearls[i - 1].diameter >= pearls[i].diameter }

    if pearls[place].diameter > pearls[place - 1].diameter { return false }
  }

  // Pearls are added two at a time, so a strand can't be expected to come nearer than one pearl.
  design.excess(length_of(pearls)).abs() <= pearls[design.ranks].diameter
}

fn length_of(pearls: [Pearl]) -> Mm { pearls.sum(pearl => pearl.diameter) }

pub fn Piece.length(self) -> Mm { length_of(@pearls) }

// **Pins.** Whatever is done to a draft, it keeps to its design, and its pinned pearls stay put.
pub spec fn Piece.is_revision_of(self, before: Piece) -> Bool {
  @design == before.design
    and @status == before.status
    and (@pearls == before.pearls or @design.is_met_by(@pearls))
    and every place in 0..@pearls.size {
      if before.pinned.has(place) { @pearls.get(place) == before.pearls.get(place) }
    }
}

// Returns false, and changes nothing, if the new pearls would break a rule.
pub fn Piece.rearrange(edit self, pearls: List<Pearl>) -> Bool {
  claim identical(@pinned, old @pinned) and @is_revision_of(old self)
  claim @pearls == if result { pearls } else { old @pearls }

  // Nothing else is refused.
  spec keeps_pins = every place in 0..(old @pearls).size {
    if (old @pinned).has(place) { pearls.get(place) == (old @pearls)[place] }
  }

  claim result == ((old @design).is_met_by(pearls) and is_blended(pearls, @blend) and keeps_pins)

  checked = Piece.of(@design, pearls) else return false
  if not meets_blend(checked.pearls, @blend) { return false }
  for place, pearl in @pearls {
    if @pinned.has(place) and pearls[place] != pearl { return false }
  }

  @pearls = checked.pearls
  true
}

// Returns false, and changes nothing, if the pearls don't meet the new blend where they are.
pub fn Piece.set_blend(edit self, blend: Blend) -> Bool {
  claim result == is_blended(old @pearls, blend)
  claim @blend == if result { blend } else { old @blend }

  if not meets_blend(@pearls, blend) { return false }
  @blend = blend
  true
}

// **Renaming.** Nothing differs but that name.
pub spec fn Piece.is_renaming_of(self, before: Piece, id: Name, new_id: Name) -> Bool {
  @design == before.design
    and identical(@pinned, before.pinned)
    and @status == before.status
    and @blend == before.blend
    and @pearls.size == before.pearls.size
    and every place, pearl in before.pearls { @pearls[place] == pearl.after_renaming(id, new_id) }
}

// Gives one of its pearls a name that none of them has.
pub fn Piece.rename(edit self, id: Name, new_id: Name) {
  require @place_of(new_id) is none
  claim @is_renaming_of(old self, id, new_id)

  place = @place_of(id) else panic("the pearl is in this piece")
  @pearls[place].id = new_id
}

pub spec fn Piece.holds(self, id: Name) -> Bool {
  any pearl in @pearls { pearl.id == id }
}

pub spec fn Piece.has_pinned(self, id: Name, place: Int) -> Bool {
  @pinned.has(place) and @pearls.get(place)?.id == id
}

pub fn Piece.place_of(self, id: Name) -> Int? { @pearls.find_where(pearl => pearl.id == id) }

// A strand's two ends aren't neighbors, since the clasp is between them.
pub fn Piece.all_neighbors(self) -> List<Neighbors> {
  List.filled_by(@pearls.size - 1, left => neighbors(@pearls[left].id, @pearls[left + 1].id))
}

pub fn Piece.pin(edit self, place: Int) { @pinned.add(place) }
pub fn Piece.unpin(edit self, place: Int) { @pinned.swap_remove(place) }

pub fn Piece.confirm(edit self) {
  claim @status is :confirmed and @pearls == old @pearls

  @status = :confirmed
}

// ## Picking

// One tray, and the places whose pearls are taken from it.
pub data Visit { tray: Name, places: List<Int> }

pub fn Piece.tray_visits(self) -> List<Visit> {
  // **Picking.** Each tray comes once, in order, and only if there's a pearl to take from it.
  claim every j in 0..result.size {
    every i in 0..j { comes_before(result[i].tray, result[j].tray) }
  }

  claim every visit in result { visit.places.size > 0 }

  // Under a tray are its own pearls and no others, each once and in order.
  claim every visit in result {
    every place in visit.places {
      @pearls.get(place) is some(pearl) and pearl.tray == visit.tray
    }
  }

  claim every visit in result {
    every j in 0..visit.places.size {
      every i in 0..j {
        comes_before(@pearls[visit.places[i]].id, @pearls[visit.places[j]].id)
      }
    }
  }

  // No place is left out.
  claim every place in 0..@pearls.size {
    any visit in result { visit.places.has(place) }
  }

  var visits = List<Visit>()
  order = @picking_order()
  for at, place in order {
    invariant every j in 0..visits.size {
      visits[j].places.size > 0 and every i in 0..j { comes_before(visits[i].tray, visits[j].tray) }
    }

    invariant every i in 0..at {
      any visit in visits { visit.places.has(order[i]) }
    }

    invariant every visit in visits {
      every listed in visit.places {
        order[..at].has(listed) and @pearls[listed].tray == visit.tray
      }
    }

    tray = @pearls[place].tray
    if edit visits.last() is some(visit) and visit.tray == tray {
      visit.places.push(place)
    } else {
      visits.push(Visit { tray, places: [place] })
    }
  }

  visits
}

// Returns the places in the order that their pearls are taken from the trays.
fn Piece.picking_order(self) -> List<Int> {
  // Every place is listed exactly once.
  claim result.size == @pearls.size
  claim every place in 0..@pearls.size { result.count(listed => listed == place) == 1 }
  claim every place in result { 0 <= place < @pearls.size }
  claim every j in 0..result.size {
    every i in 0..j { is_picked_before(@pearls[result[i]], @pearls[result[j]]) }
  }

  List.filled_by(@pearls.size, place => place).sorted_by(place => @pearls[place].tray_order())
}

spec fn is_picked_before(a: Pearl, b: Pearl) -> Bool {
  comes_before(a.tray, b.tray) or (a.tray == b.tray and comes_before(a.id, b.id))
}

// Shorter names come first, and no name comes before itself.
spec fn comes_before(a: Name, b: Name) -> Bool { a.size < b.size or (a.size == b.size and a < b) }
