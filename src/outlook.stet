// Tells a search what can follow a rank, all the way out to the ends.
//
// It goes by what there is of each size and color, and not by how many, or by what has been
// rejected. So nothing can follow if it says so, but what it offers may run out.
import ./design { leeway }
import ./palette { Coloring }
import ./pearl { Mm }

// The least and the most length that some ranks could add, and the least that they could cost.
pub data Reach { least: Mm, most: Mm, cost: Int }

fn Reach.widened(self, other: Reach?) -> Reach {
  more = other else return self
  Reach { least: min(@least, more.least), most: max(@most, more.most), cost: min(@cost, more.cost) }
}

// How many diameters one place can take.
pub const size_count = 2 * leeway.units + 1

// What one rank, and those beyond it, could add outside two pearls.
pub type Outlook {
  smallest: Mm,
  grids: List<Grid>,  // One for each coloring of the rank.
}

// Has a cell for each two diameters of those pearls, from the smallest up, or no cells at all.
type Grid { cells: List<Reach?> = [] }

pub fn Outlook.new(ideal: Mm, colorings: Size) -> Outlook {
  Outlook { smallest: ideal - leeway, grids: List.filled(colorings, Grid {}) }
}

// Records that the rank can have pearls of these sizes. Call `finish` after the last of them.
pub fn Outlook.add(edit self, left: Mm, right: Mm, coloring: Coloring, reach: Reach) {
  at = @cell_for(left, right)
  edit cells = @grids[coloring].cells
  cells.grow_to(size_count * size_count, none)
  cells[at] = reach.widened(cells[at])
}

// Whatever can follow two pearls can follow larger ones too.
pub fn Outlook.finish(edit self) {
  for edit grid in @grids {
    edit cells = grid.cells
    for at in 0..cells.size {
      reach = cells[at] else continue
      if (at + 1) % size_count > 0 { cells[at + 1] = reach.widened(cells[at + 1]) }
      if edit cells.get(at + size_count) is some(larger) { larger = reach.widened(larger) }
    }
  }
}

// Returns none if nothing that has one of the colorings can follow pearls of these sizes.
pub fn Outlook.beyond(self, left: Mm, right: Mm, colorings: [Coloring]) -> Reach? {
  if min(left, right) < @smallest { return none }
  at = @cell_for(left, right)
  var found: Reach? = none
  for coloring in colorings {
    if @grids[coloring].cells.get(at) is some(some(reach)) { found = reach.widened(found) }
  }

  found
}

// Pearls that are larger than any in the rank share a cell with the largest.
fn Outlook.cell_for(self, left: Mm, right: Mm) -> Int {
  last = size_count - 1
  min((left - @smallest).units, last) * size_count + min((right - @smallest).units, last)
}
