// Tells a search what can follow a rank, all the way out to the ends.
//
// It goes by what there is of each size, and not by how many, or by what has been rejected. So
// nothing can follow if it says so, but what it offers may run out.
import ./design { leeway }
import ./pearl { Mm }

// The least and the most length that some ranks could add.
pub data Reach { least: Mm, most: Mm }

fn Reach.widened(self, other: Reach?) -> Reach {
  more = other else return self
  Reach { least: min(@least, more.least), most: max(@most, more.most) }
}

// How many diameters one place can take.
const size_count = 2 * leeway.units + 1

// What one rank, and those beyond it, could add outside two pearls.
pub type Outlook {
  smallest: Mm,
  cells: List<Reach?>,  // One for each two diameters of those pearls, from `smallest` up.
}

pub fn Outlook.new(ideal: Mm) -> Outlook {
  Outlook { smallest: ideal - leeway, cells: List.filled(size_count * size_count, none) }
}

// Records that the rank can have pearls of these sizes. Call `finish` after the last of them.
pub fn Outlook.add(edit self, left: Mm, right: Mm, reach: Reach) {
  edit cell = @cells[(left - @smallest).units * size_count + (right - @smallest).units]
  cell = reach.widened(cell)
}

// Whatever can follow two pearls can follow larger ones too.
pub fn Outlook.finish(edit self) {
  for at in 0..@cells.size {
    reach = @cells[at] else continue
    if (at + 1) % size_count > 0 { @cells[at + 1] = reach.widened(@cells[at + 1]) }
    if edit @cells.get(at + size_count) is some(larger) { larger = reach.widened(larger) }
  }
}

// Returns none if nothing can follow pearls of these sizes.
pub fn Outlook.beyond(self, left: Mm, right: Mm) -> Reach? {
  if min(left, right) < @smallest { return none }
  largest = size_count - 1
  row = min((left - @smallest).units, largest)
  @cells[row * size_count + min((right - @smallest).units, largest)]
}
