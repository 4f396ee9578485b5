// Limits the work of a search, since other graders' changes wait while it runs.

// Each cost is about how many nanoseconds that work takes at best. They're counted and not
// timed, so that a search gives the same answer on any machine.
pub table Work | cost: Int {
  look         | 1    // Seeing whether a pearl is used.
  lots         | 5    // Taking up two lots that match.
  rank         | 10   // Going through one rank of a partial strand.
  test         | 16   // Seeing whether a pearl has been rejected beside another.
  draw         | 170  // Turning to an offer, for one partial strand.
}

pub type Budget { left: Int }

pub fn Budget.new(amount: Int) -> Budget { Budget { left: amount } }

pub fn Budget.add(edit self, amount: Int) { @left += amount }

pub fn Budget.spend(edit self, work: Work, times: Int = 1) { @left -= work.cost * times }

pub fn Budget.is_spent(self) -> Bool { @left <= 0 }
