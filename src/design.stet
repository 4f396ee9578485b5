// What a grader asks for, and the outline of a piece that would meet it.
import ./pearl {
  Color, Diameter, Luster, Mm, Pearl, Shape, are_within_steps, has_no_repeats, luster_grade,
}

// How far a pearl's diameter may be from the ideal for its place.
pub const leeway: Mm = 0.5

pub type Length = Mm where 100 <= it <= 1500
pub type Taper = Mm where 0 <= it <= 21  // How much smaller the ends are than the center.
pub type SizeTolerance = Mm where 0 <= it <= 1
pub type ColorSteps = Int where 0 <= it <= 2
pub type LusterSteps = Int where 0 <= it <= 3

// How many color steps may be between two neighbors in a strand, or none for no limit.
pub type Blend = ColorSteps?

// A strand's two ends aren't neighbors.
pub spec fn is_blended(pearls: [Pearl], blend: Blend) -> Bool {
  steps = blend else return true
  every i in 1..pearls.size {
    are_within_steps(pearls[i - 1].color, pearls[i].color, steps)
  }
}

pub fn meets_blend(pearls: [Pearl], blend: Blend) -> Bool {
  claim result == is_blended(pearls, blend)

  steps = blend else return true
  for place in 1..pearls.size {
    if not pearls[place - 1].color.is_near(pearls[place].color, steps) { return false }
  }

  true
}

// A rank is the two places that are the same distance from the center, which is rank 0.
pub type RankCount = Int where 1 <= it <= 200

// How much two mirrored pearls may differ.
pub data Tolerance { size: SizeTolerance, color: ColorSteps, luster: LusterSteps }

pub spec fn Tolerance.is_met_by(self, a: Pearl, b: Pearl) -> Bool {
  a.shape == b.shape
    and a.diameter <= b.diameter + @size
    and b.diameter <= a.diameter + @size
    and luster_grade(a.luster) <= luster_grade(b.luster) + @luster
    and luster_grade(b.luster) <= luster_grade(a.luster) + @luster
    and are_within_steps(a.color, b.color, @color)
}

pub fn Tolerance.allows(self, a: Pearl, b: Pearl) -> Bool {
  claim result == @is_met_by(a, b)

  if a.shape != b.shape or (a.diameter - b.diameter).abs() > @size { return false }
  a.luster.steps_to(b.luster) <= @luster
    and a.color.steps_to(b.color) is some(steps)
    and steps <= @color
}

// Which pearls may be used at all.
pub data Selection { shapes: List<Shape>, colors: List<Color>, min_luster: Luster }

pub spec fn Selection.is_met_by(self, pearl: Pearl) -> Bool {
  @shapes.has(pearl.shape)
    and @colors.has(pearl.color)
    and luster_grade(pearl.luster) >= luster_grade(@min_luster)
}

pub fn Selection.has(self, pearl: Pearl) -> Bool {
  claim result == @is_met_by(pearl)

  @shapes.has(pearl.shape) and @colors.has(pearl.color) and pearl.luster.level >= @min_luster.level
}

pub type Form = pair | strand(length: Length, taper: Taper)

pub data Brief { form: Form, tolerance: Tolerance, selection: Selection }

// A piece's places are numbered from its left end. A pair is one rank with no center, and `size` is
// the ideal diameter of both its pearls. In a strand, `size` is the center's.
pub data Design { brief: Brief, size: Diameter, ranks: RankCount }
  where brief.form is not :pair or ranks == 1

// ## What it takes to meet a design
// These say what README.md and NOTES.md promise, for claims. They call none of the code, and spell
// out their own limits, so that a slip in the code can't change them too.

pub spec fn Design.is_met_by(self, pearls: [Pearl]) -> Bool {
  has_outline = match @brief.form {
    :pair => pearls.size == 2
    :strand(length, _) =>
      pearls.size == 2 * @ranks + 1 and is_graduated(pearls) and is_near_length(pearls, length)
  }

  has_outline and has_no_repeats(pearls) and every place in 0..pearls.size {
    @is_suited_by(pearls[place], place)
      and @brief.tolerance.is_met_by(pearls[place], pearls[pearls.size - 1 - place])
  }
}

spec fn is_graduated(pearls: [Pearl]) -> Bool {
  every i in 1..pearls.size {
    (left, right) = (pearls[i - 1].diameter, pearls[i].diameter)
    if 2 * i < pearls.size { left <= right } else { left >= right }
  }
}

// The diameters add up to within one center pearl of the length.
spec fn is_near_length(pearls: [Pearl], length: Mm) -> Bool {
  miss = pearls.sum(pearl => pearl.diameter) - length
  pearls.get(pearls.size / 2) is some(center) and -center.diameter <= miss <= center.diameter
}

// The pearl is of a kind that was asked for, and is within 0.5 mm of the size for its place.
pub spec fn Design.is_suited_by(self, pearl: Pearl, place: Int) -> Bool {
  tenths_smaller = @size.units - pearl.diameter.units
  has_size = match @brief.form {
    :pair => -5 <= tenths_smaller <= 5

    // An even taper takes `taper * rank / ranks` off the center's size. Rounding that to a tenth
    // makes the leeway 5.5 tenths. Each side is multiplied by `2 * ranks`, to keep it exact.
    :strand(_, taper) => @ranks * (2 * tenths_smaller - 11)
      <= 2 * taper.units * (place - @ranks).abs()
      < @ranks * (2 * tenths_smaller + 11)
  }

  has_size and @brief.selection.is_met_by(pearl)
}

// ## Places

pub fn Design.has_center(self) -> Bool { @brief.form is not :pair }

pub fn Design.place_count(self) -> Int {
  2 * @ranks + if @has_center() { 1 } else { 0 }
}

pub fn Design.left_place(self, rank: Int) -> Int { @ranks - rank }
pub fn Design.right_place(self, rank: Int) -> Int { @place_count() - 1 - @left_place(rank) }

pub fn Design.rank_of(self, place: Int) -> Int { @ranks - min(place, @place_count() - 1 - place) }

// Places are called L2 L1 C R1 R2.
pub fn Design.label(self, place: Int) -> Text {
  rank = @rank_of(place)
  if rank == 0 { "C" } else if place < @ranks { "L{rank}" } else { "R{rank}" }
}

pub fn Design.place_called(self, label: Str) -> Int? {
  claim if result is some(place) { 0 <= place < @place_count() and label == @label(place) }

  List
    .filled_by(@place_count(), place => @label(place))
    .find_where(each_label => each_label == label)
}

pub fn Design.ideal_diameter(self, place: Int) -> Mm {
  match @brief.form {
    :pair => @size
    :strand(_, taper) => @size - (taper * @rank_of(place)).div(@ranks, :half_up)
  }
}

pub fn Design.admits(self, pearl: Pearl, place: Int) -> Bool {
  claim if 0 <= place < @place_count() { result == @is_suited_by(pearl, place) }

  @brief.selection.has(pearl) and (pearl.diameter - @ideal_diameter(place)).abs() <= leeway
}

// How much a piece of this length is over its target, or under it if that's negative.
pub fn Design.excess(self, length: Mm) -> Mm {
  match @brief.form {
    :pair => 0
    :strand(target, _) => length - target
  }
}
