// A pearl, and the grades that a grader gives it.
must not panic

// Every measurement is in millimeters, to one decimal place.
pub type Mm = Decimal(1)
pub const min_diameter: Mm = 4
pub const max_diameter: Mm = 25
pub type Diameter = Mm where min_diameter <= it <= max_diameter

// The name of a pearl, a tray or a piece.
pub type Name = Text where is_name(it)

fn is_name(text: Str) -> Bool {
  1 <= text.size <= 24 and text.bytes.all(c => c is 'a'..='z' | '0'..='9' | '-' | '_')
}

pub type Shape = round | semi_round | oval | button | drop | circled | baroque

// The hues stand around a wheel, and the neutrals in a line from light to dark.
pub table Color | is_hue: Bool | position: u8 {
  peacock       | true         | 0
  green         | true         | 1
  pistachio     | true         | 2
  gold          | true         | 3
  bronze        | true         | 4
  cherry        | true         | 5
  aubergine     | true         | 6
  blue          | true         | 7
  silver        | false        | 0
  gray          | false        | 1
  black         | false        | 2
}

const hue_count = 8

// The wheel and the line as README.md gives them. This is for claims, and doesn't read the table
// above, so that a slip in the table can't hide.
spec fn color_after(color: Color) -> Color? {
  match color {
    :peacock => :green
    :green => :pistachio
    :pistachio => :gold
    :gold => :bronze
    :bronze => :cherry
    :cherry => :aubergine
    :aubergine => :blue
    :blue => :peacock
    :silver => :gray
    :gray => :black
    :black => none
  }
}

spec fn leads_to(from: Color, to: Color, steps: Int) -> Bool {
  from == to or (steps > 0 and color_after(from) is some(next) and leads_to(next, to, steps - 1))
}

pub spec fn are_within_steps(a: Color, b: Color, steps: Int) -> Bool {
  leads_to(a, b, steps) or leads_to(b, a, steps)
}

// Returns none for a hue and a neutral, which never match.
pub fn Color.steps_to(self, other: Color) -> Int? {
  // It's the shorter way from one to the other.
  claim every limit in 0..hue_count {
    (result is some(steps) and steps <= limit) == are_within_steps(self, other, limit)
  }

  if @is_hue != other.is_hue { return none }
  steps = (Int(@position) - other.position).abs()
  if @is_hue { min(steps, hue_count - steps) } else { steps }
}

pub fn Color.is_near(self, other: Color, limit: Int) -> Bool {
  claim if 0 <= limit < hue_count { result == are_within_steps(self, other, limit) }

  @steps_to(other) is some(steps) and steps <= limit
}

pub table Luster | level: u8 {
  dull           | 0
  fair           | 1
  good           | 2
  excellent      | 3
}

// The lusters in README.md's order, for claims.
pub spec fn luster_grade(luster: Luster) -> Int {
  match luster {
    :dull => 0
    :fair => 1
    :good => 2
    :excellent => 3
  }
}

pub fn Luster.steps_to(self, other: Luster) -> Int { (Int(@level) - other.level).abs() }

pub data Pearl {
  id: Name,
  tray: Name,
  diameter: Diameter,
  shape: Shape,
  color: Color,
  luster: Luster,
}

pub spec fn has_no_repeats(pearls: [Pearl]) -> Bool {
  every i in 0..pearls.size {
    every j in 0..i { pearls[i].id != pearls[j].id }
  }
}

// What a pearl should be once `id` has been renamed, whether or not it's that one.
pub spec fn Pearl.after_renaming(self, id: Name, new_id: Name) -> Pearl {
  if @id == id { Pearl { ..self, id: new_id } } else { self }
}

pub fn Pearl.grades(self) -> Text { "{@diameter} {@shape.name} {@color.name} {@luster.name}" }

// The order in which to go through the trays. Shorter names come first, so t2 is before t10.
pub fn Pearl.tray_order(self) -> (Int, Text, Int, Text) { (@tray.size, @tray, @id.size, @id) }

// Two pearls that mustn't be side by side. They're kept in order, so either way round is the same.
pub type Neighbors = (Name, Name)

pub fn neighbors(a: Name, b: Name) -> Neighbors {
  if a <= b { (a, b) } else { (b, a) }
}

pub spec fn are_side_by_side(pearls: [Pearl], a: Name, b: Name) -> Bool {
  any i in 1..pearls.size {
    (pearls[i - 1].id == a and pearls[i].id == b) or (pearls[i - 1].id == b and pearls[i].id == a)
  }
}
