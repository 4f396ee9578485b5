// The colors of a rank, as far as a search has to tell them apart.
import ./design { Blend }
import ./pearl { Color }

// Stands for the colors of a rank's left and right pearls. With no blend they don't matter, so
// every rank has the same.
pub type Coloring = Size

pub type Palette {
  pub readonly blend: Blend,
  neighbors: List<List<Coloring>>,  // For each coloring, those that the next rank may have.
}

pub fn Palette.new(blend: Blend) -> Palette {
  steps = blend else return Palette { blend, neighbors: [[0]] }
  var neighbors = List<List<Coloring>>()
  for left in Color.all {
    for right in Color.all {
      rights = colors_near(right, steps)
      neighbors.push(colors_near(left, steps).flat_map(a => rights.map(b => numbered(a, b))))
    }
  }

  Palette { blend, neighbors }
}

fn colors_near(color: Color, steps: Int) -> List<Color> {
  Color.all.filter(other => color.is_near(other, steps))
}

fn numbered(left: Color, right: Color) -> Coloring { Int(left) * Color.all.size + Int(right) }

pub fn Palette.size(self) -> Size { @neighbors.size }

pub fn Palette.coloring(self, left: Color, right: Color) -> Coloring {
  if @blend is none { 0 } else { numbered(left, right) }
}

pub fn Palette.beside(self, coloring: Coloring) -> [Coloring] { @neighbors[coloring] }

// Splits the colors that there are into groups, so that a strand can only use one group's.
pub fn Palette.families(self, colors: [Color]) -> List<List<Color>> {
  steps = @blend else return [colors]
  var families = List<List<Color>>()
  for color in colors {
    var joined: List<Color> = [color], apart = List<List<Color>>()
    for family in families {
      if family.any(other => color.is_near(other, steps)) {
        joined.extend(family)
      } else {
        apart.push(family)
      }
    }

    families = apart + [joined]
  }

  families
}
