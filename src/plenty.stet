// Tells a search which designs the harvest has the most pearls to spare for.
//
// Designs are first tried where there's much of every size. But those pearls may have no mirror, or
// their colors may only be joined by a few that run out, and a search can spend all its effort
// there.
import ./design { Blend, Design, Tolerance, leeway }
import ./outlook { size_count }
import ./pearl { Color, Mm, Pearl, Shape }

// Pearls that are this near in diameter count toward one another's plenty.
const nearby: Mm = 0.2

// Has a count for each color.
type Counts = List<Int>

fn each_color(count: Int) -> Counts { List.filled(Color.all.size, count) }

pub type Plenty {
  // How many pearls with a mirror are near each diameter, or 0 for a color with none just there.
  by_diameter: Map<Mm, Counts>,
  beside: List<List<Color>>,  // For each color, those that the blend allows next to it.
}

pub fn Plenty.new(pearls: [Pearl], tolerance: Tolerance, blend: Blend) -> Plenty {
  mirrored = count_mirrored(pearls, tolerance)
  var by_diameter = Map<Mm, Counts>()
  for diameter, own in mirrored {
    var counts = each_color(0)
    for tenths in (diameter - nearby).units..=(diameter + nearby).units {
      near = mirrored.get(Mm.units(tenths)) else continue
      for color, count in own {
        if count > 0 { counts[color] += near[color] }
      }
    }

    by_diameter[diameter] = counts
  }

  beside = Color.all.map(color => {
    Color.all.filter(other => blend is not some(steps) or color.is_near(other, steps))
  })

  Plenty { by_diameter, beside }
}

// Pairs pearls off within each color, from the smallest up, and counts those that get a mirror.
fn count_mirrored(pearls: [Pearl], tolerance: Tolerance) -> Map<Mm, Counts> {
  var mirrored = Map<Mm, Counts>(), singles = Map<(Shape, Color), List<Pearl>>()
  for pearl in pearls.sorted_by(pearl => pearl.diameter) {
    edit waiting = singles.get_or_insert((pearl.shape, pearl.color), [])
    waiting.retain(other => pearl.diameter - other.diameter <= tolerance.size)
    if waiting.find_where(other => tolerance.allows(pearl, other)) is some(at) {
      for diameter in [pearl.diameter, waiting.remove(at).diameter] {
        mirrored.get_or_insert_by(diameter, () => each_color(0))[Int(pearl.color)] += 1
      }
    } else {
      waiting.push(pearl)
    }
  }

  mirrored
}

// Returns the designs that have any plenty, with the most for each rank first. Those with over half
// of the most keep their order, as do those with over a third, and so on.
pub fn Plenty.best_first(self, designs: [Design]) -> List<Design> {
  claim every design in result { designs.has(design) }

  var scored = List<(Design, F64)>(), most = 0.0
  for design in designs {
    share = F64(@at_narrowest(design)) / F64(design.ranks)
    if share > 0.0 { scored.push((design, share)) }
    most = max(most, share)
  }

  scored.sorted_by(((_, share)) => (most / share).floor()).map(entry => entry.0)
}

// Each way that sizes and colors could go from the center to the ends has a point at which pearls
// are fewest. Returns how many there are at that point, on the way that has the most.
fn Plenty.at_narrowest(self, design: Design) -> Int {
  // For each size of a rank, from its smallest up, the best way to each color at that size or over.
  var inner = List.filled(size_count, each_color(Int.max_value()))
  var inner_smallest = design.size - leeway
  for rank in 0..=design.ranks {
    smallest = design.ideal_diameter(design.left_place(rank)) - leeway
    var best = each_color(0), outer = List.filled(size_count, Counts())
    for size in reverse 0..size_count {
      diameter = smallest + Mm.units(size)
      if @by_diameter.get(diameter) is some(counts) {
        before = inner[max((diameter - inner_smallest).units, 0)]
        for color, count in counts {
          if count <= best[color] { continue }
          for other in @beside[color] {
            best[color] = max(best[color], min(count, before[Int(other)]))
          }
        }
      }

      outer[size] = best
    }

    inner = outer
    inner_smallest = smallest
  }

  inner[0].max() else panic("there are colors")
}
