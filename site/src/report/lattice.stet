// Lays substructures out so that each is above those inside it, with a line to each of the largest.
import ../algebra/substructures { Substructure, includes }

// A diagram with more than these is too tangled to help. Every group that fits is within them.
const max_nodes = 24
const max_across = 8

// These are percentages of the diagram's width and height, from its top left corner.
pub data Point { x: Int, y: Int }

// A line that passes a level has a place of its own there, so that it doesn't run through a node.
pub data Line { lower: Size, upper: Size, points: List<Point> = [] }

// `across` is how many places its widest level has.
pub data Lattice { levels: Int, nodes: List<Point>, lines: List<Line>, across: Int = 1 }

type Place = node(Size) | passing_line(Size)

// The substructures have to come smallest first.
pub fn lay_out(all: [Substructure]) -> Lattice? {
  if not 2 <= all.size <= max_nodes { return none }
  lines = covering_lines(all)
  var heights = List.filled(all.size, 0)
  for line in lines {
    heights[line.upper] = max(heights[line.upper], heights[line.lower] + 1)
  }

  levels = (try heights.max()) + 1
  var lattice = Lattice { levels, nodes: List.filled(all.size, Point { x: 0, y: 0 }), lines }
  for level in 0..levels {
    places = lattice.places_on(level, heights)
    if places.size > max_across { return none }
    lattice.across = max(lattice.across, places.size)
    for at, place in places {
      lattice.put(place, Point { x: middle_of(at, places.size), y: 100 - middle_of(level, levels) })
    }
  }

  lattice
}

fn covering_lines(all: [Substructure]) -> List<Line> {
  var lines = List<Line>()
  for upper, larger in all {
    for lower, smaller in all[..upper] {
      has_between = all[lower + 1..upper].any(
        it => includes(larger.members, it.members) and includes(it.members, smaller.members)
      )
      if includes(larger.members, smaller.members) and not has_between {
        lines.push(Line { lower, upper })
      }
    }
  }

  lines
}

// Each place goes near the lines that come up to it, so that few of them cross.
fn Lattice.places_on(self, level: Int, heights: [Int]) -> List<Place> {
  var places = List<Place>()
  for node, height in heights {
    if height == level { places.push(:node(node)) }
  }

  for at, line in @lines {
    if heights[line.lower] < level < heights[line.upper] { places.push(:passing_line(at)) }
  }

  places.sorted_by(place => @pull_on(place))
}

fn Lattice.pull_on(self, place: Place) -> Int {
  arriving: List<Line> = match place {
    :node(node) => @lines.filter(line => line.upper == node)
    :passing_line(at) => [@lines[at]]
  }

  arriving.sum(line => line.points[line.points.size - 1].x) / max(arriving.size, 1)
}

fn Lattice.put(edit self, place: Place, point: Point) {
  match place {
    :passing_line(at) => @lines[at].points.push(point)
    :node(node) => {
      @nodes[node] = point
      for edit line in @lines {
        if line.lower == node or line.upper == node { line.points.push(point) }
      }
    }
  }
}

fn middle_of(part: Int, parts: Int) -> Int { (100 * part + 50) / parts }
