// Finds the edges that are near a point, without looking at all the rest.
import ./geometry { Point, distance, midpoint, next_index, perimeter, sheet_size }

// Every edge whose middle is within this distance is found.
const reach = 25.0
const squares_across = 40

// `along` is how far round its body the edge starts, out of `body_length`.
pub data Edge { body: Int, index: Int, from: Point, to: Point, along: F64, body_length: F64 }

// The indexes of its two beads, in a body that has `count`.
pub fn Edge.ends(self, count: Int) -> [Int; 2] { [@index, next_index(@index, count)] }

// The shorter way round, between two edges of one body.
pub fn Edge.distance_along_to(self, other: Edge) -> F64 {
  one_way = (@along - other.along).abs()
  min(one_way, @body_length - one_way)
}

// The edges in a square form a chain, from the latest that was added back to `no_edge`.
pub type EdgeIndex { pub readonly edges: List<Edge>, latest: List<Int>, earlier: List<Int> }

const no_edge = -1

pub fn EdgeIndex.new(bodies: [List<Point>]) -> EdgeIndex {
  var all = EdgeIndex {
    edges: [],
    latest: List.filled(squares_across * squares_across, no_edge),
    earlier: [],
  }

  for body, outline in bodies {
    body_length = perimeter(outline)
    var along = 0.0
    for index, from in outline {
      to = outline[next_index(index, outline.size)]
      all.add(Edge { body, index, from, to, along, body_length })
      along += distance(from, to)
    }
  }

  all
}

fn square_of(coordinate: F64) -> Int { (coordinate / reach).to_int_clamped(0, squares_across - 1) }

fn EdgeIndex.add(edit self, take edge: Edge) {
  middle = midpoint(edge.from, edge.to)
  square = square_of(middle.y) * squares_across + square_of(middle.x)
  @earlier.push(@latest[square])
  @latest[square] = @edges.size
  @edges.push(edge)
}

pub fn EdgeIndex.visit_near(self, at: Point, visit: fn(Edge)) {
  for row in square_of(at.y - reach)..=square_of(at.y + reach) {
    for column in square_of(at.x - reach)..=square_of(at.x + reach) {
      var found = @latest[row * squares_across + column]
      while found != no_edge {
        visit(@edges[found])
        found = @earlier[found]
      }
    }
  }
}

expect F64(squares_across) * reach == sheet_size
