// A shape that's being put together, and hasn't hatched yet.
import ./design { read_spots, write_spots }
import ./spot { Coordinate, Spot }

// A corner is a piece with just one spot.
pub type Piece = List<Spot> where not it.is_empty()

pub type Draft { pub readonly pieces: List<Piece> = [] }

pub fn Draft.new() -> Draft {
  claim result.pieces.is_empty()

  Draft {}
}

pub fn Draft.is_empty(self) -> Bool { @pieces.is_empty() }

// The pieces in order, so that a straight line joins each to the next.
pub fn Draft.line(self) -> List<Spot> { @pieces.flat_map(piece => piece) }

pub fn Draft.corners(self) -> List<Spot> {
  @pieces.filter(piece => piece.size == 1).map(piece => piece[0])
}

pub const grid_step = 25

pub fn snapped(spot: Spot) -> Spot {
  claim result.x % 25 == 0 and (result.x - spot.x).abs() <= 12
  claim result.y % 25 == 0 and (result.y - spot.y).abs() <= 12

  Spot { x: nearest_grid_line(spot.x), y: nearest_grid_line(spot.y) }
}

fn nearest_grid_line(at: Coordinate) -> Coordinate { (at + grid_step / 2) / grid_step * grid_step }

pub type Revision = add(Piece) | take_back | discard

pub fn Draft.revise(edit self, take revision: Revision) {
  claim match old revision {
    :add(piece) => @pieces == old @pieces + [piece] and @line() == old @line() + piece
    :take_back => @pieces == (old @pieces)[..max(old @pieces.size - 1, 0)]
    :discard => @pieces.is_empty()
  }

  match take revision {
    :add(piece) => @pieces.push(piece)
    :take_back => _ = @pieces.pop()
    :discard => @pieces.clear()
  }
}

pub fn Draft.written(self) -> Text { @pieces.map(piece => write_spots(piece)).join(".") }

// A piece that's damaged doesn't cost the others.
pub fn read_draft(text: Str) -> Draft {
  Draft { pieces: text.split('.').list().filter_map(part => Piece.of(try read_spots(part))) }
}
