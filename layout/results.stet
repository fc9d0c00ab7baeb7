// What the caller gets back.
import ./figure { Point, Side }
import ./geometry { Position, Rect }
import ./sides

pub data Layout {
  // One for each point, in the order that the points were given.
  callouts: List<Callout>,
}

pub type Callout = label(Label) | marker(Marker)

// `rect` is a square that's centered on the point.
pub data Marker { number: Int, rect: Rect }

// `leader` starts at the point, lists each bend, and ends on the edge of `rect`.
pub data Label { side: Side, rect: Rect, leader: List<Position> }

// Puts a point's label at the end of its leader.
pub fn label_at_end(point: Point, side: Side, take leader: List<Position>) -> Label {
  require leader.size >= 2

  Label { side, rect: sides.label_rect(side, leader[leader.size - 1], point), leader }
}
