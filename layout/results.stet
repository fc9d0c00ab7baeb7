// What the caller gets back.
import ./figure { Point, Side }
import ./geometry { Position, Rect }
import ./sides

pub data Layout {
  // One for each point, in the order that the points were given.
  callouts: List<Callout>,

  // One for each marker, in the order of their numbers.
  key: List<KeyEntry>,

  // The smallest rectangle that holds the frame, the callouts and the key.
  bounds: Rect,
}

pub type Callout = label(Label) | marker(Marker)

pub fn Callout.rect(self) -> Rect {
  claim if self is :label(label) { result == label.rect }
  claim if self is :marker(marker) { result == marker.rect }

  match self {
    :label(label) => label.rect
    :marker(marker) => marker.rect
  }
}

// `point` is a position in the caller's list. The number goes in `badge`, and the point's label in
// `rect`.
pub data KeyEntry { number: Int, point: Int, badge: Rect, rect: Rect }

// `rect` is a square that's centered on the point, or moved by up to its own size in x and in y to
// keep clear of other markers. A `buried` marker had nowhere to go, so it's centered, and overlaps
// another.
pub data Marker { number: Int, rect: Rect, reason: MarkerReason, buried: Bool = false }

// `no_slot` means that the slots ran out before the point's turn. `crowded` means that there was a
// slot, but no right-angled leader was found that stays clear of those of the points ranked above
// it.
pub type MarkerReason = no_slot | crowded

// `leader` starts at the point, lists each bend, and ends on the edge of `rect`.
pub data Label { side: Side, rect: Rect, leader: List<Position> }

// Puts a point's label at the end of its leader.
pub fn label_at_end(point: Point, side: Side, take leader: List<Position>) -> Label {
  require leader.size >= 2

  Label { side, rect: sides.label_rect(side, leader[leader.size - 1], point), leader }
}
