// Coordinates as one side of the frame sees them, so that the same code serves all four. `along` is
// y on the left and right, and x at the top and bottom. `depth` is the distance from the side into
// the picture, and is negative outside it.
import ./figure { Point, Side }
import ./geometry { Position, Rect, Spot }

pub fn start(side: Side, frame: Rect) -> Int {
  if side.is_vertical { frame.y } else { frame.x }
}

pub fn length(side: Side, frame: Rect) -> Int {
  if side.is_vertical { frame.height } else { frame.width }
}

// How much of the side a point's label takes. That's at least 1, so that leaders end apart.
pub fn label_length(side: Side, point: Point) -> Int {
  max(if side.is_vertical { point.label_height } else { point.label_width }, 1)
}

pub fn along(side: Side, position: Position) -> Int {
  if side.is_vertical { position.y } else { position.x }
}

pub fn depth(side: Side, frame: Rect, position: Position) -> Int {
  match side {
    :left => position.x - frame.x
    :right => frame.right() - position.x
    :top => position.y - frame.y
    :bottom => frame.bottom() - position.y
  }
}

// Like `depth`, but this can't overflow.
pub spec fn depth_of(side: Side, frame: Rect, position: Position) -> Int {
  match side {
    :left => position.x - frame.x
    :right => frame.x + frame.width - position.x
    :top => position.y - frame.y
    :bottom => frame.y + frame.height - position.y
  }
}

// A spot's `along` and `depth`.
pub spec fn seen_from(side: Side, frame: Rect, spot: Spot) -> (Int, Int) {
  match side {
    :left => (spot.y, spot.x - frame.x)
    :right => (spot.y, frame.x + frame.width - spot.x)
    :top => (spot.x, spot.y - frame.y)
    :bottom => (spot.x, frame.y + frame.height - spot.y)
  }
}

pub spec fn spot_at(side: Side, frame: Rect, along: Int, depth: Int) -> Spot {
  match side {
    :left => Spot { x: frame.x + depth, y: along }
    :right => Spot { x: frame.x + frame.width - depth, y: along }
    :top => Spot { x: along, y: frame.y + depth }
    :bottom => Spot { x: along, y: frame.y + frame.height - depth }
  }
}

// The coordinate is between the side's two ends.
pub spec fn spans(side: Side, frame: Rect, along: Int) -> Bool {
  0 <= along - start(side, frame) <= length(side, frame)
}

pub fn position_at(side: Side, frame: Rect, along: Int, depth: Int) -> Position {
  match side {
    :left => Position { x: frame.x + depth, y: along }
    :right => Position { x: frame.right() - depth, y: along }
    :top => Position { x: along, y: frame.y + depth }
    :bottom => Position { x: along, y: frame.bottom() - depth }
  }
}

// Returns a label's rectangle. Its port, where the leader ends, is the middle of the edge that
// faces the picture.
pub fn label_rect(side: Side, port: Position, point: Point) -> Rect {
  width = point.label_width
  height = point.label_height
  match side {
    :left => Rect { x: port.x - width, y: port.y - height / 2, width, height }
    :right => Rect { x: port.x, y: port.y - height / 2, width, height }
    :top => Rect { x: port.x - width / 2, y: port.y - height, width, height }
    :bottom => Rect { x: port.x - width / 2, y: port.y, width, height }
  }
}
