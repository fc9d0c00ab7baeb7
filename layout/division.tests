import random
import ./figure { Options }
import ./geometry { Rect, Segment }
import ./slots { SlotSize }
import ../tests/helpers/figures { point_at }

const frame = Rect { x: 0, y: 0, width: 200, height: 100 }

fn divided(points: [Point], allowed: [Side] = Side.all) -> List<Side> {
  divide(Figure(frame, points, Options { sides: allowed }), points)
}

test "points take their nearest sides, and of equals the left, the right and then the top" {
  points = [(50, 50), (150, 50), (100, 50), (100, 51)].map(((x, y)) => point_at(x, y))
  expect divided(points, Side.all.reversed()) == [:left, :right, :top, :bottom]
  expect divided(points, []).is_empty()
}

test "a full side passes on the points that are nearest to the other" {
  points = [30, 10, 40, 20].map(x => point_at(x, 50)) + [point_at(5, 50, height: 48)]
  expect divided(points, [:left, :right]) == [:right, :left, :right, :left, :left]
}

test "no point has a turn after one that finds no room" {
  points = [60, 40, 10].map(label_height => point_at(150, 50, height: label_height))
  expect divided(points, [:right]) == [:right]
}

test "labels may overhang in one direction, but not in both" {
  points = [point_at(0, 50, width: 300, height: 300), point_at(100, 0, width: 300, height: 300)]
  expect divided(points, [:left, :top]) == [:left]
  expect divided(points, [:left, :top, :right]) == [:left, :right]
  expect divided(points, [:top, :bottom]) == [:bottom, :top]
}

// On so small a grid, many points coincide or are on the line between two sides.
fn tiny_figure(seed: u32) -> Figure {
  var rng = random.new(seed)
  small = Rect { x: 0, y: 0, width: 1 + rng.below(12), height: 1 + rng.below(12) }
  limit = 1 + rng.below(8)
  points = List.filled_by(30, _ => {
    (x, y) = (rng.below(small.width + 1), rng.below(small.height + 1))
    point_at(x, y, width: rng.below(limit), height: rng.below(limit))
  })

  allowed = Side.all.filter(_ => rng.chance(0.7))
  Figure(small, points, Options { sides: allowed, gap: 1 + rng.below(3), label_spacing: 0 })
}

test "leaders to different sides don't cross, even if they go to the corners" (seed: u32) {
  figure = tiny_figure(seed)
  var leaders = List<(Side, Segment)>()
  for i, side in divide(figure, figure.points) {
    for along in [0, sides.length(side, figure.frame)] {
      port = sides.position_at(side, figure.frame, along, -figure.options.gap)
      leader = Segment { from: figure.points[i].position(), to: port }
      expect leaders.all(((other_side, other)) => other_side == side or not leader.crosses(other))
      leaders.push((side, leader))
    }
  }
}

test "a point finds room whenever there would be an even slot for it" (seed: u32) {
  figure = tiny_figure(seed)
  count = divide(figure, figure.points).size
  if count == figure.points.size { return }

  var size = SlotSize {}
  for point in figure.points[..count + 1] { size = size.grown_for(point) }
  expect slots.count(figure, size) <= count
}
