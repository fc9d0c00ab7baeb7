import random
import ./figure { Options }
import ./geometry { Rect, Segment }

fn spread_out(centers: [Int]) -> List<Int> {
  spread(Span { start: 0, end: 100 }, 6, centers.map(center => Wish { center, length: 20 }))
}

test "labels stay where they wish if they can, and otherwise share the distance" {
  expect spread_out([15, 41, 90]) == [15, 41, 90]
  expect spread_out([15, 60, 60]) == [15, 47, 73]
  expect spread_out([0, 30, 100]) == [10, 36, 90]
}

test "a label that's longer than its side is centered on it" {
  figure = Figure(Rect { x: 0, y: 10, width: 200, height: 100 }, [], Options {})
  expect span_for(figure, :right, 100) == Span { start: 10, end: 110 }
  expect span_for(figure, :right, 121) == Span { start: 0, end: 121 }
  expect span_for(figure, :top, 121) == Span { start: 0, end: 200 }
}

test "a leader goes around a shallower point that it would otherwise cross" {
  points = [(100, 40), (0, 42)].map(((x, y)) => Point { x, y, label_width: 9, label_height: 20 })
  figure = Figure(Rect { x: 0, y: 0, width: 100, height: 46 }, points, Options {})
  expect weave(figure, :left, Span { start: 0, end: 46 }, points) == [10, 36]

  higher = points.map(point => Point { ..point, y: point.y - 36 })
  expect weave(figure, :left, Span { start: 0, end: 46 }, higher) == [36, 10]
}

// The frame is so narrow that many points coincide or line up.
test "straight leaders don't cross, even if the labels fill their side" (seed: u32) {
  var rng = random.new(seed)
  lengths = List.filled_by(1 + rng.below(12), _ => 1 + rng.below(6))
  options = Options { gap: 1 + rng.below(4), label_spacing: rng.below(2) }
  height = lengths.sum() + options.label_spacing * (lengths.size - 1) + rng.below(3)
  points = lengths.map(label_height => {
    Point { x: rng.below(4), y: rng.below(height + 1), label_width: 1, label_height }
  })

  figure = Figure(Rect { x: 0, y: 0, width: 3, height }, points, options)
  centers = weave(figure, :left, Span { start: 0, end: height }, points)
  tops = List.filled_by(points.size, i => centers[i] - lengths[i] / 2)
  leaders = List.filled_by(points.size, i => Segment {
    from: points[i].position(),
    to: sides.position_at(:left, figure.frame, centers[i], -options.gap),
  })

  for i, top in tops {
    expect 0 <= top <= height - lengths[i]
    for j in 0..i {
      expect max(top - tops[j] - lengths[j], tops[j] - top - lengths[i]) >= options.label_spacing
      expect not leaders[i].crosses(leaders[j])
    }
  }
}
