import random
import ./figure { Options }
import ./geometry { Position, Rect }
import ./slots { SlotSize }
import ../tests/helpers/figures { point_at }

test "crossed leaders exchange their slots" {
  points = [20, 80].map(y => point_at(10, y, width: 30, height: 10))
  figure = Figure(Rect { x: 0, y: 0, width: 100, height: 100 }, points, Options {})
  crossed: List<Slot> = [Slot { side: :left, center: 70 }, Slot { side: :left, center: 30 }]

  expect route(figure, points, crossed)[0] == Label {
    side: :left,
    rect: Rect { x: -54, y: 25, width: 30, height: 10 },
    leader: [Position { x: 10, y: 20 }, Position { x: -24, y: 30 }],
  }
}

// On so small a grid, many points coincide or lie on each other's leaders.
test "any tangle comes apart" (seed: u32) {
  var rng = random.new(seed)
  points = List.filled_by(12, _ => point_at(rng.below(5), rng.below(5), width: 30, height: 10))
  options = Options { gap: 1, label_spacing: 0 }
  figure = Figure(Rect { x: 0, y: 0, width: 4, height: 4 }, points, options)
  every_slot = slots.rows(figure, SlotSize {})
    .flat_map(row => List.filled_by(row.count, index => row.slot(index)))

  labels = route(figure, points, rng.sample(every_slot, 12))
  lines = labels.map(label => Segment { from: label.leader[0], to: label.leader[1] })
  for i, line in lines { expect not lines[..i].any(other => line.crosses(other)) }
}
