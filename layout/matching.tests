import ./figure { LeaderStyle, Options, max_units }
import ./geometry { Rect }
import ./slots { SlotSize }

test "points go to their nearest sides" {
  figure = Figure(Rect { x: 0, y: 0, width: 100, height: 100 }, [], Options {})
  positions = [(50, 95), (5, 50), (50, 5), (95, 50)].map(((x, y)) => Position { x, y })
  chosen = assign(figure, positions, slots.rows(figure, SlotSize { width: 20, height: 10 }))
  expect chosen.map(slot => slot.side) == [:bottom, :left, :top, :right]
}

test "points keep to the sides that they want, until those are full" {
  figure = Figure(Rect { x: 0, y: 0, width: 100, height: 100 }, [], Options {})
  rows = slots.rows(figure, SlotSize { width: 40, height: 40 })  // Each side has two.
  positions = [(5, 30), (5, 70), (5, 50)].map(((x, y)) => Position { x, y })
  expect assign(figure, positions, rows, [:right, :top]).map(slot => slot.side)
    == [:right, :top, :left]
  expect assign(figure, positions, rows, [Side.right; 3]).count(slot => slot.side is :right) == 2
}

test "a side with a billion slots isn't listed" {
  frame = Rect { x: 0, y: 0, width: max_units, height: max_units }
  figure = Figure(frame, [], Options { label_spacing: 0, leaders: :right_angled })
  chosen = assign(figure, [Position { x: 0, y: 500 }; 3], slots.rows(figure, SlotSize {}))
  expect chosen.map(slot => slot.center).sorted() == [499, 500, 501]
}

// With the second size, the scaled length is the very largest that a cost can be.
test "a leader from corner to corner fits the costs" {
  (width, height, gap) = each((max_units, max_units, max_units), (100, 100, 55), (1, 1, 1))
  options = Options { sides: [:left], leaders: each(LeaderStyle.all), gap, label_spacing: 0 }
  figure = Figure(Rect { x: 0, y: 0, width, height }, [], options)
  row = Row { side: :left, first_center: 0, pitch: height, count: 2 }
  chosen = assign(figure, [Position { x: width, y: height }, Position { x: width, y: 0 }], [row])
  expect chosen.map(slot => slot.center) == [height, 0]
}

// The frame is 40 by 30, at the origin, with a gap of 5.
fn model_length(style: LeaderStyle, position: Position, slot: Slot) -> F64 {
  (x, y) = match slot.side {
    :left => (-5, slot.center)
    :right => (45, slot.center)
    :top => (slot.center, -5)
    :bottom => (slot.center, 35)
  }

  across = F64(x - position.x).abs()
  down = F64(y - position.y).abs()
  if style is :straight { across.hypot(down) } else { across + down }
}

// Tries every way of giving the positions different slots.
fn least_total(style: LeaderStyle, positions: [Position], free: [Slot]) -> F64 {
  first = positions.first() else return 0.0
  var least = F64.infinity()
  for slot in free {
    rest = least_total(style, positions[1..], free.filter(other => other != slot))
    least = min(least, model_length(style, first, slot) + rest)
  }

  least
}

type X = Int where 0 <= it <= 40
type Y = Int where 0 <= it <= 30

test "no other matching is shorter" (spots: [(X, Y); 4], style: LeaderStyle) {
  options = Options { leaders: style, gap: 5, label_spacing: 1 }
  figure = Figure(Rect { x: 0, y: 0, width: 40, height: 30 }, [], options)
  rows = slots.rows(figure, SlotSize { width: 19, height: 5 })
  every_slot = rows.flat_map(row => List.filled_by(row.count, index => row.slot(index)))
  positions = spots.map(((x, y)) => Position { x, y })

  chosen = assign(figure, positions, rows)
  var total = 0.0
  for index, slot in chosen { total += model_length(style, positions[index], slot) }

  expect Set.of(chosen).size == 4 and chosen.all(slot => every_slot.has(slot))
  expect (total - least_total(style, positions, every_slot)).abs() < 0.000001
}
