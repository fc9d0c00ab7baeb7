// Checks that 20,000 scattered points with right-angled leaders take seconds, even if they're
// sorted. The first of them, which get the slots, are then all in one strip of the frame. It also
// checks the size from which the search is cut short.
import callouts { Marker, Options, Point, Rect, Side, SlotStyle }

const time_limit = 10s

fn scattered(frame: Rect, count: Size) -> List<Point> {
  var points = List<Point>(), state = 1
  for _ in 0..count {
    state = state * 48_271 % 2_147_483_647
    x = state % frame.width
    state = state * 48_271 % 2_147_483_647
    points.push(Point { x, y: state % frame.height, label_width: 40, label_height: 20 })
  }

  points
}

// Points are sorted by their x and y in these proportions.
table Order  | x: Int | y: Int {
  downward   | 0      | 1
  upward     | 0      | -1
  rightward  | 1      | 0
  diagonally | 1      | 1
}

// Giving up would be quick too, so every slot has to be filled.
fn is_quick(frame: Rect, sides: [Side], slots: SlotStyle, order: Order) -> Bool {
  points =
    scattered(frame, 20_000).sorted_by(point => (order.x * point.x + order.y * point.y, point.x))
  start = Clock.monotonic()
  layout = callouts.arrange(frame, points, Options { sides, leaders: :right_angled, slots })
  elapsed = Clock.monotonic() - start

  (down, across) = ((frame.height + 6) / 26, (frame.width + 6) / 46)
  label_count = points.size - layout.key.size
  Console.print("{order.name}, {sides}, {label_count} {slots.name} labels: {elapsed}")
  label_count == sides.sum(side => if side.is_vertical { down } else { across })
    and elapsed <= time_limit
}

const square = Rect { x: 0, y: 0, width: 10_000, height: 10_000 }
const tall = Rect { x: 0, y: 0, width: 1_200, height: 8_000 }
const wide = Rect { x: 0, y: 0, width: 8_000, height: 1_200 }
const screen = Rect { x: 0, y: 0, width: 3_840, height: 2_160 }

// Returns how many points have labels, and how many are crowded.
fn counts(frame: Rect, points: [Point]) -> (Int, Int) {
  layout = callouts.arrange(frame, points, Options { leaders: :right_angled })
  label_count = points.size - layout.key.size
  crowded = layout.callouts.count(callout => callout is :marker(Marker { reason: :crowded, .. }))
  Console.print("{points.size} points: {label_count} labels, {crowded} crowded")
  (label_count, crowded)
}

fn is_cut_short_from_ten_thousand() -> Bool {
  frame = Rect { x: 0, y: 0, width: 2_000, height: 2_000 }
  points = scattered(frame, 10_000).sorted_by(point => (point.y, point.x))
  counts(frame, points) == (240, 452) and counts(frame, points[..9_999]) == (240, 7)
}

fn main() -> u8 {
  if not is_cut_short_from_ten_thousand() { return 1 }
  for slots in SlotStyle.all {
    if not is_quick(square, Side.all, slots, :downward) { return 1 }
    if not is_quick(square, [:right], slots, :upward) { return 1 }
    if not is_quick(tall, [:left, :right], slots, :downward) { return 1 }
    if not is_quick(tall, [:left, :right], slots, :diagonally) { return 1 }
    if not is_quick(wide, [:left, :top, :bottom], slots, :rightward) { return 1 }
    if not is_quick(screen, [:left, :top], slots, :downward) { return 1 }
  }

  0
}
