// Checks that 20,000 scattered points with right-angled leaders take seconds, even if they're
// sorted. The first of them, which get the slots, are then all in one strip of the frame.
import callouts { Options, Point, Rect, Side, SlotStyle }

const time_limit = 10s

fn scattered(frame: Rect) -> List<Point> {
  var points = List<Point>(), state = 1
  for _ in 0..20_000 {
    state = state * 48_271 % 2_147_483_647
    x = state % frame.width
    state = state * 48_271 % 2_147_483_647
    points.push(Point { x, y: state % frame.height, label_width: 40, label_height: 20 })
  }

  points
}

fn is_quick(frame: Rect, sides: [Side], slots: SlotStyle, slot_count: Int) -> Bool {
  points = scattered(frame).sorted_by(point => (point.y, point.x))
  start = Clock.monotonic()
  layout = callouts.arrange(frame, points, Options { sides, leaders: :right_angled, slots })
  elapsed = Clock.monotonic() - start
  label_count = points.size - layout.key.size
  Console.print("{sides}, {label_count} {slots.name} labels: {elapsed}")
  label_count == slot_count and elapsed <= time_limit
}

const square = Rect { x: 0, y: 0, width: 10_000, height: 10_000 }
const tall = Rect { x: 0, y: 0, width: 1_200, height: 8_000 }

fn main() -> u8 {
  for slots in SlotStyle.all {
    if not is_quick(square, Side.all, slots, 1_202) { return 1 }
    if not is_quick(tall, [:left, :right], slots, 614) { return 1 }
  }

  0
}
