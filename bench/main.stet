// Times large and awkward figures.
import callouts { LeaderStyle, Marker, Options, Point, Rect, SlotStyle }
import random

// The points are scattered over a square of `spread` units, in the middle of the frame.
fn time(slots: SlotStyle, point_count: Size, frame_size: Int, spread: Int) {
  var rng = random.new(1)
  corner = (frame_size - spread) / 2
  points = List.filled_by(point_count, _ => Point {
    x: corner + rng.below(spread),
    y: corner + rng.below(spread),
    label_width: 30 + rng.below(50),
    label_height: 16,
    importance: rng.below(10),
  })

  frame = Rect { x: 0, y: 0, width: frame_size, height: frame_size }
  for leaders in LeaderStyle.all {
    start = Clock.monotonic()
    layout = callouts.arrange(frame, points, Options { leaders, slots })
    elapsed = Clock.monotonic() - start
    crowded = layout.callouts.count(callout => callout is :marker(Marker { reason: :crowded, .. }))
    outcome = "{point_count - layout.key.size} {slots.name} labels, {crowded} crowded"
    Console.print("{point_count} points within {spread}, {leaders.name}: {outcome}, {elapsed}")
  }
}

fn main() {
  for slots in SlotStyle.all {
    time(slots, 30, 800, 800)
    time(slots, 100, 1_000, 1_000)
    time(slots, 300, 3_000, 3_000)
    time(slots, 1_000, 10_000, 10_000)
    time(slots, 1_000_000, 1_000, 1_000)
    time(slots, 300, 3_000, 100)
    time(slots, 1_000, 1_000, 10)
    time(slots, 1_000, 1_000, 1)
  }
}
