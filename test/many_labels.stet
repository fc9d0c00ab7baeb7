// Checks that 100 fitted labels take under a tenth of a second, and 1,000 a few seconds at most.
import callouts { LeaderStyle, Options, Point, Rect, Side }
import random

// The sides have about half as much room again as the labels need. Labels of one size would fit
// even slots too, so they're laid out twice.
fn is_quick(count: Size, options: Options, is_mixed: Bool, time_limit: Duration) -> Bool {
  var rng = random.new(1)
  size = count * (if is_mixed { 90 } else { 50 }) / options.sides.size
  points = List.filled_by(count, _ => Point {
    x: rng.below(size),
    y: rng.below(size),
    label_width: if is_mixed { 40 + rng.below(91) } else { 40 },
    label_height: if is_mixed { [20, 20, 20, 34, 76][rng.below(5)] } else { 20 },
    importance: rng.below(5),
  })

  start = Clock.monotonic()
  layout = callouts.arrange(Rect { x: 0, y: 0, width: size, height: size }, points, options)
  elapsed = Clock.monotonic() - start
  kind = if is_mixed { "mixed" } else { "equal" }
  Console.print("{count} {kind} labels, {options.leaders.name}, {options.sides}: {elapsed}")
  layout.key.is_empty() and elapsed <= time_limit
}

fn main() -> u8 {
  side_sets: List<List<Side>> = [[:right], [:left, :right], [:left, :top], Side.all.list()]
  var status: u8 = 0
  for sides in side_sets {
    for leaders in LeaderStyle.all {
      options = Options { sides: copy sides, leaders, slots: :fitted }
      for is_mixed in [false, true] {
        if not is_quick(100, options, is_mixed, 100ms) { status = 1 }
        if not is_quick(1_000, options, is_mixed, 5s) { status = 1 }
      }
    }
  }

  status
}
