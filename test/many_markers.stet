// Checks that 100,000 markers take a few seconds at most, however they lie and are numbered.
import callouts { Options, Point, Rect, Side, SlotStyle }
import random

const marker_count = 100_000
const time_limit = 5s

// This has 1,000 slots on the right.
const frame = Rect { x: 0, y: 0, width: 26_000, height: 26_000 }

type Pattern = one_spot | clump | dense | pairs | beside_labels | diagonal

fn position(pattern: Pattern, index: Int, edit rng: random.Rng) -> (Int, Int) {
  match pattern {
    :one_spot => (500, 500)
    :clump => (rng.below(300), rng.below(300))
    :dense => (rng.below(6_000), rng.below(6_000))
    :pairs => (index / 2 % 250 * 100, index / 500 * 100)
    :beside_labels => (frame.width, rng.below(frame.height))
    :diagonal => (index * 23 % frame.width, index * 23 % frame.width)
  }
}

type Numbering = automatic | falling | scrambled | half_given

fn number_for(numbering: Numbering, index: Int) -> Int? {
  match numbering {
    :automatic => none
    :falling => 1_000_000_000 - 8_192 * index
    :scrambled => 1 + index * 618_033_989 % 1_000_000_000
    // The automatic numbers have to pass over all of these.
    :half_given => if index % 2 == 0 { 1 + index / 2 } else { none }
  }
}

fn is_quick(
  pattern: Pattern,
  sides: [Side],
  marker_size: Int,
  slots: SlotStyle = :even,
  numbering: Numbering = :automatic,
) -> Bool {
  var rng = random.new(1)
  points = List.filled_by(marker_count + 1_000 * sides.size, index => {
    (x, y) = position(pattern, index, edit rng)
    Point { x, y, label_width: 40, label_height: 20, number: number_for(numbering, index) }
  })

  start = Clock.monotonic()
  layout = callouts.arrange(frame, points, Options { sides, marker_size, slots })
  elapsed = Clock.monotonic() - start
  label_count = points.size - layout.key.size
  markers = "{pattern.name}, size {marker_size}, {numbering.name}"
  Console.print("{markers}, {label_count} {slots.name} labels: {elapsed}")
  layout.key.size == marker_count and elapsed <= time_limit
}

fn main() -> u8 {
  var status: u8 = 0
  for pattern in Pattern.all {
    // The larger markers have hundreds of labels and labeled points within reach.
    for marker_size in [1, 16, 20_000, 1_000_000_000] {
      if not is_quick(pattern, [], marker_size) { status = 1 }
      if not is_quick(pattern, [:right], marker_size) { status = 1 }
    }

    if not is_quick(pattern, [:right], 16, :fitted) { status = 1 }
  }

  for numbering in [Numbering.falling, :scrambled, :half_given] {
    if not is_quick(:dense, [], 16, :even, numbering) { status = 1 }
    for slots in SlotStyle.all {
      if not is_quick(:dense, [:right], 16, slots, numbering) { status = 1 }
    }
  }

  status
}
