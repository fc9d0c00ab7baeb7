// Right-angled leaders keep `leader_spacing` where their points leave room for it.
import callouts { Options, Point, SlotStyle }
import random
import ./helpers/figures { SideSet, clump_at, control_at, screen, sides_in }
import ./helpers/geometry { distance_between }
import ./helpers/layouts { labels_of }
import ./models/rules { expect_rules }

// Expects the leaders of the first `count` points to keep the default `leader_spacing`.
fn expect_spaced(points: [Point], count: Size, set: SideSet) {
  for slots in SlotStyle.all {
    options = Options { sides: sides_in(set), leaders: :right_angled, slots }
    layout = expect_rules(screen, points, options)
    labels = labels_of(layout).first_items(count)
    expect layout.key.all(entry => entry.point >= count)
    for i, label in labels {
      for other in labels[..i] { expect distance_between(label.leader, other.leader) >= 6 }
    }
  }
}

test "a toolbar's leaders keep their distance, though there's a clump far below" {
  toolbar = List.filled_by(6, i => control_at(100 + 40 * i, 40))
  clump = [(303, 453), (307, 450), (301, 454), (307, 457), (307, 454)]
  expect_spaced(toolbar + clump.map(((x, y)) => control_at(x, y)), toolbar.size, 1)
}

// The clump is off to one side. Straight below, its leaders may need the room between theirs.
test "the leaders of a menu, a keypad or a toolbar keep their distance, whatever is far away" (
  seed: u32,
  set: SideSet,
) {
  var rng = random.new(seed)
  for columns in [1, 3, 6] {
    controls = List.filled_by(6, i => control_at(100 + i % columns * 30, 40 + i / columns * 30))
    (x, count, spread) = (300 + rng.below(480), rng.below(12), 1 + rng.below(16))
    expect_spaced(controls + clump_at(edit rng, x, 500, count, spread), controls.size, set)
  }
}

test "leaders keep their distance if the points do, in both x and y" (seed: u32, set: SideSet) {
  var rng = random.new(seed)
  columns = rng.sample(List.filled_by(30, i => 300 + 6 * i), 20)
  rows = rng.sample(List.filled_by(30, i => 200 + 6 * i), 20)
  expect_spaced(List.filled_by(20, i => control_at(columns[i], rows[i])), 20, set)
}
