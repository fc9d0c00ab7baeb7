// Tries every rule on random and extreme figures.
import callouts { LeaderStyle, Options, Point, Rect, Side, SlotStyle }
import random
import ./helpers/figures { SideSet, clump_at, control_at, screen, sides_in }
import ./models/rules { expect_rules }

// In the smallest frames most points coincide or line up, and the largest are at the limit.
test "the rules hold for random figures" (seed: u32) {
  var rng = random.new(seed)
  for scale in [3, 10, 40, 600, 1_000_000_000] {
    frame = Rect {
      x: rng.between(-scale, scale),
      y: rng.between(-scale, scale),
      width: 1 + rng.below(scale),
      height: 1 + rng.below(scale),
    }

    label_limit = 1 + scale / (1 + rng.below(12))
    points = List.filled_by(rng.below(30), _ => Point {
      x: frame.x + rng.below(frame.width + 1),
      y: frame.y + rng.below(frame.height + 1),
      label_width: rng.below(label_limit),
      label_height: rng.below(label_limit),
      importance: rng.below(4),
    })

    options = Options {
      sides: Side.all.filter(_ => rng.chance(0.7)),
      gap: 1 + rng.below(scale),
      label_spacing: rng.below(1 + scale / 20),
      leader_spacing: 1 + rng.below(2 + scale / 20),
      marker_size: 1 + rng.below(scale),
    }

    for leaders in LeaderStyle.all {
      for slots in SlotStyle.all {
        _ = expect_rules(frame, points, Options { ..options, leaders, slots })
      }
    }
  }
}

// These often leave a side empty, since one label can take most of another.
test "the rules hold for a few long fitted labels" (seed: u32) {
  var rng = random.new(seed)
  frame = Rect { x: 0, y: 0, width: 20, height: 10 }
  for set in 1..=15 {
    points = List.filled_by(3 + rng.below(5), _ => Point {
      x: rng.below(21),
      y: rng.below(11),
      label_width: rng.below(25),
      label_height: rng.below(13),
      importance: rng.below(3),
    })

    for leaders in LeaderStyle.all {
      _ = expect_rules(frame, points, Options {
        sides: sides_in(set),
        leaders,
        gap: 1 + rng.below(4),
        label_spacing: rng.below(2),
        leader_spacing: 1 + rng.below(3),
        marker_size: 2,
        slots: :fitted,
      })
    }
  }
}

test "the rules hold with every number at its limit" {
  limit = 1_000_000_000
  origin = each(-limit, limit)
  size = each(0, limit)
  points = List.filled_by(12, i => Point {
    x: origin + i % 2 * limit,
    y: origin + i / 2 % 2 * limit,
    label_width: size,
    label_height: size,
  })

  _ = expect_rules(Rect { x: origin, y: origin, width: limit, height: limit }, points, Options {
    leaders: each(LeaderStyle.all),
    gap: limit,
    label_spacing: each(0, limit),
    leader_spacing: limit,
    marker_size: limit,
    slots: each(SlotStyle.all),
  })
}

test "the rules hold for a clump among scattered points" (seed: u32, set: SideSet) {
  var rng = random.new(seed)
  for (count, spread) in [(4, 1), (12, 6)] {
    (x, y) = (rng.below(790), rng.below(590))
    clump = clump_at(edit rng, x, y, count, spread)
    others = List.filled_by(20, _ => control_at(rng.below(801), rng.below(601)))
    for slots in SlotStyle.all {
      options = Options { sides: sides_in(set), leaders: :right_angled, slots }
      _ = expect_rules(screen, clump + others, options)
    }
  }
}
