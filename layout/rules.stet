// The rules that a layout keeps, as `arrange` claims them.
import ./figure { LeaderStyle, Options, Point, is_given }
import ./geometry {
  Position, Rect, are_apart, encloses, is_square, is_within, passes_by, stay_apart,
}
import ./results { Callout, KeyEntry, Label, Layout }
import ./sides
import ./slots { Slot, SlotSize, capacity, holds }

// No label covers the picture or another label, and those on one side are `spacing` apart.
pub spec fn labels_are_apart(frame: Rect, spacing: Int, callouts: [Callout]) -> Bool {
  every i, callout in callouts {
    if callout is :label(label) {
      are_apart(label.rect, frame) and every j in 0..i {
        if callouts[j] is :label(other) { are_spaced(spacing, label, other) }
      }
    }
  }
}

pub spec fn are_spaced(spacing: Int, first: Label, second: Label) -> Bool {
  (a, b) = (first.rect, second.rect)
  between = if first.side.is_vertical {
    max(b.y - a.y - a.height, a.y - b.y - b.height)
  } else {
    max(b.x - a.x - a.width, a.x - b.x - b.width)
  }

  are_apart(a, b) and (first.side != second.side or between >= spacing)
}

// No two leaders cross or touch, except that points at the same spot share their start.
pub spec fn leaders_are_apart(callouts: [Callout]) -> Bool {
  every i, callout in callouts {
    if callout is :label(label) {
      every j in 0..i {
        if callouts[j] is :label(other) { stay_apart(label.leader, other.leader) }
      }
    }
  }
}

pub spec fn labels_match_points(
  frame: Rect,
  points: [Point],
  options: Options,
  callouts: [Callout],
) -> Bool {
  callouts.size == points.size and every i, callout in callouts {
    if callout is :label(label) { matches_point(frame, points[i], options, label) }
  }
}

// A figure with markers may be laid out with a wider gap than the one that was given.
pub proof fn labels_match_at_narrower_gap(
  frame: Rect,
  points: [Point],
  used: Options,
  given: Options,
  callouts: [Callout],
) {
  require labels_match_points(frame, points, used, callouts)
  require used.sides == given.sides, used.leaders == given.leaders, used.gap >= given.gap
  claim labels_match_points(frame, points, given, callouts)
}

// The label has the point's size, and is at least `gap` beyond a side that's allowed. Its leader
// has the chosen style, and runs from the point to the middle of the label's edge that faces the
// picture.
pub spec fn matches_point(frame: Rect, point: Point, options: Options, label: Label) -> Bool {
  leader = label.leader
  label.rect.width == point.label_width
    and label.rect.height == point.label_height
    and options.sides.has(label.side)
    and in_front(label, frame.x, frame.y) >= options.gap
    and in_front(label, frame.x + frame.width, frame.y + frame.height) >= options.gap
    and has_style(leader, options.leaders)
    and leader[0].x == point.x
    and leader[0].y == point.y
    and is_within(label.rect, leader[leader.size - 1])
    and in_front(label, leader[leader.size - 1].x, leader[leader.size - 1].y) == 0
    and sides.along(label.side, leader[leader.size - 1]) == center_of(label)
}

pub spec fn labels_keep_to_sides(frame: Rect, callouts: [Callout]) -> Bool {
  every callout in callouts {
    if callout is :label(label) { keeps_to_side(frame, label) }
  }
}

// The label is between its side's ends. If it's too long for that, it's centered on the side.
pub spec fn keeps_to_side(frame: Rect, label: Label) -> Bool {
  rect = label.rect
  (before, spare) = if label.side.is_vertical {
    (rect.y - frame.y, frame.height - max(rect.height, 1))
  } else {
    (rect.x - frame.x, frame.width - max(rect.width, 1))
  }

  if spare >= 0 { 0 <= before <= spare } else { before == spare / 2 }
}

// Where the label's middle is along its side.
pub spec fn center_of(label: Label) -> Int {
  rect = label.rect
  if label.side.is_vertical { rect.y + rect.height / 2 } else { rect.x + rect.width / 2 }
}

// How far a position is in front of the label's edge that faces the picture.
spec fn in_front(label: Label, x: Int, y: Int) -> Int {
  match label.side {
    :left => x - label.rect.x - label.rect.width
    :right => label.rect.x - x
    :top => y - label.rect.y - label.rect.height
    :bottom => label.rect.y - y
  }
}

pub spec fn has_style(leader: [Position], style: LeaderStyle) -> Bool {
  match style {
    :straight => leader.size == 2
    :right_angled => 2 <= leader.size <= 5
      and every i in 1..leader.size { is_square(leader[i - 1], leader[i]) }
  }
}

// No leader passes through a label, even its own, or through the key.
pub spec fn leaders_cover_no_text(callouts: [Callout], key: [KeyEntry]) -> Bool {
  every callout in callouts {
    if callout is :label(label) {
      (every other in callouts {
        if other is :label(passed) { passes_by(label.leader, passed.rect) }
      })
        and every entry in key {
          passes_by(label.leader, entry.badge) and passes_by(label.leader, entry.rect)
        }
    }
  }
}

pub spec fn bounds_hold_everything(frame: Rect, layout: Layout) -> Bool {
  bounds = layout.bounds
  encloses(bounds, frame)
    and (every entry in layout.key {
      encloses(bounds, entry.badge) and encloses(bounds, entry.rect)
    })
    and every callout in layout.callouts {
      match callout {
        :marker(marker) => encloses(bounds, marker.rect)
        :label(label) => encloses(bounds, label.rect)
          and every corner in label.leader { is_within(bounds, corner) }
      }
    }
}

// What a way of routing has to give, for the points that were chosen to have labels.
pub spec fn are_routed(frame: Rect, points: [Point], options: Options, labels: [Label]) -> Bool {
  labels.size == points.size and every i, label in labels {
    matches_point(frame, points[i], options, label)
      and stays_near(frame, label)
      and every other in labels { passes_by(label.leader, other.rect) }
  }
}

pub spec fn are_all_spaced(spacing: Int, labels: [Label]) -> Bool {
  every i, label in labels {
    every j, other in labels { i == j or are_spaced(spacing, label, other) }
  }
}

pub spec fn all_keep_to_sides(frame: Rect, labels: [Label]) -> Bool {
  every label in labels { keeps_to_side(frame, label) }
}

pub spec fn are_uncrossed(labels: [Label]) -> Bool {
  every i, label in labels {
    every j, other in labels { i == j or stay_apart(label.leader, other.leader) }
  }
}

// Each label is in one of the slots, and no two are in the same one.
pub spec fn fill_slots(labels: [Label], slots: [Slot]) -> Bool {
  every i, label in labels {
    (any slot in slots { slot.side == label.side and slot.center == center_of(label) })
      and every j in 0..i {
        label.side != labels[j].side or center_of(label) != center_of(labels[j])
      }
  }
}

// Each label is in the slot that has its position in the list.
pub spec fn are_in_slots(labels: [Label], slots: [Slot]) -> Bool {
  labels.size == slots.size and every i, label in labels {
    label.side == slots[i].side and center_of(label) == slots[i].center
  }
}

// The leader stays within the smallest rectangle that holds the frame and its label.
pub spec fn stays_near(frame: Rect, label: Label) -> Bool {
  rect = label.rect
  every corner in label.leader {
    min(frame.x, rect.x) <= corner.x <= max(frame.x + frame.width, rect.x + rect.width)
      and min(frame.y, rect.y) <= corner.y <= max(frame.y + frame.height, rect.y + rect.height)
  }
}

// No point goes without a slot while a less important one has a label.
pub spec fn importance_is_respected(points: [Point], callouts: [Callout]) -> Bool {
  callouts.size == points.size and every i in 0..points.size {
    every j in 0..points.size {
      if callouts[i] is :marker(marker) and marker.reason is :no_slot and callouts[j] is :label(_) {
        points[i].importance <= points[j].importance
      }
    }
  }
}

// A point only goes without a slot if one that's at least as important found none left: however
// even slots are sized to hold its label and those that are shown, there are no more than labels.
// That goes for fitted slots too, which only run out once even ones would have.
pub spec fn slots_have_run_out(
  frame: Rect,
  points: [Point],
  options: Options,
  callouts: [Callout],
) -> Bool {
  callouts.size == points.size and every i in 0..points.size {
    if has_no_slot(callouts[i]) {
      any first in 0..points.size {
        has_no_slot(callouts[first])
          and points[first].importance >= points[i].importance
          and every size: SlotSize {
            if holds(size, points[first]) and holds_every_label(size, points, callouts) {
              capacity(frame, options, size) <= callouts.count(callout => callout is :label(_))
            }
          }
      }
    }
  }
}

spec fn has_no_slot(callout: Callout) -> Bool {
  callout is :marker(marker) and marker.reason is :no_slot
}

spec fn holds_every_label(size: SlotSize, points: [Point], callouts: [Callout]) -> Bool {
  callouts.size == points.size and every i, point in points {
    if callouts[i] is :label(_) { holds(size, point) }
  }
}

pub spec fn none_is_crowded(callouts: [Callout]) -> Bool {
  every callout in callouts {
    if callout is :marker(marker) { marker.reason is :no_slot }
  }
}

// A point is only crowded if two points share an x or a y. One of those has a label, and so does
// the other, unless it's the crowded point itself. Neither is less important than that.
pub spec fn crowding_has_a_cause(points: [Point], callouts: [Callout]) -> Bool {
  callouts.size == points.size and every i, callout in callouts {
    if callout is :marker(marker) and marker.reason is :crowded {
      any a in 0..points.size {
        any b in 0..points.size {
          are_aligned_rivals(points, i, a, b)
            and (a == i or callouts[a] is :label(_))
            and callouts[b] is :label(_)
        }
      }
    }
  }
}

// Points a and b share an x or a y, and are at least as important as point i.
pub spec fn are_aligned_rivals(points: [Point], i: Int, a: Int, b: Int) -> Bool {
  0 <= min(i, min(a, b))
    and max(i, max(a, b)) < points.size
    and a != b
    and (points[a].x == points[b].x or points[a].y == points[b].y)
    and min(points[a].importance, points[b].importance) >= points[i].importance
}

// The key's numbers rise, so none is there twice, and its entries and the markers name each other.
pub spec fn key_matches_markers(callouts: [Callout], key: [KeyEntry]) -> Bool {
  (every at, entry in key {
    (every before in 0..at { key[before].number < entry.number })
      and 0 <= entry.point < callouts.size
      and callouts[entry.point] is :marker(marker)
      and marker.number == entry.number
  })
    and every index, callout in callouts {
      if callout is :marker(_) {
        any entry in key { entry.point == index }
      }
    }
}

// A marker whose point was given a number shows that one.
pub spec fn given_numbers_are_shown(points: [Point], callouts: [Callout]) -> Bool {
  callouts.size == points.size and every i, callout in callouts {
    if callout is :marker(marker) and points[i].number is some(own) { marker.number == own }
  }
}

// Any other marker has a number that no point was given, not even one with a label. Those start at
// 1, and pass over only the numbers that were given.
pub spec fn automatic_numbers_are_lowest_free(points: [Point], callouts: [Callout]) -> Bool {
  callouts.size == points.size and every i, callout in callouts {
    if callout is :marker(marker) and points[i].number is none {
      marker.number >= 1
        and not is_given(points, marker.number)
        and every lower in 1..marker.number { is_given(points, lower) or is_shown(callouts, lower) }
    }
  }
}

spec fn is_shown(callouts: [Callout], number: Int) -> Bool {
  any callout in callouts { callout is :marker(marker) and marker.number == number }
}

// Each marker is at most its own size, in x and in y, from being centered on its point. A buried
// one is centered.
pub spec fn markers_match_points(points: [Point], size: Int, callouts: [Callout]) -> Bool {
  callouts.size == points.size and every i, callout in callouts {
    if callout is :marker(marker) {
      rect = marker.rect
      reach = if marker.buried { 0 } else { size }
      rect.width == size
        and rect.height == size
        and (rect.x + rect.width / 2 - points[i].x).abs() <= reach
        and (rect.y + rect.height / 2 - points[i].y).abs() <= reach
    }
  }
}

pub spec fn markers_cover_no_label(callouts: [Callout]) -> Bool {
  every callout in callouts {
    every other in callouts {
      if callout is :marker(marker) and other is :label(label) {
        are_apart(marker.rect, label.rect)
      }
    }
  }
}

// No two markers overlap, unless one of them says that it's buried.
pub spec fn markers_are_apart(callouts: [Callout]) -> Bool {
  every i, callout in callouts {
    every j in 0..i {
      if callout is :marker(marker) and callouts[j] is :marker(other) {
        marker.buried or other.buried or are_apart(marker.rect, other.rect)
      }
    }
  }
}

// A marker is only buried if something is in the way at every place that it could move to.
pub spec fn buried_markers_have_no_place(points: [Point], callouts: [Callout]) -> Bool {
  callouts.size == points.size and every callout in callouts {
    if callout is :marker(marker) and marker.buried {
      every place: Position {
        size = marker.rect.width
        if (place.x - marker.rect.x).abs() <= size and (place.y - marker.rect.y).abs() <= size {
          any i, other in callouts { is_in_the_way(points[i], other, place.square(size)) }
        }
      }
    }
  }
}

spec fn is_in_the_way(point: Point, callout: Callout, rect: Rect) -> Bool {
  match callout {
    :label(label) => hides_label_or_point(rect, label, point)
    :marker(marker) => not marker.buried and not are_apart(rect, marker.rect)
  }
}

pub spec fn hides_label_or_point(rect: Rect, label: Label, point: Point) -> Bool {
  not are_apart(rect, label.rect)
    or (0 < point.x - rect.x < rect.width and 0 < point.y - rect.y < rect.height)
}

// Each entry has a badge as large as a marker, and room for just its point's label.
pub spec fn key_matches_points(points: [Point], badge_size: Int, key: [KeyEntry]) -> Bool {
  every entry in key {
    0 <= entry.point < points.size
      and entry.rect.width == points[entry.point].label_width
      and entry.rect.height == points[entry.point].label_height
      and entry.badge.width == badge_size
      and entry.badge.height == badge_size
  }
}

// No part of the key covers another part, the picture, a label or a marker.
pub spec fn key_is_clear(frame: Rect, callouts: [Callout], key: [KeyEntry]) -> Bool {
  entries_are_apart(key) and every entry in key {
    avoids(entry, frame) and every callout in callouts { avoids(entry, callout.rect()) }
  }
}

pub spec fn entries_are_apart(key: [KeyEntry]) -> Bool {
  every i, entry in key {
    are_apart(entry.badge, entry.rect)
      and every j in 0..i { avoids(entry, key[j].badge) and avoids(entry, key[j].rect) }
  }
}

spec fn avoids(entry: KeyEntry, rect: Rect) -> Bool {
  are_apart(entry.badge, rect) and are_apart(entry.rect, rect)
}
