// The rules that a layout keeps, as `arrange` claims them.
import ./figure { Options, Point }
import ./geometry { Rect, are_apart, paths_cross }
import ./results { Callout, KeyEntry, Label }
import ./slots { SlotSize, capacity, holds }

pub spec fn labels_are_clear(frame: Rect, callouts: [Callout]) -> Bool {
  every i, callout in callouts {
    if callout is :label(label) {
      are_apart(label.rect, frame) and every j in 0..i {
        if callouts[j] is :label(other) { not collide(label, other) }
      }
    }
  }
}

pub fn collide(a: Label, b: Label) -> Bool {
  claim result == (not are_apart(a.rect, b.rect) or paths_cross(a.leader, b.leader))

  a.rect.overlaps(b.rect) or paths_cross(a.leader, b.leader)
}

// The matching and the routing aren't proved, so their answer is checked. Only a bug can fail this.
pub fn check_labels(frame: Rect, callouts: [Callout]) {
  claim labels_are_clear(frame, callouts)

  var earlier = List<Label>()
  for i, callout in callouts {
    invariant every j in 0..i {
      if callouts[j] is :label(other) { earlier.has(other) }
    }

    :label(label) = callout else continue
    if label.rect.overlaps(frame) { panic("a label covers the picture") }
    if earlier.any(other => collide(label, other)) { panic("two labels or leaders collide") }
    earlier.push(label)
  }
}

// No point goes without a slot while a less important one has a label.
pub spec fn importance_is_respected(points: [Point], callouts: [Callout]) -> Bool {
  callouts.size == points.size and every i in 0..points.size {
    every j in 0..points.size {
      if callouts[i] is :marker(marker) and marker.reason is :no_slot and callouts[j] is :label(_) {
        points[i].importance <= points[j].importance
      }
    }
  }
}

// A point only goes without a slot if one that's at least as important found none left: however
// slots are sized to hold its label and those that are shown, there are no more slots than labels.
pub spec fn slots_have_run_out(
  frame: Rect,
  points: [Point],
  options: Options,
  callouts: [Callout],
) -> Bool {
  callouts.size == points.size and every i in 0..points.size {
    if has_no_slot(callouts[i]) {
      any first in 0..points.size {
        has_no_slot(callouts[first])
          and points[first].importance >= points[i].importance
          and every size: SlotSize {
            if holds(size, points[first]) and holds_every_label(size, points, callouts) {
              capacity(frame, options, size) <= callouts.count(callout => callout is :label(_))
            }
          }
      }
    }
  }
}

spec fn has_no_slot(callout: Callout) -> Bool {
  callout is :marker(marker) and marker.reason is :no_slot
}

spec fn holds_every_label(size: SlotSize, points: [Point], callouts: [Callout]) -> Bool {
  callouts.size == points.size and every i, point in points {
    if callouts[i] is :label(_) { holds(size, point) }
  }
}

pub spec fn none_is_crowded(callouts: [Callout]) -> Bool {
  every callout in callouts {
    if callout is :marker(marker) { marker.reason is :no_slot }
  }
}

// The key is numbered from 1 with no gaps, and its entries and the markers name each other.
pub spec fn key_matches_markers(callouts: [Callout], key: [KeyEntry]) -> Bool {
  (every at, entry in key {
    entry.number == at + 1
      and 0 <= entry.point < callouts.size
      and callouts[entry.point] is :marker(marker)
      and marker.number == entry.number
  })
    and every index, callout in callouts {
      if callout is :marker(marker) {
        1 <= marker.number <= key.size and key[marker.number - 1].point == index
      }
    }
}

// No part of the key covers another part, the picture, a label or a marker.
pub spec fn key_is_clear(frame: Rect, callouts: [Callout], key: [KeyEntry]) -> Bool {
  entries_are_apart(key) and every entry in key {
    avoids(entry, frame) and every callout in callouts { avoids(entry, callout.rect()) }
  }
}

pub spec fn entries_are_apart(key: [KeyEntry]) -> Bool {
  every i, entry in key {
    are_apart(entry.badge, entry.rect)
      and every j in 0..i { avoids(entry, key[j].badge) and avoids(entry, key[j].rect) }
  }
}

spec fn avoids(entry: KeyEntry, rect: Rect) -> Bool {
  are_apart(entry.badge, rect) and are_apart(entry.rect, rect)
}
