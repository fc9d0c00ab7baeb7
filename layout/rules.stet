// The rules that a layout keeps, as `arrange` claims them.
import ./figure { Point }
import ./geometry { Rect, are_apart, paths_cross }
import ./results { Callout, KeyEntry, Label }

pub spec fn labels_are_clear(frame: Rect, callouts: [Callout]) -> Bool {
  every i, callout in callouts {
    if callout is :label(label) {
      are_apart(label.rect, frame) and every j in 0..i {
        if callouts[j] is :label(other) { not collide(label, other) }
      }
    }
  }
}

pub fn collide(a: Label, b: Label) -> Bool {
  claim result == (not are_apart(a.rect, b.rect) or paths_cross(a.leader, b.leader))

  a.rect.overlaps(b.rect) or paths_cross(a.leader, b.leader)
}

// The matching and the routing aren't proved, so their answer is checked. Only a bug can fail this.
pub fn check_labels(frame: Rect, callouts: [Callout]) {
  claim labels_are_clear(frame, callouts)

  var earlier = List<Label>()
  for i, callout in callouts {
    invariant labels_are_clear(frame, callouts[..i])
    invariant every j in 0..i {
      if callouts[j] is :label(other) { earlier.has(other) }
    }

    :label(label) = callout else continue
    if label.rect.overlaps(frame) { panic("a label covers the picture") }
    if earlier.any(other => collide(label, other)) { panic("two labels or leaders collide") }
    earlier.push(label)
  }
}

// No point goes without a slot while a less important one has a label.
pub spec fn importance_is_respected(points: [Point], callouts: [Callout]) -> Bool {
  callouts.size == points.size and every i in 0..points.size {
    every j in 0..points.size {
      if callouts[i] is :marker(marker) and marker.reason is :no_slot and callouts[j] is :label(_) {
        points[i].importance <= points[j].importance
      }
    }
  }
}

pub spec fn none_is_crowded(callouts: [Callout]) -> Bool {
  every callout in callouts {
    if callout is :marker(marker) { marker.reason is :no_slot }
  }
}
