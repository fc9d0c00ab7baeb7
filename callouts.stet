// Puts labels in slots around a picture, and joins each to its point with a leader line. Points
// that get no slot get numbered markers and a key.
//
// Coordinates are whole numbers in any unit. x grows to the right, and y grows downward.

pub module

import ./layout/figure { Figure }
import ./layout/geometry { encloses }
import ./layout/key
import ./layout/markers
import ./layout/numbering
import ./layout/results
import ./layout/room
import ./layout/rules
import ./layout/selection

pub type Position = geometry.Position
pub type Rect = geometry.Rect

pub type Point = figure.Point
pub type Side = figure.Side
pub type LeaderStyle = figure.LeaderStyle
pub type SlotStyle = figure.SlotStyle
pub type Options = figure.Options
pub type Problem = figure.Problem

pub type Layout = results.Layout
pub type Callout = results.Callout
pub type Label = results.Label
pub type Marker = results.Marker
pub type MarkerReason = results.MarkerReason
pub type KeyEntry = results.KeyEntry

// Lays out a label or a numbered marker for each point in the frame. It fails if a point is outside
// the frame, if a coordinate, a size, an option or a point's `number` is out of range, or if two
// points have the same `number`. Of several faults, it names the first.
pub fn arrange(frame: Rect, points: [Point], options: Options = Options {}) -> Layout
    fails Problem {
  claim if succeeds { result.callouts.size == points.size }
  claim if succeeds {
    rules.labels_are_apart(frame, options.label_spacing, result.callouts)
  }

  claim if succeeds { rules.leaders_are_apart(result.callouts) }
  claim if succeeds {
    rules.labels_match_points(frame, points, options, result.callouts)
  }

  claim if succeeds and options.slots is :fitted {
    rules.labels_keep_to_sides(frame, result.callouts)
  }

  claim if succeeds { rules.leaders_cover_no_text(result.callouts, result.key) }
  claim if succeeds { rules.importance_is_respected(points, result.callouts) }
  claim if succeeds {
    rules.slots_have_run_out(frame, points, options, result.callouts)
  }

  claim if succeeds and options.leaders is :straight { rules.none_is_crowded(result.callouts) }
  claim if succeeds { rules.crowding_has_a_cause(points, result.callouts) }
  claim if succeeds { rules.markers_cover_no_label(result.callouts) }
  claim if succeeds { rules.markers_are_apart(result.callouts) }
  claim if succeeds { rules.buried_markers_have_no_place(points, result.callouts) }
  claim if succeeds { rules.key_matches_markers(result.callouts, result.key) }
  claim if succeeds { rules.given_numbers_are_shown(points, result.callouts) }
  claim if succeeds {
    rules.automatic_numbers_are_lowest_free(points, result.callouts)
  }

  claim if succeeds and points.all(point => point.number is none) {
    every at, entry in result.key { entry.number == at + 1 }
  }

  claim if succeeds {
    rules.markers_match_points(points, options.marker_size, result.callouts)
  }

  claim if succeeds {
    rules.key_matches_points(points, options.marker_size, result.key)
  }

  claim if succeeds { rules.key_is_clear(frame, result.callouts, result.key) }
  claim if succeeds { rules.bounds_hold_everything(frame, result) }
  claim succeeds == figure.is_valid(frame, points, options)
  claim terminates

  // Only a figure with markers makes room for them. A lack of even slots shows that beforehand,
  // which saves choosing twice, but it takes routing to find a crowded point.
  var checked = Figure(frame, points, options)
  if options.slots is :even and room.lacks_even_slots(checked, points) {
    checked.make_room_for_markers()
  }

  var outcomes = selection.choose(checked)
  if not checked.has_room_for_markers() and outcomes.any(outcome => outcome is :marker(_)) {
    checked.make_room_for_markers()
    outcomes = selection.choose(checked)
  }

  var marked = markers.unlabeled(points, outcomes)
  numbers = numbering.assign(checked, marked)
  callouts = markers.complete(checked, outcomes, numbers)
  proof rules.labels_match_at_narrower_gap(frame, points, checked.options, options, callouts)
  proof selection.slots_run_out_at_any_gap(checked, outcomes, options, callouts)
  proof numbering.shown_numbers_are_lowest_free(points, marked, numbers, callouts)

  var bounds = frame
  for at, callout in callouts {
    invariant encloses(bounds, frame)
    invariant every done in callouts[..at] { encloses(bounds, done.rect()) }

    bounds = bounds.union(callout.rect())
  }

  // Automatic numbers are in order already.
  if points.any(point => point.number is not none) { marked.sort_by_int(index => numbers[index]) }
  entries = key.lay_out(checked, marked, numbers, bounds)
  proof numbering.key_lists_each_marker(marked, numbers, callouts, entries)
  spec above_key = bounds
  for entry in entries {
    invariant encloses(bounds, above_key)

    bounds = bounds.union(entry.badge).union(entry.rect)
  }

  Layout { callouts, key: entries, bounds }
}
