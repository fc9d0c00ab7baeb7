// Why it's enough to compare an exit with the segments of those that are near it.
part of exits

pub proof fn avoiding_segments_is_enough(
  frame: Rect,
  exit: Exit,
  other: Exit,
  segments: [Segment],
) {
  require other.is_among(frame, segments)
  require every segment in segments { exit.avoids(frame, segment) }
  claim are_clear(frame, exit, other) and are_clear(frame, other, exit)
}

// The exits' bounding boxes don't meet.
spec fn are_remote(frame: Rect, a: Exit, b: Exit) -> Bool {
  (p, q) = (a.mouth(frame), b.mouth(frame))
  max(a.from.x, p.x) < min(b.from.x, q.x)
    or min(a.from.x, p.x) > max(b.from.x, q.x)
    or max(a.from.y, p.y) < min(b.from.y, q.y)
    or min(a.from.y, p.y) > max(b.from.y, q.y)
}

proof fn remote_exits_are_clear(frame: Rect, a: Exit, b: Exit) {
  require are_remote(frame, a, b)
  claim are_clear(frame, a, b) and are_clear(frame, b, a)
}
