// Places fitted labels along one side.
import ./figure { Figure, Point, Side }
import ./sides
import ./slots { Slot }
import ./geometry { Position }

// A stretch of a side.
pub data Span { start: Int, end: Int }

pub fn Span.nearest(self, along: Int) -> Int { along.clamp(@start, @end) }

pub fn Span.union(self, other: Span) -> Span {
  Span { start: min(@start, other.start), end: max(@end, other.end) }
}

pub fn Span.intersection(self, other: Span) -> Span {
  Span { start: max(@start, other.start), end: min(@end, other.end) }
}

// The centers at which a label of this length is within the span, if there are any.
pub fn Span.centers_for(self, length: Int) -> Span? {
  if @end - @start < length { return none }
  Span { start: @start + length / 2, end: @end - length + length / 2 }
}

pub fn taken_by(point: Point, slot: Slot) -> Span {
  length = sides.label_length(slot.side, point)
  start = slot.center - length / 2
  Span { start, end: start + length }
}

pub fn whole_side(figure: Figure, side: Side) -> Span {
  start = sides.start(side, figure.frame)
  Span { start, end: start + sides.length(side, figure.frame) }
}

// The whole side, unless a label of this length is longer. Then it's where that's centered.
pub fn span_for(figure: Figure, side: Side, label_length: Int) -> Span {
  length = sides.length(side, figure.frame)
  start = sides.start(side, figure.frame) + min(length - label_length, 0) / 2
  Span { start, end: start + max(length, label_length) }
}

// A label's length, and where its center would be if nothing were in the way.
pub data Wish { center: Int, length: Int }

// Labels that are pressed together. Each would put the first label of its side at some start, if
// there were no slack before it, and `total` is the sum of those.
data Block { total: Int, count: Int }

fn Block.mean(self) -> Int { @total.floor_div(@count) }

// Returns centers for labels that keep their order, and that fit the span. Those that would overlap
// share the distance that they have to move.
pub fn spread(span: Span, spacing: Int, wishes: [Wish]) -> List<Int> {
  var blocks = List<Block>(), offsets = List<Int>(), used = 0
  for wish in wishes {
    offset = used + wish.length / 2
    offsets.push(offset)
    used += wish.length + spacing

    var block = Block { total: wish.center - offset, count: 1 }
    while blocks.last() is some(previous) and previous.mean() > block.mean() {
      block = Block { total: previous.total + block.total, count: previous.count + block.count }
      blocks.pop()
    }

    blocks.push(block)
  }

  var centers = List<Int>()
  for block in blocks {
    start = block.mean().clamp(span.start, span.end + spacing - used)
    for _ in 0..block.count { centers.push(start + offsets[centers.size]) }
  }

  centers
}

// How far a leader should keep from others.
pub fn clearance_for(figure: Figure) -> Int {
  if figure.options.leaders is :straight { 1 } else { figure.options.leader_spacing }
}

// Points whose labels have still to be placed, and a span that they fit and have to themselves.
data Cell { span: Span, members: List<Int> }

// Returns a center for each point's label, in an order that keeps the leaders from crossing if
// they're straight, or if they have one bend and the points' depths differ.
//
// The deepest point goes first. Its leader parts the other points, and its label parts the span to
// suit them, so that the two halves can't interfere.
pub fn weave(figure: Figure, side: Side, span: Span, points: [Point]) -> List<Int> {
  spacing = figure.options.label_spacing
  clearance = clearance_for(figure)
  wishes = points.map(point => Wish {
    center: sides.along(side, point.position()),
    length: sides.label_length(side, point),
  })

  in_order = List.filled_by(points.size, i => Int(i)).sorted_by(i => wishes[i].center)
  var cells: List<Cell> = [Cell { span, members: in_order }]
  var centers = List.filled(points.size, 0)
  for deepest in in_order.sorted_by(i => -sides.depth(side, figure.frame, points[i].position())) {
    at = cells.find_where(cell => cell.members.has(deepest)) else panic("each point is in a cell")
    cell = cells.swap_remove(at)
    rank = cell.members.find(deepest) else panic("it was just found there")
    wish = Wish {
      ..wishes[deepest],
      center: spread(cell.span, spacing, cell.members.map(i => wishes[i]))[rank],
    }

    others = cell.members
      .filter(i => i != deepest)
      .map(i => Obstacle {
        index: i,
        shadow: shadow(figure, side, points[deepest].position(), points[i].position()),
        room: wishes[i].length + spacing,
      })
      .sorted_by(other => other.shadow)

    cut = best_cut(cell.span, wish, others, clearance) else best_cut(cell.span, wish, others, 1)
    (count, center) = cut else panic("the labels fit the span")
    centers[deepest] = center
    start = center - wish.length / 2
    before = Span { ..cell.span, end: start - spacing }
    after = Span { ..cell.span, start: start + wish.length + spacing }
    for (part, held) in [(before, others[..count]), (after, others[count..])] {
      members = held.map(other => other.index).sorted_by(i => (wishes[i].center, i))
      if not members.is_empty() { cells.push(Cell { span: part, members }) }
    }
  }

  centers
}

// A point that a deeper one's leader has to pass, and the room that its label and spacing take.
data Obstacle { index: Int, shadow: Int, room: Int }

// Returns twice the center at which a deeper point's leader would run into another point. An odd
// result means that it's somewhere between two whole numbers.
pub fn shadow(figure: Figure, side: Side, deep: Position, other: Position) -> Int {
  (from, along) = (sides.along(side, deep), sides.along(side, other))
  if figure.options.leaders is :right_angled { return 2 * along }

  depth = sides.depth(side, figure.frame, deep)
  nearer_by = depth - sides.depth(side, figure.frame, other)

  // A point that's no nearer casts its shadow past the side's end, unless it's at the same spot.
  if nearer_by <= 0 {
    return 2 * (from + (along - from) * (sides.length(side, figure.frame) + 1))
  }

  sideways = (along - from) * (depth + figure.options.gap)
  2 * from + sideways.floor_div(nearer_by) + sideways.ceil_div(nearer_by)
}

// Returns how many of the obstacles go before a label, and its center, as near as can be to its
// wish while it keeps `clearance` from their shadows. They're in the order of those.
//
// With a clearance of 1 there's always a way. Pack the label right behind the obstacles so far, and
// stop as soon as it's short of the next shadow. It's past the one before, or it would have
// stopped.
fn best_cut(span: Span, wish: Wish, others: [Obstacle], clearance: Int) -> (Int, Int)? {
  var earliest = span.start + wish.length / 2, cuts = List<(Int, Int)>()
  slack = span.end - span.start - wish.length - others.sum(other => other.room)
  for count in 0..=others.size {
    var low = earliest, high = earliest + slack
    if count > 0 {
      low = max(low, others[count - 1].shadow.floor_div(2) + clearance)
    }

    if others.get(count) is some(next) {
      high = min(high, next.shadow.ceil_div(2) - clearance)
      earliest += next.room
    }

    if low <= high { cuts.push((count, wish.center.clamp(low, high))) }
  }

  cuts.min_by(((_, center)) => (center - wish.center).abs())
}
