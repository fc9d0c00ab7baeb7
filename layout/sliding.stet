// Slides fitted labels toward their points, until each is in line or something is in its way.
import ./elbows
import ./exits { Exit, in_lane_order, is_in_order, keeps_spacing }
import ./figure { Figure, Point, Side }
import ./packing { Span }
import ./sides
import ./straight

// Weaves and slides each side's labels. Takes exits whose labels and leaders are clear of each
// other, and keeps them so.
pub fn settle(figure: Figure, points: [Point], edit exits: List<Exit>) {
  until_tidy(edit exits, (edit draft, side) => {
    for bundle in elbows.bundles(draft, in_lane_order(draft, side)) {
      reweave(figure, points, edit draft, bundle)
    }

    slide_side(figure, points, edit draft, side)
  })
}

pub fn settle_without_weaving(figure: Figure, points: [Point], edit exits: List<Exit>) {
  until_tidy(edit exits, (edit draft, side) => slide_side(figure, points, edit draft, side))
}

// Goes around the sides for as long as that makes the exits tidier.
fn until_tidy(edit exits: List<Exit>, tidy: fn(edit List<Exit>, Side)) {
  var before = untidiness(exits)
  loop {
    decreases (before.0, before.1)

    for side in Side.all { tidy(edit exits, side) }
    after = untidiness(exits)
    if after >= before { return }
    before = after
  }
}

// How many leaders zigzag through the gutter, and how far all of them go sideways. Every change
// lowers the first, or else the second.
fn untidiness(exits: [Exit]) -> (Size, Int) {
  (exits.count(exit => exit.lane != exit.slot.center), exits.sum(exit => exit.sideways()))
}

// Gives one bend each to neighbors whose zigzags are interlocked, if another order allows that.
fn reweave(figure: Figure, points: [Point], edit exits: List<Exit>, bundle: [Int]) {
  [first, .., last] = bundle else return

  span = Span {
    start: packing.taken_by(points[first], exits[first].slot).start,
    end: packing.taken_by(points[last], exits[last].slot).end,
  }

  _ = try_weave(figure, points, edit exits, bundle, span)
}

// Weaves some of a side's labels into a span that holds them, unless a leader is in the way.
pub fn try_weave(
  figure: Figure,
  points: [Point],
  edit exits: List<Exit>,
  members: [Int],
  span: Span,
) -> Bool {
  side = exits[members[0]].slot.side
  var proposal = copy exits
  for at, center in packing.weave(figure, side, span, members.map(i => points[i])) {
    proposal[members[at]] = exits[members[at]].aimed_at(center)
  }

  if not members.all(i => is_clear(figure, points, proposal, i)) { return false }
  exits = proposal
  true
}

// A label makes way for its neighbor on either hand, so this goes in both directions.
fn slide_side(figure: Figure, points: [Point], edit exits: List<Exit>, side: Side) {
  members = in_lane_order(exits, side)
  for index in members + members.reversed() { slide(figure, points, edit exits, index) }
}

fn slide(figure: Figure, points: [Point], edit exits: List<Exit>, index: Int) {
  exit = exits[index]
  (own, center) = (exit.own_lane(), exit.slot.center)
  if exit.lane == own and center == own { return }

  // The label may pass its neighbors, if there's an opening for it that's nearer to its point.
  found = openings(figure, points, exits, index)
  nearer = found
    .map(opening => opening.nearest(own))
    .filter(place => (place - own).abs() < (center - own).abs())
  for place in nearer.sorted_by(place => (place - own).abs()) {
    if try_move(figure, points, edit exits, index, place) { return }
  }

  opening = found.first_where(each => each.nearest(center) == center) else return
  if exit.lane != center {
    // Nothing is in a zigzag's way as it closes up.
    exits[index].slot.center = opening.nearest(exit.lane)
    _ = try_move(figure, points, edit exits, index, exits[index].slot.center)
    return
  }

  // Another leader may be in the way, so halve the distance to it.
  var reached = center, blocked = opening.nearest(own)
  while (blocked - reached).abs() > 1 {
    decreases (blocked - reached).abs()

    middle = reached + (blocked - reached) / 2
    if try_move(figure, points, edit exits, index, middle) {
      reached = middle
    } else {
      blocked = middle
    }
  }
}

// The centers that a label could have between two of the others on its side, or one and an end.
pub fn openings(figure: Figure, points: [Point], exits: [Exit], index: Int) -> List<Span> {
  side = exits[index].slot.side
  length = sides.label_length(side, points[index])
  spacing = figure.options.label_spacing
  span = packing.span_for(figure, side, length)

  var free = List<Span>(), start = span.start
  for other in in_lane_order(exits, side) {
    if other == index { continue }
    taken = packing.taken_by(points[other], exits[other].slot)
    free.push(Span { start, end: taken.start - spacing })
    start = taken.end + spacing
  }

  free.push(Span { start, end: span.end })
  free.filter_map(each => each.centers_for(length))
}

// Moves a label to this center, with no zigzag, unless another leader is in the way.
pub fn try_move(
  figure: Figure,
  points: [Point],
  edit exits: [Exit],
  index: Int,
  center: Int,
) -> Bool {
  earlier = exits[index]
  exits[index] = earlier.aimed_at(center)
  if is_clear(figure, points, exits, index) { return true }
  exits[index] = earlier
  false
}

fn is_clear(figure: Figure, points: [Point], exits: [Exit], index: Int) -> Bool {
  slot = exits[index].slot
  if figure.options.leaders is :right_angled {
    return keeps_spacing(figure.frame, exits, index, figure.options.leader_spacing)
      and is_in_order(exits, slot.side)
  }

  line = straight.leader(figure, points[index], slot)
  for i, other in exits {
    if i != index and line.crosses(straight.leader(figure, points[i], other.slot)) { return false }
  }

  true
}
