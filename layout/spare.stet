// Finds room for more fitted labels when dividing the points by lines has left a side empty. A line
// rules out every crossing, wherever the labels go, so it refuses some leaders that are clear.
import ./division
import ./exits { Exit, in_lane_order }
import ./figure { Figure, Point, Side, is_valid_point }
import ./fitted
import ./lanes
import ./packing
import ./progress { Progress }
import ./ranking { is_ranking }
import ./results { Label }
import ./sliding
import ./straight

// Admits the next point, and perhaps a few after it, or returns none if it has no empty side to go
// to.
pub fn offer_empty_side(figure: Figure, ranked: [Int], progress: Progress) -> Progress? {
  proved require is_ranking(figure, ranked) and progress.is_sound(figure, ranked)
  claim if result is some(next) {
    next.is_sound(figure, ranked) and next.turns > progress.turns
  }

  if figure.options.slots is :even or not has_empty_side(figure, progress.labels) { return none }

  everyone = (copy progress.admitted + ranked[progress.turns..]).map(index => figure.points[index])
  labels = try extend(figure, everyone, progress.labels)
  turns = progress.turns + labels.size - progress.admitted.size
  Progress { turns, admitted: copy progress.admitted + ranked[progress.turns..turns], labels }
}

fn has_empty_side(figure: Figure, labels: [Label]) -> Bool {
  figure.options.sides.any(side => labels.all(label => label.side != side))
}

// Takes the labels of the first points, and returns those of a few more too. That's none unless the
// next point can go to an empty side with nothing else moving. Those after it may go to any side.
fn extend(figure: Figure, points: [Point], labels: [Label]) -> List<Label>? {
  proved require every point in points { is_valid_point(figure.frame, point) }
  claim if result is some(more) {
    labels.size < more.size <= points.size and fitted.keep_rules(figure, points[..more.size], more)
  }

  var exits = labels.map(Exit.from_label)
  for index in labels.size..points.size {
    choices = division.nearest_first(figure, points[index])
      .filter(side => index > labels.size or labels.all(label => label.side != side))

    exits = with_last(figure, points[..index + 1], exits, choices) else break
  }

  if exits.size <= labels.size { return none }
  more =
    fitted.finish(figure, points[..exits.size], exits) else panic("a fitted layout keeps the rules")
  more
}

// Adds an exit for the last point, to the first of these sides where it keeps the most spacing.
fn with_last(figure: Figure, points: [Point], exits: [Exit], choices: [Side]) -> List<Exit>? {
  proved require every point in points { is_valid_point(figure.frame, point) }

  var clearance = packing.clearance_for(figure)
  while clearance >= 1 {
    for side in choices {
      var trial = copy exits
      trial.push(Exit.in_line(points[exits.size], side))
      if place_last(figure, points, edit trial, clearance) { return trial }
    }

    clearance /= 2
  }

  none
}

// Moves the last exit along its side until it's clear, and returns whether it could. The other
// labels of that side may make way.
fn place_last(figure: Figure, points: [Point], edit exits: List<Exit>, clearance: Int) -> Bool {
  proved require every point in points { is_valid_point(figure.frame, point) }

  // Labels may still overhang in both directions, if all are in line and none overlap.
  if not division.has_room(figure, points, exits.map(exit => exit.slot.side)) {
    return exits.all(exit => exit.sideways() == 0)
      and fitted.draw(figure, points, exits) is not none
  }

  last = exits.size - 1
  side = exits[last].slot.side
  if figure.options.leaders is :right_angled {
    exits[last].lane =
      lanes.lane_past(figure.frame, exits[..last], exits[last], clearance) else return false
    fitted.follow_lanes(figure, points, edit exits, side)
    return true
  }

  members = in_lane_order(exits, side)
  span = packing.whole_side(figure, side)
  if members.size > 1 and sliding.try_weave(figure, points, edit exits, members, span) {
    return true
  }

  for center in likely_centers(figure, points, exits) {
    if sliding.try_move(figure, points, edit exits, last, center) { return true }
  }

  false
}

// Returns centers at which the last label fits among the others, nearest first. If a straight
// leader can be clear at all, it is in line, at an opening's end, or where it just misses another.
fn likely_centers(figure: Figure, points: [Point], exits: [Exit]) -> List<Int> {
  last = exits.size - 1
  own = exits[last].own_lane()
  var wishes: List<Int> = [own]
  for i, other in exits[..last] {
    line = straight.leader(figure, points[i], other.slot)
    for end in [line.from, line.to] {
      shadow = packing.shadow(figure, exits[last].slot.side, exits[last].from, end)
      wishes.extend([shadow.floor_div(2) + 1, shadow.ceil_div(2) - 1])
    }
  }

  var centers = List<Int>()
  for opening in sliding.openings(figure, points, exits, last) {
    centers.extend([opening.start, opening.end])
    centers.extend(wishes.filter(wish => opening.start < wish < opening.end))
  }

  centers.sorted_by(center => (center - own).abs())
}
