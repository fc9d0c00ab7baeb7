// Right-angled leaders. Each leaves the picture by its lane, and if that isn't in line with its
// slot, it moves across on a track in the gutter between the frame and the labels.
part proofs/right_angled

import ./bands { Bands }
import ./elbows
import ./exchange
import ./exits {
  Exit, Way, are_all_clear, are_clear, are_exits_for, are_untangled, have_own_slots, in_lane_order,
  is_inside,
}
import ./figure { Figure, Point, Side, is_valid_point }
import ./geometry { Position, Rect, Spot, is_between, is_within }
import ./lanes
import ./results { Label }
import ./rules
import ./sides
import ./slots { Slot }

// How a leader gets through the gutter. Both numbers are distances from the frame.
data Passage { track: Int, gutter: Int }

// Returns a label for each point, or none if one of them has no way out. Points may exchange slots.
// `ways` may give the first points' earlier ways out, to fall back on.
pub fn route(figure: Figure, points: [Point], assigned: [Slot], ways: [Way] = []) -> List<Label>? {
  proved require figure.options.leaders is :right_angled
  proved require every point in points { is_valid_point(figure.frame, point) }
  proved require every slot in assigned { slots.is_allowed(figure, slot) }
  proved require assigned.all_distinct(slot => slot)
  claim if result is some(labels) {
    rules.are_routed(figure.frame, points, figure.options, labels)
  }

  claim if result is some(labels) { rules.fill_slots(labels, assigned) }
  claim if result is some(labels) { rules.are_uncrossed(labels) }
  claim if geometry.are_scattered(points.map(point => point.position())) { result is not none }

  spacing = figure.options.leader_spacing
  positions = points.map(point => point.position())
  var found = lanes.find(figure.frame, positions, assigned, spacing, ways)

  // If a point is boxed in, the slots are dealt out again, unless `ways` has settled the sides.
  for kind in Bands.all {
    invariant if found is some(exits) {
      are_exits_for(figure.frame, positions, assigned, exits) and are_untangled(figure.frame, exits)
    }

    if found is not none or not ways.is_empty() { break }
    if not kind.suit(positions) { continue }
    found = lanes.find(figure.frame, positions, kind.deal(positions, assigned), spacing)
  }

  var exits = try found
  elbows.simplify(figure.frame, edit exits, spacing)
  exchange.improve(figure, points, :even, edit exits)
  draw(figure, points, exits)
}

// Returns a label for each point, in its exit's slot.
pub fn draw(figure: Figure, points: [Point], exits: [Exit]) -> List<Label> {
  proved require figure.options.leaders is :right_angled and exits.size == points.size
  proved require every point in points { is_valid_point(figure.frame, point) }
  proved require every i, exit in exits {
    exit.from == points[i].position()
      and is_inside(figure.frame, exit)
      and figure.options.sides.has(exit.slot.side)
  }

  proved require are_untangled(figure.frame, exits) and have_own_slots(exits)
  claim rules.are_routed(figure.frame, points, figure.options, result)
  claim rules.are_in_slots(result, exits.map(exit => exit.slot))
  claim rules.are_uncrossed(result)

  proof untangled_exits_are_in_order(figure.frame, exits)
  passages = plan_gutters(exits, figure.options.gap, figure.options.leader_spacing)
  labels = List.filled_by(points.size, i => {
    results.label_at_end(points[i], exits[i].slot.side, path(figure.frame, exits[i], passages[i]))
  })

  // Each label is right by itself, and the lemmas then compare them.
  prove every i, label in labels { is_labeled(figure, points[i], exits[i], passages[i], label) }
  proof labels_are_routed(figure, points, exits, passages, labels)
  proof leaders_are_uncrossed(figure.frame, exits, passages, labels)
  labels
}

// Returns a passage for each exit.
fn plan_gutters(exits: [Exit], gap: Int, spacing: Int) -> List<Passage> {
  proved require gap >= 1 and spacing >= 1 and are_in_order(exits)
  claim all_nest(exits, result)
  claim every i, passage in result { passage.gutter >= gap and suits(passage, exits[i]) }

  claim every i, passage in result {
    every j in 0..i {
      if exits[i].slot.side == exits[j].slot.side { passage.gutter == result[j].gutter }
    }
  }

  var passages = List.filled(exits.size, Passage { track: 0, gutter: gap })
  for done, side in Side.all {
    invariant every i, passage in passages {
      if Int(exits[i].slot.side) < done { passage.gutter >= gap and suits(passage, exits[i]) }
    }

    invariant every i, passage in passages {
      every j in 0..i {
        if exits[i].slot.side == exits[j].slot.side { passage.gutter == passages[j].gutter }
      }
    }

    invariant every i, a in exits {
      every j, b in exits {
        if Int(a.slot.side) < done { nest(a, passages[i].track, b, passages[j].track) }
      }
    }

    members = in_lane_order(exits, side)
    planned = plan_gutter(members.map(i => exits[i]), gap, spacing)
    spec earlier = passages
    for at, i in members {
      invariant every j, passage in passages {
        if exits[j].slot.side != side { passage == earlier[j] }
      }

      invariant every k in 0..at { passages[members[k]] == planned[k] }

      passages[i] = planned[at]
    }
  }

  passages
}

// Takes one side's exits in lane order, and spreads their tracks evenly over its gutter.
fn plan_gutter(exits: [Exit], gap: Int, spacing: Int) -> List<Passage> {
  proved require gap >= 1 and spacing >= 1 and are_sorted(exits)
  claim all_nest(exits, result)
  claim every i, passage in result { passage.gutter >= gap and suits(passage, exits[i]) }

  claim every passage in result { passage.gutter == result[0].gutter }

  tracks = assign_tracks(exits, spacing)
  track_count = tracks.max() else return []
  gutter = gutter_width(track_count, gap, spacing)

  prove every inner in tracks {
    every outer in tracks {
      if inner < outer {
        gutter * inner / (track_count + 1) < gutter * outer / (track_count + 1)
      }
    }
  }

  tracks.map(track => Passage { track: gutter * track / (track_count + 1), gutter })
}

// A leader that has to move across does so between the frame and the labels.
spec fn suits(passage: Passage, exit: Exit) -> Bool {
  passage.gutter >= 1 and (exit.lane == exit.slot.center or 0 < passage.track < passage.gutter)
}

fn gutter_width(track_count: Int, gap: Int, spacing: Int) -> Int {
  if track_count == 0 { gap } else { max(gap, (track_count + 1) * spacing) }
}

// Takes one side's exits in lane order, and numbers their tracks outward from 1, with 0 for none. A
// leader that moves past its neighbor's lane has to go around the outside of that neighbor's turn.
// So does one that stops just short of it, or the two would look like one line.
fn assign_tracks(exits: [Exit], spacing: Int) -> List<Int> {
  proved require spacing >= 1 and are_sorted(exits)
  claim result.size == exits.size
  claim every i, track in result {
    track >= 1 or (track == 0 and exits[i].lane == exits[i].slot.center)
  }

  claim every j in 0..exits.size {
    every i in 0..j { nest(exits[i], result[i], exits[j], result[j]) }
  }

  var tracks: List<Int> = exits.map(exit => if exit.lane == exit.slot.center { 0 } else { 1 })
  for i in 1..exits.size {
    invariant every b in 0..min(i, exits.size) {
      every a in 0..b {
        if exits[b].slot.center <= exits[a].lane { tracks[b] > tracks[a] }
      }
    }

    if exits[i].slot.center < min(exits[i].lane, exits[i - 1].lane + spacing) {
      tracks[i] = tracks[i - 1] + 1
    }
  }

  for i in reverse 1..exits.size {
    invariant every b in 0..exits.size {
      every a in 0..b {
        (exits[b].slot.center > exits[a].lane or tracks[b] > tracks[a])
          and (a < i - 1 or exits[a].slot.center < exits[b].lane or tracks[a] > tracks[b])
      }
    }

    if exits[i - 1].slot.center > max(exits[i - 1].lane, exits[i].lane - spacing) {
      tracks[i - 1] = tracks[i] + 1
    }
  }

  tracks
}

fn path(frame: Rect, exit: Exit, passage: Passage) -> List<Position> {
  proved require is_inside(frame, exit) and suits(passage, exit)
  claim is_drawn(frame, exit, passage, result) and crosses_gutter(frame, exit, passage, result)

  Passage { track, gutter } = passage
  Slot { side, center } = exit.slot
  var corners: List<Position> = [exit.from]
  if exit.lane != exit.own_lane() {
    corners.push(sides.position_at(side, frame, exit.lane, exit.depth(frame)))
  }

  if exit.lane != center {
    corners.push(sides.position_at(side, frame, exit.lane, -track))
    corners.push(sides.position_at(side, frame, center, -track))
  }

  corners.push(sides.position_at(side, frame, center, -gutter))
  corners
}
