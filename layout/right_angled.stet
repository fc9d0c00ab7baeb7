// Right-angled leaders. Each leaves the picture by its lane, and if that isn't in line with its
// slot, it moves across on a track in the gutter between the frame and the labels.
import ./elbows
import ./figure { Figure, Point, Side }
import ./geometry { Position, Rect }
import ./lanes { Exit }
import ./results { Label }
import ./sides
import ./slots { Slot }

// Returns a label for each point, or none if one of them has no way out. Points may exchange slots.
pub fn route(figure: Figure, points: [Point], assigned: [Slot]) -> List<Label>? {
  spacing = figure.options.leader_spacing
  var exits = try lanes.find(figure.frame, points.map(point => point.position()), assigned, spacing)
  elbows.simplify(figure.frame, edit exits, spacing)

  var leaders = List.filled(points.size, List<Position>())
  for side in Side.all {
    members = lanes.in_lane_order(exits, side)
    tracks = assign_tracks(members.map(i => exits[i]), spacing)
    track_count = tracks.max() else continue
    gutter = gutter_width(track_count, figure.options.gap, spacing)
    for at, i in members {
      leaders[i] = path(figure.frame, exits[i], gutter * tracks[at] / (track_count + 1), gutter)
    }
  }

  List.filled_by(points.size, i => results.label_at_end(points[i], exits[i].slot.side, leaders[i]))
}

fn gutter_width(track_count: Int, gap: Int, spacing: Int) -> Int {
  if track_count == 0 { gap } else { max(gap, (track_count + 1) * spacing) }
}

// Takes one side's exits in lane order, and numbers their tracks outward from 1, with 0 for none. A
// leader that moves past its neighbor's lane has to go around the outside of that neighbor's turn.
// So does one that stops just short of it, or the two would look like one line.
fn assign_tracks(exits: [Exit], spacing: Int) -> List<Int> {
  var tracks: List<Int> = exits.map(exit => if exit.lane == exit.slot.center { 0 } else { 1 })
  for i in 1..exits.size {
    if exits[i].slot.center < min(exits[i].lane, exits[i - 1].lane + spacing) {
      tracks[i] = tracks[i - 1] + 1
    }
  }

  for i in reverse 1..exits.size {
    if exits[i - 1].slot.center > max(exits[i - 1].lane, exits[i].lane - spacing) {
      tracks[i - 1] = tracks[i] + 1
    }
  }

  tracks
}

// `track` and `gutter` are distances from the frame.
fn path(frame: Rect, exit: Exit, track: Int, gutter: Int) -> List<Position> {
  Slot { side, center } = exit.slot
  var corners: List<Position> = [exit.from]
  if exit.lane != exit.own_lane() {
    corners.push(sides.position_at(side, frame, exit.lane, exit.depth(frame)))
  }

  if exit.lane != center {
    corners.push(sides.position_at(side, frame, exit.lane, -track))
    corners.push(sides.position_at(side, frame, center, -track))
  }

  corners.push(sides.position_at(side, frame, center, -gutter))
  corners
}
