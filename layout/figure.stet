// What the caller gives: a frame, the points in it, and the options.
import ./geometry { Position, Rect }

// With coordinates and sizes of up to this, a leader's length fits the 32-bit costs that slots are
// matched by. A point's `number` has the same limit.
pub const max_units = 1_000_000_000

// A spot in the picture, and the size of its label.
pub data Point {
  x: Int,
  y: Int,
  label_width: Int,
  label_height: Int,

  // A higher importance gets a slot sooner.
  importance: Int = 0,

  // What its marker shows, if it gets one. It's from 1 to a billion, and no other point may have
  // it. Without one, a marker is numbered automatically.
  number: Int? = none,
}

pub fn Point.position(self) -> Position { Position { x: @x, y: @y } }

pub table Side | is_vertical: Bool {
  left         | true
  right        | true
  top          | false
  bottom       | false
}

pub type LeaderStyle = straight | right_angled

// `even` slots are all as large as the largest label, and are spread evenly along each side. A
// `fitted` slot is as long as its own label, and is in line with its point where there's room.
pub type SlotStyle = even | fitted

pub data Options {
  // The sides that may have labels. Order and repeats make no difference.
  sides: List<Side> = [:left, :right, :top, :bottom],
  leaders: LeaderStyle = :straight,
  // The distance from the frame to the labels. A figure with markers uses at least half of
  // `marker_size`.
  gap: Int = 24,
  // The least distance between neighboring labels on a side, and between the key's entries.
  label_spacing: Int = 6,
  // The distance to keep between right-angled leaders, where the points leave room for it.
  leader_spacing: Int = 6,

  // The width and height of a numbered marker.
  marker_size: Int = 16,
  slots: SlotStyle = :even,
}

// Why the input was refused. Each Int is the position of a point in the caller's list.
pub type Problem =
  | bad_frame
  | bad_option(Text)
  | outside_frame(Int)
  | bad_label_size(Int)
  | bad_number(Int)
  | repeated_number(Int)

pub Problem is Shown {
  fn text(self) -> Text {
    limit = max_units.with_commas()
    match self {
      :bad_frame => "the frame needs a size from 1 to {limit}, and an x and y within {limit} of 0"
      :bad_option(name) => "the option {name} is out of range"
      :outside_frame(index) => "point {index} is outside the frame"
      :bad_label_size(index) => "point {index}'s label needs a width and height from 0 to {limit}"
      :bad_number(index) => "point {index}'s number has to be from 1 to {limit}"
      :repeated_number(index) => "point {index} has the same number as an earlier point"
    }
  }
}

// Input that has been checked.
pub type Figure {
  pub readonly frame: Rect,
  pub readonly points: List<Point>,
  pub readonly options: Options,
}
  claim is_valid(@frame, @points, @options)

pub spec fn is_valid(frame: Rect, points: [Point], options: Options) -> Bool {
  -max_units <= frame.x <= max_units
    and -max_units <= frame.y <= max_units
    and 1 <= frame.width <= max_units
    and 1 <= frame.height <= max_units
    and 1 <= options.gap <= max_units
    and 0 <= options.label_spacing <= max_units
    and 1 <= options.leader_spacing <= max_units
    and 1 <= options.marker_size <= max_units
    and (every point in points { is_valid_point(frame, point) })
    and have_usable_numbers(points)
}

// Each number that's given is in range, and belongs to just one point.
pub spec fn have_usable_numbers(points: [Point]) -> Bool {
  every i, point in points {
    if point.number is some(number) {
      1 <= number <= max_units and every j in 0..i { points[j].number != point.number }
    }
  }
}

pub spec fn is_given(points: [Point], number: Int) -> Bool {
  any point in points { point.number is some(own) and own == number }
}

pub spec fn is_valid_point(frame: Rect, point: Point) -> Bool {
  0 <= point.x - frame.x <= frame.width
    and 0 <= point.y - frame.y <= frame.height
    and 0 <= point.label_width <= max_units
    and 0 <= point.label_height <= max_units
}

pub fn Figure.new(frame: Rect, points: [Point], options: Options) -> Figure fails Problem {
  claim succeeds == is_valid(frame, points, options)
  claim if succeeds {
    result.frame == frame and result.points == points and result.options == options
  }

  if not (is_in_range(frame.x, -max_units) and is_in_range(frame.y, -max_units)) { fail :bad_frame }
  if not (is_in_range(frame.width, 1) and is_in_range(frame.height, 1)) { fail :bad_frame }

  // With no gap, a leader could run along the frame's edge and touch other labels and leaders.
  if not is_in_range(options.gap, 1) { fail :bad_option("gap") }
  if not is_in_range(options.label_spacing, 0) { fail :bad_option("label_spacing") }
  if not is_in_range(options.leader_spacing, 1) { fail :bad_option("leader_spacing") }
  if not is_in_range(options.marker_size, 1) { fail :bad_option("marker_size") }

  var numbers = Set<Int>()
  for index, point in points {
    invariant every seen: Int { numbers.has(seen) == is_given(points[..index], seen) }

    if not frame.contains(point.position()) { fail :outside_frame(index) }
    if not (is_in_range(point.label_width, 0) and is_in_range(point.label_height, 0)) {
      fail :bad_label_size(index)
    }

    // The key has each number once, and it isn't known yet which points will be in it.
    number = point.number else continue
    if not is_in_range(number, 1) { fail :bad_number(index) }
    if not numbers.add(number) { fail :repeated_number(index) }
  }

  Figure { frame, points, options }
}

// Whether the labels are out of reach of a marker that's centered on the frame's edge.
pub fn Figure.has_room_for_markers(self) -> Bool { 2 * @options.gap >= @options.marker_size }

pub fn Figure.make_room_for_markers(edit self) {
  claim @has_room_for_markers()

  @options.gap = max(@options.gap, @options.marker_size.ceil_div(2))
}

fn is_in_range(number: Int, least: Int) -> Bool { least <= number <= max_units }
