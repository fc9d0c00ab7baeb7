// Defines a slot of either kind, and divides the allowed sides into even ones. Each even slot holds
// the largest label, so any two labels can exchange theirs.
import ./figure { Figure, Options, Point, Side }
import ./geometry { Rect }
import ./sides

// Where a label goes. `center` is the coordinate of its middle, along the side.
pub data Slot { side: Side, center: Int }

// The size that all of a layout's even slots have.
pub data SlotSize { width: Int = 1, height: Int = 1 }

pub fn SlotSize.grown_for(self, point: Point) -> SlotSize {
  SlotSize { width: max(@width, point.label_width), height: max(@height, point.label_height) }
}

// The smallest size that holds each of these points' labels.
pub fn size_for(points: [Point]) -> SlotSize {
  claim every point in points { holds(result, point) }
  claim result.width == 1 or any point in points { point.label_width == result.width }
  claim result.height == 1 or any point in points { point.label_height == result.height }

  var size = SlotSize {}
  for point in points { size = size.grown_for(point) }
  size
}

pub fn SlotSize.along(self, side: Side) -> Int {
  if side.is_vertical { @height } else { @width }
}

pub spec fn holds(size: SlotSize, point: Point) -> Bool {
  size.width >= max(point.label_width, 1) and size.height >= max(point.label_height, 1)
}

// How many slots of this size a figure has. Each allowed side has as many as fit along it, and at
// least one. But if they'd overhang in both directions, the top and bottom give way to the others.
pub spec fn capacity(frame: Rect, options: Options, size: SlotSize) -> Int {
  down = most_in_line(frame.height, size.height, options.label_spacing)
  across = most_in_line(frame.width, size.width, options.label_spacing)
  beside = if_allowed(options, :left, down) + if_allowed(options, :right, down)
  if beside > 0 and size.width > frame.width and size.height > frame.height { return beside }
  beside + if_allowed(options, :top, across) + if_allowed(options, :bottom, across)
}

spec fn most_in_line(length: Int, slot_length: Int, spacing: Int) -> Int {
  max((length + spacing) / max(slot_length + spacing, 1), 1)
}

spec fn if_allowed(options: Options, side: Side, count: Int) -> Int {
  if options.sides.has(side) { count } else { 0 }
}

pub proof fn larger_slots_are_no_more(figure: Figure, small: SlotSize, large: SlotSize) {
  require 1 <= small.width <= large.width, 1 <= small.height <= large.height
  claim capacity(figure.frame, figure.options, large)
    <= capacity(figure.frame, figure.options, small)

  // That holds across the frame, and down it.
  longer_slots_are_no_more(
    figure.frame.width, small.width, large.width, figure.options.label_spacing,
  )
  longer_slots_are_no_more(
    figure.frame.height, small.height, large.height, figure.options.label_spacing,
  )
}

proof fn longer_slots_are_no_more(length: Int, short: Int, long: Int, spacing: Int) {
  require length >= 1, 1 <= short <= long, spacing >= 0
  claim most_in_line(length, long, spacing) <= most_in_line(length, short, spacing)
}

// The evenly spaced slots of one side. There may be far too many to list.
pub data Row { side: Side, first_center: Int, pitch: Int, count: Int }

pub fn Row.slot(self, index: Int) -> Slot {
  Slot { side: @side, center: @first_center + index * @pitch }
}

pub spec fn Row.has(self, slot: Slot) -> Bool {
  slot.side == @side and any index in 0..@count { slot.center == @first_center + index * @pitch }
}

pub spec fn is_in(rows: [Row], slot: Slot) -> Bool {
  any row in rows { row.has(slot) }
}

// The slot is on an allowed side, and its center is between that side's ends.
pub spec fn is_allowed(figure: Figure, slot: Slot) -> Bool {
  figure.options.sides.has(slot.side) and sides.spans(slot.side, figure.frame, slot.center)
}

// Labels of up to this size can't run into each other in these two slots. At a corner, it's enough
// that one of the slots doesn't overhang its side.
pub spec fn keep_apart(figure: Figure, size: SlotSize, a: Slot, b: Slot) -> Bool {
  if a.side == b.side {
    return (a.center - b.center).abs() >= size.along(a.side) + figure.options.label_spacing
  }

  a.side.is_vertical == b.side.is_vertical
    or is_flush(figure.frame, size, a)
    or is_flush(figure.frame, size, b)
}

spec fn is_flush(frame: Rect, size: SlotSize, slot: Slot) -> Bool {
  start = slot.center - size.along(slot.side) / 2
  sides.spans(slot.side, frame, start)
    and sides.spans(slot.side, frame, start + size.along(slot.side))
}

// Returns a row for each side that has slots.
pub fn rows(figure: Figure, size: SlotSize) -> List<Row> {
  claim result.sum(row => row.count) == capacity(figure.frame, figure.options, size)
  claim every slot: Slot {
    if is_in(result, slot) { is_allowed(figure, slot) }
  }

  claim result.all_distinct(row => row.side) and every row in result { row.pitch >= 1 }
  claim every a: Slot {
    every b: Slot {
      if is_in(result, a) and is_in(result, b) and a != b { keep_apart(figure, size, a, b) }
    }
  }

  frame = figure.frame
  allowed = figure.options.sides

  // Labels that overhang the frame in both directions would collide at its corners.
  is_vertical_only = size.width > frame.width
    and size.height > frame.height
    and allowed.any(side => side.is_vertical)

  var found = List<Row>()
  for side in Side.all {
    if not allowed.has(side) or (is_vertical_only and not side.is_vertical) { continue }
    found.push(
      divide(
        side,
        sides.start(side, frame),
        sides.length(side, frame),
        size.along(side),
        figure.options.label_spacing,
      )
    )
  }

  found
}

pub fn count(figure: Figure, size: SlotSize) -> Int {
  claim result == capacity(figure.frame, figure.options, size)

  rows(figure, size).sum(row => row.count)
}

// A side that's shorter than a slot still gets one, which overhangs both of its ends.
fn divide(side: Side, start: Int, length: Int, slot_length: Int, spacing: Int) -> Row {
  require length >= 1, slot_length >= 1, spacing >= 0

  claim result.count == most_in_line(length, slot_length, spacing)

  claim result.side == side
  claim every slot: Slot {
    if result.has(slot) { start <= slot.center <= start + length }
  }

  claim every slot: Slot {
    if result.has(slot) and slot_length <= length {
      0 <= slot.center - slot_length / 2 - start <= length - slot_length
    }
  }

  claim result.pitch >= 1
  claim every a: Slot {
    every b: Slot {
      if result.has(a) and result.has(b) and a != b {
        (a.center - b.center).abs() >= slot_length + spacing
      }
    }
  }

  // Neighbors keep their distance, and there's no room for one more.
  claim result.count == 1 or result.pitch >= slot_length + spacing
  claim result.count >= 1 and (result.count + 1) * (slot_length + spacing) - spacing > length

  slot_count = max((length + spacing) / (slot_length + spacing), 1)
  pitch = (length + spacing) / slot_count
  margin = (length - (slot_count - 1) * pitch - slot_length) / 2
  Row { side, first_center: start + margin + slot_length / 2, pitch, count: slot_count }
}
