// Divides the allowed sides into slots. Every slot holds the largest label, so any two labels can
// exchange theirs.
import ./figure { Figure, Point, Side }
import ./sides

// `center` is the coordinate along the side.
pub data Slot { side: Side, center: Int }

pub data SlotSize { width: Int = 1, height: Int = 1 }

pub fn SlotSize.grown_for(self, point: Point) -> SlotSize {
  SlotSize { width: max(@width, point.label_width), height: max(@height, point.label_height) }
}

// The evenly spaced slots of one side. There may be far too many to list.
pub data Row { side: Side, first_center: Int, pitch: Int, count: Int }

pub fn Row.slot(self, index: Int) -> Slot {
  Slot { side: @side, center: @first_center + index * @pitch }
}

// Returns a row for each side that has slots.
pub fn rows(figure: Figure, size: SlotSize) -> List<Row> {
  frame = figure.frame
  allowed = figure.options.sides

  // Labels that overhang the frame in both directions would collide at its corners.
  is_vertical_only = size.width > frame.width
    and size.height > frame.height
    and allowed.any(side => side.is_vertical)

  var found = List<Row>()
  for side in Side.all {
    if not allowed.has(side) or (is_vertical_only and not side.is_vertical) { continue }
    slot_length = if side.is_vertical { size.height } else { size.width }
    found.push(
      divide(
        side,
        sides.start(side, frame),
        sides.length(side, frame),
        slot_length,
        figure.options.label_spacing,
      )
    )
  }

  found
}

pub fn count(figure: Figure, size: SlotSize) -> Int { rows(figure, size).sum(row => row.count) }

// A side that's shorter than a slot still gets one, which overhangs both of its ends.
fn divide(side: Side, start: Int, length: Int, slot_length: Int, spacing: Int) -> Row {
  require length >= 1, slot_length >= 1, spacing >= 0

  // Neighbors keep their distance, and there's no room for one more.
  claim result.count == 1 or result.pitch >= slot_length + spacing
  claim result.count >= 1 and (result.count + 1) * (slot_length + spacing) - spacing > length

  slot_count = max((length + spacing) / (slot_length + spacing), 1)
  pitch = (length + spacing) / slot_count
  margin = (length - (slot_count - 1) * pitch - slot_length) / 2
  Row { side, first_center: start + margin + slot_length / 2, pitch, count: slot_count }
}
