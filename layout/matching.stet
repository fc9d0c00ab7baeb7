// Gives each point an even slot, so that the leaders' total length is least. One matching covers
// all the sides, so it also divides the points among them.
import graph
import ./figure { Figure, Side }
import ./geometry { Position }
import ./sides
import ./slots { Row, Slot }

// Returns a different slot for each position. `wanted` may give sides for the first of them, and
// those keep to their sides as far as the slots allow.
pub fn assign(
  figure: Figure,
  positions: [Position],
  rows: [Row],
  wanted: [Side] = [],
) -> List<Slot> {
  proved require positions.size <= rows.sum(row => row.count)
  proved require rows.all_distinct(row => row.side) and every row in rows { row.pitch >= 1 }
  claim result.size == positions.size
  claim every slot in result { slots.is_in(rows, slot) }
  claim result.all_distinct(slot => slot)

  var candidates = List<Slot>()
  for at, row in rows {
    invariant candidates.all_distinct(slot => slot)
    invariant every slot in candidates { slots.is_in(rows[..at], slot) }

    candidates.append(useful_slots(row, positions))
  }

  // Costs are whole numbers, so lengths are scaled up as far as will fit before they're rounded.
  longest = figure.frame.width + figure.frame.height + figure.options.gap
  scale = F64(Int(u32.max_value()) / longest)

  var costs = List<u32>()
  costs.reserve(positions.size * candidates.size)
  for at, position in positions {
    for slot in candidates {
      // No leader costs more than this, so leaving a side that has room never pays.
      if wanted.get(at) is some(side) and side != slot.side {
        costs.push(u32.max_value())
        continue
      }

      cost = (leader_length(figure, position, slot) * scale).round()
      costs.push(u32(cost.to_int() else panic("a leader's length is finite")))
    }
  }

  columns = graph.min_cost_assignment(positions.size, candidates.size, costs)
  checked_columns(columns, candidates.size).map(column => candidates[column])
}

// The library doesn't claim that it gives each row a column of its own, and our proofs need that.
fn checked_columns(columns: [u32?], column_count: Size) -> List<Size> {
  claim result.size == columns.size and result.all_distinct(column => column)
  claim every column in result { column < column_count }

  var checked = List<Size>(), is_taken = List.filled(column_count, false)
  for given in columns {
    column = given else panic("there's a slot for every position")
    if column >= column_count or is_taken[column] { panic("each position has a slot of its own") }
    is_taken[column] = true
    checked.push(column)
  }

  checked
}

fn leader_length(figure: Figure, position: Position, slot: Slot) -> F64 {
  outward = F64(sides.depth(slot.side, figure.frame, position) + figure.options.gap)
  sideways = F64((sides.along(slot.side, position) - slot.center).abs())
  match figure.options.leaders {
    :straight => (outward * outward + sideways * sideways).sqrt()
    :right_angled => outward + sideways
  }
}

// Returns at most two slots for each position, which include all that a shortest matching needs. A
// point only passes up its nearest slot for a farther one if those between are taken. So it's
// enough to queue the points forward from their nearest slots, and then backward.
fn useful_slots(row: Row, positions: [Position]) -> List<Slot> {
  claim every slot in result { row.has(slot) }
  claim if row.pitch >= 1 { result.all_distinct(slot => slot) }

  nearest = positions.map(position => nearest_index(row, position)).sorted()
  var indexes = List<Int>(), forward = -1, backward = row.count
  for index in nearest {
    forward = max(forward + 1, index)
    if forward < row.count { indexes.push(forward) }
  }

  for index in reverse nearest {
    backward = min(backward - 1, index)
    if backward >= 0 { indexes.push(backward) }
  }

  prove every index in indexes { 0 <= index < row.count }
  indexes.sort()
  indexes.dedup()
  indexes.map(index => row.slot(index))
}

fn nearest_index(row: Row, position: Position) -> Int {
  offset = sides.along(row.side, position) - row.first_center
  (offset + row.pitch / 2).floor_div(row.pitch).clamp(0, row.count - 1)
}
