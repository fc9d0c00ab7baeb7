// Deals slots out again, so that one side's leaders can't wall in another's.
//
// The points are cut into three bands. Those in the outer two go to the sides beyond them, and have
// the frame's whole breadth to step around each other. Those in the middle go straight to the other
// two sides. So with upright bands a point can only be boxed in if some two share an x, and with
// level ones if some two share a y.
import ./figure { Side }
import ./geometry { Position }
import ./sides
import ./slots { Slot }

// `first` and `last` are the outer bands' sides, and `second` is the middle one's top or left.
pub table Bands | first: Side | second: Side | last: Side {
  upright       | :left       | :top         | :right
  level         | :top        | :left        | :bottom
}

// Upright bands seldom help if there are two points to each x, as in a clump. They're still worth a
// try in a small one, but in a large one each attempt adds to a search that's long already.
pub fn Bands.suit(self, positions: [Position]) -> Bool {
  lines = Set.of(positions.map(position => sides.along(@second, position)))
  positions.size <= 100 or positions.size < 2 * lines.size
}

// Returns one of the slots for each position.
pub fn Bands.deal(self, positions: [Position], assigned: [Slot]) -> List<Slot> {
  require assigned.size == positions.size
  proved require assigned.all_distinct(slot => slot)
  claim result.size == assigned.size and result.all_distinct(slot => slot)
  claim every slot in result { assigned.has(slot) }

  indexes = List.filled_by(positions.size, i => Int(i))
  var queue = indexes.sorted_by(i => sides.along(@second, positions[i]))
  start = assigned.count(slot => slot.side == @first)
  end = assigned.count(slot => slot.side != @last)
  queue[start..end].sort_by(i => sides.along(@first, positions[i]))

  deck = assigned.sorted_by(slot => (slot.side != @first, slot.side != @second, slot.side == @last))
  turns = indexes.sorted_by(turn => queue[turn])
  turns.map(turn => deck[turn])
}
