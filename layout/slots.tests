import ./figure { Options }
import ./geometry { Rect }

fn figure_with(allowed: List<Side>) -> Figure {
  Figure(Rect { x: 0, y: 100, width: 200, height: 72 }, [], Options { sides: allowed })
}

test "slots fill a side exactly when they can" {
  expect rows(figure_with([:left]), SlotSize { width: 50, height: 20 })
    == [Row { side: :left, first_center: 110, pitch: 26, count: 3 }]
  expect count(figure_with([:left]), SlotSize { width: 50, height: 21 }) == 2
}

test "each allowed side counts once" {
  size = SlotSize { width: 40, height: 20 }
  expect count(figure_with([:top, :left, :top]), size) == 4 + 3
  expect count(figure_with([]), size) == 0
}

test "a label that's longer than its side is centered on it" {
  expect rows(figure_with([:right]), SlotSize { height: 90 })[0].slot(0).center == 136
}

test "labels that are larger than the frame don't meet at a corner" {
  size = SlotSize { width: 201, height: 73 }
  expect rows(figure_with([:left, :top]), size).map(row => row.side) == [:left]
  expect rows(figure_with([:top, :bottom]), size).map(row => row.side) == [:top, :bottom]
}

type Length = Int where 1 <= it <= 60

test "slots stay within their side" (length: Length, slot_length: Length, spacing: u8) {
  row = divide(:top, 0, length, slot_length, spacing)
  for index in 0..row.count {
    center = row.slot(index).center
    expect 0 <= center <= length
    if slot_length <= length { expect 0 <= center - slot_length / 2 <= length - slot_length }
  }
}
