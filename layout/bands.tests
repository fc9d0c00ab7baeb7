test "the outer bands go to their own sides, and the middle one is shared by the others" {
  positions = [(50, 40), (10, 20), (90, 10), (60, 30)].map(((x, y)) => Position { x, y })
  assigned = Side.all.map(side => Slot { side, center: 50 })
  expect Bands.upright.deal(positions, assigned).map(slot => slot.side)
    == [:bottom, :left, :right, :top]
  expect Bands.level.deal(positions, assigned).map(slot => slot.side)
    == [:bottom, :left, :top, :right]
}
