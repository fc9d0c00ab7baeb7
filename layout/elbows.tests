import ./geometry { Position }
import ./slots { Slot }

fn exit_to(side: Side, x: Int, y: Int, center: Int) -> Exit {
  Exit.direct(Position { x, y }, Slot { side, center })
}

fn lanes_and_slots(take exits: List<Exit>) -> List<(Int, Int)> {
  simplify(Rect { x: 0, y: 0, width: 100, height: 100 }, edit exits, 6)
  exits.map(exit => (exit.lane, exit.slot.center))
}

test "a lone leader gets one bend" {
  expect lanes_and_slots([exit_to(:left, 50, 33, 30)]) == [(30, 30)]
}

test "elbows that would cross exchange their slots" {
  expect lanes_and_slots([exit_to(:left, 70, 10, 60), exit_to(:left, 30, 20, 80)])
    == [(80, 80), (60, 60)]
}

test "a column keeps the zigzags that it needs, even if it's a little uneven" {
  expect lanes_and_slots([exit_to(:left, each(49, 50, 51), 10, 60), exit_to(:left, 50, 20, 80)])
    == [(10, 60), (80, 80)]
}

test "an elbow doesn't cut across another side's leader" {
  expect lanes_and_slots([exit_to(:left, 50, 50, 20), exit_to(:top, 30, 30, 30)])
    == [(50, 20), (30, 30)]
}
