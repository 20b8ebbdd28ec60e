test "one caller has the turn until it ends it or leaves" with Room = Turns.new() {
  (first, second) = (Room.join(), Room.join())
  expect Room.take_turn(first.id)
  Room.end_turn(second.id)
  expect not Room.take_turn(second.id)
  expect Room.take_turn(first.id)

  Room.end_turn(first.id)
  for _ in 0..2 {
    leaving = Room.join()
    expect Room.take_turn(leaving.id)
    expect not Room.take_turn(first.id)
  }
}
