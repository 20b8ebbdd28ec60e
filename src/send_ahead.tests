test "one caller has the turn until it ends it or leaves" with Turn = TurnState.new() {
  (first, second) = (Caller(), Caller())
  expect Turn.try_to_take(first.id)
  Turn.end(second.id)
  expect not Turn.try_to_take(second.id)
  expect Turn.try_to_take(first.id)

  Turn.end(first.id)
  for _ in 0..2 {
    leaving = Caller()
    expect Turn.try_to_take(leaving.id)
    expect not Turn.try_to_take(first.id)
  }
}
