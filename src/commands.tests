import ./helpers { expect_replies, send }

fn roll_of(size: Size) -> Text { List.filled_by(size, i => "m{i}").join(",") }

test "OPEN needs an unused name, and a roll of up to 100 different names" {
  expect_replies([
    ("OPEN june ann,bob,ann", "ERR DUPLICATE"),
    ("OPEN june {roll_of(101)}", "ERR FULL"),
    ("OPEN june {roll_of(101)},m0", "ERR DUPLICATE"),
    ("OPEN june {roll_of(100)}", "OK 1"),
    ("OPEN june ann,ann", "ERR EXISTS"),
  ])
}

test "the server holds 10,000 meetings" {
  var state = State.new()
  for i in 0..10_000 { expect send(edit state, "OPEN m{i} ann") == "OK 1" }

  expect send(edit state, "OPEN more ann") == "ERR FULL"
  expect send(edit state, "OPEN more ann,ann") == "ERR DUPLICATE"
  expect send(edit state, "OPEN m0 ann") == "ERR EXISTS"
}
