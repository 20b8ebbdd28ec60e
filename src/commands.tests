import ./helpers { expect_replies, send }

fn roll_of(size: Size) -> Text { List.filled_by(size, i => "m{i}").join(",") }

test "OPEN needs an unused name, and a roll of up to 100 different names" {
  expect_replies([
    ("OPEN june ann,bob,ann", "ERR DUPLICATE"),
    ("OPEN june {roll_of(101)}", "ERR FULL"),
    ("OPEN june {roll_of(101)},m0", "ERR DUPLICATE"),
    ("OPEN june {roll_of(100)}", "OK 1"),
    ("OPEN june ann,ann", "ERR EXISTS"),
  ])
}

test "the server holds 10,000 meetings" {
  var state = State.new()
  for i in 0..10_000 { expect send(edit state, "OPEN m{i} ann") == "OK 1" }

  expect send(edit state, "OPEN more ann") == "ERR FULL"
  expect send(edit state, "OPEN more ann,ann") == "ERR DUPLICATE"
  expect send(edit state, "OPEN m0 ann") == "ERR EXISTS"
}

test "MOVE puts a motion on an idle floor, with its text kept byte for byte" {
  expect_replies([
    ("OPEN june ann,bob", "OK 1"),
    ("FLOOR june", "OK 1 IDLE -"),
    ("SHOW june 1", "ERR NO_ITEM"),
    ("MOVE june 1 ann bob Buy \"två\"\u{a0}buses, now.", "OK 2 1"),
    ("FLOOR june", "OK 2 MAIN 1"),
    ("SHOW june 1", "OK 1 PENDING Buy \"två\"\u{a0}buses, now."),
    ("SHOW june 0", "ERR NO_ITEM"),
    ("ENTRY june 2", "OK 2 MOVED 1 ann bob Buy \"två\"\u{a0}buses, now."),
  ])
}

test "MOVE gives the first refusal that applies" {
  too_long = "é".repeat(1_999) + " ab"
  expect_replies([
    ("MOVE june 0 zed zed {too_long}", "ERR NO_MEETING"),
    ("OPEN june ann,bob", "OK 1"),
    ("MOVE june 0 zed zed {too_long}", "ERR STALE 1"),
    ("MOVE june 2 zed zed {too_long}", "ERR STALE 1"),
    ("MOVE june 1 zed zed {too_long}", "ERR NOT_MEMBER"),
    ("MOVE june 1 ann zed {too_long}", "ERR NOT_MEMBER"),
    ("MOVE june 1 zed ann {too_long}", "ERR NOT_MEMBER"),
    ("MOVE june 1 ann ann {too_long}", "ERR DUPLICATE"),
    ("MOVE june 1 ann bob {too_long}", "ERR TOO_LONG"),
    ("MOVE june 1 ann bob {too_long.trim_suffix("b")}", "OK 2 1"),
    ("MOVE june 1 zed zed {too_long}", "ERR STALE 2"),
    ("MOVE june 2 zed zed {too_long}", "ERR FLOOR_BUSY"),
  ])
}
